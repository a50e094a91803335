// Follows each agent's advert through the rows that mention it.
import json { Json }
import time
import unicode
import ./address { Address }
import ./amounts { Area, Price }
import ./apartment { Numbers, both_stated_and_differ }
import ./days { Day, Span }
import ./exports { Entry, Export }
import ./feed { Feed }
import ./phrasing
import ./rows { Row, Sheet, Skipped }

part past, sources

// The user's choices are saved under this, so it doesn't depend on a listing's place in the file.
pub data ListingId is Json { agent: Text, reference: Text }

// What the agent asks from this day on. It's none if the listing was withdrawn.
pub data Asking { day: Day, price: Price? }

// The details are the latest that were stated.
pub type Listing {
  pub readonly id: ListingId,
  // The agent and the reference, as they were first written.
  pub readonly name: Text,
  // When its first row counted.
  pub readonly since: Turn,
  pub readonly written_address: Text = "",
  // Its earlier spellings in this town, which may have a district or a postcode that it now lacks.
  earlier_addresses: List<Text> = [],
  pub readonly address: Address = Address { street: "" },
  // The most that its rows have said of the street's name.
  fullest_street: Text = "",
  // The first half of its latest full postcode.
  pub readonly district: Text? = none,
  pub readonly area: Area? = none,
  pub readonly bedrooms: Size? = none,
  pub readonly description: Text = "",
  // The details that it used to have, oldest first.
  past: List<Past> = [],
  pub readonly numbers: Numbers = Numbers {},
  pub readonly askings: List<Asking> = [],
  // When its ad went up, by the first of its rows that gave a figure.
  pub readonly went_up: Day? = none,
  // What each source that carries it asks.
  pub readonly offers: Map<Text, Offer> = Map(),
  // The least of those when a day last ended. The log's word stands at least until this changes.
  lowest_offer: Price? = none,
  // Whether any export has ever carried it.
  was_carried: Bool = false,
}
  // Whatever rows arrive, the address has the surest of the listing's numbers.
  claim @address.apartment == @numbers.surest()

  claim @was_carried or (@offers.is_empty() and @lowest_offer is none)

  claim @askings.sorted((one, other) => one.day < other.day)

  // Each asking differs from the one before, and the first is a price.
  claim every at, asking in @askings {
    asking.price != if at == 0 { none } else { @askings[at - 1].price }
  }

pub data Market { listings: List<Listing> = [], skipped: List<Skipped> = [] }

data Unusable { reason: Text, names_another_home: Bool = false }

// The price that's asked at the end of a day. It's none if the listing isn't running then.
pub spec fn asked_on(askings: [Asking], day: Int) -> Price? {
  askings[try askings.find_last_where(asking => asking.day <= day)].price
}

pub spec fn Listing.has_no_date_after(self, day: Int) -> Bool {
  every asking in @askings { asking.day <= day }
}

pub spec fn Listing.sets_price_on(self, day: Int) -> Bool {
  any asking in @askings { asking.day == day and asking.price is not none }
}

pub spec fn Listing.sets_and_withdraws(self, day: Day, price: Price) -> Bool {
  any at in 1..@askings.size {
    @askings[at - 1] == Asking { day, price } and @askings[at] == Asking { day, price: none }
  }
}

pub fn Listing.current_price(self) -> Price? { (try @askings.last()).price }

pub fn Listing.last_price(self) -> Price? {
  (try @askings.last_where(asking => asking.price is not none)).price
}

// The listing's changes up to the end of that day.
fn Listing.askings_until(self, day: Day) -> [Asking] {
  @askings[..@askings.partition_point(asking => asking.day <= day)]
}

pub fn Listing.price_on(self, day: Day) -> Price? {
  claim result == asked_on(@askings, day)

  (try @askings_until(day).last()).price
}

// The last price that was set during the day, if a withdrawal then ended it.
pub fn Listing.brief_price_on(self, day: Day) -> Price? {
  claim if result is some(price) { @sets_and_withdraws(day, price) }
  claim (result is not none) == (asked_on(@askings, day) is none and @sets_price_on(day))

  [.., set, last] = @askings_until(day) else return none
  if set.day == day and last.price is none { set.price } else { none }
}

// The address as it was written, with the apartment number if that was given elsewhere.
pub fn Listing.full_address(self) -> Text {
  number = @address.apartment else return @written_address

  // If it took the column to settle which number the address gives, that's in the address already.
  as_written = address.tidy(@written_address) catch _ { return @written_address }
  if as_written.apartment == number { return @written_address }
  (street, rest) = @written_address.cut(',')
  "{street} #{number.upper_ascii()}{if rest is some(town) { ",{town}" } else { "" }}"
}

pub fn Listing.is_in(self, place: Str) -> Bool {
  address.mentions(@written_address, place)
    or @earlier_addresses.any(written => address.mentions(written, place))
}

// The day of its first row, unless its ad went up before that.
pub fn Listing.start(self) -> Day {
  first_seen = @askings[0].day
  min(@went_up else first_seen, first_seen)
}

// Whether its ad was up on that day, but its first row was still to come.
pub spec fn Listing.ran_unseen_on(self, day: Int) -> Bool {
  @went_up is some(from) and @askings.first() is some(first) and from <= day < first.day
}

pub fn Listing.spans(self, today: Day) -> List<Span> {
  proved require @has_no_date_after(today)

  // They cover just the days before today at whose end the listing had a price, or ran unseen.
  claim every day: Day {
    days.is_advertised(result, day)
      == (day < today and (asked_on(@askings, day) is not none or @ran_unseen_on(day)))
  }

  var found = List<Span>()
  for at, asking in @askings {
    invariant every day: Day {
      days.is_advertised(found, day)
        == (day < (@askings.get(at)?.day else today) and asked_on(@askings, day) is not none)
    }

    until = @askings.get(at + 1)?.day else today
    if asking.price is not none { found.push(Span { from: asking.day, until }) }
  }

  if @askings.first() is some(first) and @start() < first.day {
    found.push(Span { from: @start(), until: first.day })
  }

  found
}

fn another_home(kind: Str, ours: Str, theirs: Str) -> Unusable {
  Unusable {
    reason: "this reference is for {kind} {ours}, and not {theirs}",
    names_another_home: true,
  }
}

// A row with another number is about another home, and mustn't inherit this one's history.
fn keep_number(kind: Str, earlier: Text?, later: Text?) -> Text? {
  if earlier is some(before) and later is some(now) and before != now {
    fail another_home(kind, before, now)
  }

  later else earlier
}

// Words that a row leaves out are kept, or "Maple St" could become "Maple Rd" by way of "Maple".
fn keep_street(earlier: Str, later: Address) -> Text {
  name = later.street_name()
  if address.goes_on_from(name, earlier) { return name }
  if not address.goes_on_from(earlier, name) { fail another_home("street", earlier, name) }

  // "Maple Grove, Ely" shows that "Maple Grove Ely" ended with its town.
  if address.goes_on_from("{name} {later.town.join(" ")}", earlier) { name } else { earlier }
}

fn keep_apartment(earlier: Numbers, later: Numbers) -> Numbers {
  // A row may repeat the building's number and add the flat's, or leave that to an earlier column.
  is_building_number =
    later.opening is not none and (later.opening == earlier.opening or earlier.is_in_column)
  if is_building_number {
    _ = keep_number("apartment", earlier.marked, later.marked)
    if later.marked is none {
      _ = keep_number("apartment", earlier.after_street, later.after_street)
    }
  } else if later.after_street == earlier.after_street {
    // A bare number that both rows have, such as E14, tells them apart no more than the street
    // does.
    (ours, theirs) =
      (Numbers { ..earlier, after_street: none }, Numbers { ..later, after_street: none })
    _ = keep_number("apartment", ours.of_address(), theirs.of_address())
  } else {
    _ = keep_number("apartment", earlier.of_address(), later.of_address())
  }

  // With no marked number to settle it, these would tell two listings apart.
  if earlier.marked is none and later.marked is none {
    _ = keep_number("apartment", earlier.opening, later.opening)
    _ = keep_number("apartment", earlier.described, later.described)
  }

  earlier.updated_by(later)
}

fn Listing.is_in_another_house(self, written: Str) -> Bool {
  tidied = address.tidy(written) catch _ { return false }
  _ = keep_street(@fullest_street, tidied) catch _ { return true }
  both_stated_and_differ(@address.house, tidied.house)
}

// Changes nothing if it fails.
fn Listing.update_address(edit self, row: Row) {
  var described = copy @numbers.described
  if not row.description.is_empty() and row.description != @description {
    described = address.apartment_described(row.description) else described
  }

  written = if row.address.is_empty() { @written_address } else { row.address }
  if written == @written_address and row.apartment.is_empty() and not written.is_empty() {
    if described != @numbers.described {
      @numbers = keep_apartment(@numbers, Numbers { described })
      @address.apartment = @numbers.surest()
    }

    return
  }

  (tidied, stated) = address.read(written, row.apartment) catch two {
    fail Unusable {
      reason: "it gives two apartment numbers, {two.first} and {two.second}",
      // They can't both be the listing's.
      names_another_home: @address.apartment is not none or @is_in_another_house(written),
    }
  }

  fullest_street = keep_street(@fullest_street, tidied)
  numbers = keep_apartment(@numbers, Numbers { ..stated, described })
  house = keep_number("house number", @address.house, tidied.house)
  if tidied.street.is_empty() { fail Unusable { reason: "a listing needs a street address" } }
  is_shortened = tidied.town.all(word => @address.town.has(word))
  town = if is_shortened { @address.town } else { tidied.town }
  if not @address.may_share_town(tidied) {
    @earlier_addresses.clear()
  } else if not @written_address.is_empty() {
    @earlier_addresses.push_unique(@written_address)
  }

  @address = Address { ..tidied, house, town, apartment: numbers.surest() }
  @fullest_street = fullest_street
  @district = address.district_in(written) else @district
  @numbers = numbers
  @written_address = written
}

// Changes nothing if it fails.
fn Listing.update_details(edit self, row: Row, turn: Turn) {
  ended = @past_ended_by(row, turn)
  @update_address(row)
  if take ended is some(earlier) { @past.push(earlier) }
  if row.area is not none { @area = row.area }
  if row.bedrooms is not none { @bedrooms = row.bedrooms }
  if not row.description.is_empty() { @description = row.description }
}

fn Listing.is_not_home_of(self, row: Row) -> Bool {
  var trial = copy self
  trial.update_address(row) catch unusable { return unusable.names_another_home }
  false
}

fn Listing.ask(edit self, price: Price?, day: Day) {
  proved require @has_no_date_after(day)

  if price != @current_price() { @askings.push(Asking { day, price }) }
}

// Only the first figure counts, since portals reset them.
fn Listing.note_figure(edit self, row: Row) {
  if @went_up is not none or row.status == :withdrawn { return }
  figure = row.days_run else return

  // The calendar has no earlier days to count.
  @went_up = max(row.day - figure, days.first_day)
}

// A marked number is never changed or forgotten. Nor is an opening or a described one, until a
// marked one settles the matter.
spec fn keeps_numbers(earlier: Numbers, later: Numbers) -> Bool {
  if earlier.marked is not none { return later.marked == earlier.marked }
  if later.marked is not none { return true }
  (earlier.opening is none or later.opening == earlier.opening)
    and (earlier.described is none or later.described == earlier.described)
}

spec fn keeps_figure(earlier: Listing, later: Listing) -> Bool {
  earlier.went_up is none or later.went_up == earlier.went_up
}

spec fn has_only_details(row: Row) -> Bool { row.status is none and row.price is none }

fn Listing.update(edit self, row: Row, turn: Turn) {
  proved require @has_no_date_after(row.day)
  claim @has_no_date_after(row.day)
  claim @id == old @id and has_same_sources(old self, self)

  // Correcting a detail can't relist a home, withdraw it or change its price.
  claim if has_only_details(row) { @askings == old @askings }

  // Any other row leaves earlier days alone. From its own day on, the listing asks what it says.
  claim if succeeds and not has_only_details(row) {
    every day: Day {
      asked_on(@askings, day)
        == if day < row.day {
          asked_on(old @askings, day)
        } else if row.status == :withdrawn {
          none
        } else {
          row.price else (old self).last_price()
        }
    }
  }

  // A row that's skipped changes nothing.
  claim if fails { identical(self, old self) }

  // The first figure that isn't a withdrawal's settles when the ad went up.
  claim if succeeds
      and old @went_up is none
      and row.status != :withdrawn
      and row.days_run is some(figure) {
    @went_up is some(day) and row.day - day == min(figure, row.day - days.first_day)
  } else {
    @went_up == old @went_up
  }

  claim keeps_numbers(old @numbers, @numbers)

  // A number that's marked in a new address, or in the column, becomes the listing's.
  claim if succeeds and (@written_address != old @written_address or not row.apartment.is_empty()) {
    if address.read(@written_address, row.apartment) returns (_, stated) {
      stated.marked is none or @numbers.marked == stated.marked
    }
  }

  claim if succeeds and not row.address.is_empty() { @written_address == row.address }

  if row.status == :withdrawn and @askings.is_empty() {
    fail Unusable { reason: "it withdraws a listing that no earlier row has" }
  }

  price: Price? = if row.status == :withdrawn {
    none
  } else if row.status is none and not @askings.is_empty() {
    row.price else @current_price()
  } else {
    some(row.price else @last_price() else fail Unusable { reason: "a listing needs a price" })
  }

  @update_details(row, turn)
  @ask(price, row.day)
  @note_figure(row)
}

fn name_of(row: Row) -> Text { "{row.agent} {row.reference}" }

fn id_of(row: Row) -> ListingId {
  ListingId {
    agent: unicode.words(unicode.lower(row.agent)).join(" "),
    reference: unicode.lower(row.reference),
  }
}

// The references that have gone to another home, whose prices mustn't count for the first.
type Reuses {
  // For each, the latest row that named the other home, as in "line 3".
  lines: Map<ListingId, Text> = Map(),
  // The log's rows with an unreadable cell that are still to come, with the next one last.
  unread: List<Row>,
}

fn Reuses.new(unread: [Row]) -> Reuses {
  Reuses { unread: unread.sorted_by(row => row.day).reversed() }
}

// `export` is the file that has the row, unless that's the log.
fn Reuses.start(edit self, row: Row, export: Text? = none) {
  @lines[id_of(row)] = "line {row.line}{if export is some(file) { " of {file}" } else { "" }}"
}

// Notes the unread rows that come before this line. A home priced "POA" is still another home.
fn Reuses.catch_up(edit self, known: Map<ListingId, Listing>, day: Day, line: Int) {
  while @unread.last() is some(row) and (row.day, row.line) < (day, line) {
    if known.get(id_of(row)) is some(listing) and listing.is_not_home_of(row) { @start(row) }
    _ = @unread.pop()
  }
}

// Whether the row says that this is asked. "Listed" with a blank price means an earlier one.
spec fn agrees_with(row: Row, asked: Price?) -> Bool {
  if has_only_details(row) { return false }
  if row.status == :withdrawn { return asked is none }
  asked is not none and (row.price is none or asked == row.price)
}

// Whether this is its listing's last row with a status or a price, up to the end of that day.
spec fn is_latest_on(all: [Row], at: Int, day: Int) -> Bool {
  row = all.get(at) else return false
  row.day <= day and not has_only_details(row) and every other_at, other in all {
    if id_of(other) == id_of(row) and other.day <= day and not has_only_details(other) {
      other.day < row.day or (other.day == row.day and other_at <= at)
    }
  }
}

// Whether the listing asks what this row says, for as long as it's the latest.
spec fn obeys(askings: [Asking], all: [Row], at: Int) -> Bool {
  opaque
  every day: Day {
    if is_latest_on(all, at, day) { agrees_with(all[at], asked_on(askings, day)) }
  }
}

spec fn comes_from(listing: Listing, all: [Row]) -> Bool {
  every asking in listing.askings {
    any row in all {
      id_of(row) == listing.id and row.day == asking.day and agrees_with(row, asking.price)
    }
  }
}

spec fn is_logged(id: ListingId, log: [Row]) -> Bool {
  any row in log { id_of(row) == id }
}

spec fn is_reported(row: Row, skipped: [Skipped]) -> Bool {
  any report in skipped { report.line == row.line }
}

spec fn askings_of(known: Map<ListingId, Listing>, row: Row) -> [Asking] {
  if known.get(id_of(row)) is some(listing) { listing.askings } else { [] }
}

spec fn is_known_until(known: Map<ListingId, Listing>, day: Int) -> Bool {
  every id, listing in known { listing.id == id and listing.has_no_date_after(day) }
}

fn too_early(day: Day) -> Text {
  "its date, {time.Date.from_day_number(day)}, hasn't come yet"
}

// `reused_at` is the line that gave the row's reference to another home, if that still has it.
fn add_row(edit known: Map<ListingId, Listing>, row: Row, reused_at: Text?, today: Day) {
  proved require is_known_until(known, min(row.day, today))
  claim is_known_until(known, min(row.day, today))

  // A row changes only the listing that it names, and only from its own day on.
  claim every id: ListingId {
    (succeeds and id == id_of(row)) or identical(known.get(id), (old known).get(id))
  }

  claim if succeeds {
    known.has(id_of(row)) and every day: Day {
      if day < row.day or has_only_details(row) {
        asked_on(askings_of(known, row), day) == asked_on(askings_of(old known, row), day)
      } else {
        agrees_with(row, asked_on(askings_of(known, row), day))
      }
    }
  }

  // Any new asking is the row's own.
  claim every asking in askings_of(known, row) {
    askings_of(old known, row).has(asking)
      or (asking.day == row.day and agrees_with(row, asking.price))
  }

  claim every id, earlier in old known {
    known.get(id) is some(later)
      and keeps_numbers(earlier.numbers, later.numbers)
      and keeps_figure(earlier, later)
  }

  // The log changes nothing that a source carries.
  claim every id, later in known { has_same_sources((old known).get(id), later) }

  if row.day > today { fail Unusable { reason: too_early(row.day) } }

  if reused_at is some(line) and row.address.is_empty() and row.status != :withdrawn {
    fail Unusable { reason: "it has no address, and {line} names another home" }
  }

  (id, turn) = (id_of(row), Turn { day: row.day, line: row.line })
  if edit known.get(id) is some(listing) { return listing.update(row, turn) }
  var listing = Listing { id, name: name_of(row), since: turn }
  listing.update(row, turn)
  known[id] = listing
}

spec fn is_explained(known: Map<ListingId, Listing>, log: [Row]) -> Bool {
  opaque
  every id, listing in known {
    (is_logged(id, log) or listing.heeds_sources())
      and (listing.was_carried or comes_from(listing, log))
  }
}

spec fn is_counted(
  log: [Row],
  at: Int,
  known: Map<ListingId, Listing>,
  skipped: [Skipped],
) -> Bool {
  opaque
  row = log.get(at) else return false
  is_reported(row, skipped)
    or (known.get(id_of(row)) is some(listing)
      and (listing.was_carried or obeys(listing.askings, log, at)))
}

proof fn exports_leave_the_log_true(
  earlier: Map<ListingId, Listing>,
  later: Map<ListingId, Listing>,
  log: [Row],
  skipped: [Skipped],
) {
  require exports_may_change(earlier, later) and is_explained(earlier, log)
  claim is_explained(later, log)
  claim every at: Int {
    if is_counted(log, at, earlier, skipped) { is_counted(log, at, later, skipped) }
  }
}

// `at` is the position of the log's next row.
fn add_or_report(
  edit known: Map<ListingId, Listing>,
  edit reuses: Reuses,
  edit skipped: List<Skipped>,
  log: Sheet,
  at: Size,
  today: Day,
) {
  proved require at < log.rows.size and is_known_until(known, min(log.rows[at].day, today))
  proved require is_explained(known, log.rows)
  claim is_known_until(known, min(log.rows[at].day, today)) and is_explained(known, log.rows)
  claim every report in old skipped { skipped.has(report) }
  claim every id: ListingId {
    is_carried(known, id) == is_carried(old known, id)
      and is_settled(known, id) == is_settled(old known, id)
  }

  // This row counts, and so do those that came before it.
  claim is_counted(log.rows, at, known, skipped)
  claim every used, other in log.rows {
    if other.day < log.rows[at].day or (other.day == log.rows[at].day and used < at) {
      is_counted(log.rows, used, known, skipped)
        or not is_counted(log.rows, used, old known, old skipped)
    }
  }

  row = log.rows[at]
  reuses.catch_up(known, row.day, row.line)
  reused_at = if reuses.lines.is_empty() { none } else { reuses.lines.get(id_of(row)) }
  add_row(edit known, row, reused_at, today) catch unusable {
    if unusable.names_another_home { reuses.start(row) }
    return skipped.push(Skipped { file: log.file, line: row.line, reason: unusable.reason })
  }

  if reused_at is not none and not row.address.is_empty() {
    _ = reuses.lines.swap_remove(id_of(row))
  }
}

pub spec fn have_distinct_ids(all: [Listing]) -> Bool {
  every at, listing in all {
    every earlier in 0..at { all[earlier].id != listing.id }
  }
}

fn sort_by_line(edit reports: List<Skipped>) {
  reports.sort_by_int(report => report.line else panic("a row has a line"))
}

fn all_reports(of_log: [Skipped], misnamed: [Text], of_exports: [Skipped]) -> List<Skipped> {
  claim every report in of_log { result.has(report) }

  var reports = copy of_log
  sort_by_line(edit reports)
  reason = "its name isn't SOURCE-YYYY-MM-DD.csv or log.csv"
  reports + misnamed.sorted().map(file => Skipped { file, reason }) + of_exports
}

// Rows count in order of date. Within a day the exports come first, by name, and then the log.
pub fn follow(files: Feed, today: Day) -> Market {
  // No two listings have one id, so a choice names just one.
  claim have_distinct_ids(result.listings)

  // Nothing counts before its day has come.
  claim every listing in result.listings { listing.has_no_date_after(today) }

  // Each of the log's rows is reported, or else has its listing. If no export has carried that, it
  // asks what the row says until a later row's day.
  claim every at, row in files.log.rows {
    is_reported(row, result.skipped) or any listing in result.listings {
      listing.id == id_of(row)
        and (listing.was_carried or obeys(listing.askings, files.log.rows, at))
    }
  }

  // Each row that couldn't be read is reported.
  claim every report in files.log.skipped { result.skipped.has(report) }

  // Each change in what such a listing asks comes from one of its own rows.
  claim every listing in result.listings {
    listing.was_carried or comes_from(listing, files.log.rows)
  }

  claim every listing in result.listings {
    not listing.was_carried or any export in files.exports { advertises(export.value, listing.id) }
  }

  // A listing that the log doesn't mention asks the least of its sources, or nothing if it has
  // none.
  claim every listing in result.listings {
    is_logged(listing.id, files.log.rows) or is_least(listing.current_price(), listing.offers)
  }

  sheet = files.log.value
  var order = List.filled_by(sheet.rows.size, at => Size(at)), skipped = copy sheet.skipped
  order.sort_by_int(at => sheet.rows[at].day)
  var known = Map<ListingId, Listing>(), reuses = Reuses(sheet.unread)
  var sources = Sources(files.exports)
  for done, at in order {
    invariant is_known_until(known, today)
    invariant every later in order[done..] { is_known_until(known, sheet.rows[later].day) }
    invariant every report in sheet.skipped { skipped.has(report) }
    invariant sources.may_add_to(known)
    invariant every export in sources.pending {
      any given in files.exports { identical(export, given) }
    }

    invariant every id: ListingId {
      if is_carried(known, id) {
        any export in files.exports { advertises(export.value, id) }
      }
    }

    invariant is_explained(known, sheet.rows)
    invariant every used in order[..done] { is_counted(sheet.rows, used, known, skipped) }

    spec earlier = known
    sources.catch_up(edit known, edit reuses, min(sheet.rows[at].day, today))
    proof exports_leave_the_log_true(earlier, known, sheet.rows, skipped)
    add_or_report(edit known, edit reuses, edit skipped, sheet, at, today)
  }

  prove every at in 0..sheet.rows.size { order.has(at) }
  spec logged = known
  sources.catch_up(edit known, edit reuses, today)
  proof exports_leave_the_log_true(logged, known, sheet.rows, skipped)
  prove every at in 0..sheet.rows.size { is_counted(sheet.rows, at, known, skipped) }
  Market {
    listings: known.values(),
    skipped: all_reports(skipped, files.misnamed, sources.reports()),
  }
}
