// Generated folders, which are checked a day at a time against the rules' own words.
import ./amounts { money_text }
import ./board { Shelf }
import ./choices { Choices }
import ./history { Event }
import ./samples { ad, board_of_folder, day, export_by, log_of, with_days }

// What a source's export has for A1.
table Says  | ads: List<Text> {
  cheap     | [ad("A1", "280")]
  middling  | [ad("A1", "295")]
  dear      | [ad("A1", "300")]
  enlarged  | [ad("A1", "300", area: "90")]
  twice     | [ad("A1", "280"), ad("A1", "300")]
  fleeting  | [ad("A1", "280"), ad("A1", "1", status: "sold")]
  renewed   | [ad("A1", "1", status: "sold"), ad("A1", "300")]
  nothing   | []
  sold      | [ad("A1", "1", status: "sold")]
  no_price  | [ad("A1", "POA")]
  elsewhere | [ad("A1", "100", "7 High St, Bath")]
  bad_file  | []
}

table Notes | cells: Str {
  price     | ",290,12 Maple St"
  sold      | "sold"
  area      | ",,12 Maple St,,73"
}

type Source = p | q | r
type Date = Int where 2 <= it <= 9
type Figure = Int where 0 <= it <= 20

data Delivery { source: Source, date: Date, says: Says, has_torn_row: Bool, figure: Figure? }

fn Delivery.file(self) -> (Text, Text) {
  var ads = copy @says.ads
  if @has_torn_row { ads.push("Acme") }
  var file = export_by(@source.name, @date, ads)
  if @figure is some(figure) { file = with_days(file, ads.map(_ => "{figure}")) }
  (file.0, if @says is :bad_file { "Sign in" } else { file.1 })
}

// A later delivery is saved over an earlier one with its name.
fn one_for_each_name(all: [Delivery]) -> List<Delivery> {
  Map.of(all, it => ((it.source, it.date), it)).values()
}

// The log opens with A1, and a dearer listing that's the same home unless A1 is enlarged.
fn folder_of(deliveries: [Delivery], notes: [(Date, Notes)]) -> List<(Text, Text)> {
  var lines: List<Text> = [
    "2026-12-01,Acme,A1,,310,12 Maple St,,72",
    "2026-12-01,Birch,B1,,400,12 Maple St,,72",
  ]
  for (date, note) in notes { lines.push("2026-12-0{date},Acme,A1,{note.cells}") }
  [log_of(lines)] + deliveries.map(delivery => delivery.file())
}

test "each day, a listing asks what its sources or the log last said" (
  drawn: List<Delivery>,
  notes: List<(Date, Notes)>,
) {
  deliveries = one_for_each_name(drawn)
  market = board_of_folder(folder_of(deliveries, notes)).market
  listing = market.listings[0]
  var carried = Map<Text, (Text, Int)>(), asked: Text? = "310", report_count = 0
  var is_noted_as_sold = false
  for date in 2..=9 {
    today = day("2026-12-0{date}")
    carriers_before = carried.keys()
    lowest_before = carried.values().map(offer => offer.0).min()
    for delivery in deliveries.filter(it => it.date == date) {
      source = delivery.source.name
      match delivery.says {
        :cheap => carried[source] = ("280", today)
        :middling => carried[source] = ("295", today)
        :dear | :enlarged | :twice | :renewed => carried[source] = ("300", today)
        :sold | :fleeting => _ = carried.swap_remove(source)
        :nothing | :elsewhere => if not delivery.has_torn_row { _ = carried.swap_remove(source) }
        :no_price | :bad_file => {}
      }

      report_count += Int(delivery.says is :no_price | :elsewhere)
      report_count += Int(delivery.says is :bad_file or delivery.has_torn_row)
    }

    lowest = carried.values().map(offer => offer.0).min()
    was_dropped = carriers_before.any(source => not carried.has(source))
    has_risen = lowest_before is some(was) and lowest is some(now) and was < now
    stays_sold = is_noted_as_sold and was_dropped and has_risen
    if lowest != lowest_before and not stays_sold { (asked, is_noted_as_sold) = (lowest, false) }
    for (_, note) in notes.filter(it => it.0 == date) {
      match note {
        :price => (asked, is_noted_as_sold) = ("290", false)
        :sold => (asked, is_noted_as_sold) = (none, true)
        :area => {}
      }
    }

    expect listing.price_on(today).map(price => money_text(price)) == asked
  }

  offers = listing.offers.map((source, it) => (source, (money_text(it.price), Int(it.seen))))
  expect Map.of_pairs(offers) == carried
  expect market.skipped.size == report_count
}

fn histories(files: [(Text, Text)]) -> List<(Text, List<Event>, Int)> {
  board_of_folder(files).homes.value.map(home => (home.title(), home.events, home.days_on_market))
}

test "an export that repeats its source's last one changes no home" (
  drawn: List<Delivery>,
  notes: List<(Date, Notes)>,
) {
  deliveries = one_for_each_name(drawn)
  expected = histories(folder_of(deliveries, notes))
  for source in Source.all {
    var last: Delivery? = none, padded = copy deliveries
    for date in 2..=9 {
      if deliveries.first_where(it => it.source == source and it.date == date) is some(real) {
        if real.says is not :bad_file { last = real }
      } else if last is some(repeated) {
        padded.push(Delivery { ..repeated, date })
      }
    }

    expect histories(folder_of(padded, notes)) == expected
  }
}

test "the order in which files are found makes no difference" (
  drawn: List<Delivery>,
  notes: List<(Date, Notes)>,
) {
  files = folder_of(one_for_each_name(drawn), notes)
  (ours, theirs) = (board_of_folder(files), board_of_folder(files.sorted()))
  expect ours.market.value == theirs.market.value and ours.homes.value == theirs.homes.value
}

test "figures add just the days before the first row, and change nothing else" (
  drawn: List<Delivery>,
  notes: List<(Date, Notes)>,
  dismissed_on: Date?,
) {
  deliveries = one_for_each_name(drawn)
  blanked = folder_of(deliveries.map(it => Delivery { ..it, figure: none }), notes)
  var chosen = Choices {}
  if dismissed_on is some(date) {
    var then = board_of_folder(blanked)
    then.set_today(day("2026-12-0{date}"))
    home = then.home_with(then.market.listings[0].id) else panic("A1 has a home")
    chosen.apply(:dismiss([choices.Dismissal.of(home, [], then.today)]))
  }

  plain = board_of_folder(blanked, chosen)
  figured = board_of_folder(folder_of(deliveries, notes), chosen)
  usable =
    deliveries.filter(it => it.says is not :nothing | :sold | :no_price | :elsewhere | :bad_file)
  starts =
    usable.sorted_by(it => (it.date, it.source.name)).filter_map(it => it.date - try it.figure)
  added = max(1 - (starts.first() else 1), 0)
  expect figured.market.skipped.size == plain.market.skipped.size
  for shelf in Shelf.all {
    expect figured.count(shelf) == plain.count(shelf)
    for row in 0..plain.count(shelf) {
      was = plain.home_at(shelf, row) else panic("it's counted")
      now = figured.home_at(shelf, row) else panic("it's counted")
      expect now.title() == was.title() and now.events == was.events
      expect now.days_on_market
        == was.days_on_market + if was.has(plain.market.listings[0].id) { added } else { 0 }
    }
  }
}

test "a day on which sources only drop a listing, or repeat themselves, never relists it" (
  drawn: List<Delivery>,
  droppers: List<Source>,
) {
  var deliveries = one_for_each_name(drawn).filter(it => it.date < 9)
  for source in Source.all {
    usable = deliveries.filter(it => it.source == source and it.says is not :bad_file)
    last = usable.max_by(it => it.date) else continue
    says: Says = if droppers.has(source) { :nothing } else { last.says }
    deliveries.push(Delivery { ..last, date: 9, says })
  }

  listing = board_of_folder(folder_of(deliveries, [(8, :sold)])).market.listings[0]
  expect listing.current_price() is none
}
