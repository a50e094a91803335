// Follows what each source carries, from one of its exports to the next.
part of listings

// A source carries a listing at this price. `seen` is the date of the export that said so.
pub data Offer { price: Price, seen: Day }

spec fn is_least(price: Price?, offers: Map<Text, Offer>) -> Bool {
  least = price else return offers.is_empty()
  any _, offer in offers { offer.price == least }
    and every _, offer in offers { least <= offer.price }
}

spec fn Listing.is_settled(self) -> Bool { is_least(@lowest_offer, @offers) }

spec fn Listing.heeds_sources(self) -> Bool { @current_price() == @lowest_offer }

spec fn has_same_sources(earlier: Listing?, later: Listing) -> Bool {
  was = earlier else return not later.was_carried
  later.was_carried == was.was_carried
    and later.lowest_offer == was.lowest_offer
    and identical(later.offers, was.offers)
}

spec fn is_carried(known: Map<ListingId, Listing>, id: ListingId) -> Bool {
  known.get(id) is some(listing) and listing.was_carried
}

spec fn is_settled(known: Map<ListingId, Listing>, id: ListingId) -> Bool {
  if known.get(id) is some(listing) { listing.is_settled() } else { true }
}

spec fn advertises(export: Export, id: ListingId) -> Bool {
  any entry in export.entries { id_of(entry.row) == id and entry.row.status != :withdrawn }
}

// Exports lose no listing, apartment number or figure, and leave alone a listing that they've never
// carried. Only the log makes a listing ask anything but its sources' price.
spec fn exports_may_change(
  earlier: Map<ListingId, Listing>,
  later: Map<ListingId, Listing>,
) -> Bool {
  every id, was in earlier {
    later.get(id) is some(now)
      and keeps_numbers(was.numbers, now.numbers)
      and keeps_figure(was, now)
      and (now.was_carried or identical(now, was))
      and (now.heeds_sources() or not was.heeds_sources())
  } and every id, now in later { earlier.has(id) or (now.was_carried and now.heeds_sources()) }
}

spec fn keeps_prices(earlier: Map<ListingId, Listing>, later: Map<ListingId, Listing>) -> Bool {
  every id, was in earlier {
    later.get(id) is some(now)
      and now.askings == was.askings
      and now.lowest_offer == was.lowest_offer
  }
}

spec fn keeps_offers(earlier: Map<ListingId, Listing>, later: Map<ListingId, Listing>) -> Bool {
  every id, now in later {
    if earlier.get(id) is some(was) {
      identical(now.offers, was.offers)
    } else {
      now.offers.is_empty()
    }
  }
}

// Whether a withdrawn listing's lowest offer has risen, and one of these sources has dropped it.
spec fn stays_withdrawn(was: Listing, now: Listing, carriers: [Text]) -> Bool {
  was.current_price() is none
    and was.lowest_offer is some(before)
    and now.lowest_offer is some(after)
    and before < after
    and any source in carriers { not now.offers.has(source) }
}

// What a listing asks stands, whoever said it, just until its sources' lowest price changes. But a
// withdrawal outlasts a rise that comes with a drop.
spec fn follows_change(was: Listing, now: Listing, carriers: [Text]) -> Bool {
  if now.lowest_offer == was.lowest_offer or stays_withdrawn(was, now, carriers) {
    now.askings == was.askings
  } else {
    now.heeds_sources()
  }
}

spec fn follows_changes(earlier: Map<ListingId, Listing>, later: Map<ListingId, Listing>) -> Bool {
  every id, was in earlier {
    later.get(id) is some(now) and follows_change(was, now, was.offers.keys())
  }
}

// A withdrawn listing stays withdrawn through a day whose exports bring no new source or price.
// Sources.add_day claims the first two requirements of every day.
pub proof fn dropping_never_relists(
  earlier: Map<ListingId, Listing>,
  later: Map<ListingId, Listing>,
  id: ListingId,
) {
  require earlier.has(id) and later.has(id) and follows_changes(earlier, later)
  require is_settled(earlier, id) and is_settled(later, id)
  require every source, offer in later[id].offers {
    earlier[id].offers.get(source)?.price == offer.price
  }

  claim if earlier[id].current_price() is none { later[id].current_price() is none }
}

// Only the day's end counts, so a listing that changes sources within it doesn't overrule the log.
// `carriers` are the sources that carried it when the day began.
fn Listing.end_day(edit self, day: Day, carriers: [Text]) {
  proved require @has_no_date_after(day)
  claim @has_no_date_after(day) and @is_settled()
  claim @id == old @id and @numbers == old @numbers and @was_carried == old @was_carried
  claim identical(@offers, old @offers)
  claim if (old self).is_settled() {
    identical(self, old self)
  } else if stays_withdrawn(old self, self, carriers) {
    @askings == old @askings
  } else {
    @heeds_sources()
  }

  claim (old self).is_settled() == (@lowest_offer == old @lowest_offer)

  // A change leaves earlier days alone, and counts from its own.
  claim if @lowest_offer != old @lowest_offer and not stays_withdrawn(old self, self, carriers) {
    every other: Day {
      asked_on(@askings, other)
        == if other < day { asked_on(old @askings, other) } else { @lowest_offer }
    }
  }

  lowest = @offers.values().map(offer => offer.price).min()
  if lowest == @lowest_offer { return }
  has_risen = lowest is some(now) and @lowest_offer is some(was) and now > was
  was_dropped = carriers.any(source => not @offers.has(source))
  @lowest_offer = lowest

  // That only dearer sources are left doesn't show that a sold home is for sale again.
  if @current_price() is none and has_risen and was_dropped { return }
  @ask(lowest, day)
}

// Takes the details from a row that's new or has changed. Changes nothing if it fails.
fn restate(edit known: Map<ListingId, Listing>, row: Row, turn: Turn) {
  proved require is_known_until(known, row.day)
  claim is_known_until(known, row.day)
  claim exports_may_change(old known, known) and keeps_prices(old known, known)
  claim every id: ListingId {
    (succeeds and id == id_of(row)) or identical(known.get(id), (old known).get(id))
  }

  claim keeps_offers(old known, known)

  id = id_of(row)
  if edit known.get(id) is some(listing) {
    listing.update_details(row, turn)
    listing.was_carried = true
    return
  }

  var listing = Listing {
    id,
    name: name_of(row),
    since: turn,
    lowest_offer: row.price,
    was_carried: true,
  }

  listing.update(row, turn)
  known[id] = listing
}

// What came of a row. An unread one was reported when its file was read.
type Verdict = used | refused(Unusable) | unread(names_another_home: Bool)

fn Verdict.counts_as_missing(self) -> Bool {
  match self {
    :used => false
    :refused(unusable) => unusable.names_another_home
    :unread(names_another_home) => names_another_home
  }
}

fn judge(
  edit known: Map<ListingId, Listing>,
  edit reuses: Reuses,
  entry: Entry,
  file: Text,
) -> Verdict {
  proved require is_known_until(known, entry.row.day)
  claim is_known_until(known, entry.row.day)
  claim exports_may_change(old known, known) and keeps_prices(old known, known)
  claim every id: ListingId {
    identical(known.get(id), (old known).get(id))
      or (result is :used
        and id == id_of(entry.row)
        and (entry.row.status != :withdrawn or is_carried(old known, id)))
  }

  claim keeps_offers(old known, known)

  row = entry.row
  id = id_of(row)
  if not entry.is_sound {
    is_another_home = known.get(id) is some(listing) and listing.is_not_home_of(row)
    if is_another_home { reuses.start(row, file) }
    return :unread(is_another_home)
  }

  if row.status == :withdrawn and known.get(id)?.was_carried != true { return :used }
  restate(edit known, row, Turn.of_export(row.day, file)) catch unusable {
    if unusable.names_another_home { reuses.start(row, file) }
    return :refused(unusable)
  }

  if not row.address.is_empty() { _ = reuses.lines.swap_remove(id) }
  :used
}

// The listings whose offers may have changed today, each with the sources that carried it before.
type Touched = Map<ListingId, List<Text>>

spec fn carriers_at_start(
  known: Map<ListingId, Listing>,
  touched: Touched,
  id: ListingId,
) -> [Text] {
  if touched.get(id) is some(carriers) { return carriers }
  if known.get(id) is some(listing) { listing.offers.keys() } else { [] }
}

// With no offer, the source drops the listing.
fn set_offer(
  edit known: Map<ListingId, Listing>,
  edit touched: Touched,
  id: ListingId,
  source: Text,
  offer: Offer?,
) {
  claim exports_may_change(old known, known) and keeps_prices(old known, known)
  claim every other: ListingId {
    carriers_at_start(known, touched, other) == carriers_at_start(old known, old touched, other)
  }

  edit listing = known.get(id) else return
  if not listing.was_carried { return }
  _ = touched.get_or_insert_by(id, () => listing.offers.keys())
  if offer is some(made) {
    listing.offers[source] = made
  } else {
    _ = listing.offers.swap_remove(source)
  }
}

fn note_figure(edit known: Map<ListingId, Listing>, id: ListingId, row: Row) {
  claim exports_may_change(old known, known)
  claim keeps_prices(old known, known) and keeps_offers(old known, known)

  if edit known.get(id) is some(listing) and listing.was_carried { listing.note_figure(row) }
}

data Judged { entry: Entry, verdict: Verdict }

// The rows that a source last had for each listing.
type Stock = Map<ListingId, List<Judged>>

// Returns the rows that it refuses.
fn add_export(
  edit known: Map<ListingId, Listing>,
  edit reuses: Reuses,
  edit stock: Stock,
  edit touched: Touched,
  export: Export,
) -> List<Skipped> {
  proved require is_known_until(known, export.origin.day)
  proved require every id: ListingId { touched.has(id) or is_settled(known, id) }
  claim is_known_until(known, export.origin.day)
  claim every id: ListingId { touched.has(id) or is_settled(known, id) }
  claim exports_may_change(old known, known) and keeps_prices(old known, known)
  claim every id: ListingId {
    if is_carried(known, id) { is_carried(old known, id) or advertises(export, id) }
  }

  claim every id: ListingId {
    carriers_at_start(known, touched, id) == carriers_at_start(old known, old touched, id)
  }

  (source, day) = (export.origin.source, export.origin.day)
  before = replace(edit stock, Map())
  var refused = List<Skipped>()
  for entry in export.entries {
    invariant is_known_until(known, day)
    invariant every other: ListingId { touched.has(other) or is_settled(known, other) }
    invariant exports_may_change(old known, known) and keeps_prices(old known, known)
    invariant every other: ListingId {
      carriers_at_start(known, touched, other) == carriers_at_start(old known, old touched, other)
    }

    id = id_of(entry.row)

    // An unchanged row isn't judged again, or a repeat could start or stop carrying its listing.
    verdict =
      earlier_verdict(before, id, entry) else judge(edit known, edit reuses, entry, export.file)
    match verdict {
      :used => {
        offer = entry.row.price.map(price => Offer { price, seen: day })
        set_offer(edit known, edit touched, id, source, offer)
        if has_new_figure(before, id, entry) { note_figure(edit known, id, entry.row) }
      }
      :refused(unusable) => {
        refused.push(Skipped { file: export.file, line: entry.row.line, reason: unusable.reason })
      }
      :unread(_) => {}
    }

    stock.get_or_insert(id, []).push(Judged { entry, verdict })
  }

  for id, earlier in before {
    invariant is_known_until(known, day)
    invariant every other: ListingId { touched.has(other) or is_settled(known, other) }
    invariant exports_may_change(old known, known) and keeps_prices(old known, known)
    invariant every other: ListingId {
      carriers_at_start(known, touched, other) == carriers_at_start(old known, old touched, other)
    }

    now: [Judged] = if stock.get(id) is some(found) { found } else { [] }
    if now.any(it => it.verdict is :used) { continue }
    if export.is_complete and now.all(it => it.verdict.counts_as_missing()) {
      set_offer(edit known, edit touched, id, source, none)
    } else if not now.any(it => it.verdict.counts_as_missing()) {
      // The source has said nothing new, so its next row is compared with the last that was used.
      stock.get_or_insert(id, []).append(earlier.filter(it => it.verdict is :used))
    }
  }

  refused
}

// It's none if the row is new or has changed.
fn earlier_verdict(stock: Stock, id: ListingId, entry: Entry) -> Verdict? {
  (try (try stock.get(id)).last_where(it => it.entry.says_same_as(entry))).verdict
}

// A repeated row gives no figure, even if it was skipped before and now shares a twin's verdict.
fn has_new_figure(stock: Stock, id: ListingId, entry: Entry) -> Bool {
  figure = entry.row.days_run else return false
  earlier = stock.get(id) else return true
  not earlier.any(it => it.entry.row.days_run == figure and it.entry.says_same_as(entry))
}

fn end_day(edit known: Map<ListingId, Listing>, touched: Touched, day: Day) {
  proved require is_known_until(known, day)
  proved require every id: ListingId { touched.has(id) or is_settled(known, id) }
  claim is_known_until(known, day) and every id: ListingId { is_settled(known, id) }
  claim exports_may_change(old known, known)
  claim every id, was in old known {
    known.get(id) is some(now)
      and follows_change(was, now, carriers_at_start(old known, touched, id))
  }

  claim every id: ListingId { is_carried(known, id) == is_carried(old known, id) }

  for id, carriers in touched {
    invariant every other: ListingId { _rest.has(other) or is_settled(known, other) }
    invariant every other: ListingId {
      if _rest.has(other) { identical(known.get(other), (old known).get(other)) }
    }

    invariant exports_may_change(old known, known)
    invariant every other, was in old known {
      known.get(other) is some(now)
        and follows_change(was, now, carriers_at_start(old known, touched, other))
    }

    if edit known.get(id) is some(listing) { listing.end_day(day, carriers) }
  }
}

type Sources {
  // The exports that are still to come, with the next one last.
  pending: List<Frozen<Export>>,
  stocks: Map<Text, Stock> = Map(),
  // Each has its export's date.
  skipped: List<(Day, Skipped)> = [],
}
  claim @pending.sorted((one, other) => one.origin.day > other.origin.day)

// Whether the listings are ready for the exports that are still to come.
spec fn Sources.may_add_to(self, known: Map<ListingId, Listing>) -> Bool {
  every export in @pending { is_known_until(known, export.origin.day) }
    and every id: ListingId { is_settled(known, id) }
}

fn Sources.new(all: [Frozen<Export>]) -> Sources {
  claim every export in result.pending {
    any given in all { identical(export, given) }
  }

  var pending = all.sorted_by(export => export.file).reversed()
  pending.sort_by_int(export => -export.origin.day)
  Sources { pending }
}

// Adds the exports of the next day that has any.
fn Sources.add_day(edit self, edit known: Map<ListingId, Listing>, edit reuses: Reuses, day: Day) {
  proved require is_known_until(known, day) and every id: ListingId { is_settled(known, id) }
  claim is_known_until(known, day) and every id: ListingId { is_settled(known, id) }
  claim exports_may_change(old known, known) and follows_changes(old known, known)
  claim @pending.is_prefix_of(old @pending)
  claim every id: ListingId {
    if is_carried(known, id) {
      is_carried(old known, id) or any export in old @pending { advertises(export.value, id) }
    }
  }

  var touched: Touched = Map()
  while @pending.last() is some(next) and next.origin.day == day {
    // Only the touched listings need looking at when the day ends.
    invariant every id: ListingId { touched.has(id) or is_settled(known, id) }
    invariant exports_may_change(old known, known) and keeps_prices(old known, known)
    invariant every id, was in old known {
      carriers_at_start(known, touched, id) == was.offers.keys()
    }

    export = @pending.pop() else panic("it has a last")
    var reports = copy export.skipped
    if export.is_usable() {
      edit stock = @stocks.get_or_insert(export.origin.source, Map())
      reports.append(add_export(edit known, edit reuses, edit stock, edit touched, export.value))
      sort_by_line(edit reports)
    }

    for report in take reports { @skipped.push((day, report)) }
  }

  end_day(edit known, touched, day)
}

// Adds the exports of each day up to this one.
fn Sources.catch_up(
  edit self,
  edit known: Map<ListingId, Listing>,
  edit reuses: Reuses,
  until: Day,
) {
  proved require @may_add_to(known) and is_known_until(known, until)
  claim @may_add_to(known) and is_known_until(known, until)
  claim every export in @pending { export.origin.day > until }
  claim exports_may_change(old known, known)
  claim @pending.is_prefix_of(old @pending)
  claim every id: ListingId {
    if is_carried(known, id) {
      is_carried(old known, id) or any export in old @pending { advertises(export.value, id) }
    }
  }

  while @pending.last()?.origin.day is some(day) and day <= until {
    reuses.catch_up(known, Turn.start_of(day))
    @add_day(edit known, edit reuses, day)
  }
}

// The newest export's come first. An export that's still pending is reported for that alone.
fn Sources.reports(self) -> List<Skipped> {
  var dated = copy @skipped
  for export in reverse @pending {
    day = export.origin.day
    dated.push((day, Skipped { file: export.file, reason: too_early(day) }))
  }

  dated.sort_by_int(report => -report.0)
  dated.map(report => report.1)
}
