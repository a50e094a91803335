// Follows what each source carries, from one of its exports to the next.
part of listings

// A source carries a listing at this price. `seen` is the date of the export that said so.
pub data Offer { price: Price, seen: Day }

// Only the day's end counts, so a listing that changes sources within it doesn't overrule the log.
fn Listing.end_day(edit self, day: Day) {
  lowest = @offers.values().map(offer => offer.price).min()
  if lowest == @lowest_offer { return }
  @lowest_offer = lowest
  @ask(lowest, day)
}

// Takes the details from a row that's new or has changed. Changes nothing if it fails.
fn restate(edit known: Map<ListingId, Listing>, row: Row) {
  id = id_of(row)
  if edit known.get(id) is some(listing) {
    listing.update_details(row)
    listing.was_carried = true
    return
  }

  var listing = Listing { id, name: name_of(row), lowest_offer: row.price, was_carried: true }
  listing.update(row)
  known[id] = listing
}

// What came of a row. An unread one was reported when its file was read.
type Verdict = used | refused(Unusable) | unread(names_another_home: Bool)

fn Verdict.counts_as_missing(self) -> Bool {
  match self {
    :used => false
    :refused(unusable) => unusable.names_another_home
    :unread(names_another_home) => names_another_home
  }
}

fn judge(
  edit known: Map<ListingId, Listing>,
  edit reuses: Reuses,
  entry: Entry,
  file: Text,
) -> Verdict {
  row = entry.row
  id = id_of(row)
  if not entry.is_sound {
    is_another_home = known.get(id) is some(listing) and listing.is_not_home_of(row)
    if is_another_home { reuses.start(row, file) }
    return :unread(is_another_home)
  }

  if row.status == :withdrawn and known.get(id)?.was_carried != true { return :used }
  restate(edit known, row) catch unusable {
    if unusable.names_another_home { reuses.start(row, file) }
    return :refused(unusable)
  }

  if not row.address.is_empty() { _ = reuses.lines.swap_remove(id) }
  :used
}

// With no offer, the source drops the listing.
fn set_offer(edit known: Map<ListingId, Listing>, id: ListingId, source: Text, offer: Offer?) {
  edit listing = known.get(id) else return
  if not listing.was_carried { return }
  if offer is some(made) {
    listing.offers[source] = made
  } else {
    _ = listing.offers.swap_remove(source)
  }
}

data Judged { entry: Entry, verdict: Verdict }

// The rows that a source last had for each listing.
type Stock = Map<ListingId, List<Judged>>

// Returns the rows that it refuses. `touched` gets the listings whose offers may have changed.
fn add_export(
  edit known: Map<ListingId, Listing>,
  edit reuses: Reuses,
  edit stock: Stock,
  edit touched: Set<ListingId>,
  export: Export,
) -> List<Skipped> {
  (source, day) = (export.origin.source, export.origin.day)
  before = replace(edit stock, Map())
  var refused = List<Skipped>()
  for entry in export.entries {
    id = id_of(entry.row)

    // An unchanged row isn't judged again, or a repeat could start or stop carrying its listing.
    verdict =
      earlier_verdict(before, id, entry) else judge(edit known, edit reuses, entry, export.file)
    match verdict {
      :used => {
        set_offer(edit known, id, source, entry.row.price.map(price => Offer { price, seen: day }))
        touched.add(id)
      }
      :refused(unusable) => {
        refused.push(Skipped { file: export.file, line: entry.row.line, reason: unusable.reason })
      }
      :unread(_) => {}
    }

    stock.get_or_insert(id, []).push(Judged { entry, verdict })
  }

  for id, earlier in before {
    now: [Judged] = if stock.get(id) is some(found) { found } else { [] }
    if now.any(it => it.verdict is :used) { continue }
    if export.is_complete and now.all(it => it.verdict.counts_as_missing()) {
      set_offer(edit known, id, source, none)
      touched.add(id)
    } else {
      stock.get_or_insert(id, []).append(earlier.filter(it => it.verdict is :used))
    }
  }

  refused
}

// It's none if the row is new or has changed.
fn earlier_verdict(stock: Stock, id: ListingId, entry: Entry) -> Verdict? {
  (try (try stock.get(id)).last_where(it => it.entry.says_same_as(entry))).verdict
}

type Sources {
  // The exports that are still to come, with the next one last.
  pending: List<Frozen<Export>>,
  stocks: Map<Text, Stock> = Map(),
  // Each has its export's date.
  skipped: List<(Day, Skipped)> = [],
}

fn Sources.new(all: [Frozen<Export>]) -> Sources {
  var pending = all.sorted_by(export => export.file).reversed()
  pending.sort_by_int(export => -export.origin.day)
  Sources { pending }
}

// Adds the exports of the next day that has any.
fn Sources.add_day(edit self, edit known: Map<ListingId, Listing>, edit reuses: Reuses, day: Day) {
  var touched = Set<ListingId>()
  while @pending.last() is some(next) and next.origin.day == day {
    export = @pending.pop() else panic("it has a last")
    var reports = copy export.skipped
    if export.is_usable() {
      edit stock = @stocks.get_or_insert(export.origin.source, Map())
      reports.append(add_export(edit known, edit reuses, edit stock, edit touched, export.value))
      sort_by_line(edit reports)
    }

    for report in take reports { @skipped.push((day, report)) }
  }

  for id in touched {
    if edit known.get(id) is some(listing) { listing.end_day(day) }
  }
}

// Adds the exports of each day up to this one.
fn Sources.catch_up(
  edit self,
  edit known: Map<ListingId, Listing>,
  edit reuses: Reuses,
  until: Day,
) {
  while @pending.last()?.origin.day is some(day) and day <= until {
    reuses.catch_up(known, day, line: 0)
    @add_day(edit known, edit reuses, day)
  }
}

// The newest export's come first. An export that's still pending is reported for that alone.
fn Sources.reports(self) -> List<Skipped> {
  var dated = copy @skipped
  for export in reverse @pending {
    day = export.origin.day
    dated.push((day, Skipped { file: export.file, reason: too_early(day) }))
  }

  dated.sort_by_int(report => -report.0)
  dated.map(report => report.1)
}
