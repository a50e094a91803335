// Adds the log's rows to the listings, so that each one counts or is reported.
part of listings

// Whether the row says that this is asked. "Listed" with a blank price means an earlier one.
spec fn agrees_with(row: Row, asked: Price?) -> Bool {
  if has_only_details(row) { return false }
  if row.status == :withdrawn { return asked is none }
  asked is not none and (row.price is none or asked == row.price)
}

// Whether this is its listing's last row with a status or a price, up to the end of that day.
spec fn is_latest_on(all: [Row], at: Int, day: Int) -> Bool {
  row = all.get(at) else return false
  row.day <= day and not has_only_details(row) and every other_at, other in all {
    if id_of(other) == id_of(row) and other.day <= day and not has_only_details(other) {
      other.day < row.day or (other.day == row.day and other_at <= at)
    }
  }
}

// Whether the listing asks what this row says, for as long as it's the latest.
spec fn obeys(askings: [Asking], all: [Row], at: Int) -> Bool {
  opaque
  every day: Day {
    if is_latest_on(all, at, day) { agrees_with(all[at], asked_on(askings, day)) }
  }
}

spec fn comes_from(listing: Listing, all: [Row]) -> Bool {
  every asking in listing.askings {
    any row in all {
      id_of(row) == listing.id and row.day == asking.day and agrees_with(row, asking.price)
    }
  }
}

spec fn is_logged(id: ListingId, log: [Row]) -> Bool {
  any row in log { id_of(row) == id }
}

spec fn is_reported(row: Row, skipped: [Skipped]) -> Bool {
  any report in skipped { report.line == row.line }
}

spec fn askings_of(known: Map<ListingId, Listing>, row: Row) -> [Asking] {
  if known.get(id_of(row)) is some(listing) { listing.askings } else { [] }
}

spec fn is_known_until(known: Map<ListingId, Listing>, day: Int) -> Bool {
  every id, listing in known { listing.id == id and listing.has_no_date_after(day) }
}

fn too_early(day: Day) -> Text {
  "its date, {time.Date.from_day_number(day)}, hasn't come yet"
}

// `reused_at` is the line that gave the row's reference to another home, if that still has it.
fn add_row(edit known: Map<ListingId, Listing>, row: Row, reused_at: Text?, today: Day) {
  proved require is_known_until(known, min(row.day, today))
  claim is_known_until(known, min(row.day, today))

  // A row changes only the listing that it names, and only from its own day on.
  claim every id: ListingId {
    (succeeds and id == id_of(row)) or identical(known.get(id), (old known).get(id))
  }

  claim if succeeds {
    known.has(id_of(row)) and every day: Day {
      if day < row.day or has_only_details(row) {
        asked_on(askings_of(known, row), day) == asked_on(askings_of(old known, row), day)
      } else {
        agrees_with(row, asked_on(askings_of(known, row), day))
      }
    }
  }

  // Any new asking is the row's own.
  claim every asking in askings_of(known, row) {
    askings_of(old known, row).has(asking)
      or (asking.day == row.day and agrees_with(row, asking.price))
  }

  claim every id, earlier in old known {
    known.get(id) is some(later)
      and keeps_numbers(earlier.numbers, later.numbers)
      and keeps_figure(earlier, later)
  }

  // The log changes nothing that a source carries.
  claim every id, later in known { has_same_sources((old known).get(id), later) }

  if row.day > today { fail Unusable { reason: too_early(row.day) } }

  if reused_at is some(line) and row.address.is_empty() and row.status != :withdrawn {
    fail Unusable { reason: "it has no address, and {line} names another home" }
  }

  (id, turn) = (id_of(row), Turn.in_log(row))
  if edit known.get(id) is some(listing) { return listing.update(row, turn) }
  var listing = Listing { id, name: name_of(row), since: turn }
  listing.update(row, turn)
  known[id] = listing
}

spec fn is_explained(known: Map<ListingId, Listing>, log: [Row]) -> Bool {
  opaque
  every id, listing in known {
    (is_logged(id, log) or listing.heeds_sources())
      and (listing.was_carried or comes_from(listing, log))
  }
}

spec fn is_counted(
  log: [Row],
  at: Int,
  known: Map<ListingId, Listing>,
  skipped: [Skipped],
) -> Bool {
  opaque
  row = log.get(at) else return false
  is_reported(row, skipped)
    or (known.get(id_of(row)) is some(listing)
      and (listing.was_carried or obeys(listing.askings, log, at)))
}

proof fn exports_leave_the_log_true(
  earlier: Map<ListingId, Listing>,
  later: Map<ListingId, Listing>,
  log: [Row],
  skipped: [Skipped],
) {
  require exports_may_change(earlier, later) and is_explained(earlier, log)
  claim is_explained(later, log)
  claim every at: Int {
    if is_counted(log, at, earlier, skipped) { is_counted(log, at, later, skipped) }
  }
}

// `at` is the position of the log's next row.
fn add_or_report(
  edit known: Map<ListingId, Listing>,
  edit reuses: Reuses,
  edit skipped: List<Skipped>,
  log: Sheet,
  at: Size,
  today: Day,
) {
  proved require at < log.rows.size and is_known_until(known, min(log.rows[at].day, today))
  proved require is_explained(known, log.rows)
  claim is_known_until(known, min(log.rows[at].day, today)) and is_explained(known, log.rows)
  claim every report in old skipped { skipped.has(report) }
  claim every id: ListingId {
    is_carried(known, id) == is_carried(old known, id)
      and is_settled(known, id) == is_settled(old known, id)
  }

  // This row counts, and so do those that came before it.
  claim is_counted(log.rows, at, known, skipped)
  claim every used, other in log.rows {
    if other.day < log.rows[at].day or (other.day == log.rows[at].day and used < at) {
      is_counted(log.rows, used, known, skipped)
        or not is_counted(log.rows, used, old known, old skipped)
    }
  }

  row = log.rows[at]
  reuses.catch_up(known, Turn.in_log(row))
  reused_at = if reuses.lines.is_empty() { none } else { reuses.lines.get(id_of(row)) }
  add_row(edit known, row, reused_at, today) catch unusable {
    if unusable.names_another_home { reuses.start(row) }
    return skipped.push(Skipped { file: log.file, line: row.line, reason: unusable.reason })
  }

  if reused_at is not none and not row.address.is_empty() {
    _ = reuses.lines.swap_remove(id_of(row))
  }
}
