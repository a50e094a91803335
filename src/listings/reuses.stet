// Remembers the references that a row has given to another home.
part of listings

// That home's prices mustn't count for the first one.
type Reuses {
  // For each, the latest row that named the other home, as in "line 3".
  lines: Map<ListingId, Text> = Map(),
  // The log's rows with an unreadable cell that are still to come, with the next one last.
  unread: List<Row>,
}

fn Reuses.new(unread: [Row]) -> Reuses {
  Reuses { unread: unread.sorted_by(row => row.day).reversed() }
}

// `export` is the file that has the row, unless that's the log.
fn Reuses.start(edit self, row: Row, export: Text? = none) {
  @lines[id_of(row)] = "line {row.line}{if export is some(file) { " of {file}" } else { "" }}"
}

// Notes the unread rows that come before this turn. A home priced "POA" is still another home.
fn Reuses.catch_up(edit self, known: Map<ListingId, Listing>, turn: Turn) {
  while @unread.last() is some(row) and Turn.in_log(row) < turn {
    if known.get(id_of(row)) is some(listing) and listing.is_not_home_of(row) { @start(row) }
    _ = @unread.pop()
  }
}
