// An export: everything that one source advertised on one day.
import time
import ./rows { Origin, Row, Skipped }

// A row whose agent and reference can be read. If it isn't sound, it's among the skipped rows too,
// and only says which home it's about.
pub data Entry { row: Row, is_sound: Bool }

// Whether two rows of one listing differ only in their dates, lines and figures for days.
pub fn Entry.says_same_as(self, other: Entry) -> Bool {
  ours = @row
  theirs = other.row
  (ours.status == theirs.status and ours.price == theirs.price)
    and (ours.address == theirs.address and ours.apartment == theirs.apartment)
    and (ours.area == theirs.area and ours.bedrooms == theirs.bedrooms)
    and ours.description == theirs.description
}

pub type Export {
  pub readonly file: Text,
  pub readonly origin: Origin,
  // In the file's order.
  pub readonly entries: List<Entry> = [],
  pub readonly skipped: List<Skipped> = [],
  // Whether a listing that's in no entry is surely missing.
  pub readonly is_complete: Bool = false,
}
  claim every entry in @entries { entry.row.day == @origin.day }

// One that isn't counts as if it weren't there.
pub fn Export.is_usable(self) -> Bool { @skipped.all(report => report.line is not none) }

// Reads a name such as "home-finder-2026-12-31.csv".
pub fn origin_of(file: Str) -> Origin? {
  stem = try file.strip_suffix(".csv")
  date = try time.Date.parse(stem.last_bytes(10))
  source = try stem.strip_suffix("-{date}")
  if source.is_empty() { none } else { Origin { source, day: date.day_number() } }
}

pub fn unusable(file: Text, origin: Origin, reason: Str) -> Export {
  Export { file, origin, skipped: [Skipped { file, reason }] }
}

pub fn read(file: Text, origin: Origin, contents: [u8]) -> Export {
  var sheet = rows.read(contents, file, origin) catch header {
    return unusable(file, origin, header.reason)
  }

  if sheet.rows.is_empty() and sheet.skipped.is_empty() {
    return unusable(file, origin, "it has no rows")
  }

  var export = Export { file, origin, skipped: take sheet.skipped, is_complete: true }
  named_lines = Set.of(sheet.unread.map(row => some(row.line)))
  for edit report in export.skipped {
    if named_lines.has(report.line) { continue }
    report.reason.add(", so withdrawals are held back")
    export.is_complete = false
  }

  for row in take sheet.rows {
    price = if row.status == :withdrawn { none } else { row.price }
    export.entries.push(Entry { row: Row { ..row, price }, is_sound: true })
  }

  for row in take sheet.unread { export.entries.push(Entry { row, is_sound: false }) }
  export.entries.sort_by_int(entry => entry.row.line)
  export
}
