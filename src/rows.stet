// Reads a CSV file of listings. Each row says what one agent advertised on one date.
import csv
import time
import unicode
import ./amounts { Area, Price }
import ./days { Day }

pub type Status = listed | withdrawn

// A figure for how many days an ad had run by its row's date.
pub type DaysRun = Int where 0 <= it <= 3650

// A cell that was left blank is empty or none.
pub data Row {
  line: Int,
  day: Day,
  agent: Text,
  reference: Text,
  status: Status? = none,
  price: Price? = none,
  address: Text = "",
  apartment: Text = "",
  area: Area? = none,
  bedrooms: Size? = none,
  description: Text = "",
  days_run: DaysRun? = none,
}

// A row that wasn't used, and why. With no line, it's the whole file.
pub data Skipped { file: Text? = none, line: Int? = none, reason: Text }

// What an export's name says of all its rows.
pub data Origin { source: Text, day: Day }

pub data Sheet {
  // The file's name, if it's one of a folder's.
  file: Text? = none,
  rows: List<Row> = [],
  skipped: List<Skipped> = [],
  // The skipped rows that still say which listing and which home they're about.
  unread: List<Row> = [],
}

spec fn Sheet.is_all_of(self, day: Day) -> Bool {
  every row in @rows { row.day == day } and every row in @unread { row.day == day }
}

// Without its header, none of the file can be read.
pub data BadHeader { reason: Text }

data BadRow { reason: Text }

table Column  | is_required: Bool | other_names: [Str] {
  date        | true              | []
  agent       | true              | []
  reference   | true              | ["ref", "id"]
  status      | false             | []
  price       | true              | []
  address     | true              | []
  apartment   | false             | ["apt", "unit", "flat"]
  area        | false             | []
  bedrooms    | false             | ["beds"]
  description | false             | []
}

type Header {
  positions: Map<Column, Size>,
  // Unlike a Column, the days may be given twice, since a figure mustn't make a file unusable.
  days_positions: List<Size>,
  cell_count: Size,
  // It's none in a log.
  origin: Origin?,
}

fn Header.read(cells: [Text], origin: Origin?) -> Header {
  var positions = Map<Column, Size>(), days_positions = List<Size>()
  for position, cell in cells {
    name = cell.trim().lower_ascii()
    if name is "days" | "days on market" { days_positions.push(position) }
    column = Column.all.first_where(known => known.name == name or known.other_names.has(name))
      else continue
    if origin is not none and column is :date { continue }
    if positions.has(column) {
      fail BadHeader { reason: "two columns give the {column.name}" }
    }

    positions[column] = position
  }

  for column in Column.all {
    if origin is not none and column is :date | :agent { continue }
    if column.is_required and not positions.has(column) {
      fail BadHeader { reason: "the first row names no {column.name} column" }
    }
  }

  Header { positions, days_positions, cell_count: cells.size, origin }
}

fn Header.cell(self, cells: [Text], column: Column) -> Str {
  unicode.trim(cells[@positions.get(column) else return ""])
}

const placeholders = ["-", "n/a", "none", "tbc", "tba"]

// A cell that describes the home, in which a placeholder is a blank.
fn Header.detail(self, cells: [Text], column: Column) -> Str {
  cell = @cell(cells, column)
  if placeholders.any(word => cell.equals_no_case_ascii(word)) { "" } else { cell }
}

fn Header.required_cell(self, cells: [Text], column: Column) -> Str {
  cell = @cell(cells, column)
  if cell.is_empty() { fail BadRow { reason: "the {column.name} is blank" } }
  cell
}

// Returns none for a blank cell, and fails for one that `parse` refuses.
fn parse_cell<T: Owned>(cell: Str, expected: Str, parse: fn(Str) -> T?) -> T? {
  if cell.is_empty() { return none }
  some(parse(cell) else fail BadRow { reason: "\"{cell}\" isn't {expected}" })
}

table status_named(word: Str) -> Status? {
  "listed" or "active"                       => :listed
  "withdrawn" or "sold" or "let" or "rented" => :withdrawn
  else                                       => none
}

fn read_bedrooms(text: Str) -> Size? {
  if text.lower_ascii() == "studio" { 0 } else { Size.of(try text.parse_digits(10)) }
}

fn read_days_run(cell: Str) -> DaysRun? {
  (digits, rest) = unicode.split_prefix_where(unicode.trim(cell), char => char.is_digit())
  if unicode.trim(rest).lower_ascii() is not "" | "day" | "days" { return none }
  DaysRun.of(try digits.parse_digits(10))
}

fn Header.read_day(self, cells: [Text]) -> Day {
  if @origin is some(origin) { return origin.day }
  written = @required_cell(cells, :date)
  date = time.Date.parse(written)
    else fail BadRow { reason: "\"{written}\" isn't a date such as 2026-12-31" }
  date.day_number()
}

fn Header.read_agent(self, cells: [Text]) -> Text {
  if @origin is some(origin) and @cell(cells, :agent).is_empty() { return origin.source }
  @required_cell(cells, :agent)
}

// Reads the date and the cells that are plain text.
fn Header.read_names(self, cells: [Text], line: Int) -> Row {
  if cells.size != @cell_count {
    fail BadRow { reason: "it has {cells.size.with_noun("cell", "cells")}, and not {@cell_count}" }
  }

  Row {
    line,
    day: @read_day(cells),
    agent: @read_agent(cells),
    reference: @required_cell(cells, :reference),
    address: @detail(cells, :address),
    apartment: @detail(cells, :apartment),
    description: @detail(cells, :description),
  }
}

fn Header.read_row(self, cells: [Text], line: Int) -> Row {
  var row = @read_names(cells, line)
  row.status = parse_cell(@cell(cells, :status), "a status such as listed or withdrawn", text => {
    status_named(text.lower_ascii())
  })

  price = @cell(cells, :price)
  row.price = if row.status == :withdrawn {
    amounts.read_price(price)
  } else {
    parse_cell(price, "a price", amounts.read_price)
  }

  row.area = parse_cell(@detail(cells, :area), "a floor area", amounts.read_area)
  row.bedrooms = parse_cell(@detail(cells, :bedrooms), "a number of bedrooms", read_bedrooms)
  for at in @days_positions { row.days_run = row.days_run else read_days_run(cells[at]) }
  if @origin is not none and row.status != :withdrawn {
    if row.price is none { fail BadRow { reason: "a listing needs a price" } }
    if row.address.is_empty() { fail BadRow { reason: "a listing needs a street address" } }
  }

  row
}

// With no date to go by, a row is told from prose by its reference, its price or its status.
fn Header.looks_like_export_row(self, cells: [Text]) -> Bool {
  if cells.size != @cell_count { return false }
  last = max(@positions[Column.reference], @positions[Column.price])
  reference = @cell(cells, :reference)
  if reference.is_empty() or cells[..last].any(cell => cell.has('"')) { return false }
  (not reference.has(' ') and reference.bytes.any(byte => byte.is_digit()))
    or amounts.read_price(@cell(cells, :price)) is not none
    or status_named(@cell(cells, :status).lower_ascii()) is not none
}

// Whether a line has a row's cells and date, so that it can't be more of an earlier row's text.
fn Header.looks_like_row(self, line: [u8], separator: csv.Separator) -> Bool {
  cells = line.utf8_lossy().split(separator).map(cell => Text(cell))
  if @origin is not none { return @looks_like_export_row(cells) }
  cells.size >= @cell_count
    and time.Date.parse(@cell(cells, :date)) is not none
    and not cells[..@positions[Column.date]].any(cell => cell.has('"'))
}

// Reads on from `position`, and returns none at the end. A quote that's left open costs only its
// own line, even if a later row has a stray one that would close it.
fn next_step(
  edit reader: csv.LineReader,
  contents: [u8],
  edit position: Size,
  looks_like_row: fn([u8]) -> Bool,
) -> csv.LineResult? {
  if reader.reread_next() is some(again) { return again }
  rest = contents[position..]
  line = if rest.find('\n') is some(at) { rest[..at + 1] } else { rest }
  if reader.is_mid_row() and (line.is_empty() or looks_like_row(line)) { return reader.end() }
  if line.is_empty() { return none }
  position += line.size
  reader.add_line(line)
}

// A row that can't be read is set aside, so that one agent's mistake doesn't hide the other homes.
// The file is a log, unless it has an `origin`.
pub fn read(contents: [u8], file: Text? = none, origin: Origin? = none) -> Sheet {
  // An export's rows have its date, whatever their cells say.
  claim if succeeds and origin is some(named) { result.is_all_of(named.day) }

  separator = csv.guess_separator(contents.cut('\n').0.utf8_lossy())
  var reader = csv.line_reader(separator), position: Size = 0
  (reader.reread_after_error, reader.max_row_bytes) = (true, contents.size)
  var sheet = Sheet { file }, header: Header? = none
  loop {
    invariant if header is some(columns) { columns.origin == origin }
    invariant if origin is some(named) { sheet.is_all_of(named.day) }

    step = next_step(edit reader, contents, edit position, text => {
      header is some(columns) and columns.looks_like_row(text, separator)
    }) else break

    if step is :need_input { continue }
    (line, cells) = (reader.line, reader.row[..])
    if step is :invalid(kind) {
      if header is none {
        fail BadHeader { reason: "in the first row, {kind.message()}" }
      }

      sheet.skipped.push(Skipped { file, line, reason: "{kind.message()}" })
    } else if cells.all(cell => cell.is_blank()) {
      // Spreadsheets write an empty row as a line of commas.
    } else if header is some(columns) {
      sheet.rows.push(columns.read_row(cells, line)) catch BadRow(bad) {
        sheet.skipped.push(Skipped { file, line, reason: bad.reason })
        sheet.unread.push(columns.read_names(cells, line) catch _ { continue })
      }
    } else {
      header = Header.read(cells, origin)
    }
  }

  if header is none { fail BadHeader { reason: "it has no row of column names" } }
  sheet
}
