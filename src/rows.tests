const header = "date,agent,reference,status,price,address,apartment,area,bedrooms,description\n"
const good_row = "1970-01-11,Acme,A1,,300000,12 Maple St,,,,\n"

test "every column is read" {
  text = header
    + "1970-01-11, Acme ,A1,Sold,\"$300,000\",\"12 Maple St, Ely\",4B,72,studio,\"Two\nlines\""
  expected = Row {
    line: 2,
    day: 10,
    agent: "Acme",
    reference: "A1",
    status: :withdrawn,
    price: 300_000,
    address: "12 Maple St, Ely",
    apartment: "4B",
    area: Area { written: "72", square_meters: 72.0 },
    bedrooms: 0,
    description: "Two\nlines",
  }

  expect read(text) == Sheet { rows: [expected] }
}

test "a spreadsheet's export is read, with its columns in any order" {
  text =
    "\u{feff}Price;URL;Unit;Address;Ref;Agent;Date\r\n;;;;;;\r\n9;x;3;Elm Rd;7;Bo;1970-01-01\r\n"
  expected = Row {
    line: 3,
    day: 0,
    agent: "Bo",
    reference: "7",
    price: 9,
    address: "Elm Rd",
    apartment: "3",
  }

  expect read(text) == Sheet { rows: [expected] }
}

test "a bad row is set aside with its reason, and the next is still read" {
  (row, reason) = each(
    ("1970-02-30,Acme,A2,,1,Elm Rd,,,,", `"1970-02-30" isn't a date such as 2026-12-31`),
    ("1970-01-01,,A2,,1,Elm Rd,,,,", "the agent is blank"),
    ("1970-01-01,Acme,,,1,Elm Rd,,,,", "the reference is blank"),
    ("1970-01-01,Acme,A2,gone,1,Elm Rd,,,,", `"gone" isn't a status such as listed or withdrawn`),
    ("1970-01-01,Acme,A2,,POA,Elm Rd,,,,", `"POA" isn't a price`),
    ("1970-01-01,Acme,A2,,1,Elm Rd,,big,,", `"big" isn't a floor area`),
    ("1970-01-01,Acme,A2,,1,Elm Rd,,,-1,", `"-1" isn't a number of bedrooms`),
    ("1970-01-01,Acme,A2,,300,000,Elm Rd,,,,", "it has 11 cells, and not 10"),
  )
  sheet = read("{header}{row}\n{good_row}")
  expect sheet.skipped == [Skipped { line: 2, reason }] and sheet.rows.map(kept => kept.line) == [3]
}

test "an open quote or a byte that isn't UTF-8 costs only its own line" {
  damaged =
    each(concat(["1970-01-01,Acme,A2,,1,Elm Rd,,,,\"Nice"]), concat([good_row.trim(), [0xe9]]))
  sheet = read(concat([header, damaged, "\n", good_row, good_row]))
  expect sheet.skipped.filter_map(row => row.line) == [2]
    and sheet.rows.map(row => row.line) == [3, 4]
}

test "a file needs a header with the main columns, once each" {
  expect read("") fails BadHeader { reason: "it has no row of column names" }
  expect read(good_row) fails BadHeader { reason: "the first row names no date column" }
  expect read("unit,{header}") fails BadHeader { reason: "two columns give the apartment" }
  expect read("\"{header}") fails BadHeader { .. }
}

test "whatever comes before it, a good row is read" (noise: List<u8>) {
  sheet = read(concat([header, noise, "\n", good_row]))
  expect sheet.rows.last()?.reference == "A1"
}

test "rows between an open quote and a stray one aren't lost" {
  (opens, closes) = (good_row.trim() + `"Nice`, good_row.trim() + `Ceilings of 9'6"`)
  sheet = read("{header}{opens}\n{good_row}{closes}\n")
  expect sheet.rows.map(row => row.line) == [3]
    and sheet.skipped.filter_map(row => row.line) == [2, 4]
}

table Quoting  | cells: Str                   | is_readable: Bool {
  plain        | `Elm Rd,,,,Nice`             | true
  quoted       | `"Elm Rd, Ely",,,,"Nice"`    | true
  empty        | `Elm Rd,"",,,Nice`           | true
  long         | "Elm Rd,,,,\"Cut on\n1970-01-01, twice\n1970-01-02\"" | true
  open_address | `"Elm Rd,,,,Nice`            | false
  open_ending  | `Elm Rd,,,,"Nice`            | false
  shut_address | `Elm Rd",,,,Nice`            | false
  shut_ending  | `Elm Rd,,,,Ceilings of 9'6"` | false
}

test "each row is read or reported, however its neighbors are quoted" (written: List<Quoting>) {
  var file = Text(header), readable = List<Int>(), damaged = List<Int>()
  for quoting in written {
    line = file.count("\n") + 1
    if quoting.is_readable { readable.push(line) } else { damaged.push(line) }
    file.add("1970-01-01,Acme,A1,,1,{quoting.cells}\n")
  }

  sheet = read(file)
  expect sheet.rows.map(row => row.line) == readable
  expect sheet.skipped.filter_map(row => row.line) == damaged
}

test "a cell of several lines may come before the date" {
  sheet = read("address,date,agent,ref,price\n\"3 Elm Rd\nEly\",1970-01-01,Acme,A1,9\n")
  expect sheet.skipped == [] and sheet.rows.map(row => row.address) == ["3 Elm Rd\nEly"]
}

// A file of the good row, with these cells replaced.
fn with_cells(changes: [(Column, Str)]) -> Sheet {
  var cells = good_row.trim().split(',').list()
  for (column, cell) in changes { cells[Int(column)] = cell }
  read("{header}{cells.join(",")}\n")
}

test "a placeholder is a blank in just the columns that describe the home" {
  (column, word) = (each(Column.all), each("-", "N/A", "None", "TBC", "TBA"))
  cell = each(Text(word), word.lower_ascii(), " {word.upper_ascii()} ")
  is_detail = column is :address | :apartment | :area | :bedrooms | :description
  blank = with_cells([(column, "")])
  expect (with_cells([(column, cell)]) == blank) == is_detail
  expect with_cells([(column, "{cell} 4")]) != blank
}

test "no price keeps a withdrawal from counting" (price: Text) {
  quoted = "\"{price.replace("\"", "\"\"").replace("\n", " ")}\""
  for status in ["withdrawn", "Sold", "let", "rented"] {
    sheet = with_cells([(:status, status), (:price, quoted)])
    expect sheet.skipped == [] and sheet.rows.map(row => row.status) == [some(Status.withdrawn)]
  }
}

// The good row's figure, when it has these further columns. It's never skipped for them.
fn figure_in(columns: Str, cells: Str) -> DaysRun? {
  sheet = read("{header.trim()},{columns}\n{good_row.trim()},{cells}\n")
  [row] = sheet.rows else panic("the row should be read")
  row.days_run
}

test "a figure is a whole number of days, up to 3650" {
  (cell, figure) = each(
    ("0", 0),
    ("1 day", 1),
    ("120 days", 120),
    (" 007DAYS ", 7),
    ("12\u{a0}Days", 12),
    ("3650", 3650),
  )
  expect figure_in(each("days", " Days on Market"), cell) == figure
}

test "anything else under days is a blank" {
  cell = each(
    "",
    "N/A",
    "-3",
    "+3",
    "-0",
    "2.5",
    "3 weeks",
    "3651",
    `"1,200"`,
    "1 200",
    "days",
    "3 days ago",
    "٣",
    "9".repeat(30),
  )
  expect figure_in("days", cell) is none
}

test "of two columns of days, the first that has a figure counts" {
  expect figure_in("days,days on market", each("5,9", "5,", ",5", "Sat and Sun,5")) == 5
}

test "nothing under days changes the rest of its row" (cell: Text) {
  quoted = "\"{cell.replace("\"", "\"\"").replace("\n", " ")}\""
  var sheet = read("days,{header}{quoted},{good_row}")
  for edit row in sheet.rows { row.days_run = none }
  expect sheet == read(header + good_row)
}
