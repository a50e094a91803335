import ./wording

const portal = Origin { source: "Portal", day: 10 }
const header = "reference,status,price,address,description\n"
const good_row = "A1,,300,12 Maple St,\n"

fn export_of(contents: [u8]) -> Export { read("p.csv", portal, contents) }

fn Export.reports(self) -> List<Text> { @skipped.map(report => wording.report(report)) }

fn Export.sound_lines(self) -> List<Int> {
  @entries.filter(entry => entry.is_sound).map(entry => entry.row.line)
}

test "a name gives its source as it's written, and its date" {
  source = each("portal", "Home-Finder", "é", "a-1999-01-01", "log")
  expect origin_of("{source}-1970-01-11.csv") == Origin { source, day: 10 }
}

test "any other name isn't an export's" {
  name = each(
    "portal.csv",
    "1970-01-11.csv",
    "-1970-01-11.csv",
    "portal1970-01-11.csv",
    "portal-1970-02-30.csv",
    "portal-1970-1-11.csv",
    "portal-1970-01-11 (1).csv",
    "portal-1970-01-11.csv.part",
    "€€€€.csv",
  )
  expect origin_of(name) is none
}

test "the date is the name's, and so is an agent that's left out" {
  (text, agent) = each(
    ("ref,price,address\n7,9,Elm Rd", "Portal"),
    ("agent,date,ref,price,address\n ,yesterday,7,9,Elm Rd", "Portal"),
    ("agent,date,date,ref,price,address\nBo,2020-01-01,,7,9,Elm Rd", "Bo"),
  )
  row = Row { line: 2, day: 10, agent, reference: "7", price: 9, address: "Elm Rd" }
  export = export_of(text)
  expect export.entries == [Entry { row, is_sound: true }]
  expect export.skipped == [] and export.is_complete
}

test "a withdrawal needs no price or address, and its price is ignored" {
  export = export_of("{header}A1,sold,{each("", "POA", "300")},,\n")
  expect export.sound_lines() == [2] and export.entries[0].row.price is none
  expect export.skipped == []
}

test "a skipped row with a reference still names its listing" {
  (row, reason) = each(
    ("A2,,POA,5 Oak Rd,", `"POA" isn't a price`),
    ("A2,listed,,5 Oak Rd,", "a listing needs a price"),
    ("A2,,250,N/A,", "a listing needs a street address"),
  )
  export = export_of("{header}{row}\n{good_row}")
  expect export.reports() == ["p.csv, line 2: {reason}"] and export.is_complete
  expect export.entries.map(entry => entry.row.reference) == ["A2", "A1"]
  expect export.sound_lines() == [3]
}

test "a row that might be any listing holds withdrawals back" {
  (row, reason) =
    each(("A2,,250", "it has 3 cells, and not 5"), (",,250,5 Oak Rd,", "the reference is blank"))
  export = export_of("{header}{row}\n{good_row}")
  expect export.reports() == ["p.csv, line 2: {reason}, so withdrawals are held back"]
  expect export.sound_lines() == [3] and not export.is_complete
}

test "an export with no rows, or without a column that it needs, is reported once" {
  (text, reason) = each(
    ("", "it has no row of column names"),
    ("ref,price,address\n,,\n", "it has no rows"),
    ("<html>Sign in</html>", "the first row names no reference column"),
    ("ref,address\nA1,Elm Rd\nA2,Oak Rd", "the first row names no price column"),
  )
  export = export_of(text)
  expect export.reports() == ["p.csv: {reason}"]
  expect export.entries == [] and not export.is_complete
}

table Quoting  | line: Str                                     | is_sound: Bool {
  plain        | `A1,,1,Elm Rd,Nice`                           | true
  worded       | `Rose Cottage,,1,Elm Rd,Nice`                 | true
  sold         | `Rose Cottage,Sold,,,`                        | true
  quoted       | `"A1",,"1,000","Elm Rd, Ely","Nice"`          | true
  long         | "A1,,1,Elm Rd,\"Has\n2 beds, a, b, c, d\n.\"" | true
  open_address | `A1,,1,"Elm Rd,Nice`                          | false
  open_ending  | `A1,,1,Elm Rd,"Nice`                          | false
  shut_address | `A1,,1,Elm Rd",Nice`                          | false
  shut_ending  | `A1,,POA,Elm Rd,Ceilings of 9'6"`             | false
}

test "each row is read or reported, however its neighbors are quoted" (written: List<Quoting>) {
  var file = Text(header), sound = List<Int>(), damaged = List<Int>()
  for quoting in written {
    line = file.count("\n") + 1
    if quoting.is_sound { sound.push(line) } else { damaged.push(line) }
    file.add("{quoting.line}\n")
  }

  export = export_of(file)
  expect export.sound_lines() == sound
  expect export.skipped.filter_map(report => report.line) == damaged
  expect export.is_complete == (damaged.is_empty() and not sound.is_empty())
}

test "a cell of several lines may come before the reference or the price" {
  export = export_of(
    each(
      "address,ref,price\n\"3 Elm Rd\nEly\",A1,9\n",
      "ref,address,price\nA1,\"3 Elm Rd\nCB7,Ely\",9\n",
    )
  )
  expect export.skipped == [] and export.sound_lines() == [2]
}

test "whatever comes before it, an export's good row is read" (noise: List<u8>) {
  export = export_of(concat([header, noise, "\n", good_row]))
  expect export.entries.last()?.row.address == "12 Maple St"
}
