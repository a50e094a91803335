import ./samples { day, file_of, lines_of, maple, market_of, row, today }
import ./wording

const first_row = "2026-01-01,Acme,A1,,300,12 Maple St,4,72,2,Sunny"

test "later rows need only say what changed, and may come in any order" {
  market = market_of([
    "2026-03-01,Acme,A1,withdrawn,123",
    first_row,
    "2026-02-01,ACME,a1,,280",
    "2026-02-02,Acme,A1,,280,,,74",
    "2026-12-01,Acme,A1,listed",
  ])
  [listing] = market.listings else panic("there should be one listing")
  expect market.skipped.is_empty() and listing.name == "Acme A1"
  expect listing.address.apartment == "4" and listing.area?.written == "74"
  expect listing.bedrooms == 2 and listing.description == "Sunny"
  expect listing.askings == [
    Asking { day: day("2026-01-01"), price: 300 },
    Asking { day: day("2026-02-01"), price: 280 },
    Asking { day: day("2026-03-01"), price: none },
    Asking { day: day("2026-12-01"), price: 280 },
  ]
  expect days.count(listing.spans(today)) == 31 + 28 + 38
}

test "two agents may use the same reference" {
  expect market_of([first_row, "2026-01-01,Birch,A1,,5,3 Elm Rd"]).listings.size == 2
}

test "an apartment number isn't forgotten when a later row leaves it out" {
  market = market_of([first_row, "2026-01-02,Acme,A1,,,Maple Street"])
  expect market.listings[0].address == Address { house: "12", street: "maple st", apartment: "4" }
}

test "a row that can't be used changes nothing, and is reported" {
  (line, reason) = each(
    ("2026-01-02,Acme,A1,,250,,5", "this reference is for apartment 4, and not 5"),
    ("2026-01-02,Acme,A1,,250,14 Maple St", "this reference is for house number 12, and not 14"),
    ("2026-01-02,Acme,A2,,250,1 Elm Rd #2,3", "it gives two apartment numbers, 3 and 2"),
    ("2026-01-02,Acme,A2,,,1 Elm Rd", "a listing needs a price"),
    ("2026-01-02,Acme,A2,,250", "a listing needs a street address"),
    ("2025-01-02,Acme,A1,withdrawn", "it withdraws a listing that no earlier row has"),
    ("2027-01-09,Acme,A1,,250", "its date, 2027-01-09, hasn't come yet"),
  )
  expect market_of([first_row, line])
    == Market { listings: market_of([first_row]).listings, skipped: [Skipped { line: 3, reason }] }
}

// Each is an address, and may go on to the apartment, area, bedrooms and description.
fn after_rows(first: Str, second: Str) -> Market {
  market_of(["2026-01-01,Acme,A1,,300,{first}", "2026-01-02,Acme,A1,,280,{second}"])
}

test "a number that one row marks outranks the number that opens another's address" {
  (first, second) = each(
    ("2 Rose House; 12 Maple St", ",4"),
    ("2 Rose House; 12 Maple St", "Flat 4; 2 Rose House; 12 Maple St"),
    ("2 Rose House; 12 Maple St,4", "2 Rose House; 12 Maple Street"),
    ("Flat 4; 2 Rose House; 12 Maple St", "2 Rose House; 12 Maple St"),
    ("12 Maple St,4", "2 Rose House; 12 Maple St"),
    ("2 Rose House; 12 Maple St,,,,Flat 4 is sunny", "Flat 4; 12 Maple St"),
    ("Flat 4; 12 Maple St", "2 Rose House; 12 Maple St,,,,Flat 4 is sunny"),
    ("12 Maple St; N1 2AB", ",4"),
  )
  market = after_rows(first, second)
  expect market.skipped == [] and market.listings[0].address.apartment == "4"
}

test "a reference can't move to the flat next door" {
  first = each("4 Rose House; 12 Maple St", "Flat 4; 12 Maple St")
  second = each("5 Rose House; 12 Maple St", "Flat 5; 12 Maple St", "5 Rose House; 12 Maple St,5")
  expect after_rows(first, second).skipped
    == [Skipped { line: 3, reason: "this reference is for apartment 4, and not 5" }]
}

test "nor can it move by its description, or under cover of one" {
  (first, second) = each(
    ("12 Maple St,,,,Flat 4 is sunny", ",,,,Flat 5 is sunny"),
    ("12 Maple St; E14,,,,Flat 4 is sunny", "12 Maple Street; E14,,,,Flat 5 is sunny"),
    ("2 Rose House; 12 Maple St,,,,Flat 4 is sunny", ",,,,Flat 5 is sunny"),
    ("4 Rose House; 12 Maple St,,,,Flat 1 is sunny", "5 Rose House; 12 Maple St"),
  )
  expect after_rows(first, second).skipped
    == [Skipped { line: 3, reason: "this reference is for apartment 4, and not 5" }]
}

test "a marked number settles the apartment, whatever is described before or after" {
  (first, second) = each(
    ("12 Maple St,4,,,Flat 4 is sunny", ",,,,Flat 5 is for sale too"),
    ("12 Maple St,,,,Flat 5 is for sale too", ",4,,,Flat 4 is sunny"),
  )
  market = after_rows(first, second)
  expect market.skipped == [] and market.listings[0].address.apartment == "4"
}

test "correcting the area of a home that's sold doesn't relist it" {
  market = market_of([first_row, "2026-01-05,Acme,A1,sold", "2026-01-06,Acme,A1,,,,,74"])
  expect market.skipped == [] and market.listings[0].area?.written == "74"
  expect market.listings[0].current_price() is none
}

test "a postal district is no cover for moving to another flat" {
  forms = ["Flat *; 12 Maple St; E14", "* Rose House; 12 Maple St; E14", "12 Maple St; *; E14"]
  (first, second) = (each(forms), each(forms))
  expect after_rows(first.replace("*", "4"), second.replace("*", "5")).skipped
    == [Skipped { line: 3, reason: "this reference is for apartment 4, and not 5" }]
  expect after_rows("12 Maple St; 4; E14", ",5").skipped.size == 1
  expect after_rows("12 Maple St; B2", "Flat B3; 12 Maple St").skipped.size == 1
}

test "a bare number still can't change once the column has confirmed it" {
  market = market_of([
    "2026-01-01,Acme,A1,,300,2 Rose House; 12 Maple St; 4",
    "2026-01-02,Acme,A1,,,,4",
    "2026-01-03,Acme,A1,,280,2 Rose House; 12 Maple St; 5",
  ])
  expect market.skipped.filter_map(report => report.line) == [4]
}

test "a folder's log is reported by its name, and then the misnamed files" {
  file = file_of(["2026-01-01,Acme,A1,,300", "2026-01-01,Acme,A2,,POA"])
  files = Feed { log: Frozen.of(rows.read(file, "log.csv")), misnamed: ["b.csv", "a.csv"] }
  expect follow(files, today).skipped.map(report => wording.report(report)) == [
    "log.csv, line 2: a listing needs a street address",
    `log.csv, line 3: "POA" isn't a price`,
    "a.csv: its name isn't SOURCE-YYYY-MM-DD.csv or log.csv",
    "b.csv: its name isn't SOURCE-YYYY-MM-DD.csv or log.csv",
  ]
}

test "a placeholder is no apartment, address or count of bedrooms" {
  lines = [
    row("1", "A1", "300000", maple, "TBC", bedrooms: "-"),
    row("10", "A1", "290000", "n/a", "4"),
  ]
  expect market_of(lines).skipped == []
  expect lines_of(lines) == ["12 Maple St #4, Ely: Price cut, 290,000 -10,000, 38 days, 1 ad"]
  expect market_of([row("1", "A1", "300000", "N/A")]).skipped
    == [Skipped { line: 2, reason: "a listing needs a street address" }]
}

test "a sale counts whatever its price says, but a listing needs one that can be read" {
  (first, price) = (row("1", "A1", "300000", maple), each("0", "POA"))
  sold = [first, row("10", "A1", price, status: "sold")]
  expect market_of(sold).skipped == []
    and lines_of(sold) == ["{maple}: Withdrawn, 300,000, 9 days, 1 ad"]
  listed = [first, row("10", "A1", price, status: "listed")]
  expect market_of(listed).skipped.filter_map(report => report.line) == [3]
  expect lines_of(listed) == ["{maple}: Arrived, 300,000, 38 days, 1 ad"]
}
