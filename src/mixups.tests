// From the file's rows to the shortlist, where one home's facts could end up on another.
import ./rows { Skipped }
import ./samples { board_in_january, lines_on, row }

const maple = "12 Maple St, Ely"

fn shown(rows: [Text]) -> List<Text> { lines_on(board_in_january(rows)) }

fn skipped(rows: [Text]) -> List<Skipped> { board_in_january(rows).market.skipped }

fn lines_skipped(rows: [Text]) -> List<Int> { skipped(rows).map(report => report.line) }

fn sold_and_reused_for(address: Str) -> List<Text> {
  [
    row("1", "A1", "300000", maple),
    row("10", "A1", "", status: "sold"),
    row("20", "A1", "250000", address),
  ]
}

test "a reference that's reused in another street brings no cut" {
  rows = sold_and_reused_for(each("12 Oak Rd, Bath", "Oak Rd, Ely"))
  expect shown(rows) == ["12 Maple St, Ely: Withdrawn, 300,000, 9 days, 1 ad"]
  expect skipped(rows)
    == [Skipped { line: 4, reason: "this reference is for street maple st, and not oak rd" }]
}

test "another town or postcode is a correction" {
  address = each("12 Maple Street, Cambridge", "12 Maple St, Ely CB7 4AA")
  rows = sold_and_reused_for(address)
  expect shown(rows) == ["{address}: Back, cut, 250,000 -50,000, 27 days, 1 ad"]
  expect skipped(rows) == []
}

test "a street's name may gain or lose words at its end" {
  later = row("2", "A1", "", each("12 Maple Grove Ely", "12 Maple, Ely"))
  expect skipped([row("1", "A1", "300000", "12 Maple Grove, Ely"), later]) == []
}

test "a town that was taken for the end of a street's name can still be corrected" {
  addresses = ["12 Maple Grove Ely", "12 Maple Grove, Ely", "12 Maple Grove Cambridge"]
  expect skipped(addresses.map(address => row("1", "A1", "300000", address))) == []
}

// Each has the streets that it could be in.
table Spelling | address: Str          | streets: [Str] {
  street       | "12 Maple St, Ely"    | ["Maple St"]
  in_full      | "Maple Street, Bath"  | ["Maple St"]
  road         | "12 Maple Rd, Ely"    | ["Maple Rd"]
  grove        | "12 Maple Grove, Ely" | ["Maple Grove"]
  no_comma     | "12 Maple Grove Ely"  | ["Maple Grove"]
  shortened    | "12 Maple, Ely"       | ["Maple St", "Maple Rd", "Maple Grove"]
  longer_word  | "12 Mapleton, Ely"    | ["Mapleton"]
  oak          | "12 Oak Rd, Ely"      | ["Oak Rd"]
  old_oak      | "12 Old Oak Rd, Ely"  | ["Old Oak Rd"]
  postcode     | "12, N1 2AB"          | []
  mistyped     | "12, N7 2AD"          | []
}

test "a listing takes just the rows that can all be in one street" (spellings: List<Spelling>) {
  var rows = List<Text>(), refused = List<Int>(), possible = List<Str>()
  for at, spelling in spellings {
    rows.push(row("1", "A1", "{at + 1}", spelling.address))
    if spelling.streets.is_empty() { continue }
    left = spelling.streets.filter(street => possible.is_empty() or possible.has(street))
    if left.is_empty() { refused.push(at + 2) } else { possible = left }
  }

  expect lines_skipped(rows) == refused
}

const flat_4 = "Flat 4, 12 Maple St, Ely"
const flat_5 = "Flat 5, 12 Maple St, Ely"

fn reused_for_flat_5() -> List<Text> {
  [row("1", "A1", "300000", flat_4), row("10", "A1", "250000", flat_5), row("20", "A1", "240000")]
}

test "a skipped home's price doesn't go to the first one" {
  rows = reused_for_flat_5()
  expect shown(rows) == ["{flat_4}: Arrived, 300,000, 37 days, 1 ad"]
  expect skipped(rows) == [
    Skipped { line: 3, reason: "this reference is for apartment 4, and not 5" },
    Skipped { line: 4, reason: "it has no address, and line 3 names another home" },
  ]
}

test "prices count again once a row's address is accepted" {
  rows =
    reused_for_flat_5() + [row("28", "A1", "290000", flat_4), row("2027-01-02", "A1", "285000")]
  expect shown(rows) == ["{flat_4}: Price cut, 285,000 -15,000, 37 days, 1 ad"]
  expect lines_skipped(rows) == [3, 4]
}

test "a withdrawal with no address counts, and later prices still don't" {
  rows =
    reused_for_flat_5() + [row("28", "A1", "", status: "sold"), row("2027-01-02", "A1", "230000")]
  expect shown(rows) == ["{flat_4}: Withdrawn, 300,000, 27 days, 1 ad"]
  expect lines_skipped(rows) == [3, 4, 6]
}
