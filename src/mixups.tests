// From the file's rows to the shortlist, where one home's facts could end up on another.
import ./rows { Skipped }
import ./samples { board_in_january, lines_on, row }

const maple = "12 Maple St, Ely"

fn shown(rows: [Text]) -> List<Text> { lines_on(board_in_january(rows)) }

fn skipped(rows: [Text]) -> List<Skipped> { board_in_january(rows).market.skipped }

fn lines_skipped(rows: [Text]) -> List<Int> { skipped(rows).map(report => report.line) }

fn sold_and_reused_for(address: Str) -> List<Text> {
  [
    row("1", "A1", "300000", maple),
    row("10", "A1", "", status: "sold"),
    row("20", "A1", "250000", address),
  ]
}

test "a reference that's reused in another street brings no cut" {
  rows = sold_and_reused_for(each("12 Oak Rd, Bath", "Oak Rd, Ely"))
  expect shown(rows) == ["12 Maple St, Ely: Withdrawn, 300,000, 9 days, 1 ad"]
  expect skipped(rows)
    == [Skipped { line: 4, reason: "this reference is for street maple st, and not oak rd" }]
}

test "another town or postcode is a correction" {
  address = each("12 Maple Street, Cambridge", "12 Maple St, Ely CB7 4AA")
  rows = sold_and_reused_for(address)
  expect shown(rows) == ["{address}: Back, cut, 250,000 -50,000, 27 days, 1 ad"]
  expect skipped(rows) == []
}

test "a street's name may gain or lose words at its end" {
  later = row("2", "A1", "", each("12 Maple Grove Ely", "12 Maple, Ely"))
  expect skipped([row("1", "A1", "300000", "12 Maple Grove, Ely"), later]) == []
}
