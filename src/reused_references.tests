// A row that gives a listing's reference to another home is skipped, and so is that home's price.
import ./amounts { money_text }
import ./rows { Skipped }
import ./samples { board_of, flat_4, lines_of, maple, row }

fn skipped(rows: [Text]) -> List<Skipped> { board_of(rows).market.skipped }

fn lines_skipped(rows: [Text]) -> List<Int> { skipped(rows).filter_map(report => report.line) }

fn sold_and_reused_for(address: Str) -> List<Text> {
  [
    row("1", "A1", "300000", maple),
    row("10", "A1", "", status: "sold"),
    row("20", "A1", "250000", address),
  ]
}

test "a reference that's reused in another street brings no cut" {
  rows = sold_and_reused_for(each("12 Oak Rd, Bath", "Oak Rd, Ely"))
  expect lines_of(rows) == ["12 Maple St, Ely: Withdrawn, 300,000, 9 days, 1 ad"]
  expect skipped(rows)
    == [Skipped { line: 4, reason: "this reference is for street maple st, and not oak rd" }]
}

test "another town or postcode is a correction" {
  address = each("12 Maple Street, Cambridge", "12 Maple St, Ely CB7 4AA")
  rows = sold_and_reused_for(address)
  expect lines_of(rows) == ["{address}: Back, cut, 250,000 -50,000, 28 days, 1 ad"]
  expect skipped(rows) == []
}

test "a street's name may gain or lose words at its end" {
  later = row("2", "A1", "", each("12 Maple Grove Ely", "12 Maple, Ely"))
  expect skipped([row("1", "A1", "300000", "12 Maple Grove, Ely"), later]) == []
}

test "a town that was taken for the end of a street's name can still be corrected" {
  addresses = ["12 Maple Grove Ely", "12 Maple Grove, Ely", "12 Maple Grove Cambridge"]
  expect skipped(addresses.map(address => row("1", "A1", "300000", address))) == []
}

// Each has the streets that it could be in.
table Spelling | address: Str          | streets: [Str] {
  street       | "12 Maple St, Ely"    | ["Maple St"]
  in_full      | "Maple Street, Bath"  | ["Maple St"]
  road         | "12 Maple Rd, Ely"    | ["Maple Rd"]
  grove        | "12 Maple Grove, Ely" | ["Maple Grove"]
  no_comma     | "12 Maple Grove Ely"  | ["Maple Grove"]
  shortened    | "12 Maple, Ely"       | ["Maple St", "Maple Rd", "Maple Grove"]
  longer_word  | "12 Mapleton, Ely"    | ["Mapleton"]
  oak          | "12 Oak Rd, Ely"      | ["Oak Rd"]
  old_oak      | "12 Old Oak Rd, Ely"  | ["Old Oak Rd"]
  postcode     | "12, N1 2AB"          | []
  mistyped     | "12, N7 2AD"          | []
}

test "a listing takes just the rows that can all be in one street" (spellings: List<Spelling>) {
  var rows = List<Text>(), refused = List<Int>(), possible = List<Str>()
  for at, spelling in spellings {
    rows.push(row("1", "A1", "{at + 1}", spelling.address))
    if spelling.streets.is_empty() { continue }
    left = spelling.streets.filter(street => possible.is_empty() or possible.has(street))
    if left.is_empty() { refused.push(at + 2) } else { possible = left }
  }

  expect lines_skipped(rows) == refused
}

const flat_5 = "Flat 5, 12 Maple St, Ely"

fn reused_for_flat_5() -> List<Text> {
  [row("1", "A1", "300000", flat_4), row("10", "A1", "250000", flat_5), row("20", "A1", "240000")]
}

test "a skipped home's price doesn't go to the first one" {
  rows = reused_for_flat_5()
  expect lines_of(rows) == ["{flat_4}: Arrived, 300,000, 38 days, 1 ad"]
  expect skipped(rows) == [
    Skipped { line: 3, reason: "this reference is for apartment 4, and not 5" },
    Skipped { line: 4, reason: "it has no address, and line 3 names another home" },
  ]
}

test "prices count again once a row's address is accepted" {
  rows =
    reused_for_flat_5() + [row("28", "A1", "290000", flat_4), row("2027-01-02", "A1", "285000")]
  expect lines_of(rows) == ["{flat_4}: Price cut, 285,000 -15,000, 38 days, 1 ad"]
  expect lines_skipped(rows) == [3, 4]
}

test "a withdrawal with no address counts, and later prices still don't" {
  rows =
    reused_for_flat_5() + [row("28", "A1", "", status: "sold"), row("2027-01-02", "A1", "230000")]
  expect lines_of(rows) == ["{flat_4}: Withdrawn, 300,000, 27 days, 1 ad"]
  expect lines_skipped(rows) == [3, 4, 6]
}

// What a row under Flat 4's reference says. A * is its own price, which no other row has.
table Entry    | cells: Str                      | names: Named {
  own          | ",*,Flat 4; 12 Maple St,,,,"    | :flat_4
  own_sold     | "sold,,Flat 4; 12 Maple St,,,," | :flat_4
  price        | ",*,,,,,"                       | :nothing
  relisted     | "listed,,,,,,"                  | :nothing
  own_column   | ",*,,4,,,"                      | :nothing
  sold         | "sold,,,,,,"                    | :nothing
  bad_price    | ",POA,,,,,"                     | :unusable
  own_bad_area | ",*,Flat 4; 12 Maple St,,big,," | :unusable
  own_flat     | ",*,Flat 4,,,,"                 | :unusable
  street       | ",*,Flat 4; 12 Oak Rd,,,,"      | :another
  house        | ",*,Flat 4; 14 Maple St,,,,"    | :another
  flat         | ",*,Flat 5; 12 Maple St,,,,"    | :another
  flat_sold    | "sold,,Flat 5; 12 Maple St,,,," | :another
  flat_alone   | ",*,Flat 5,,,,"                 | :another
  stale_column | ",*,Flat 5; 12 Maple St,4,,,"   | :another
  no_price     | ",POA,Flat 5; 12 Maple St,,,,"  | :another
  bad_area     | ",*,12 Oak Rd,,big,,"           | :another
}

type Named = flat_4 | nothing | unusable | another
type Date = Int where 2 <= it <= 5

test "a price counts just when its reference last named this home" (entries: List<(Date, Entry)>) {
  var rows: List<Text> = [row("1", "A1", "1", flat_4), row("1", "B1", "1", "3 Elm Rd")]
  var dated = List<(Int, Int, Entry)>()
  for (date, entry) in entries {
    line = rows.size + 2
    rows.push("2026-12-0{date},A,A1,{entry.cells.replace("*", "{line}")}")
    rows.push(row("{date}", "B1", "{line}"))
    dated.push((date, line, entry))
  }

  market = board_of(rows).market
  var reused_at: Int? = none, refused = List<Int>(), prices: List<Int> = [1]
  for (_, line, entry) in dated.sorted_by(it => it.0) {
    if entry.names is :another {
      reused_at = line
    } else if entry.names is :flat_4 {
      reused_at = none
    }

    if entry.names is :another | :unusable {
      refused.push(line)
    } else if reused_at is some(cause) and entry != :sold {
      refused.push(line)
      expect market.skipped.any(it => it.line == line and it.reason.contains("line {cause} "))
    } else if entry.cells.has('*') {
      prices.push(line)
    }
  }

  expect market.skipped.filter_map(report => report.line) == refused.sorted()
  expect Set.of(
    market.listings[0].askings.filter_map(it => it.price.map(price => money_text(price)))
  ) == Set.of(prices.map(price => price.with_commas()))
}

test "however a row names another home, the next price doesn't count" {
  (first, second) = each(
    ("Flat 4; 12 Maple St,,,,", ",5,,,"),
    ("12 Maple St,4,,,", ",5,,,"),
    ("12 Maple St,,,,Flat 4 is sunny", ",,,,Flat 5 is sunny"),
    ("12 Maple St,,,,Flat 4 is sunny", ",,big,,Flat 5 is sunny"),
    ("12 Maple St,,,,", "Flat 5; 12 Oak Rd,6,,,"),
    ("12 Maple St,,,,", "Flat 5; 14 Maple St,6,,,"),
  )
  rows = ["2026-12-01,A,A1,,300,{first}", "2026-12-02,A,A1,,250,{second}", row("3", "A1", "240")]
  expect lines_skipped(rows) == [3, 4]
}

test "two numbers don't name another home, if the listing had none" {
  rows = [row("1", "A1", "300", maple), row("2", "A1", "250", flat_4, "5"), row("3", "A1", "240")]
  expect lines_skipped(rows) == [3]
}
