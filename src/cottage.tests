// Helpers for tests about Acme's cottage, and the listings that may be repeats of it.
import ./board { Board }
import ./choices { Choices }
import ./feed { Feed }
import ./needs { Needs }
import ./samples { lines_on, row, sheet_of, today }

pub const maple = "12 Maple St, Ely"
pub const brick = "Brick cottage with a walled garden and wood stove"

pub const one_home: List<Text> = ["Price cut, 250,000 -50,000, 38 days, 2 ads"]

pub const two_homes: List<Text> = [
  "Arrived, 250,000, 29 days, 1 ad",
  "Arrived, 300,000, 38 days, 1 ad",
]

pub fn listed(
  date: Str,
  reference: Str,
  price: Str,
  address: Str = maple,
  apartment: Str = "",
  area: Str = "72",
  description: Str = brick,
) -> Text {
  row(date, reference, price, address, apartment, area: area, description: "\"{description}\"")
}

pub fn acme(address: Str = maple, apartment: Str = "", description: Str = brick) -> Text {
  listed("1", "A1", "300000", address, apartment, description: description)
}

pub fn birch(
  address: Str = maple,
  apartment: Str = "",
  area: Str = "72",
  description: Str = brick,
) -> Text {
  listed("10", "B1", "250000", address, apartment, area, description)
}

// A row that gives nothing but a description.
pub fn reworded(date: Str, reference: Str, description: Str) -> Text {
  "{row(date, reference, "")}\"{description}\""
}

// No row may be skipped.
pub fn board_of_feed(take files: Feed, chosen: Choices = Choices {}) -> Board {
  found = Board(files, Needs {}, chosen, today)
  expect found.market.skipped == []
  found
}

pub fn board_of_rows(rows: [Text], chosen: Choices = Choices {}) -> Board {
  board_of_feed(Feed.of_log(sheet_of(rows)), chosen)
}

// The shortlist, without its addresses.
pub fn news_on(found: Board) -> List<Text> {
  lines_on(found).map(line => Text(line.cut_text(": ").1 else panic("it has a title")))
}

pub fn shown(rows: [Text], chosen: Choices = Choices {}) -> List<Text> {
  news_on(board_of_rows(rows, chosen))
}

// The references of each home, as in "a1 b1".
pub fn references_on(found: Board) -> List<Text> {
  found.homes.value
    .map(home => home.listings.map(it => it.id.reference).sorted().join(" "))
    .sorted()
}
