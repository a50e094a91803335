// The days that an ad ran before its first row.
import ./board { Board }
import ./choices { Choices }
import ./feed { Feed }
import ./needs { Needs }
import ./rows
import ./samples { day, lines_on }
import ./wording

const maple = "12 Maple St, Ely"

// A row of a single file, for a day of December 2026. It has an address if it has a price.
fn logged(date: Int, figure: Str, price: Str = "", status: Str = "", agent: Str = "Acme") -> Text {
  details = if price.is_empty() { ",," } else { "\"{maple}\",72 m2,2" }
  "2026-12-{date.zero_pad(2)},{agent},A1,{figure},{status},{price},{details}"
}

fn file(lines: [Text]) -> Board {
  header = "date,agent,reference,Days on Market,status,price,address,area,bedrooms"
  sheet = rows.read("{header}\n{lines.join("\n")}\n")
  Board(Feed.of_log(sheet), Needs {}, Choices {}, day("2027-01-07"))
}

// What the screen says of Maple St, with the age of its news and its first listing's From.
fn shown(board: Board, report_count: Int = 0) -> Text {
  expect board.market.skipped.size == report_count
  at = board.homes.value.find_where(home => home.title() == maple) else panic("it's there")
  home = board.homes.value[at]
  age = wording.age(home.news().day, board.today)
  from = wording.date(home.listings[0].start())
  "{lines_on(board)[at].trim_prefix("{maple}: ")}, {age}, from {from}"
}

test "the days before a first row count, but the home arrives on that row's date" {
  expect shown(file([logged(1, "120 days", "300000")]))
    == "Arrived, 300,000, 157 days, 1 ad, 37d ago, from 2026-08-03"
}

test "a skipped row and a withdrawal give no figure, but a row with nothing else does" {
  lines = [logged(1, "", "300000"), logged(5, "60", "POA"), logged(10, "90", status: "sold")]
  expect shown(file(lines), report_count: 1)
    == "Withdrawn, 300,000, 9 days, 1 ad, 28d ago, from 2026-12-01"
  expect shown(file(lines + [logged(8, "17")]), report_count: 1)
    == "Withdrawn, 300,000, 19 days, 1 ad, 28d ago, from 2026-11-21"
}

test "a figure after a withdrawal neither relists the home nor fills the days since" {
  lines = [logged(1, "", "300000"), logged(10, "90", status: "sold"), logged(20, "29")]
  expect shown(file(lines)) == "Withdrawn, 300,000, 19 days, 1 ad, 28d ago, from 2026-11-21"
}

test "the figures of another home under the same reference don't count" {
  lines = [logged(1, "", "300000"), "2026-12-05,Acme,A1,60,,1,7 High St,,", logged(6, "61")]
  expect shown(file(lines), report_count: 2)
    == "Arrived, 300,000, 37 days, 1 ad, 37d ago, from 2026-12-01"
}

test "a figure in a row with a future date waits for its day" {
  var board = file([logged(1, "", "300000"), "2027-01-08,Acme,A1,48,,,,,"])
  expect shown(board, report_count: 1)
    == "Arrived, 300,000, 37 days, 1 ad, 37d ago, from 2026-12-01"
  board.set_today(board.today + 1)
  expect shown(board) == "Arrived, 300,000, 48 days, 1 ad, 38d ago, from 2026-11-21"
}

test "earlier days that two agents share count once, and may fill a gap in the history" {
  (figure, total) = each(("5", 52), ("15", 57), ("49", 67))
  lines = [
    logged(1, "20", "300000"),
    logged(10, "", status: "withdrawn"),
    logged(20, figure, "300000", agent: "Birch"),
  ]
  expect shown(file(lines)) == "Relisted, 300,000, {total} days, 2 ads, 18d ago, from 2026-11-11"
}

test "a figure reaches back only to the calendar's start" {
  lines: List<Text> = ["0000-01-11,Acme,A1,3650,,1,\"{maple}\",,", "0000-01-12,Acme,A1,,sold,,,,"]
  expect shown(file(lines)) == "Withdrawn, 1, 11 days, 1 ad, 740342d ago, from 0000-01-01"
}
