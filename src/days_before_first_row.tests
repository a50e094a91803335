// The days that an ad ran before its first row.
import ./board { Board }
import ./samples {
  a1, ad, aged_lines_on, board_of_folder, finder, lines_on, log_of, maple, portal, with_days,
}
import ./wording

// A row of a single file, for a day of December 2026. It has an address if it has a price.
fn logged(date: Int, figure: Str, price: Str = "", status: Str = "", agent: Str = "Acme") -> Text {
  details = if price.is_empty() { ",," } else { "\"{maple}\",72 m2,2" }
  "2026-12-{date.zero_pad(2)},{agent},A1,{figure},{status},{price},{details}"
}

fn file(lines: [Text]) -> Board {
  header = "date,agent,reference,Days on Market,status,price,address,area,bedrooms"
  board_of_folder([("log.csv", "{header}\n{lines.join("\n")}\n")])
}

// What the screen says of Maple St, with its first listing's From.
fn maple_on(board: Board, report_count: Int = 0) -> Text {
  expect board.market.skipped.size == report_count
  at = board.homes.value.find_where(home => home.title() == maple) else panic("it's there")
  from = wording.date(board.homes.value[at].listings[0].start())
  "{aged_lines_on(board)[at].trim_prefix("{maple}: ")}, from {from}"
}

test "the days before a first row count, but the home arrives on that row's date" {
  expect maple_on(file([logged(1, "120 days", "300000")]))
    == "Arrived, 300,000, 158 days, 1 ad, 38d ago, from 2026-08-03"
}

test "a skipped row and a withdrawal give no figure, but a row with nothing else does" {
  lines = [logged(1, "", "300000"), logged(5, "60", "POA"), logged(10, "90", status: "sold")]
  expect maple_on(file(lines), report_count: 1)
    == "Withdrawn, 300,000, 9 days, 1 ad, 29d ago, from 2026-12-01"
  expect maple_on(file(lines + [logged(8, "17")]), report_count: 1)
    == "Withdrawn, 300,000, 19 days, 1 ad, 29d ago, from 2026-11-21"
}

test "a figure after a withdrawal neither relists the home nor fills the days since" {
  lines = [logged(1, "", "300000"), logged(10, "90", status: "sold"), logged(20, "29")]
  expect maple_on(file(lines)) == "Withdrawn, 300,000, 19 days, 1 ad, 29d ago, from 2026-11-21"
}

test "the figures of another home under the same reference don't count" {
  lines = [logged(1, "", "300000"), "2026-12-05,Acme,A1,60,,1,7 High St,,", logged(6, "61")]
  expect maple_on(file(lines), report_count: 2)
    == "Arrived, 300,000, 38 days, 1 ad, 38d ago, from 2026-12-01"
}

test "a figure in a row with a future date waits for its day" {
  var board = file([logged(1, "", "300000"), "2027-01-09,Acme,A1,49,,,,,"])
  expect maple_on(board, report_count: 1)
    == "Arrived, 300,000, 38 days, 1 ad, 38d ago, from 2026-12-01"
  board.set_today(board.today + 1)
  expect maple_on(board) == "Arrived, 300,000, 49 days, 1 ad, 39d ago, from 2026-11-21"
}

test "earlier days that two agents share count once, and may fill a gap in the history" {
  (figure, total) = each(("5", 53), ("15", 58), ("49", 68))
  lines = [
    logged(1, "20", "300000"),
    logged(10, "", status: "withdrawn"),
    logged(20, figure, "300000", agent: "Birch"),
  ]
  expect maple_on(file(lines)) == "Relisted, 300,000, {total} days, 2 ads, 19d ago, from 2026-11-11"
}

test "a figure reaches back only to the calendar's start" {
  lines: List<Text> = ["0000-01-11,Acme,A1,3650,,1,\"{maple}\",,", "0000-01-12,Acme,A1,,sold,,,,"]
  expect maple_on(file(lines)) == "Withdrawn, 1, 11 days, 1 ad, 740343d ago, from 0000-01-01"
}

// The portal's export, with A1 and this cell under days.
fn gives(date: Int, figure: Text, price: Str = "300000") -> (Text, Text) {
  with_days(portal(date, [ad("A1", price)]), [figure])
}

test "an export's first figure counts, and its later ones don't" {
  board = board_of_folder([gives(1, "120")])
  expect maple_on(board) == "Arrived, 300,000, 158 days, 1 ad, 38d ago, from 2026-08-03"
  expect board.homes.value.map(home => (home.events.size, home.days_on_market))
    == [(1, 158), (1, 38)]
  files = [gives(1, "120"), gives(10, "0", "280000"), gives(20, "500", "280000")]
  expect maple_on(board_of_folder(files))
    == "Price cut, 280,000 -20,000, 158 days, 1 ad, 29d ago, from 2026-08-03"
}

test "a later export may give the first figure, which settles it even if it adds nothing" {
  expect maple_on(board_of_folder([portal(1, [a1]), gives(10, "30")]))
    == "Arrived, 300,000, 59 days, 1 ad, 38d ago, from 2026-11-10"
  files = [portal(1, [a1]), gives(10, each("0", "5", "9")), gives(20, each("", "100"))]
  expect maple_on(board_of_folder(files))
    == "Arrived, 300,000, 38 days, 1 ad, 38d ago, from 2026-12-01"
}

test "a figure doesn't fill a gap in its own listing" {
  files = [gives(1, each("20", "")), portal(10, []), gives(20, "39")]
  expect maple_on(board_of_folder(files))
    == "Relisted, 300,000, 48 days, 1 ad, 19d ago, from 2026-11-11"
}

test "a cell that isn't a figure adds no days, and isn't reported" {
  board = board_of_folder([gives(1, each("", "N/A", "-3", "2.5", "3 weeks", "3651"))])
  expect maple_on(board) == "Arrived, 300,000, 38 days, 1 ad, 38d ago, from 2026-12-01"
}

test "a figure may add a day, or ten years" {
  (figure, total) = each(("1 day", 39), ("3650", 3688))
  expect maple_on(board_of_folder([gives(1, figure)])).starts_with("Arrived, 300,000, {total} days")
}

test "a new figure alone doesn't undo a correction" {
  log = log_of(["2026-12-05,Acme,A1,,,,,74"])
  board = board_of_folder([gives(1, each("120", "")), log, gives(10, "129")])
  expect maple_on(board) == "Arrived, 300,000, 158 days, 1 ad, 38d ago, from 2026-08-03"
  expect board.homes.value[0].area()?.written == "74"
}

test "an export's skipped row or withdrawal gives no figure, however often that changes" {
  (row, report_count) = each(
    (ad("A1", "POA"), 2),
    (ad("A1", "1", "7 High St, Bath"), 2),
    (ad("A1", "", status: "sold"), 0),
  )
  others = [with_days(finder(5, [row]), ["60"]), with_days(finder(6, [row]), ["61"])]
  expect maple_on(board_of_folder(others + [portal(1, [a1]), gives(10, "30")]), report_count)
    == "Arrived, 300,000, 59 days, 1 ad, 38d ago, from 2026-11-10"
}

test "within a day, the first figure is by the export's name and its line, and then the log's" {
  log = with_days(log_of(["2026-12-01,Acme,A1"]), ["4"])
  twice = with_days(finder(1, [a1, a1]), ["1", "2"])
  expect maple_on(board_of_folder([log, gives(1, "3"), twice])).contains(" 39 days")
  expect maple_on(board_of_folder([log, gives(1, "3")])).contains(" 41 days")
  expect maple_on(board_of_folder([log, gives(1, "")])).contains(" 42 days")
}

test "a repeated export doesn't give the figure of a row that was skipped before its twin was used" {
  flat_5 = ad("A1", "300000", description: "Flat 5 is sunny")
  ads = [flat_5, ad("A1", "300000", "Flat 5, {maple}"), flat_5]
  files = [
    portal(1, [ad("A1", "300000", description: "Flat 4 is sunny")]),
    with_days(portal(10, ads), ["100"]),
  ]
  repeated = files[..] + [with_days(portal(20, ads), ["100"])]
  expect board_of_folder(files).market.skipped.size == 1
  expect lines_on(board_of_folder(repeated)) == lines_on(board_of_folder(files))
}
