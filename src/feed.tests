// From a folder's files to the shortlist.
import ./samples {
  a1, a2, ad, aged_lines_on, board_of_folder, export_by, export_header, finder, lines_on, log_of,
  maple, portal,
}
import ./wording

const oak = "5 Oak Rd, Ely"

// The shortlist, without A9 so long as that stays Arrived.
fn lines_but_a9(files: [(Text, Text)]) -> List<Text> {
  aged_lines_on(board_of_folder(files))
    .filter(line => not line.starts_with("9 Elm Rd, Ely: Arrived, 200,000, 38 days, 1 ad"))
}

fn reports(files: [(Text, Text)]) -> List<Text> {
  board_of_folder(files).market.skipped.map(report => wording.report(report))
}

// How many events the home of A1 has had.
fn event_count(files: [(Text, Text)]) -> Int {
  board = board_of_folder(files)
  (board.homes.value.first_where(home => home.title() == maple)
    else panic("it's there")).events.size
}

test "exports show a cut, and a home that vanished and came back" {
  birch = ad("B2", "240000", "5 Oak Road, Ely", agent: "Birch")
  (first, last) = (portal(1, [a1, a2]), portal(20, [ad("A1", "280000"), birch]))
  files = [last, first, portal(10, [ad("A1", "280000")])]
  expect reports(files) == []
    and lines_but_a9(files) == [
      "{oak}: Back, cut, 240,000 -10,000, 28 days, 2 ads, 19d ago",
      "{maple}: Price cut, 280,000 -20,000, 38 days, 1 ad, 29d ago",
    ]
  expect lines_but_a9([first, last]) == [
    "{maple}: Price cut, 280,000 -20,000, 38 days, 1 ad, 19d ago",
    "{oak}: Price cut, 240,000 -10,000, 38 days, 2 ads, 19d ago",
  ]
}

test "a listing asks the lowest price among the sources that carry it" {
  var files: List<(Text, Text)> = [
    portal(1, [a1]),
    finder(5, [a1]),
    portal(10, [ad("A1", "280000")]),
    finder(12, [a1]),
    finder(15, [ad("A1", "290000")]),
  ]
  expect lines_but_a9(files) == ["{maple}: Price cut, 280,000 -20,000, 38 days, 1 ad, 29d ago"]
  expect event_count(files) == 2
  files.push(portal(20, []))
  expect lines_but_a9(files) == ["{maple}: Price up, 290,000 -10,000, 38 days, 1 ad, 19d ago"]
  files.push(finder(28, [ad("A1", "", status: "sold"), ad("A7", "", status: "sold")]))
  expect lines_but_a9(files) == ["{maple}: Withdrawn, 290,000 -10,000, 27 days, 1 ad, 11d ago"]
  expect reports(files) == []
}

test "a listing that changes sources within a day has no news" {
  own = "date,reference,price,address\nyesterday,A1,300000,\"{maple}\"\n"
  files = [portal(1, [a1]), portal(10, []), each(finder(10, [a1]), ("Acme-2026-12-10.csv", own))]
  expect lines_but_a9(files) == ["{maple}: Arrived, 300,000, 38 days, 1 ad, 38d ago"]
  expect event_count(files) == 1 and reports(files) == []
}

test "a sale in the log stands until the sources' price changes" {
  log = log_of([
    "2026-11-21,Acme,A1,,310000,12 Maple St; Ely",
    "2026-12-10,Acme,A1,sold",
    "2026-12-01,Acme,A2,,250000,5 Oak Rd; Ely",
  ])
  var files: List<(Text, Text)> = [log, portal(1, [a1]), portal(10, [a1]), portal(20, [a1])]
  only_logged = "5 Oak Rd; Ely: Arrived, 250,000, 38 days, 1 ad, 38d ago"
  expect lines_but_a9(files)
    == ["{maple}: Withdrawn, 300,000 -10,000, 19 days, 1 ad, 29d ago", only_logged]
  files.push(portal(28, [ad("A1", "290000")]))
  expect lines_but_a9(files)
    == ["{maple}: Back, cut, 290,000 -20,000, 30 days, 1 ad, 11d ago", only_logged]
  expect reports(files) == []
}

test "a skipped row leaves its listing as it was" {
  files = [portal(1, [a1, a2]), portal(10, [ad("A1", "POA")])]
  expect lines_but_a9(files) == [
    "{oak}: Withdrawn, 250,000, 9 days, 1 ad, 29d ago",
    "{maple}: Arrived, 300,000, 38 days, 1 ad, 38d ago",
  ]
  expect reports(files) == [`portal-2026-12-10.csv, line 2: "POA" isn't a price`]
}

test "a row that names another home counts as missing" {
  files = [portal(1, [a1, a2]), portal(10, [ad("A1", each("220000", "POA"), "7 High St, Bath")])]
  expect reports(files).size == 1
    and lines_but_a9(files) == [
      "{maple}: Withdrawn, 300,000, 9 days, 1 ad, 29d ago",
      "{oak}: Withdrawn, 250,000, 9 days, 1 ad, 29d ago",
    ]
}

test "withdrawals that are held back wait for a sound export" {
  cut = ad("A1", "280000")
  var files: List<(Text, Text)> = [portal(1, [a1, a2]), portal(10, [cut, "Acme,A2"])]
  was_cut = "{maple}: Price cut, 280,000 -20,000, 38 days, 1 ad, 29d ago"
  expect lines_but_a9(files) == [was_cut, "{oak}: Arrived, 250,000, 38 days, 1 ad, 38d ago"]
  expect reports(files).size == 1
  files.push(portal(20, [cut]))
  expect lines_but_a9(files) == ["{oak}: Withdrawn, 250,000, 19 days, 1 ad, 19d ago", was_cut]
}

test "exports that can't be used are reported, newest first, and change nothing" {
  files: List<(Text, Text)> = [
    portal(1, [a1]),
    ("portal-2026-12-10.csv", "{export_header}\n"),
    ("portal-2026-12-20.csv", "<html>Sign in</html>"),
    ("portal-2027-01-09.csv", portal(1, [ad("A2", "POA")]).1),
    ("portal.csv", ""),
  ]
  expect lines_but_a9(files) == ["{maple}: Arrived, 300,000, 38 days, 1 ad, 38d ago"]
  expect reports(files) == [
    "portal.csv: its name isn't SOURCE-YYYY-MM-DD.csv or log.csv",
    "portal-2027-01-09.csv: its date, 2027-01-09, hasn't come yet",
    "portal-2026-12-20.csv: the first row names no reference column",
    "portal-2026-12-10.csv: it has no rows",
  ]
  var board = board_of_folder(files)
  board.set_today(board.today + 1)
  expect lines_on(board)[0] == "{maple}: Withdrawn, 300,000, 39 days, 1 ad"
}

fn area_after(files: [(Text, Text)]) -> Text? {
  board_of_folder(files).market.listings[0].area?.written
}

test "an unchanged row doesn't undo a correction, but a changed one does" {
  correction = each(log_of(["2026-12-05,Acme,A1,,,,,74"]), finder(5, [ad("A1", "1", area: "74")]))
  between = portal(8, each([a1], [ad("A1", "POA")], [Text("Acme")]))
  files = [portal(1, [a1]), correction, between]
  expect area_after(files + [portal(10, [a2, ad("a1", "£300000", maple)])]) == "74"
  expect area_after(files + [portal(10, [ad("A1", "290000", area: "TBC")])]) == "74"
  expect area_after(files + [portal(10, [ad("A1", "290000")])]) == "72 m2"
  expect area_after(files + [portal(9, []), portal(10, [a1])]) == "72 m2"
}

test "within a day, rows count by their export's name and their line, and then the log's" {
  ads = ["1", "2", "3"].map(area => ad("A1", "300000", area: area))
  files = [portal(1, ads[1..]), finder(1, ads[..1])]
  expect area_after(files) == "3"
  expect area_after(files + [log_of(["2026-12-01,Acme,A1,,,,,4"])]) == "4"
}

test "exports leave alone a listing that they've never carried" {
  log = log_of(["2026-11-01,Acme,A2,,250000,5 Oak Rd; Ely,,90"])
  board = board_of_folder([log, portal(1, [ad("A2", "", status: "sold")]), portal(2, [])])
  expect board.market.listings[0] == board_of_folder([log]).market.listings[0]
  expect board.market.skipped == []
}

test "the log's price for a home that an export named doesn't go to the first one" {
  files = [
    portal(1, [a1]),
    finder(10, [ad("A1", each("220000", "POA"), "7 High St, Bath")]),
    portal(11, [a1]),
    log_of(["2026-12-12,Acme,A1,,210000"]),
  ]
  expect lines_but_a9(files) == ["{maple}: Arrived, 300,000, 38 days, 1 ad, 38d ago"]
  expect reports(files)[0].ends_with("line 2 of home-finder-2026-12-10.csv names another home")
  expect lines_but_a9(files + [portal(12, [ad("A1", "290000")])])
    == ["{maple}: Price cut, 210,000 -90,000, 38 days, 1 ad, 27d ago"]
}

test "an export's new address ends the log's skipping only if it comes later" {
  date = each(4, 5, 6)
  log = log_of(["2026-12-05,Acme,A1,,POA,7 High St", "2026-12-12,Acme,A1,,210000"])
  files = [log, portal(1, [a1]), portal(date, [ad("A1", "290000")])]
  expect reports(files).size == if date > 5 { 1 } else { 2 }
}

test "a repeated row is skipped as before, whatever has been learned since" {
  (first, second, number) = each(
    ("Flat 4 is sunny", ad("A1", "250000", description: "Flat 5 is sunny"), "5"),
    ("Sunny", ad("A1", "POA", "Flat 5, {maple}"), "4"),
  )
  files = [
    portal(1, [ad("A1", "300000", description: first)]),
    portal(10, [second]),
    log_of(["2026-12-15,Acme,A1,,,12 Maple St; Ely,{number}"]),
  ]
  repeated = files[..] + [portal(20, [second])]
  expect lines_but_a9(repeated) == lines_but_a9(files) and reports(repeated).size == 2
}

test "a listing that's priced and then sold in one export came and went" {
  ads = [a1, ad("A1", "", status: "sold")]
  expect lines_but_a9([portal(1, ads), portal(2, ads)])
    == ["{maple}: Withdrawn, 300,000, 0 days, 1 ad, 38d ago"]
}

test "a listing's own address is news after another home's, even if it was never dropped" {
  files = [
    portal(1, [a1]),
    portal(10, [ad("A1", "220000", "7 High St, Bath"), "Acme"]),
    portal(11, [a1]),
    log_of(["2026-12-12,Acme,A1,,290000"]),
  ]
  expect lines_but_a9(files) == ["{maple}: Price cut, 290,000 -10,000, 38 days, 1 ad, 27d ago"]
}

// A1 was noted as sold while two sources carried it.
fn after_sale(later: [(Text, Text)]) -> List<(Text, Text)> {
  files: List<(Text, Text)> = [
    portal(1, [ad("A1", "280000")]),
    finder(5, [a1]),
    log_of(["2026-12-15,Acme,A1,sold"]),
  ]
  files + later
}

const still_sold = "{maple}: Withdrawn, 280,000, 14 days, 1 ad, 24d ago"

test "a sold home doesn't come back when its cheapest source drops it, but does with a cut" {
  files = after_sale([portal(20, []), finder(22, [a1])])
  expect lines_but_a9(files) == [still_sold] and reports(files) == []
  expect lines_but_a9(files + [finder(28, [ad("A1", "270000")])])
    == ["{maple}: Back, cut, 270,000 -10,000, 25 days, 1 ad, 11d ago"]
}

test "a source also drops a sold home by withdrawing it, or by naming another" {
  row = each(ad("A1", "", status: "sold"), ad("A1", "1", "7 High St, Bath"))
  expect lines_but_a9(after_sale([portal(20, [row])])) == [still_sold]
}

test "a rise leaves a home sold whichever source drops it that day, and whichever joins" {
  expect lines_but_a9(after_sale([portal(20, [ad("A1", "290000")]), finder(20, [])]))
    == [still_sold]
  joined = export_by(each("gazette", "times"), 20, [ad("A1", "290000")])
  expect lines_but_a9(after_sale([portal(20, []), finder(20, []), joined])) == [still_sold]
}

test "a fall ends a sale even on the day of a drop, and so does any change on a later day" {
  expect lines_but_a9(after_sale([portal(20, []), finder(20, [ad("A1", "270000")])]))
    == ["{maple}: Back, cut, 270,000 -10,000, 33 days, 1 ad, 19d ago"]
  (price, moved) = each(("290000", "290,000 +10,000"), ("310000", "310,000 +30,000"))
  expect lines_but_a9(after_sale([portal(20, []), finder(28, [ad("A1", price)])]))
    == ["{maple}: Relisted, {moved}, 25 days, 1 ad, 11d ago"]
}

test "a source that didn't carry a listing, or still does, hasn't dropped it" {
  sold = ad("A1", "", status: "sold")
  other = each(export_by("times", 20, each([sold], [a1, sold])), finder(20, [sold, a1]))
  expect lines_but_a9(after_sale([portal(20, [ad("A1", "290000")]), other]))
    == ["{maple}: Relisted, 290,000 +10,000, 33 days, 1 ad, 19d ago"]
}

test "a drop that raises the sources' price still overrules a price in the log" {
  log = log_of(["2026-12-14,Acme,A1,sold", "2026-12-15,Acme,A1,,270000"])
  expect lines_but_a9([portal(1, [ad("A1", "280000")]), finder(5, [a1]), log, portal(20, [])])
    == ["{maple}: Price up, 300,000 +20,000, 37 days, 1 ad, 19d ago"]
}
