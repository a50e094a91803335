// The helpers that tests share. They write rows and files, make a board of them, and read it.
import time
import ./amounts { money_text }
import ./board { Board, Shelf }
import ./choices { Choices }
import ./days { Day }
import ./exports
import ./feed { Feed }
import ./grouping { Separation }
import ./homes { Home }
import ./listings { ListingId, Market }
import ./needs { Needs }
import ./rows { Sheet }
import ./wording

pub const header = "date,agent,reference,status,price,address,apartment,area,bedrooms,description"

// The date that tests run on, which is 38 days after the 1st of December.
pub const today_written = "2027-01-08"
pub const today: Day = day(today_written)

pub fn day(date: Str) -> Day {
  (time.Date.parse(date) else panic("that isn't a date")).day_number()
}

pub const maple = "12 Maple St, Ely"
pub const flat_3 = "Flat 3, 12 Maple St, Ely"
pub const flat_4 = "Flat 4, 12 Maple St, Ely"
pub const sunny = "Sunny with oak floors and a balcony"
pub const brick = "Brick cottage with a walled garden and wood stove"

// A row of a log, for a listing such as A1. Its date is a day of December 2026, or else in full.
pub fn row(
  date: Str,
  reference: Str,
  price: Str,
  address: Str = "",
  apartment: Str = "",
  status: Str = "",
  area: Str = "72",
  bedrooms: Str = "2",
  description: Str = sunny,
) -> Text {
  whole_date = if date.size <= 2 { "2026-12-{date.pad_start(2, '0')}" } else { Text(date) }
  details = if address.is_empty() { ",," } else { "{area},{bedrooms},\"{description}\"" }
  "{whole_date},{reference[..1]},{reference},{status},{price},\"{address}\",{apartment},{details}"
}

// A row for the brick cottage on Maple St.
pub fn listed(
  date: Str,
  reference: Str,
  price: Str,
  address: Str = maple,
  apartment: Str = "",
  area: Str = "72",
  description: Str = brick,
) -> Text {
  row(date, reference, price, address, apartment, area: area, description: description)
}

pub fn acme(address: Str = maple, apartment: Str = "", description: Str = brick) -> Text {
  listed("1", "A1", "300000", address, apartment, description: description)
}

pub fn birch(
  address: Str = maple,
  apartment: Str = "",
  area: Str = "72",
  description: Str = brick,
) -> Text {
  listed("10", "B1", "250000", address, apartment, area, description)
}

// A row that gives nothing but a description.
pub fn reworded(date: Str, reference: Str, description: Str) -> Text {
  "{row(date, reference, "")}\"{description}\""
}

fn cell_count(line: Str) -> Int {
  var count = 1, is_quoted = false
  for byte in line.bytes {
    if byte == '"' { is_quoted = not is_quoted }
    if byte == ',' and not is_quoted { count += 1 }
  }

  count
}

// Makes a log of these rows, which may leave off their last cells.
pub fn file_of(lines: [Text]) -> Text {
  var file = "{header}\n"
  for line in lines {
    file.add("{line}{",".repeat(cell_count(header) - cell_count(line))}\n")
  }

  file
}

table usual_address(reference: Str) -> Str {
  "A1" => maple
  "A2" => "5 Oak Rd, Ely"
  "A9" => "9 Elm Rd, Ely"
  else => ""
}

pub const export_header = "agent,reference,status,price,address,apartment,area,bedrooms,description"

// A whole row of an export.
pub fn ad(
  reference: Str,
  price: Str,
  address: Str? = none,
  status: Str = "",
  agent: Str = "Acme",
  area: Str = "72 m2",
  description: Str = sunny,
) -> Text {
  written = address else usual_address(reference)
  "{agent},{reference},{status},{price},\"{written}\",,{area},2,{description}"
}

pub const a1 = ad("A1", "300000")
pub const a2 = ad("A2", "250000")

// An export for a day of December 2026. It ends with A9, which never changes.
pub fn export_by(source: Str, date: Int, ads: [Text]) -> (Text, Text) {
  lines = [Text(export_header)] + ads + [ad("A9", "200000")]
  ("{source}-2026-12-{date.zero_pad(2)}.csv", "{lines.join("\n")}\n")
}

pub fn portal(date: Int, ads: [Text]) -> (Text, Text) { export_by("portal", date, ads) }

pub fn finder(date: Int, ads: [Text]) -> (Text, Text) { export_by("home-finder", date, ads) }

// Adds a column of days to a file, with these cells for its first rows.
pub fn with_days(file: (Text, Text), figures: [Text]) -> (Text, Text) {
  cells = [Text("days")] + figures
  var text = ""
  for at, line in file.1.lines() { text.add("{line},{cells.get(at) else ""}\n") }
  (file.0, text)
}

pub fn log_of(lines: [Text]) -> (Text, Text) { ("log.csv", file_of(lines)) }

// The listing that `row` writes for this reference.
fn id_of(reference: Str) -> ListingId {
  ListingId { agent: reference[..1].lower_ascii(), reference: reference.lower_ascii() }
}

pub fn separated(take chosen: Choices, first: Str, second: Str) -> Choices {
  chosen.apply(:separate(Separation { first: id_of(first), second: id_of(second) }))
  chosen
}

pub fn after_restart(chosen: Choices) -> Choices { Choices.from_json(chosen.to_json()) }

pub fn feed_of(lines: [Text]) -> Feed { Feed.of_log(rows.read(file_of(lines))) }

pub fn market_of(lines: [Text]) -> Market { listings.follow(feed_of(lines), today) }

pub fn homes_of(lines: [Text]) -> List<Home> { homes.of(market_of(lines).listings, [], today) }

pub fn board_of(lines: [Text], chosen: Choices = Choices {}, wanted: Needs = Needs {}) -> Board {
  Board(feed_of(lines), wanted, chosen, today)
}

// Each file is a name and its text.
pub fn board_of_folder(files: [(Text, Text)], chosen: Choices = Choices {}) -> Board {
  var found = Feed.of_log(Sheet {})
  for (name, text) in files {
    if name == "log.csv" {
      found.log = Frozen.of(rows.read(text, name))
    } else if exports.origin_of(name) is some(origin) {
      found.exports.push(Frozen.of(exports.read(name, origin, text)))
    } else {
      found.misnamed.push(name)
    }
  }

  Board(found, Needs {}, chosen, today)
}

fn homes_on(found: Board, shelf: Shelf) -> List<read Home> {
  List.filled_by(found.count(shelf), at => found.home_at(shelf, at) else panic("it's counted"))
}

fn news_line(home: Home) -> Text {
  news = wording.headline(home.events, home.events.size - 1).text
  price = "{money_text(home.price())} {wording.change(home.change_since_arrival())}"
  ads = home.listings.size.with_noun("ad", "ads")
  "{news}, {price.trim()}, {home.days_on_market} days, {ads}"
}

// What the screen says of each home on a shelf.
pub fn lines_on(found: Board, shelf: Shelf = :shortlist) -> List<Text> {
  homes_on(found, shelf).map(home => "{home.title()}: {news_line(home)}")
}

// The same, with the age of each home's news.
pub fn aged_lines_on(found: Board) -> List<Text> {
  homes_on(found, :shortlist)
    .map(home => "{home.title()}: {news_line(home)}, {wording.age(home.news().day, found.today)}")
}

// The shortlist without its addresses. No row may be skipped.
pub fn news_on(found: Board) -> List<Text> {
  expect found.market.skipped == []
  homes_on(found, :shortlist).map(home => news_line(home))
}

// The references of each home on a shelf, as in "A1 B1". No row may be skipped.
pub fn references_on(found: Board, shelf: Shelf = :shortlist) -> List<Text> {
  expect found.market.skipped == []
  homes_on(found, shelf)
    .map(home => home.listings.map(it => it.id.reference.upper_ascii()).sorted().join(" "))
    .sorted()
}

pub fn lines_of(lines: [Text]) -> List<Text> { lines_on(board_of(lines)) }

pub fn news_of(lines: [Text], chosen: Choices = Choices {}) -> List<Text> {
  news_on(board_of(lines, chosen))
}

// The news of `acme` and `birch` if they're joined, and if they aren't.
pub const one_home: List<Text> = ["Price cut, 250,000 -50,000, 38 days, 2 ads"]

pub const two_homes: List<Text> = [
  "Arrived, 250,000, 29 days, 1 ad",
  "Arrived, 300,000, 38 days, 1 ad",
]
