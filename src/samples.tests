// Helpers that tests share.
import time
import ./amounts { money_text }
import ./board { Board, Shelf }
import ./choices { Choices }
import ./days { Day }
import ./exports
import ./feed { Feed }
import ./homes { Home }
import ./listings { Market }
import ./needs { Needs }
import ./rows { Sheet }
import ./wording

pub const header = "date,agent,reference,status,price,address,apartment,area,bedrooms,description"

// The date that tests run on, which is 38 days after the 1st of December.
pub const today_written = "2027-01-08"
pub const today: Day = day(today_written)

pub fn day(date: Str) -> Day {
  (time.Date.parse(date) else panic("that isn't a date")).day_number()
}

// Makes a file of these rows, which may leave off their last cells. None may have a quoted comma.
pub fn file_of(lines: [Str]) -> Text {
  var file = "{header}\n"
  for line in lines {
    file.add("{line}{",".repeat(header.count(",") - line.count(","))}\n")
  }

  file
}

pub fn market_of(lines: [Str]) -> Market {
  listings.follow(Feed.of_log(rows.read(file_of(lines))), today)
}

pub fn homes_of(lines: [Str]) -> List<Home> { homes.of(market_of(lines).listings, [], today) }

pub fn board_of(lines: [Str], wanted: Needs = Needs {}) -> Board {
  Board(Feed.of_log(rows.read(file_of(lines))), wanted, Choices {}, today)
}

pub const sunny = "Sunny with oak floors and a balcony"

// A whole row, for a listing such as A1. Its date is a day of December 2026, or else in full.
pub fn row(
  date: Str,
  reference: Str,
  price: Str,
  address: Str = "",
  apartment: Str = "",
  status: Str = "",
  area: Str = "72",
  bedrooms: Str = "2",
  description: Str = sunny,
) -> Text {
  whole_date = if date.size <= 2 { "2026-12-{date.pad_start(2, '0')}" } else { Text(date) }
  details = if address.is_empty() { ",," } else { "{area},{bedrooms},{description}" }
  "{whole_date},{reference[..1]},{reference},{status},{price},\"{address}\",{apartment},{details}"
}

pub fn sheet_of(whole_rows: [Text]) -> Sheet { rows.read("{header}\n{whole_rows.join("\n")}\n") }

pub fn board_in_january(whole_rows: [Text], chosen: Choices = Choices {}) -> Board {
  Board(Feed.of_log(sheet_of(whole_rows)), Needs {}, chosen, today)
}

// What the screen says of each home on a shelf.
pub fn lines_on(shown: Board, shelf: Shelf = :shortlist) -> List<Text> {
  List.filled_by(shown.count(shelf), at => {
    home = shown.home_at(shelf, at) else panic("it's counted")
    news = wording.headline(home.events, home.events.size - 1).text
    moved = wording.change(home.change_since_arrival())
    price = "{money_text(home.price())} {moved}"
    ads = home.listings.size.with_noun("ad", "ads")
    "{home.title()}: {news}, {price.trim()}, {home.days_on_market} days, {ads}"
  })
}

// Each file is a name and its text.
pub fn feed_of(files: [(Text, Text)]) -> Feed {
  var found = Feed.of_log(Sheet {})
  for (name, text) in files {
    if name == "log.csv" {
      found.log = Frozen.of(rows.read(text, name))
    } else if exports.origin_of(name) is some(origin) {
      found.exports.push(Frozen.of(exports.read(name, origin, text)))
    } else {
      found.misnamed.push(name)
    }
  }

  found
}

pub fn board_of_folder(files: [(Text, Text)], chosen: Choices = Choices {}) -> Board {
  Board(feed_of(files), Needs {}, chosen, today)
}

table usual_address(reference: Str) -> Str {
  "A1" => "12 Maple St, Ely"
  "A2" => "5 Oak Rd, Ely"
  "A9" => "9 Elm Rd, Ely"
  else => ""
}

pub const export_header = "agent,reference,status,price,address,apartment,area,bedrooms,description"

// A whole row of an export.
pub fn ad(
  reference: Str,
  price: Str,
  address: Str? = none,
  status: Str = "",
  agent: Str = "Acme",
  area: Str = "72 m2",
  description: Str = sunny,
) -> Text {
  written = address else usual_address(reference)
  "{agent},{reference},{status},{price},\"{written}\",,{area},2,{description}"
}

// An export for a day of December 2026. It ends with A9, which never changes.
pub fn export_by(source: Str, date: Int, ads: [Text]) -> (Text, Text) {
  lines = [Text(export_header)] + ads + [ad("A9", "200000")]
  ("{source}-2026-12-{date.zero_pad(2)}.csv", "{lines.join("\n")}\n")
}

pub fn portal(date: Int, ads: [Text]) -> (Text, Text) { export_by("portal", date, ads) }

pub fn finder(date: Int, ads: [Text]) -> (Text, Text) { export_by("home-finder", date, ads) }

// Adds a column of days to a file, with these cells for its first rows.
pub fn with_days(file: (Text, Text), figures: [Text]) -> (Text, Text) {
  cells = [Text("days")] + figures
  var text = ""
  for at, line in file.1.lines() { text.add("{line},{cells.get(at) else ""}\n") }
  (file.0, text)
}

pub fn log_of(lines: [Str]) -> (Text, Text) { ("log.csv", file_of(lines)) }
