// Helpers that tests share.
import time
import ./board { Board }
import ./choices { Choices }
import ./days { Day }
import ./homes { Home }
import ./listings { Market }
import ./needs { Needs }
import ./rows

pub const header = "date,agent,reference,status,price,address,apartment,area,bedrooms,description"

// The date that tests run on, unless they say otherwise.
pub const today: Day = day("2026-12-31")

pub fn day(date: Str) -> Day {
  (time.Date.parse(date) else panic("that isn't a date")).day_number()
}

// Makes a file of these rows, which may leave off their last cells. None may have a quoted comma.
pub fn file_of(lines: [Str]) -> Text {
  var file = "{header}\n"
  for line in lines {
    file.add("{line}{",".repeat(header.count(",") - line.count(","))}\n")
  }

  file
}

pub fn market_of(lines: [Str]) -> Market { listings.follow(rows.read(file_of(lines)), today) }

pub fn homes_of(lines: [Str]) -> List<Home> { homes.of(market_of(lines).listings, [], today) }

pub fn board_of(lines: [Str], wanted: Needs = Needs {}) -> Board {
  Board(Frozen.of(rows.read(file_of(lines))), wanted, Choices {}, today)
}
