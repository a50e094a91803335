// A Session runs the view with no terminal.
import extra/tui { Frame }
import ./board { Board }
import ./choices { Choices }
import ./feed { Feed }
import ./needs { Needs }
import ./rows
import ./samples {
  ad, board_of, board_of_folder, day, export_by, feed_of, finder, lines_on, portal, row, today,
}

const demo: [u8] = embed "../demo/listings.csv"
const escape = "\x1b"
const up = "\x1b[A"
const down = "\x1b[B"

type Screen { state: App, session: ui.Session }

fn Screen.new(take board: Board) -> Screen {
  Screen { state: App { board }, session: ui.Session.new((80, 24)) }
}

fn demo_screen() -> Screen {
  wanted = Needs { max_price: 400_000, min_bedrooms: 2 }
  Screen(Board(Feed.of_log(rows.read(demo)), wanted, Choices {}, today))
}

// Every save succeeds here.
fn Screen.frame(edit self) -> Frame {
  edit state = @state
  @session.render((edit provider) => with ui.View = edit provider {
    show(edit state)
    if state.request.take() is some(request) {
      var saved = copy state.board.choices
      saved.apply(request.change)
      state.confirm(request, saved)
    }
  })
}

// Types the keys, and returns the screen's lines with single spaces between their words.
fn Screen.press(edit self, keys: Str) -> Text {
  _ = @frame()
  @session.send_keys(keys)
  @frame().text().lines().map(line => wording.one_line(line)).join("\n")
}

test "the shortlist shows each home once, with its real news, price change and days" {
  var screen = demo_screen()
  expect screen.press("").contains("""
    News When Address Price Change Days Ads
    Arrived 3d ago 26 Willow Avenue, Riverton 335,000 3 1
    Back, cut 6d ago 12 Maple Street #4B, Riverton 319,000 -30,000 90 3
    Price cut 18d ago 3 Orchard Lane, Riverton 385,000 -30,000 141 1
    Withdrawn 25d ago 17 Saint John's Road, Eastport 274,000 21 1
    Arrived 60d ago 12 Maple St #3B, Riverton 329,000 60 1
    Arrived 88d ago 40 Station Square, Riverton 299,000 88 2
    Arrived 102d ago 88 Harbor Road #2, Eastport 289,000 102 2
    """)
}

test "the selected home's latest events are shown below" {
  var screen = demo_screen()
  text = screen.press(down)
  expect text.contains("90 days on the market · 3 listings · area 73 m2 · 2 beds")
  expect text.contains("2027-01-02 Back, cut 319,000 -26,000")
  expect text.contains("2026-10-26 Withdrawn 345,000")
}

test "Tab and the arrows go through the other lists" {
  var screen = demo_screen()
  expect screen.press("\t").contains("No home is dismissed.")
  expect screen.press("\x1b[C").contains("1 Crown Terrace")
  expect screen.press("\t\t").contains("26 Willow Avenue")
}

test "skipped rows are counted, and listed with their reasons" {
  var screen = Screen(board_of(["2026-01-01,Acme,A1,,POA,12 Maple St"]))
  expect screen.press("").contains("Skipped rows (1)")
  expect screen.press("\t\t\t").contains(`Line 2: "POA" isn't a price`)
}

test "a screen of any size can be drawn" (columns: u8, lines: u8) {
  var screen = demo_screen()
  screen.session.resize((Int(columns), Int(lines)))
  _ = screen.press(down)
  _ = screen.press("\r")
}

test "the selection stays with its home when news reorders the list" {
  lines: List<Text> = ["2026-01-01,Acme,A1,,300,12 Maple St", "2026-01-02,Acme,A2,,300,3 Elm Rd"]
  var screen = Screen(board_of(lines))
  _ = screen.press("")
  files = feed_of(lines + ["2026-02-01,Acme,A1,,250"])
  screen.state.change_board(board => board.set_files(files))
  expect screen.state.selected == 1 and ui.highlighted_text(screen.frame()).contains("3 Elm Rd")
}

test "d dismisses a home, and restores it from the other list" {
  var screen = demo_screen()
  text = screen.press("d")
  expect text.contains("Dismissed 26 Willow Avenue, Riverton until it costs less than 335,000.")
  expect text.contains("Shortlist (6) Dismissed (1)") and not text.contains("ago 26 Willow")
  screen.session.advance(notice_time)
  expect not screen.press("").contains("26 Willow")
  expect screen.press("\td").contains("Shortlist (7) Dismissed (0)")
}

test "d can be held down until the list is empty" {
  var screen = demo_screen()
  expect screen.press("\x1b[F" + "d".repeat(9)).contains("Shortlist (0) Dismissed (7)")
}

test "Enter opens a home's listings and its whole history, and Escape goes back" {
  var screen = demo_screen()
  text = screen.press("{down}\r")
  expect text.contains("""
    Acme Homes A-101 2026-08-03 2026-10-05 339,000 72 m2 2
    Birch & Co 7731 2026-09-14 2026-10-26 345,000 775 sq ft 2
    Dale Estates D22 2027-01-02 now 319,000 73 m2 2
    """)
  expect text.contains("BRAND NEW LISTING!") and text.contains("2026-08-03 Arrived 349,000")
  expect screen.press(up).contains("Flat 4b, 12 Maple St., Riverton")
  expect screen.press(escape).contains("Shortlist (7)") and screen.state.selected == 1
}

test "a long history can be scrolled" {
  lines = List.filled_by(28, at => "2026-02-{(at + 1).zero_pad(2)},Acme,A1,,{300 - at},3 Elm Rd")
  var screen = Screen(board_of(lines))
  expect not screen.press("\r").contains("Arrived")
  expect screen.press("]".repeat(28)).contains("2026-02-01 Arrived")
  expect screen.press("[".repeat(28)).contains("2026-02-28 Price cut")
}

test "a page closes if its listing leaves the file" {
  var screen = demo_screen()
  _ = screen.press("\r")
  screen.state.change_board(board => board.set_files(Feed.of_log(rows.Sheet {})))
  expect screen.press("").contains("No home fits yet.")
}

test "s separates a home of two listings at once" {
  var screen = demo_screen()
  expect screen.press("\x1b[F{up}\rs").contains("Separated Dale Estates D9 from Acme Homes A-140.")
  text = screen.press(escape)
  expect text.contains("Arrived 53d ago 40 Station Sq, Riverton 312,000 53 1")
  expect text.contains("Arrived 88d ago 40 Station Square, Riverton 299,000 88 1")
}

test "among more listings, s marks one and then separates it from another" {
  var screen = demo_screen()
  text = screen.press("{down}\rs")
  expect text.contains("* Dale Estates D22") and text.contains("press s again")
  expect screen.state.board.choices.separations.is_empty()
  expect screen.press("{up}s").contains("Separated Dale Estates D22 from Birch & Co 7731.")
  expect screen.press(escape).contains("Shortlist (8)")
}

test "a mark is dropped by Escape, or by s on the same listing" {
  var screen = demo_screen()
  _ = screen.press("{down}\rs")
  text = screen.press(each(escape, "s"))
  expect text.contains("Dale Estates D22") and not text.contains("* Dale")
  expect screen.state.board.choices == Choices {}
}

test "a home's only listing can't be separated" {
  var screen = demo_screen()
  expect screen.press("\rs").contains("This home has only one listing.")
}

test "whatever is pressed or clicked, every listing stays in one home" (steps: List<u8>) {
  set_time_limit(120s)
  var screen = demo_screen()
  _ = screen.frame()
  for step in steps {
    events = screen.session.active_events()
    screen.session.send_event(events[step % events.size])
    _ = screen.frame()
    board = screen.state.board
    expect board.homes.value.sum(home => home.listings.size) == board.market.listings.size
    expect Tab.all.sum(tab => screen.state.row_count(tab)) == board.homes.value.size
  }
}

test "u takes back one choice at a time" {
  var screen = demo_screen()
  _ = screen.press("\x1b[F\rs")
  _ = screen.press(escape)
  expect screen.press("d").contains("Shortlist (7) Dismissed (1)")
  text = screen.press("u")
  expect text.contains("Shortlist (8) Dismissed (0)") and text.contains("Undone: Dismissed")
  expect screen.press("uu").contains("Shortlist (7) Dismissed (0)")
  expect screen.state.board.choices == Choices {}
}

test "a short screen gives its rows to the list" {
  var screen = demo_screen()
  screen.session.resize((80, 14))
  text = screen.press("")
  expect text.contains("88 Harbor Road") and not text.contains("on the market")
}

test "a long description is wrapped on the home's page" {
  var screen =
    Screen(board_of(["2026-01-01,Acme,A1,,300,3 Elm Rd,,,,{"Lovely. ".repeat(30)}Cellar"]))
  expect screen.press("\r").contains("Cellar")
}

type Date = Int where 1 <= it <= 9
type Agent = acme | birch | cole

table Entry   | cells: Str {
  priced      | ",300,12 Maple St,4"
  cheaper     | ",280,12 Maple St,4"
  unpriced    | "listed,,12 Maple St,4"
  withdrawn   | "sold,,12 Maple St,4"
  undisclosed | "sold,POA,12 Maple St,4"
  unreadable  | "sold,,12 Maple St,4,big"
  unusable    | "sold,,12 Maple St #5,4"
}

test "the days that are shown are those on which any agent had the home" (
  entries: List<(Date, Agent, Entry)>,
  last_date: Date,
) {
  var is_running = Map<Agent, Bool>(), expected = 0
  for date in 1..=last_date {
    for (_, agent, entry) in entries.filter(row => row.0 == date) {
      match entry {
        :priced | :cheaper => is_running[agent] = true
        :unpriced | :withdrawn | :undisclosed => if is_running.has(agent) {
          is_running[agent] = entry == :unpriced
        }
        :unreadable | :unusable => {}
      }
    }

    if date < last_date and is_running.values().has(true) { expected += 1 }
  }

  lines = entries.map(((date, agent, entry)) => "2026-01-0{date},{agent.name},1,{entry.cells}")
  var screen = Screen(board_of(lines))
  screen.state.change_board(board => board.set_today(day("2026-01-0{last_date}")))
  text = screen.press("")
  if is_running.is_empty() {
    expect text.contains("No home fits yet.")
  } else {
    expect text.contains(" {expected} {is_running.size}\n")
    expect text.contains(" {expected.with_noun("day", "days")} on the market")
  }
}

test "an open home shows the sources that carry the chosen listing, and when they last did" {
  birch = ad("B1", "310000", "12 Maple St, Ely", agent: "Birch")
  var screen = Screen(board_of_folder([
    portal(1, [ad("A1", "300000")]),
    export_by("gazette", 2, [ad("A1", "300000")]),
    export_by("gazette", 3, [birch]),
    finder(5, [ad("A1", "300000")]),
    portal(10, [ad("A1", "280000")]),
    finder(12, [ad("A1", "300000")]),
    finder(15, [ad("A1", "290000")]),
  ]))
  expect screen.press("\r").contains("\nLast seen: home-finder 2026-12-15 · portal 2026-12-10\n")
  expect screen.press(down).contains("\nLast seen: gazette 2026-12-03\n")
}

test "sources that don't fit on one line are wrapped" {
  files = List.filled_by(9, at => export_by("home-finder-{at}", 1, [ad("A1", "300000")]))
  var screen = Screen(board_of_folder(files))
  text = wording.one_line(screen.press("\r"))
  for at in 0..9 { expect text.contains("home-finder-{at} 2026-12-01") }
  expect text.contains("2026-12-01 Arrived")
}

test "an open home shows when its ad went up, and its arrival on the day of its first row" {
  log = "date,agent,ref,price,address,days\n2026-12-01,Acme,A1,300000,12 Maple St,120\n"
  var screen = Screen(board_of_folder([("log.csv", log)]))
  expect screen.press("").contains("Arrived 38d ago 12 Maple St 300,000 158 1")
  text = screen.press("\r")
  expect text.contains("158 days on the market") and text.contains("Acme A1 2026-08-03 now")
  expect text.contains("History\n2026-12-01 Arrived 300,000\n\n")
}

table Mark  | text: Str {
  flat      | "Flat "
  hash      | "#"
  penthouse | "Penthouse "
  block     | "Block "
  bare      | ""
}

table Number | text: Str {
  slash      | "2/1"
  plain      | "2"
  letter     | "B 1"
  letters    | "2 NE"
  postal     | "9000"
  count      | "2 bed"
  postcode   | "N1 2AB"
}

table Name | text: Str {
  nothing  | ""
  building | " Rose Court"
  street   | " Maple Street"
  town     | " St Gallen"
  route    | " Highway 12"
}

// An address whose parts all have one number, or else one of noise.
type Scribble = numbered(Number, Parts) | noise(Text)
type Parts = List<(Mark, Name)> where it.size <= 4
type Scribbles = List<Scribble> where it.size <= 3

// A row's last cells, with the column and then without it.
fn Scribble.cells(self) -> List<Text> {
  (address, column) = match self {
    :numbered(number, parts) => {
      (
        parts.map(((mark, name)) => "{mark.text}{number.text}{name.text}").join(", "),
        Text(number.text),
      )
    }
    :noise(text) => (wording.one_line(text).replace("\"", ""), Text("2"))
  }

  [column, ""].map(cell => "\"{address}\",{cell},,,\"{address}\"")
}

// Checks that each row is used or reported, and not both.
fn board_with(scribbles: [Scribble], is_one_listing: Bool) -> Board {
  cells = scribbles.flat_map(it => it.cells())
  var lines: List<Text> = [row("1", "A9", "200000", "9 Elm Rd, Ely")]
  for at, details in cells {
    lines.push("2026-12-02,B,{if is_one_listing { 0 } else { at }},,{at + 1},{details}")
  }

  found = board_of(lines)
  market = found.market
  for at in 0..cells.size {
    is_used = market.listings.any(
      it => it.askings.any(asking => asking.price.map(price => money_text(price)) == "{at + 1}")
    )
    expect is_used != market.skipped.any(it => it.line == at + 3)
  }

  found
}

test "whatever rows say, each is used or reported, and every home can be shown" (
  scribbles: Scribbles,
  is_one_listing: Bool,
) {
  var screen = Screen(board_with(scribbles, is_one_listing))
  expect screen.press("").contains("9 Elm Rd, Ely 200,000")
  for _ in 0..screen.state.board.count(:shortlist) {
    expect screen.press("\r").contains("History")
    screen.state.go_back()
    _ = screen.press(down)
  }
}

test "that goes for every way to give one number twice in an address" {
  number = each(Number.all)
  first = (each(Mark.all), each(Name.all))
  for mark in Mark.all {
    for name in Name.all {
      found = board_with([:numbered(number, [first, (mark, name)])], is_one_listing: false)
      expect lines_on(found).has("9 Elm Rd, Ely: Arrived, 200,000, 38 days, 1 ad")
    }
  }
}
