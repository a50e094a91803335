// Types into the built program, PROGRAM, on a terminal of its own, and checks what it draws.
//
// It follows a file of a large town's size, and a year of exports. Whole screens are tested with a
// ui.Session.
import exec
import io
import net
import random
import settings
import tasks
import time
import extra/tui

const homes = 20_000

// Every pair of these is a likely repeat, which is the most work that listings can make.
const tower_listings = 1000

// These share a street, but each has to be compared only with those in its own house.
const avenue_homes = 150_000

// Each home is listed, cut, taken up by a second agent and withdrawn by both, in 91 days.
fn large_file() -> Text {
  var file = "date,agent,reference,status,price,address,area,description\n"
  for home in 0..homes {
    (house, street, flat) = (home / 4 % 50 + 1, "Elm{home / 200}", home % 4 + 1)
    details = "72,Sunny corner flat with oak floors and a balcony over park {home}"
    file.add("2020-01-01,Acme,{home},,300000,{house} {street} Street Apt {flat},{details}\n")
    file.add("2020-02-01,Acme,{home},,290000,,,\n")
    file.add("2020-02-15,Birch,{home},,295000,Flat {flat} {house} {street} St.,{details}\n")
    file.add("2020-04-01,Acme,{home},withdrawn,,,,\n2020-04-01,Birch,{home},withdrawn,,,,\n")
  }

  for at in 0..tower_listings {
    file.add("2020-05-01,Cole,{at},,500000,1 Tower Road,50,High floor with a view\n")
  }

  file
}

fn avenue_rows() -> Text {
  var rows = ""
  for at in 0..avenue_homes {
    rows.add("2020-07-01,Eden,{at},,400000,{at / 10 + 1} Long Avenue #{at % 10 + 1},60,\n")
  }

  rows
}

const export_rows = 1000

// Each day ten homes arrive and ten vanish. A home stays for 100 days, and is cut after 50.
// Those in the first export have been up for as many days as it says.
fn save_export(day: Int) {
  var file = "agent,reference,price,address,area,bedrooms,description,days\n"
  for place in 0..export_rows {
    home = 10 * day + place
    price = if place < export_rows / 2 { 290_000 } else { 300_000 }
    file.add("Acme,A{home},{price},\"{home % 50 + 1} Elm{home / 50} Street, Ely\",72 m2,2,")
    file.add("Sunny corner flat with oak floors and a balcony over park {home},")
    file.add("{(export_rows - 1 - place) / 10}\n")
  }

  date = time.Date.from_day_number(18_262 + day)  // from 2020-01-01
  io.save("homes/portal-{date}.csv", file, durable: false)
}

// Fifty ads at each address, in pairs. Each is reworded weekly, and a pair's words only agree in
// the first week.
fn save_reworded_export(day: Int) {
  var file = "agent,reference,price,address,area,description\n"
  for ad in 0..export_rows {
    seed = if day < 7 { ad / 2 } else { day / 7 * export_rows + ad }
    var rng = random.new(u64(seed))
    words = List.filled_by(40, _ => "word{rng.below(5000)}")
    file.add("Acme,A{ad},300000,{ad / 50 + 1} Elm Street,72,{words.join(" ")}\n")
  }

  io.save("homes/portal-{time.Date.from_day_number(18_262 + day)}.csv", file, durable: false)
}

// Plays the program's output on `screen`, which is a terminal emulator, until that shows `text`.
fn wait_for(terminal: net.Conn, edit screen: tui.Pane, text: Str) {
  start = Clock.monotonic()
  while not screen.frame(0).text().contains(text) {
    output = tasks.limit_waits(30s, () => terminal.next()) catch _ { none }
    _ = screen.push(output else panic("it didn't show {text}, but {screen.frame(0).text()}"))
  }

  Console.print("{text}: {Clock.monotonic() - start}")
}

// Runs the program on the file or folder "homes" for as long as `scene` takes, and then quits it.
fn watch<E>(scene: fn(net.Conn, edit tui.Pane) fails E) {
  program = settings.program("PROGRAM") else panic("PROGRAM isn't set")
  options = exec.Start {
    input: :terminal,
    output: :terminal,
    rows: 24,
    columns: 100,
    settings: [exec.EnvVar { name: "XDG_STATE_HOME", value: "state" }],
    input_permit: exec.any_input(),
  }

  :started(child) = exec.start("{program} homes", options) else panic("it didn't start")
  terminal = Exec.stream(child, :input) else panic("it has no terminal")
  var screen = tui.Pane.new(100, 24, 0)
  scene(terminal, edit screen)
  terminal.add("q".bytes)

  // Read to the end, since it can't end while the terminal's buffer is full.
  while tasks.limit_waits(30s, () => terminal.next()) is not none {}
  if not exec.wait_for_end(child) is :exited(0) { panic("it didn't end cleanly") }
}

fn follow_large_file(terminal: net.Conn, edit screen: tui.Pane) {
  wait_for(terminal, edit screen, "Shortlist (20001)")
  terminal.add("\x1b[B".bytes)
  wait_for(terminal, edit screen, "91 days on the market · 2 listings")
  terminal.add("d".bytes)
  wait_for(terminal, edit screen, "Dismissed (1)")

  io.append_lines("homes", "2020-06-01,Dale,1,,280000,1 Elm0 St #1,,\n")
  wait_for(terminal, edit screen, "Dismissed (0)")
  terminal.add("\x1b[H".bytes)
  wait_for(terminal, edit screen, "2020-06-01  Back, cut")
  terminal.add("\x1b[F\rs".bytes)
  wait_for(terminal, edit screen, "Separated Birch 19999 from Acme 19999")

  io.append_lines("homes", avenue_rows())
  terminal.add("\x1b".bytes)
  wait_for(terminal, edit screen, "Shortlist (170002)")
}

fn follow_year_of_exports(terminal: net.Conn, edit screen: tui.Pane) {
  wait_for(terminal, edit screen, "Shortlist (4640)")
  save_export(365)
  wait_for(terminal, edit screen, "Shortlist (4650)")

  // The day's ten withdrawals come before its cuts.
  terminal.add("\x1b[H{"\x1b[B".repeat(10)}\r".bytes)
  wait_for(terminal, edit screen, "Last seen: portal 2020-12-31")
  wait_for(terminal, edit screen, "2020-12-31  Price cut")
  io.remove("homes/portal-2020-12-31.csv")
  wait_for(terminal, edit screen, "Last seen: portal 2020-12-30")

  // The oldest news is of a home that was only in the first export.
  terminal.add("\x1b".bytes)
  wait_for(terminal, edit screen, "Shortlist (4640)")
  terminal.add("\x1b[F\r".bytes)
  wait_for(terminal, edit screen, "2019-09-24 2020-01-02")
  wait_for(terminal, edit screen, "100 days on the market")
}

fn main() {
  io.save("homes", large_file())
  watch(follow_large_file)
  if not io.read_text("state/listing-watch/choices.json").contains("19999") {
    panic("the separation wasn't saved")
  }

  io.remove("homes")
  io.make_folders("homes")
  for day in 0..365 { save_export(day) }
  watch(follow_year_of_exports)

  for day in 0..365 { save_reworded_export(day) }
  watch((terminal, edit screen) => wait_for(terminal, edit screen, "Shortlist (500)"))
}
