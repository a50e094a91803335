// These tests run the real main on a simulated machine, where waiting takes no time.
import io
import time
import extra/tui
import server/scenarios {
  HostProcess, becomes_true, consistently, read_file, remove_file, run_command, start_command,
  write_file,
}
import ./choices { Choices }
import ./samples {
  a1, a2, acme, ad, birch, export_by, file_of, listed, maple, portal, row, today_written,
}
import ./wording

const first_rows: List<Text> = [
  "2020-01-01,Acme,A1,,300,12 Maple St,4,72,2",
  "2020-01-02,Birch,B1,,320,12 Maple Street #4",
  "2020-01-03,Acme,A2,,500,3 Elm Rd,,90,3",
]

const choices_file = "/home/ann/.local/state/listing-watch/choices.json"

// The machine starts at noon today.
fn on_machine(scene: fn()) {
  files = [("homes.csv", file_of(first_rows).bytes), ("notes.csv", "to,do\n".bytes)]
  scenarios.run(main, autostart: false, settings: ["HOME=/home/ann"], files: files, () => {
    noon = time.parse("{today_written}T12:00:00Z") else panic("that's a time")
    scenarios.move_clock(noon - Clock.now())
    scene()
  })
}

fn screen(process: HostProcess) -> Text {
  var pane = tui.Pane.new(80, 24, 0)
  _ = pane.push(process.terminal_output().bytes)
  pane.frame(0).text()
}

// Types the keys, and waits for the screen to show the text.
fn press(process: HostProcess, keys: Str, expected: Str) {
  process.type_text(keys)
  _ = becomes_true(5s, () => screen(process).contains(expected))
  expect screen(process).contains(expected)
}

fn shows(process: HostProcess, words: Str) -> Bool {
  wording.one_line(screen(process)).contains(words)
}

fn await_words(process: HostProcess, words: Str) {
  _ = becomes_true(4s, () => shows(process, words))
  expect wording.one_line(screen(process)).contains(words)
}

fn watch(options: Str = "", path: Str = "homes.csv") -> HostProcess {
  process = start_command("{path} {options}", has_terminal: true)
  press(process, "", "Home Listing Watch")
  process
}

test "the household's needs come from the command line" with scenarios {
  on_machine(() => {
    process = watch(each("--max-price 400", "--min-area 80", "--min-bedrooms 3", "--place Elm"))
    press(process, "", "Shortlist (1)")
    process.type_text("q")
    expect process.wait_for_exit(1s) == 0
  })
}

test "a home's size is its cheapest listing's, until that's withdrawn" with scenarios {
  on_machine(() => {
    lines: List<Text> = [acme(), birch(area: "69")]
    write_file("homes.csv", file_of(lines))
    process = watch("--min-area 70")
    expect shows(process, "Shortlist (0) Dismissed (0) Outside your needs (1) Skipped rows (0)")
    write_file("homes.csv", file_of(lines + [row("20", "B1", "", status: "withdrawn")]))
    await_words(process, "Price up 19d ago {maple} 300,000 38 2")
  })
}

test "a home whose town is corrected is only in the new one" with scenarios {
  on_machine(() => {
    write_file("homes.csv", file_of([acme(), listed("10", "A1", "", "12 Maple St, Bath")]))
    expect shows(watch("--place Ely"), "Shortlist (0)")
    expect shows(watch("--place Bath"), "Arrived 38d ago 12 Maple St, Bath 300,000 38 1")
  })
}

test "a file may have tabs between its cells, and other names for its columns" with scenarios {
  on_machine(() => {
    columns = "Date\tAgent\tID\tStatus\tPrice\tAddress\tFlat\tBeds\n"
    write_file("homes.csv", "{columns}2026-12-01\tAcme\tA1\tActive\t300,000\t{maple}\t4\tstudio\n")
    process = watch()
    expect shows(process, "Arrived 38d ago 12 Maple St #4, Ely 300,000 38 1")
    expect shows(process, "· 0 beds") and shows(process, "Skipped rows (0)")
  })
}

test "Ctrl-C isn't a success" with scenarios {
  on_machine(() => {
    process = watch()
    process.type_text("\x03")
    expect process.wait_for_exit(1s) == 130
  })
}

test "it says why it can't start" with scenarios {
  (arguments, exit_code, reason) = each(
    ("homes.csv --max-price lots", 2, "--max-price must be a price"),
    ("homes.csv --min-area 0", 2, "--min-area must be an area"),
    ("missing.csv", 1, "no such file"),
    ("notes.csv", 1, "the first row names no date column"),
    ("homes.csv --choices notes.csv", 1, "can't read your choices: their file is damaged"),
    ("homes.csv", 1, "can't use the terminal"),
  )
  on_machine(() => {
    result = run_command(arguments)
    expect result.exit_code == exit_code and result.stderr.contains(reason)
  })
}

test "rows that are added to the file appear by themselves" with scenarios {
  on_machine(() => {
    process = watch()
    write_file("homes.csv", file_of(first_rows + ["2020-02-01,Birch,B1,,280"]))
    press(process, "", "Price cut")
  })
}

test "a price that's half written isn't shown as a cut" with scenarios {
  on_machine(() => {
    start =
      "date,agent,reference,address,price\n2020-01-01,Acme,A1,3 Elm Rd,99999\n2020-01-02,Acme,A1,,"
    write_file("homes.csv", start + "99999\n")
    process = watch()
    for digits in ["1", "12", "123", "1234"] {
      write_file("homes.csv", start + digits)
      expect consistently(700ms, () => not screen(process).contains("Price cut"))
    }

    // A file that's edited by hand may never get its last line ending.
    write_file("homes.csv", start + "123456")
    press(process, "", "123,456")
  })
}

test "the homes stay on the screen while the file can't be read" with scenarios {
  on_machine(() => {
    process = watch()
    if each(true, false) { remove_file("homes.csv") } else { write_file("homes.csv", "") }
    press(process, "", "Can't read the listings")
    press(process, "", "3 Elm Rd")
    write_file("homes.csv", file_of(first_rows[..2]))
    press(process, "", "Shortlist (1)")
    expect not screen(process).contains("Can't read")
  })
}

test "the days on the market go up at midnight" with scenarios {
  on_machine(() => {
    write_file("homes.csv", file_of(["{today_written},Acme,A1,,300,12 Maple St"]))
    process = watch()
    press(process, "", " 0 days on the market")
    scenarios.move_clock(24h)
    press(process, "", " 1 day on the market")
  })
}

test "a dismissal outlasts a power cut, and ends when the price drops" with scenarios {
  on_machine(() => {
    options = each("", "--choices ours.json")
    press(watch(options), "d", "Dismissed 3 Elm Rd")
    scenarios.power_loss()
    process = watch(options)
    press(process, "", "Dismissed (1)")
    write_file("homes.csv", file_of(first_rows + ["{today_written},Acme,A2,,499"]))
    press(process, "", "Shortlist (2)")
  })
}

test "a choice that can't be saved doesn't pass for one that was" with scenarios {
  on_machine(() => {
    process = watch()
    scenarios.set_disk_fault(:full)
    press(process, "d", "Couldn't save your choices")
    expect consistently(10s, () => screen(process).contains("Couldn't save"))
    press(process, "", "Dismissed (0)")
    scenarios.set_disk_fault(:ok)
    press(process, "d", "Dismissed (1)")
  })
}

test "a damaged file of choices is left alone, and the last good ones still hold" with scenarios {
  on_machine(() => {
    process = watch()
    press(process, "d", "Dismissed (1)")
    write_file(choices_file, "oops")
    press(process, "", "Can't read your choices")
    press(process, "d", "Couldn't save your choices")
    expect screen(process).contains("Dismissed (1)") and read_file(choices_file) == "oops"
  })
}

fn has_confirmed(process: HostProcess) -> Bool {
  process.terminal_output().contains("until it costs less")
}

test "two copies that save at once keep each other's choices" with scenarios {
  on_machine(() => {
    (first, second) = (watch("--place Elm"), watch("--place Maple"))
    scenarios.set_disk_fault(:slow(50ms))
    first.type_text("d")
    second.type_text("d")
    press(first, "", "Dismissed (2)")
    press(second, "", "Dismissed (2)")
    expect has_confirmed(first) and has_confirmed(second)
  })
}

test "whatever fails, a choice that was confirmed is kept" with scenarios {
  on_machine(() => {
    (first, second) = (watch("--place Elm"), watch("--place Maple"))
    simulate(() => {
      first.type_text("d")
      second.type_text("d")
      scenarios.wait(3s)
    })

    scenarios.power_loss()
    saved = read_file(choices_file).map(text => Choices.from_json(text)) else Choices {}
    for (process, reference) in [(first, "a2"), (second, "a1")] {
      if has_confirmed(process) {
        expect saved.dismissals.any(dismissal => dismissal.listing.reference == reference)
      }
    }
  })
}

test "a separation holds after a restart, and when a listing like both arrives" with scenarios {
  on_machine(() => {
    before = watch()
    press(before, "\x1b[B\rs", "Separated Birch B1 from Acme A1.")
    before.signal(:kill)
    write_file("homes.csv", file_of(first_rows + ["2020-03-01,Cole,C1,,310,12 Maple St,4,72,2"]))
    after = watch()
    press(after, "", "Shortlist (3)")
    press(after, "\x1b[F\r", "Cole C1")
    expect screen(after).contains("Acme A1") and not screen(after).contains("Birch B1")
  })
}

test "a separation that's deleted from the file of choices ends at once" with scenarios {
  on_machine(() => {
    write_file("homes.csv", file_of([acme(), birch()]))
    before = watch()
    press(before, "\rs", "Separated")
    before.signal(:kill)
    after = watch()
    expect shows(after, "Shortlist (2)")
    write_file(choices_file, Choices {}.to_json())
    expect becomes_true(3s, () => shows(after, "Shortlist (1)"))
    expect shows(after, "Price cut 29d ago {maple} 250,000 -50,000 38 2")
  })
}

test "a restoration can be undone, but nothing can after a restart" with scenarios {
  on_machine(() => {
    write_file("homes.csv", file_of([acme()]))
    before = watch()
    press(before, "d", "Dismissed (1)")
    press(before, "\td", "Shortlist (1)")
    press(before, "u", "Undone: Restored {maple}.")
    expect shows(before, "Shortlist (0) Dismissed (1)")
    before.signal(:kill)
    (after, saved) = (watch(), read_file(choices_file))
    expect shows(after, "Shortlist (0) Dismissed (1)")
    expect screen(after) == screen_after(after, "u") and read_file(choices_file) == saved
  })
}

const agents: [Str] = ["Acme", "Birch", "Cole", "Dale", "Eden"]

// That many agents advertise one flat. Each newcomer's row is dated and written before the others,
// so that no listing keeps its position.
fn advertise_by(count: Size) {
  lines =
    List.filled_by(count, at => "2020-01-0{9 - at},{agents[at]},X,,{300 + at % 2},12 Maple St,4")
  write_file("homes.csv", file_of(lines.reversed()))
}

fn screen_after(process: HostProcess, keys: Str) -> Text {
  process.type_text(keys)
  scenarios.wait(200ms)
  screen(process)
}

fn go_to_row(row: Int) -> Text { "\x1b[H" + "\x1b[B".repeat(row) }

// Opens each home on the shortlist, and returns its agents in the order of their rows.
fn homes_shown(process: HostProcess) -> List<List<Int>> {
  text = screen_after(process, "")
  count = [1, 2, 3, 4, 5].first_where(it => text.contains("Shortlist ({it})"))
    else panic("the shortlist should have some homes")
  List.filled_by(count, row => {
    page = screen_after(process, "{go_to_row(row)}\r")
    press(process, "\x1b", "Shortlist")
    page.lines().filter_map(line => {
      if line.contains(" now ") { agents.find_where(agent => line.contains(agent)) } else { none }
    })
  })
}

// `rows` are those of the two listings on the home's page.
fn press_separate(process: HostProcess, home_row: Int, listing_count: Int, rows: (Int, Int)) {
  process.type_text("{go_to_row(home_row)}\r")
  if listing_count > 2 { press(process, "{go_to_row(rows.0)}s", "press s again") }
  process.type_text("{go_to_row(rows.1)}s")
}

type Action =
  | separate(home: u8, first: u8, second: u8)
  | undo
  | arrive
  | next_day
  | kill
  | cut_power

type Actions = List<Action> where it.size <= 8

fn check_separations(actions: [Action]) {
  var count = 3, apart = List<(Int, Int)>(), undoable = 0
  advertise_by(count)
  var process = watch(), shown = homes_shown(process)
  for action in actions {
    match action {
      :separate(home, first, second) => {
        members = shown[home % shown.size]
        if members.size == 1 { continue }
        marked = first % members.size
        chosen = (marked + 1 + second % (members.size - 1)) % members.size
        press_separate(process, home % shown.size, members.size, (marked, chosen))
        (one, other) = (members[marked], members[chosen])
        press(process, "", "Separated {agents[one]} X from {agents[other]} X.")
        press(process, "\x1b", "Shortlist")
        apart.push((one, other))
        undoable += 1
      }
      :undo => {
        process.type_text("u")
        if undoable > 0 { (_, undoable) = (apart.pop(), undoable - 1) }
      }
      :arrive => {
        count = min(count + 1, agents.size)
        advertise_by(count)
      }
      :next_day => scenarios.move_clock(24h)
      :kill | :cut_power => {
        if action is :kill { process.signal(:kill) } else { scenarios.power_loss() }
        (process, undoable) = (watch(), 0)
      }
    }

    scenarios.wait(poll_interval)
    before = replace(edit shown, homes_shown(process))
    if action is :next_day | :kill | :cut_power { expect shown == before }
    expect shown.join([]).sorted() == List.filled_by(count, at => Int(at))

    // These listings are all alike, so only a separation keeps two homes from being one.
    for ours in shown {
      for theirs in shown {
        are_separated = apart.any(((one, other)) => {
          (ours.has(one) and theirs.has(other)) or (ours.has(other) and theirs.has(one))
        })

        expect are_separated == (ours != theirs)
      }
    }
  }
}

test "separations hold through arrivals, undos and restarts" (actions: Actions) with scenarios {
  set_time_limit(120s)
  on_machine(() => check_separations([Action.separate(0, 0, 1)] + actions + [Action.cut_power]))
}

test "any two of a home's five listings can be separated for good" with scenarios {
  set_time_limit(120s)
  separation = Action.separate(0, u8(each(0..5)), u8(each(0..4)))
  on_machine(() => check_separations([:arrive, :arrive, separation, :cut_power]))
}

test "whatever fails, two copies keep the separations that they confirmed" with scenarios {
  on_machine(() => {
    advertise_by(4)
    copies = [(watch(), "Dale X from Cole", (3, 2)), (watch(), "Birch X from Acme", (1, 0))]
    for at, (process, _, _) in copies {
      press(process, "\r{go_to_row(2 * at)}s\x1b[B", "press s again")
    }

    simulate(() => {
      for (process, _, _) in copies { process.type_text("s") }
      scenarios.wait(3s)
    })

    confirmed = copies.filter_map(((process, notice, pair)) => {
      if screen(process).contains("Separated {notice}") { pair } else { none }
    })

    scenarios.power_loss()
    shown = homes_shown(watch())
    for (one, other) in confirmed {
      expect not shown.any(home => home.has(one) and home.has(other))
    }
  })
}

test "finished rows appear while the file is still being written" with scenarios {
  on_machine(() => {
    process = watch()
    var file = file_of(first_rows)
    for at in 0..10 {
      file.add("\n2020-02-01,Cole,C{at},,300,{at + 1} Oak Ln,,,,")
      write_file("homes.csv", file)
      scenarios.wait(500ms)
    }

    expect screen(process).contains("1 Oak Ln")
  })
}

type Piece = Size where 1 <= it <= 60
type Pieces = List<Piece> where it.size <= 12

test "however a file is cut into writes, just whole rows count" (pieces: Pieces) with scenarios {
  var file = "date,agent,reference,address,price\n"
  var written = file.size
  for at in 0..30 { file.add("2020-01-01,Acme,{at},{at + 1} Oak Ln,300000\n") }
  on_machine(() => {
    write_file("homes.csv", file[..written])
    process = watch()
    scenarios.wait(poll_interval / 2)
    for piece in pieces {
      written += piece
      write_file("homes.csv", file[..written])
      scenarios.wait(poll_interval)
      expect screen(process).contains("Shortlist ({file[..written].count("\n") - 1})")
      expect screen(process).contains("Skipped rows (0)")
    }
  })
}

test "a last row with no ending stays while an earlier one is edited" with scenarios {
  on_machine(() => {
    file = file_of(first_rows)
    write_file("homes.csv", file.trim())
    process = watch()
    write_file("homes.csv", file.trim().replace("72,2,", "72,2,{"Sunny. ".repeat(each(1, 20))}"))
    expect consistently(3s, () => screen(process).contains("3 Elm Rd"))
  })
}

test "a dismissal stays with its apartment after a restart" with scenarios {
  on_machine(() => {
    lines: List<Text> = [
      "2020-01-01,Acme,A1,,300,12 Maple St,3,72,2,Sunny with oak floors",
      "2020-01-02,Birch,B1,,290,12 Maple St,,72,2,Sunny with oak floors and a balcony",
    ]
    write_file("homes.csv", file_of(lines))
    before = watch()
    press(before, "d", "Dismissed 12 Maple St #3 until it costs less than 290.")
    neighbor = "2020-01-03,Cole,C1,,310,12 Maple St,4,72,2,Sunny with oak floors and a balcony"
    write_file("homes.csv", file_of(lines + [neighbor]))
    press(before, "", "Shortlist (1)")
    scenarios.power_loss()
    after = watch()
    expect screen(after).contains("12 Maple St #4") and not screen(after).contains("#3")
    press(after, "\t", "12 Maple St #3")
    press(after, "d", "Shortlist (2)")
  })
}

fn deliver(file: (Text, Text)) { write_file("saved/{file.0}", file.1) }

// The folder "saved" starts with these files.
fn with_folder(files: [(Text, Text)], scene: fn()) {
  on_machine(() => {
    io.make_folders("saved")
    for file in files { deliver(file) }
    scene()
  })
}

fn watch_folder() -> HostProcess { watch(path: "saved") }

test "the screen follows exports that are added in any order, renamed and deleted" with scenarios {
  with_folder([], () => {
    process = watch_folder()
    expect shows(process, "Shortlist (0) Dismissed (0) Outside your needs (0) Skipped rows (0)")
    cut = ad("A1", "280000")
    deliver(portal(20, [cut, ad("B2", "240000", "5 Oak Road, Ely", agent: "Birch")]))
    await_words(process, "Arrived 19d ago 12 Maple St")
    deliver(portal(1, [a1, a2]))
    await_words(process, "Price cut 19d ago 12 Maple St")
    deliver(portal(10, [cut]))
    await_words(process, "Price cut 29d ago 12 Maple St, Ely 280,000 -20,000 38 1")
    expect shows(process, "Back, cut 19d ago 5 Oak Rd, Ely 240,000 -10,000 28 2")
    io.rename("saved/portal-2026-12-10.csv", "saved/portal-2026-12-11.csv")
    expect consistently(3s, () => shows(process, "Back, cut 19d ago"))
    expect shows(process, "Price cut 28d ago 12 Maple St")
    remove_file("saved/portal-2026-12-11.csv")
    await_words(process, "Price cut 19d ago 12 Maple St, Ely 280,000 -20,000 38 1")
    expect shows(process, "Price cut 19d ago 5 Oak Rd, Ely 240,000 -10,000 38 2")
  })
}

test "bad files are reported by name, and what isn't a .csv file is ignored" with scenarios {
  files: List<(Text, Text)> = [
    portal(1, [a1]),
    ("portal-2026-12-10.csv", "ref,price,address\n"),
    ("portal-2026-12-20.csv", "<html>Sign in</html>"),
    ("portal-2027-01-09.csv", portal(1, []).1),
    ("portal.csv", ""),
    ("notes.txt", ""),
    ("portal-2026-12-21.csv/portal-2026-12-22.csv", portal(22, []).1),
  ]
  with_folder(files, () => {
    process = watch_folder()
    expect shows(process, "Arrived 38d ago 12 Maple St, Ely 300,000 38 1")
    press(process, "\t\t\t", "portal.csv: ")
    reports = screen(process).lines().filter(line => line.contains(".csv: ")).map(it => Text(it))
    expect reports.map(line => Text(line.cut(':').0.trim()))
      == files[1..5].map(it => it.0).reversed()
    deliver(("portal-2026-12-02.CSV", ""))
    await_words(process, "Skipped rows (5)")
    scenarios.move_clock(24h)
    await_words(process, "Skipped rows (4)")
  })
}

test "a dismissal outlasts a gap in the exports and a restart, until a cut" with scenarios {
  with_folder([portal(1, [a1])], () => {
    before = watch_folder()
    press(before, "d", "Dismissed 12 Maple St")
    press(before, "\t", "Dismissed (1)")
    deliver(portal(10, []))
    await_words(before, "Withdrawn 29d ago 12 Maple St")
    deliver(portal(20, [a1]))
    relisted = "Relisted 19d ago 12 Maple St, Ely 300,000 28 1"
    await_words(before, relisted)
    before.signal(:kill)
    after = watch_folder()
    after.type_text("\t")
    await_words(after, relisted)
    deliver(("portal-{today_written}.csv", portal(1, [ad("A1", "295000")]).1))
    press(after, "\x1b[D", "Shortlist (2)")
    expect shows(after, "Price cut today 12 Maple St, Ely 295,000 -5,000 28 1")
  })
}

test "choices carry over from a file to a folder" with scenarios {
  with_folder([portal(1, [ad("A2", "500", "3 Elm Rd")])], () => {
    press(watch(), "d", "Dismissed 3 Elm Rd")
    expect shows(watch_folder(), "Shortlist (1) Dismissed (1)")
  })
}

test "an export that's still being written withdraws nothing" with scenarios {
  with_folder([portal(1, [a1, a2])], () => {
    process = watch_folder()
    (name, text) = portal(each(1, 10), [ad("A1", "280000"), a2])
    pause = each(300ms, 990ms)
    for size in 0..text.size by 40 {
      deliver((name, text[..size]))
      scenarios.wait(pause)
      expect shows(process, "Shortlist (3) Dismissed (0) Outside your needs (0) Skipped rows (0)")
      expect not shows(process, "280,000")
    }

    deliver((name, text))
    await_words(process, "280,000")
    expect not process.terminal_output().contains("Withdrawn")
  })
}

fn deny(paths: [Text]) {
  scenarios.main_host().edit_disk(disk => { disk.denied = copy paths })
}

test "an export that can't be read is reported, and counts once it can be" with scenarios {
  with_folder([portal(1, [a1]), portal(10, [])], () => {
    deny(["saved/portal-2026-12-10.csv"])
    process = watch_folder()
    expect shows(process, "Arrived 38d ago 12 Maple St")
    expect consistently(3s, () => shows(process, "Skipped rows (1)"))
    press(process, "\t\t\t", "portal-2026-12-10.csv: it can't be read: access is denied")
    deny([])
    press(process, "\t", "Withdrawn")
    expect shows(process, "Skipped rows (0)")
  })
}

test "a folder or a log that can't be read fails as a file does" with scenarios {
  with_folder([portal(1, [a1])], () => {
    process = watch_folder()
    deliver(portal(10, []))
    is_log = each(true, false)
    if is_log { deliver(("log.csv", "to,do\n")) } else { deny(["saved"]) }
    await_words(process, "Can't read the listings")
    expect shows(process, "12 Maple St")
    result = run_command("saved")
    reason = if is_log { "log.csv: the first row names no date" } else { "access is denied" }
    expect result.exit_code == 1 and result.stderr.contains(reason)
    if is_log { remove_file("saved/log.csv") } else { deny([]) }
    await_words(process, "Withdrawn 29d ago")
    expect not shows(process, "Can't read")
  })
}

test "a log may come and go, and its half-written price isn't a cut" with scenarios {
  with_folder([portal(1, [a1])], () => {
    process = watch_folder()
    start = "date,agent,reference,address,price\n2026-12-05,Acme,A1,,"
    for digits in ["3", "31", "310", "3100"] {
      deliver(("log.csv", start + digits))
      expect consistently(700ms, () => not shows(process, "Price cut"))
    }

    deliver(("log.csv", start + "310000"))
    await_words(process, "Price up 34d ago 12 Maple St")
    remove_file("saved/log.csv")
    await_words(process, "Arrived 38d ago 12 Maple St")
  })
}

test "sources whose names differ only in case are two, until a file is renamed" with scenarios {
  with_folder([export_by("Portal", 1, [a1]), portal(5, [a1]), portal(10, [])], () => {
    process = watch_folder()
    elm_road = "Arrived 38d ago 9 Elm Rd, Ely 200,000 38 1"
    expect shows(process, "Arrived 38d ago {maple} 300,000 38 1") and shows(process, elm_road)
    io.rename("saved/Portal-2026-12-01.csv", "saved/portal-2026-12-01.csv")
    await_words(process, "Withdrawn 29d ago {maple} 300,000 9 1")
    expect shows(process, elm_road) and shows(process, "Skipped rows (0)")
  })
}

test "a folder named log.csv keeps the program from starting" with scenarios {
  with_folder([portal(1, [a1])], () => {
    io.make_folders("saved/log.csv")
    result = run_command("saved")
    expect result.exit_code == 1 and result.stderr.contains("can't read the listings")
  })
}

const glasgow = "Flat 2/1 Rose Court, Flat 2/1, Glasgow"

// Acme's A9 comes before these rows.
fn write_elm_road(later: [Text]) {
  write_file("homes.csv", file_of([row("1", "A9", "200000", "9 Elm Rd, Ely")] + later))
}

test "the column settles a number that the address gives in two ways" with scenarios {
  (address, number) = each((glasgow, "2/1"), ("Unit 4/12 Maple Street #4/12, Ely", "4/12"))
  on_machine(() => {
    write_elm_road([row("1", "A1", "300000", address, number)])
    process = watch()
    await_words(process, "9 Elm Rd, Ely 200,000 38 1")
    await_words(process, "300,000 38 1")
    expect shows(process, "Arrived 38d ago {address[..20]}") and shows(process, "Skipped rows (0)")
    press(process, "\r", "History")
    press(process, "\x1b", "Shortlist (2)")
    press(process, "\x1b[B\r", "History")
    expect shows(process, address)
    process.type_text("q")
    expect process.wait_for_exit(1s) == 0
  })
}

test "such a row doesn't hide later cuts, if it's added while the program runs" with scenarios {
  on_machine(() => {
    write_elm_road([])
    process = watch()
    added = row("1", "A1", "300000", glasgow, "2/1")
    write_elm_road([added])
    await_words(process, "Shortlist (2)")
    write_elm_road([added, row(today_written, "A9", "190000")])
    await_words(process, "Price cut today 9 Elm Rd, Ely 190,000 -10,000")
  })
}

test "with the column blank, that row is reported" with scenarios {
  on_machine(() => {
    write_elm_road([row("1", "A1", "300000", glasgow)])
    process = watch()
    await_words(process, "Shortlist (1) Dismissed (0) Outside your needs (0) Skipped rows (1)")
    expect shows(process, "9 Elm Rd")
  })
}
