// These tests run the real main on a simulated machine, where waiting takes no time.
import time
import extra/tui
import server/scenarios {
  HostProcess, becomes_true, consistently, read_file, remove_file, run_command, start_command,
  write_file,
}
import ./choices { Choices }
import ./samples { file_of }

const first_rows: [Str] = [
  "2020-01-01,Acme,A1,,300,12 Maple St,4,72,2",
  "2020-01-02,Birch,B1,,320,12 Maple Street #4",
  "2020-01-03,Acme,A2,,500,3 Elm Rd,,90,3",
]

const choices_file = "/home/ann/.local/state/listing-watch/choices.json"

fn on_machine(scene: fn()) {
  files = [("homes.csv", file_of(first_rows).bytes), ("notes.csv", "to,do\n".bytes)]
  scenarios.run(main, autostart: false, settings: ["HOME=/home/ann"], files: files, scene)
}

fn screen(process: HostProcess) -> Text {
  var pane = tui.Pane.new(80, 24, 0)
  _ = pane.push(process.terminal_output().bytes)
  pane.frame(0).text()
}

// Types the keys, and waits for the screen to show the text.
fn press(process: HostProcess, keys: Str, expected: Str) {
  process.type_text(keys)
  _ = becomes_true(5s, () => screen(process).contains(expected))
  expect screen(process).contains(expected)
}

fn watch(options: Str = "") -> HostProcess {
  process = start_command("homes.csv {options}", has_terminal: true)
  press(process, "", "Home Listing Watch")
  process
}

test "the household's needs come from the command line" with scenarios {
  on_machine(() => {
    process = watch(each("--max-price 400", "--min-area 80", "--min-bedrooms 3", "--place Elm"))
    press(process, "", "Shortlist (1)")
    process.type_text("q")
    expect process.wait_for_exit(1s) == 0
  })
}

test "Ctrl-C isn't a success" with scenarios {
  on_machine(() => {
    process = watch()
    process.type_text("\x03")
    expect process.wait_for_exit(1s) == 130
  })
}

test "it says why it can't start" with scenarios {
  (arguments, exit_code, reason) = each(
    ("homes.csv --max-price lots", 2, "--max-price must be a price"),
    ("homes.csv --min-area 0", 2, "--min-area must be an area"),
    ("missing.csv", 1, "no such file"),
    ("notes.csv", 1, "the first row names no date column"),
    ("homes.csv --choices notes.csv", 1, "can't read your choices: their file is damaged"),
    ("homes.csv", 1, "can't use the terminal"),
  )
  on_machine(() => {
    result = run_command(arguments)
    expect result.exit_code == exit_code and result.stderr.contains(reason)
  })
}

test "rows that are added to the file appear by themselves" with scenarios {
  on_machine(() => {
    process = watch()
    write_file("homes.csv", file_of(first_rows + ["2020-02-01,Birch,B1,,280"]))
    press(process, "", "Price cut")
  })
}

test "a price that's half written isn't shown as a cut" with scenarios {
  on_machine(() => {
    start =
      "date,agent,reference,address,price\n2020-01-01,Acme,A1,3 Elm Rd,99999\n2020-01-02,Acme,A1,,"
    write_file("homes.csv", start + "99999\n")
    process = watch()
    for digits in ["1", "12", "123", "1234"] {
      write_file("homes.csv", start + digits)
      expect consistently(700ms, () => not screen(process).contains("Price cut"))
    }

    // A file that's edited by hand may never get its last line ending.
    write_file("homes.csv", start + "123456")
    press(process, "", "123,456")
  })
}

test "the homes stay on the screen while the file can't be read" with scenarios {
  on_machine(() => {
    process = watch()
    if each(true, false) { remove_file("homes.csv") } else { write_file("homes.csv", "") }
    press(process, "", "Can't read the listings")
    press(process, "", "3 Elm Rd")
    write_file("homes.csv", file_of(first_rows[..2]))
    press(process, "", "Shortlist (1)")
    expect not screen(process).contains("Can't read")
  })
}

test "the days on the market go up at midnight" with scenarios {
  on_machine(() => {
    write_file("homes.csv", file_of(["{time.date(Clock.now())},Acme,A1,,300,12 Maple St"]))
    process = watch()
    press(process, "", " 0 days on the market")
    scenarios.move_clock(24h)
    press(process, "", " 1 day on the market")
  })
}

test "a dismissal outlasts a power cut, and ends when the price drops" with scenarios {
  on_machine(() => {
    options = each("", "--choices ours.json")
    press(watch(options), "d", "Dismissed 3 Elm Rd")
    scenarios.power_loss()
    process = watch(options)
    press(process, "", "Dismissed (1)")
    write_file("homes.csv", file_of(first_rows + ["{time.date(Clock.now())},Acme,A2,,499"]))
    press(process, "", "Shortlist (2)")
  })
}

test "a choice that can't be saved doesn't pass for one that was" with scenarios {
  on_machine(() => {
    process = watch()
    scenarios.set_disk_fault(:full)
    press(process, "d", "Couldn't save your choices")
    expect consistently(10s, () => screen(process).contains("Couldn't save"))
    press(process, "", "Dismissed (0)")
    scenarios.set_disk_fault(:ok)
    press(process, "d", "Dismissed (1)")
  })
}

test "a damaged file of choices is left alone, and the last good ones still hold" with scenarios {
  on_machine(() => {
    process = watch()
    press(process, "d", "Dismissed (1)")
    write_file(choices_file, "oops")
    press(process, "", "Can't read your choices")
    press(process, "d", "Couldn't save your choices")
    expect screen(process).contains("Dismissed (1)") and read_file(choices_file) == "oops"
  })
}

fn has_confirmed(process: HostProcess) -> Bool {
  process.terminal_output().contains("until it costs less")
}

test "two copies that save at once keep each other's choices" with scenarios {
  on_machine(() => {
    (first, second) = (watch("--place Elm"), watch("--place Maple"))
    scenarios.set_disk_fault(:slow(50ms))
    first.type_text("d")
    second.type_text("d")
    press(first, "", "Dismissed (2)")
    press(second, "", "Dismissed (2)")
    expect has_confirmed(first) and has_confirmed(second)
  })
}

test "whatever fails, a choice that was confirmed is kept" with scenarios {
  on_machine(() => {
    (first, second) = (watch("--place Elm"), watch("--place Maple"))
    simulate(() => {
      first.type_text("d")
      second.type_text("d")
      scenarios.wait(3s)
    })

    scenarios.power_loss()
    saved = read_file(choices_file).map(text => Choices.from_json(text)) else Choices {}
    for (process, reference) in [(first, "a2"), (second, "a1")] {
      if has_confirmed(process) {
        expect saved.dismissals.any(dismissal => dismissal.listing.reference == reference)
      }
    }
  })
}

test "a separation holds after a restart, and when a listing like both arrives" with scenarios {
  on_machine(() => {
    before = watch()
    press(before, "\x1b[B\rs", "Separated Birch B1 from Acme A1.")
    before.signal(:kill)
    write_file("homes.csv", file_of(first_rows + ["2020-03-01,Cole,C1,,310,12 Maple St,4,72,2"]))
    after = watch()
    press(after, "", "Shortlist (3)")
    press(after, "\x1b[F\r", "Cole C1")
    expect screen(after).contains("Acme A1") and not screen(after).contains("Birch B1")
  })
}
