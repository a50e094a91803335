// These tests run the real main on a simulated machine, where waiting takes no time.
import extra/tui
import server/scenarios { HostProcess, becomes_true, run_command, start_command }
import ./samples { file_of }

const first_rows: [Str] = [
  "2020-01-01,Acme,A1,,300,12 Maple St,4,72,2",
  "2020-01-02,Birch,B1,,320,12 Maple Street #4",
  "2020-01-03,Acme,A2,,500,3 Elm Rd,,90,3",
]

fn on_machine(scene: fn()) {
  files = [("homes.csv", file_of(first_rows).bytes), ("notes.csv", "to,do\n".bytes)]
  scenarios.run(main, autostart: false, settings: ["HOME=/home/ann"], files: files, scene)
}

fn screen(process: HostProcess) -> Text {
  var pane = tui.Pane.new(80, 24, 0)
  _ = pane.push(process.terminal_output().bytes)
  pane.frame(0).text()
}

// Types the keys, and waits for the screen to show the text.
fn press(process: HostProcess, keys: Str, expected: Str) {
  process.type_text(keys)
  _ = becomes_true(5s, () => screen(process).contains(expected))
  expect screen(process).contains(expected)
}

fn watch(options: Str = "") -> HostProcess {
  process = start_command("homes.csv {options}", has_terminal: true)
  press(process, "", "Home Listing Watch")
  process
}

test "the household's needs come from the command line" with scenarios {
  on_machine(() => {
    process = watch(each("--max-price 400", "--min-area 80", "--min-bedrooms 3", "--place Elm"))
    press(process, "", "Shortlist (1)")
    process.type_text("q")
    expect process.wait_for_exit(1s) == 0
  })
}

test "Ctrl-C isn't a success" with scenarios {
  on_machine(() => {
    process = watch()
    process.type_text("\x03")
    expect process.wait_for_exit(1s) == 130
  })
}

test "it says why it can't start" with scenarios {
  (arguments, exit_code, reason) = each(
    ("homes.csv --max-price lots", 2, "--max-price must be a price"),
    ("homes.csv --min-area 0", 2, "--min-area must be an area"),
    ("missing.csv", 1, "no such file"),
    ("notes.csv", 1, "the first row names no date column"),
    ("homes.csv", 1, "can't use the terminal"),
  )
  on_machine(() => {
    result = run_command(arguments)
    expect result.exit_code == exit_code and result.stderr.contains(reason)
  })
}
