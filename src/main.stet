// listing-watch FILE
//
// Shows the homes in a file of listings until the user quits.
import cli
import io
import screen_io { ScreenIo }
import system
import terminal
import zone { Zone }
import extra/term_ui as ui
import ./amounts
import ./app { App }
import ./board { Board }
import ./choices { Choices }
import ./days { Day }
import ./needs { Needs }
import ./rows
import ./view

// Follows a CSV file of listings, and shows each home's true days on the market and price changes.
data Options {
  file: cli.File,
  max_price: Text?,     // the most that you would pay
  min_area: Text?,      // the least floor area, such as 60 or "650 sq ft"
  min_bedrooms: Size?,  // the fewest bedrooms
  place: List<Text>,    // a street, town or postcode to look in
}

Options is cli.Cli {
  file as "FILE"
  max_price as "--max-price PRICE"
  min_area as "--min-area AREA"
  min_bedrooms as "--min-bedrooms N"
  place as "--place NAME"
}

// How long the program has to finish after a signal such as SIGTERM.
const time_to_stop = 5s

type Failure { message: LogLine }

fn needs_in(options: Options) -> Needs {
  var wanted = Needs { min_bedrooms: options.min_bedrooms, places: options.place }
  if options.max_price is some(text) {
    wanted.max_price = amounts.read_price(text)
      else fail cli.invalid("listing-watch", "--max-price must be a price, such as 350,000")
  }

  if options.min_area is some(text) {
    wanted.min_area = amounts.read_area(text)
      else fail cli.invalid("listing-watch", "--min-area must be an area, such as 60")
  }

  wanted
}

fn today_in(local: Zone) -> Day { local.to_local(Clock.now()).date.day_number() }

// Takes over the terminal, runs the view until it ends, and then puts the terminal back.
fn run_on_screen(edit state: App) -> ui.Ending {
  (ending, received) = terminal.full_screen(time_to_stop, screen => with ScreenIo = screen.io() {
    ui.run(edit state, (edit draft, edit provider) => with ui.View = edit provider {
      view.show(edit draft)
    })
  }) catch e {
    fail Failure { message: "can't use the terminal: {e}" }
  }

  // If a signal stopped the program, it exits by that signal once main has returned.
  if received is some(signal) { Signals.exit_with_signal(signal) }
  ending
}

fn run(options: Options, wanted: Needs) -> ui.Ending {
  local = zone.local(system.time_zone()) catch e { fail Failure { message: "{e}" } }
  contents = io.read(options.file.path()) catch e { fail Failure { message: "{e}" } }
  sheet = rows.read(contents) catch e { fail Failure { message: "{e.reason}" } }
  var state = App { board: Board(Frozen.of(sheet), wanted, Choices {}, today_in(local)) }
  run_on_screen(edit state)
}

fn main() -> u8 {
  options = cli.read<Options>("listing-watch") catch e { return cli.report(e) }
  wanted = needs_in(options) catch e { return cli.report(e) }
  ending = run(options, wanted) catch e { return io.report(1, "listing-watch: {e.message}") }
  match ending {
    :quit => 0
    :interrupted => 130  // as a shell reports Ctrl-C
  }
}
