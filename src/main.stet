// listing-watch FILE
//
// Shows the homes in a file of listings, or a folder of exports, until the user quits.
import cli
import io
import screen_io { ScreenIo }
import settings
import system
import terminal
import zone { Zone }
import extra/term_ui as ui
import ./amounts
import ./app { App, Notice }
import ./board { Board }
import ./days { Day }
import ./feed { Feed }
import ./folder { Folder }
import ./follower { Follower }
import ./needs { Needs }
import ./store
import ./view

// Follows a CSV file of listings, or a folder of exports named SOURCE-YYYY-MM-DD.csv, and shows
// each home's true days on the market and price changes.
data Options {
  file: cli.File,
  max_price: Text?,     // the most that you would pay
  min_area: Text?,      // the least floor area, such as 60 or "650 sq ft"
  min_bedrooms: Size?,  // the fewest bedrooms
  place: List<Text>,    // a street, town or postcode to look in
  choices: cli.File?,   // where to keep dismissals and separations
}

Options is cli.Cli {
  file as "FILE"
  max_price as "--max-price PRICE"
  min_area as "--min-area AREA"
  min_bedrooms as "--min-bedrooms N"
  place as "--place NAME"
  choices as "--choices FILE"
}

// How long the program has to finish after a signal such as SIGTERM.
const time_to_stop = 5s

const poll_interval = 1s

type Failure { reason: Text }

// The two paths and the time zone, which are settled at the start.
type Setup { listings: Path, choices: Path, local: Zone }

type Followed = file(Follower) | folder(Folder)

type State { app: App, followed: Followed }

// Nothing but `store.save` writes a file, so nothing else can lose a choice.
claim never uses files except [files.read, io.make_private_folders, store.save]

fn needs_in(options: Options) -> Needs {
  var wanted = Needs { min_bedrooms: options.min_bedrooms, places: options.place }
  if options.max_price is some(text) {
    wanted.max_price = amounts.read_price(text)
      else fail cli.invalid("listing-watch", "--max-price must be a price, such as 350,000")
  }

  if options.min_area is some(text) {
    wanted.min_area = amounts.read_area(text)
      else fail cli.invalid("listing-watch", "--min-area must be an area, such as 60")
  }

  wanted
}

// By default the choices don't depend on the folder that the program is started in.
fn choices_path(options: Options) -> Path {
  if options.choices is some(file) { return file.path() }
  folder = settings.path("XDG_STATE_HOME/listing-watch")
    else settings.path("HOME/.local/state/listing-watch")
    else fail settings.invalid("HOME", "it isn't set")
  io.make_private_folders(folder)
  "{folder}/choices.json"
}

fn start_following(path: Path) -> (Followed, Feed) {
  stat = io.stat(path) catch problem { fail follower.Unreadable { reason: "{problem.unquoted()}" } }
  var followed: Followed = if stat?.kind == :folder {
    :folder(Folder.new())
  } else {
    :file(Follower.new())
  }

  files = followed.poll(path) else panic("the first poll reads the files")
  (followed, files)
}

fn Followed.poll(edit self, path: Path) -> Feed? {
  match edit self {
    :file(log) => Feed.of_log(try log.poll(path))
    :folder(files) => files.poll(path)
  }
}

fn today_in(local: Zone) -> Day { local.to_local(Clock.now()).date.day_number() }

// If a file can't be read, what it last held stays on the screen.
fn refresh(edit state: State, setup: Setup) {
  // Neither new rows nor a new day changes the choices. Only their own file does.
  claim state.app.board.choices == (old state).app.board.choices
    or any store.load(_) returned saved { state.app.board.choices == saved }

  today = today_in(setup.local)
  if today != state.app.board.today { state.app.change_board(board => board.set_today(today)) }

  state.app.trouble.clear()
  changed = state.followed.poll(setup.listings) catch e {
    state.app.trouble = "Can't read the listings, so these may be out of date: {e.reason}"
    none
  }

  if changed is some(files) { state.app.change_board(board => board.set_files(files)) }

  saved = store.load(setup.choices) catch e {
    state.app.trouble = "Can't read your choices: {e.reason}"
    return
  }

  if saved != state.app.board.choices { state.app.change_board(board => board.set_choices(saved)) }
}

fn save_request(edit app: App, path: Path) {
  // A choice is confirmed only once it has been saved.
  claim before App.confirm(_, request, _) { store.save(change: request.change) returned _ }

  // A separation that's asked for is then in force, unless the screen says that saving it failed.
  claim if (old app).request?.change is some(:separate(separation)) {
    app.board.choices.separations.has(separation) or app.notice?.is_failure == true
  }

  // So is a dismissal.
  claim if (old app).request?.change is some(:dismiss(dismissals)) {
    app.notice?.is_failure == true
      or every dismissal in dismissals { app.board.choices.dismissals.has(dismissal) }
  }

  request = app.request.take() else return
  saved = store.save(path, request.change) catch e {
    app.notice = Notice { text: "Couldn't save your choices: {e.reason}", is_failure: true }
    return
  }

  app.confirm(request, saved)
}

// Takes over the terminal, runs the view until it ends, and then puts the terminal back.
fn run_on_screen(edit state: State, setup: Setup) -> ui.Ending {
  (ending, received) = terminal.full_screen(time_to_stop, screen => with ScreenIo = screen.io() {
    ui.run(edit state, (edit draft, edit provider) => with ui.View = edit provider {
      if ui.every("poll", poll_interval) { refresh(edit draft, setup) }
      view.show(edit draft.app)
      save_request(edit draft.app, setup.choices)
    })
  }) catch e {
    fail Failure { reason: "can't use the terminal: {e}" }
  }

  // If a signal stopped the program, it exits by that signal once main has returned.
  if received is some(signal) { Signals.exit_with_signal(signal) }
  ending
}

fn starting_state(setup: Setup, wanted: Needs) -> State {
  // The screen starts with the choices that were saved.
  claim if succeeds {
    last store.load returned saved and result.app.board.choices == saved
  }

  saved = store.load(setup.choices) catch e {
    fail Failure { reason: "can't read your choices: {e.reason}" }
  }

  (followed, files) = start_following(setup.listings) catch e {
    fail Failure { reason: "can't read the listings: {e.reason}" }
  }

  board = Board(files, wanted, saved, today_in(setup.local))
  State { app: App { board }, followed }
}

fn run(options: Options, wanted: Needs) -> ui.Ending {
  local = zone.local(system.time_zone()) catch e { fail Failure { reason: "{e}" } }
  choices = choices_path(options) catch e {
    fail Failure { reason: "there's nowhere to keep your choices, so give --choices: {e}" }
  }

  setup = Setup { listings: options.file.path(), choices, local }
  var state = starting_state(setup, wanted)
  run_on_screen(edit state, setup)
}

fn main() -> u8 {
  options = cli.read<Options>("listing-watch") catch e { return cli.report(e) }
  wanted = needs_in(options) catch e { return cli.report(e) }
  ending = run(options, wanted) catch e {
    return io.report(1, "listing-watch: {system.unquoted_line(e.reason)}")
  }

  match ending {
    :quit => 0
    :interrupted => 130  // as a shell reports Ctrl-C
  }
}
