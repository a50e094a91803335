// Notices when a folder's files change, and reads just those again.
import io
import ./exports { Export }
import ./feed { Feed }
import ./follower { Follower, Unreadable }
import ./rows { Origin, Sheet }

const log_name = "log.csv"

// An export that's half written would look like withdrawals, so it has to be still for this long.
const settling_time = 1s

// `stat` is the file as it was read. It's none if reading failed, so that it's tried again.
data Loaded { stat: io.Stat?, export: Frozen<Export> }

pub type Folder {
  has_started: Bool = false,
  // It's none while there's no log.
  log_follower: Follower? = none,
  log: Frozen<Sheet>,
  loaded: Map<Text, Loaded> = Map(),
  misnamed: List<Text> = [],
  // When each export was first seen as it is now. Its name is left out, so a rename needs no wait.
  still_since: Map<io.Stat, MonotonicTime> = Map(),
}

pub fn Folder.new() -> Folder { Folder { log: Frozen.of(Sheet {}) } }

// Returns whether the log has changed.
fn Folder.poll_log(edit self, folder: Path, is_there: Bool) -> Bool {
  if not is_there {
    @log = Frozen.of(Sheet {})
    return @log_follower.take() is not none
  }

  if @log_follower is none { @log_follower = Follower.in_folder(log_name, @has_started) }
  edit reader = @log_follower else panic("it was just made")
  @log = Frozen.of(reader.poll("{folder}/{log_name}") else return false)
  true
}

// Returns none if the export is as it was last read, or may still be being written. `earlier` is
// `still_since` as the last poll left it.
fn Folder.load(
  edit self,
  path: Path,
  name: Text,
  origin: Origin,
  earlier: Map<io.Stat, MonotonicTime>,
) -> Loaded? {
  stat = io.stat(path) else fail io.error(path, :missing)
  now = Clock.monotonic()
  since = earlier.get(stat) else if @has_started { now } else { now - settling_time }
  @still_since[stat] = since
  if @loaded.get(name)?.stat == stat or now - since < settling_time { return none }
  contents = io.read(path)
  if @has_started and io.stat(path) != stat { return none }
  Loaded { stat, export: Frozen.of(exports.read(name, origin, contents)) }
}

// Returns whether any export has changed.
fn Folder.poll_exports(edit self, folder: Path, origins: Map<Text, Origin>) -> Bool {
  var has_changed = @loaded.any((name, _) => not origins.has(name))
  @loaded.retain((name, _) => origins.has(name))
  earlier = replace(edit @still_since, Map())
  for name, origin in origins {
    found = @load("{folder}/{name}", name, origin, earlier) catch problem {
      export = exports.unusable(name, origin, "it can't be read: {problem.reason}")
      if @loaded.get(name) is some(last) and last.export.value == export { continue }
      Loaded { stat: none, export: Frozen.of(export) }
    }

    @loaded[name] = found else continue
    has_changed = true
  }

  has_changed
}

// One that can't be looked at may be a file, and so is reported.
fn may_be_file(path: Path) -> Bool {
  stat = io.stat(path) catch _ { return true }
  stat?.kind is none | some(:file)
}

// Returns all that the files say, if any has changed. The first call always does, unless it fails.
pub fn Folder.poll(edit self, path: Path) -> Feed? {
  names = io.list_names(path) catch problem { fail Unreadable { reason: "{problem.unquoted()}" } }

  // Nothing after this fails, so a change that's noticed is always returned.
  has_new_log = @poll_log(path, names.has(log_name))
  var origins = Map<Text, Origin>(), misnamed = List<Text>()
  for name in names {
    if name == log_name or not name.lower_ascii().ends_with(".csv") { continue }
    if not may_be_file("{path}/{name}") { continue }
    if exports.origin_of(name) is some(origin) {
      origins[name] = origin
    } else {
      misnamed.push(name)
    }
  }

  has_changed = @poll_exports(path, origins) or has_new_log or misnamed != @misnamed
  if @has_started and not has_changed { return none }
  (@has_started, @misnamed) = (true, misnamed)
  Feed { log: @log, exports: @loaded.map((_, it) => it.export), misnamed: @misnamed }
}
