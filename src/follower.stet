// Notices when the file of listings changes, and reads it again.
import io
import ./rows { Sheet }

pub data Unreadable { reason: Text }

pub type Follower {
  // The file as it was when it was last read.
  seen: io.Stat? = none,
  // The file as it was when it last seemed to be half written.
  unfinished: io.Stat? = none,
}

pub fn Follower.new() -> Follower { Follower {} }

// Returns the file's rows if it has changed. The first call always does, unless it fails.
pub fn Follower.poll(edit self, path: Path) -> Sheet? {
  {
    stat = io.stat(path) else fail io.error(path, :missing)
    if stat == @seen { return none }
    contents = io.read(path)

    // A last line with no ending may be a price that's half written, which would look like a cut.
    // It's believed once the file has stayed the same from one call to the next.
    if @seen is not none and not contents.ends_with("\n") and stat != @unfinished {
      @unfinished = stat
      return none
    }

    sheet = rows.read(contents)
    @seen = stat
    sheet
  } catch e {
    fail Unreadable {
      reason: match e {
        io.Error(problem) => "{problem.unquoted()}"
        rows.BadHeader(header) => header.reason
      },
    }
  }
}
