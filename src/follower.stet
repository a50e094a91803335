// Notices when the file of listings changes, and reads it again.
import io
import ./rows { Sheet }

pub data Unreadable { reason: Text }

pub type Follower {
  // The file as it was when it was last read to its end.
  seen: io.Stat? = none,
  // The file as it was when it last seemed to be half written, if that was since.
  unfinished: io.Stat? = none,
  // How many finished lines were in the rows that were last returned.
  line_count: Size = 0,
}

pub fn Follower.new() -> Follower { Follower {} }

fn without_last_line(contents: [u8]) -> [u8] {
  if contents.find_last('\n') is some(at) { contents[..at + 1] } else { [] }
}

// Returns the file's rows if it has changed. The first call always does, unless it fails.
pub fn Follower.poll(edit self, path: Path) -> Sheet? {
  {
    stat = io.stat(path) else fail io.error(path, :missing)
    if stat == @seen and @unfinished is none { return none }
    contents = io.read(path)

    // A last line with no ending may be a price that's half written, which would look like a cut.
    // It's believed once the file has stayed the same from one call to the next.
    is_half_written = @seen is not none and not contents.ends_with("\n") and stat != @unfinished
    line_count = contents.count(byte => byte == '\n')
    if is_half_written {
      @unfinished = stat

      // New lines before it can't wait, since the file may never be still.
      if line_count <= @line_count { return none }
    }

    believed = if is_half_written { without_last_line(contents) } else { contents[..] }
    sheet = rows.read(believed)
    if not is_half_written { (@seen, @unfinished) = (stat, none) }
    @line_count = line_count
    sheet
  } catch e {
    fail Unreadable {
      reason: match e {
        io.Error(problem) => "{problem.unquoted()}"
        rows.BadHeader(header) => header.reason
      },
    }
  }
}
