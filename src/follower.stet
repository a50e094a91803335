// Notices when a log of listings changes, and reads it again.
import io
import ./rows { Sheet }

pub data Unreadable { reason: Text }

pub type Follower {
  // The log's name, if it's in a folder.
  file: Text? = none,
  // Whether it appeared after the program started.
  is_late: Bool = false,
  // The file as it was when it was last read to its end.
  seen: io.Stat? = none,
  // The file as it was when it last seemed to be half written, if that was since.
  unfinished: io.Stat? = none,
  // How many finished lines were in the rows that were last returned.
  line_count: Size = 0,
}

pub fn Follower.new() -> Follower { Follower {} }

pub fn Follower.in_folder(file: Text, is_late: Bool) -> Follower { Follower { file, is_late } }

fn without_last_line(contents: [u8]) -> [u8] {
  if contents.find_last('\n') is some(at) { contents[..at + 1] } else { [] }
}

// Returns the file's rows if it has changed. A call at the start always does, unless it fails.
pub fn Follower.poll(edit self, path: Path) -> Sheet? {
  {
    stat = io.stat(path) else fail io.error(path, :missing)
    if stat == @seen and @unfinished is none { return none }
    contents = io.read(path)

    // A last line with no ending may be a price that's half written, which would look like a cut.
    // It's believed once the file has stayed the same from one call to the next.
    is_start = @seen is none and not @is_late
    is_half_written = not is_start and not contents.ends_with("\n") and stat != @unfinished
    line_count = contents.count(byte => byte == '\n')
    if is_half_written {
      @unfinished = stat

      // New lines before it can't wait, since the file may never be still.
      if line_count <= @line_count { return none }
    }

    believed = if is_half_written { without_last_line(contents) } else { contents[..] }
    sheet = rows.read(believed, @file)
    if not is_half_written { (@seen, @unfinished) = (stat, none) }
    @line_count = line_count
    sheet
  } catch e {
    fail Unreadable {
      reason: match e {
        io.Error(problem) => "{problem.unquoted()}"
        rows.BadHeader(header) => if @file is some(name) {
          "{name}: {header.reason}"
        } else {
          header.reason
        }
      },
    }
  }
}
