// All that the files say. A single file is a feed with only a log.
import ./exports { Export }
import ./rows { Sheet }

// The screen copies its state at every key, so the large parts are frozen.
pub data Feed {
  log: Frozen<Sheet>,
  // These may be in any order.
  exports: List<Frozen<Export>> = [],
  // The names of the .csv files that are neither the log nor an export.
  misnamed: List<Text> = [],
}

pub fn Feed.of_log(take log: Sheet) -> Feed { Feed { log: Frozen.of(log) } }
