// Keeps the user's choices in a file, which other copies of the program may share.
import io
import json
import ./choices { Change, Choices }

pub data Unavailable { reason: Text }

// How long to wait for another copy's save. The screen is frozen meanwhile.
const save_wait = 2s

// A damaged file is never taken for an empty one, since the next save would erase it.
fn decode(saved: [u8]?) -> Choices {
  Choices.from_json(saved else return Choices {}) catch e {
    fail Unavailable { reason: "their file is damaged: {e}" }
  }
}

pub fn load(path: Path) -> Choices {
  // Only a missing file is taken to hold no choices.
  claim if succeeds {
    any io.read(_, _) returned contents { result == Choices.from_json(contents) }
      or io.read failed io.Error { reason: :missing, .. }
  }

  saved = io.read(path) catch e {
    if e.reason is :missing { return Choices {} }
    fail Unavailable { reason: "{e.unquoted()}" }
  }

  decode(saved)
}

// Applies the change to what the file holds now, and returns the result.
pub fn save(path: Path, change: Change) -> Choices {
  claim if succeeds { io.update returned _ }
  claim if succeeds and change is :separate(separation) { result.separations.has(separation) }
  claim if succeeds and change is :dismiss(dismissals) {
    every dismissal in dismissals { result.dismissals.has(dismissal) }
  }

  var latest = Choices {}
  io.update(path, wait: save_wait, saved => {
    // The file gets the choices that are returned, and loses no separation but one that's undone.
    claim if succeeds { is_utf8(result) and json.means_as_saved(result, latest) }
    claim if succeeds and change is :separate(made) { latest.separations.has(made) }
    claim if succeeds and saved is some(contents) {
      every kept in Choices.from_json(contents).separations {
        change == :rejoin(kept) or latest.separations.has(kept)
      }
    }

    // Nor does it lose a dismissal but one that's restored.
    claim if succeeds and change is :dismiss(added) {
      every made in added { latest.dismissals.has(made) }
    }

    claim if succeeds and saved is some(contents) {
      every kept in Choices.from_json(contents).dismissals {
        latest.dismissals.has(kept) or (change is :restore(ended) and ended.has(kept))
      }
    }

    latest = decode(saved)
    latest.apply(change)
    latest.to_json().into_bytes()
  }) catch io.Error(e) {
    fail Unavailable { reason: "{e.unquoted()}" }
  }

  latest
}
