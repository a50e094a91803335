// The apartment numbers that a listing gives, by where they were written.
import json { Json }

pub data Numbers is Json {
  // In the column, or with a word such as "Flat" in the address. It settles the matter.
  marked: Text? = none,
  is_in_column: Bool = false,
  // As in "4 Rose House, 12 Maple Street", where it may be the building's own.
  opening: Text? = none,
  // A bare number, which may be a postal district.
  after_street: Text? = none,
  described: Text? = none,
}

// It's none if only a description gives a number. "Flat 4 is…" outranks an opening number, as
// "Flat 4" does anywhere else in the row.
pub fn Numbers.of_address(self) -> Text? {
  @marked else if @opening is none { @after_street } else { @described else @opening }
}

pub fn Numbers.surest(self) -> Text? { @of_address() else @described }

// A number that `later` leaves out is kept.
pub fn Numbers.updated_by(self, later: Numbers) -> Numbers {
  Numbers {
    marked: later.marked else @marked,
    is_in_column: later.is_in_column or @is_in_column,
    opening: later.opening else @opening,
    after_street: later.after_street else @after_street,
    described: later.described else @described,
  }
}

pub fn both_stated_and_differ<T: Equal>(first: T?, second: T?) -> Bool {
  first is not none and second is not none and first != second
}

// Without a marked number the surest may be the wrong one, so the others have to agree too.
pub fn Numbers.disagree(self, other: Numbers) -> Bool {
  if @marked is not none or other.marked is not none { return false }
  both_stated_and_differ(@opening, other.opening)
    or both_stated_and_differ(@after_street, other.after_street)
    or both_stated_and_differ(@described, other.described)
}
