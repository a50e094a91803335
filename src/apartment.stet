// The apartment numbers that a listing gives, by where they were written.

pub data Numbers {
  // In the column, or with a word such as "Flat" in the address. It settles the matter.
  marked: Text? = none,
  // A bare number, which may be a postal district.
  after_street: Text? = none,
  described: Text? = none,
}

// Prose is the least sure place to find a number.
pub fn Numbers.surest(self) -> Text? { @marked else @after_street else @described }

pub fn both_stated_and_differ<T: Equal>(first: T?, second: T?) -> Bool {
  first is not none and second is not none and first != second
}

// Without a marked number the surest may be the wrong one, so the others have to agree too.
pub fn Numbers.disagree(self, other: Numbers) -> Bool {
  (@marked is none and other.marked is none) and both_stated_and_differ(@described, other.described)
}
