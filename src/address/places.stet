// Compares the names of streets, towns and other places.
part of address

// It's empty if the address has only a postcode in the street's place.
pub fn Address.street_name(self) -> Str {
  if is_postcode(@street) { "" } else { @street }
}

// Whether a tidied name is `start`, or only has more words after it.
pub fn goes_on_from(name: Str, start: Str) -> Bool {
  start.is_empty() or (name.strip_prefix(start) is some(rest) and rest.get(0) is none | some(' '))
}

// Many towns' names start with these, so it takes the next word too to tell one.
fn is_town_prefix(word: Str) -> Bool {
  is_direction(word)
    or word is "st" | "san" | "santa" | "new" | "old" | "fort" | "port" | "mt" | "lake" | "great"
      | "little" | "upper" | "lower" | "market" | "los" | "las" | "la" | "le" | "el" | "bad"
}

// The prefixes that come straight before the word at `at`.
fn prefixes_of(town: [Text], at: Size) -> [Text] {
  before = town[..at].find_last_where(word => not is_town_prefix(word)) else return town[..at]
  town[before + 1..at]
}

// Whether `other` has the name that ends at `at`. "London" may be "North London", but "South
// Shields" isn't "North Shields".
fn has_name(other: [Text], town: [Text], at: Size) -> Bool {
  other_at = other.find(town[at]) else return false
  (ours, theirs) = (prefixes_of(town, at), prefixes_of(other, other_at))
  ours.is_empty() or theirs.is_empty() or ours.any(prefix => theirs.has(prefix))
}

// Agents give more or less of the town, as in "Camden, London" and "London NW1".
fn may_be_one_town(town: [Text], other: [Text]) -> Bool {
  if town == other { return true }
  mine = town.find_where(word => not is_town_prefix(word)) else return true
  theirs = other.find_where(word => not is_town_prefix(word)) else return true
  has_name(other, town, mine) or has_name(town, other, theirs)
}

pub fn Address.may_share_town(self, other: Address) -> Bool { may_be_one_town(@town, other.town) }

// A town, and the first half of a postcode.
pub data Locality { town: [Text], district: Str? }

pub fn Locality.differs_from(self, other: Locality) -> Bool {
  both_stated_and_differ(@district, other.district) or not may_be_one_town(@town, other.town)
}

// A full postcode is two words, even if it was written as one.
fn place_words(text: Str) -> List<Text> {
  var found = List<Text>()
  for word in words(text) {
    if is_postcode(word) {
      found.push(word[..word.size - 3])
      found.push(word.last_bytes(3))
    } else {
      found.push(short_form(word))
    }
  }

  found
}

// Whether the address has each name in a place such as "High Street, Ely", however either is
// abbreviated. A name ends at a comma, or with a word such as "street".
pub fn mentions(written: Str, place: Str) -> Bool {
  found = place_words(written)
  place.split_in(ascii_set(",;")).all(part => {
    wanted = place_words(part)
    end = first_name_end(wanted)
    has_run(found, wanted[..end]) and has_run(found, wanted[end..])
  })
}

// The first word doesn't end a name, since "St" there is a saint.
fn first_name_end(wanted: [Text]) -> Size {
  for at in 1..wanted.size {
    if is_street_suffix(wanted[at]) { return at + 1 }
  }

  wanted.size
}

fn has_run(found: [Text], wanted: [Text]) -> Bool {
  for end in wanted.size..=found.size {
    if found[end - wanted.size..end] == wanted { return true }
  }

  false
}
