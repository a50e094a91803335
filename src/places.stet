// Compares the names of towns and other places.
part of address

// Many towns' names start with these, so it takes the next word too to tell one.
fn is_town_prefix(word: Str) -> Bool {
  is_direction(word)
    or word is "st" | "san" | "santa" | "new" | "old" | "fort" | "port" | "mt" | "lake" | "great"
      | "little" | "upper" | "lower" | "market" | "los" | "las" | "la" | "le" | "el" | "bad"
}

// The prefixes that come straight before the word at `at`.
fn prefixes_of(town: [Text], at: Size) -> [Text] {
  before = town[..at].find_last_where(word => not is_town_prefix(word)) else return town[..at]
  town[before + 1..at]
}

// Whether `other` has the name that ends at `at`. "London" may be "North London", but "South
// Shields" isn't "North Shields".
fn has_name(other: [Text], town: [Text], at: Size) -> Bool {
  other_at = other.find(town[at]) else return false
  (ours, theirs) = (prefixes_of(town, at), prefixes_of(other, other_at))
  ours.is_empty() or theirs.is_empty() or ours.any(prefix => theirs.has(prefix))
}

// Agents give more or less of the town, as in "Camden, London" and "London NW1".
pub fn Address.may_share_town(self, other: Address) -> Bool {
  mine = @town.find_where(word => not is_town_prefix(word)) else return true
  theirs = other.town.find_where(word => not is_town_prefix(word)) else return true
  has_name(other.town, @town, mine) or has_name(@town, other.town, theirs)
}

// Whether the address has every word of a place's name, however either is abbreviated.
pub fn mentions(written: Str, place: Str) -> Bool {
  found = words(written)
  words(place).all(wanted => found.any(word => short_form(word) == short_form(wanted)))
}
