// Tidies an address, so that the ways in which agents write the same one compare equal.
import text_search
import unicode

part terms

pub data Address {
  house: Text? = none,
  street: Text,
  apartment: Text? = none,
  // The words after the street, apart from postcodes.
  town: List<Text> = [],
}

// One address was given two different apartment numbers.
pub data TwoApartments { first: Text, second: Text }

// Words are shortened and not spelled out, since "St" may be a street or a saint.
table short_form(word: Str) -> Str {
  "street" or "saint" or "str" => "st"
  "avenue" or "av"             => "ave"
  "road"                       => "rd"
  "lane"                       => "ln"
  "drive"                      => "dr"
  "boulevard"                  => "blvd"
  "court"                      => "ct"
  "place"                      => "pl"
  "square"                     => "sq"
  "terrace"                    => "ter"
  "crescent"                   => "cres"
  "gardens"                    => "gdns"
  "highway"                    => "hwy"
  "parkway"                    => "pkwy"
  "mount"                      => "mt"
  "north"                      => "n"
  "south"                      => "s"
  "east"                       => "e"
  "west"                       => "w"
  "northeast"                  => "ne"
  "northwest"                  => "nw"
  "southeast"                  => "se"
  "southwest"                  => "sw"
  "first"                      => "1st"
  "second"                     => "2nd"
  "third"                      => "3rd"
  "fourth"                     => "4th"
  "fifth"                      => "5th"
  "sixth"                      => "6th"
  "seventh"                    => "7th"
  "eighth"                     => "8th"
  "ninth"                      => "9th"
  "tenth"                      => "10th"
  else                         => word
}

fn is_street_kind(word: Str) -> Bool {
  word is "st" | "ave" | "rd" | "ln" | "dr" | "blvd" | "ct" | "pl" | "sq" | "ter" | "cres" | "gdns"
    | "hwy" | "pkwy" | "way" | "close" | "row" | "walk"
}

fn is_direction(word: Str) -> Bool { word is "n" | "s" | "e" | "w" | "ne" | "nw" | "se" | "sw" }

fn is_apartment_marker(word: Str) -> Bool {
  word is "apartment" | "apt" | "flat" | "unit" | "suite" | "ste" | "#"
}

fn is_number_marker(word: Str) -> Bool { word is "no" | "nr" | "number" | "#" }

fn has_digit(word: Str) -> Bool { word.bytes.any(byte => byte.is_digit()) }

fn is_single_letter(word: Str) -> Bool { word.size == 1 and word[0].is_letter() }

fn is_floor(word: Str) -> Bool { word is "floor" | "flr" | "fl" | "level" | "storey" }

fn starts_with_digit(word: Str) -> Bool { word.get(0) is some(first) and first.is_digit() }

fn is_ordinal(word: Str) -> Bool {
  starts_with_digit(word) and ["st", "nd", "rd", "th"].any(ending => word.ends_with(ending))
}

// "12" and "12b" are numbers, but "12th" is a street's name.
fn is_number(word: Str) -> Bool { starts_with_digit(word) and not is_ordinal(word) }

// Splits text into words in lower case and without accents. A # is a word of its own, and a hyphen
// or a slash stays inside a number, as in "12-14" and "4/12".
pub fn words(text: Str) -> List<Text> {
  var found = List<Text>(), word = ""
  for char in text_search.fold(text).chars {
    if char.is_digit() and is_apartment_marker(word) { found.push(replace(edit word, "")) }
    if unicode.is_letter(char) or unicode.is_digit(char) or (char is '-' | '/' and is_code(word)) {
      word.push_char(char)
    } else if char is not '\'' | '’' {
      if not word.is_empty() { found.push(replace(edit word, "")) }
      if char == '#' { found.push("#") }
    }
  }

  if not word.is_empty() { found.push(word) }
  found
}

// Whether a word could be an apartment's number, such as "4", "4b" or "c".
fn is_code(word: Str) -> Bool { has_digit(word) or is_single_letter(word) }

// Spells a number one way, so that "04-B" and "4 b" are both "4b". "1-12" and "11-2" still differ.
fn tidy_number(parts: [Text]) -> Text {
  var number = ""
  for part in parts {
    for piece in part.split_in(ascii_set("-/")) {
      var rest = piece
      while rest.size > 1 and rest[0] == '0' and rest[1].is_digit() { rest = rest[1..] }
      if is_number(rest) and (number.bytes.last() is some(last) and last.is_digit()) {
        number.push('-')
      }

      number.add(rest)
    }
  }

  number
}

// Tidies a cell that holds only an apartment number, such as "Apt. 4-B". It's none for a blank or
// "N/A".
fn apartment_number(text: Str) -> Text? {
  parts = terms(text).filter(word => not is_apartment_marker(word) and not is_number_marker(word))
  number = tidy_number(parts)
  if number is "" | "na" | "none" { none } else { number }
}

fn Address.set_apartment(edit self, take number: Text) {
  if @apartment is some(first) and first != number { fail TwoApartments { first, second: number } }
  @apartment = number
}

// Finds words such as "apt 4 b". Returns where they start and end, and the number.
fn find_apartment(line: [Text]) -> (Size, Size, Text)? {
  for start, word in line {
    if not is_apartment_marker(word) { continue }
    at = if line.get(start + 1) is some(next) and is_number_marker(next) {
      start + 2
    } else {
      start + 1
    }

    number = line.get(at) else continue

    // "Flat Rock Road" has no apartment, but "Unit PH" and "Unit PH 2" do.
    end = if is_code(number) {
      if line.get(at + 1) is some(next) and is_single_letter(next) { at + 2 } else { at + 1 }
    } else if not is_street_kind(short_form(number)) and line[at + 1..].all(rest => is_code(rest)) {
      line.size
    } else {
      continue
    }

    return (start, end, tidy_number(line[at..end]))
  }

  none
}

// Finds a number in prose such as "Apartment 4B is sunny". In "flat 5 minutes from the sea" the
// number counts something, so the clause has to end after it, or go on with a word such as "is".
pub fn apartment_described(description: Str) -> Text? {
  prose = description.lower_ascii().replace("apt.", "apt ").replace("no.", "no ")

  // A comma or a point ends a clause only before a space, since it may be inside a number.
  for clause in prose.replace(", ", ";").replace(". ", ";").split_in(ascii_set(";:!?()\n")) {
    line = terms(clause)
    (start, end, number) = find_apartment(line) else continue
    is_named =
      line.get(end).map(next => next is "is" | "has" | "offers" | "at" | "in" | "on" | "with")
    if line[start] != "#" and is_short_code(number) and is_named != false { return number }
  }

  none
}

// "4", "b2" and "1204a" name apartments, but "2br" and "72m2" describe them.
fn is_short_code(number: Str) -> Bool {
  has_digit(number)
    and number.size <= 5
    and number.bytes.count(byte => byte.is_letter()) <= 1
    and not number.ends_with("m2")
    and not number.ends_with("m")
}

// Returns the address's parts between commas, after moving a marked apartment number into
// `address`.
fn lines_without_apartment(text: Str, edit address: Address) -> List<List<Text>> {
  var lines = List<List<Text>>()
  for part in text.split_in(ascii_set(",;\n")) {
    var line = terms(part)
    while find_apartment(line) is some((start, end, number)) {
      address.set_apartment(number)
      line.remove_range(start, end)
    }

    line.retain(word => not is_number_marker(word))
    if not line.is_empty() { lines.push(line.map(word => Text(short_form(word)))) }
  }

  // The comma in "12, Maple Street" doesn't end anything, but in "4, 12 Maple Street" it ends an
  // apartment number.
  if lines.size >= 2 and lines[0].size == 1 and is_number(lines[0][0]) {
    number = lines.remove(0)
    if is_number(lines[0][0]) {
      address.set_apartment(tidy_number(number))
    } else {
      lines[0].insert(0, number[0])
    }
  }

  lines
}

// The street's name ends at a word such as "road", or else at a number, as in "Kastanienallee 12".
fn street_end(line: [Text]) -> Size {
  if line.find_last_where(word => is_street_kind(word)) is some(at) and at > 0 {
    return if line.get(at + 1) is some(next) and is_direction(next) { at + 2 } else { at + 1 }
  }

  line.find_where(word => is_number(word)) else line.size
}

// Longer numbers are postcodes.
fn is_short_number(word: Str) -> Bool { is_number(word) and word.size <= 4 }

// A building's name or a floor may come before the street.
fn street_line(lines: [List<Text>]) -> Size {
  lines.find_where(line => is_number(line[0]) and line.any(word => is_street_kind(word)))
    else lines.find_where(line => line.any(word => is_short_number(word)))
    else lines.find_where(line => line.any(word => is_street_kind(word)))
    else 0
}

// Reads an apartment number that has no "apt" before it, such as "4", "4 b", "b2" or "c".
fn unmarked_apartment(after_street: [Text]) -> Text? {
  word = try after_street.first()
  if is_single_letter(word) and not is_direction(word) { return word }
  if not is_short_number(word) and not (word[0].is_letter() and is_short_number(word[1..])) {
    return none
  }

  has_letter = after_street.get(1) is some(next) and is_single_letter(next)
  tidy_number(after_street[..if has_letter { 2 } else { 1 }])
}

// Fills in the house, the street and the town, and an apartment number that's beside them.
fn Address.read_street(edit self, lines: [List<Text>]) {
  street_at = street_line(lines)
  var line = copy lines[street_at]
  if line.size >= 2 and is_number(line[0]) {
    number = line.remove(0)
    (before_slash, after_slash) = number.cut('/')
    if after_slash is not none { @set_apartment(tidy_number([before_slash])) }
    @house = tidy_number([after_slash else before_slash])
  }

  var rest = line.split_off(street_end(line))
  @street = line.join(" ")
  for later in lines[street_at + 1..] { rest.extend(later) }

  if @house is none and (rest.first() is some(word) and is_short_number(word)) {
    @house = tidy_number([rest.remove(0)])
  }

  // An unmarked number may be a postal district, so it never contradicts a marked one.
  if @apartment is none { @apartment = unmarked_apartment(rest) }
  @town = rest.filter(word => not is_code(word) and word != "floor")
}

// `apartment` is a number that was given apart from the address, and may be blank.
pub fn tidy(text: Str, apartment: Str = "") -> Address {
  var address = Address { street: "", apartment: apartment_number(apartment) }
  lines = lines_without_apartment(text, edit address)
  if not lines.is_empty() { address.read_street(lines) }

  // In "Flat 4, N1 2AB" the postcode stands for the building.
  if address.street.is_empty() and postcode_in(text) is some(postcode) {
    address.house = address.house else postcode
    address.street = postcode
  }

  address
}

// Agents give more or less of the town, as in "Camden, London" and "London NW1".
pub fn Address.may_share_town(self, other: Address) -> Bool {
  mine = @town.first() else return true
  theirs = other.town.first() else return true
  other.town.has(mine) or @town.has(theirs)
}

// Whether the address has every word of a place's name, however either is abbreviated.
pub fn mentions(written: Str, place: Str) -> Bool {
  found = words(written)
  words(place).all(wanted => found.any(word => short_form(word) == short_form(wanted)))
}
