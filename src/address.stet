// Tidies an address, so that the ways in which agents write the same one compare equal.
import text_search
import unicode
import ./apartment { Numbers }

part terms, opening, asides, streets, places

pub data Address {
  house: Text? = none,
  street: Text,
  apartment: Text? = none,
  // The words after the street, apart from postcodes.
  town: List<Text> = [],
}

// One address was given two different apartment numbers.
pub data TwoApartments { first: Text, second: Text }

const joints = ascii_set(".-")
const separators = ascii_set(",;\n")

// Words are shortened and not spelled out, since "St" may be a street or a saint.
table short_form(word: Str) -> Str {
  "street" or "saint" or "str" => "st"
  "avenue" or "av"             => "ave"
  "road"                       => "rd"
  "lane"                       => "ln"
  "drive"                      => "dr"
  "boulevard"                  => "blvd"
  "court"                      => "ct"
  "place"                      => "pl"
  "square"                     => "sq"
  "terrace"                    => "ter"
  "crescent"                   => "cres"
  "gardens"                    => "gdns"
  "highway"                    => "hwy"
  "parkway"                    => "pkwy"
  "mount"                      => "mt"
  "north"                      => "n"
  "south"                      => "s"
  "east"                       => "e"
  "west"                       => "w"
  "northeast"                  => "ne"
  "northwest"                  => "nw"
  "southeast"                  => "se"
  "southwest"                  => "sw"
  "first"                      => "1st"
  "second"                     => "2nd"
  "third"                      => "3rd"
  "fourth"                     => "4th"
  "fifth"                      => "5th"
  "sixth"                      => "6th"
  "seventh"                    => "7th"
  "eighth"                     => "8th"
  "ninth"                      => "9th"
  "tenth"                      => "10th"
  else                         => word
}

// These end the names of streets, and never those of buildings.
fn is_road_kind(word: Str) -> Bool {
  word is "st" | "ave" | "rd" | "ln" | "dr" | "blvd" | "hwy" | "pkwy" | "way"
}

fn is_street_kind(word: Str) -> Bool {
  is_road_kind(word)
    or word is "ct" | "pl" | "sq" | "ter" | "cres" | "gdns" | "close" | "row" | "walk"
}

fn is_street_word(word: Str) -> Bool { is_street_kind(short_form(word)) }

fn is_direction(word: Str) -> Bool { word is "n" | "s" | "e" | "w" | "ne" | "nw" | "se" | "sw" }

fn is_apartment_marker(word: Str) -> Bool {
  word is "apartment" | "apt" | "flat" | "unit" | "suite" | "ste" | "#"
}

// These mark a number only straight before it, and never in a description.
fn is_apartment_kind(word: Str) -> Bool { word is "studio" | "condo" | "appt" | "penthouse" }

fn is_number_marker(word: Str) -> Bool { word is "no" | "nr" | "number" | "#" }

fn is_marker(word: Str) -> Bool { is_apartment_marker(word) or is_number_marker(word) }

fn has_digit(word: Str) -> Bool { word.bytes.any(byte => byte.is_digit()) }

fn is_single_letter(word: Str) -> Bool { word.size == 1 and word[0].is_letter() }

fn is_floor(word: Str) -> Bool { word is "floor" | "flr" | "fl" | "level" | "storey" }

fn starts_with_digit(word: Str) -> Bool { word.get(0) is some(first) and first.is_digit() }

fn is_ordinal(word: Str) -> Bool {
  starts_with_digit(word) and ["st", "nd", "rd", "th"].any(ending => word.ends_with(ending))
}

// "12" and "12b" are numbers, but "12th" is a street's name.
fn is_number(word: Str) -> Bool { starts_with_digit(word) and not is_ordinal(word) }

// Splits text into words in lower case and without accents. A # is a word of its own, and a hyphen
// or a slash stays inside a number, as in "12-14" and "4/12".
pub fn words(text: Str) -> List<Text> {
  var found = List<Text>(), word = ""
  for char in text_search.fold(text).chars {
    if char.is_digit() and is_apartment_marker(word) { found.push(replace(edit word, "")) }
    if unicode.is_letter(char) or unicode.is_digit(char) or (char is '-' | '/' and is_code(word)) {
      word.push_char(char)
    } else if char is not '\'' | '’' {
      if not word.is_empty() { found.push(replace(edit word, "")) }
      if char == '#' { found.push("#") }
    }
  }

  if not word.is_empty() { found.push(word) }
  found
}

// Whether a word could be an apartment's number, such as "4", "4b" or "c".
fn is_code(word: Str) -> Bool { has_digit(word) or is_single_letter(word) }

// Whether a word could be an apartment's letters, such as "ph" or "lg".
fn is_letter_pair(word: Str) -> Bool {
  (word.size == 2 and word[0].is_letter() and word[1].is_letter())
    and not (is_small_word(word) or is_street_word(word) or is_floor(word) or is_marker(word))
}

fn is_small_word(word: Str) -> Bool {
  word is "an" | "as" | "at" | "be" | "by" | "ca" | "if" | "in" | "is" | "it" | "my" | "of" | "on"
    | "or" | "so" | "to" | "up" | "we"
}

// Whether the word at `at` may end a marked number, as in "4 NE", "4 N.E." and "2 Rear". What
// follows it decides whether it does.
fn is_ending(line: [Text], at: Int) -> Bool {
  (before, word) = (line.get(at - 1) else return false, line.get(at) else return false)
  if not starts_apartment(before) or is_marker(before) { return false }
  (word.size == 2 and word[0].is_letter() and word[1].is_letter())
    or (is_single_letter(before) and is_single_letter(word))
    or word is "front" | "rear" | "north" | "south" | "east" | "west"
}

// Where a line stops if such an ending is left off.
fn before_ending(line: [Text]) -> Size {
  if is_ending(line, line.size - 1) { line.size - 1 } else { line.size }
}

// Whether a term could start an apartment's number, once a marker has said that one follows.
fn starts_apartment(term: Str) -> Bool {
  term.split_in(joints).any(piece => is_code(piece) or is_letter_pair(piece))
}

// Spells a number one way, so that "04-B" and "4 b" are both "4b", and "G.01" is "g1". "1-12" and
// "11-2" still differ, and so do "2.01" and "2.1".
fn tidy_number(parts: [Text]) -> Text {
  var number = ""
  for part in parts {
    for section in part.split_in(ascii_set("-/")) {
      for at, piece in section.split('.').list() {
        follows_digits =
          is_number(piece) and (number.bytes.last() is some(last) and last.is_digit())
        if follows_digits and at > 0 {
          number.add(".{piece}")
        } else {
          if follows_digits { number.push('-') }
          number.add(without_leading_zeros(piece))
        }
      }
    }
  }

  number
}

// Returns the letters before a number's digits, and the rest.
fn cut_letters(number: Str) -> (Str, Str) {
  at = number.bytes.find_where(byte => byte.is_digit()) else number.size
  (number[..at], number[at..])
}

fn without_leading_zeros(piece: Str) -> Text {
  (letters, digits) = cut_letters(piece)
  var rest = digits
  while rest.size > 1 and rest[0] == '0' and rest[1].is_digit() { rest = rest[1..] }
  "{letters}{rest}"
}

// Tidies a cell that holds only an apartment number, such as "Apt. 4-B". It's none for a blank or
// "N/A".
fn apartment_number(text: Str) -> Text? {
  line = address_terms(text)
  end = before_ending(line)
  number = tidy_number(line[..end].filter(word => not is_marker(word)) + line[end..])
  if number is "" | "na" | "none" { none } else { number }
}

fn Address.set_apartment(edit self, take number: Text) {
  if @apartment is some(first) and first != number { fail TwoApartments { first, second: number } }
  @apartment = number
}

// Returns where the number that starts at `start` ends, as it may have spaces in it, like "b 12 a".
// `is_house` says whether the digits at a position are the house number instead.
fn number_end(line: [Text], start: Size, is_house: fn(Size) -> Bool) -> Size {
  end = after_letter(line, start + 1)
  digits = line.get(end) else return end
  is_floor_number = end + 1 < before_ending(line) and is_floor(line[end + 1])
  is_zip_code = digits.skip(0, ascii_set("0123456789")) > 4
  if has_digit(line[end - 1]) or not is_number(digits) or is_zip_code or is_floor_number {
    return end
  }

  if is_house(end) { end } else { after_letter(line, end + 1) }
}

fn after_letter(line: [Text], at: Size) -> Size {
  if line.get(at) is some(word) and is_single_letter(word) { at + 1 } else { at }
}

// Where the number would be after the marker at `at`, as in "apt 4" or "apt no 4".
fn after_marker(line: [Text], at: Size) -> Size {
  if line.get(at + 1) is some(next) and is_number_marker(next) { at + 2 } else { at + 1 }
}

// Finds words such as "apt 4 b". Returns where they start and end, and the number. `is_house` is
// given where they start, and the position of some digits.
fn find_apartment(line: [Text], is_house: fn(Size, Size) -> Bool) -> (Size, Size, Text)? {
  for start, word in line {
    if not is_apartment_marker(word) { continue }
    at = after_marker(line, start)
    number = line.get(at) else continue

    // "Flat Rock Road" has no apartment, but "Unit Rear", "Unit Rear 2" and "Unit Loft 2 NE" do.
    codes_end = if starts_apartment(number) { line.size } else { max(before_ending(line), at + 1) }
    is_last_word = not number.split_in(joints).any(is_code)
      and not is_street_word(number)
      and line[at + 1..codes_end].all(is_code)
    end = if is_last_word {
      last = line.size - 1
      if last > at + 1 and is_number(line[last]) and is_house(start, last) {
        last
      } else {
        line.size
      }
    } else if starts_apartment(number) {
      number_end(line, at, digits => is_house(start, digits))
    } else {
      continue
    }

    return (start, end, tidy_number(line[at..end]))
  }

  none
}

// Finds a number in prose such as "Apartment 4B is sunny". In "flat 5 minutes from the sea" the
// number counts something, so the clause has to end after it, or go on with a word such as "is".
pub fn apartment_described(description: Str) -> Text? {
  var prose = description.lower_ascii()
  for short in ["apt.", "ste.", "no.", "nr."] {
    if prose.contains(short) { prose = prose.replace(short, short.replace(".", " ")) }
  }

  // A comma or a point ends a clause only before a space, since it may be inside a number.
  separated = prose.replace(", ", ";").replace(". ", ";")
  clauses = separated.split_in(ascii_set(";:!?()\n")).list()
  for at, clause in clauses {
    whole = terms(clause)
    var line = whole[..]
    loop {
      (start, end, number) = find_apartment(line, (_, digits) => {
        digits == line.size - 1
          and (clauses.get(at + 1) is some(next) and is_street_name(terms(next)))
      }) else break

      phrase = line[start..end]
      if is_described_ending(line, end) and names_apartment(phrase, number, line.get(end + 1)) {
        return "{number}{line[end]}"
      }

      if names_apartment(phrase, number, line.get(end)) { return number }
      line = line[end..]
    }
  }

  none
}

fn is_verb(word: Str) -> Bool { word is "is" | "has" | "offers" }

// "Apt 4 NE is" has an ending, but "flat 4 as is" and "apartment 2 br has" don't.
fn is_described_ending(line: [Text], at: Size) -> Bool {
  (is_ending(line, at) and (line.get(at + 1) is some(next) and is_verb(next)))
    and not (is_unit(line[at]) or line[at] is "as" | "at" | "in" | "is" | "it" | "on")
}

fn is_street_name(line: [Text]) -> Bool { line.any(is_street_word) and not line.any(is_number) }

// `next` is the word after `phrase`, if the clause goes on.
fn names_apartment(phrase: [Text], number: Str, next: Str?) -> Bool {
  if phrase[0] == "#" or not phrase.all(word => is_marker(word) or starts_apartment(word)) {
    return false
  }

  word = next else return is_short_code(number)
  if word is "at" | "in" | "on" | "with" {
    return is_short_code(number) or is_single_letter(number)
  }

  // Only a verb shows that these aren't an abbreviation or a length.
  is_letters = is_single_letter(number.trim_prefix("ph")) or number == "ph"
  is_verb(word) and (is_letters or is_short_code(number.trim_suffix("m")))
}

fn is_unit(word: Str) -> Bool {
  word is "br" | "bd" | "ba" | "fl" | "ft" | "sf" | "km" | "mi" | "pw"
}

// "4", "ph2", "2.01" and "1204a" name apartments, but "2br", "72m2" and "3x4" describe them.
fn is_short_code(number: Str) -> Bool {
  (letters, rest) = cut_letters(number)
  ending = rest.trim_chars(ascii_set("0123456789.-"))
  is_measure = is_ordinal(rest)
    or (rest.ends_with("m") or rest.ends_with("m2"))
    or (ending == "x" and not rest.ends_with("x"))
    or is_unit(ending)
  1 <= rest.bytes.count(byte => byte.is_digit()) <= 5
    and (letters.size <= 3 and not is_small_word(letters))
    and (ending.size <= 2 and not is_measure)
}

// Whether some number is followed by a street's name, which ends with such a word.
fn has_numbered_street(line: [Text], is_kind: fn(Str) -> Bool) -> Bool {
  at = line.find_where(is_number) else return false
  line.size > at + 2 and line[at + 2..].any(word => is_kind(short_form(word)))
}

// Whether some digits after an apartment's letter are the house number, as in "Flat B 12 Maple
// Street" but not "12 Maple Street, Flat B 12". `beside` is what follows them up to a comma, and
// `after` is all that follows.
fn is_house_number(before: [Text], beside: [Text], after: [Text]) -> Bool {
  next = after.get(after_letter(after, 0)) else return false
  is_before_building = beside.last() is some(last) and is_building_kind(last)
  if is_number(next) or has_numbered_street(after, is_street_kind) { return false }
  if is_before_building and after.any(is_short_number) { return false }
  if beside.size >= 2 and beside[1..].any(is_street_word) {
    return not has_numbered_street(before, is_road_kind)
  }

  not before.any(is_number) and not has_road(before)
}

// The first word doesn't count, since "St" there is a saint.
fn has_road(name: [Text]) -> Bool {
  name.size >= 2 and name[1..].any(word => is_road_kind(short_form(word)))
}

// Removes a marked number from a line of an address. `known` is one that was given elsewhere, and
// `is_house` is as for `find_apartment`.
fn take_apartment(edit line: List<Text>, known: Text?, is_house: fn(Size, Size) -> Bool) -> Text? {
  (start, end, number) = try find_apartment(line, is_house)
  (first, rest) = (after_marker(line, start), line[end..])

  // "Apt 4 NE" and "Apt 4 - 1" go on to the comma. A longer number there is a postcode, and the 2
  // of "Apt 4 2 BR" is a count.
  has_ending = before_ending(line) == end and not rest.is_empty()
  goes_on = is_lone_number(line[end..max(before_ending(line), end)])
    and (rest[0].size <= 3 and is_short_code(rest[0]) and not starts_with_count(rest))
  if has_ending or (goes_on and not is_house(start, end)) {
    whole = tidy_number(line[first..])
    line.truncate(start)
    return whole
  }

  // "Unit 4/12 Maple Street" ends at the slash.
  if number != known and line[end - 1].cut_last('/') is (unit, some(house)) {
    is_before_street =
      (rest.size >= 2 and rest[1..].any(is_street_word)) or route_end(rest) is not none
    if is_before_street and is_number(house) and is_house(start, end - 1) {
      shorter = tidy_number(line[first..end - 1] + [Text(unit)])
      line[end - 1] = Text(house)
      line.remove_range(start, end - 1)
      return shorter
    }
  }

  line.remove_range(start, end)
  number
}

// Returns the address's parts between commas, after moving a marked apartment number into
// `address`.
fn lines_without_apartment(text: Str, edit address: Address) -> List<List<Text>> {
  var lines = List<List<Text>>()
  parts = text.split_in(separators).map(part => address_terms(part))
  whole = parts.join([])
  var part_end = 0
  for part in take parts {
    part_end += part.size
    var line = part
    loop {
      // Only words before the marker have been removed, so positions count from the line's end.
      offset = part_end - line.size
      number = take_apartment(edit line, address.apartment, (marker, digits) => {
        next = offset + digits + 1
        has_ending = next == part_end - 1 and is_ending(whole, next)
        not has_ending
          and is_house_number(whole[..offset + marker], whole[next..part_end], whole[next..])
      }) else break

      address.set_apartment(number)
    }

    line.retain(word => not is_number_marker(word))
    if not line.is_empty() { lines.push(line) }
  }

  // The comma in "4, 12 Maple Street" marks an apartment number. One with a point is left to
  // `take_opening`, so that it gives way to the column.
  is_marked_by_comma = lines.size >= 2 and is_lone_number(lines[0]) and is_number(lines[1][0])
  if is_marked_by_comma and not lines[0][0].has('.') {
    address.set_apartment(tidy_number(lines.remove(0)))
  }

  join_house_number(edit lines, 0)
  lines
}

fn is_lone_number(line: [Text]) -> Bool { line.size == 1 and is_number(line[0]) }

// The comma in "12, Maple Street" doesn't end anything.
fn join_house_number(edit lines: List<List<Text>>, at: Size) {
  if lines.get(at + 1) is some(next) and is_lone_number(lines[at]) and not is_number(next[0]) {
    street = lines.remove(at + 1)
    lines[at].append(street)
  }
}

// Reads an apartment number that has no "apt" before it, such as "4", "4 b", "b2", "2.01" or "c".
fn unmarked_apartment(after_street: [Text]) -> Text? {
  word = try after_street.first()
  is_apartment = (is_single_letter(word) and not is_direction(word))
    or is_short_number(if word[0].is_letter() { word[1..] } else { word })
    or is_jointed_number(word)
  if not is_apartment { return none }
  tidy_number(after_street[..number_end(after_street, 0, _ => false)])
}

// "2 bed flat" and "2 floor" are counts, but in "4 floor 2" the floor has its own number.
fn starts_with_count(line: [Text]) -> Bool {
  [number, counted, ..] = line else return false
  has_own_number = is_floor(counted) and (line.get(2) is some(next) and is_code(next))
  number.to_float() is not none and is_counted(counted) and not has_own_number
}

// "12-01" and "ph-1" are apartments, but "00-950" and "ch-8001" are postcodes.
fn is_jointed_number(term: Text) -> Bool {
  pieces = term.split_in(joints).list()
  (pieces.size > 1 and pieces.all(piece => piece.size <= 3))
    and term.bytes.count(byte => byte.is_digit()) <= 4
    and is_short_code(tidy_number([term]))
}

// Beside "Penthouse 1", a column's "1" is that same number, PH1.
fn column_number(text: Str, cell: Str) -> Text? {
  number = try apartment_number(cell)
  if not text.lower_ascii().contains("penthouse") { return number }
  var alone = Address { street: "" }
  _ = lines_without_apartment(text, edit alone)
  if alone.apartment == "ph{number}" { alone.apartment } else { number }
}

// `cell` is a number that was given apart from the address, and may be blank.
pub fn read(text: Str, cell: Str) -> (Address, Numbers) {
  in_column = column_number(text, cell)
  var address = Address { street: "", apartment: in_column }
  var lines = lines_without_apartment(text, edit address)
  opening = take_opening(edit lines)
  for edit line in lines { line = line.map(word => Text(short_form(word))) }
  bare = address.read_street(lines)

  // In "Flat 4, N1 2AB" the postcode stands for the building.
  if address.street.is_empty() and postcode_in(text) is some(postcode) {
    address.house = address.house else postcode
    address.street = postcode
  }

  // A bare number may be a postal district, so it never contradicts a marked one. One such as "E14"
  // is kept beside it, so that a later row can be seen to repeat it.
  marked = address.apartment
  is_district = bare is some(number) and shape(number) is "a9" | "a99" | "a9a"
  numbers = Numbers {
    marked,
    is_in_column: in_column is not none,
    opening,
    after_street: if marked is none or is_district { bare } else { none },
  }

  address.apartment = numbers.surest()
  (address, numbers)
}

pub fn tidy(text: Str, apartment: Str = "") -> Address { read(text, apartment).0 }
