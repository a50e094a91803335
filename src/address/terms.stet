// Splits text into the terms that an address or an apartment number is read from.
part of address

const joints = ascii_set(".-")
const separators = ascii_set(",;\n")

// Words are for comparing, and pieces for reading numbers.
type Split =
  | into_words   // "12-14" is one word, and any other point or hyphen is dropped.
  | into_pieces  // A point or a hyphen between words is a piece, and "Studio4" is two.

// Splits text in lower case and without accents. A # stands alone, "Apt4" comes apart, and a slash
// stays inside a number, as in "4/12".
inline fn split_text(text: Str, split: Split) -> List<Text> {
  is_for_numbers = split is :into_pieces
  var found = List<Text>(), word = "", joint: Str? = none
  for char in text_search.fold(text).chars {
    ends_marker = char.is_digit()
      and (is_apartment_marker(word) or (is_for_numbers and is_apartment_kind(word)))
    if ends_marker { found.push(replace(edit word, "")) }

    may_be_in_code = char == '/' or (char == '-' and not is_for_numbers)
    if unicode.is_letter(char) or unicode.is_digit(char) or (may_be_in_code and is_code(word)) {
      if joint.take() is some(before) { found.push(before) }
      word.push_char(char)
    } else if char is not '\'' | '’' {
      joint = if is_for_numbers and not word.is_empty() { joint_of(char) } else { none }
      if not word.is_empty() { found.push(replace(edit word, "")) }
      if char == '#' { found.push("#") }
    }
  }

  if not word.is_empty() { found.push(word) }
  found
}

pub fn words(text: Str) -> List<Text> { split_text(text, :into_words) }

fn pieces_of(text: Str) -> List<Text> { split_text(text, :into_pieces) }

table joint_of(char: Char) -> Str? {
  '.'                      => "."
  '-' or '‐' or '‑' or '–' => "-"
  else                     => none
}

fn is_joint(piece: Str) -> Bool { piece is "." | "-" }

// "nw1" has the shape "aa9".
fn shape(word: Str) -> Text {
  var found = ""
  for byte in word.bytes {
    found.push(if byte.is_digit() { '9' } else if byte.is_letter() { 'a' } else { '?' })
  }

  found
}

// Whether this is a full British postcode without its space.
fn is_postcode(word: Str) -> Bool {
  shape(word) is "a99aa" | "a999aa" | "a9a9aa" | "aa99aa" | "aa999aa" | "aa9a9aa"
}

// Finds a full British postcode, and returns where it starts and ends.
fn find_postcode(line: [Text]) -> (Size, Size)? {
  for at, word in line {
    if not word[0].is_letter() or not has_digit(word) { continue }
    if is_postcode(word) { return (at, at + 1) }
    end = if line.get(at + 1) is some(next) and is_joint(next) { at + 3 } else { at + 2 }
    inward = line.get(end - 1) else continue
    if inward.size != 3 or not is_postcode("{word}{inward}") { continue }

    // "Flat B2 2nd floor" and "Apt B2 5th Avenue" only look as if they had one.
    is_floor_or_street = line.get(end) is some(next) and (is_floor(next) or is_street_suffix(next))
    if not (is_ordinal(inward) and is_floor_or_street) { return (at, end) }
  }

  none
}

fn postcode_in(text: Str) -> Text? {
  line = pieces_of(text)
  (start, end) = try find_postcode(line)
  line[start..end].filter(piece => not is_joint(piece)).join("")
}

// The first half of an address's last full postcode. A postcode has no comma in it.
pub fn district_in(text: Str) -> Text? {
  postcode = try text.split_in(separators).filter_map(part => postcode_in(part)).pop()
  postcode[..postcode.size - 3]
}

// Whether a joint is inside a number, as in "2.01" and "PH-1" but not "No.4" or "W.42nd".
fn continues_number(earlier: [Text], joint: Str, next: Str) -> Bool {
  last = earlier[earlier.size - 1]
  if is_marker(last) or is_apartment_kind(last) or is_floor(next) { return false }
  if joint == "-" and is_code(last) { return true }
  if is_number(last) and is_letter_pair(next) { return true }
  if not is_code(next) or is_ordinal(next) { return false }
  if is_code(last) or is_letter_pair(last) { return has_digit(last) or has_digit(next) }
  earlier.get(earlier.size - 2) is some(before) and (is_marker(before) or is_apartment_kind(before))
}

// Keeps each number in one term. It leaves out postcodes, so that nothing can take one for a
// number.
fn terms(text: Str) -> List<Text> {
  var pieces = pieces_of(text), found = List<Text>()
  while find_postcode(pieces) is some((start, end)) {
    has_joint_before = pieces.get(start - 1) is some(before) and is_joint(before)
    has_joint_after = pieces.get(end) is some(after) and is_joint(after)
    pieces.remove_range(
      if has_joint_before { start - 1 } else { start },
      if has_joint_after { end + 1 } else { end },
    )
  }

  if not pieces.any(is_joint) { return pieces }
  var joint = ""
  for piece in take pieces {
    if is_joint(piece) {
      joint = piece
      continue
    }

    if not joint.is_empty() and continues_number(found, joint, piece) {
      found[found.size - 1].add("{joint}{piece}")
    } else {
      found.push(piece)
    }

    joint.clear()
  }

  found
}

// The terms of an address or an apartment's cell. "Studio 4" becomes "Flat 4", and "Penthouse 4"
// becomes "Flat PH-4".
fn address_terms(text: Str) -> List<Text> {
  var line = terms(text)
  for at in reverse 0..line.size {
    if not is_apartment_kind(line[at]) { continue }
    number_at = after_marker(line, at)
    number = line.get(number_at) else continue
    if not starts_apartment(number) or is_ordinal(number) { continue }
    if line[at] == "penthouse" and not number.starts_with("ph") { line[number_at] = "ph-{number}" }

    is_marked = line.get(at - 1) is some(before) and is_apartment_marker(before)
    if is_marked { _ = line.remove(at) } else { line[at] = "flat" }
  }

  line
}
