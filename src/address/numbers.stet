// Tells numbers from other words by their shape, and spells each one way.
part of address

fn has_digit(word: Str) -> Bool { word.bytes.any(byte => byte.is_digit()) }

fn is_single_letter(word: Str) -> Bool { word.size == 1 and word[0].is_letter() }

fn starts_with_digit(word: Str) -> Bool { word.get(0) is some(first) and first.is_digit() }

fn is_ordinal(word: Str) -> Bool {
  starts_with_digit(word) and ["st", "nd", "rd", "th"].any(ending => word.ends_with(ending))
}

// "12" and "12b" are numbers, but "12th" is a street's name.
fn is_number(word: Str) -> Bool { starts_with_digit(word) and not is_ordinal(word) }

// Longer numbers are postcodes.
fn is_short_number(word: Str) -> Bool { is_number(word) and word.cut('.').0.size <= 4 }

// One of just four digits may be a house number too.
fn may_be_postal(word: Str) -> Bool { word.skip(0, ascii_set("0123456789")) >= 4 }

fn is_lone_number(line: [Text]) -> Bool { line.size == 1 and is_number(line[0]) }

// Whether a word could be an apartment's number, such as "4", "4b" or "c".
fn is_code(word: Str) -> Bool { has_digit(word) or is_single_letter(word) }

// Whether a word could be an apartment's letters, such as "ph" or "lg".
fn is_letter_pair(word: Str) -> Bool {
  (word.size == 2 and word[0].is_letter() and word[1].is_letter())
    and not (is_small_word(word) or is_street_suffix(word) or is_floor(word) or is_marker(word))
}

// Whether a term could start an apartment's number, once a marker has said that one follows.
fn starts_apartment(term: Str) -> Bool {
  term.split_in(joints).any(piece => is_code(piece) or is_letter_pair(piece))
}

fn is_measure_abbreviation(word: Str) -> Bool {
  word is "br" | "bd" | "ba" | "fl" | "ft" | "sf" | "km" | "mi" | "pw"
}

// "4", "ph2", "2.01" and "1204a" name apartments, but "2br", "72m2" and "3x4" describe them.
fn is_short_code(number: Str) -> Bool {
  (letters, rest) = cut_letters(number)
  ending = rest.trim_chars(ascii_set("0123456789.-"))
  is_measure = is_ordinal(rest)
    or (rest.ends_with("m") or rest.ends_with("m2"))
    or (ending == "x" and not rest.ends_with("x"))
    or is_measure_abbreviation(ending)
  1 <= rest.bytes.count(byte => byte.is_digit()) <= 5
    and (letters.size <= 3 and not is_small_word(letters))
    and (ending.size <= 2 and not is_measure)
}

// "12-01" and "ph-1" are apartments, but "00-950" and "ch-8001" are postcodes.
fn is_jointed_number(term: Text) -> Bool {
  pieces = term.split_in(joints).list()
  (pieces.size > 1 and pieces.all(piece => piece.size <= 3))
    and term.bytes.count(byte => byte.is_digit()) <= 4
    and is_short_code(tidy_number([term]))
}

// Whether the word at `at` may end a marked number, as in "4 NE", "4 N.E." and "2 Rear". What
// follows it decides whether it does.
fn is_ending(line: [Text], at: Int) -> Bool {
  (before, word) = (line.get(at - 1) else return false, line.get(at) else return false)
  if not starts_apartment(before) or is_marker(before) { return false }
  (word.size == 2 and word[0].is_letter() and word[1].is_letter())
    or (is_single_letter(before) and is_single_letter(word))
    or word is "front" | "rear" | "north" | "south" | "east" | "west"
}

// Where a line stops if such an ending is left off.
fn before_ending(line: [Text]) -> Size {
  if is_ending(line, line.size - 1) { line.size - 1 } else { line.size }
}

fn after_letter(line: [Text], at: Size) -> Size {
  if line.get(at) is some(word) and is_single_letter(word) { at + 1 } else { at }
}

// Returns where the number that starts at `start` ends, as it may have spaces in it, like "b 12 a".
// `is_house` says whether the digits at a position are the house number instead.
fn number_end(line: [Text], start: Size, is_house: fn(Size) -> Bool) -> Size {
  end = after_letter(line, start + 1)
  digits = line.get(end) else return end
  is_floor_number = end + 1 < before_ending(line) and is_floor(line[end + 1])
  is_zip_code = digits.skip(0, ascii_set("0123456789")) > 4
  if has_digit(line[end - 1]) or not is_number(digits) or is_zip_code or is_floor_number {
    return end
  }

  if is_house(end) { end } else { after_letter(line, end + 1) }
}

// Spells a number one way, so that "04-B" and "4 b" are both "4b", and "G.01" is "g1". "1-12" and
// "11-2" still differ, and so do "2.01" and "2.1".
fn tidy_number(parts: [Text]) -> Text {
  var number = ""
  for part in parts {
    for section in part.split_in(ascii_set("-/")) {
      for at, piece in section.split('.').list() {
        follows_digits =
          is_number(piece) and (number.bytes.last() is some(last) and last.is_digit())
        if follows_digits and at > 0 {
          number.add(".{piece}")
        } else {
          if follows_digits { number.push('-') }
          number.add(without_leading_zeros(piece))
        }
      }
    }
  }

  number
}

// Returns the letters before a number's digits, and the rest.
fn cut_letters(number: Str) -> (Str, Str) {
  at = number.bytes.find_where(byte => byte.is_digit()) else number.size
  (number[..at], number[at..])
}

fn without_leading_zeros(piece: Str) -> Text {
  (letters, digits) = cut_letters(piece)
  var rest = digits
  while rest.size > 1 and rest[0] == '0' and rest[1].is_digit() { rest = rest[1..] }
  "{letters}{rest}"
}
