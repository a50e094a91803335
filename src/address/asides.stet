// Finds the floors, blocks and counts of bedrooms in an address, which are never its street.
part of address

fn is_floor(word: Str) -> Bool { word is "floor" | "flr" | "fl" | "level" | "storey" }

fn is_block(word: Str) -> Bool { word is "block" | "blk" | "building" | "bldg" }

fn is_bedroom(word: Str) -> Bool {
  word is "bed" | "beds" | "bedroom" | "bedrooms" | "bedroomed" | "br" | "bd" | "bdrm"
}

fn is_count(word: Str) -> Bool {
  is_number(word) or word is "one" | "two" | "three" | "four" | "five" | "six"
}

fn is_floor_name(word: Str) -> Bool {
  is_ordinal(short_form(word)) or word is "ground" | "top" | "lower" | "upper"
}

fn is_dwelling(word: Str) -> Bool {
  short_form(word) is "flat" | "apartment" | "house" | "home" | "cottage" | "bungalow" | "condo"
    | "maisonette" | "semi" | "detached" | "terraced" | "end" | "mid" | "ter" | "for" | "sale"
}

// Goes past the rest of a phrase such as "2 bed flat for sale in".
fn after_dwelling(line: [Text], at: Size) -> Size {
  end = at + (line[at..].find_where(word => not is_dwelling(word)) else line.size - at)
  if line.get(end) is some("in" | "at" | "on") { end + 1 } else { end }
}

// Where a count of bedrooms ends, if one starts at `at`.
fn count_end(line: [Text], at: Size) -> Size? {
  word = line[at]
  if not is_count(word) { return none }
  if is_bedroom(word.trim_chars(ascii_set("0123456789-"))) { return after_dwelling(line, at + 1) }
  counted = if line.get(at + 1) == "double" { at + 2 } else { at + 1 }
  if is_bedroom(try line.get(counted)) { after_dwelling(line, counted + 1) } else { none }
}

// Where a floor or a block ends, if one starts at `at`.
fn floor_or_block_end(line: [Text], at: Size) -> Size? {
  [word, next, ..] = line[at..] else return none
  if is_floor(word) or is_block(word) or (word == "tower" and at == 0) {
    is_zip_code = word == "fl" and may_be_postal(next)
    return if is_code(next) and not is_ordinal(next) and not is_zip_code { at + 2 } else { none }
  }

  if word is "lower" | "upper" and next == "ground" { return floor_or_block_end(line, at + 1) }
  rest = line[at + 2..]
  if next is "floor" | "flr" {
    // In "Kastanienallee 12 Floor 2" the floor has its own number.
    has_own_number = at > 0 and (rest.first() is some(own) and is_code(own))
    is_named = is_floor_name(word) or (is_code(word) and not has_own_number)
    return if is_named { after_dwelling(line, at + 2) } else { none }
  }

  // These words may also start a street's name, as in "12 Level Crossing".
  is_alone = at == 0 and rest.all(it => it is "flat" | "apartment")
  has_kind = is_counted(next) or is_block(next) or next is "bath" | "baths"
  if is_alone and has_kind and (is_code(word) or is_floor_name(word)) { line.size } else { none }
}

// The number in "2 floor" or "2 bed flat" names neither an apartment nor a house.
fn is_counted(word: Str) -> Bool {
  is_floor(word)
    or word is "bed" | "beds" | "bedroom" | "bedrooms" | "br" | "room" | "rooms" | "miles"
      | "minutes"
}

// "2 bed flat" and "2 floor" are counts, but in "4 floor 2" the floor has its own number.
fn starts_with_count(line: [Text]) -> Bool {
  [number, counted, ..] = line else return false
  has_own_number = is_floor(counted) and (line.get(2) is some(next) and is_code(next))
  number.to_float() is not none and is_counted(counted) and not has_own_number
}

// Some words of an address's line, which begin at `start`.
type Stretch { line: Size, start: Size, words: [Text] }

// Whether some words beside "2 bed" or "top floor flat" only praise the home, as "Spacious" and
// "Victorian terrace" do. `later` are the lines after theirs.
fn is_prose(stretch: Stretch, later: [List<Text>]) -> Bool {
  said = stretch.words
  if has_road(said) or (stretch.start == 0 and is_number(said[0])) { return false }
  later.any(line => is_street_word(line[line.size - 1]) or line.any(hints_at_street))
    or (later.size >= 2 and not names_street(said) and not said.any(is_number))
}

// What's left of the lines without their floors, blocks and counts.
fn stretches_of(lines: [List<Text>]) -> List<Stretch> {
  var found = List<Stretch>()
  for position, line in lines {
    var start: Size = 0, at: Size = 0, describes_home = false
    while at < line.size {
      counted = count_end(line, at)
      end = counted else floor_or_block_end(line, at) else {
        at += 1
        continue
      }

      if start < at {
        found.push(Stretch { line: position, start, words: line[start..at] })
      }

      describes_home = describes_home or counted is not none or is_dwelling(line[end - 1])
      (start, at) = (end, end)
    }

    if start < at {
      found.push(Stretch { line: position, start, words: line[start..] })
    }

    if describes_home {
      found.retain(it => it.line < position or not is_prose(it, lines[position + 1..]))
    }
  }

  found
}

// A town is known by its first word, so that mustn't be the "block" of "Block 2, Ely".
fn town_in(after_street: [Text]) -> List<Text> {
  has_count = after_street.any(word => is_bedroom(word) and word != "beds")
  after_street.filter(word => {
    is_aside = word is "floor" | "level" or is_block(word) or is_bedroom(word)
    is_direction(word) or not (is_code(word) or is_aside or (has_count and is_dwelling(word)))
  })
}
