// Finds an address's asides: its floors, blocks and counts, which are never its street.
part of address

type Kind = floor | block | bedrooms | other_count

// Where on a line some words may be an aside.
type Reach = anywhere | opening | alone | nowhere

// The words that make an aside. Many mean something else too, so they aren't all trusted alike.
// - `leads` is for "Floor 2". Later in a line, "Tower" ends a building's name.
// - `trails` is for "2nd Floor". Most need a line alone, since they may start a street's name,
//   as in "12 Level Crossing". A count of bedrooms is found anywhere, by `bedrooms_end`.
// - `owns_number` says that the 2 of "2 bed" is no apartment. The 4 of "4 Bath House" or
//   "4 Building A" is one, and "Bd" may be a boulevard.
// - `in_town` lets it stay in a town's name: Bath, Tower Hamlets, Miles Platting, or Miami, FL.
// Some differences have no such reason: "flr", "storey", "room" and "minutes" stay in a town, and
// "bedroomed" and "bdrm" do less than "bed". Evening them out would regroup some listings.
table AsideWord | kind: Kind   | leads: Reach | trails: Reach | owns_number: Bool | in_town: Bool {
  floor         | :floor       | :anywhere    | :anywhere     | true              | false
  flr           | :floor       | :anywhere    | :anywhere     | true              | true
  level         | :floor       | :anywhere    | :alone        | true              | false
  storey        | :floor       | :anywhere    | :alone        | true              | true
  block         | :block       | :anywhere    | :alone        | false             | false
  tower         | :block       | :opening     | :nowhere      | false             | true
  bed           | :bedrooms    | :nowhere     | :alone        | true              | false
  bd            | :bedrooms    | :nowhere     | :nowhere      | false             | false
  bath          | :other_count | :nowhere     | :alone        | false             | true
  miles         | :other_count | :nowhere     | :alone        | true              | true
}

// Words that are trusted alike share a row above.
table aside_word(word: Str) -> AsideWord? {
  "floor"                                   => :floor
  "flr"                                     => :flr
  "level"                                   => :level
  "storey" or "fl"                          => :storey
  "block" or "blk" or "building" or "bldg"  => :block
  "tower"                                   => :tower
  "bed" or "beds" or "bedroom" or "bedrooms" or "br" => :bed
  "bd" or "bdrm" or "bedroomed"             => :bd
  "bath" or "baths"                         => :bath
  "miles" or "minutes" or "room" or "rooms" => :miles
  else                                      => none
}

fn is_floor(word: Str) -> Bool { aside_word(word)?.kind == :floor }

fn is_bedroom(word: Str) -> Bool { aside_word(word)?.kind == :bedrooms }

// Whether the two words at `at` are within this reach.
fn Reach.covers(self, line: [Text], at: Size) -> Bool {
  match self {
    :anywhere => true
    :opening => at == 0
    :alone => at == 0 and line[2..].all(word => word is "flat" | "apartment")
    :nowhere => false
  }
}

fn is_count(word: Str) -> Bool {
  is_number(word) or word is "one" | "two" | "three" | "four" | "five" | "six"
}

fn is_floor_name(word: Str) -> Bool {
  is_ordinal(short_form(word)) or word is "ground" | "top" | "lower" | "upper"
}

fn is_dwelling(word: Str) -> Bool {
  short_form(word) is "flat" | "apartment" | "house" | "home" | "cottage" | "bungalow" | "condo"
    | "maisonette" | "semi" | "detached" | "terraced" | "end" | "mid" | "ter" | "for" | "sale"
}

// Goes past the rest of a phrase such as "2 bed flat for sale in".
fn after_dwelling(line: [Text], at: Size) -> Size {
  end = at + (line[at..].find_where(word => not is_dwelling(word)) else line.size - at)
  if line.get(end) is some("in" | "at" | "on") { end + 1 } else { end }
}

// Where a count such as "2 bed", "2br" or "two double bedrooms" ends, if one starts at `at`.
fn bedrooms_end(line: [Text], at: Size) -> Size? {
  word = line[at]
  if not is_count(word) { return none }
  if is_bedroom(word.trim_chars(ascii_set("0123456789-"))) { return after_dwelling(line, at + 1) }
  counted = if line.get(at + 1) == "double" { at + 2 } else { at + 1 }
  if is_bedroom(try line.get(counted)) { after_dwelling(line, counted + 1) } else { none }
}

// Where a word with its label ends, such as "Block B" or "top floor", if one starts at `at`.
fn labeled_end(line: [Text], at: Size) -> Size? {
  [first, second, ..] = line[at..] else return none
  if aside_word(first) is some(leading) and leading.leads.covers(line, at) {
    is_zip_code = first == "fl" and may_be_postal(second)
    is_label = is_code(second) and not is_ordinal(second) and not is_zip_code
    return if is_label { at + 2 } else { none }
  }

  if first is "lower" | "upper" and second == "ground" { return labeled_end(line, at + 1) }
  trailing = try aside_word(second)
  if not trailing.trails.covers(line, at) { return none }

  // In "Kastanienallee 12 Floor 2" the 12 is the house's.
  is_label =
    is_floor_name(first) or (is_code(first) and not (at > 0 and is_labeled_floor(line, at + 1)))
  if is_label { after_dwelling(line, at + 2) } else { none }
}

// Whether the word at `at` is a floor that has its own label after it.
fn is_labeled_floor(line: [Text], at: Size) -> Bool {
  is_floor(line[at]) and (line.get(at + 1) is some(label) and is_code(label))
}

fn owns_number_before(word: Str) -> Bool { aside_word(word)?.owns_number == true }

// "2 bed flat" and "2 floor" are counts, but "4 floor 2" isn't.
fn starts_with_count(line: [Text]) -> Bool {
  [number, word, ..] = line else return false
  number.to_float() is not none and owns_number_before(word) and not is_labeled_floor(line, 1)
}

// One that describes the home, such as "2 bed" or "top floor flat", may have praise beside it.
type Aside { end: Size, describes_home: Bool }

fn aside_at(line: [Text], at: Size) -> Aside? {
  if bedrooms_end(line, at) is some(end) { return Aside { end, describes_home: true } }
  end = try labeled_end(line, at)
  Aside { end, describes_home: is_dwelling(line[end - 1]) }
}

// Some words of an address's line, which begin at `start`.
type Stretch { line: Size, start: Size, words: [Text] }

// Whether some words beside "2 bed" or "top floor flat" only praise the home, as "Spacious" and
// "Victorian terrace" do. `later` are the lines after theirs.
fn is_praise(stretch: Stretch, later: [List<Text>]) -> Bool {
  said = stretch.words
  if has_road_suffix(said) or (stretch.start == 0 and is_number(said[0])) { return false }
  later.any(line => is_street_suffix(line[line.size - 1]) or line.any(is_street_hint))
    or (later.size >= 2 and not has_suffix_or_hint(said) and not said.any(is_number))
}

// What's left of the lines without their floors, blocks and counts.
fn stretches_of(lines: [List<Text>]) -> List<Stretch> {
  var found = List<Stretch>()
  for position, line in lines {
    var start: Size = 0, at: Size = 0, describes_home = false
    while at < line.size {
      aside = aside_at(line, at) else {
        at += 1
        continue
      }

      if start < at {
        found.push(Stretch { line: position, start, words: line[start..at] })
      }

      describes_home = describes_home or aside.describes_home
      (start, at) = (aside.end, aside.end)
    }

    if start < at {
      found.push(Stretch { line: position, start, words: line[start..] })
    }

    if describes_home {
      found.retain(it => it.line < position or not is_praise(it, lines[position + 1..]))
    }
  }

  found
}

// A town is known by its first word, so that mustn't be the "block" of "Block 2, Ely", or the "end"
// of "2 bed end terrace, Ely".
fn town_in(after_street: [Text]) -> List<Text> {
  // "Beds" is also short for Bedfordshire, and "Church End, Beds" has to keep its "End".
  has_count = after_street.any(word => is_bedroom(word) and word != "beds")
  after_street.filter(word => {
    is_aside = aside_word(word)?.in_town == false or (has_count and is_dwelling(word))
    is_direction(word) or not (is_code(word) or is_aside)
  })
}
