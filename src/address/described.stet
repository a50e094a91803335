// Reads an apartment number in the prose of a description.
part of address

// Finds a number in prose such as "Apartment 4B is sunny".
pub fn apartment_described(description: Str) -> Text? {
  var prose = description.lower_ascii()
  for short in ["apt.", "ste.", "no.", "nr."] {
    if prose.contains(short) { prose = prose.replace(short, short.replace(".", " ")) }
  }

  // A comma or a point ends a clause only before a space, since it may be inside a number.
  separated = prose.replace(", ", ";").replace(". ", ";")
  clauses = separated.split_in(ascii_set(";:!?()\n")).list()
  for at, clause in clauses {
    if number_in_clause(terms(clause), clauses.get(at + 1)) is some(number) { return number }
  }

  none
}

fn number_in_clause(clause: [Text], next_clause: Str?) -> Text? {
  var line = clause
  loop {
    // In "Flat B 12, Maple Street" the 12 is the house.
    Marked { marker, start, end } = try find_marked(line, (_, digits) => {
      digits == line.size - 1 and (next_clause is some(next) and is_unnumbered_street(terms(next)))
    })

    (phrase, number) = (line[marker..end], tidy_number(line[start..end]))
    if is_described_ending(line, end) and names_apartment(phrase, number, line.get(end + 1)) {
      return "{number}{line[end]}"
    }

    if names_apartment(phrase, number, line.get(end)) { return number }
    line = line[end..]
  }
}

fn is_verb(word: Str) -> Bool { word is "is" | "has" | "offers" }

// "Apt 4 NE is" has an ending, but "flat 4 as is" and "apartment 2 br has" don't.
fn is_described_ending(line: [Text], at: Size) -> Bool {
  (is_ending(line, at) and (line.get(at + 1) is some(next) and is_verb(next)))
    and not (is_measure_abbreviation(line[at])
      or line[at] is "as" | "at" | "in" | "is" | "it" | "on")
}

fn is_unnumbered_street(line: [Text]) -> Bool {
  line.any(is_street_suffix) and not line.any(is_number)
}

// In "flat 5 minutes from the sea" the number counts something. So the clause has to end after
// `phrase`, or else `next` has to be a word such as "is".
fn names_apartment(phrase: [Text], number: Str, next: Str?) -> Bool {
  if phrase[0] == "#" or not phrase.all(word => is_marker(word) or starts_apartment(word)) {
    return false
  }

  word = next else return is_short_code(number)
  if word is "at" | "in" | "on" | "with" {
    return is_short_code(number) or is_single_letter(number)
  }

  // Only a verb shows that these aren't an abbreviation or a length.
  is_letters = is_single_letter(number.trim_prefix("ph")) or number == "ph"
  is_verb(word) and (is_letters or is_short_code(number.trim_suffix("m")))
}
