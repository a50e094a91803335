// Splits text into the terms that an address or an apartment number is read from.
part of address

// "nw1" has the shape "aa9".
fn shape(word: Str) -> Text {
  var found = ""
  for byte in word.bytes {
    found.push(if byte.is_digit() { '9' } else if byte.is_letter() { 'a' } else { '?' })
  }

  found
}

// Whether this is a full British postcode without its space.
fn is_postcode(word: Str) -> Bool {
  shape(word) is "a99aa" | "a999aa" | "a9a9aa" | "aa99aa" | "aa999aa" | "aa9a9aa"
}

// Finds a full British postcode, and returns where it starts and ends.
fn find_postcode(line: [Text]) -> (Size, Size)? {
  for at, word in line {
    if not has_digit(word) { continue }
    if is_postcode(word) { return (at, at + 1) }
    inward = line.get(at + 1) else continue
    if inward.size != 3 or not is_postcode("{word}{inward}") { continue }

    // "Flat B2 2nd floor" and "Apt B2 5th Avenue" only look as if they had one.
    is_counted =
      line.get(at + 2) is some(next) and (is_floor(next) or is_street_kind(short_form(next)))
    if not (is_ordinal(inward) and is_counted) { return (at, at + 2) }
  }

  none
}

fn postcode_in(text: Str) -> Text? {
  line = words(text)
  (start, end) = try find_postcode(line)
  line[start..end].join("")
}

// Leaves out postcodes, so that nothing can take one for a number.
fn terms(text: Str) -> List<Text> {
  var line = words(text)
  while find_postcode(line) is some((start, end)) { line.remove_range(start, end) }
  line
}
