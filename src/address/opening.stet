// Reads the number that opens an address, as in "B4, 12 Maple Street" and "4 Rose House, 12 Maple
// Street".
part of address

// Returns the number that a line starts with, and the name after it.
fn cut_opening(line: [Text]) -> (Text, [Text])? {
  if not starts_apartment(line[0]) or bedrooms_end(line, 0) is not none { return none }
  end = number_end(line, 0, _ => false)
  (number, name) = (tidy_number(line[..end]), line[end..])
  if name.first() is some(word) and owns_number_before(word) { return none }

  // Here "4M" isn't a length.
  is_lone_letter = is_single_letter(number) and name.is_empty()
  if is_lone_letter or is_short_code(number.trim_suffix("m")) { (number, name) } else { none }
}

// Whether a later line has the house number and the street, so that `name` is a building's, and
// isn't the street itself. It may be empty.
fn is_street_after(name: [Text], line: [Text]) -> Bool {
  last = line[line.size - 1]
  if line.size < 2 or owns_number_before(line[1]) or is_floor(line[0]) { return false }
  if line.all(is_code) or is_building_kind(last) { return false }
  if name.last() is some(kind) and not is_building_kind(kind) {
    // A court may be a building, so it's the one in "12 Maple Close, 4 Rose Court".
    is_street = is_road_suffix(kind)
      or has_road_suffix(name)
      or route_end(name) is not none
      or (is_street_suffix(kind) and short_form(last) == "ct")
    if is_street and short_form(kind) != "ct" { return false }

    // In "12 Broadway, 2000 Sydney" the second number is a postcode.
    return is_number(line[0]) and (line[0].size <= 3 or line.any(is_street_suffix))
  }

  if line.any(is_street_suffix) { return is_number(line[0]) or line.any(is_short_number) }
  if name.is_empty() { line.any(is_short_number) } else { is_short_number(line[0]) }
}

// Returns the number that opens `first` if a street follows, and the lines that come after it.
fn opening_before(first: [Text], later: [List<Text>]) -> (Text, List<List<Text>>)? {
  (number, name) = try cut_opening(first)
  var rest = copy later
  for at in reverse 0..rest.size { join_house_number(edit rest, at) }
  if not rest.any(line => is_street_after(name, line)) { return none }

  // In "12 Rue Haute, 9000 St Gallen" the number is the house's, as only a town follows.
  if is_number(first[0]) and not name.is_empty() {
    lines = [copy first] + rest
    all = stretches_of(lines)
    has_street =
      possible_streets(all).any(at => all[at].line > 0 and is_street_after(name, all[at].words))
    if not has_street { return none }
  }

  (number, rest)
}

// Finds the house number in a line with no commas, such as "4 Rose House 12 Maple Street".
fn inner_house_number(line: [Text]) -> Size? {
  suffix_at = try line.find_last_where(is_street_suffix)
  at = try line[..max(suffix_at - 1, 0)].find_last_where(is_number)
  before = try line.get(at - 1)

  // "123 8 Mile Road", "12 - 14 Maple Street" and "350 W 400 South Street" have no apartment.
  is_unclear = (at == 1 and before.to_u64() is not none) or is_direction(short_form(before))
  if is_unclear { none } else { at }
}

// Removes the number that opens an address, with its building's name. A floor, a block or a
// count may come first.
fn take_opening(edit lines: List<List<Text>>) -> Text? {
  at = try lines.find_where(line => {
    cut_opening(line) is not none or not (line.any(is_floor) or stretches_of([line]).is_empty())
  })

  (first, later) = (lines[at], lines[at + 1..])
  (number, rest) = opening_before(first, later) else {
    house_at = try inner_house_number(first)
    try opening_before(first[..house_at], [copy first[house_at..]] + later)
  }

  lines = rest
  number
}
