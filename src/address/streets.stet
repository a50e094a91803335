// Tells an address's street and house number from its other words and numbers.
part of address

// Where a name such as "Highway 12", "County Road 12" or "W Avenue J" ends. But in "Maple Road 4B"
// and "North Avenue 4" the name has ended before the number.
fn route_end(line: [Text]) -> Size? {
  if line is ["us" | "cr" | "sr" | "fm", number, ..] and is_number(number) { return 2 }
  at = try line.find_where(is_route_word)
  (kind, label) = (short_form(line[at]), try line.get(at + 1))
  if not is_code(label) or is_ordinal(label) { return none }
  is_route = at == 0 or match (short_form(line[at - 1]), kind) {
    (_, "route" | "rte" | "interstate") => true
    ("county" | "co" | "state" | "township", "rd" | "hwy") => true
    (before, "hwy") => before.size <= 2 or before == "old"
    (before, "ave") => at == 1 and is_direction(before) and not is_number(label)
    else => false
  }

  if is_route { at + 2 } else { none }
}

// The street's name ends at a word such as "road", or else at a number, as in "Kastanienallee 12".
fn street_end(line: [Text]) -> Size {
  after_suffix = if line.find_last_where(is_street_suffix) is some(at) and at > 0 {
    at + 1
  } else {
    0
  }

  end = max(after_suffix, route_end(line) else 0)
  if end == 0 { return line.find_where(is_number) else line.size }
  if line.get(end) is some(next) and is_direction(next) { end + 1 } else { end }
}

// The first word doesn't count, since "St" there is a saint.
fn has_road_suffix(name: [Text]) -> Bool { name.size >= 2 and name[1..].any(is_road_suffix) }

// "St" is a saint if it starts the name, as in "9000 St Gallen".
fn has_suffix_or_hint(line: [Text]) -> Bool {
  name = if is_number(line[0]) { line[1..] } else { line }
  starts_with_saint = name.first() is some(first) and short_form(first) == "st"
  name[Int(starts_with_saint)..].any(word => is_street_suffix(word) or is_street_hint(word))
}

// A house number shows it too. But a court may be a building, and so is "Park Lane House".
fn is_surely_street(line: [Text]) -> Bool {
  last = line[line.size - 1]
  (has_suffix_or_hint(line) or line.any(is_short_number))
    and not (short_form(last) == "ct" or is_building_kind(last))
}

// As in "9000 St Gallen", which by itself can't be told from "1200 Riverside".
fn opens_with_postal_number(line: [Text]) -> Bool {
  line.size >= 2 and may_be_postal(line[0]) and not has_suffix_or_hint(line)
}

// Whether the stretch at `at` is a town, so that any number in it is a postal one.
fn is_town(all: [Stretch], at: Size) -> Bool {
  line = all[at].words
  if at == 0 {
    return opens_with_postal_number(line)
      and all[1..].any(it => has_suffix_or_hint(it.words) and it.words[1..].any(is_short_number))
  }

  street = all[..at].first_where(it => is_surely_street(it.words))
  is_town_expected = street is not none or at == all.size - 1
  if not is_number(line[0]) {
    has_postal_number = line.any(may_be_postal)
    if has_suffix_or_hint(line) { return has_postal_number and street is not none }
    return has_postal_number or is_town_expected
  }

  // After a whole address, even "1200 Woluwe-Saint-Lambert" is a town.
  follows_address =
    street is some(found) and has_suffix_or_hint(found.words) and found.words.any(is_number)
  if follows_address and line is [number, .., saint, name] {
    if may_be_postal(number) and short_form(saint) == "st" and not is_direction(name) {
      return true
    }
  }

  opens_with_postal_number(line) and is_town_expected
}

fn possible_streets(all: [Stretch]) -> List<Size> {
  List
    .filled_by(all.size, at => Size(at))
    .filter(at => not is_lone_number(all[at].words) and not is_town(all, at))
}

// Returns the position of the street. A building's name may come before it.
fn find_street(all: [Stretch]) -> Size? {
  possible = possible_streets(all)
  possible.first_where(at => is_number(all[at].words[0]) and all[at].words.any(is_street_suffix))
    else possible.first_where(at => all[at].words.any(is_short_number))
    else possible.first_where(at => all[at].words.any(is_street_suffix))
    else possible.first()
    else all.find_where(it => not is_lone_number(it.words))
}

fn Address.set_house(edit self, number: Str) {
  (before_slash, after_slash) = number.cut('/')
  if after_slash is not none { @set_apartment(tidy_number([before_slash])) }
  @house = tidy_number([after_slash else before_slash])
}

// Removes a house number from what follows the street. `beside` is what shares its stretch.
fn take_house(edit parts: List<List<Text>>, beside: [Text]) -> Text? {
  first = try parts.first()
  is_house = if beside.is_empty() {
    is_lone_number(first) and not may_be_postal(first[0]) and bedrooms_end(first, 0) is none
  } else {
    not opens_with_postal_number(beside)
  }

  if is_house and is_short_number(first[0]) {
    number = parts[0].remove(0)
    parts.retain(left => not left.is_empty())
    return tidy_number([number])
  }

  at = try parts.find_where(part => {
    part is ["plot" | "lot" | "house" | "room" | "maisonette", number] and is_short_number(number)
  })

  tidy_number(parts.remove(at)[1..])
}

// The comma in "12, Maple Street" doesn't end anything.
fn join_house_number(edit lines: List<List<Text>>, at: Size) {
  if lines.get(at + 1) is some(next) and is_lone_number(lines[at]) and not is_number(next[0]) {
    street = lines.remove(at + 1)
    lines[at].append(street)
  }
}

// Reads an apartment number that has no "apt" before it, such as "4", "4 b", "b2", "2.01" or "c".
fn unmarked_apartment(after_street: [Text]) -> Text? {
  word = try after_street.first()
  is_apartment = (is_single_letter(word) and not is_direction(word))
    or is_short_number(if word[0].is_letter() { word[1..] } else { word })
    or is_jointed_number(word)
  if not is_apartment { return none }
  tidy_number(after_street[..number_end(after_street, 0, _ => false)])
}

// Fills in the house, the street and the town. Returns a bare number that follows the street.
fn Address.read_street(edit self, lines: [List<Text>]) -> Text? {
  all = stretches_of(lines)
  street_at = find_street(all) else {
    // In "12, N1 2AB" there's only a house.
    if all.first() is some(only) { @house = tidy_number(only.words) }
    return none
  }

  street = all[street_at]
  var name = street.words
  if is_number(name[0]) {
    @set_house(name[0])
    name = name[1..]
  } else if all.get(street_at - 1) is some(before) and is_lone_number(before.words) {
    if is_short_number(before.words[0]) { @set_house(before.words[0]) }
  }

  beside = name[street_end(name)..]
  @street = name[..name.size - beside.size].join(" ")
  line_end = lines[street.line][street.start + street.words.size - beside.size..]
  var parts = ([copy line_end] + lines[street.line + 1..]).filter(part => not part.is_empty())
  follows_house = @house is not none
  if not follows_house { @house = take_house(edit parts, beside) }
  rest = parts.join([])
  @town = town_in(rest)
  next = try parts.first()
  is_postal = not follows_house and opens_with_postal_number(next)
  if is_postal or starts_with_count(next) { none } else { unmarked_apartment(rest) }
}
