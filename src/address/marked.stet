// Reads an apartment number that's in the column, or after a word such as "Flat".
part of address

// Where the number would be after the marker at `at`, as in "apt 4" or "apt no 4".
fn after_marker(line: [Text], at: Size) -> Size {
  if line.get(at + 1) is some(next) and is_number_marker(next) { at + 2 } else { at + 1 }
}

// Where words such as "apt no 4 b" are in a line. The number itself is from `start` up to `end`.
type Marked { marker: Size, start: Size, end: Size }

// Finds the first marked number. `is_house` is given the positions of a marker and of some digits
// after it, and says whether those are the house number instead.
fn find_marked(line: [Text], is_house: fn(Size, Size) -> Bool) -> Marked? {
  for marker, word in line {
    if not is_apartment_marker(word) { continue }
    start = after_marker(line, marker)
    if start == line.size { continue }
    end = if is_worded_number(line, start) {
      worded_number_end(line, start, digits => is_house(marker, digits))
    } else if starts_apartment(line[start]) {
      number_end(line, start, digits => is_house(marker, digits))
    } else {
      continue
    }

    return Marked { marker, start, end }
  }

  none
}

// A number may start with a word if only codes follow it, or codes and an ending. So "Flat Rock
// Road" has no apartment, but "Unit Rear", "Unit Rear 2" and "Unit Loft 2 NE" do.
fn is_worded_number(line: [Text], start: Size) -> Bool {
  word = line[start]
  if word.split_in(joints).any(is_code) or is_street_suffix(word) { return false }

  // Letters such as "PH" start a number anyway, so their ending is left to the usual rules.
  codes_end = if starts_apartment(word) { line.size } else { max(before_ending(line), start + 1) }
  line[start + 1..codes_end].all(is_code)
}

// It has the rest of its line, but for the house of "Unit Rear 2 12, Maple Street".
fn worded_number_end(line: [Text], start: Size, is_house: fn(Size) -> Bool) -> Size {
  last = line.size - 1
  if last > start + 1 and is_number(line[last]) and is_house(last) { last } else { line.size }
}

// Whether some number is followed by a street's name, which ends with such a word.
fn has_numbered_street(line: [Text], is_suffix: fn(Str) -> Bool) -> Bool {
  at = line.find_where(is_number) else return false
  line.size > at + 2 and line[at + 2..].any(is_suffix)
}

// Whether some digits after an apartment's letter are the house number, as in "Flat B 12 Maple
// Street" but not "12 Maple Street, Flat B 12". `beside` is what follows them up to a comma, and
// `after` is all that follows.
fn is_house_number(before: [Text], beside: [Text], after: [Text]) -> Bool {
  next = after.get(after_letter(after, 0)) else return false
  is_before_building = beside.last() is some(last) and is_building_kind(last)
  if is_number(next) or has_numbered_street(after, is_street_suffix) { return false }
  if is_before_building and after.any(is_short_number) { return false }
  if beside.size >= 2 and beside[1..].any(is_street_suffix) {
    return not has_numbered_street(before, is_road_suffix)
  }

  not before.any(is_number) and not has_road_suffix(before)
}

// Whether a number that reaches `end` has the rest of its line too, as "Apt 4 NE" and "Apt 4 - 1"
// do.
fn runs_to_comma(line: [Text], end: Size, is_house: fn(Size) -> Bool) -> Bool {
  next = line.get(end) else return false
  ending_at = before_ending(line)
  if ending_at == end { return true }

  // A longer number is a postcode, and the 2 of "Apt 4 2 BR" is a count.
  is_second_half = is_number(next) and next.size <= 3 and is_short_code(next)
  ending_at == end + 1
    and is_second_half
    and not starts_with_count(line[end..])
    and not is_house(end)
}

// Cuts the term at `at` into an apartment and a house, if it's as in "Unit 4/12 Maple Street".
fn cut_off_house(line: [Text], at: Size, is_house: fn(Size) -> Bool) -> (Text, Text)? {
  (number, some(house)) = line[at].cut_last('/') else return none
  rest = line[at + 1..]
  is_before_street =
    (rest.size >= 2 and rest[1..].any(is_street_suffix)) or route_end(rest) is not none
  if is_before_street and is_number(house) and is_house(at) { (number, house) } else { none }
}

// Removes the first marked number from a line of an address. `known` is one that was given
// elsewhere, which may show that a slash is inside the number. `is_house` is as for `find_marked`.
fn take_marked(edit line: List<Text>, known: Text?, is_house: fn(Size, Size) -> Bool) -> Text? {
  Marked { marker, start, end } = try find_marked(line, is_house)
  var number = tidy_number(line[start..end])
  if runs_to_comma(line, end, digits => is_house(marker, digits)) {
    number = tidy_number(line[start..])
    line.truncate(end)
  } else if number != known
      and cut_off_house(line, end - 1, digits => is_house(marker, digits)) is some((own, house)) {
    number = tidy_number(line[start..end - 1] + [own])
    line.insert(end, house)
  }

  line.remove_range(marker, end)
  number
}

// Returns the address's parts between commas, after moving a marked apartment number into
// `address`.
fn lines_without_apartment(text: Str, edit address: Address) -> List<List<Text>> {
  var lines = List<List<Text>>()
  parts = text.split_in(separators).map(part => address_terms(part))
  whole = parts.join([])
  var part_end = 0
  for part in take parts {
    part_end += part.size
    var line = part
    loop {
      // Only words before the marker have been removed, so positions count from the line's end.
      offset = part_end - line.size
      number = take_marked(edit line, address.apartment, (marker, digits) => {
        next = offset + digits + 1
        has_ending = next == part_end - 1 and is_ending(whole, next)
        not has_ending
          and is_house_number(whole[..offset + marker], whole[next..part_end], whole[next..])
      }) else break

      address.set_apartment(number)
    }

    line.retain(word => not is_number_marker(word))
    if not line.is_empty() { lines.push(line) }
  }

  // The comma in "4, 12 Maple Street" marks an apartment number. One with a point is left to
  // `take_opening`, so that it gives way to the column.
  is_marked_by_comma = lines.size >= 2 and is_lone_number(lines[0]) and is_number(lines[1][0])
  if is_marked_by_comma and not lines[0][0].has('.') {
    address.set_apartment(tidy_number(lines.remove(0)))
  }

  join_house_number(edit lines, 0)
  lines
}

// Tidies a cell that holds only an apartment number, such as "Apt. 4-B". It's none for a blank or
// "N/A".
fn apartment_number(text: Str) -> Text? {
  line = address_terms(text)
  end = before_ending(line)
  number = tidy_number(line[..end].filter(word => not is_marker(word)) + line[end..])
  if number is "" | "na" | "none" { none } else { number }
}

// Beside "Penthouse 1", a column's "1" is that same number, PH1.
fn column_number(text: Str, cell: Str) -> Text? {
  number = try apartment_number(cell)
  if not text.lower_ascii().contains("penthouse") { return number }
  var alone = Address { street: "" }
  _ = lines_without_apartment(text, edit alone)
  if alone.apartment == "ph{number}" { alone.apartment } else { number }
}
