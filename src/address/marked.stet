// Reads an apartment number that's in the column, or after a word such as "Flat".
part of address

// Where the number would be after the marker at `at`, as in "apt 4" or "apt no 4".
fn after_marker(line: [Text], at: Size) -> Size {
  if line.get(at + 1) is some(next) and is_number_marker(next) { at + 2 } else { at + 1 }
}

// Finds words such as "apt 4 b". Returns where they start and end, and the number. `is_house` is
// given where they start, and the position of some digits.
fn find_apartment(line: [Text], is_house: fn(Size, Size) -> Bool) -> (Size, Size, Text)? {
  for start, word in line {
    if not is_apartment_marker(word) { continue }
    at = after_marker(line, start)
    number = line.get(at) else continue

    // "Flat Rock Road" has no apartment, but "Unit Rear", "Unit Rear 2" and "Unit Loft 2 NE" do.
    codes_end = if starts_apartment(number) { line.size } else { max(before_ending(line), at + 1) }
    is_last_word = not number.split_in(joints).any(is_code)
      and not is_street_suffix(number)
      and line[at + 1..codes_end].all(is_code)
    end = if is_last_word {
      last = line.size - 1
      if last > at + 1 and is_number(line[last]) and is_house(start, last) {
        last
      } else {
        line.size
      }
    } else if starts_apartment(number) {
      number_end(line, at, digits => is_house(start, digits))
    } else {
      continue
    }

    return (start, end, tidy_number(line[at..end]))
  }

  none
}

// Whether some number is followed by a street's name, which ends with such a word.
fn has_numbered_street(line: [Text], is_suffix: fn(Str) -> Bool) -> Bool {
  at = line.find_where(is_number) else return false
  line.size > at + 2 and line[at + 2..].any(is_suffix)
}

// Whether some digits after an apartment's letter are the house number, as in "Flat B 12 Maple
// Street" but not "12 Maple Street, Flat B 12". `beside` is what follows them up to a comma, and
// `after` is all that follows.
fn is_house_number(before: [Text], beside: [Text], after: [Text]) -> Bool {
  next = after.get(after_letter(after, 0)) else return false
  is_before_building = beside.last() is some(last) and is_building_kind(last)
  if is_number(next) or has_numbered_street(after, is_street_suffix) { return false }
  if is_before_building and after.any(is_short_number) { return false }
  if beside.size >= 2 and beside[1..].any(is_street_suffix) {
    return not has_numbered_street(before, is_road_suffix)
  }

  not before.any(is_number) and not has_road_suffix(before)
}

// Removes a marked number from a line of an address. `known` is one that was given elsewhere, and
// `is_house` is as for `find_apartment`.
fn take_apartment(edit line: List<Text>, known: Text?, is_house: fn(Size, Size) -> Bool) -> Text? {
  (start, end, number) = try find_apartment(line, is_house)
  (first, rest) = (after_marker(line, start), line[end..])

  // "Apt 4 NE" and "Apt 4 - 1" go on to the comma. A longer number there is a postcode, and the 2
  // of "Apt 4 2 BR" is a count.
  has_ending = before_ending(line) == end and not rest.is_empty()
  goes_on = is_lone_number(line[end..max(before_ending(line), end)])
    and (rest[0].size <= 3 and is_short_code(rest[0]) and not starts_with_count(rest))
  if has_ending or (goes_on and not is_house(start, end)) {
    whole = tidy_number(line[first..])
    line.truncate(start)
    return whole
  }

  // "Unit 4/12 Maple Street" ends at the slash.
  if number != known and line[end - 1].cut_last('/') is (unit, some(house)) {
    is_before_street =
      (rest.size >= 2 and rest[1..].any(is_street_suffix)) or route_end(rest) is not none
    if is_before_street and is_number(house) and is_house(start, end - 1) {
      shorter = tidy_number(line[first..end - 1] + [Text(unit)])
      line[end - 1] = Text(house)
      line.remove_range(start, end - 1)
      return shorter
    }
  }

  line.remove_range(start, end)
  number
}

// Returns the address's parts between commas, after moving a marked apartment number into
// `address`.
fn lines_without_apartment(text: Str, edit address: Address) -> List<List<Text>> {
  var lines = List<List<Text>>()
  parts = text.split_in(separators).map(part => address_terms(part))
  whole = parts.join([])
  var part_end = 0
  for part in take parts {
    part_end += part.size
    var line = part
    loop {
      // Only words before the marker have been removed, so positions count from the line's end.
      offset = part_end - line.size
      number = take_apartment(edit line, address.apartment, (marker, digits) => {
        next = offset + digits + 1
        has_ending = next == part_end - 1 and is_ending(whole, next)
        not has_ending
          and is_house_number(whole[..offset + marker], whole[next..part_end], whole[next..])
      }) else break

      address.set_apartment(number)
    }

    line.retain(word => not is_number_marker(word))
    if not line.is_empty() { lines.push(line) }
  }

  // The comma in "4, 12 Maple Street" marks an apartment number. One with a point is left to
  // `take_opening`, so that it gives way to the column.
  is_marked_by_comma = lines.size >= 2 and is_lone_number(lines[0]) and is_number(lines[1][0])
  if is_marked_by_comma and not lines[0][0].has('.') {
    address.set_apartment(tidy_number(lines.remove(0)))
  }

  join_house_number(edit lines, 0)
  lines
}

// Tidies a cell that holds only an apartment number, such as "Apt. 4-B". It's none for a blank or
// "N/A".
fn apartment_number(text: Str) -> Text? {
  line = address_terms(text)
  end = before_ending(line)
  number = tidy_number(line[..end].filter(word => not is_marker(word)) + line[end..])
  if number is "" | "na" | "none" { none } else { number }
}

// Beside "Penthouse 1", a column's "1" is that same number, PH1.
fn column_number(text: Str, cell: Str) -> Text? {
  number = try apartment_number(cell)
  if not text.lower_ascii().contains("penthouse") { return number }
  var alone = Address { street: "" }
  _ = lines_without_apartment(text, edit alone)
  if alone.apartment == "ph{number}" { alone.apartment } else { number }
}
