// Decides whether a row corrects its listing's address, or names another home.
part of listings

fn another_home(kind: Str, ours: Str, theirs: Str) -> Unusable {
  Unusable {
    reason: "this reference is for {kind} {ours}, and not {theirs}",
    names_another_home: true,
  }
}

// A row with another number is about another home, and mustn't inherit this one's history.
fn keep_number(kind: Str, earlier: Text?, later: Text?) -> Text? {
  if earlier is some(before) and later is some(now) and before != now {
    fail another_home(kind, before, now)
  }

  later else earlier
}

// Words that a row leaves out are kept, or "Maple St" could become "Maple Rd" by way of "Maple".
fn keep_street(earlier: Str, later: Address) -> Text {
  name = later.street_name()
  if address.goes_on_from(name, earlier) { return name }
  if not address.goes_on_from(earlier, name) { fail another_home("street", earlier, name) }

  // "Maple Grove, Ely" shows that "Maple Grove Ely" ended with its town.
  if address.goes_on_from("{name} {later.town.join(" ")}", earlier) { name } else { earlier }
}

fn keep_apartment(earlier: Numbers, later: Numbers) -> Numbers {
  // A row may repeat the building's number and add the flat's, or leave that to an earlier column.
  is_building_number =
    later.opening is not none and (later.opening == earlier.opening or earlier.is_in_column)
  if is_building_number {
    _ = keep_number("apartment", earlier.marked, later.marked)
    if later.marked is none {
      _ = keep_number("apartment", earlier.after_street, later.after_street)
    }
  } else if later.after_street == earlier.after_street {
    // A bare number that both rows have, such as E14, tells them apart no more than the street
    // does.
    (ours, theirs) =
      (Numbers { ..earlier, after_street: none }, Numbers { ..later, after_street: none })
    _ = keep_number("apartment", ours.of_address(), theirs.of_address())
  } else {
    _ = keep_number("apartment", earlier.of_address(), later.of_address())
  }

  // With no marked number to settle it, these would tell two listings apart.
  if earlier.marked is none and later.marked is none {
    _ = keep_number("apartment", earlier.opening, later.opening)
    _ = keep_number("apartment", earlier.described, later.described)
  }

  earlier.updated_by(later)
}

fn Listing.is_in_another_house(self, written: Str) -> Bool {
  tidied = address.tidy(written) catch _ { return false }
  _ = keep_street(@fullest_street, tidied) catch _ { return true }
  both_stated_and_differ(@address.house, tidied.house)
}

// Changes nothing if it fails.
fn Listing.update_address(edit self, row: Row) {
  var described = copy @numbers.described
  if not row.description.is_empty() and row.description != @description {
    described = address.apartment_described(row.description) else described
  }

  written = if row.address.is_empty() { @written_address } else { row.address }
  if written == @written_address and row.apartment.is_empty() and not written.is_empty() {
    if described != @numbers.described {
      @numbers = keep_apartment(@numbers, Numbers { described })
      @address.apartment = @numbers.surest()
    }

    return
  }

  (tidied, stated) = address.read(written, row.apartment) catch two {
    fail Unusable {
      reason: "it gives two apartment numbers, {two.first} and {two.second}",
      // They can't both be the listing's.
      names_another_home: @address.apartment is not none or @is_in_another_house(written),
    }
  }

  fullest_street = keep_street(@fullest_street, tidied)
  numbers = keep_apartment(@numbers, Numbers { ..stated, described })
  house = keep_number("house number", @address.house, tidied.house)
  if tidied.street.is_empty() { fail Unusable { reason: "a listing needs a street address" } }
  is_shortened = tidied.town.all(word => @address.town.has(word))
  town = if is_shortened { @address.town } else { tidied.town }
  if not @address.may_share_town(tidied) {
    @earlier_addresses.clear()
  } else if not @written_address.is_empty() {
    @earlier_addresses.push_unique(@written_address)
  }

  @address = Address { ..tidied, house, town, apartment: numbers.surest() }
  @fullest_street = fullest_street
  @district = address.district_in(written) else @district
  @numbers = numbers
  @written_address = written
}

fn Listing.is_not_home_of(self, row: Row) -> Bool {
  var trial = copy self
  trial.update_address(row) catch unusable { return unusable.names_another_home }
  false
}
