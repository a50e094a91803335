// Decides whether a row corrects its listing's address, or names another home.
part of listings

// Something that a listing and a later row both state, and differ in. Such a row is about another
// home, and mustn't inherit this one's history.
type Mismatch { kind: Text, ours: Text, theirs: Text }

fn Mismatch.of(kind: Str, ours: Text?, theirs: Text?) -> Mismatch? {
  if ours == theirs { none } else { Mismatch { kind, ours: try ours, theirs: try theirs } }
}

// A street's name may only gain or lose words at its end.
fn Listing.street_mismatch(self, later: Address) -> Mismatch? {
  (ours, theirs) = (@fullest_street[..], later.street_name())
  if address.goes_on_from(theirs, ours) or address.goes_on_from(ours, theirs) { return none }
  Mismatch { kind: "street", ours, theirs }
}

fn Listing.house_mismatch(self, later: Address) -> Mismatch? {
  Mismatch.of("house number", @address.house, later.house)
}

fn number_mismatch(ours: Text?, theirs: Text?) -> Mismatch? {
  Mismatch.of("apartment", ours, theirs)
}

// Compares the numbers that two addresses give, apart from any that can't tell their flats apart.
fn addressed_mismatch(ours: Numbers, theirs: Numbers) -> Mismatch? {
  // A row may repeat the building's number and add the flat's, or leave that to an earlier column.
  opens_with_building =
    theirs.opening is not none and (theirs.opening == ours.opening or ours.is_in_column)
  if opens_with_building and theirs.marked is not none {
    number_mismatch(ours.marked, theirs.marked)
  } else if opens_with_building {
    number_mismatch(ours.after_street, theirs.after_street)
  } else if theirs.after_street == ours.after_street {
    // A bare number that both have, such as E14, says no more than the street does.
    number_mismatch(
      Numbers { ..ours, after_street: none }.of_address(),
      Numbers { ..theirs, after_street: none }.of_address(),
    )
  } else {
    number_mismatch(ours.of_address(), theirs.of_address())
  }
}

fn Listing.apartment_mismatch(self, later: Numbers) -> Mismatch? {
  claim if result is none { keeps_numbers(@numbers, @numbers.updated_by(later)) }

  addressed = addressed_mismatch(@numbers, later)
  if @numbers.marked is not none or later.marked is not none { return addressed }

  // With no marked number to settle it, these would tell two listings apart.
  addressed
    else number_mismatch(@numbers.opening, later.opening)
    else number_mismatch(@numbers.described, later.described)
}

fn Mismatch.refusal(self) -> Unusable {
  Unusable {
    reason: "this reference is for {@kind} {@ours}, and not {@theirs}",
    names_another_home: true,
  }
}

fn Listing.is_in_another_house(self, written: Str) -> Bool {
  tidied = address.tidy(written) catch _ { return false }
  (@street_mismatch(tidied) else @house_mismatch(tidied)) is not none
}

// What a row says anew of where its listing is.
type Correction = described(Numbers) | addressed(written: Text, tidied: Address, numbers: Numbers)

// It's none if the row says nothing new. It fails if the row can't be used.
fn Listing.correction_in(self, row: Row) -> Correction? {
  is_reworded = not row.description.is_empty() and row.description != @description
  newly_described = if is_reworded { address.apartment_described(row.description) } else { none }
  described = newly_described else @numbers.described

  written = if row.address.is_empty() { @written_address } else { row.address }
  if written != @written_address or written.is_empty() or not row.apartment.is_empty() {
    (tidied, numbers) = @read_own_address(written, row.apartment, described)
    return :addressed(written, tidied, numbers)
  }

  if described == @numbers.described { return none }
  numbers = Numbers { described }
  if @apartment_mismatch(numbers) is some(mismatch) { fail mismatch.refusal() }
  :described(numbers)
}

// Reads an address and its column, and fails unless they can be this listing's.
fn Listing.read_own_address(
  self,
  written: Str,
  column: Str,
  described: Text?,
) -> (Address, Numbers) {
  (tidied, stated) = address.read(written, column) catch two {
    fail Unusable {
      reason: "it gives two apartment numbers, {two.first} and {two.second}",
      // They can't both be the listing's.
      names_another_home: @address.apartment is not none or @is_in_another_house(written),
    }
  }

  numbers = Numbers { ..stated, described }
  mismatch = @street_mismatch(tidied) else @apartment_mismatch(numbers) else @house_mismatch(tidied)
  if mismatch is some(found) { fail found.refusal() }
  if tidied.street.is_empty() { fail Unusable { reason: "a listing needs a street address" } }
  (tidied, numbers)
}

fn Listing.is_not_home_of(self, row: Row) -> Bool {
  _ = @correction_in(row) catch unusable { return unusable.names_another_home }
  false
}
