// Tidies an address, so that the ways in which agents write the same one compare equal.
import text_search
import unicode
import ./apartment { Numbers, both_stated_and_differ }

part address/vocabulary, address/terms, address/numbers, address/asides
part address/marked, address/opening, address/streets, address/described, address/places

pub data Address {
  house: Text? = none,
  street: Text,
  apartment: Text? = none,
  // The words after the street, apart from postcodes.
  town: List<Text> = [],
}

// One address was given two different apartment numbers.
pub data TwoApartments { first: Text, second: Text }

fn Address.set_apartment(edit self, take number: Text) {
  if @apartment is some(first) and first != number { fail TwoApartments { first, second: number } }
  @apartment = number
}

// `cell` is a number that was given apart from the address, and may be blank.
pub fn read(text: Str, cell: Str) -> (Address, Numbers) {
  in_column = column_number(text, cell)
  var address = Address { street: "", apartment: in_column }
  var lines = lines_without_apartment(text, edit address)
  opening = take_opening(edit lines)
  for edit line in lines { line = line.map(word => Text(short_form(word))) }
  bare = address.read_street(lines)

  // In "Flat 4, N1 2AB" the postcode stands for the building.
  if address.street.is_empty() and postcode_in(text) is some(postcode) {
    address.house = address.house else postcode
    address.street = postcode
  }

  // A bare number may be a postal district, so it never contradicts a marked one. One such as "E14"
  // is kept beside it, so that a later row can be seen to repeat it.
  marked = address.apartment
  is_district = bare is some(number) and shape(number) is "a9" | "a99" | "a9a"
  numbers = Numbers {
    marked,
    is_in_column: in_column is not none,
    opening,
    after_street: if marked is none or is_district { bare } else { none },
  }

  address.apartment = numbers.surest()
  (address, numbers)
}

pub fn tidy(text: Str, apartment: Str = "") -> Address { read(text, apartment).0 }
