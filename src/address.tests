fn on_maple(apartment: Text?) -> Address { Address { house: "12", street: "maple st", apartment } }

test "spelling, case and punctuation don't matter" {
  written =
    each("12 Maple Street", "12 MAPLE ST.", " 12,  Máple St", "No. 12 Maple Str", "Maple Street 12")
  expect tidy(written) == on_maple(none)
}

test "an apartment number is found wherever it's written" {
  written = each(
    "12 Maple St Apt 4B",
    "12 Maple St, apartment no. 4-b",
    "Flat 4B, 12 Maple Street",
    "Flat 4B 12 Maple Street",
    "12 Maple St #04B",
    "12 Maple St, Unit #4 B",
    "12 Maple St 4B",
    "12 Maple St, 4B",
    "12 Maple St, 4 B",
    "2nd floor, 12 Maple St #4B",
    "12 Maple St Apt4B",
    "4B, 12 Maple St",
    "4B/12 Maple St",
    "Flat 4B, Rose Court, 12 Maple St",
  )
  expect tidy(written) == on_maple("4b")
}

test "an apartment may start with a letter" {
  expect tidy("12 Maple St, Unit C") == on_maple("c")
  expect tidy("12 Maple St, Unit PH") == on_maple("ph")
  expect tidy("12 Maple St, B2") == on_maple("b2")
  expect tidy("12 Maple St, C") == on_maple("c")
  expect tidy("12 Maple St, Unit PH 2") == on_maple("ph2")
  expect tidy("12 Maple St Apt 4 C Riverton").apartment == "4c"
}

test "a street's name isn't taken for a number" {
  expect tidy("7 Flat Rock Road") == Address { house: "7", street: "flat rock rd" }
  expect tidy("350 West 42nd Street") == Address { house: "350", street: "w 42nd st" }
  expect tidy("Fifth Avenue") == tidy("5th Ave") and tidy("5th Ave").house is none
  expect tidy("3 Saint John's Road") == tidy("3 St. Johns Rd")
}

test "the town is apart from the street, with or without a comma" {
  expected = Address { ..on_maple(none), town: ["springfield", "il"] }
  expect tidy(each("12 Maple St, Springfield, IL 62701", "12 Maple St Springfield IL")) == expected
  expect tidy("Kastanienallee 12, 10435 Berlin")
    == Address { house: "12", street: "kastanienallee", town: ["berlin"] }
}

test "towns agree if one is left out, or is part of the other" {
  expect tidy("1 High St, Camden, London").may_share_town(tidy("1 High St, London NW1"))
  expect tidy("1 High St, London").may_share_town(tidy("1 High St"))
  expect not tidy("1 High St, Peoria, IL").may_share_town(tidy("1 High St, Chicago, IL"))
}

test "an address can't have two apartment numbers" {
  expect tidy("Flat 3, 12 Maple St #4") fails TwoApartments { first: "3", second: "4" }
  expect tidy("12 Maple St #4", apartment: "3") fails TwoApartments { first: "3", second: "4" }
  expect tidy("12 Maple St, N7", apartment: "3") == on_maple("3")
}

test "an apartment's cell is tidied without making different numbers equal" {
  expect apartment_number(each("4B", "Apt. 4-b", "#04 B")) == "4b"
  expect apartment_number(each("", " ", "-", "N/A")) is none
  expect apartment_number("1-12") != apartment_number("11-2")
  expect apartment_number("10") == "10" and apartment_number("0") == "0"
}

const scraps = [
  "12", "4/", "B", " ", ",", "#", "-", "Flat ", "No ", "St ", "N ", "Elm ", "é", "0", ".", "N1 2AB",
]

test "any text can be tidied" (picks: List<u8>, noise: Text) {
  _ = tidy(picks.map(pick => scraps[pick % scraps.size]).join("") + noise) catch TwoApartments(_) {}
}

test "a description may name the apartment" {
  prose = each("Apartment 4B is sunny", "Welcome to Apt. #4-B! Sunny", "Sunny (unit no. 4b)")
  expect apartment_described(prose) == "4b"
}

test "a number that describes an apartment doesn't name it" {
  prose = each(
    "Sunny flat 5 minutes from the sea",
    "Apartment, 2 bedrooms",
    "Flat 2br with a view",
    "Apartment 72m2, sunny",
    "Apartment 72.5 m2",
    "Flat 1,200 sq ft",
    "Voted #1",
    "A flat roof",
  )
  expect apartment_described(prose) is none
}

const address_pieces: [Str] = [
  "12 Maple Street", "Broadway", "Rose House", "London", "2nd Floor", "Flat", "Penthouse", "#",
  "4", "B", "B2", "PH", "2.01", "E14", ",",
]

// Every form of British postcode, and some whose second half could be taken for something else.
const postcodes: [Str] = [
  "N1 2AB", "E14 9GE", "W1A 0AX", "NW1 6XE", "SE10 8XJ", "EC1A 1BB", "n12ab", "E1 1ST", "B4  2BR",
]

fn apartment_or_clash(written: Str) -> Text? {
  tidy(written).apartment catch two { "{two.first} and {two.second}" }
}

type Picks = List<u8> where it.size <= 24

test "a postcode never changes which apartment an address names" (picks: Picks, at: u8) {
  parts = picks.map(pick => address_pieces[pick % address_pieces.size])
  (before, after) = (parts[..at % (parts.size + 1)], parts[at % (parts.size + 1)..])
  expected = apartment_or_clash(parts.join(" "))
  for postcode in postcodes {
    expect apartment_or_clash("{before.join(" ")} {postcode} {after.join(" ")}") == expected
    expect apartment_or_clash("{parts.join(" ")}, {postcode}") == expected
    expect apartment_number("{parts.join(" ")} {postcode}") == apartment_number(parts.join(" "))
  }
}

test "a postcode isn't a number, a street or a town" {
  expect tidy(each("12 Maple St, N1 2AB", "12 Maple St N1 2ND", "N12AB, 12 Maple St"))
    == on_maple(none)
  expect tidy("12 Broadway N1 2AB") == tidy("12 Broadway")
  expect tidy("Rose Cottage, Maple Lane, N1 2AB") == tidy("Rose Cottage, Maple Lane")
  expect apartment_described(each("Flat N1 2AB is sunny", "Flat N12AB is sunny")) is none
}

test "a floor or a street after an apartment's number doesn't make it a postcode" {
  expect tidy(each("Flat B2 2nd floor, 12 Maple St", "Apt B2 5th Avenue")).apartment == "b2"
}

test "a postcode will do for an address with no street" {
  expect tidy("Flat 4, N1 2AB") == Address { house: "n12ab", street: "n12ab", apartment: "4" }
  expect tidy("12, N1 2AB") == Address { house: "12", street: "n12ab" }
}

// An apartment number as its owner knows it, such as B12, 2.01 or PH1A.
data Door { letters: Letters, floor: Storey?, number: DoorNumber, ending: Ending }
type Storey = Int where 1 <= it <= 12
type DoorNumber = Int where 1 <= it <= 99

table Letters | text: Str {
  plain       | ""
  b           | "B"
  g           | "G"
  lg          | "LG"
  ph          | "PH"
}

table Ending | text: Str {
  plain      | ""
  a          | "A"
  c          | "C"
}

table Joint | text: Str {
  tight     | ""
  space     | " "
  hyphen    | "-"
  point     | "."
}

fn Door.written(self, joint: Joint) -> Text {
  digits = if @floor is some(floor) { "{floor}.{@number.zero_pad(2)}" } else { "{@number}" }
  [Text(@letters.text), digits, Text(@ending.text)].filter(part => part != "").join(joint.text)
}

fn Door.tidied(self) -> Text { @written(:tight).lower_ascii() }

// Each has a * for the number, and is at 12 Maple Street.
const marked_layouts: [Str] = [
  "Flat *, 12 Maple Street, London",
  "Flat * 12 Maple Street London",
  "Flat *, 12, Maple Street, London",
  "Flat * 12, Maple Street, London",
  "Flat * Rose House, 12 Maple Street, London",
  "Rose House, Flat * 12 Maple Street, London",
  "12 Maple Street, Flat *, London",
  "12 Maple Street Flat * London",
  "12 Maple Street, London, Flat No. *",
  "12 Maple Street Flat *, London N1 2AB",
]

fn in_london(apartment: Text?) -> Address { Address { ..on_maple(apartment), town: ["london"] } }

test "a number counts whole, and is the same wherever it's written" (door: Door, joint: Joint) {
  (written, number) = (door.written(joint), door.tidied())
  for layout in marked_layouts {
    expect tidy(layout.replace("*", written)) == in_london(number)
  }

  expect tidy("12 Maple St #{written}, London") == in_london(number)
  expect tidy("12 Maple St, London", apartment: written) == in_london(number)
  expect apartment_described("Flat {written} is sunny") == number
  expect apartment_described("Welcome to apartment {written}.") == number
}

test "different numbers are never tidied into one" {
  numbers: [Str] = [
    "2.01", "2.1", "2.10", "2-01", "201", "21", "20.1", "G.01", "G.10", "PH-1", "PH-A", "Rear-1",
    "4 B 12",
  ]
  found = numbers.map(number => tidy("12 Maple St Apt {number} London"))
  expect found == numbers.map(number => in_london(apartment_number(number)))
  expect Set.of(found.filter_map(address => address.apartment)).size == numbers.size
}

test "a number with no marker counts whole too" {
  written = each("2.01", "12.01", "G.01", "B 12", "B-12", "PH-1", "12-01")
  expect tidy("12 Maple St, {written}, London") == in_london(apartment_number(written))
}

test "a postal district or a foreign postcode is read as it always was" {
  expect tidy("12 Maple St, E14").apartment == "e14"
  expect tidy("12 Maple St, {each("NW1", "SW1A", "00-950", "CH-8001", "62701")}").apartment is none
}

test "digits after an apartment's letter may be something else" {
  written = each(
    "Flat B 12 Broadway, London",
    "Flat B 12, Broadway",
    "Park Lane House, Flat B 12 Maple Close",
    "12 Maple St Apt B 62701",
    "12 Maple St, Flat B 2 floor",
    "12 Maple St, Flat B 2nd floor",
  )
  expect tidy(written).apartment == "b" and tidy(written).house == "12"
}

test "digits after an apartment's letter are its own when the street is elsewhere" {
  written = each(
    "12 Broadway Apt B 13 New York",
    "12 Maple St, Apt B 13, Bury St Edmunds",
    "Kastanienallee 12, Apt B 13, Berlin",
    "Flat B 13, 12 Broadway",
    "Flat B 13 Rose House, 12 Broadway",
    "Maple Street, Apt B 13, Riverton",
  )
  expect tidy(written).apartment == "b13"
  expect tidy("Flat G 1 A, 12 Broadway, London").apartment == "g1a"
}

test "a point after an abbreviation doesn't start a number" {
  expect tidy("Apt.4, No.12 Maple St.") == on_maple("4")
  expect tidy("350 W.42nd St") == tidy("350 West 42nd Street")
}

test "a description may name an apartment by its letters" {
  expect apartment_described("Flat B is sunny") == "b"
  expect apartment_described("Flat 4BC is sunny") == "4bc"
  expect apartment_described("Flat M2 is sunny") == "m2"
  for written in ["4M", "PH", "PH-A", "12.AB"] {
    expect apartment_described("Flat {written} is sunny") == apartment_number(written)
  }
}

test "a phrase, a price or a measure isn't an apartment's number" {
  prose = each(
    "Flat in N1",
    "Sunny flat for 2",
    "Victorian flat c. 1900",
    "Apartment ca.72",
    "Apartment 250.000",
    "Flat 2.5 miles from the sea",
    "Flat 2-bed with a view",
    "Flat 2nd with a view",
    "Flat 200m in from the sea",
    "Flat B 12, Maple Street",
    "Flat w/ on-site parking",
    "En suite 2.1 x 1.5",
    "En suite WC with a shower",
  )
  expect apartment_described(prose) is none
}

test "every word for an apartment marks its number" (door: Door, joint: Joint) {
  (written, number) = (door.written(joint), door.tidied())
  penthouse = if door.letters is :ph { number } else { "ph{number}" }
  for word in ["Apartment", "Apt.", "Unit", "Suite", "Studio", "Condo", "Appt", "Penthouse"] {
    expected = in_london(if word == "Penthouse" { penthouse } else { number })
    for layout in marked_layouts {
      expect tidy(layout.replace("Flat", word).replace("*", written)) == expected
    }

    expect tidy("12 Maple St, {word} #{written}, London") == expected
    expect tidy("12 Maple St, London", apartment: "{word} {written}") == expected
  }
}

test "a studio or a penthouse with no number marks nothing" {
  word = each("Studio", "Penthouse", "Condo", "Appt")
  expect tidy("{word}{each("", " Flat", " 2nd floor")}, 12 Maple St") == on_maple(none)
  expect tidy("12 Maple St, {word} City 91604").apartment is none
  expect tidy("12 {word} Dr") == Address { house: "12", street: "{word.lower_ascii()} dr" }
  expect apartment_number(word) == word.lower_ascii()
  expect apartment_described("{word} 4 is sunny") is none
}

test "a penthouse's number may be written in many ways" {
  written = each("Penthouse1", "Penthouse-1", "Penthouse 01", "Penthouse PH1", "Apt Penthouse 1")
  expect tidy("{written}, 12 Maple St") == on_maple("ph1") and apartment_number(written) == "ph1"
}

test "a number that opens an address is the apartment's" (door: Door, joint: Joint) {
  (written, number) = (door.written(joint), door.tidied())
  buildings = [
    "Rose House", "Rose Court", "The Maltings", "St Mary's", "Park Lane House", "Mill Lane Court",
    "East Wing",
  ]
  for street in [
    "12 Maple Street", "12, Maple Street", "12 Broadway", "12 Mill Close", "12 Mill Court",
  ] {
    expected = tidy("Flat {written}, {street}, London")
    expect expected.apartment == number and tidy("{written}, {street}, London") == expected
    for building in buildings {
      expect tidy("{written} {building}, {street}, London") == expected
      expect tidy("{written}, {building}, {street}, London") == expected
      expect tidy("2nd Floor, {written} {building}, {street}, London, E14") == expected
      expect tidy("{written} {building}, {street}, London", apartment: "100").apartment == "100"
    }
  }

  expect tidy("{written} Rose House 12 Maple Street London") == in_london(number)
}

test "an opening number needs no comma, and may be a letter" {
  expect tidy("B4 12 Maple Street") == on_maple("b4") and tidy("B, 12 Maple St") == on_maple("b")
  expect tidy("4M Rose House, 12 Maple St") == on_maple("4m")
  expect tidy("4 Rose House, Maple Street 12") == on_maple("4")
  expect tidy("B4, Kastanienallee 12").apartment == "b4"
}

test "a floor or a count of bedrooms that opens an address isn't an apartment" {
  opening = each(
    "2nd Floor",
    "2nd-floor",
    "Second Floor",
    "2 Floor",
    "Floor 2",
    "Level 2",
    "Fl 2",
    "B1 Level",
    "2 Bed Flat",
    "2-bed flat",
    "A lovely home",
    "Rose House",
  )
  expect tidy("{opening}, 12 Maple St") == on_maple(none)
}

test "an opening number is the house's unless another house and street follow" {
  written = each(
    "12 Rose House, Maple Street",
    "12 Rose House, Dublin 4",
    "12 Maple Street, 4 Rose Court",
    "12 Maple Close, 4 Rose Court",
    "12 Broadway, 4 Rose House",
    "12 Broadway, 2000 Sydney",
    "12 Broadway, 2 Floor",
    "12 Maple Close, 3 miles from Ely",
    "12 Broadway, 4 B",
    "12 8 Mile Road",
    "12 W 400 South Street",
  )
  expect tidy(written).house == "12" and tidy(written).apartment != "12"
}

test "a marked number outranks an opening one, unless that's plain digits before a comma" {
  opening = each("2 Rose House", "B4", "2.01", "4 B")
  expect tidy("{opening}, 12 Maple St", apartment: "7") == on_maple("7")
  expect tidy("{opening}, 12 Maple St, Flat 7") == on_maple("7")
  expect tidy("2, 12 Maple St", apartment: "7") fails TwoApartments { first: "7", second: "2" }
}

// Each list has ways of writing one town.
const towns: List<List<Text>> = [
  ["San Jose", "San Jose CA 95112", "San Jose California", "Willow Glen, San Jose"],
  ["San Diego", "San Diego, CA"],
  ["New York", "New York, N.Y.", "West Village, New York"],
  ["New Haven", "Fair Haven, New Haven"],
  ["Newark", "Newark, New Jersey"],
  ["St Albans", "Saint Albans, Herts"],
  ["St. Ives"],
  ["Bury St Edmunds"],
  ["North Shields", "N Shields"],
  ["South Shields"],
  ["Fort Worth"],
  ["Fort Wayne"],
  ["Great Shelford"],
  ["Little Shelford"],
  ["London", "North London", "North West London", "Camden, London", "London UK"],
]

test "two addresses may share a town just when they name the same one" {
  (ours, theirs) = (each(0..towns.size), each(0..towns.size))
  for one in towns[ours] {
    for other in towns[theirs] {
      expect tidy("1 Elm Rd, {one}").may_share_town(tidy("1 Elm Rd, {other}")) == (ours == theirs)
    }
  }
}

test "digits after a slash or a hyphen are the apartment's, unless the street follows" (
  floor: Storey,
  door: DoorNumber,
  ending: Ending,
) {
  for joint in ["-", "/", " - ", " / ", " -", "/ "] {
    (written, number) = ("{floor}{joint}{door}{ending.text}", "{floor}-{door}{ending.text}")
    expected = in_london(number.lower_ascii())
    expect tidy("12 Maple Street, London", apartment: written) == expected
    for layout in marked_layouts {
      // With a space in it, the number needs a comma after it.
      if joint.has(' ') and layout.contains("* ") { continue }
      expect tidy(layout.replace("*", written)) == expected
    }

    if joint != "-" {
      expect tidy("Unit {door}{ending.text}{joint}12 Maple Street, London")
        == tidy("Unit {door}{ending.text}, 12 Maple Street, London")
    }
  }
}

test "a number with a slash stays whole if no street follows at once, or if the column says so" {
  expect tidy("Flat 1/2{each(",", " Rose House,")} Maple Street").apartment == "1-2"
  expect tidy("Mill Close, Flat 1/2 London").apartment == "1-2"
  expect tidy("Flat 1/2 Kastanienallee 12").apartment == "1-2"
  expect tidy("Flat 1/2 Maple Street", apartment: "1/2").apartment == "1-2"
}

test "a floor or a count is no apartment, before the street or after it" (count: Storey) {
  for counted in [" Floor", " fl", " Bed Flat", "-bed flat", " bedrooms", " miles from Ely"] {
    for layout in ["*, 12 Maple St", "12 Maple St, *", "12 Maple St - *, Ely", "12 Maple St (*)"] {
      found = tidy(layout.replace("*", "{count}{counted}"))
      expect found.house == "12" and found.apartment is none
    }
  }

  // These count nothing.
  for after in [", Floor 2", " Level 2", ", FL 33101"] {
    expect tidy("12 Maple St, {count}{after}").apartment == "{count}"
  }
}

test "each word marks a described number, whatever prose comes first" (door: Door) {
  for before in ["", "In good taste. ", "Has a piano. ", "A flat 5 minutes from the sea is "] {
    for word in ["Flat", "Apartment", "Apt", "Apt.", "Unit No.", "Flat Nr.", "Suite", "Ste."] {
      expect apartment_described("{before}{word} {door.written(:tight)}. Sunny") == door.tidied()
    }
  }
}

test "a number isn't changed by a measure after it, or by what's after its comma" {
  written =
    each("Apt 4 2BR", "Apt 4 72m", "4, Miles Platting", "4, Level G", "4 Level G", "4, Beds")
  expect tidy("{each("12 Maple St", "12 Maple St,", "Maple St 12,")} {written}").apartment == "4"
}

test "the house's number makes no difference to the apartment's" (door: Door, joint: Joint) {
  others: [Str] = [
    "Flat * Rose Court, 12 Maple Street",
    "* Rose House, 12 Maple Street",
    "*, 12 Maple Street",
    "* Rose House 12 Maple Street",
  ]
  for house in ["7", "120B", "12-14", "12345"] {
    for kind in ["Street", "Place"] {
      for layout in marked_layouts + others {
        written = layout.replace("12", house).replace("Street", kind)
        found = tidy(written.replace("*", door.written(joint)))
        expect found.house == house.lower_ascii() and found.apartment == door.tidied()
      }
    }
  }
}

test "the column may repeat the number after any word, but can't give another" (
  door: Door,
  joint: Joint,
) {
  (written, other) = (door.written(joint), Door { ..door, number: door.number % 99 + 1 })
  for word in ["Flat", "Unit", "Studio", "Condo", "Penthouse", "PENTHOUSE"] {
    for layout in marked_layouts {
      address = layout.replace("Flat", word).replace("*", written)
      expect tidy(address, apartment: door.written(:tight)) == tidy(address)
      expect tidy(address, apartment: other.written(joint)) fails TwoApartments { .. }
    }
  }
}

test "the column's number is a penthouse's only after that word" {
  expect tidy("Penthouse, 12 Maple St", apartment: "1") == on_maple("1")
  expect tidy("Unit PH-1, 12 Maple St", apartment: "1") fails TwoApartments { .. }
  expect tidy("Flat 1, 12 Maple St", apartment: "Penthouse 1") fails TwoApartments { .. }
}

type Letter = u8 where 'A' <= it <= 'Z'
type Side = front | rear | north | south | east | west
type Wing = letters(Letter, Letter) | side(Side)

fn Wing.text(self) -> Text {
  match self {
    :letters(first, second) => "{Char(first)}{Char(second)}"
    :side(side) => side.name
  }
}

// Each has a * for the number, which ends at a comma or ends the address.
const closed_layouts: [Str] = [
  "Flat *, 12 Maple Street, London",
  "Apt No. *, Rose House, 12 Maple Street, London",
  "12 Maple Street, #*, London",
  "12 Maple Street Studio *; London N1 2AB",
  "12 Maple Street, London, Unit *",
  "12 Maple Street, London, Unit * N1 2AB",
]

fn check_wing(before: Str, tidied: Str, wing: Wing) {
  (written, number) = ("{before} {wing.text()}", "{tidied}{wing.text().lower_ascii()}")
  expect tidy("12 Maple St, London", apartment: written) == in_london(number)
  for layout in closed_layouts {
    address = layout.replace("*", written)
    expect tidy(address) == in_london(number) and tidy(address, written) == in_london(number)
  }
}

test "two letters or a side end a marked number, whatever comes before them" (
  door: Door,
  joint: Joint,
  wing: Wing,
) {
  check_wing(door.written(joint), door.tidied(), wing)
}

test "any two letters do" {
  first = u8(each(Int('A')..=Int('Z')))
  for second in Int('A')..=Int('Z') { check_wing("4", "4", :letters(first, u8(second))) }
}

test "they end a number that has to go on to its comma too" {
  (before, tidied) = each(("4 - 1", "4-1"), ("B", "b"), ("2/1", "2-1"))
  check_wing(before, tidied, each(Wing.letters('N', 'E'), Wing.side(:rear)))
  expect tidy("Unit Loft 2 NE, 12 Maple St") == on_maple("loft2ne")
  expect tidy("Apt B 12 NE, 12 Broadway").apartment == "b12ne"
  expect tidy("Apt 4 N.E., 12 Maple St") == on_maple("4ne")
}

test "in a description they count before a verb, and nowhere else" (door: Door, joint: Joint) {
  for wing in ["NE", "AB", "Front", "Rear", "North", "South", "East", "West"] {
    written = "Apt {door.written(joint)} {wing}"
    for verb in ["is", "has", "offers"] {
      expect apartment_described("{written} {verb} light") == door.tidied() + wing.lower_ascii()
    }

    for rest in ["", " facing", " with a view"] {
      expect apartment_described(written + rest) is none
    }
  }
}

test "a town, a measure or a small word isn't such an ending" {
  expect tidy(
    "12 Maple St Apt 4 {each("NY 10001", "North Shields", "Albany NY", "2 BR")}"
  ).apartment == "4"
  expect tidy("12 Maple St, Apt 4, NY").apartment == "4"
  expect tidy("12 Maple St, Flat Rock MI").apartment is none
  expect apartment_described("Flat 4 at offers over 200,000") == "4"
  expect apartment_described(each("Apartment 2 BR has a view", "Selling flat 4 as is")) is none
  expect apartment_number(each("No", "Apt No")) is none
}
