// Which part of an address is taken for its street and its house number.
import ./address
import ./samples { acme, birch, listed, news_of, one_home, two_homes }

test "another number in the address doesn't join two streets or houses" {
  (first, second) = each(
    ("Mill Lane, Dublin 4", "Baggot Street, Dublin 4"),
    ("Mill Lane, Sydney NSW 2000", "George Street, Sydney NSW 2000"),
    ("Bahnhofstrasse 12, 9000 St. Gallen", "Marktgasse 7, 9000 St. Gallen"),
    ("2 bed flat, Mill Lane, Ely", "2 bed flat, Mill Road, Ely"),
    ("Apt 4, Floor 2, 12 Broadway, Ely", "Apt 4, Floor 2, 40 Broadway, Ely"),
    ("Flat 4, Block 2, 12 Maple Grove, Ely", "Flat 4, Block 2, 40 Maple Grove, Ely"),
    ("100 Highway 12, Apt 4, Ely", "100 Highway 14, Apt 4, Ely"),
    ("100 County Road 12, Apt 4, Ely", "100 County Road 14, Apt 4, Ely"),
    ("100 W Avenue J, Apt 4, Ely", "100 W Avenue K, Apt 4, Ely"),
  )
  expect news_of([acme(first), birch(second)]) == two_homes
}

test "nor does it keep a relisting from its home" {
  (first, second) = each(
    ("Mill Lane, Dublin 4", "Mill Ln, Dublin"),
    ("2 bed flat, Mill Lane, Ely", "Mill Lane, Ely"),
    ("Apt 4, Floor 2, 12 Broadway, Ely", "12 Broadway, Apt 4, Ely"),
    ("100 Highway 12, Apt 4, Ely", "Apt 4, 100 Hwy 12, Ely"),
    ("12 Maple Road 4B, Ely", "Flat 4B, 12 Maple Rd, Ely"),
    ("Rose Court, Kastanienallee 12, Berlin", "Kastanienallee 12, Berlin"),
  )
  expect news_of([acme(first), birch(second)]) == one_home
}

test "a later row may add a floor" {
  rows = [acme("12 Maple Grove, Ely"), listed("10", "A1", "250000", "Floor 2, 12 Maple Grove, Ely")]
  expect news_of(rows) == ["Price cut, 250,000 -50,000, 38 days, 1 ad"]
}

test "a number before the street still tells homes apart" {
  layout = each(
    "Plot *, Mill Lane, Ely",
    "* Rose House, Mill Lane, Dublin 4",
    "B*, Mill Lane, Dublin 4",
    "B*, Highway 12, Ely",
  )
  expect news_of([acme(layout.replace("*", "2")), birch(layout.replace("*", "3"))]) == two_homes
}

// Each is a way to write a street, with a * for any house number.
table Street | written: Str       | name: Str {
  lane       | "* Mill Lane"      | "mill ln"
  close      | "* Maple Close"    | "maple close"
  grove      | "* Maple Grove"    | "maple grove"
  broadway   | "* Broadway"       | "broadway"
  riverside  | "* Riverside"      | "riverside"
  saint      | "* St John's Road" | "st johns rd"
  blocks     | "* Block Lane"     | "block ln"
  levels     | "* Level Crossing" | "level crossing"
  ordinal    | "* West 42nd St"   | "w 42nd st"
  highway    | "* Highway 12"     | "hwy 12"
  state      | "* US Highway 9 W" | "us hwy 9 w"
  route      | "* Route 66"       | "route 66"
  county     | "* County Road 12" | "county rd 12"
  long_route | "* County Rd 1200" | "county rd 1200"
  lettered   | "* Avenue J"       | "ave j"
  west       | "* W Avenue J"     | "w ave j"
  french     | "* Rue Haute"      | "rue haute"
  german     | "Bahnhofstraße *"  | "bahnhofstrasse"
}

const asides: [Str] = [
  "Floor 2",
  "2nd Floor",
  "2 Floor",
  "Level 3",
  "Ground Floor",
  "Block 2",
  "Block B",
  "Building 7",
  "2 bed flat",
  "3-bed house",
  "2 bedrooms",
  "2br flat",
  "Two bedroom apartment",
  "2 bed end terrace",
  "Block 2 Floor 3",
]

// Each has a * for the street, and a + for the floor, block or count.
const layouts: [Str] = ["*", "+, *", "+ - *", "*, +", "* (+)"]

const towns: [Str] = [
  "Ely",
  "Dublin 4",
  "Dublin 6W",
  "Sydney NSW 2000",
  "Sydney, NSW, 2000",
  "Sydney 2000, Australia",
  "St Kilda VIC 3182",
  "8001 Zurich",
  "9000 St. Gallen",
  "93200 Saint-Denis",
]

fn check_street(street: Street, house: Str, aside: Str, layout: Str, town: Str) {
  // With no comma after it, "flat" would mark what follows as the apartment.
  if layout == "+ - *" and (aside.ends_with("flat") or aside.ends_with("apartment")) { return }
  line = layout.replace("*", street.written.replace("*", house)).replace("+", aside)
  found = address.tidy("Flat 4, {line}, {town}")
  expect (found.house else "", found.street, found.apartment) == (house, street.name, "4")
}

test "the street and the house are read the same beside any floor, block or count" {
  (street, house) = (each(Street.all), each("", "40", "1200"))
  for aside in asides {
    for layout in layouts { check_street(street, house, aside, layout, "Ely") }
  }
}

test "and before any town with its postal number" {
  (street, house, town) = (each(Street.all), each("", "40"), each(towns))
  for layout in layouts { check_street(street, house, "Floor 2", layout, town) }
}

test "no number in a street's name or a town's is taken for an apartment" {
  (street, town) = (each(Street.all), each(towns))
  expect address.tidy("{street.written.replace("*", "")}, {town}").apartment is none
  expect address.tidy("Bahnhofstrasse 12, {town}").apartment is none
  expect address.tidy("{street.written.replace("*", "40")}, Ely").apartment is none
}

test "praise beside a count or a floor isn't the street" {
  praise = each(
    "Spacious 2 bed flat",
    "2 bed garden flat",
    "2 bed 2 bath flat",
    "2 double bedroom house",
    "Lovely top floor flat",
    "Lower Ground Floor",
  )
  street = each("Mill Lane", "Maple Grove", "12 Broadway", "Kastanienallee 12")
  expect address.tidy("{praise}, {street}, Ely") == address.tidy("{street}, Ely")
}

test "a block or a count after the street doesn't hide the town" {
  start = "Mill Lane, {each("Block 2", "Level 2", "2 bed flat")}"
  expect news_of([acme("{start}, Ely"), birch("{start}, Leeds")]) == two_homes
}

test "a number that may be a house's or an apartment's is kept" {
  (written, apartment, house, street) = each(
    ("4 Rose House, 1200 Riverside, Ely", "4", "1200", "riverside"),
    ("4 The Grove, 1200 Maple St", "4", "1200", "maple st"),
    ("Block 2, 4 Rose House, 12 Broadway", "4", "12", "broadway"),
    ("Block 2, 12, Maple Grove, Ely", "", "12", "maple grove"),
    ("Mill Lane, Plot 2, Ely", "", "2", "mill ln"),
    ("1010 Wien, Marktgasse 7", "", "7", "marktgasse"),
    ("12 Rue Haute, 78180 Mont-Saint-Aignan", "", "12", "rue haute"),
    ("100 Highway 12, 4B, Ely", "4b", "100", "hwy 12"),
    ("Unit 4/100 Highway 12, Ely", "4", "100", "hwy 12"),
    ("12 North Avenue 4", "4", "12", "n ave"),
    ("12 Maple Avenue J", "j", "12", "maple ave"),
  )
  found = address.tidy(written)
  expect (found.apartment else "", found.house else "", found.street) == (apartment, house, street)
}
