// Different apartment numbers are never one home, and one number is, however each is written.
import ./rows { Skipped }
import ./samples {
  acme, birch, board_of, brick, lines_of, listed, maple, market_of, news_of, one_home,
  references_on, row, two_homes,
}

fn news_at(first: Str, second: Str) -> List<Text> { news_of([acme(first), birch(second)]) }

// A description that starts with a name such as "Flat 4".
fn naming(name: Str) -> Text { "{name} is the {brick}" }

// Each is an address, and the name that its description gives.
fn news_described(first: (Str, Str), second: (Str, Str)) -> List<Text> {
  news_of([
    acme(first.0, description: naming(first.1)),
    birch(second.0, description: naming(second.1)),
  ])
}

fn cole(address: Str, description: Str = brick) -> Text {
  listed("28", "C1", "300000", address, description: description)
}

test "a postcode doesn't hide the numbers that descriptions give" {
  address = "12 Maple Street, N1 2AB"
  expect news_described((address, "Flat 4"), (address, "Flat 5")) == two_homes
}

test "numbers that differ only after a point, a space or a hyphen are two homes" {
  (first, second) = each(
    ("12 Maple Street, Apt 2.01, London", "12 Maple Street, Apt 2.02, London"),
    ("12 Maple Street, Apt B 12, Riverton", "12 Maple Street, Apt B 13, Riverton"),
    ("12 Maple Street Apt PH-1 Riverton", "12 Maple Street Apt PH-2 Riverton"),
    ("Flat 2.01, 12 Maple Street, London", "Flat 2.02, 12 Maple Street, London"),
    ("Flat G.01, 12 Maple Street, London", "Flat G.02, 12 Maple Street, London"),
  )
  expect news_at(first, second) == two_homes
}

test "a description's number counts whole" {
  address = "12 Maple Street, London"
  expect news_described((address, "Flat 2.01"), (address, "Flat 2.02")) == two_homes
}

test "one number, however it's written, is one home" {
  in_column = birch("12 Maple St, London", "2.01")
  expect news_of([acme("Flat 2.01, 12 Maple Street, London"), in_column]) == one_home
  expect news_at("12 Maple Street, Apt B 12, Riverton", "12 Maple St #B12, Riverton") == one_home
}

test "a house number isn't part of the apartment's" {
  expect news_at("Flat B 12 Maple Street, London", "12 Maple Street, Flat B, London") == one_home
}

test "a penthouse, a studio or a condo has a number too" {
  word = each("Penthouse", "Studio", "Condo", "Appt")
  layout = each("*, 12 Maple Street, London", "12 Maple Street, *, London")
  expect news_at(layout.replace("*", "{word} 1"), layout.replace("*", "{word} 2")) == two_homes
}

test "Penthouse 1 is PH1, and not Flat 1" {
  penthouse = "Penthouse 1, 12 Maple Street, London"
  expect news_at(penthouse, "Flat 1, 12 Maple Street, London") == two_homes
  expect news_at(penthouse, "12 Maple St, Unit PH-1, London") == one_home
}

test "a postal district doesn't hide that two descriptions give different numbers" {
  address = "12 Maple Street, E14"
  expect news_described((address, "Flat 4"), (address, "Flat 5")) == two_homes
  expect news_described((address, "Flat 4"), (address, "Flat 4")) == one_home
  rows = [acme(address, description: naming("Flat 4")), birch(address)]
  expect news_of(rows) == one_home
  expect references_on(board_of(rows + [cole(address, naming("Flat 5"))])) == ["A1 B1", "C1"]
}

type Place = nowhere | column | opening | before_street | after_street | unmarked | description

table Suffix | text: Str {
  nothing    | ""
  town       | ", London"
  postcode   | ", N1 2AB"
  district   | ", E14"
}

fn row_for(date: Str, reference: Str, flat: Int, place: Place, suffix: Suffix) -> Text {
  street = "12 Maple Street"
  start = match place {
    :nowhere | :column | :description => Text(street)
    :opening => "{flat} Rose House, {street}"
    :before_street => "Flat {flat}, {street}"
    :after_street => "{street}, Apt {flat}"
    :unmarked => "{street}, {flat}"
  }

  column = if place is :column { "{flat}" } else { "" }
  description = if place is :description { naming("Flat {flat}") } else { brick }
  listed(date, reference, "300", "{start}{suffix.text}", column, description: description)
}

test "different numbers never share a home, wherever each is written" {
  flats = each([1, 2, 3], [1, 1, 2], [1, 2, 1], [2, 1, 1])
  (places, suffix) = ([each(Place.all), each(Place.all), each(Place.all)], each(Suffix.all))
  references = ["A1", "B1", "C1"]
  rows = List.filled_by(3, at => row_for("{at + 1}", references[at], flats[at], places[at], suffix))
  for home in references_on(board_of(rows)) {
    numbered = [0, 1, 2].filter(at => home.contains(references[at]) and places[at] != :nowhere)
    expect Set.of(numbered.map(at => flats[at])).size <= 1
  }
}

test "different numbers that open addresses are two homes" {
  (first, second) = each(("4 Rose House", "5 Rose House"), ("B4", "B5"))
  expect news_at("{first}, 12 Maple Street, London", "{second}, 12 Maple Street, London")
    == two_homes
}

test "a listing with no number doesn't join two in one building" {
  street = "12 Maple Street, London"
  rows = [acme("4 Rose House, {street}"), birch("5 Rose House, {street}"), cole(street)]
  expect news_of(rows) == [two_homes[0], "Arrived, 300,000, 38 days, 2 ads"]
}

test "a number before a building's name is the flat's" {
  expect news_at("4 Rose House, 12 Maple Street, London", "Flat 4, 12 Maple St, London") == one_home
}

test "a floor isn't an apartment, and a marked number outranks an opening one" {
  other = each(
    acme("2nd Floor, 12 Maple Street, London"),
    acme("2 Rose House, 12 Maple Street, London", "4"),
    acme("Flat 4, 2 Rose House, 12 Maple Street, London"),
    acme("2 Rose House, 12 Maple Street, London", description: naming("Flat 4")),
  )
  expect news_of([other, birch("Flat 4, 12 Maple Street, London")]) == one_home
}

test "a number that's outranked by an unmarked one still keeps flats apart" {
  (fourth, fifth) = ("4 Rose House, 12 Maple Street", "5 Rose House, 12 Maple Street")
  expect news_described((fourth, "Flat 4"), (fifth, "Flat 4")) == two_homes
  expect news_described((fourth, "Flat 1"), (fourth, "Flat 2")) == two_homes
  expect news_at("{fourth}, 1", "{fourth}, 2") == two_homes
}

test "a number that comes in a later row, or is left out of one, still keeps flats apart" {
  (suffix, neighbor) = (each(Suffix.all), each(Place.all[1..]))
  (first, second) = (each(Place.all), each(Place.all))
  found = board_of([
    row_for("1", "A1", 1, first, suffix),
    row_for("1", "B1", 2, neighbor, suffix),
    row_for("1", "A1", 1, second, suffix),
  ])

  // A bare E14 is taken for the apartment, so a reference can't go between that and a bare number.
  is_skipped = suffix == :district
    and [first, second].has(:unmarked)
    and [first, second].any(place => place is :nowhere | :description)
  expect found.market.skipped.filter_map(it => it.line) == if is_skipped { [4] } else { [] }

  has_number = first != :nowhere or (second != :nowhere and not is_skipped)
  if has_number { expect found.homes.value.size == 2 }
}

test "a marked number isn't cut short at a hyphen or a slash with spaces" {
  joint = each(" - ", " / ")
  layout = each("12 Maple Street, Apt *, London", "Flat *, 12 Maple Street, London")
  expect news_at(layout.replace("*", "4{joint}1"), layout.replace("*", "4{joint}2")) == two_homes
}

test "a marked number ends at a slash before the house number" {
  expect news_at("Unit 4/12 Maple Street", each("4/12 Maple St", "Unit 4, 12 Maple St")) == one_home
}

test "a count of bedrooms after the street doesn't name an apartment" {
  expect news_at("Flat 4, 12 Maple Street", "12 Maple Street, 2 bed flat") == one_home
}

test "a described number isn't missed after Ste. or after a distance" {
  name = each("Ste. *", "This flat 5 minutes from the sea is Flat * in a block that")
  (first, second) = (name.replace("*", "1"), name.replace("*", "2"))
  expect news_described(("12 Maple Street", first), ("12 Maple Street", second)) == two_homes
}

test "a long house number doesn't cut an apartment's short" {
  street = each("12345 Maple Place", "12-14 Mill Close")
  expect news_at("{street} Apt B 12 Riverton", "{street} Apt B 13 Riverton") == two_homes
  expect news_at("{street}, Apt B 12, Riverton", "{street} #B12, Riverton") == one_home
}

test "Penthouse 1 may have 1 in the column, but no other number" {
  penthouse = "Penthouse 1, 12 Maple St, Ely"
  relisted = row("20", "B1", "280000", "12 Maple St, Unit PH-1, Ely")
  rows = [row("1", "A1", "300000", penthouse, "1"), relisted, row("21", "A1", "", apartment: "1")]
  expect market_of(rows).skipped == []
  expect lines_of(rows).map(line => Text(line.cut(':').1 else ""))
    == [" Price cut, 280,000 -20,000, 38 days, 2 ads"]
  expect market_of([row("1", "A1", "300000", penthouse, "2"), relisted]).skipped
    == [Skipped { line: 2, reason: "it gives two apartment numbers, 2 and ph1" }]
}

test "numbers that differ only after a space are two homes" {
  (first, second) =
    each(("4 NE", "4 SW"), ("4 AB", "4 CD"), ("4 North", "4 South"), ("2 Front", "2 Rear"))
  expect news_of([acme("Apt {first}, {maple}"), birch("Apt {second}, {maple}")]) == two_homes
  expect news_of([acme("12 Maple St, Apt {first}"), birch("12 Maple St, Apt {second}")])
    == two_homes
  sunny = "is sunny with oak floors"
  expect news_of([
    acme(description: "Apt {first} {sunny}"),
    birch(description: "Apt {second} {sunny}"),
  ]) == two_homes
}

test "one number is one home, with or without its space or its column" {
  expect news_of([acme("Apt 4NE, {maple}"), birch("Apt 4 NE, {maple}", each("", "4 NE"))])
    == one_home
  expect news_of([acme("Apt 2 Rear, {maple}"), birch(maple, "2 Rear")]) == one_home
}

test "a building's name isn't part of the number" {
  expect news_of([acme("Apt 4 North Court, {maple}"), birch("Flat 4, {maple}")]) == one_home
}
