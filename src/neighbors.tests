// From the file's rows to the homes that are shown, for listings in one block.
import ./amounts { Money }
import ./feed { Feed }
import ./history { Kind }
import ./homes { Home }
import ./listings
import ./rows
import ./samples { header, today }

const sunny = "Sunny with oak floors and a balcony"

data Advert {
  address: Text,
  apartment: Text = "",
  price: Money? = none,
  area: Text = "72",
  bedrooms: Text = "2",
  description: Text = sunny,
}

// A line of the shortlist.
data Line { news: Kind, price: Money, change: Money = 0, days: Int, ads: Int = 1 }

const one_home: List<Line> = [
  Line { news: :cut, price: 280_000, change: -20_000, days: 38, ads: 2 },
]

const two_homes: List<Line> = [
  Line { news: :arrived, price: 280_000, days: 19 },
  Line { news: :arrived, price: 300_000, days: 38 },
]

// Acme, Birch and Cole list these in turn. No row may be skipped.
fn homes_for(adverts: [Advert]) -> List<Home> {
  starts = ["2026-12-01,Acme,A1", "2026-12-20,Birch,B1", "2026-12-28,Cole,C1"]
  prices: [Money] = [300_000, 280_000, 300_000]
  var file = "{header}\n"
  for at, advert in adverts {
    file.add("{starts[at]},,{advert.price else prices[at]},\"{advert.address}\",")
    file.add("\"{advert.apartment}\",{advert.area},{advert.bedrooms},\"{advert.description}\"\n")
  }

  market = listings.follow(Feed.of_log(rows.read(file)), today)
  expect market.skipped == []
  homes.of(market.listings, [], today)
}

fn shown(adverts: [Advert]) -> List<Line> {
  homes_for(adverts).map(home => Line {
    news: home.news().kind,
    price: home.price(),
    change: home.change_since_arrival(),
    days: home.days_on_market,
    ads: home.listings.size,
  })
}

fn shown_at(first: Str, second: Str) -> List<Line> {
  shown([Advert { address: first }, Advert { address: second }])
}

fn described(address: Str, name: Str) -> Advert {
  Advert { address, description: "{name} is sunny with oak floors and a balcony" }
}

test "a postcode doesn't keep a relisting from its flat" {
  expect shown_at("Flat 4, 12 Maple Street, N1 2AB", "12 Maple Street, N1 2AB") == one_home
}

test "a postcode doesn't join homes that have nothing else in common" {
  address = "12 Maple Street, N1 2AB"
  studio = Advert { address, area: "", bedrooms: "", description: "Basement studio needing work" }
  maisonette = Advert {
    address,
    price: 880_000,
    area: "120",
    bedrooms: "3",
    description: "Top floor maisonette with roof terrace",
  }

  expect shown([studio, maisonette]) == [
    Line { news: :arrived, price: 880_000, days: 19 },
    Line { news: :arrived, price: 300_000, days: 38 },
  ]
}

test "a postcode doesn't hide the numbers that descriptions give" {
  address = "12 Maple Street, N1 2AB"
  expect shown([described(address, "Flat 4"), described(address, "Flat 5")]) == two_homes
}

test "numbers that differ only after a point, a space or a hyphen are two homes" {
  (first, second) = each(
    ("12 Maple Street, Apt 2.01, London", "12 Maple Street, Apt 2.02, London"),
    ("12 Maple Street, Apt B 12, Riverton", "12 Maple Street, Apt B 13, Riverton"),
    ("12 Maple Street Apt PH-1 Riverton", "12 Maple Street Apt PH-2 Riverton"),
    ("Flat 2.01, 12 Maple Street, London", "Flat 2.02, 12 Maple Street, London"),
    ("Flat G.01, 12 Maple Street, London", "Flat G.02, 12 Maple Street, London"),
  )
  expect shown_at(first, second) == two_homes
}

test "a description's number counts whole" {
  address = "12 Maple Street, London"
  expect shown([described(address, "Flat 2.01"), described(address, "Flat 2.02")]) == two_homes
}

test "one number, however it's written, is one home" {
  in_column = Advert { address: "12 Maple St, London", apartment: "2.01" }
  expect shown([Advert { address: "Flat 2.01, 12 Maple Street, London" }, in_column]) == one_home
  expect shown_at("12 Maple Street, Apt B 12, Riverton", "12 Maple St #B12, Riverton") == one_home
}

test "a house number isn't part of the apartment's" {
  expect shown_at("Flat B 12 Maple Street, London", "12 Maple Street, Flat B, London") == one_home
}

test "a penthouse, a studio or a condo has a number too" {
  word = each("Penthouse", "Studio", "Condo", "Appt")
  layout = each("*, 12 Maple Street, London", "12 Maple Street, *, London")
  expect shown_at(layout.replace("*", "{word} 1"), layout.replace("*", "{word} 2")) == two_homes
}

test "Penthouse 1 is PH1, and not Flat 1" {
  penthouse = "Penthouse 1, 12 Maple Street, London"
  expect shown_at(penthouse, "Flat 1, 12 Maple Street, London") == two_homes
  expect shown_at(penthouse, "12 Maple St, Unit PH-1, London") == one_home
}

test "a postal district doesn't hide that two descriptions give different numbers" {
  address = "12 Maple Street, E14"
  (fourth, fifth) = (described(address, "Flat 4"), described(address, "Flat 5"))
  expect shown([fourth, fifth]) == two_homes
  expect shown([fourth, fourth]) == one_home and shown([fourth, Advert { address }]) == one_home
  expect shown([fourth, Advert { address }, fifth]).map(line => line.ads) == [1, 2]
}

type Place = nowhere | column | opening | before_street | after_street | unmarked | description

table Suffix | text: Str {
  nothing    | ""
  town       | ", London"
  postcode   | ", N1 2AB"
  district   | ", E14"
}

fn advert_for(flat: Int, place: Place, suffix: Suffix) -> Advert {
  (street, end) = ("12 Maple Street", suffix.text)
  match place {
    :nowhere => Advert { address: "{street}{end}" }
    :column => Advert { address: "{street}{end}", apartment: "{flat}" }
    :opening => Advert { address: "{flat} Rose House, {street}{end}" }
    :before_street => Advert { address: "Flat {flat}, {street}{end}" }
    :after_street => Advert { address: "{street}, Apt {flat}{end}" }
    :unmarked => Advert { address: "{street}, {flat}{end}" }
    :description => described("{street}{end}", "Flat {flat}")
  }
}

test "different numbers never share a home, wherever each is written" {
  flats = each([1, 2, 3], [1, 1, 2], [1, 2, 1], [2, 1, 1])
  (places, suffix) = ([each(Place.all), each(Place.all), each(Place.all)], each(Suffix.all))
  for home in homes_for(List.filled_by(3, at => advert_for(flats[at], places[at], suffix))) {
    members = home.listings.map(listing => Int(listing.name[0] - 'A'))
    expect Set.of(members.filter(at => places[at] != :nowhere).map(at => flats[at])).size <= 1
  }
}

test "different numbers that open addresses are two homes" {
  (first, second) = each(("4 Rose House", "5 Rose House"), ("B4", "B5"))
  expect shown_at("{first}, 12 Maple Street, London", "{second}, 12 Maple Street, London")
    == two_homes
}

test "a listing with no number doesn't join two in one building" {
  adverts = ["4 Rose House, ", "5 Rose House, ", ""].map(opening => Advert {
    address: "{opening}12 Maple Street, London",
  })

  expect shown(adverts) == [two_homes[0], Line { ..two_homes[1], ads: 2 }]
}

test "a number before a building's name is the flat's" {
  expect shown_at("4 Rose House, 12 Maple Street, London", "Flat 4, 12 Maple St, London")
    == one_home
}

test "a floor isn't an apartment, and a marked number outranks an opening one" {
  flat = Advert { address: "Flat 4, 12 Maple Street, London" }
  other = each(
    Advert { address: "2nd Floor, 12 Maple Street, London" },
    Advert { address: "2 Rose House, 12 Maple Street, London", apartment: "4" },
    Advert { address: "Flat 4, 2 Rose House, 12 Maple Street, London" },
    described("2 Rose House, 12 Maple Street, London", "Flat 4"),
  )
  expect shown([other, flat]) == one_home
}

test "a number that's outranked by an unmarked one still keeps flats apart" {
  (fourth, fifth) = ("4 Rose House, 12 Maple Street", "5 Rose House, 12 Maple Street")
  expect shown([described(fourth, "Flat 4"), described(fifth, "Flat 4")]) == two_homes
  expect shown([described(fourth, "Flat 1"), described(fourth, "Flat 2")]) == two_homes
  expect shown_at("{fourth}, 1", "{fourth}, 2") == two_homes
}

test "a number that comes in a later row, or is left out of one, still keeps flats apart" {
  (suffix, neighbor) = (each(Suffix.all), each(Place.all[1..]))
  (first, second) = (each(Place.all), each(Place.all))
  var file = "date,agent,reference,price,area,address,apartment,description\n"
  for (agent, flat, place) in [("Acme", 1, first), ("Birch", 2, neighbor), ("Acme", 1, second)] {
    advert = advert_for(flat, place, suffix)
    file.add("2026-12-01,{agent},1,300,72,\"{advert.address}\",")
    file.add("{advert.apartment},{advert.description}\n")
  }

  market = listings.follow(Feed.of_log(rows.read(file)), today)

  // A bare E14 is taken for the apartment, so a reference can't go between that and a bare number.
  is_skipped = suffix == :district
    and [first, second].has(:unmarked)
    and [first, second].any(place => place is :nowhere | :description)
  expect market.skipped.filter_map(row => row.line) == if is_skipped { [4] } else { [] }

  has_number = first != :nowhere or (second != :nowhere and not is_skipped)
  if has_number { expect homes.of(market.listings, [], today).size == 2 }
}

test "one address in two towns is two homes, though their names share a word" {
  (first, second) = each(("San Jose", "San Diego"), ("North Shields", "South Shields"))
  expect shown_at("Flat 4, 12 Main St, {first}", "Flat 4, 12 Main St, {second}") == two_homes
}

test "a marked number isn't cut short at a hyphen or a slash with spaces" {
  joint = each(" - ", " / ")
  layout = each("12 Maple Street, Apt *, London", "Flat *, 12 Maple Street, London")
  expect shown_at(layout.replace("*", "4{joint}1"), layout.replace("*", "4{joint}2")) == two_homes
}

test "a marked number ends at a slash before the house number" {
  expect shown_at("Unit 4/12 Maple Street", each("4/12 Maple St", "Unit 4, 12 Maple St"))
    == one_home
}

test "a count of bedrooms after the street doesn't name an apartment" {
  expect shown_at("Flat 4, 12 Maple Street", "12 Maple Street, 2 bed flat") == one_home
}

test "a described number isn't missed after Ste. or after a distance" {
  name = each("Ste. *", "This flat 5 minutes from the sea is Flat * in a block that")
  adverts = ["1", "2"].map(number => described("12 Maple Street", name.replace("*", number)))
  expect shown(adverts) == two_homes
}

test "a long house number doesn't cut an apartment's short" {
  street = each("12345 Maple Place", "12-14 Mill Close")
  expect shown_at("{street} Apt B 12 Riverton", "{street} Apt B 13 Riverton") == two_homes
  expect shown_at("{street}, Apt B 12, Riverton", "{street} #B12, Riverton") == one_home
}
