import ./samples { homes_of, market_of, today }

const relisted: List<Text> = [
  "2026-10-01,Acme,A1,,300,12 Maple St,,72,2,Sunny with oak floors",
  "2026-10-21,Birch,B1,,310,12 Maple Street,4b,73,,Oak floors and sunny",
  "2026-11-01,Acme,A1,withdrawn",
  "2026-11-11,Birch,B1,withdrawn",
  "2026-12-21,Cole,C1,,280,Maple St,,72,,NEW! Sunny with oak floors",
]

test "three agents' listings make one home, with its true days and price change" {
  [home] = homes_of(relisted) else panic("there should be one home")
  expect home.days_on_market == 41 + 18
  expect home.news().kind == :relisted and home.price() == 280
  expect home.change_since_arrival() == -20
  expect home.title() == "12 Maple Street #4B" and home.lead().name == "Cole C1"
  expect home.area()?.written == "72" and home.bedrooms() == 2
}

test "the days keep running only while the home is advertised" {
  expect of(market_of(relisted).listings, [], today + 5)[0].days_on_market == 64
  expect of(market_of(relisted[..4]).listings, [], today + 5)[0].days_on_market == 41
}

test "a withdrawn home is led by the last listing to go" {
  expect homes_of(relisted[..4])[0].lead().name == "Birch B1"
}

test "of two listings that go on one day, the cheaper leads" {
  lines = relisted[..2] + ["2026-10-22,Birch,B1,,290", "2026-11-11,Acme,A1,sold", relisted[3]]
  expect homes_of(lines)[0].lead().name == "Birch B1"
}

test "a listing that's separated takes its own history with it" {
  all = market_of(relisted).listings
  found = of(all, [Separation { first: all[1].id, second: all[2].id }], today)
  expect found.map(home => home.listings.map(listing => listing.name))
    == [["Cole C1"], ["Acme A1", "Birch B1"]]
  expect found[0].news().kind == :arrived and found[0].days_on_market == 18
}

test "two apartments stay apart, though a third listing looks like both" {
  found = homes_of([
    "2026-10-01,Acme,A1,,300,12 Maple St Apt 3,,72,2,Sunny with oak floors",
    "2026-10-02,Birch,B1,,300,12 Maple St,,72,2,Sunny with oak floors",
    "2026-10-03,Cole,C1,,300,12 Maple St,4,72,2,Sunny with oak floors",
  ])
  expect found.map(home => (home.title(), home.listings.size))
    == [("12 Maple St #4", 1), ("12 Maple St Apt 3", 2)]
}

test "apartment numbers that are only in the descriptions keep homes apart" {
  found = homes_of([
    "2026-10-01,Acme,A1,,300,12 Maple St,,72,2,Flat 3 is sunny with oak floors",
    "2026-10-02,Birch,B1,,300,12 Maple St,,72,2,Flat 4 is sunny with oak floors",
    "2026-10-03,Birch,B1,,,,,,,Sunny with oak floors",
  ])
  expect found.map(home => home.title()) == ["12 Maple St #4", "12 Maple St #3"]
}

test "a row that leaves out the town doesn't join the home to one in another town" {
  found = homes_of([
    "2026-10-01,Acme,A1,,300,12 Maple St; Ely,4",
    "2026-10-02,Acme,A1,,290,12 Maple St",
    "2026-10-03,Birch,B1,,200,12 Maple St; Bath,4",
  ])
  expect found.size == 2
}

test "a later row's column parts two flats that were joined by a postal district" {
  found = homes_of([
    "2026-10-01,Acme,A1,,300,12 Maple St; E14",
    "2026-10-02,Birch,B1,,280,12 Maple St; E14",
    "2026-10-03,Acme,A1,,,,4",
    "2026-10-03,Birch,B1,,,,5",
  ])
  expect found.map(home => home.lead().address.apartment) == [some("5"), some("4")]
}
