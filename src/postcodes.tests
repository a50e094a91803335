// Which listings a postcode or a town keeps apart, and which it doesn't.
import ./samples { acme, birch, board_of, lines_of, news_of, one_home, row, two_homes }

fn in_london(second_postcode: Str) -> List<Text> {
  [
    row("1", "A1", "300000", "12 High St, London N1 2AB"),
    row("20", "B1", "280000", "12 High St, London {second_postcode}"),
  ]
}

test "one address in two parts of a city is two homes, even through a third listing" {
  rows = in_london("SE20 7HB")
  south = "12 High St, London SE20 7HB: Arrived, 280,000, 19 days, 1 ad"
  expect lines_of(rows) == [south, "12 High St, London N1 2AB: Arrived, 300,000, 38 days, 1 ad"]
  expect lines_of(rows + [row("28", "C1", "300000", "12 High St, London")])
    == [south, "12 High St, London N1 2AB: Arrived, 300,000, 38 days, 2 ads"]
}

test "the second half of a postcode parts nothing" {
  expect lines_of(in_london("N1 2AD"))
    == ["12 High St, London N1 2AB: Price cut, 280,000 -20,000, 38 days, 2 ads"]
}

table Postcode | text: Str        | first_half: Str? {
  left_out     | ""               | none
  partial      | "NW1"            | none
  n1           | "N1 2AB"         | "N1"
  n1_too       | ", n12ad"        | "N1"
  n12          | "N122AB"         | "N12"
  n1c          | "N1C-4AG"        | "N1C"
  se20         | ", SE20 7HB, UK" | "SE20"
}

type Agent = a | b | c | d

test "just the first halves of their latest postcodes part listings" (
  entries: List<(Agent, Postcode)>,
) {
  var rows = List<Text>(), latest = Map<Text, Str>()
  for (agent, postcode) in entries {
    rows.push(row("1", agent.name, "300", "12 High St, London {postcode.text}"))
    if postcode.first_half is some(half) { latest[agent.name] = half }
  }

  found = board_of(rows).homes.value
  expect found.size == max(Set.of(latest.values()).size, min(rows.size, 1))
  for home in found {
    expect Set.of(home.listings.filter_map(listing => latest.get(listing.id.agent))).size <= 1
  }
}

test "an apartment's number and what follows its comma aren't a postcode" {
  rows = [
    row("1", "A1", "300", "12 High St, Flat B2, 1st on the left"),
    row("2", "B1", "300", "Flat B2, 12 High St, N1 2AB"),
  ]
  expect lines_of(rows).size == 1
}

test "a postcode doesn't keep a relisting from its flat" {
  expect news_of([acme("Flat 4, 12 Maple Street, N1 2AB"), birch("12 Maple Street, N1 2AB")])
    == one_home
}

test "a postcode doesn't join homes that have nothing else in common" {
  address = "12 Maple Street, N1 2AB"
  (basement, top) = ("Basement studio needing work", "Top floor maisonette with roof terrace")
  studio = row("1", "A1", "300000", address, area: "", bedrooms: "", description: basement)
  maisonette = row("10", "B1", "880000", address, area: "120", bedrooms: "3", description: top)
  expect news_of([studio, maisonette]) == ["Arrived, 880,000, 29 days, 1 ad", two_homes[1]]
}

test "one address in two towns is two homes, though their names share a word" {
  (first, second) = each(("San Jose", "San Diego"), ("North Shields", "South Shields"))
  expect news_of([acme("Flat 4, 12 Main St, {first}"), birch("Flat 4, 12 Main St, {second}")])
    == two_homes
}
