import ./samples { market_of }

const sunny = "Sunny corner flat with oak floors and a balcony over the park"
const reworded = "Oak floors throughout. Park views from the balcony. Must be seen"
const unrelated = "Garden level with a private patio and new boiler"

// Each is a listing's address, apartment, area, bedrooms and description.
fn links_among(details: [Text]) -> List<Link> {
  var lines = List<Text>()
  for at, cells in details { lines.push("2026-01-01,Agent {at},1,,100,{cells}") }
  market = market_of(lines)
  expect market.skipped.is_empty()
  links(market.listings)
}

fn are_alike(first: Str, second: Str) -> Bool {
  expect links_among([first, second]) == links_among([second, first])
  not links_among([first, second]).is_empty()
}

test "the same apartment is a repeat, however it's described" {
  expect are_alike("12 Maple St,4,72,2,{sunny}", "12 Maple Street #4,,,,{unrelated}")
  expect are_alike("12 Maple St,4", "12 Maple St,4")
}

test "the same apartment at another size needs a like description" {
  expect are_alike("12 Maple St,4,72,2,{sunny}", "12 Maple St,4,85,3,{reworded}")
  expect not are_alike("12 Maple St,4,72,2,{sunny}", "12 Maple St,4,85,3,{unrelated}")
}

test "in one building, the size and the description have to agree" {
  first = "12 Maple St,4,100,2,{sunny}"
  expect are_alike(first, "12 Maple St,,{each("95.1", "105", "1076 sq ft")},2,{reworded}")
  expect not are_alike(first, "12 Maple St,,{each("94.9,2", "105.5,2", "100,3")},{sunny}")
  expect not are_alike(first, "12 Maple St,,100,2,{unrelated}")
}

test "a missing description or area asks more of the other" {
  first = "12 Maple St,,100,2,{sunny}"
  expect are_alike(first, "12 Maple St,,100") and are_alike(first, "12 Maple St,,,,{sunny}")
  expect not are_alike(first, "12 Maple St")
  expect not are_alike(first, "12 Maple St,,,,Oak floors and a balcony. Private patio. New boiler")
}

test "with no house number, the description has to be nearly the same" {
  first = "12 Maple St,4,72,2,{sunny}"
  expect are_alike(first, "Maple Street,,72,2,JUST IN! {sunny}")
  expect not are_alike(first, "Maple Street,,{each("72,2,{reworded}", "72", ",2,{sunny}")}")
}

test "another apartment, house, street or town is never a repeat" {
  other = each("12 Maple St Ely,5", "14 Maple St Ely,4", "12 Maple Ave Ely,4", "12 Maple St Bath,4")
  expect not are_alike("12 Maple St Ely,4,72,2,{sunny}", "{other},72,2,{sunny}")
}

test "the surest repeat comes first" {
  found = links_among([
    "12 Maple St,3,72,2,{reworded}",
    "12 Maple St,4,72,2,{sunny}",
    "12 Maple St,,72,2,{sunny}",
    "12 Maple St,4",
  ])
  expect found.map(link => (link.first, link.second)) == [(1, 3), (1, 2), (0, 2)]
}

test "760 and 800 square feet are within 5%" {
  expect are_alike("12 Maple St,,760 sq ft", "12 Maple St,,800 sq ft")
}

test "areas are the same size up to exactly 5%, in either unit" {
  (size, unit) = (each(20..1000), each("m2", "sq ft"))
  for (hundredths, is_same) in [(95 * size, true), (95 * size - 1, false)] {
    smaller = "{hundredths / 100}.{(hundredths % 100).zero_pad(2)}"
    expect are_alike("12 Maple St,,{size} {unit}", "12 Maple St,,{smaller} {unit}") == is_same
  }
}

fn candidate(listing: Listing) -> Candidate {
  var vocabulary = Vocabulary.new()
  Candidate { listing, phrasing: vocabulary.read([listing.description]), blank_until: none }
}

type Choice = Size where it < 3

test "listings are linked as if every pair were compared" (picks: List<(Choice, Bool, Choice)>) {
  var lines = List<Text>(), ranked = List<((Int, Int), Size, Size)>()
  for at, (house, is_on_elm, flat) in picks {
    written = "{["", "1 ", "2 "][house]}{if is_on_elm { "Elm Rd" } else { "Oak Ln" }}"
    lines.push("2026-01-01,Acme,{at},,100,{written},{["", "1", "2"][flat]},72,2,Sunny")
  }

  all = market_of(lines).listings
  for second, listing in all {
    for first, earlier in all[..second] {
      if earlier.address.street != listing.address.street { continue }
      (place, fit) = footing(earlier, listing) else continue
      if are_repeats(candidate(earlier), candidate(listing), place, fit, shared: 100) {
        ranked.push(((Int(place), Int(fit)), second, first))
      }
    }
  }

  expect links(all) == ranked.sorted().map(((_, second, first)) => Link { first, second })
}

test "sort keys are in the order of a rank's fields, even at each field's ends" {
  var keys = List<Int>()
  for place in Place.all {
    for fit in Fit.all {
      for unshared_words in [0, 1, 99, 100] {
        for gap in [0.0, 1e-45, 0.1, 72.0, 3e38, F64.infinity()] {
          for has_two_agents in [false, true] {
            rank = Rank { place, fit, unshared_words, area_gap: F32(gap), has_two_agents }
            keys.push(rank.sort_key())
          }
        }
      }
    }
  }

  expect keys.is_sorted() and Set.of(keys).size == keys.size
}
