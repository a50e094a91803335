import ./samples { market_of }

fn id(at: Int) -> ListingId { ListingId { agent: "acme", reference: "{at}" } }

// Each is an address, and may go on to the apartment.
fn listings_at(places: [Text]) -> List<Listing> {
  lines = List.filled_by(places.size, at => "2026-01-01,Acme,{at},,100,{places[at]}")
  market_of(lines).listings
}

// Returns the homes in a fixed order, so that they can be compared.
fn homes_of(all: [Listing], links: [(Size, Size)], apart: [(Size, Size)] = []) -> List<List<Size>> {
  separations = apart.map(((first, second)) => Separation { first: id(first), second: id(second) })
  homes = gather(all, links.map(((first, second)) => Link { first, second }), separations)
  homes.map(home => home.sorted()).sorted()
}

fn with_apartments(numbers: [Text?]) -> List<Listing> {
  listings_at(numbers.map(number => "Maple St,{number else ""}"))
}

test "repeats are gathered through one another" {
  expect homes_of(with_apartments(["4", none, "4", none]), [(0, 1), (1, 2)]) == [[0, 1, 2], [3]]
}

test "a listing with no apartment number doesn't join two that differ" {
  all = with_apartments(["3", none, "4"])
  expect homes_of(all, [(0, 1), (1, 2)]) == [[0, 1], [2]]
  expect homes_of(all, [(1, 2), (0, 1)]) == [[0], [1, 2]]
}

test "a listing with no house number or town doesn't join two that differ" {
  (first, last) = each(("12 Elm Rd", "14 Elm Rd"), ("12 Elm Rd; Ely", "12 Elm Rd; Bath"))
  all = listings_at([first, "Elm Rd", last])
  expect homes_of(all, [(0, 1), (1, 2)]) == [[0, 1], [2]]
}

test "a separation holds through a third listing, whichever way round it was made" {
  all = with_apartments(["4", "4", "4"])
  expect homes_of(all, [(0, 2), (0, 1), (1, 2)], [each((0, 2), (2, 0))]) == [[0, 1], [2]]
}

type Position = Size where it < 6
type Number = Int where 1 <= it <= 3

test "a link is followed unless that would break a rule" (
  numbers: [Number?; 6],
  links: List<(Position, Position)>,
  apart: List<(Position, Position)>,
) {
  var labels: List<Int> = [0, 1, 2, 3, 4, 5]
  for (first, second) in links {
    joined = labels.map(label => if label == labels[second] { labels[first] } else { label })
    var is_allowed = not apart.any(((one, other)) => one != other and joined[one] == joined[other])
    for one in 0..6 {
      for other in 0..6 {
        if joined[one] == joined[other] and numbers[one] is some(a) and numbers[other] is some(b) {
          is_allowed = is_allowed and a == b
        }
      }
    }

    if is_allowed { labels = joined }
  }

  all = with_apartments(numbers.map(number => number.map(it => "{it}")))
  homes = homes_of(
    all,
    links.map(((a, b)) => (Size(a), Size(b))),
    apart.map(((a, b)) => (Size(a), Size(b))),
  )
  for one in 0..6 {
    for other in 0..6 {
      expect homes.any(home => home.has(one) and home.has(other)) == (labels[one] == labels[other])
    }
  }
}
