// Proposes which listings are repeats of one home. It only guesses: grouping has the last word.
import ./address { Address }
import ./apartment { both_stated_and_differ }
import ./listings { Listing }

// Two listings that look alike, by their positions.
pub data Link { first: Size, second: Size }

// It's 5%, with room for a float's rounding.
const area_tolerance = 0.05 + 1e-12

// From the most telling to the least.
type Place = same_apartment | same_building | same_street
type Fit = same_size | unknown | different_size

// The percentage of their words that two descriptions have to share. The less the address says, the
// more they have to. It's none if no description would be enough.
table wording_needed(place: Place, fit: Fit) -> Int? {
  :same_apartment | :same_size or :unknown => 0
  :same_apartment | :different_size        => 25
  :same_building  | :same_size             => 25
  :same_building  | :unknown               => 50
  :same_street    | :same_size             => 60
  _               | _                      => none
}

// Words that any two adverts might share.
const filler: Set<Text> = Set.of(
  """
    a an and apartment are as at bed bedroom bedrooms by flat for from has home house in is it near
    of on property the this to with
    """.words()
    .map(word => Text(word))
)

// Whether two listings on one street give addresses that can't be those of the same home.
pub fn contradict(first: Listing, second: Listing) -> Bool {
  both_stated_and_differ(first.address.apartment, second.address.apartment)
    or both_stated_and_differ(first.address.house, second.address.house)
    or both_stated_and_differ(first.district, second.district)
    or not first.address.may_share_town(second.address)
    or first.numbers.disagree(second.numbers)
}

fn place_shared(first: Address, second: Address) -> Place {
  if first.house is none or second.house is none { return :same_street }
  if first.apartment is none or second.apartment is none { :same_building } else { :same_apartment }
}

fn fit_of(first: Listing, second: Listing) -> Fit {
  if both_stated_and_differ(first.bedrooms, second.bedrooms) { return :different_size }
  one = first.area?.square_meters else return :unknown
  other = second.area?.square_meters else return :unknown
  if (one - other).abs() <= area_tolerance * max(one, other) { :same_size } else { :different_size }
}

// Returns a description's distinct words as sorted numbers, which are quick to compare.
fn wording_of(description: Str, edit numbers: Map<Text, Int>) -> List<Int> {
  var wording = List<Int>()
  for word in address.words(description) {
    if not filler.has(word) { wording.push(numbers.get_or_insert(word, numbers.size)) }
  }

  wording.sort()
  wording.dedup()
  wording
}

// It's none if either listing has no description.
fn percent_shared(first: [Int], second: [Int]) -> Int? {
  if first.is_empty() or second.is_empty() { return none }
  var shared = 0, at = 0
  for word in first {
    while at < second.size and second[at] < word { at += 1 }
    if at < second.size and second[at] == word { shared += 1 }
  }

  200 * shared / (first.size + second.size)
}

// Ranks a likely repeat, with the surest lowest. It's none if the two don't look like one home.
fn doubt(first: Listing, second: Listing, first_wording: [Int], second_wording: [Int]) -> Int? {
  if contradict(first, second) { return none }
  place = place_shared(first.address, second.address)
  fit = fit_of(first, second)
  needed = try wording_needed(place, fit)
  shared = percent_shared(first_wording, second_wording)

  // With no description to go by, the building and the size are enough.
  is_alike = if shared is some(percent) {
    percent >= needed
  } else {
    needed == 0 or (place == :same_building and fit == :same_size)
  }

  if not is_alike { return none }
  1000 * Int(place) + 200 * Int(fit) + (100 - (shared else 0))
}

// The positions of one street's listings, in order.
type Street {
  all: List<Size> = [],
  by_house: Map<Text, List<Size>> = Map(),
  with_no_house: List<Size> = [],
}

// Adds a listing, and returns the earlier ones that may be in its house.
fn Street.add(edit self, at: Size, house: Text?) -> List<Size> {
  @all.push(at)
  number = house else {
    @with_no_house.push(at)
    return copy @all[..@all.size - 1]
  }

  edit in_house = @by_house.get_or_insert(number, [])
  neighbors = (in_house + @with_no_house).sorted()
  in_house.push(at)
  neighbors
}

// Returns the likely repeats, surest first.
pub fn links(all: [Listing]) -> List<Link> {
  var streets = Map<Text, Street>(), word_numbers = Map<Text, Int>()
  var wordings = List<List<Int>>(), found = List<(Int, Link)>()
  for second, listing in all {
    wordings.push(wording_of(listing.description, edit word_numbers))
    edit street = streets.get_or_insert(listing.address.street, Street {})
    for first in street.add(second, listing.address.house) {
      rank = doubt(all[first], listing, wordings[first], wordings[second]) else continue
      found.push((rank, Link { first, second }))
    }
  }

  found.sort_by_int(ranked => ranked.0)
  found.map(ranked => ranked.1)
}
