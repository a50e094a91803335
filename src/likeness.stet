// Proposes which listings are repeats of one home. It only guesses: grouping has the last word.
import ./address { Address }
import ./apartment { both_stated_and_differ }
import ./listings { Extent, Listing, Turn }
import ./phrasing { Phrasing, Vocabulary }

// Two listings that look alike, by their positions.
pub data Link { first: Size, second: Size }

// It's 5%, with room for a float's rounding.
const area_tolerance = 0.05 + 1e-12

// From the most telling to the least.
type Place = same_apartment | same_building | same_street
type Fit = same_size | unknown | different_size

// The percentage of their words that two descriptions have to share. The less the address says, the
// more they have to. It's none if no description would be enough.
table percent_needed(place: Place, fit: Fit) -> Int? {
  :same_apartment | :same_size or :unknown => 0
  :same_apartment | :different_size        => 25
  :same_building  | :same_size             => 25
  :same_building  | :unknown               => 50
  :same_street    | :same_size             => 60
  _               | _                      => none
}

// Whether two listings on one street give addresses that can't be those of the same home.
pub fn contradict(first: Listing, second: Listing) -> Bool {
  both_stated_and_differ(first.address.apartment, second.address.apartment)
    or both_stated_and_differ(first.address.house, second.address.house)
    or first.locality().differs_from(second.locality())
    or first.numbers.disagree(second.numbers)
}

fn place_shared(first: Address, second: Address) -> Place {
  if first.house is none or second.house is none { return :same_street }
  if first.apartment is none or second.apartment is none { :same_building } else { :same_apartment }
}

fn fit_of(first: Extent, second: Extent) -> Fit {
  if both_stated_and_differ(first.bedrooms, second.bedrooms) { return :different_size }
  one = first.square_meters else return :unknown
  other = second.square_meters else return :unknown
  if (one - other).abs() <= area_tolerance * max(one, other) { :same_size } else { :different_size }
}

// With no description to go by, the building and the size are enough.
fn is_enough_undescribed(place: Place, fit: Fit) -> Bool {
  percent_needed(place, fit) == 0 or (place == :same_building and fit == :same_size)
}

// A listing, with what's worked out once for all its comparisons.
type Candidate { listing: read Listing, phrasing: Phrasing, blank_until: Turn? }

// Whether the two were alike until the one that had no description gained one. Whether their house
// and apartment numbers differ is left to `contradict`, which goes by the latest.
fn were_alike_undescribed(first: Candidate, second: Candidate) -> Bool {
  ours = first.blank_until else second.blank_until else return false
  turn = if second.blank_until is some(theirs) and theirs > ours { theirs } else { ours }
  if first.listing.since >= turn or second.listing.since >= turn { return false }
  (one, other) = (first.listing.look_before(turn), second.listing.look_before(turn))
  one.address.street == other.address.street
    and not one.locality().differs_from(other.locality())
    and is_enough_undescribed(
      place_shared(one.address, other.address),
      fit_of(one.extent, other.extent),
    )
}

// What two listings' addresses and sizes say. It's none if no description could join them.
fn footing(first: Listing, second: Listing) -> (Place, Fit)? {
  if contradict(first, second) { return none }
  place = place_shared(first.address, second.address)
  fit = fit_of(first.extent(), second.extent())
  if percent_needed(place, fit) is none { none } else { (place, fit) }
}

// `shared` is the percentage of words that their descriptions share, if both have had one.
fn are_repeats(first: Candidate, second: Candidate, place: Place, fit: Fit, shared: Int?) -> Bool {
  if shared is some(percent) and percent_needed(place, fit) is some(needed) and percent >= needed {
    return true
  }

  is_enough_undescribed(place, fit) and (shared is none or were_alike_undescribed(first, second))
}

type Percent = Int where 0 <= it <= 100

// How sure a link is. The lower is the surer, by the first of these fields that differs.
type Rank {
  place: Place,
  fit: Fit,
  unshared_words: Percent,
  // It's infinite if an area is missing. As an F32, 72.1 is as near to 72 as to 72.2.
  area_gap: F32,
  has_two_agents: Bool,
}

fn Rank.of(first: Listing, second: Listing, place: Place, fit: Fit, shared: Int?) -> Rank {
  gap = if first.area is some(one) and second.area is some(other) {
    (one.square_meters - other.square_meters).abs()
  } else {
    F64.infinity()
  }

  Rank {
    place,
    fit,
    unshared_words: 100 - (shared else 0),
    area_gap: F32(gap),
    has_two_agents: first.id.agent != second.id.agent,
  }
}

// A tower's listings make millions of links, which take less memory and sort faster with one Int
// each. Every field is a digit of it. A float that isn't negative has 31 bits, in its own order.
fn Rank.sort_key(self) -> Int {
  var key = Int(@place)
  key = key * Fit.all.size + Int(@fit)
  key = key * 101 + @unshared_words
  key = (key << 31) + Int(@area_gap.bits())
  key * 2 + Int(@has_two_agents)
}

// The positions of one street's listings, in order.
type Street {
  all: List<Size> = [],
  by_house: Map<Text, List<Size>> = Map(),
  with_no_house: List<Size> = [],
}

// Adds a listing, and returns the earlier ones that may be in its house.
fn Street.add(edit self, at: Size, house: Text?) -> List<Size> {
  @all.push(at)
  number = house else {
    @with_no_house.push(at)
    return copy @all[..@all.size - 1]
  }

  edit in_house = @by_house.get_or_insert(number, [])
  neighbors = (in_house + @with_no_house).sorted()
  in_house.push(at)
  neighbors
}

// Returns the likely repeats, surest first. Those that still tie are in the listings' order.
pub fn links(all: [Listing]) -> List<Link> {
  var streets = Map<Text, Street>(), vocabulary = Vocabulary.new()
  var candidates = List<Candidate>(), found = List<(Int, Link)>()
  for second, listing in all {
    ours = vocabulary.read(listing.descriptions())
    candidates.push(Candidate { listing, phrasing: ours, blank_until: listing.blank_until() })
    edit street = streets.get_or_insert(listing.address.street, Street {})
    neighbors = street.add(second, listing.address.house)
      .filter_map(first => (first, try footing(all[first], listing)))
    shares = vocabulary.percents_shared(
      candidates[second].phrasing,
      neighbors.map(it => candidates[it.0].phrasing),
    )
    for at, (first, (place, fit)) in neighbors {
      if not are_repeats(candidates[first], candidates[second], place, fit, shares[at]) { continue }
      rank = Rank.of(all[first], listing, place, fit, shares[at])
      found.push((rank.sort_key(), Link { first, second }))
    }
  }

  found.sort_by_int(ranked => ranked.0)
  found.map(ranked => ranked.1)
}
