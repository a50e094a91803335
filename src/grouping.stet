// Gathers listings into homes. It follows the proposed links as far as the rules allow.
import json { Json }
import ./apartment { Numbers }
import ./likeness { Link }
import ./listings { Listing, ListingId }

// The user has said that these two are different homes.
pub data Separation is Json { first: ListingId, second: ListingId }

spec fn differ(one: Text?, other: Text?) -> Bool {
  one is some(mine) and other is some(theirs) and mine != theirs
}

spec fn gives(numbers: Numbers, number: Text?) -> Bool {
  number is not none
    and (number == numbers.marked
      or number == numbers.opening
      or number == numbers.after_street
      or number == numbers.described)
}

spec fn share_a_number(one: Numbers, other: Numbers) -> Bool {
  gives(one, other.marked)
    or gives(one, other.opening)
    or gives(one, other.after_street)
    or gives(one, other.described)
}

spec fn has_a_number(numbers: Numbers) -> Bool {
  (numbers.marked else numbers.opening else numbers.after_street else numbers.described) is not none
}

// This holds however the numbers are ranked, so it doesn't share a mistake in `surest`.
spec fn have_no_number_in_common(one: Numbers, other: Numbers) -> Bool {
  has_a_number(one) and has_a_number(other) and not share_a_number(one, other)
}

pub spec fn apartments_differ(one: Listing, other: Listing) -> Bool {
  (mine, theirs) = (one.numbers, other.numbers)
  differ(mine.marked, theirs.marked)
    or differ(one.address.apartment, other.address.apartment)
    or have_no_number_in_common(mine, theirs)
    or if mine.marked is none and theirs.marked is none {
      differ(mine.opening, theirs.opening)
        or differ(mine.after_street, theirs.after_street)
        or differ(mine.described, theirs.described)
    } else {
      false
    }
}

pub spec fn districts_differ(one: Listing, other: Listing) -> Bool {
  differ(one.district, other.district)
}

pub spec fn were_separated(one: Listing, other: Listing, separations: [Separation]) -> Bool {
  separations.has(Separation { first: one.id, second: other.id })
    or separations.has(Separation { first: other.id, second: one.id })
}

spec fn may_share_home(one: Listing, other: Listing, separations: [Separation]) -> Bool {
  not apartments_differ(one, other)
    and not districts_differ(one, other)
    and not were_separated(one, other, separations)
}

pub spec fn is_one_home(all: [Listing], home: [Size], separations: [Separation]) -> Bool {
  every member in home { member < all.size } and every one in home {
    every other in home {
      one == other or may_share_home(all[one], all[other], separations)
    }
  }
}

pub spec fn times_placed(homes: [List<Size>], listing: Int) -> Int {
  homes.sum(home => home.count(member => member == listing))
}

// Looks at every pair, and not just the linked one, so that a third listing can't act as a bridge.
fn can_join(all: [Listing], ours: [Size], theirs: [Size], separations: [Separation]) -> Bool {
  claim if result {
    every one in ours {
      every other in theirs { may_share_home(all[one], all[other], separations) }
    }
  }

  ours.all(one => theirs.all(other => {
    not likeness.contradict(all[one], all[other])
      and not separations.has(Separation { first: all[one].id, second: all[other].id })
      and not separations.has(Separation { first: all[other].id, second: all[one].id })
  }))
}

// Returns the positions of each home's listings. Where two links can't both be followed, the
// earlier one wins.
pub fn gather(all: [Listing], links: [Link], separations: [Separation]) -> List<List<Size>> {
  // No two listings of a home have different apartment numbers or districts, or were separated.
  claim every home in result { is_one_home(all, home, separations) }

  // Each listing is in exactly one home, and no home is empty.
  claim every home in result { not home.is_empty() }
  claim every at in 0..all.size { times_placed(result, at) == 1 }

  var homes = List.filled_by(all.size, at => List.filled(1, Size(at)))
  var home_of = List.filled_by(all.size, at => Size(at))

  // Homes only grow, so two that couldn't be joined needn't be compared again.
  var refused = Set<(Size, Size)>()
  for link in links {
    invariant every home in homes { is_one_home(all, home, separations) }

    // A join moves listings, and neither copies nor drops one.
    invariant every at in 0..all.size { times_placed(homes, at) == 1 }

    kept = min(home_of[link.first], home_of[link.second])
    emptied = max(home_of[link.first], home_of[link.second])
    if kept == emptied or refused.has((kept, emptied)) { continue }
    if not can_join(all, homes[kept], homes[emptied], separations) {
      refused.add((kept, emptied))
      continue
    }

    moved = replace(edit homes[emptied], [])
    for member in moved { home_of[member] = kept }
    homes[kept].extend(moved)
  }

  homes.filter(home => not home.is_empty())
}
