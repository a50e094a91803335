// Tells a dismissed apartment from its neighbors, however its listings are regrouped.
import json { Json }
import ./address { Locality }
import ./apartment { Numbers, both_stated_and_differ }
import ./grouping { Separation }
import ./homes { Home }
import ./listings { Listing, ListingId }

// All that some listings say of where their home is.
pub data Location is Json {
  apartment: Text?,
  numbers: Numbers,
  house: Text?,
  street: Text = "",
  town: List<Text>,
  district: Text?,
}

// What was known of the apartment when it was dismissed.
pub data Identity is Json {
  location: Location,
  listings: List<ListingId>,
  // Those that had already parted it from other homes.
  separations: List<Separation>,
}

// How surely a home is the apartment, from the most to the least.
type Match = in_place | corrected | unnumbered | by_address

fn Location.of(members: [Listing]) -> Location {
  claim every listing in members {
    listing.address.apartment is none or result.apartment is not none
  }

  claim result.apartment is none
    or any listing in members { listing.address.apartment == result.apartment }

  var found = Location {
    apartment: none,
    numbers: Numbers {},
    house: none,
    town: [],
    district: none,
  }

  for listing in members {
    found.apartment = found.apartment else listing.address.apartment
    found.numbers = found.numbers.updated_by(listing.numbers)
    found.house = found.house else listing.address.house
    found.street = listing.address.street
    found.district = found.district else listing.district
    if listing.address.town.size > found.town.size { found.town = listing.address.town }
  }

  found
}

fn Location.has_other_number(self, other: Location) -> Bool {
  both_stated_and_differ(@apartment, other.apartment)
    or both_stated_and_differ(@house, other.house)
    or @numbers.disagree(other.numbers)
}

fn Location.has_house_of(self, listing: Listing) -> Bool {
  @house is not none and listing.address.house == @house and listing.address.street == @street
}

fn Location.locality(self) -> Locality { Locality { town: @town, district: @district } }

fn Location.has_other_town(self, other: Location) -> Bool {
  @locality().differs_from(other.locality())
}

// Whether nothing has changed in the home since this was taken from it.
pub spec fn Identity.is_just(self, home: Home) -> Bool {
  @location == Location.of(home.listings)
    and @location.apartment is not none
    and every listing in home.listings { @listings.has(listing.id) }
}

// It's none if the home has no apartment number.
pub fn Identity.of(home: Home, separations: [Separation]) -> Identity? {
  claim (result is not none) == home.listings.any(it => it.address.apartment is not none)
  claim if result is some(taken) { taken.is_just(home) }

  location = Location.of(home.listings)
  if location.apartment is none { return none }
  Identity {
    location,
    listings: home.listings.map(listing => listing.id),
    separations: separations.filter(it => home.has(it.first) or home.has(it.second)),
  }
}

fn Identity.is_surely_not(self, home: Home, separations: [Separation]) -> Bool {
  claim if @is_just(home) { not result }

  now = Location.of(home.listings)
  if @location.has_other_number(now) { return true }

  // Only its own listings can correct its town. A newcomer's is another home's.
  own = Location.of(home.listings.filter(listing => @listings.has(listing.id)))
  if @location.has_other_town(now) and not @location.has_other_town(own) { return true }

  @separations.any(earlier => {
    separations.has(earlier)
      and [earlier.first, earlier.second].any(id => home.has(id) and not @listings.has(id))
  })
}

// Whether the user has parted this home from `lead`, the listing whose price was turned down.
fn Identity.was_split_off(
  self,
  home: Home,
  lead: ListingId,
  all: [Home],
  separations: [Separation],
) -> Bool {
  if home.has(lead) { return false }
  kept = all.first_where(other => other.has(lead)) else return false

  // Once the lead has gone next door, a separation from its new company is that home's business.
  has_left = @is_surely_not(kept, separations)
  separations.any(it => [(it.first, it.second), (it.second, it.first)].any(((ours, theirs)) => {
    home.has(ours)
      and if has_left { theirs == lead and @listings.has(ours) } else { kept.has(theirs) }
  }))
}

fn Identity.match_of(
  self,
  home: Home,
  lead: ListingId,
  all: [Home],
  separations: [Separation],
) -> Match? {
  claim if @is_just(home) and home.has(lead) { result == :in_place }

  if not home.listings.any(it => it.address.apartment == @location.apartment) {
    return if home.has(lead) and not @is_surely_not(home, separations) { :unnumbered } else { none }
  }

  has_own_listing = home.listings.any(listing => @listings.has(listing.id))
  if not has_own_listing and not home.listings.any(it => @location.has_house_of(it)) { return none }
  if @is_surely_not(home, separations) or @was_split_off(home, lead, all, separations) {
    return none
  }

  if not has_own_listing { return :by_address }
  if @location.has_other_town(Location.of(home.listings)) { :corrected } else { :in_place }
}

// Whether this home is the apartment now. `lead` is the listing whose price was turned down.
pub fn Identity.fits(
  self,
  home: Home,
  lead: ListingId,
  all: [Home],
  separations: [Separation],
) -> Bool {
  claim if @is_just(home) and home.has(lead) { result }

  // It's never a home with another apartment number.
  claim if result {
    every listing in home.listings {
      not both_stated_and_differ(listing.address.apartment, @location.apartment)
    }
  }

  // Nor one that has none of the listings that were dismissed, unless it's in the same house.
  claim if result {
    home.has(lead) or any listing in home.listings {
      @listings.has(listing.id) or @location.has_house_of(listing)
    }
  }

  ours = @match_of(home, lead, all, separations) else return false
  ours is :in_place or not all.any(other => {
    @match_of(other, lead, all, separations) is some(theirs) and Int(theirs) < Int(ours)
  })
}
