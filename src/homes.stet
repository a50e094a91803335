// A home, with all the listings that have advertised it and their one history.
import ./amounts { Area, Money, Price }
import ./apartment { both_stated_and_differ }
import ./days { Day, Span }
import ./grouping { Separation }
import ./history { Event }
import ./likeness
import ./listings { Listing, ListingId, asked_on }

pub type Home {
  // Both are oldest first, and neither is empty.
  pub readonly listings: List<Listing>,
  pub readonly events: List<Event>,
  pub readonly days_on_market: Int,
}
  // A home's history is that of all its listings, and no others.
  claim identical(@events, history.of(@listings))
  claim every day: Day {
    history.is_lowest_on(@listings, day, history.shown_on(@events, day))
  }

  claim have_one_number(@listings)

spec fn have_one_number(members: [Listing]) -> Bool {
  every one in members {
    every other in members {
      not both_stated_and_differ(one.address.apartment, other.address.apartment)
    }
  }
}

spec fn is_on_market(members: [Listing], day: Int) -> Bool {
  any listing in members {
    asked_on(listing.askings, day) is not none or listing.ran_unseen_on(day)
  }
}

spec fn market_days_before(members: [Listing], end: Int) -> Int {
  range_list(days.first_day, end).count(day => is_on_market(members, day))
}

// The days that a home would have if no row gave a figure.
spec fn priced_days_before(members: [Listing], end: Int) -> Int {
  range_list(days.first_day, end).count(day => not history.is_lowest_on(members, day, none))
}

proof fn spans_count_market_days(spans: [Span], members: [Listing], today: Day, end: Day) {
  require every day: Day {
    days.is_advertised(spans, day) == (day < today and is_on_market(members, day))
  }

  claim days.advertised_days_before(spans, end) == market_days_before(members, min(end, today))
  decreases end - days.first_day

  if end > days.first_day { spans_count_market_days(spans, members, today, end - 1) }
}

fn count_days(members: [Listing], today: Day) -> Int {
  proved require every listing in members { listing.has_no_date_after(today) }
  claim result == market_days_before(members, today)

  spans = members.flat_map(listing => listing.spans(today))
  proof spans_count_market_days(spans, members, today, days.last_day)
  days.count(spans)
}

fn Home.new(take members: List<Listing>, today: Day) -> Home {
  proved require every listing in members { listing.has_no_date_after(today) }
  proved require have_one_number(members)
  claim identical(result.listings, old members)
  claim result.days_on_market == market_days_before(result.listings, today)

  // No figure lowers a home's days.
  claim result.days_on_market >= priced_days_before(result.listings, today)

  events = history.of(members)
  days_on_market = count_days(members, today)
  Home { listings: members, events, days_on_market }
}

pub spec fn times_listed(found: [Home], id: ListingId) -> Int {
  found.sum(home => home.listings.count(member => member.id == id))
}

fn listings_at(all: [Listing], positions: [Size]) -> List<Listing> {
  proved require listings.have_distinct_ids(all) and every at in positions { at < all.size }
  claim result.size == positions.size
  claim every listing in result {
    any at in positions { identical(listing, all[at]) }
  }

  claim every at, listing in all {
    result.count(member => member.id == listing.id) == positions.count(member => member == at)
  }

  ordered = positions.sorted()
  found = ordered.map(at => all[at])
  prove every at, listing in all {
    found.count(member => member.id == listing.id) == ordered.count(member => member == at)
  } by {
    ids_count_as_positions(found, ordered, listing.id, at)
  }

  found
}

proof fn ids_count_as_positions(found: [Listing], positions: [Size], id: ListingId, at: Int) {
  require found.size == positions.size
  require every i in 0..found.size { (found[i].id == id) == (positions[i] == at) }
  claim found.count(member => member.id == id) == positions.count(member => member == at)

  last = found.size - 1
  if last >= 0 {
    ids_count_as_positions(found[..last], positions[..last], id, at)
  }
}

// Returns the homes that these listings advertise, with the latest news first.
pub fn of(all: [Listing], separations: [Separation], today: Day) -> List<Home> {
  proved require every listing in all { listing.has_no_date_after(today) }
  proved require listings.have_distinct_ids(all)

  // Each listing is in exactly one home, once, and homes have nothing else.
  claim every listing in all { times_listed(result, listing.id) == 1 }
  claim every home in result {
    not home.listings.is_empty() and every member in home.listings {
      any listing in all { identical(member, listing) }
    }
  }

  // Listings with different apartment numbers never share a home.
  claim every home in result {
    every one in home.listings {
      every other in home.listings { not grouping.apartments_differ(one, other) }
    }
  }

  // Nor do two whose postcodes differ in their first half.
  claim every home in result {
    every one in home.listings {
      every other in home.listings { not grouping.districts_differ(one, other) }
    }
  }

  // Nor do two that the user separated.
  claim every home in result {
    every one in home.listings {
      every other in home.listings {
        one.id == other.id or not grouping.were_separated(one, other, separations)
      }
    }
  }

  // A day counts once if any of the home's listings was running at its end, however many were.
  claim every home in result {
    home.days_on_market == market_days_before(home.listings, today)
  }

  var found = List<Home>()
  groups = grouping.gather(all, likeness.links(all), separations)
  for done, positions in groups {
    invariant every at, listing in all {
      times_listed(found, listing.id) == grouping.times_placed(groups[..done], at)
    }

    found.push(Home(listings_at(all, positions), today))
  }

  found.sort_by_int(home => -home.news().day)
  found
}

pub fn Home.news(self) -> Event { @events[@events.size - 1] }

pub fn Home.price(self) -> Price { @news().price }

pub fn Home.change_since_arrival(self) -> Money { @price() - @events[0].price }

pub fn Home.has(self, id: ListingId) -> Bool { @listings.any(listing => listing.id == id) }

// The listing that sets the home's price: the cheapest that's running, or else the last to go.
pub fn Home.lead(self) -> read Listing {
  cheapest = @listings.find_where(listing => listing.current_price() == @price())
  last_to_go = @listings.find_max_by(
    listing => (listing.askings[listing.askings.size - 1].day, listing.last_price() == @price())
  )
  @listings[cheapest else last_to_go else panic("a home has a listing")]
}

// Where agents disagree, the lead listing is believed.
pub fn Home.area(self) -> Area? {
  @lead().area else (try @listings.last_where(listing => listing.area is not none)).area
}

pub fn Home.bedrooms(self) -> Size? {
  @lead().bedrooms else (try @listings.last_where(listing => listing.bedrooms is not none)).bedrooms
}

// The most exact address that any agent gave.
pub fn Home.title(self) -> Text {
  fullest = @listings.max_by(
    listing => (
      listing.address.house is not none,
      listing.address.apartment is not none,
      listing.address.town.size,
    )
  )
  (fullest else panic("a home has a listing")).full_address()
}
