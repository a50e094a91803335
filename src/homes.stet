// A home, with all the listings that have advertised it and their one history.
import ./amounts { Area, Money, Price }
import ./days { Day }
import ./grouping { Separation }
import ./history { Event }
import ./likeness
import ./listings { Listing, ListingId }

pub data Home {
  // Both are oldest first, and neither is empty.
  listings: List<Listing>,
  events: List<Event>,
  days_on_market: Int,
}

fn Home.new(take adverts: List<Listing>, today: Day) -> Home {
  events = history.of(adverts)
  days_on_market = days.count(adverts.flat_map(advert => advert.spans(today)))
  Home { listings: adverts, events, days_on_market }
}

// Returns the homes that these listings advertise, with the latest news first.
pub fn of(all: [Listing], separations: [Separation], today: Day) -> List<Home> {
  // Listings with different apartment numbers never share a home.
  claim every home in result {
    every one in home.listings {
      every other in home.listings { not grouping.apartments_differ(one, other) }
    }
  }

  // Nor do two that the user separated.
  claim every home in result {
    every one in home.listings {
      every other in home.listings {
        one.id == other.id or not grouping.were_separated(one, other, separations)
      }
    }
  }

  var found = List<Home>()
  for members in grouping.gather(all, likeness.links(all), separations) {
    found.push(Home(members.sorted().map(at => all[at]), today))
  }

  found.sort_by_int(home => -home.news().day)
  found
}

pub fn Home.news(self) -> Event { @events[@events.size - 1] }

pub fn Home.price(self) -> Price { @news().price }

pub fn Home.change_since_arrival(self) -> Money { @price() - @events[0].price }

pub fn Home.has(self, id: ListingId) -> Bool { @listings.any(listing => listing.id == id) }

// The listing that sets the home's price: the cheapest that's running, or else the last to go.
pub fn Home.lead(self) -> read Listing {
  cheapest = @listings.find_where(listing => listing.current_price() == @price())
  last_to_go = @listings.find_max_by(
    listing => (listing.askings[listing.askings.size - 1].day, listing.last_price() == @price())
  )
  @listings[cheapest else last_to_go else panic("a home has a listing")]
}

// Where agents disagree, the lead listing is believed.
pub fn Home.area(self) -> Area? {
  @lead().area else (try @listings.last_where(listing => listing.area is not none)).area
}

pub fn Home.bedrooms(self) -> Size? {
  @lead().bedrooms else (try @listings.last_where(listing => listing.bedrooms is not none)).bedrooms
}

// The most exact address that any agent gave.
pub fn Home.title(self) -> Text {
  fullest = @listings.max_by(
    listing => (
      listing.address.house is not none,
      listing.address.apartment is not none,
      listing.address.town.size,
    )
  )
  (fullest else panic("a home has a listing")).full_address()
}
