// What the user has decided. This is all that the program saves.
import json { Json }
import time
import ./amounts { Price }
import ./days { Day }
import ./grouping { Separation }
import ./history
import ./homes { Home }
import ./identity { Identity }
import ./listings { ListingId, asked_on }

pub data Dismissal {
  // The listing whose price was turned down.
  listing: ListingId,
  price: Price,
  date: time.Date,
  // What the dismissal stays with, if the home had a number. Otherwise it follows the listing.
  apartment: Identity? = none,
}

pub data Choices { dismissals: List<Dismissal> = [], separations: List<Separation> = [] }

Choices is Json { is_saved = true }

pub type Change =
  | dismiss(List<Dismissal>)
  | restore(List<Dismissal>)
  | separate(Separation)
  | rejoin(Separation)

pub fn Change.inverse(self) -> Change {
  match self {
    :dismiss(dismissals) => :restore(dismissals)
    :restore(dismissals) => :dismiss(dismissals)
    :separate(separation) => :rejoin(separation)
    :rejoin(separation) => :separate(separation)
  }
}

pub fn Choices.apply(edit self, change: Change) {
  // A separation is kept until the user takes that very one back.
  claim every kept in old @separations { change == :rejoin(kept) or @separations.has(kept) }
  claim if change is :separate(separation) { @separations.has(separation) }

  // Only separating makes a separation, and only dismissing and restoring change the dismissals.
  claim every made in @separations { change == :separate(made) or (old @separations).has(made) }
  claim every dismissal: Dismissal {
    @dismissals.has(dismissal) == match change {
      :dismiss(added) => (old @dismissals).has(dismissal) or added.has(dismissal)
      :restore(ended) => (old @dismissals).has(dismissal) and not ended.has(dismissal)
      :separate(_) | :rejoin(_) => (old @dismissals).has(dismissal)
    }
  }

  match change {
    :dismiss(dismissals) => for dismissal in dismissals { @dismissals.push_unique(dismissal) }
    :restore(dismissals) => @dismissals.retain(dismissal => not dismissals.has(dismissal))
    :separate(separation) => @separations.push_unique(separation)
    :rejoin(separation) => @separations.retain(kept => kept != separation)
  }
}

pub fn Choices.to_json(self) -> Text {
  // What's saved reads back the same.
  claim Choices.from_json(result) == self
  claim json.means_as_saved(result, self)

  json.pretty(json.encode(self)) + "\n"
}

pub fn Choices.from_json(saved: [u8]) -> Choices { json.decode_saved<Choices>(saved) }

pub fn Dismissal.of(home: Home, separations: [Separation], today: Day) -> Dismissal {
  // Dismissing a home always hides it, whatever it used to cost and whatever other homes there are.
  claim if home.events.all(event => event.day <= today) {
    every all: List<Home> { result.hides(home, all, separations) }
  }

  // If it has an apartment number, that's saved.
  claim every listing in home.listings {
    listing.address.apartment is none
      or result.apartment?.location.apartment == listing.address.apartment
  }

  claim result.price == home.price() and result.date.day_number() == today

  Dismissal {
    listing: home.lead().id,
    price: home.price(),
    date: time.Date.from_day_number(today),
    apartment: Identity.of(home, separations),
  }
}

// A dismissal is over once the home has cost less than was turned down, even if the price then goes
// back up.
fn Dismissal.holds(self, home: Home) -> Bool {
  // A home stays hidden just as long as it hasn't cost less at any time since.
  claim result == not any at in 0..home.events.size { @is_undercut_at(home, at) }

  (events, day) = (home.events[..], @date.day_number())
  for at, event in events {
    was_over_by_then = (events.get(at + 1) is some(next) and next.day <= day)
      or (event.kind is :withdrawn and event.day <= day and not home.has(@listing))
    if event.price < @price and not was_over_by_then { return false }
  }

  true
}

// Whether an agent asks less at the end of this day, and it's not before the dismissal's.
spec fn Dismissal.is_undercut_on(self, home: Home, day: Int) -> Bool {
  day >= @date.day_number() and any listing in home.listings {
    asked_on(listing.askings, day) is some(asked) and asked < @price
  }
}

// Whether this event has a lower price, and wasn't overtaken by the end of the dismissal's day. An
// old withdrawal doesn't count if it only shows because the turned-down listing has left the home.
spec fn Dismissal.is_undercut_at(self, home: Home, at: Int) -> Bool {
  (events, day) = (home.events[..], @date.day_number())
  (0 <= at < events.size and events[at].price < @price)
    and (at == events.size - 1 or events[at + 1].day > day)
    and (events[at].kind is not :withdrawn or events[at].day > day or home.has(@listing))
}

// A home that's off the market counts at the price that it left with.
spec fn Dismissal.has_seen_a_drop(self, home: Home) -> Bool {
  any day: Day { @is_undercut_on(home, day) }
    or any at, event in home.events { event.kind is :withdrawn and @is_undercut_at(home, at) }
}

// Whether this is the home that was dismissed. `all` are the homes that there are now.
fn Dismissal.is_for(self, home: Home, all: [Home], separations: [Separation]) -> Bool {
  claim if @apartment is none { result == home.listings.any(it => it.id == @listing) }

  dismissed = @apartment else return home.has(@listing)
  dismissed.fits(home, @listing, all, separations)
}

fn Dismissal.hides(self, home: Home, all: [Home], separations: [Separation]) -> Bool {
  // A drop by any of the home's agents ends it, even if the price goes back up. Nothing else does.
  claim result == (@is_for(home, all, separations) and not @has_seen_a_drop(home))

  prove every at in 0..home.events.size {
    if @is_undercut_at(home, at) { @has_seen_a_drop(home) }
  } by {
    each_lower_event_is_a_drop(self, home, at)
  }

  @is_for(home, all, separations) and @holds(home)
}

proof fn each_lower_event_is_a_drop(dismissal: Dismissal, home: Home, at: Size) {
  require dismissal.is_undercut_at(home, at)
  claim dismissal.has_seen_a_drop(home)

  event = home.events[at]
  if event.kind is :withdrawn { return }
  if home.events.get(at + 1) is some(next) and next.day == event.day {
    // Only a home that comes and goes has two events on one day.
    prove next.kind is :withdrawn and dismissal.is_undercut_at(home, at + 1)
  } else {
    day = max(event.day, dismissal.date.day_number())
    prove history.shown_on(home.events, day) == event.price
  }
}

pub spec fn Choices.hides(self, home: Home, all: [Home]) -> Bool {
  any dismissal in @dismissals { dismissal.hides(home, all, @separations) }
}

// Returns the dismissals that keep this home off the shortlist.
pub fn Choices.hiding(self, home: Home, all: [Home]) -> List<Dismissal> {
  claim result.is_empty() == not @hides(home, all)

  // A dismissed apartment never hides a neighbor with another number.
  claim every dismissal in result {
    if dismissal.apartment?.location.apartment is some(number) {
      every listing in home.listings {
        listing.address.apartment is none or listing.address.apartment == number
      }
    }
  }

  @dismissals.filter(dismissal => dismissal.hides(home, all, @separations))
}
