// What the user has decided. This is all that the program saves.
import json { Json }
import time
import ./amounts { Price }
import ./days { Day }
import ./grouping { Separation }
import ./history { Event }
import ./homes { Home }
import ./listings { ListingId }

// It names just the listing whose price was turned down. So it follows the home to later agents,
// but doesn't follow a listing that's separated from it.
pub data Dismissal { listing: ListingId, price: Price, date: time.Date }

pub data Choices { dismissals: List<Dismissal> = [], separations: List<Separation> = [] }

Choices is Json { is_saved = true }

pub type Change =
  | dismiss(List<Dismissal>)
  | restore(List<Dismissal>)
  | separate(Separation)
  | rejoin(Separation)

pub fn Change.inverse(self) -> Change {
  match self {
    :dismiss(dismissals) => :restore(dismissals)
    :restore(dismissals) => :dismiss(dismissals)
    :separate(separation) => :rejoin(separation)
    :rejoin(separation) => :separate(separation)
  }
}

pub fn Choices.apply(edit self, change: Change) {
  // A separation is kept until the user takes that very one back.
  claim every kept in old @separations { change == :rejoin(kept) or @separations.has(kept) }
  claim if change is :separate(separation) { @separations.has(separation) }

  match change {
    :dismiss(dismissals) => for dismissal in dismissals { @dismissals.push_unique(dismissal) }
    :restore(dismissals) => @dismissals.retain(dismissal => not dismissals.has(dismissal))
    :separate(separation) => @separations.push_unique(separation)
    :rejoin(separation) => @separations.retain(kept => kept != separation)
  }
}

pub fn Choices.to_json(self) -> Text { json.pretty(json.encode(self)) + "\n" }

pub fn Choices.from_json(saved: [u8]) -> Choices { json.decode_saved<Choices>(saved) }

pub fn Dismissal.of(home: Home, today: Day) -> Dismissal {
  Dismissal { listing: home.lead().id, price: home.price(), date: time.Date.from_day_number(today) }
}

// A dismissal is over once the home has cost less than was turned down, even if the price then goes
// back up.
fn Dismissal.holds(self, events: [Event]) -> Bool {
  // A home that costs less now is never hidden.
  claim if events.last() is some(latest) and latest.price < @price { not result }

  // A home stays hidden unless it has cost less at some time since.
  claim result or any at in 0..events.size {
    events[at].price < @price and (at == events.size - 1 or events[at + 1].day > @date.day_number())
  }

  for at, event in events {
    was_over_by_then = events.get(at + 1) is some(next) and next.day <= @date.day_number()
    if event.price < @price and not was_over_by_then { return false }
  }

  true
}

pub spec fn Choices.hides(self, home: Home) -> Bool {
  any dismissal in @dismissals {
    home.listings.any(listing => listing.id == dismissal.listing) and dismissal.holds(home.events)
  }
}

// Returns the dismissals that keep this home off the shortlist.
pub fn Choices.hiding(self, home: Home) -> List<Dismissal> {
  claim result.is_empty() == not @hides(home)

  @dismissals.filter(dismissal => home.has(dismissal.listing) and dismissal.holds(home.events))
}
