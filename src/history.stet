// What really happened to a home, whatever each of its agents announced.
import ./amounts { Money, Price }
import ./days { Day }
import ./listings { Asking, Listing }

pub type Kind = arrived | cut | rise | withdrawn | relisted

// `price` is the home's price after the event. For a withdrawal it's the last one that was asked.
pub data Event { day: Day, kind: Kind, price: Price }

// Returns the days on which any of these listings changed, in order.
fn days_of_change(adverts: [Listing]) -> List<Day> {
  var found = List<Day>()
  for advert in adverts {
    for asking in advert.askings { found.push(asking.day) }
  }

  found.sort()
  found.dedup()
  found
}

// It's none if nothing has changed.
fn event_after(last: Event?, asking: Asking) -> Event? {
  day = asking.day
  before = last else return Event { day, kind: :arrived, price: try asking.price }
  match (before.kind is :withdrawn, asking.price) {
    (true, none) => none
    (true, some(price)) => Event { day, kind: :relisted, price }
    (false, none) => Event { day, kind: :withdrawn, price: before.price }
    (false, some(price)) if price < before.price => Event { day, kind: :cut, price }
    (false, some(price)) if price > before.price => Event { day, kind: :rise, price }
    else => none
  }
}

fn record(edit events: List<Event>, asking: Asking) {
  if event_after(events.last(), asking) is some(event) { events.push(event) }
}

// Returns the history of the home that these listings advertise, oldest first.
pub fn of(adverts: [Listing]) -> List<Event> {
  // A home arrives once, at the start of its history.
  claim every at, event in result { (event.kind is :arrived) == (at == 0) }

  // A cut is always to less than the price before it.
  claim every at in 1..result.size {
    if result[at].kind is :cut { result[at].price < result[at - 1].price }
  }

  var events = List<Event>()
  for day in days_of_change(adverts) {
    // Only the day's end counts, so a home that changes agents within it never leaves the market.
    price = adverts.filter_map(advert => advert.price_on(day)).min()

    // A home that came and went within the day was still on the market.
    was_off_market = events.last()?.kind is none | some(:withdrawn)
    if price is none and was_off_market {
      brief = adverts.filter_map(advert => advert.brief_price_on(day)).min()
      record(edit events, Asking { day, price: brief })
    }

    record(edit events, Asking { day, price })
  }

  events
}

// How much the price moved at that event.
pub fn change_at(events: [Event], at: Size) -> Money {
  if at == 0 { 0 } else { events[at].price - events[at - 1].price }
}
