// What really happened to a home, whatever each of its agents announced.
import ./amounts { Money, Price }
import ./days { Day }
import ./listings { Asking, Listing }

pub type Kind = arrived | cut | rise | withdrawn | relisted

// `price` is the home's price after the event. For a withdrawal it's the last one that was asked.
pub data Event { day: Day, kind: Kind, price: Price }

// Returns the home's lowest price at the end of each day on which one of its listings changed. So a
// home that passes from one agent to another within a day never leaves the market.
fn lowest_askings(adverts: [Listing]) -> List<Asking> {
  var changes = List<(Size, Asking)>()
  for at, advert in adverts {
    for asking in advert.askings { changes.push((at, asking)) }
  }

  changes.sort_by_int(change => change.1.day)
  var prices = List.filled<Price?>(adverts.size, none), lowest = List<Asking>()
  for same_day in changes.chunks_by(change => change.1.day) {
    day = same_day[0].1.day
    for (at, asking) in same_day { prices[at] = asking.price }
    price = prices.filter_map(asked => asked).min()

    // A home that came and went within the day was still on the market.
    was_off_market = lowest.last()?.price is none
    if price is none and was_off_market {
      lowest.push(Asking { day, price: same_day.filter_map(change => change.1.price).min() })
    }

    lowest.push(Asking { day, price })
  }

  lowest
}

// It's none if nothing has changed.
fn event_after(last: Event?, asking: Asking) -> Event? {
  day = asking.day
  before = last else return Event { day, kind: :arrived, price: try asking.price }
  match (before.kind is :withdrawn, asking.price) {
    (true, none) => none
    (true, some(price)) => Event { day, kind: :relisted, price }
    (false, none) => Event { day, kind: :withdrawn, price: before.price }
    (false, some(price)) if price < before.price => Event { day, kind: :cut, price }
    (false, some(price)) if price > before.price => Event { day, kind: :rise, price }
    else => none
  }
}

// Returns the history of the home that these listings advertise, oldest first.
pub fn of(adverts: [Listing]) -> List<Event> {
  // A home arrives once, at the start of its history.
  claim every at, event in result { (event.kind is :arrived) == (at == 0) }

  // A cut is always to less than the price before it.
  claim every at in 1..result.size {
    if result[at].kind is :cut { result[at].price < result[at - 1].price }
  }

  var events = List<Event>()
  for asking in lowest_askings(adverts) {
    if event_after(events.last(), asking) is some(event) { events.push(event) }
  }

  events
}

// How much the price moved at that event.
pub fn change_at(events: [Event], at: Size) -> Money {
  if at == 0 { 0 } else { events[at].price - events[at - 1].price }
}
