// What really happened to a home, whatever each of its agents announced.
import ./amounts { Money, Price }
import ./days { Day }
import ./listings { Asking, Listing, asked_on }

pub type Kind = arrived | cut | rise | withdrawn | relisted

// `price` is the home's price after the event. For a withdrawal it's the last one that was asked.
pub data Event { day: Day, kind: Kind, price: Price }

// Whether this is the least that any agent asks at the end of the day, or none if none asks.
pub spec fn is_lowest_on(members: [Listing], day: Int, price: Price?) -> Bool {
  lowest = price else return every listing in members { asked_on(listing.askings, day) is none }
  any listing in members { asked_on(listing.askings, day) == lowest } and every listing in members {
    if asked_on(listing.askings, day) is some(asked) { lowest <= asked }
  }
}

spec fn price_after(event: Event) -> Price? {
  if event.kind is :withdrawn { none } else { event.price }
}

// The price that a history gives for the end of a day. It's none while the home is off the market.
pub spec fn shown_on(events: [Event], day: Int) -> Price? {
  price_after(events[try events.find_last_where(event => event.day <= day)])
}

// Whether an event has the right name for what has changed since the one before it.
spec fn follows(before: Event, event: Event) -> Bool {
  match event.kind {
    :arrived => false
    :cut => before.kind is not :withdrawn and event.price < before.price
    :rise => before.kind is not :withdrawn and event.price > before.price
    :withdrawn => before.kind is not :withdrawn and event.price == before.price
    :relisted => before.kind is :withdrawn
  }
}

// Whether the listings bear an event out.
spec fn has_happened(event: Event, members: [Listing]) -> Bool {
  match event.kind {
    :cut | :rise => is_lowest_on(members, event.day, event.price)
    :withdrawn => is_lowest_on(members, event.day, none)
    :arrived | :relisted => {
      was_brief = is_lowest_on(members, event.day, none)
        and members.any(listing => listing.sets_and_withdraws(event.day, event.price))
      is_lowest_on(members, event.day - 1, none)
        and (is_lowest_on(members, event.day, event.price) or was_brief)
    }
  }
}

// Returns the days on which any of these listings changed, in order.
fn days_of_change(members: [Listing]) -> List<Day> {
  claim every at, day in result {
    every earlier in 0..at { result[earlier] < day }
  }

  claim every listing in members {
    every asking in listing.askings { result.has(asking.day) }
  }

  var found = List<Day>()
  for listing in members {
    for asking in listing.askings { found.push(asking.day) }
  }

  found.sort()
  found.dedup()
  found
}

// It's none if nothing has changed.
fn event_after(last: Event?, asking: Asking) -> Event? {
  day = asking.day
  before = last else return Event { day, kind: :arrived, price: try asking.price }
  match (before.kind is :withdrawn, asking.price) {
    (true, none) => none
    (true, some(price)) => Event { day, kind: :relisted, price }
    (false, none) => Event { day, kind: :withdrawn, price: before.price }
    (false, some(price)) if price < before.price => Event { day, kind: :cut, price }
    (false, some(price)) if price > before.price => Event { day, kind: :rise, price }
    else => none
  }
}

fn record(edit events: List<Event>, asking: Asking) {
  if event_after(events.last(), asking) is some(event) { events.push(event) }
}

// Adds what happened on one day to a history that's complete up to the day before.
fn record_day(edit events: List<Event>, members: [Listing], day: Day) {
  proved require is_true_until(events, members, day - 1)
  proved require is_lowest_on(members, day - 1, shown_on(events, day - 1))
  claim is_true_until(events, members, day)
  claim (old events).is_prefix_of(events)
  claim is_lowest_on(members, day, shown_on(events, day))
  claim every other: Int {
    shown_on(events, other)
      == if other < day { shown_on(old events, other) } else { shown_on(events, day) }
  }

  claim shows_any_listing(events, members, day)

  // Only the day's end counts, so a home that changes agents within it never leaves the market.
  price = lowest_on(members, day)

  // A home that came and went within the day was still on the market.
  was_off_market = events.last()?.kind is none | some(:withdrawn)
  if price is none and was_off_market {
    brief = members.filter_map(listing => listing.brief_price_on(day)).min()
    record(edit events, Asking { day, price: brief })
  }

  record(edit events, Asking { day, price })
}

fn lowest_on(members: [Listing], day: Day) -> Price? {
  claim is_lowest_on(members, day, result)

  members.filter_map(listing => listing.price_on(day)).min()
}

spec fn is_true_until(events: [Event], members: [Listing], day: Int) -> Bool {
  events.sorted((one, other) => one.day < other.day) and every at, event in events {
    event.day <= day
      and has_happened(event, members)
      and if at == 0 { event.kind is :arrived } else { follows(events[at - 1], event) }
  }
}

// If the home was off the market and an agent lists it on this day, the history says so.
spec fn shows_any_listing(events: [Event], members: [Listing], day: Int) -> Bool {
  is_news =
    is_lowest_on(members, day - 1, none) and members.any(listing => listing.sets_price_on(day))
  not is_news or events.any(event => event.day == day and event.kind is :arrived | :relisted)
}

// Returns the history of the home that these listings advertise, oldest first.
pub fn of(members: [Listing]) -> List<Event> {
  // A home arrives once, at the start of its history.
  claim every at, event in result { (event.kind is :arrived) == (at == 0) }

  // A cut is always to less than the price before it.
  claim every at in 1..result.size {
    if result[at].kind is :cut { result[at].price < result[at - 1].price }
  }

  // Each event really happened, and has the right name. So an agent asks the price of each cut.
  claim result.sorted((one, other) => one.day < other.day)
  claim every event in result { has_happened(event, members) }
  claim every at in 1..result.size { follows(result[at - 1], result[at]) }

  // No change is left out: for every day, the history gives the lowest price that an agent asks.
  claim every day: Day { is_lowest_on(members, day, shown_on(result, day)) }

  // Nor is a listing that's withdrawn on the day that it went up.
  claim every day: Day { shows_any_listing(result, members, day) }

  var events = List<Event>()
  changes = days_of_change(members)
  for at, day in changes {
    // The history is true up to the last day that was recorded.
    invariant if at == 0 {
      events.is_empty()
    } else {
      is_true_until(events, members, changes[at - 1])
    }

    invariant every past: Int {
      if at == changes.size or past < changes[at] {
        is_lowest_on(members, past, shown_on(events, past))
      }
    }

    invariant every past in changes[..at] { shows_any_listing(events, members, past) }

    record_day(edit events, members, day)
    prove every quiet: Int {
      if day <= quiet and (at + 1 == changes.size or quiet < changes[at + 1]) {
        every listing in members {
          asked_on(listing.askings, quiet) == asked_on(listing.askings, day)
        }
      }
    }
  }

  events
}

// How much the price moved at that event.
pub fn change_at(events: [Event], at: Size) -> Money {
  if at == 0 { 0 } else { events[at].price - events[at - 1].price }
}
