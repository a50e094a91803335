// A listing: all that's known of one agent's reference. The parts build it from its rows.
import json { Json }
import time
import unicode
import ./address { Address, Locality }
import ./amounts { Area, Price }
import ./apartment { Numbers, both_stated_and_differ }
import ./days { Day, Span }
import ./exports { Entry, Export }
import ./feed { Feed }
import ./phrasing
import ./rows { Row, Sheet, Skipped }

part listings/corrections, listings/updates, listings/past, listings/turns
part listings/reuses, listings/log, listings/sources, listings/market

// The user's choices are saved under this, so it doesn't depend on a listing's place in the file.
pub data ListingId is Json { agent: Text, reference: Text }

// What the agent asks from this day on. It's none if the listing was withdrawn.
pub data Asking { day: Day, price: Price? }

// The details are the latest that were stated.
pub type Listing {
  pub readonly id: ListingId,
  // The agent and the reference, as they were first written.
  pub readonly name: Text,
  // When its first row counted.
  pub readonly since: Turn,
  pub readonly written_address: Text = "",
  // Its earlier spellings in this town, which may have a district or a postcode that it now lacks.
  earlier_addresses: List<Text> = [],
  pub readonly address: Address = Address { street: "" },
  // The most that its rows have said of the street's name.
  fullest_street: Text = "",
  // The first half of its latest full postcode.
  pub readonly district: Text? = none,
  pub readonly area: Area? = none,
  pub readonly bedrooms: Size? = none,
  pub readonly description: Text = "",
  // The details that it used to have, oldest first.
  past: List<Past> = [],
  pub readonly numbers: Numbers = Numbers {},
  pub readonly askings: List<Asking> = [],
  // When its ad went up, by the first of its rows that gave a figure.
  pub readonly went_up: Day? = none,
  // What each source that carries it asks.
  pub readonly offers: Map<Text, Offer> = Map(),
  // The least of those when a day last ended. The log's word stands at least until this changes.
  lowest_offer: Price? = none,
  // Whether any export has ever carried it.
  was_carried: Bool = false,
}
  // Whatever rows arrive, the address has the surest of the listing's numbers.
  claim @address.apartment == @numbers.surest()

  claim @was_carried or (@offers.is_empty() and @lowest_offer is none)

  claim @askings.sorted((one, other) => one.day < other.day)

  // Each asking differs from the one before, and the first is a price.
  claim every at, asking in @askings {
    asking.price != if at == 0 { none } else { @askings[at - 1].price }
  }

// The price that's asked at the end of a day. It's none if the listing isn't running then.
pub spec fn asked_on(askings: [Asking], day: Int) -> Price? {
  askings[try askings.find_last_where(asking => asking.day <= day)].price
}

pub spec fn Listing.has_no_date_after(self, day: Int) -> Bool {
  every asking in @askings { asking.day <= day }
}

pub spec fn Listing.sets_price_on(self, day: Int) -> Bool {
  any asking in @askings { asking.day == day and asking.price is not none }
}

pub spec fn Listing.sets_and_withdraws(self, day: Day, price: Price) -> Bool {
  any at in 1..@askings.size {
    @askings[at - 1] == Asking { day, price } and @askings[at] == Asking { day, price: none }
  }
}

pub fn Listing.current_price(self) -> Price? { (try @askings.last()).price }

pub fn Listing.last_price(self) -> Price? {
  (try @askings.last_where(asking => asking.price is not none)).price
}

// The listing's changes up to the end of that day.
fn Listing.askings_until(self, day: Day) -> [Asking] {
  @askings[..@askings.partition_point(asking => asking.day <= day)]
}

pub fn Listing.price_on(self, day: Day) -> Price? {
  claim result == asked_on(@askings, day)

  (try @askings_until(day).last()).price
}

// The last price that was set during the day, if a withdrawal then ended it.
pub fn Listing.brief_price_on(self, day: Day) -> Price? {
  claim if result is some(price) { @sets_and_withdraws(day, price) }
  claim (result is not none) == (asked_on(@askings, day) is none and @sets_price_on(day))

  [.., set, last] = @askings_until(day) else return none
  if set.day == day and last.price is none { set.price } else { none }
}

// The address as it was written, with the apartment number if that was given elsewhere.
pub fn Listing.full_address(self) -> Text {
  number = @address.apartment else return @written_address

  // If it took the column to settle which number the address gives, that's in the address already.
  as_written = address.tidy(@written_address) catch _ { return @written_address }
  if as_written.apartment == number { return @written_address }
  (street, rest) = @written_address.cut(',')
  "{street} #{number.upper_ascii()}{if rest is some(town) { ",{town}" } else { "" }}"
}

pub fn Listing.is_in(self, place: Str) -> Bool {
  address.mentions(@written_address, place)
    or @earlier_addresses.any(written => address.mentions(written, place))
}

// The day of its first row, unless its ad went up before that.
pub fn Listing.start(self) -> Day {
  first_seen = @askings[0].day
  min(@went_up else first_seen, first_seen)
}

// Whether its ad was up on that day, but its first row was still to come.
pub spec fn Listing.ran_unseen_on(self, day: Int) -> Bool {
  @went_up is some(from) and @askings.first() is some(first) and from <= day < first.day
}

pub fn Listing.spans(self, today: Day) -> List<Span> {
  proved require @has_no_date_after(today)

  // They cover just the days before today at whose end the listing had a price, or ran unseen.
  claim every day: Day {
    days.is_advertised(result, day)
      == (day < today and (asked_on(@askings, day) is not none or @ran_unseen_on(day)))
  }

  var found = List<Span>()
  for at, asking in @askings {
    invariant every day: Day {
      days.is_advertised(found, day)
        == (day < (@askings.get(at)?.day else today) and asked_on(@askings, day) is not none)
    }

    until = @askings.get(at + 1)?.day else today
    if asking.price is not none { found.push(Span { from: asking.day, until }) }
  }

  if @askings.first() is some(first) and @start() < first.day {
    found.push(Span { from: @start(), until: first.day })
  }

  found
}

fn name_of(row: Row) -> Text { "{row.agent} {row.reference}" }

fn id_of(row: Row) -> ListingId {
  ListingId {
    agent: unicode.words(unicode.lower(row.agent)).join(" "),
    reference: unicode.lower(row.reference),
  }
}
