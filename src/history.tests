import ./samples { day, market_of }

// Each step is a day in January, an agent and a price, which is none for a withdrawal.
fn story(steps: [(Int, Str, Int?)]) -> List<(Int, Kind, Money)> {
  lines = steps.map(((date, agent, price)) => {
    cells = if price is some(amount) { ",{amount}" } else { "withdrawn," }
    "2026-01-{date.zero_pad(2)},{agent},1,{cells},12 Maple St"
  })

  events = of(market_of(lines).listings)
  events.map(event => (event.day - day("2026-01-01") + 1, event.kind, Money(event.price)))
}

test "a second agent at the same or a higher price is no news" {
  expect story([(1, "A", 300), (5, "B", each(300, 320))]) == [(1, :arrived, 300)]
}

test "a cut that stays above another agent's price isn't a cut" {
  expect story([(1, "A", 300), (2, "B", 350), (3, "B", 310), (4, "B", 290)])
    == [(1, :arrived, 300), (4, :cut, 290)]
}

test "a home that changes agents within a day is neither withdrawn nor new" {
  expect story([(1, "A", 300), (9, "A", none), (9, "B", 300)]) == [(1, :arrived, 300)]
  expect story([(1, "A", 300), (9, "A", none), (9, "B", 280)])
    == [(1, :arrived, 300), (9, :cut, 280)]
}

test "a home is withdrawn when its last agent gives up, and may be relisted" {
  expect story([(1, "A", 300), (2, "B", 320), (3, "A", none), (4, "B", none), (8, "C", 310)])
    == [(1, :arrived, 300), (3, :rise, 320), (4, :withdrawn, 320), (8, :relisted, 310)]
}

test "a home that comes and goes within a day has a history" {
  expect story([(1, "A", 300), (1, "A", none)]) == [(1, :arrived, 300), (1, :withdrawn, 300)]
}

test "it then has the price that was last asked, and not one that was taken back" {
  expect story([(1, "A", each(30, 400)), (1, "A", 300), (1, "A", none)])
    == [(1, :arrived, 300), (1, :withdrawn, 300)]
}

test "of two agents who come and go within a day, the cheaper sets its price" {
  (first, second) = each((280, 300), (300, 280))
  expect story([(1, "A", first), (1, "A", none), (1, "B", second), (1, "B", none)])
    == [(1, :arrived, 280), (1, :withdrawn, 280)]
}

type Date = Int where 1 <= it <= 6
type Agent = first | second | third
type Amount = Int where 1 <= it <= 4

test "on every day, the history has the lowest price that an agent asks" (
  steps: List<(Date, Agent, Amount?)>,
) {
  events =
    story(steps.map(((date, agent, price)) => (Int(date), agent.name, price.map(it => Int(it)))))
  var asked = Map<Agent, Amount?>()
  for today in 1..=6 {
    for (date, agent, price) in steps {
      if date == today { asked[agent] = price }
    }

    lowest = asked.values().filter_map(price => price).min().map(price => Money(price))
    shown = events.last_where(event => event.0 <= today)
    expect lowest
      == if shown is some((_, kind, price)) and kind != :withdrawn { some(price) } else { none }
  }
}
