import ./samples { day, homes_of, market_of, today }

const listed: List<Text> = ["2026-01-01,Acme,A1,,250,12 Maple St,4", "2026-02-01,Acme,A1,,300"]

// The home is dismissed on 1 March at 300, and then these rows arrive.
fn is_hidden_after(later: [Text]) -> Bool {
  choices = Choices { dismissals: [Dismissal.of(homes_of(listed)[0], [], day("2026-03-01"))] }
  [home] = homes_of(listed + later) else panic("there should be one home")
  not choices.hiding(home, [home]).is_empty()
}

test "a dismissed home stays hidden, though it was once cheaper" { expect is_hidden_after([]) }

test "a new agent at the same price doesn't bring it back" {
  expect is_hidden_after([
    "2026-04-01,Acme,A1,withdrawn",
    "2026-05-01,Birch,B1,,300,12 Maple St #4",
  ])
}

test "a rise that's taken back doesn't bring it back" {
  expect is_hidden_after(["2026-04-01,Acme,A1,,350", "2026-05-01,Acme,A1,,300"])
}

test "a drop that's taken back within its day doesn't bring it back" {
  expect is_hidden_after(["2026-04-01,Acme,A1,,280", "2026-04-01,Acme,A1,,300"])
}

test "nor does one on a day when the home is relisted and withdrawn again" {
  expect is_hidden_after([
    "2026-03-15,Acme,A1,withdrawn",
    "2026-04-01,Acme,A1,,30",
    "2026-04-01,Acme,A1,,300",
    "2026-04-01,Acme,A1,withdrawn",
  ])
}

test "a drop brings it back, from any agent, even if the row is late" {
  date = each("2026-02-20", "2026-03-01", "2026-04-01")
  expect not is_hidden_after(["{date},{each("Acme,A1", "Birch,B1")},,299.99,12 Maple St #4"])
}

test "it stays back if the price goes up again" {
  expect not is_hidden_after(["2026-03-01,Acme,A1,,280", "2026-03-02,Acme,A1,,300"])
}

test "a listing that's separated from a dismissed home isn't hidden" {
  all = market_of(listed + ["2026-02-02,Birch,B1,,400,12 Maple St #4"]).listings
  choices = Choices {
    dismissals: [Dismissal.of(homes.of(all, [], today)[0], [], today)],
    separations: [Separation { first: all[0].id, second: all[1].id }],
  }

  apart = homes.of(all, choices.separations, today)
  expect apart.map(home => (home.lead().name, choices.hiding(home, apart).size))
    == [("Birch B1", 0), ("Acme A1", 1)]
}

test "a change can be undone" {
  home = homes_of(listed)[0]
  separation = Separation {
    first: home.lead().id,
    second: ListingId { agent: "b", reference: "1" },
  }

  change = each(Change.dismiss([Dismissal.of(home, [], today)]), Change.separate(separation))
  var choices = Choices {}
  choices.apply(change)
  expect choices != Choices {} and change.inverse().inverse() == change
  choices.apply(change.inverse())
  expect choices == Choices {}
}

test "choices read back as they were saved" (choices: Choices) {
  expect Choices.from_json(choices.to_json()) == choices
}

type Date = Int where 1 <= it <= 6
type Agent = acme | birch
type Amount = Int where 299 <= it <= 301

test "a dismissal ends for good once a day ends at a lower price" (
  steps: List<(Date, Agent, Amount)>,
  dismissed_on: Date,
) {
  var lines = copy listed, choices = Choices {}
  var asked = Map.of_pairs([(Agent.acme, 300)]), turned_down: Int? = none
  for date in 1..=6 {
    if date == dismissed_on {
      home = homes_of(lines)[0]
      choices.apply(:dismiss([Dismissal.of(home, [], day("2026-03-0{date}"))]))
      turned_down = asked.values().min()
    }

    for (_, agent, price) in steps.filter(step => step.0 == date) {
      lines.push("2026-03-0{date},{agent.name},A1,,{price},12 Maple St,4")
      asked[agent] = price
    }

    if turned_down is some(price) and asked.any((_, now) => now < price) { turned_down = none }
    [home] = homes_of(lines) else panic("there should be one home")
    expect choices.hiding(home, [home]).is_empty() == (turned_down is none)
  }
}
