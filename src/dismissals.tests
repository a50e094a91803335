// What a dismissal hides, as later rows and separations regroup a block's listings.
import ./app { App }
import ./choices { Choices }
import ./samples {
  after_restart, board_of, flat_3, flat_4, lines_on, maple, references_on, row, separated, sunny,
  today_written,
}

const plainer = "Sunny with oak floors"

// Dismisses the last home on the shortlist, and returns what the next run would read.
fn dismiss(rows: [Text], take chosen: Choices = Choices {}) -> Choices {
  var screen = App { board: board_of(rows, chosen) }
  screen.selected = screen.board.count(:shortlist) - 1
  screen.toggle_dismissal()
  chosen.apply((screen.request else panic("a home was selected")).change)
  after_restart(chosen)
}

// B1 is the cheaper, and goes to any flat that's described just as it is.
fn with_unnumbered_lead() -> List<Text> {
  [row("1", "A1", "300000", flat_3, description: plainer), row("10", "B1", "290000", maple)]
}

test "a dismissal doesn't move next door with its cheapest listing" {
  var rows = with_unnumbered_lead()
  chosen = dismiss(rows)
  neighbor = "{flat_4}: Arrived, 290,000, 29 days, 2 ads"
  for later in [row(today_written, "C1", "310000", flat_4), row(today_written, "A1", "295000")] {
    rows.push(later)
    block = board_of(rows, chosen)
    expect lines_on(block) == [neighbor]
    expect lines_on(block, :dismissed).map(line => Text(line.cut(':').0)) == [flat_3]
  }

  expect lines_on(board_of(rows + [row(today_written, "A1", "285000")], chosen))
    == ["{flat_3}: Price cut, 285,000 -15,000, 38 days, 1 ad", neighbor]
}

fn hidden(rows: [Text], chosen: Choices) -> List<Text> {
  references_on(board_of(rows, chosen), :dismissed)
}

table Look | area: Str | description: Str {
  usual    | "72"      | sunny
  plain    | "72"      | plainer
  other    | "95"      | "Garden level and new boiler"
}

type Agent = a | b | c | d | e
type Flat = Int where 3 <= it <= 4
type Amount = Int where 299 <= it <= 302
data Later { agent: Agent, flat: Flat?, look: Look, price: Amount }
type Earlier = List<(Agent, Bool, Amount?)> where it.size <= 20

test "a dismissed apartment stays away until its own price drops, and hides no other" (
  earlier: Earlier,
  later: List<Later>,
) {
  // These are all one home. A row with no price is a withdrawal.
  var rows: List<Text> = [row("1", "a", "300", flat_3, description: plainer)]
  for at, (agent, has_number, price) in earlier {
    (date, address) = ("{at + 2}", if has_number { flat_3 } else { maple })
    rows.push(match price {
      some(amount) => row(date, agent.name, "{amount}", address)
      none => row(date, agent.name, "", status: "sold")
    })
  }

  [before] = copy board_of(rows).homes.value else panic("there should be one home")
  chosen = dismiss(rows)
  for change in later {
    (flat, look) = (change.flat.map(number => "{number}") else "", change.look)
    price = "{change.price}"
    rows.push(
      row(
        today_written,
        change.agent.name,
        price,
        maple,
        flat,
        area: look.area,
        description: look.description,
      )
    )
    block = board_of(rows, chosen)
    for home in block.homes.value {
      is_flat_3 = home.listings.any(listing => listing.address.apartment == "3")
        and home.listings.any(listing => before.has(listing.id))
      has_dropped =
        home.listings.any(listing => listing.current_price() is some(now) and now < before.price())
      is_hidden = block.row_of(:dismissed, home.lead().id) is not none
      expect is_hidden == (is_flat_3 and not has_dropped)
    }
  }
}

test "a price that was withdrawn before the dismissal is no drop, once the cheapest has left" {
  rows: List<Text> = [
    row("1", "A1", "250000", flat_3, description: plainer),
    row("5", "A1", "", status: "withdrawn"),
    row("10", "B1", "290000", maple),
  ]
  chosen = dismiss(rows)
  regrouped = rows + [row(today_written, "C1", "310000", flat_4)]
  expect hidden(regrouped, chosen) == ["A1"]
  expect hidden(regrouped + [row(today_written, "A1", "290000")], chosen) == ["A1"]
  expect hidden(regrouped + [row(today_written, "A1", "", status: "listed")], chosen) == []
}

test "a dismissal doesn't go to the same number in another house, town or district" {
  (ours, vague, theirs) = each(
    ("12 Maple St", "Maple St", "14 Maple St"),
    ("12 Maple St, Ely", "12 Maple St", "12 Maple St, Bath"),
    ("12 Maple St, N1 2AB", "12 Maple St", "12 Maple St, SE20 7HB"),
  )
  vague_flat = each("", "3")
  rows: List<Text> = [
    row("1", "A1", "300000", ours, "3", description: plainer),
    row("10", "B1", "290000", vague, vague_flat),
  ]
  chosen = dismiss(rows)
  regrouped = rows + [row(today_written, "C1", "310000", theirs, "3")]
  expect references_on(board_of(regrouped, chosen)) == ["B1 C1"]
  expect hidden(regrouped, chosen) == ["A1"]

  // B1 may also say so itself.
  expect hidden(regrouped + [row(today_written, "B1", "", theirs, "3")], chosen) == ["A1"]
}

test "nor to a flat that only its description tells apart" {
  address = "12 Maple St, E14"
  rows: List<Text> = [
    row("1", "A1", "300000", address, description: "Flat 3 is sunny with oak floors"),
    row("10", "B1", "290000", address),
  ]
  regrouped = rows + [row(today_written, "C1", "310000", address, description: "Flat 4 is {sunny}")]
  expect hidden(regrouped, dismiss(rows)) == ["A1"]
}

test "a dismissal stays when the apartment's town or postcode is corrected" {
  rows: List<Text> = [
    row("1", "A1", "300000", "{flat_3} CB7 4AA"),
    row("10", "B1", "290000", maple),
  ]
  corrected = rows + [row(today_written, "A1", "", "Flat 3, 12 Maple St, Bath BA1 1AA")]
  expect hidden(corrected, dismiss(rows)) == ["A1"]
  expect hidden(
    corrected + [row(today_written, "C1", "300000", "Flat 3, 12 Maple St, Bath")],
    dismiss(rows),
  ) == ["A1 C1"]
}

test "a home whose number is corrected is no longer the one that was dismissed" {
  rows: List<Text> = [row("1", "A1", "300000", maple, description: "Flat 3 is sunny")]
  expect hidden(rows + [row(today_written, "A1", "", apartment: "4")], dismiss(rows)) == []
}

test "it stays with the apartment's later listings when its first ones have all left" {
  first: List<Text> = [row("1", "A1", "300000", maple, description: "Flat 3 is sunny")]
  rows = first + [
    row(today_written, "B1", "310000", flat_3),
    row(today_written, "C1", "310000", "Flat 3, 14 Maple St, Ely"),
    row(today_written, "D1", "310000", "Flat 3, 12 Oak Rd, Ely"),
    row(today_written, "E1", "310000", "Flat 3, 12 Maple St, Bath"),
  ]
  expect hidden(rows, dismiss(first)) == ["A1 B1"]
  expect hidden(rows + [row(today_written, "A1", "", apartment: "4")], dismiss(first)) == ["B1"]
}

test "but not with another home at its address, while it's still there" {
  first: List<Text> = [row("1", "A1", "300000", flat_3)]
  twin = row(today_written, "B1", "310000", flat_3, area: "95", description: "Garden level")
  expect hidden(first + [twin], dismiss(first)) == ["A1"]
}

test "after a separation it stays with the price that was turned down, but hides no other number" {
  rows = with_unnumbered_lead()
  chosen = if each(true, false) {
    separated(dismiss(rows), "A1", "B1")
  } else {
    separated(dismiss(rows), "B1", "A1")
  }

  expect hidden(rows, chosen) == ["B1"]
  expect hidden(rows + [row(today_written, "C1", "310000", flat_4)], chosen) == []
}

test "whichever two listings are separated, it stays with the price that was turned down" {
  addresses = [each(flat_3, maple), each(flat_3, maple), flat_3, each(flat_3, maple)]
  references = ["A1", "B1", "C1", "D1"]
  (cheapest, first, second) = (each(0..3), each(0..4), each(0..4))
  if first == second { return }
  rows = List.filled_by(4, at => {
    row("{at + 1}", references[at], if at == cheapest { "290" } else { "300" }, addresses[at])
  })

  // D1 arrives after the dismissal.
  chosen = separated(dismiss(rows[..3]), references[first], references[second])
  [home] = hidden(rows, chosen) else panic("one home should be hidden")
  expect home.contains(references[cheapest])
}

test "a separation that isn't from the cheapest listing doesn't let the dismissal leave with it" {
  rows = with_unnumbered_lead() + [row("11", "D1", "300000", maple, description: "Sunny")]
  chosen = separated(dismiss(rows), "A1", "D1")
  expect hidden(rows + [row(today_written, "C1", "310000", flat_4)], chosen) == ["A1"]
}

test "nor does one that's made next door" {
  rows = with_unnumbered_lead()
  regrouped = rows + [
    row(today_written, "C1", "310000", flat_4),
    row(today_written, "D1", "310000", maple, description: "Sunny oak"),
  ]
  expect hidden(regrouped, separated(dismiss(rows), "B1", "D1")) == ["A1 D1"]
}

test "a dismissal doesn't go to a home that had been separated from it" {
  other = row("20", "C1", "310000", each(maple, flat_3), description: "Balcony")
  rows = with_unnumbered_lead() + [other]
  chosen = dismiss(rows, separated(Choices {}, "A1", "C1"))
  expect hidden(rows, chosen) == ["A1 B1"]
  expect hidden(rows + [row(today_written, "C1", "310000", maple)], chosen) == ["A1"]
}

test "a dismissal of a home with no number, or one from before numbers were saved, follows its listing" {
  unnumbered: List<Text> = [row("10", "B1", "290000", maple)]
  saved =
    `{"dismissals":[{"listing":{"agent":"b","reference":"b1"},"price":290000,"date":"2027-01-07"}]}`
  chosen = if each(true, false) { dismiss(unnumbered) } else { Choices.from_json(saved) }
  expect hidden(with_unnumbered_lead() + [row(today_written, "C1", "310000", flat_4)], chosen)
    == ["B1 C1"]
}
