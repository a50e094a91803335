// What a dismissal hides, as later rows and separations regroup a block's listings.
import ./app { App }
import ./choices { Choices }
import ./samples { board_in_january, lines_on, row }

const today = "2027-01-07"
const maple = "12 Maple St, Ely"
const flat_3 = "Flat 3, 12 Maple St, Ely"
const flat_4 = "Flat 4, 12 Maple St, Ely"
const plainer = "Sunny with oak floors"

// Dismisses the last home on the shortlist, and returns what the next run would read.
fn dismiss(rows: [Text], take chosen: Choices = Choices {}) -> Choices {
  var screen = App { board: board_in_january(rows, chosen) }
  screen.selected = screen.board.count(:shortlist) - 1
  screen.toggle_dismissal()
  chosen.apply((screen.request else panic("a home was selected")).change)
  Choices.from_json(chosen.to_json())
}

// B1 is the cheaper, and goes to any flat that's described just as it is.
fn with_unnumbered_lead() -> List<Text> {
  [row("1", "A1", "300000", flat_3, description: plainer), row("10", "B1", "290000", maple)]
}

test "a dismissal doesn't move next door with its cheapest listing" {
  var rows = with_unnumbered_lead()
  chosen = dismiss(rows)
  neighbor = "{flat_4}: Arrived, 290,000, 28 days, 2 ads"
  for later in [row(today, "C1", "310000", flat_4), row(today, "A1", "295000")] {
    rows.push(later)
    block = board_in_january(rows, chosen)
    expect lines_on(block) == [neighbor]
    expect lines_on(block, :dismissed).map(line => Text(line.cut(':').0)) == [flat_3]
  }

  expect lines_on(board_in_january(rows + [row(today, "A1", "285000")], chosen))
    == ["{flat_3}: Price cut, 285,000 -15,000, 37 days, 1 ad", neighbor]
}
