import ./choices { Dismissal }
import ./grouping { Separation }
import ./samples { board_of, feed_of, today }

const lines: List<Text> = [
  "2026-12-01,Acme,A1,,300,12 Maple St,4",
  "2026-12-02,Birch,B1,,400,12 Maple St,4",
  "2026-12-03,Acme,A2,,500,3 Elm Rd",
  "2026-12-04,Acme,A3,,200,9 Oak Ln",
]

fn Board.leads(self, shelf: Shelf) -> List<Text> {
  List.filled_by(
    @count(shelf),
    row => (@home_at(shelf, row) else panic("it's counted")).lead().name,
  )
}

test "the shortlist has the homes that fit, with the latest news first" {
  board = board_of(lines, wanted: Needs { max_price: 350 })
  expect board.leads(:shortlist) == ["Acme A3", "Acme A1"]
    and board.leads(:unsuitable) == ["Acme A2"]
  expect board.row_of(:shortlist, board.market.listings[1].id) == 1
}

test "a cut brings a home into the budget, once its day has come" {
  var board = board_of(lines, wanted: Needs { max_price: 350 })
  board.set_files(feed_of(lines + ["2027-01-09,Acme,A2,,350"]))
  expect board.count(:shortlist) == 2 and board.market.skipped.size == 1
  board.set_today(today + 1)
  expect board.leads(:shortlist)[0] == "Acme A2" and board.market.skipped.is_empty()
}

test "choices move homes between shelves, and outlast a new file" {
  var board = board_of(lines, wanted: Needs { max_price: 350 })
  all = board.market.listings
  board.set_choices(Choices {
    dismissals: [Dismissal.of(board.homes.value[0], [], today)],
    separations: [Separation { first: all[0].id, second: all[1].id }],
  })

  if each(false, true) { board.set_files(feed_of(lines.reversed())) }

  expect board.leads(:shortlist) == ["Acme A1"] and board.leads(:dismissed) == ["Acme A3"]
  expect board.leads(:unsuitable) == ["Acme A2", "Birch B1"]
}

test "a row that leaves out the town doesn't take the home off the shortlist" {
  cut: List<Text> = [
    "2026-10-01,Acme,A1,,300,12 Maple St; Ely",
    "2026-10-02,Acme,A1,,290,12 Maple St",
  ]
  expect board_of(cut, wanted: Needs { places: ["Ely"] }).leads(:shortlist) == ["Acme A1"]
}

table Spelling | text: Str {
  blank        | ""
  street       | "Maple Street"
  house        | "12 Maple St"
  town         | "12 Maple St; London"
  borough      | "12 Maple St; Camden; London"
  postcode     | "12 Maple Street; N1 2AB"
}

test "a home is in every place that its rows have named, whatever later ones leave out" (
  later: List<Spelling>,
) {
  var written: List<Text> = [
    "2026-01-01,Acme,A1,,300,12 Maple St; London,4",
    "2026-01-01,Birch,B1,,300,12 Maple St; Bath,4",
    "2026-01-01,Cole,C1,,300,12 Maple St; Hackney; London,4",
  ]
  for spelling in later { written.push("2026-01-02,Acme,A1,,,{spelling.text}") }
  for (place, spelling) in [("Camden", Spelling.borough), ("N1", Spelling.postcode)] {
    board = board_of(written, wanted: Needs { places: [place] })
    expect board.market.skipped == [] and board.count(:shortlist) == Int(later.has(spelling))
    expect board.homes.value.size == if later.has(:borough) { 3 } else { 2 }
  }
}
