// Where a listing goes when it resembles two homes that have to stay apart.
import ./choices { Choices }
import ./samples {
  acme, after_restart, birch, board_of, brick, listed, maple, news_of, references_on, row,
  separated,
}

fn a1_apart_from_b1() -> Choices { after_restart(separated(Choices {}, "A1", "B1")) }

fn relisted_as(reference: Str, area: Str) -> List<Text> {
  [
    acme(),
    birch(area: area),
    row("20", "B1", "", status: "withdrawn"),
    listed("28", reference, "250000", area: area),
  ]
}

test "a relisting doesn't get around a separation" {
  (reference, area) = each(("B2", "69"), ("C1", "69"), ("B2", "72"))
  expect news_of(relisted_as(reference, area), a1_apart_from_b1())
    == ["Relisted, 250,000, 21 days, 2 ads", "Arrived, 300,000, 38 days, 1 ad"]
}

test "with nothing else to go by, it goes to the earlier" {
  expect references_on(board_of(relisted_as("C1", "72"), a1_apart_from_b1())) == ["A1 C1", "B1"]
}

// Tenths of a square meter, all within 5% of each other.
type Tenths = Int where 700 <= it <= 706
data Neighbor { tenths: Tenths, is_own_agents: Bool, is_worded_alike: Bool }

fn area_text(tenths: Tenths) -> Text { "{tenths / 10}.{tenths % 10}" }

test "it goes by the words, then the area, then the agent, and then to the earlier" (
  neighbors: [Neighbor; 3],
  tenths: Tenths,
  position: u8,
) {
  references = List.filled_by(3, at => "{if neighbors[at].is_own_agents { "B" } else { "A" }}{at}")
  var rows = List.filled_by(3, at => {
    description = if neighbors[at].is_worded_alike { brick } else { "Brick cottage" }
    listed(
      "1",
      references[at],
      "300",
      maple,
      "{at + 1}",
      area_text(neighbors[at].tenths),
      description,
    )
  })

  rows.insert(position % 4, listed("1", "B9", "250", area: area_text(tenths)))
  best = neighbors.find_min_by(
    it => (not it.is_worded_alike, (it.tenths - tenths).abs(), not it.is_own_agents)
  ) else panic("there are three")
  expect references_on(board_of(rows)).has("{references[best]} B9")
}

test "an area that's missing is never the nearer" {
  rows = [
    listed("1", "A1", "300", maple, "4", area: ""),
    listed("2", "B1", "300", maple, "4", area: "90"),
    row("3", "C1", "250", maple, "4", bedrooms: "3", description: brick),
  ]
  expect references_on(board_of(rows, a1_apart_from_b1())) == ["A1", "B1 C1"]
}
