// Where a listing goes when it resembles two homes that have to stay apart.
import ./choices { Choices }
import ./cottage { acme, birch, board_of_rows, listed, references_on, shown }
import ./grouping { Separation }
import ./listings { ListingId }
import ./samples { row }

// As the next run would read them.
fn a1_apart_from_b1() -> Choices {
  first = ListingId { agent: "a", reference: "a1" }
  second = ListingId { agent: "b", reference: "b1" }
  Choices.from_json(Choices { separations: [Separation { first, second }] }.to_json())
}

fn relisted_as(reference: Str, area: Str) -> List<Text> {
  [
    acme(),
    birch(area: area),
    row("20", "B1", "", status: "withdrawn"),
    listed("28", reference, "250000", area: area),
  ]
}

test "a relisting doesn't get around a separation" {
  (reference, area) = each(("B2", "69"), ("C1", "69"), ("B2", "72"))
  expect shown(relisted_as(reference, area), a1_apart_from_b1())
    == ["Relisted, 250,000, 21 days, 2 ads", "Arrived, 300,000, 38 days, 1 ad"]
}

test "with nothing else to go by, it goes to the earlier" {
  expect references_on(board_of_rows(relisted_as("C1", "72"), a1_apart_from_b1()))
    == ["a1 c1", "b1"]
}
