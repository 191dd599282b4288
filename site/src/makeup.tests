import ./testing/samples { ledger_of }
import ./wording

fn listed(deposits: [Int]) -> List<Text> {
  portions(ledger_of(deposits)).map(it => "{it.mineral.title} {wording.share_of(it)}")
}

test "minerals are listed with the largest share first, and only if they were deposited" {
  expect listed([139, 0, 1, 860, 0]) == ["Copper 86%", "Silica 13%", "Iron under 1%"]
  expect listed([0, 0, 0, 5, 0]) == ["Copper 100%"]
}

test "shares that read the same are in the panel's order" {
  expect listed([241, 249, 1, 2, 507])
    == ["Manganese 50%", "Silica 24%", "Calcite 24%", "Iron under 1%", "Copper under 1%"]
}

test "while nothing has been deposited, every share is 0% and none is listed" {
  expect listed([0, 0, 0, 0, 0]) == [] and listed([]) == []
  expect wording.share_of(Portion.of(ledger_of([0, 0, 0, 0, 0]), :copper)) == "0%"
}
