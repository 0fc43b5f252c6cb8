import /src/ranges { Offset }
import /src/samples { gaps_at }

// Returns the starts of one file's gaps that are merged with the one before.
fn merges(spans: [(Offset, Offset)], required: Size, commands: Int, bytes: Int) -> List<Int> {
  crossed = paying_merges(gaps_at(spans), required, commands, bytes)
  List.filled_by(spans.size, i => i).filter(i => crossed[i]).map(i => Int(spans[i].0))
}

// Two large gaps, and then a trail of tiny ones that are closer together.
const trail: List<(Offset, Offset)> = [(0, 100), (130, 230), (240, 241), (251, 252), (262, 263)]

test "a wide bridge between large gaps pays before a narrow one to a tiny gap" {
  expect merges(trail, 0, 1, 235) == [130]
  expect merges(trail, 0, 1, 263) == [130, 240, 251, 262]
}

test "nothing is merged while there are commands to spare" {
  expect merges(trail, 0, 6, 999).is_empty()
}

test "gaps that are required are merged however tiny they are" {
  expect merges(trail, 5, 2, 235) == [240, 251, 262]
}
