import /src/samples { gaps_at, span }

// Returns the starts of one file's gaps that are merged with the one before.
fn merges(spans: [(Offset, Offset)], commands: Size, longest: Longest) -> List<Int> {
  crossed = cheapest(gaps_at(spans), commands, longest).crossed
  List.filled_by(spans.size, i => i).filter(i => crossed[i]).map(i => Int(spans[i].0))
}

test "the narrowest bridge is given up if it stands in the way of two others" {
  spans: List<(Offset, Offset)> = [(0, 3), (6, 9), (10, 13), (16, 19)]
  expect merges(spans, 4, 9).is_empty()
  expect merges(spans, 3, 9) == [10]
  expect merges(spans, each(1, 2), 9) == [6, 16]
}

test "merges that save no command alone are only made together" {
  spans: List<(Offset, Offset)> = [(0, 6), (7, 13), (14, 20), (90, 91), (96, 97)]
  expect merges(spans, 4, 10) == [7, 14]
  expect merges(spans[1..], 3, 10) == [96]
}

// Narrow bridges make for many ties.
type Width = Int where 1 <= it <= 4
type Length = Int where 1 <= it <= 14
type SmallLimit = Int where 1 <= it <= 30
data Stride { bridge: Width?, length: Length }

// Tries every way to split the gaps into runs, and returns the commands and bytes of each.
fn every_cover(gaps: [Gap], longest: Int) -> List<(Int, Int)> {
  first = gaps.first() else return [(0, 0)]
  var covers = List<(Int, Int)>()
  for i, last in gaps {
    if i > 0 and not last.can_merge { break }
    length = last.span.end - first.span.start
    for (commands, bytes) in every_cover(gaps[i + 1..], longest) {
      covers.push((commands + length.ceil_div(longest), bytes + length))
    }
  }

  covers
}

test "no cover takes fewer bytes, for any number of commands" (
  strides: [Stride; 9],
  longest: SmallLimit,
) {
  var gaps = List<Gap>(), end = 0
  for stride in strides {
    start = end + (stride.bridge else 1)
    end = start + stride.length
    can_merge = stride.bridge is not none
    gaps.push(Gap { file: 0, span: span(start, end), deadline: 0, reach: 1, can_merge })
  }

  covers = every_cover(gaps, longest)
  fewest = covers.map(each => each.0).min() else 0
  for commands in fewest - 1..fewest + gaps.size {
    cover = cheapest(gaps, commands, longest)
    allowed = max(commands, fewest)
    expect cover.commands <= allowed
    expect covers.filter(each => each.0 <= allowed).map(each => i128(each.1)).min() == cover.bytes
  }
}
