import ./samples { SmallSpan, is_covered, ranges_of, span, world_size }

test "spans that touch or overlap become one" {
  expect ranges_of([(8, 9), (0, 4), (4, 6), (1, 2)]).spans == [span(0, 6), span(8, 9)]
}

test "the largest file and the empty one" {
  rest = Ranges.below(max_offset).minus(ranges_of([(0, 1), (max_offset - 1, max_offset)]))
  expect rest.spans == [span(1, max_offset - 1)]
  expect Ranges.below(0).byte_count() == 0
}

test "each operation agrees with a test of every byte" (
  left: List<SmallSpan>,
  right: List<SmallSpan>,
  probe: SmallSpan,
) {
  left_spans = left.map(small => small.span())
  right_spans = right.map(small => small.span())
  a = Ranges.of(left_spans)
  b = Ranges.of(right_spans)
  var count = 0, has_probe = true
  for at in 0..world_size {
    in_a = is_covered(left_spans, at)
    in_b = is_covered(right_spans, at)
    expect is_covered(a.union(b).spans, at) == (in_a or in_b)
    expect is_covered(a.intersection(b).spans, at) == (in_a and in_b)
    expect is_covered(a.minus(b).spans, at) == (in_a and not in_b)
    if in_a { count += 1 } else if is_covered([probe.span()], at) { has_probe = false }
  }

  expect a.byte_count() == count
  expect a.contains(probe.span()) == has_probe
}
