import /src/samples { SmallSpan, is_covered, world_size }
import ./survey { Verdict }

// The state of one byte, as README.md's table gives it.
fn expected_state(verdicts: [Verdict], is_allocated: Bool, is_in_zero_run: Bool) -> State {
  if verdicts.has(:verified) or (verdicts.has(:stored) and not verdicts.has(:damaged)) {
    return if is_in_zero_run or not is_allocated { :zeros } else { :received }
  }

  if verdicts.has(:damaged) { return :damaged }
  if verdicts.has(:disputed) { return :disputed }
  if not is_allocated { :hole } else if is_in_zero_run { :unfilled } else { :unlogged }
}

test "each byte is in one region, which has its state" (
  judged: List<(SmallSpan, Verdict)>,
  blocks: List<SmallSpan>,
  zero_runs: List<SmallSpan>,
) {
  pieces = judged.map(((small, verdict)) => Piece { span: small.span(), verdict })
  allocated = Ranges.of(blocks.map(small => small.span()))
  zeros = Ranges.of(zero_runs.map(small => small.span()))
  found = regions(world_size, OnDisk { size: world_size, allocated }, pieces, stretch => {
    expect allocated.contains(stretch)  // A hole may be terabytes long, so it's never read.
    zeros.intersection(Ranges.of([stretch])).spans
  })

  missing = survey.missing_bytes(world_size, pieces)
  var next = 0
  for region in found {
    expect region.span.start == next
    next = region.span.end
    for at in region.span.start..region.span.end {
      verdicts = pieces.filter(piece => is_covered([piece.span], at)).map(piece => piece.verdict)
      expect region.state
        == expected_state(verdicts, is_covered(allocated.spans, at), is_covered(zeros.spans, at))
      expect region.state.has_arrived == not is_covered(missing.spans, at)
    }
  }

  expect next == world_size
}
