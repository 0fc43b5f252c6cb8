import /src/samples { need, pass, span }

// Each request is a pass, a file, a start and an end. Only the first pass reaches the second file.
fn checked(requests: [(Size, Size, Int, Int)]) -> Schedule {
  Schedule.of(
    [need(none, [(0, 4), (6, 10), (20, 30)]), need(1, [(0, 9)])],
    [pass(0, 2, 15), pass(1, 1, 100)],
    requests.map(((pass, file, start, end)) => {
      Request { pass, file, span: span(start, end), is_sent: false }
    }),
  )
}

test "what isn't asked for is deferred, and what isn't spent is spare" {
  schedule = checked([(1, 0, 23, 27), (0, 1, 0, 5), (0, 0, 0, 10)])
  expect schedule.deferred[0].spans == [span(20, 23), span(27, 30)]
  expect schedule.deferred[1].spans == [span(5, 9)]
  expect schedule.spare == [Budget { commands: 0, bytes: 0 }, Budget { commands: 0, bytes: 96 }]
}

test "requests may touch, but not overlap, even in different passes" {
  expect checked([(0, 0, 5, 10), (0, 0, 0, 5)]).requests.size == 2
  expect checked([(each(0, 1), 0, 4, 10), (0, 0, 0, 5)]) fails Problem.overlap("f", 4)
  expect checked([(0, 0, 8, 9), (0, 1, 5, 6), (1, 0, 0, 30)]) fails Problem.overlap("f", 8)
}

test "one command or one byte too many is refused" {
  expect checked([(1, 0, 0, 1), (1, 0, 1, 2)]) fails Problem.too_many_commands("p1")
  expect checked([(0, 0, 0, 10), (0, 1, 0, 6)]) fails Problem.too_many_bytes("p0")
}

test "bytes that the spacecraft doesn't have are refused" {
  expect checked([(0, 0, 29, 31)]) fails Problem.past_end("f", 30)
  expect checked([(1, 1, 0, 1)]) fails Problem.out_of_reach("p1", "f")
}
