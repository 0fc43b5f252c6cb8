import /src/samples { ranges_of, span }

// Three commands and 19 bytes, over two files.
fn plan_within(commands: Size, bytes: Offset, longest: Longest = division.no_limit) -> Plan? {
  needs = [
    Need {
      file: "a",
      size: 30,
      missing: ranges_of([(0, 4), (6, 10), (20, 30)]),
      overwritten_at: none,
    },
    Need { file: "b", size: 9, missing: ranges_of([(0, 9)]), overwritten_at: none },
  ]
  requests = [ranges_of([(0, 10), (23, 27)]), ranges_of([(0, 5)])]
  Plan.of(needs, requests, Budget { commands, bytes }, longest)
}

test "what isn't requested is deferred" {
  plan = plan_within(3, 19) else panic("it fits exactly")
  expect plan.files[0].deferred.spans == [span(20, 23), span(27, 30)]
  expect plan.files[1].deferred.spans == [span(5, 9)]
}

test "one command or one byte too many is refused" {
  expect plan_within(2, 19) is none
  expect plan_within(3, 18) is none
}

test "each request of a divided range takes a command, and what's deferred stays whole" {
  plan = plan_within(6, 19, longest: 4) else panic("it fits exactly")
  expect plan.files[0].requests == [span(0, 4), span(4, 8), span(8, 10), span(23, 27)]
  expect plan.files[1].requests == [span(0, 4), span(4, 5)]
  expect plan_within(5, 19, longest: 4) is none

  bytewise = plan_within(19, 19, longest: 1) else panic("it fits exactly")
  expect bytewise.files[1].deferred.spans == [span(5, 9)]
}
