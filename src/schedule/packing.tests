import /src/ranges { Offset }

// Each run is a reach and a length. Returns each pass's shares, as in "0:5 1:3 | 1:2", by run.
fn packed(
  sizes: [(Size, Offset)],
  budgets: [(Size, Offset)],
  style: Style,
  longest: Longest = division.no_limit,
) -> Text {
  runs = List.filled_by(sizes.size, i => {
    (reach, length) = sizes[i]
    ScheduleRun { first: i, end: i + 1, reach, deadline: reach, length, missing: length }
  })

  pack(runs, budgets.map(((commands, bytes)) => Budget { commands, bytes }), style, longest)
    .map(shares => { shares.map(share => "{share.run}:{share.length}").join(" ") })
    .join(" | ")
}

test "each style has its own way to fill the last pass" {
  sizes: List<(Size, Offset)> = [(2, 1), (2, 4), (2, 7), (2, 20)]
  expect packed(sizes, [(9, 99), (2, 9)], :cut) == "0:1 2:2 3:20 | 1:4 2:5"
  expect packed(sizes, [(9, 99), (2, 9)], :whole) == "1:4 3:20 | 0:1 2:7"
  expect packed(sizes, [(9, 99), (2, 9)], :greedy) == "0:1 1:4 2:7 3:11 | 3:9"
}

test "small urgent runs leave a command in each pass for a large later one" {
  expect packed([(2, 1), (2, 2), (3, 300)], [(2, 100), (2, 100), (1, 100)], :cut)
    == "0:1 2:99 | 1:2 2:98 | 2:100"
}

test "urgent runs get their room back from later ones" {
  expect packed([(1, 8), (2, 3), (2, 4)], [(2, 10), (1, 1)], :cut) == "0:8 1:2 | 1:1"
}

test "under a limit, a run has a share for each request, and a short one may be left out" {
  expect packed([(2, 21), (2, 8)], [(2, 99), (2, 99)], :cut, longest: 10) == "0:1 1:8 | 0:10 0:10"
  expect packed([(2, 21), (2, 8)], [(1, 99), (2, 99)], :cut, longest: 10) == "1:8 | 0:10 0:10"
}
