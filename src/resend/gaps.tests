import /src/samples { gaps_at }

test "the narrowest bridge needn't have the least waste" {
  gaps = gaps_at([(0, 100), (130, 230), (270, 271), (281, 282)])
  expect bridges_by_width(gaps) == [3, 1, 2]
  expect bridges_of(gaps).sorted_by(i => waste(gaps, i)) == [1, 2, 3]
}

test "bridges that are put first keep their order, and so do the others" {
  expect put_first([4, 1, 2, 5, 3], i => i % 2 == 1) == [1, 5, 3, 4, 2]
}

test "the merges that are needed are the fewest that save enough" (saves: List<Bool>) {
  excess = each(-1, 0, 1, 2, 5)
  saved = List.filled_by(saves.size + 1, count => saves[..count].count(does => does))
  expect merges_needed(saves.size, excess, count => saved[count] < excess)
    == (saved.find_where(commands => commands >= excess) else saves.size)
}
