import /src/samples { span }

// Finds the runs in bytes that start at offset 100.
fn runs_in(bytes: [u8], chunk_size: Int = 64) -> List<Span> {
  var finder = ZeroFinder.new(span(100, 100 + bytes.size))
  for chunk in bytes.chunks(chunk_size) { finder.add(chunk) }
  finder.finish()
}

test "a short run only counts if it's the whole stretch" {
  expect runs_in([0, 0, 0]) == [span(100, 103)]
  expect runs_in(each([0, 0, 1], [1, 0, 0], [1, 1, 1])) == []
}

table RunLength | length: Int {
  empty         | 0
  one           | 1
  just_short    | 511
  just_enough   | 512
  long          | 1300
}

test "finds each long run, wherever the chunks end" (
  first: RunLength,
  others: List<RunLength>,
  last: RunLength,
  chunk_size: u16,
) {
  // A single byte that isn't zero stands between each run and the next.
  var bytes = List<u8>(), expected = List<Span>()
  for index, run in [first] + others + [last] {
    if index > 0 { bytes.push(7) }
    if run.length >= 512 {
      expected.push(span(100 + bytes.size, 100 + bytes.size + run.length))
    }

    bytes.grow_by(run.length, 0)
  }

  expect runs_in(bytes, Int(chunk_size) + 1) == expected
}
