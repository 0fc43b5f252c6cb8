// Finds the long runs of zeros in a stretch of a file. They only decide what a map calls a range,
// and never whether it's missing.
import /src/ranges { Offset, Span }

// Ordinary data is full of shorter runs, which would bury a map. This is one disk sector.
pub const min_run = 512

// The bytes from `run_start` to `at` are zeros.
pub type ZeroFinder { stretch: Span, at: Offset, run_start: Offset, runs: List<Span> }

pub fn ZeroFinder.new(stretch: Span) -> ZeroFinder {
  ZeroFinder { stretch, at: stretch.start, run_start: stretch.start, runs: [] }
}

// Takes the next bytes of the stretch.
pub fn ZeroFinder.add(edit self, chunk: [u8]) {
  for byte in chunk {
    if byte != 0 {
      if @at - @run_start >= min_run { @runs.push(Span { start: @run_start, end: @at }) }
      @run_start = @at + 1
    }

    @at += 1
  }
}

// A stretch that has nothing but zeros counts as a run, however short it is.
pub fn ZeroFinder.finish(take self) -> List<Span> {
  require @at == @stretch.end

  if @at - @run_start >= min_run or @run_start == @stretch.start {
    @runs.push(Span { start: @run_start, end: @at })
  }

  take @runs
}
