// Requests over several passes that have passed the rules. Those that were sent and those that the
// scheduler chooses go through the same check, and only a Schedule is printed.
import /src/ranges { Ranges, Span }
import /src/resend/budget { Budget }
import /src/resend/needs { Need, Reason }
import ./passes { Pass }

// One command. `pass` and `file` are positions in a schedule's passes and needs.
pub data Request { pass: Size, file: Size, span: Span, is_sent: Bool }

pub spec fn Request.asks_for(self, file: Int, at: Int) -> Bool { @file == file and @span.has(at) }

pub spec fn commands_in(requests: [Request], pass: Int) -> Int {
  requests.count(request => request.pass == pass)
}

pub spec fn bytes_in(requests: [Request], pass: Int) -> Int {
  requests.sum(request => if request.pass == pass {
    request.span.end - request.span.start
  } else {
    0
  })
}

pub type Problem =
  | past_end(file: Text, size: Int)
  | out_of_reach(pass: Text, file: Text)
  | overlap(file: Text, offset: Int)
  | too_many_commands(pass: Text)
  | too_many_bytes(pass: Text)

pub Problem is Shown {
  fn text(self) -> LogLine {
    match self {
      :past_end(file, size) => "a request ends past the {size} bytes that the manifest gives {file}"
      :out_of_reach(pass, file) => "{file} is overwritten by the time of {pass}"
      :overlap(file, offset) => "two requests for {file} overlap at offset {offset}"
      :too_many_commands(pass) => "the requests for {pass} take more commands than it has"
      :too_many_bytes(pass) => "the requests for {pass} take more bytes than it has"
    }
  }
}

pub type Schedule {
  pub readonly needs: List<Need>,
  pub readonly passes: List<Pass>,
  pub readonly requests: List<Request>,
  pub readonly spare: List<Budget>,     // what's left of each pass's budgets
  pub readonly deferred: List<Ranges>,  // for each need
}
  // The spacecraft is never asked for bytes that it doesn't have.
  claim every request in @requests {
    request.pass < @passes.size
      and request.file < @needs.size
      and request.span.end <= @needs[request.file].size
      and if @needs[request.file].overwritten_at is some(moment) {
        @passes[request.pass].at < moment
      }
  }

  // No byte is asked for twice, within a pass or across passes.
  claim every i, one in @requests {
    every j, other in @requests {
      every at: Int {
        if one.asks_for(other.file, at) and other.span.has(at) { i == j }
      }
    }
  }

  // No pass exceeds either of its budgets, since what's spare is never negative.
  claim are_left_by(@spare, @passes, @requests)

  // Every missing byte is either asked for or deferred, and nothing else is deferred.
  claim @deferred.size == @needs.size and every file, need in @needs {
    every at: Int {
      @deferred[file].has(at)
        == (need.missing.has(at) and not any request in @requests { request.asks_for(file, at) })
    }
  }

pub fn Schedule.of(needs: [Need], passes: [Pass], requests: [Request]) -> Schedule {
  require requests.all(request => request.pass < passes.size and request.file < needs.size)
  claim if succeeds {
    result.needs == needs and result.passes == passes and result.requests == requests
  }

  for request in requests {
    need = needs[request.file]
    if request.span.end > need.size { fail Problem.past_end(need.file, need.size) }
    if not passes[request.pass].reaches(need) {
      fail Problem.out_of_reach(passes[request.pass].name, need.file)
    }
  }

  if find_overlap(requests) is some(request) {
    fail Problem.overlap(needs[request.file].file, request.span.start)
  }

  asked = bytes_by_file(requests, needs.size)
  Schedule {
    needs,
    passes,
    requests,
    spare: spare_budgets(passes, requests),
    deferred: List.filled_by(needs.size, file => needs[file].missing.minus(asked[file])),
  }
}

// Returns the positions of the needs, by overwrite time and then in the manifest's order.
pub fn Schedule.files_by_overwrite(self) -> List<Size> {
  claim result.size == @needs.size and every file in result { file < @needs.size }
  claim every file in 0..@needs.size { result.has(file) }
  claim every later in 0..result.size {
    every earlier in 0..later {
      not @needs[result[later]].is_overwritten_before(@needs[result[earlier]])
    }
  }

  files: List<Size> = List.filled_by(@needs.size, file => file)
  files.sorted_by(file => @needs[file].deadline())
}

// Within a pass, they're by overwrite time, then in the manifest's order, and then by offset.
pub fn Schedule.requests_by_pass(self) -> List<Request> {
  claim is_permutation(result, @requests)
  claim every later in 0..result.size {
    every earlier in 0..later { result[earlier].pass <= result[later].pass }
  }

  @requests.sorted_by(each => (each.pass, @needs[each.file].deadline(), each.file, each.span.start))
}

pub fn Schedule.deferred_bytes(self) -> Int { @deferred.sum(ranges => ranges.byte_count()) }

// Why any of this file's bytes would be deferred.
pub fn Schedule.reason_for(self, file: Size) -> Reason {
  reach = @reach(file)
  if reach == 0 { :overwritten } else if reach == @passes.size { :budget } else { :lost }
}

// How many of the passes reach this file. They're in time order, so those are the first ones.
pub fn Schedule.reach(self, file: Size) -> Size {
  @passes.count(pass => pass.reaches(@needs[file]))
}

spec fn never_overlap(requests: [Request]) -> Bool {
  every i, one in requests {
    every j, other in requests {
      i == j
        or one.file != other.file
        or one.span.end <= other.span.start
        or other.span.end <= one.span.start
    }
  }
}

// Returns a request that begins inside another.
fn find_overlap(requests: [Request]) -> Request? {
  claim (result is none) == never_overlap(requests)

  sorted = requests.sorted_by(request => (request.file, request.span.start))
  for i in 1..sorted.size {
    invariant every b in 0..min(i, sorted.size) {
      every a in 0..b {
        sorted[a].file < sorted[b].file or sorted[a].span.end <= sorted[b].span.start
      }
    }

    if sorted[i].file == sorted[i - 1].file and sorted[i].span.start < sorted[i - 1].span.end {
      return sorted[i]
    }
  }

  none
}

spec fn are_left_by(spare: [Budget], passes: [Pass], requests: [Request]) -> Bool {
  spare.size == passes.size and every i, pass in passes {
    commands_in(requests, i) + spare[i].commands == pass.budget.commands
      and bytes_in(requests, i) + spare[i].bytes == pass.budget.bytes
  }
}

fn spare_budgets(passes: [Pass], requests: [Request]) -> List<Budget> {
  claim if succeeds { are_left_by(result, passes, requests) }

  var spare = passes.map(pass => pass.budget)
  for request in requests {
    edit left = spare[request.pass]
    name = passes[request.pass].name
    if left.commands == 0 { fail Problem.too_many_commands(name) }
    if left.bytes < request.span.length() { fail Problem.too_many_bytes(name) }
    left.commands -= 1
    left.bytes -= request.span.length()
  }

  spare
}

// Returns the bytes that these requests ask of each file.
pub fn bytes_by_file(requests: [Request], file_count: Size) -> List<Ranges> {
  claim result.size == file_count
  claim every file, asked in result {
    every at: Int {
      asked.has(at) == any request in requests { request.asks_for(file, at) }
    }
  }

  var spans = List.filled(file_count, List<Span>())
  for done, request in requests {
    invariant every earlier in requests[..done] {
      earlier.file < file_count and spans[earlier.file].has(earlier.span)
    }

    invariant every file, of_file in spans {
      every span in of_file {
        any earlier in requests[..done] { earlier.file == file and earlier.span == span }
      }
    }

    spans[request.file].push(request.span)
  }

  spans.map(of_file => Ranges.of(of_file))
}
