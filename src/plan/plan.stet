// A request list that has passed the rules. Whatever chooses the requests, only a Plan is printed.
import /src/ranges { Offset, Ranges, Span }
import /src/resend/budget { Budget }
import /src/resend/division { divide_all }
import /src/resend/needs { Need, Reason }
import /src/resend/sizes { Longest }

// `requests` divides the `requested` ranges, and each of them is one command.
pub type FilePlan {
  pub readonly need: Need,
  pub readonly requested: Ranges,
  pub readonly requests: List<Span>,
  pub readonly deferred: Ranges,
}
  // No two requests overlap.
  claim every i in 0..@requests.size {
    every j in 0..@requests.size {
      every at: Int {
        if @requests[i].has(at) and @requests[j].has(at) { i == j }
      }
    }
  }

  // The requests ask for just the bytes of those ranges.
  claim every at: Int { ranges.covers(@requests, at) == @requested.has(at) }
  claim @requests.sum(span => span.end - span.start)
    == @requested.spans.sum(span => span.end - span.start)

  // Every missing byte is either requested or deferred, and nothing else is deferred.
  claim every at: Int {
    @deferred.has(at) == (@need.missing.has(at) and not ranges.covers(@requests, at))
  }

// Some of the file is deferred, though it could still be fetched.
pub spec fn FilePlan.waits(self, resend_at: Moment) -> Bool {
  @deferred.spans.size > 0 and not @need.is_overwritten(resend_at)
}

// Why any of the file's bytes would be deferred.
pub fn FilePlan.reason(self, resend_at: Moment) -> Reason {
  if @need.is_overwritten(resend_at) { :overwritten } else { :budget }
}

// Each request has exactly `longest` bytes, counted from its range's start, or is what remains.
pub spec fn FilePlan.is_divided_by(self, longest: Longest) -> Bool {
  @requests.size == division.commands_in(@requested.spans, longest) and every request in @requests {
    any range in @requested.spans { division.is_request_of(request, range, longest) }
  }
}

fn FilePlan.new(need: Need, requested: Ranges, longest: Longest) -> FilePlan {
  claim result.need == need and result.requested == requested
  claim result.is_divided_by(longest)

  requests = divide_all(requested, longest)
  FilePlan { need, requested, requests, deferred: need.missing.minus(requested) }
}

pub type Plan { pub readonly files: List<FilePlan>, pub readonly budget: Budget }
  // It never uses more commands or more bytes than we have.
  claim @files.sum(file => file.requests.size) <= @budget.commands
  claim @files.sum(file => file.requests.sum(span => span.end - span.start)) <= @budget.bytes

pub spec fn Plan.commands_used(self) -> Int { @files.sum(file => file.requests.size) }

pub spec fn Plan.bytes_used(self) -> Int {
  @files.sum(file => file.requests.sum(span => span.end - span.start))
}

// Returns the files with the soonest overwrite first.
pub fn Plan.by_urgency(self) -> List<FilePlan> {
  claim never panics
  claim is_permutation(result, @files)
  claim every later in 0..result.size {
    every earlier in 0..later {
      not result[later].need.is_overwritten_before(result[earlier].need)
    }
  }

  @files.sorted_by(file => file.need.deadline())
}

// `requested` has an entry for each need. Returns none if their requests exceed the budget.
pub fn Plan.of(needs: [Need], requested: [Ranges], budget: Budget, longest: Longest) -> Plan? {
  require requested.size == needs.size
  claim (result is not none)
    == (requested.sum(of_file => division.commands_in(of_file.spans, longest)) <= budget.commands
      and requested.sum(of_file => of_file.spans.sum(span => span.end - span.start))
        <= budget.bytes)
  claim if result is some(plan) {
    plan.budget == budget and plan.files.size == needs.size and every i in 0..needs.size {
      plan.files[i].need == needs[i]
        and plan.files[i].requested == requested[i]
        and plan.files[i].is_divided_by(longest)
    }
  }

  files = List.filled_by(needs.size, i => FilePlan.new(needs[i], requested[i], longest))
  commands = files.sum(file => i128(file.requests.size))
  bytes = files.sum(file => i128(file.requested.byte_count()))
  if commands > budget.commands or bytes > budget.bytes { return none }
  Plan { files, budget }
}
