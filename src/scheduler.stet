// Chooses which ranges to request in each pass. Schedule checks the choice.
import ./layout { Layout, Share }
import ./planner
import ./runs { Gap, gaps_of, runs_of }
import ./schedule { Request, Schedule }

// Returns the sent requests, and new ones for what they leave.
pub fn make_schedule(sent: Schedule) -> Schedule {
  claim result.needs == sent.needs and result.passes == sent.passes
  claim sent.requests.is_prefix_of(result.requests)

  chosen = if sent.passes.size == 1 and sent.requests.is_empty() {
    as_planned(sent)
  } else {
    choose_requests(sent)
  }

  Schedule.of(sent.needs, sent.passes, sent.requests + chosen) catch e {
    panic("the scheduler broke a rule: {e}")
  }
}

fn as_planned(sent: Schedule) -> List<Request> {
  var requests = List<Request>()
  for file, planned in planner.make_plan(sent.needs, sent.spare[0], sent.passes[0].at).files {
    for span in planned.requests.spans {
      requests.push(Request { pass: 0, file, span, is_sent: false })
    }
  }

  requests
}

fn choose_requests(sent: Schedule) -> List<Request> {
  gaps = gaps_of(sent)
  runs = runs_of(gaps, List.filled(gaps.size, false))
  Layout.of(gaps, runs, sent.spare, List.filled(sent.spare.size, List<Share>())).requests(gaps)
}
