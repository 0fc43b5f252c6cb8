// Finds the bridges that pay for themselves, when not everything can be fetched.
//
// Give a command a price and a missing byte a worth, both in bytes of bridge, and one scan finds
// the runs that gain the most. No other runs fetch more with as few commands and bytes. So this
// searches for the price and the worth at which those runs just fit the budgets.
import /src/resend/gaps { Gap, bridge_width }

data Choice { crossed: List<Bool>, commands: Int, bytes: Int }

// Says whether each gap is worth merging with the one before. The first `required` are all fetched.
pub fn paying_merges(gaps: [Gap], required: Size, commands: Int, bytes: Int) -> List<Bool> {
  (worth, _) = bisect(worth => within_commands(gaps, required, worth, commands).bytes > bytes)
  within_commands(gaps, required, worth, commands).crossed
}

fn within_commands(gaps: [Gap], required: Size, worth: F64, commands: Int) -> Choice {
  (_, price) = bisect(price => best_choice(gaps, required, worth, price).commands <= commands)
  best_choice(gaps, required, worth, price)
}

// Returns two numbers about 2% apart, between which the test turns true.
fn bisect(is_high: fn(F64) -> Bool) -> (F64, F64) {
  var low = 1e-15, high = 1e20
  for _ in 0..12 {
    middle = (low * high).sqrt()
    if is_high(middle) { high = middle } else { low = middle }
  }

  (low, high)
}

fn best_choice(gaps: [Gap], required: Size, worth: F64, price: F64) -> Choice {
  var choice = Choice { crossed: List.filled(gaps.size, false), commands: 0, bytes: 0 }

  // `loss` is how much less the best runs so far would gain if they had to include the latest gap.
  var pays = List.filled(gaps.size, true), loss = 0.0
  for i, gap in gaps {
    var cost = price
    if gap.can_merge and loss + F64(bridge_width(gaps, i)) < price {
      cost = loss + F64(bridge_width(gaps, i))
      choice.crossed[i] = true
    }

    loss = if i < required { 0.0 } else { max(cost - worth * F64(gap.span.length()), 0.0) }
    pays[i] = loss == 0.0
  }

  // A gap is fetched if it pays for itself, or leads to one that's fetched.
  var leads_on = false
  for i, gap in reverse gaps {
    is_fetched = leads_on or pays[i]
    leads_on = is_fetched and choice.crossed[i]
    choice.crossed[i] = leads_on
    if is_fetched { choice.bytes += gap.span.length() }
    if leads_on {
      choice.bytes += bridge_width(gaps, i)
    } else if is_fetched {
      choice.commands += 1
    }
  }

  choice
}
