// How many more visitors a test needs before every version has the plan's `min_visitors`.
import ./design { Version }

const most_shown = 1_000_000_000

// Shared out exactly by the weights, `more` visitors would bring every version up to the minimum.
spec fn would_fill(more: Int, versions: [Version], counted: [Int], min_visitors: Int) -> Bool {
  weights = versions.sum(version => Int(version.weight))
  counted.size == versions.size and every at, version in versions {
    more * version.weight >= (min_visitors - counted[at]) * weights
  }
}

// It's the fewest that would, or a billion if that's fewer.
pub spec fn is_needed(needed: Int, versions: [Version], counted: [Int], min_visitors: Int) -> Bool {
  0 <= needed <= 1_000_000_000
    and (needed == 1_000_000_000 or would_fill(needed, versions, counted, min_visitors))
    and (needed == 0 or not would_fill(needed - 1, versions, counted, min_visitors))
}

// `counted` has a number of visitors for each version.
pub fn visitors_needed(versions: [Version], counted: [Int], min_visitors: Int) -> Int {
  require counted.size == versions.size
  claim is_needed(result, versions, counted, min_visitors)

  weights = versions.sum(version => Int(version.weight))
  var needed = 0
  for at, version in versions {
    if counted[at] >= min_visitors { continue }

    // A version gets no more than all of the visitors, so a larger shortfall is shown the same.
    short = min(min_visitors - counted[at], most_shown)
    needed = max(needed, (short * weights).ceil_div(version.weight))
  }

  min(needed, most_shown)
}
