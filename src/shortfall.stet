// How many more visitors a test needs before every version has the plan's `min_visitors`.
import ./design { Version }

const most_shown = 1_000_000_000

// `counted` has a number of visitors for each version.
pub fn visitors_needed(versions: [Version], counted: [Int], min_visitors: Int) -> Int {
  require counted.size == versions.size

  weights = versions.sum(version => Int(version.weight))
  var needed = 0
  for at, version in versions {
    if counted[at] >= min_visitors { continue }

    // A version gets no more than all of the visitors, so a larger shortfall is shown the same.
    short = min(min_visitors - counted[at], most_shown)
    needed = max(needed, (short * weights).ceil_div(version.weight))
  }

  min(needed, most_shown)
}
