// How many more visitors a test needs before every version has the plan's `min_visitors`.
import ./design { Version, Weight }

const most_shown = 1_000_000_000

// A version's exact share of `more` visitors would make up for being `short` of the minimum.
spec fn makes_up(more: Int, short: Int, weight: Int, weights: Int) -> Bool {
  more * weight >= short * weights
}

spec fn would_fill(more: Int, versions: [Version], counted: [Int], min_visitors: Int) -> Bool {
  weights = versions.sum(version => Int(version.weight))
  counted.size == versions.size and every at, version in versions {
    makes_up(more, min_visitors - counted[at], version.weight, weights)
  }
}

// It's the fewest that would bring every version up to the minimum, or a billion if that's fewer.
pub spec fn is_needed(needed: Int, versions: [Version], counted: [Int], min_visitors: Int) -> Bool {
  0 <= needed <= 1_000_000_000 and every more in 0..1_000_000_000 {
    would_fill(more, versions, counted, min_visitors) == (more >= needed)
  }
}

// `counted` has a number of visitors for each version.
pub fn fewest(versions: [Version], counted: [Int], min_visitors: Int) -> Int {
  require counted.size == versions.size
  claim is_needed(result, versions, counted, min_visitors)
  claim (result == 0) == every visitors in counted { visitors >= min_visitors }

  weights = versions.sum(version => Int(version.weight))
  var needed = 0
  for at, version in versions {
    invariant 0 <= needed <= most_shown
    invariant every more in 0..most_shown {
      (more >= needed) == every done in 0..at {
        makes_up(more, min_visitors - counted[done], versions[done].weight, weights)
      }
    }

    needed = max(needed, needed_to_make_up(min_visitors - counted[at], version.weight, weights))
  }

  needed
}

fn needed_to_make_up(short: Int, weight: Weight, weights: Int) -> Int {
  require weight <= weights
  claim 0 <= result <= most_shown
  claim every more in 0..most_shown { makes_up(more, short, weight, weights) == (more >= result) }

  if short <= 0 { return 0 }

  // The answer is never less than `short`, and a vast one would overflow the product.
  if short >= most_shown { return most_shown }
  min((short * weights).ceil_div(weight), most_shown)
}

// If two versions have the same weight, the number can't tell which of them had which visitors.
pub proof fn ignores_swap(
  needed: Int,
  other: Int,
  versions: [Version],
  counted: [Int],
  min_visitors: Int,
  i: Size,
  j: Size,
) {
  require i < versions.size, j < versions.size, versions[i].weight == versions[j].weight
  require counted.size == versions.size, is_needed(needed, versions, counted, min_visitors)
  require is_needed(other, versions, counted.swapped(i, j), min_visitors)
  claim needed == other
}
