// The checks that say whether an experiment's data can be trusted.
import json { Json }
import math
import ./design { Version }
import ./plan { Alpha, Share, Thresholds }
import ./probability { PValue, chi_square_tail, is_at_most, p_value }
import ./tally { Tally }

pub data SplitCheck { p_value: PValue, passed: Bool }
pub SplitCheck is Json

// Pearson's chi-square test of each version's visitors against its planned share.
fn split_p_value(versions: [Version], counts: [Int]) -> PValue {
  require counts.size == versions.size >= 2

  // Sorting drops the versions' order, which is masked.
  pearson_p_value(shares(versions, counts).sorted())
}

// Each version's weight, and its number of visitors.
fn shares(versions: [Version], counts: [Int]) -> List<(Int, Int)> {
  List.filled_by(versions.size, at => (Int(versions[at].weight), counts[at]))
}

fn pearson_p_value(groups: [(Int, Int)]) -> PValue {
  (weights, visitors) = (groups.sum(group => group.0), groups.sum(group => group.1))
  if visitors == 0 { return 1 }

  var statistic = math.ExactSum()
  for (weight, count) in groups {
    expected = F64(visitors * weight) / F64(weights)
    statistic.add((F64(count) - expected).powi(2) / expected)
  }

  p_value(chi_square_tail(statistic.value(), groups.size - 1))
}

// If two versions have the same weight, a check can't tell which of them had which visitors.
pub proof fn SplitCheck.ignores_swap(
  self,
  other: SplitCheck,
  versions: [Version],
  counts: [Int],
  alpha: Alpha,
  i: Size,
  j: Size,
) {
  require i < versions.size, j < versions.size, versions[i].weight == versions[j].weight
  require @judges(versions, counts, alpha), other.judges(versions, counts.swapped(i, j), alpha)
  claim self == other

  prove shares(versions, counts.swapped(i, j)) == shares(versions, counts).swapped(i, j)
  prove is_permutation(shares(versions, counts.swapped(i, j)), shares(versions, counts))
  prove shares(versions, counts.swapped(i, j)).sorted() == shares(versions, counts).sorted()
}

// To a proof this is none if the test panics, so a claim that uses it can't panic itself.
fn known_p_value(versions: [Version], counts: [Int]) -> PValue? { split_p_value(versions, counts) }

// It's the test of these counts, and it failed just if its p-value is at or below `alpha`.
pub spec fn SplitCheck.judges(self, versions: [Version], counts: [Int], alpha: Alpha) -> Bool {
  counts.size == versions.size
    and 2 <= versions.size <= Size.max_items()
    and known_p_value(versions, counts) == some(@p_value)
    and @passed == (@p_value.units > alpha.units * 1_000)
}

pub fn check_split(versions: [Version], counts: [Int], alpha: Alpha) -> SplitCheck {
  claim result.judges(versions, counts, alpha)

  p = split_p_value(versions, counts)
  SplitCheck { p_value: p, passed: not is_at_most(p, alpha) }
}

pub data CrossoverCheck { saw_several: Int, exposed: Int, passed: Bool }
pub CrossoverCheck is Json

// It passed just if those who saw several versions are at most that share of all who saw any.
pub spec fn CrossoverCheck.judges(self, saw_one: Int, saw_several: Int, most: Share) -> Bool {
  @saw_several == saw_several
    and @exposed == saw_one + saw_several
    and @passed == (saw_several * 1_000_000 <= (saw_one + saw_several) * most.units)
}

pub fn check_crossover(saw_several: Int, exposed: Int, most: Share) -> CrossoverCheck {
  CrossoverCheck { saw_several, exposed, passed: saw_several * 1_000_000 <= exposed * most.units }
}

// The split is checked twice. The site may have assigned visitors unevenly, and the cleaning may
// have taken more from one version than from another.
pub data Checks {
  assigned_split: SplitCheck,
  counted_split: SplitCheck,
  crossover: CrossoverCheck,
  enough_visitors: Bool,
}

pub Checks is Json

pub fn Checks.passes_traffic(self) -> Bool { @assigned_split.passed and @counted_split.passed }

// Each check judges its own counts by its own threshold. `assigned` and `counted` have a number of
// visitors for each version.
pub spec fn Checks.judge(
  self,
  versions: [Version],
  thresholds: Thresholds,
  assigned: [Int],
  counted: [Int],
  saw_several: Int,
) -> Bool {
  @assigned_split.judges(versions, assigned, thresholds.traffic_alpha)
    and @counted_split.judges(versions, counted, thresholds.traffic_alpha)
    and @crossover.judges(assigned.sum(), saw_several, thresholds.max_crossover)
    and @enough_visitors == every visitors in counted { visitors >= thresholds.min_visitors }
}

pub fn run(versions: [Version], thresholds: Thresholds, tally: Tally) -> Checks {
  claim result.judge(
    versions,
    thresholds,
    tally.groups.map(group => Int(group.assigned)),
    tally.groups.map(group => Int(group.counted)),
    tally.crossovers,
  )
  claim result.enough_visitors
    == every group in tally.groups { group.counted >= thresholds.min_visitors }

  assigned = tally.groups.map(group => Int(group.assigned))
  counted = tally.groups.map(group => Int(group.counted))
  exposed = assigned.sum() + tally.crossovers
  Checks {
    assigned_split: check_split(versions, assigned, thresholds.traffic_alpha),
    counted_split: check_split(versions, counted, thresholds.traffic_alpha),
    crossover: check_crossover(tally.crossovers, exposed, thresholds.max_crossover),
    enough_visitors: tally.groups.all(group => group.counted >= thresholds.min_visitors),
  }
}
