// The checks that say whether an experiment's data can be trusted.
import json { Json }
import math
import ./design { Version }
import ./plan { Alpha, Share, Thresholds }
import ./probability { PValue, chi_square_tail, is_at_most, p_value }
import ./tally { Tally }

pub data SplitCheck { p_value: PValue, passed: Bool }
pub SplitCheck is Json

// Pearson's chi-square test of each version's visitors against its planned share.
pub fn check_split(versions: [Version], counts: [Int], alpha: Alpha) -> SplitCheck {
  require counts.size == versions.size >= 2
  claim result.passed == (result.p_value.units > alpha.units * 1_000)

  (visitors, weights) = (counts.sum(), versions.sum(version => Int(version.weight)))
  if visitors == 0 { return SplitCheck { p_value: 1, passed: true } }

  // An exact sum doesn't depend on the versions' order, which is masked.
  var statistic = math.ExactSum()
  for at, version in versions {
    expected = F64(visitors * version.weight) / F64(weights)
    statistic.add((F64(counts[at]) - expected).powi(2) / expected)
  }

  p = p_value(chi_square_tail(statistic.value(), versions.size - 1))
  SplitCheck { p_value: p, passed: not is_at_most(p, alpha) }
}

pub data CrossoverCheck { saw_several: Int, exposed: Int, passed: Bool }
pub CrossoverCheck is Json

pub fn check_crossover(saw_several: Int, exposed: Int, most: Share) -> CrossoverCheck {
  CrossoverCheck { saw_several, exposed, passed: saw_several * 1_000_000 <= exposed * most.units }
}

// The split is checked twice. The site may have assigned visitors unevenly, and the cleaning may
// have taken more from one version than from another.
pub data Checks {
  assigned_split: SplitCheck,
  counted_split: SplitCheck,
  crossover: CrossoverCheck,
  enough_visitors: Bool,
}

pub Checks is Json

pub fn Checks.passes_traffic(self) -> Bool { @assigned_split.passed and @counted_split.passed }

pub fn run(versions: [Version], thresholds: Thresholds, tally: Tally) -> Checks {
  claim result.enough_visitors
    == every group in tally.groups { group.counted >= thresholds.min_visitors }

  assigned = tally.groups.map(group => Int(group.assigned))
  counted = tally.groups.map(group => Int(group.counted))
  exposed = assigned.sum() + tally.crossovers
  Checks {
    assigned_split: check_split(versions, assigned, thresholds.traffic_alpha),
    counted_split: check_split(versions, counted, thresholds.traffic_alpha),
    crossover: check_crossover(tally.crossovers, exposed, thresholds.max_crossover),
    enough_visitors: tally.groups.all(group => group.counted >= thresholds.min_visitors),
  }
}
