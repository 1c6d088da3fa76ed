// The decision plan that the analysts seal: their measures, exclusions and thresholds.
// new_plan.stet has the tighter limits on one that's being sealed now.
import json { Json }
import ./design { Name, are_distinct }

// Values are exact, so that a gain which just meets a threshold isn't lost to rounding.
pub type Number = Decimal(6)
pub type Value = Number where -1_000_000_000 <= it <= 1_000_000_000
pub type Share = Number where 0 <= it <= 1
pub type Alpha = Number where 0 < it < 1, "must be above 0 and below 1"

// A rate is 0 or 1 for each visitor, and an amount is any value.
pub type Kind = rate | amount
pub type Direction = higher | lower

// The primary measure picks the winner, and a guardrail can rule a version out. One that's only
// recorded isn't tested, and is there for exclusions and exploratory analyses.
pub type Purpose = primary | guardrail | recorded

pub type Loss = Number where 0 < it <= 1_000_000_000, "must be above 0 and at most a billion"

pub data Measure {
  name: Name,
  kind: Kind,
  purpose: Purpose,
  better: Direction = :higher,
  max_loss: Loss? = none,  // the largest loss in the mean that's acceptable
}
  where max_loss is not some(cap) or (purpose is :guardrail and (kind is :amount or cap < 1)),
    "only a guardrail can have a max_loss, and a rate's must be below 1"

type DistinctMeasures = List<Measure>
  where it.size <= 20 and are_distinct(it.map(measure => measure.name)),
    "must be at most 20 measures with different names"

pub type Measures = DistinctMeasures
  where it.count(measure => measure.purpose is :primary) == 1,
    "must have exactly one primary measure"

// `flag` excludes the visitors that an analyst flags with its reason. `outside` excludes those
// whose measure is below `min` or above `max`.
pub type Exclusion = flag(Flag) | outside(Range)
pub Exclusion is Json { tag = :member("type") }

pub data Flag { reason: Name }

pub data Range { reason: Name, measure: Name, min: Value? = none, max: Value? = none }
  where is_interval(min, max), "needs a min or a max, and the min can't be above the max"

fn is_interval(low: Value?, high: Value?) -> Bool {
  match (low, high) {
    (some(from), some(to)) => from <= to
    (none, none) => false
    else => true
  }
}

pub fn Exclusion.reason(self) -> Str {
  match self {
    :flag(flag) => flag.reason
    :outside(range) => range.reason
  }
}

// The reasons for which every plan excludes a visitor, before any of its own.
pub type BuiltInReason = no_exposure | saw_several_versions | no_result

pub spec fn are_reasons_of(reasons: [Text], exclusions: [Exclusion]) -> Bool {
  reasons.size == 3 + exclusions.size
    and reasons[0] == "no_exposure"
    and reasons[1] == "saw_several_versions"
    and reasons[2] == "no_result"
    and every at, exclusion in exclusions { reasons[3 + at] == exclusion.reason() }
}

pub fn all_reasons(exclusions: [Exclusion]) -> List<Text> {
  claim are_reasons_of(result, exclusions)

  var reasons: List<Text> = BuiltInReason.all.map(reason => "{reason.name}")
  for exclusion in exclusions { reasons.push(exclusion.reason()) }
  reasons
}

pub type Exclusions = List<Exclusion>
  where it.size <= 50 and are_distinct(all_reasons(it)),
    "must be at most 50 exclusions, each with a reason of its own"

pub data Thresholds {
  alpha: Alpha = 0.05,                    // for all of the comparisons together
  min_gain: Value where it >= 0 = 0,      // in the primary measure's own units
  min_visitors: Int where it >= 2 = 100,  // counted in each version
  traffic_alpha: Alpha = 0.001,           // The traffic check fails at or below this p-value.
  max_crossover: Share = 0.01,            // of exposed visitors, who saw several versions
}

pub data Plan {
  measures: Measures,
  exclusions: Exclusions = [],
  thresholds: Thresholds = Thresholds {},
}
  where has_measures_for(measures, exclusions),
    "an exclusion names a measure that isn't in the plan"

pub Plan is Json

pub fn Plan.primary(self) -> Measure {
  @measures.first_where(measure => measure.purpose is :primary) else panic("a plan has one")
}

pub fn Plan.guardrails(self) -> List<Measure> {
  @measures.filter(measure => measure.purpose is :guardrail)
}

pub spec fn Plan.tested_names(self) -> [Text] {
  @measures.filter(it => it.purpose is :primary or it.purpose is :guardrail).map(it => it.name)
}

pub fn Plan.tested_measures(self) -> List<Text> {
  claim result == @tested_names()
  claim every measure in @measures {
    result.has(measure.name) == (measure.purpose is not :recorded)
  }

  @measures.filter(measure => measure.purpose is not :recorded).map(measure => measure.name)
}

pub fn Plan.has_flag(self, reason: Str) -> Bool {
  @exclusions.any(exclusion => exclusion is :flag(flag) and flag.reason == reason)
}

pub fn has_measures_for(measures: [Measure], exclusions: [Exclusion]) -> Bool {
  exclusions.all(exclusion => match exclusion {
    :flag(_) => true
    :outside(range) => measures.any(measure => measure.name == range.measure)
  })
}
