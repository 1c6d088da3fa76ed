// A plan as an analyst sends it to be sealed, with every limit that only a new plan has. A `Plan`
// has looser ones, since it has to go on reading those that earlier releases sealed.
//
// The limits are in two places here, because of when each is refused:
// 1. Those in the types, as the body is read, whoever sent it.
// 2. The one in `NewPlan.accept`, once `State.seal` has checked the caller and the stage.
import json { Json }
import ./bad_input { invalid }
import ./plan { Alpha, Exclusions, Measures, Number, Plan, Thresholds, Value, has_measures_for }

pub data NewPlan {
  measures: Measures,
  exclusions: Exclusions = [],
  thresholds: NewThresholds = NewThresholds {},
}
  where has_measures_for(measures, exclusions),
    "an exclusion names a measure that isn't in the plan"

pub NewPlan is Json

pub type StrictAlpha = Number where 0 < it <= 0.2, "must be above 0 and at most 0.2"
pub type StrictShare = Number where 0 <= it <= 0.2, "must be 0 to 0.2"

const usual = Thresholds {}

pub data NewThresholds {
  alpha: StrictAlpha = usual.alpha,
  min_gain: Value where it >= 0 = usual.min_gain,
  min_visitors: Int where it >= 2 = usual.min_visitors,
  traffic_alpha: Alpha = usual.traffic_alpha,
  max_crossover: StrictShare = usual.max_crossover,
}

// This is the only way for another module to get the plan.
pub fn NewPlan.accept(self) -> Plan {
  accepted = @plan()
  if accepted.primary().kind is :rate and accepted.thresholds.min_gain >= 1 {
    fail invalid("thresholds.min_gain", "must be below 1 for a rate, as 0.02 is two points")
  }

  accepted
}

fn NewPlan.plan(self) -> Plan {
  NewThresholds { alpha, min_gain, min_visitors, traffic_alpha, max_crossover } = @thresholds
  thresholds = Thresholds { alpha, min_gain, min_visitors, traffic_alpha, max_crossover }
  Plan { measures: @measures, exclusions: @exclusions, thresholds }
}
