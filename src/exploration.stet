// An analysis that's added after unmasking. It has findings, but no verdict.
import json { Json }
import ./bad_input { invalid }
import ./design { Name, Title, are_distinct }
import ./findings { Findings }
import ./plan { Alpha, Exclusions, Plan, Thresholds, has_measures_for }

pub type MeasureNames = List<Name>
  where it.size >= 1 and are_distinct(it.map(name => name)),
    "must name one or more different measures"

// What's left out is as in the sealed plan.
pub data Question { title: Title, measures: MeasureNames, exclusions: Exclusions?, alpha: Alpha? }
pub Question is Json

// `varied` is the sealed plan with this question's exclusions and alpha.
pub spec fn Question.varies(self, sealed: Plan, varied: Plan) -> Bool {
  varied.measures == sealed.measures
    and varied.exclusions == (@exclusions else sealed.exclusions)
    and varied.thresholds.alpha == (@alpha else sealed.thresholds.alpha)
    and Thresholds { ..varied.thresholds, alpha: sealed.thresholds.alpha } == sealed.thresholds
}

pub fn Question.vary(self, sealed: Plan) -> Plan {
  claim if succeeds { @varies(sealed, result) }

  for at, name in @measures {
    if not sealed.measures.any(measure => measure.name == name) {
      fail invalid("measures[{at}]", "isn't a measure in the plan")
    }
  }

  exclusions = @exclusions else sealed.exclusions
  has_flags = exclusions.all(it => it is not :flag(_) or sealed.has_flag(it.reason()))
  if not has_flags or not has_measures_for(sealed.measures, exclusions) {
    fail invalid("exclusions", "must use only the plan's measures and flags")
  }

  thresholds = Thresholds { ..sealed.thresholds, alpha: @alpha else sealed.thresholds.alpha }
  Plan { measures: sealed.measures, exclusions, thresholds }
}

// There's no other label to give one.
pub type Label = | exploratory

pub data Exploration {
  label: Label = :exploratory,
  question: Question,
  added_by: Text,
  added_at: Moment,
  findings: Findings,
}

pub Exploration is Json
