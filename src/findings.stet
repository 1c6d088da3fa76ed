// What the data shows, with the versions under their own names.
import json { Json }
import ./checks { Checks }
import ./design { Version }
import ./holm
import ./plan { Alpha, Number, Plan }
import ./probability { PValue, is_at_most }
import ./tally { Accounting, Tally }

// One version against the control, on one measure. `gain` is positive if the version did better,
// whichever direction that is for the measure.
pub data Comparison {
  version: Text,
  measure: Text,
  gain: Number,
  p_value: PValue,
  adjusted_p_value: PValue = 1,
  significant: Bool = false,
}

pub data NamedGroup { version: Text, assigned: Int, counted: Int, means: Map<Text, Number> }

pub data Findings {
  visitors: Accounting,
  checks: Checks,
  groups: List<NamedGroup>,
  comparisons: List<Comparison>,
}

pub Findings is Json

// `tested` names the measures to compare. All of their comparisons are corrected as one family.
pub fn Findings.new(versions: [Version], plan: Plan, tested: [Text], tally: Tally) -> Findings {
  claim result.visitors.covers(tally.visitors)
  claim follow_holm(result.comparisons, plan.thresholds.alpha)

  var groups = List<NamedGroup>()
  for at, group in tally.groups {
    means = group.means(plan.measures)
    groups.push(NamedGroup {
      version: versions[at].name,
      assigned: group.assigned,
      counted: group.counted,
      means,
    })
  }

  Findings {
    visitors: tally.accounting(),
    checks: checks.run(versions, plan.thresholds, tally),
    groups,
    comparisons: corrected(compare(versions, plan, tested, tally), plan.thresholds.alpha),
  }
}

fn compare(versions: [Version], plan: Plan, tested: [Text], tally: Tally) -> List<Comparison> {
  // A variance takes two visitors, and leaving out just that version would soften the correction.
  if tally.groups.any(group => group.counted < 2) { return [] }

  var comparisons = List<Comparison>()
  for at in 1..versions.size {
    for column, measure in plan.measures {
      if not tested.has(measure.name) { continue }
      (challenger, control) = (tally.groups[at].samples[column], tally.groups[0].samples[column])
      comparisons.push(Comparison {
        version: versions[at].name,
        measure: measure.name,
        gain: match measure.better {
          :higher => challenger.mean_above(control)
          :lower => control.mean_above(challenger)
        },
        p_value: challenger.test_against(control, measure.kind),
      })
    }
  }

  comparisons
}

// Just those are marked significant that Holm's procedure, run on them all, gets past.
pub spec fn follow_holm(comparisons: [Comparison], alpha: Alpha) -> Bool {
  every one in comparisons {
    one.significant
      == holm.gets_past(comparisons.map(it => it.p_value), one.p_value, alpha.units * 1_000)
  }
}

fn corrected(comparisons: [Comparison], alpha: Alpha) -> List<Comparison> {
  claim follow_holm(result, alpha)

  family = comparisons.map(it => it.p_value)
  var marked = List<Comparison>()
  for at, one in comparisons {
    invariant marked.map(it => it.p_value) == family[..at]
    invariant every done in marked {
      done.significant == holm.gets_past(family, done.p_value, alpha.units * 1_000)
    }

    adjusted = holm.adjust(family, one.p_value)
    marked.push(Comparison {
      ..one,
      adjusted_p_value: adjusted,
      significant: is_at_most(adjusted, alpha),
    })
  }

  marked
}
