// What the data shows, with the versions under their own names.
import json { Json }
import ./checks { Checks }
import ./design { Version }
import ./holm
import ./plan { Alpha, Direction, Measure, Number, Plan, Value, are_reasons_of }
import ./probability { PValue, is_at_most }
import ./sample { Interval, is_mean_above, mean_gap }
import ./tally { Accounting, Tally, assigned_to, counted_in, values_in }
import ./visitor { Visitor }

pub type Effect = better | same | worse

// One version against the control, on one measure. `gain` is positive if the version did better,
// whichever direction that is for the measure. It's cut to 6 places, so it may be 0 for a real
// difference, and only `effect` says which way that goes. Findings that an earlier release saved
// may have no `interval` or `effect` at all.
pub data Comparison {
  version: Text,
  measure: Text,
  gain: Number,
  interval: Interval? = none,  // An amount that varies within neither version has none.
  effect: Effect? = none,
  p_value: PValue,
  adjusted_p_value: PValue = 1,
  significant: Bool = false,
}

pub data NamedGroup { version: Text, assigned: Int, counted: Int, means: Map<Text, Number> }

pub data Findings {
  visitors: Accounting,
  checks: Checks,
  groups: List<NamedGroup>,
  comparisons: List<Comparison>,
}

pub Findings is Json

// The checks and the comparisons are the ones that the plan asks for, held to its thresholds.
pub spec fn Findings.follow(self, versions: [Version], plan: Plan, tested: [Text]) -> Bool {
  versions.size >= 2
    and @groups.map(group => group.version) == versions.map(version => version.name)
    and are_reasons_of(@visitors.excluded.map(line => line.reason), plan.exclusions)
    and @checks.judge(
      versions,
      plan.thresholds,
      @groups.map(group => group.assigned),
      @groups.map(group => group.counted),
      @checks.crossover.saw_several,
    )
    and follow_holm(@comparisons, plan.thresholds.alpha)
    and (every one in @comparisons { one.agrees_with_interval() })
    and @comparisons.map(it => (it.version, it.measure))
      == if @groups.any(group => group.counted < 2) {
        []
      } else {
        pairs(versions[1..], plan.measures, tested)
      }
}

// The interval contains the gain, and a reader can't take it to say the opposite of `significant`.
pub spec fn Comparison.agrees_with_interval(self) -> Bool {
  if @interval is some(Interval { low, high }) {
    low <= @gain <= high and if @significant { low >= 0 or high <= 0 } else { low <= 0 <= high }
  } else {
    true
  }
}

// The gain is in its interval, and isn't on the other side of 0 from its effect.
spec fn Comparison.is_coherent(self) -> Bool {
  (@interval is not some(Interval { low, high }) or low <= @gain <= high)
    and if @effect is some(:worse) { @gain <= 0 } else { @gain >= 0 }
}

// Each challenger, with each tested measure.
spec fn pairs(challengers: [Version], measures: [Measure], tested: [Text]) -> [(Text, Text)] {
  challengers.flat_map(challenger => pairs_of(challenger, measures, tested))
}

spec fn pairs_of(challenger: Version, measures: [Measure], tested: [Text]) -> [(Text, Text)] {
  measures.filter(it => tested.has(it.name)).map(it => (challenger.name, it.name))
}

// If anything is compared, no challenger or tested measure is left out, and the control is never
// compared with itself.
pub proof fn Findings.compare_all(self, versions: [Version], plan: Plan, tested: [Text]) {
  require @follow(versions, plan, tested)
  claim every one in @comparisons {
    any challenger in versions[1..] { challenger.name == one.version }
  }

  claim every challenger in versions[1..] {
    every measure in plan.measures {
      if tested.has(measure.name) and not @comparisons.is_empty() {
        any one in @comparisons {
          one.version == challenger.name and one.measure == measure.name
        }
      }
    }
  }

  pairs_are_all(versions[1..], plan.measures, tested)
}

proof fn pairs_are_all(challengers: [Version], measures: [Measure], tested: [Text]) {
  claim every pair in pairs(challengers, measures, tested) {
    any challenger in challengers { challenger.name == pair.0 }
  }

  claim every challenger in challengers {
    every measure in measures {
      if tested.has(measure.name) {
        pairs(challengers, measures, tested).has((challenger.name, measure.name))
      }
    }
  }
}

// The counts and the gains are those of these visitors, once the plan's exclusions are applied.
pub spec fn Findings.are_of(self, versions: [Version], plan: Plan, visitors: [Visitor]) -> Bool {
  @visitors.is_of(plan, visitors)
    and @checks.crossover.saw_several == visitors.count(it => it.seen is :several)
    and (every version, group in @groups {
      group.assigned == assigned_to(version, visitors)
        and group.counted == counted_in(version, plan, visitors)
    })
    and every one in @comparisons { one.is_of(versions, plan, visitors) }
}

pub spec fn Comparison.is_of(self, versions: [Version], plan: Plan, visitors: [Visitor]) -> Bool {
  any at in 1..versions.size {
    @version == versions[at].name and any column, measure in plan.measures {
      @measure == measure.name
        and @compares(
          values_in(at, column, plan, visitors),
          values_in(0, column, plan, visitors),
          measure.better,
        )
    }
  }
}

spec fn Comparison.compares(self, own: [Value], control: [Value], better: Direction) -> Bool {
  (first, second) = if better is :higher { (own, control) } else { (control, own) }
  @gain.units == mean_gap(first, second) and match @effect {
    some(:better) => is_mean_above(first, second)
    some(:worse) => is_mean_above(second, first)
    some(:same) => not is_mean_above(first, second) and not is_mean_above(second, first)
    none => false
  }
}

// `tested` names the measures to compare. Holm's correction takes them all as one family.
pub fn Findings.new(versions: [Version], plan: Plan, tested: [Text], tally: Tally) -> Findings {
  proved require tally.screen.plan == plan and tally.groups.size == versions.size >= 2
  claim result.follow(versions, plan, tested)
  claim result.are_of(versions, plan, tally.added)

  var groups = List<NamedGroup>()
  for at, group in tally.groups {
    means = group.means(plan.measures)
    groups.push(NamedGroup {
      version: versions[at].name,
      assigned: group.assigned,
      counted: group.counted,
      means,
    })
  }

  Findings {
    visitors: tally.accounting(),
    checks: checks.run(versions, plan.thresholds, tally),
    groups,
    comparisons: with_significance(compare(versions, plan, tested, tally), plan.thresholds.alpha),
  }
}

fn compare(versions: [Version], plan: Plan, tested: [Text], tally: Tally) -> List<Comparison> {
  proved require tally.screen.plan == plan and tally.groups.size == versions.size >= 2
  claim result.map(it => (it.version, it.measure))
    == if tally.groups.any(group => group.counted < 2) {
      []
    } else {
      pairs(versions[1..], plan.measures, tested)
    }

  claim every one in result { one.is_of(versions, plan, tally.added) }
  claim every one in result { one.is_coherent() }

  // A variance takes two visitors, and leaving out just that version would soften the correction.
  if tally.groups.any(group => group.counted < 2) { return [] }

  // The intervals share alpha equally, so that they all hold together.
  family_size = (versions.size - 1) * plan.measures.count(measure => tested.has(measure.name))
  tails = F64(plan.thresholds.alpha) / F64(family_size)

  var comparisons = List<Comparison>()
  for at in 1..versions.size {
    invariant comparisons.map(it => (it.version, it.measure))
      == pairs(versions[1..at], plan.measures, tested)

    for column, measure in plan.measures {
      invariant comparisons.map(it => (it.version, it.measure))
        == pairs(versions[1..at], plan.measures, tested)
          + pairs_of(versions[at], plan.measures[..column], tested)

      if tested.has(measure.name) {
        comparisons.push(compare_one(versions, plan, tally, at, column, tails))
      }
    }
  }

  comparisons
}

fn compare_one(
  versions: [Version],
  plan: Plan,
  tally: Tally,
  at: Size,
  column: Size,
  tails: F64,
) -> Comparison {
  proved require tally.screen.plan == plan and at >= 1
  claim result.version == versions[at].name and result.measure == plan.measures[column].name
  claim result.is_of(versions, plan, tally.added)
  claim result.is_coherent()

  measure = plan.measures[column]
  (challenger, control) = (tally.groups[at].samples[column], tally.groups[0].samples[column])
  prove challenger.is_of(values_in(at, column, plan, tally.added))
  prove control.is_of(values_in(0, column, plan, tally.added))

  // The challenger did better if the first of these has the higher mean.
  (first, second) = match measure.better {
    :higher => (challenger, control)
    :lower => (control, challenger)
  }

  Comparison {
    version: versions[at].name,
    measure: measure.name,
    gain: first.mean_above(second),
    interval: first.interval_above(second, measure.kind, tails),
    effect: if first.is_above(second) {
      :better
    } else if second.is_above(first) {
      :worse
    } else {
      :same
    },
    p_value: challenger.test_against(control, measure.kind),
  }
}

// Just those are marked significant that Holm's procedure, run on them all, gets past.
pub spec fn follow_holm(comparisons: [Comparison], alpha: Alpha) -> Bool {
  every one in comparisons {
    one.significant
      == holm.gets_past(comparisons.map(it => it.p_value), one.p_value, alpha.units * 1_000)
  }
}

// Marks which are significant after Holm's correction, and makes each interval agree with its mark.
fn with_significance(comparisons: [Comparison], alpha: Alpha) -> List<Comparison> {
  proved require every one in comparisons { one.is_coherent() }
  claim follow_holm(result, alpha)
  claim every one in result { one.agrees_with_interval() }
  claim result.size == comparisons.size
  claim every at, one in result {
    one == Comparison {
      ..comparisons[at],
      interval: one.interval,
      adjusted_p_value: one.adjusted_p_value,
      significant: one.significant,
    }
  }

  family = comparisons.map(it => it.p_value)
  var marked = List<Comparison>()
  for at, one in comparisons {
    invariant marked.map(it => it.p_value) == family[..at]
    invariant every done in marked {
      done.significant == holm.gets_past(family, done.p_value, alpha.units * 1_000)
    }

    adjusted = holm.adjust(family, one.p_value)
    significant = is_at_most(adjusted, alpha)
    interval = one.interval.map(found => made_to_agree(found, one.effect, significant))
    marked.push(Comparison { ..one, interval, adjusted_p_value: adjusted, significant })
  }

  marked
}

// Near the threshold, an interval's formula can disagree with the test and Holm's correction, which
// have the last word.
fn made_to_agree(found: Interval, effect: Effect?, significant: Bool) -> Interval {
  if not significant {
    return Interval { low: min(found.low, 0), high: max(found.high, 0) }
  }

  if effect is some(:worse) {
    Interval { ..found, high: min(found.high, 0) }
  } else {
    Interval { ..found, low: max(found.low, 0) }
  }
}
