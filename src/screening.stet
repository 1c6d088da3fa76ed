// Decides whether a visitor is counted, or else the one reason for which they're excluded.
import ./plan { BuiltInReason, Exclusion, Measure, Plan, Value, all_reasons, are_reasons_of }
import ./visitor { Visitor }

// A reason is a position in `Screen.reasons`, and a version one in the experiment's list.
pub type Fate = counted(version: Size) | excluded(reason: Size)

// An exclusion whose measure has been looked up, so that it isn't for each of a million visitors.
type Criterion = flagged(Text) | outside(column: Size, low: Value?, high: Value?)

// The rule as README.md gives it, in the plan's own terms. It's none for a visitor who is counted.
pub spec fn first_reason(plan: Plan, visitor: Visitor) -> Str? {
  if visitor.seen is :nothing { return "no_exposure" }
  if visitor.seen is :several { return "saw_several_versions" }
  values = visitor.values else return "no_result"
  at = try plan.exclusions.find_where(it => rules_out(plan.measures, it, visitor.flag, values))
  plan.exclusions[at].reason()
}

spec fn rules_out(measures: [Measure], exclusion: Exclusion, flag: Text?, values: [Value]) -> Bool {
  match exclusion {
    :flag(sealed) => flag is some(given) and given == sealed.reason
    :outside(range) => measures.find_where(it => it.name == range.measure) is some(column)
      and values.get(column) is some(value)
      and not (range.min else value) <= value <= (range.max else value)
  }
}

spec fn Criterion.stands_for(self, measures: [Measure], exclusion: Exclusion) -> Bool {
  match (self, exclusion) {
    (:flagged(reason), :flag(flag)) => reason == flag.reason
    (:outside(column, low, high), :outside(range)) => measures.find_where(
      it => it.name == range.measure
    ) == some(column)
      and low == range.min
      and high == range.max
    else => false
  }
}

pub type Screen {
  pub readonly reasons: List<Text>,
  criteria: List<Criterion>,
  pub readonly plan: ProofOnly<Plan>,
}
  claim are_reasons_of(@reasons, @plan.exclusions)
  claim @reasons.all_distinct(reason => reason)
  claim @criteria.size == @plan.exclusions.size
  claim every at, criterion in @criteria {
    criterion.stands_for(@plan.measures, @plan.exclusions[at])
  }

pub fn Screen.new(plan: Plan) -> Screen {
  claim result.plan == plan

  criteria = plan.exclusions.map(exclusion => match exclusion {
    :flag(flag) => Criterion.flagged(flag.reason)
    :outside(range) => {
      column = plan.measures.find_where(it => it.name == range.measure) else panic("a plan has it")
      :outside(column, range.min, range.max)
    }
  })

  Screen { reasons: all_reasons(plan.exclusions), criteria, plan: proof_only(plan) }
}

spec fn applies(criterion: Criterion, flag: Text?, values: [Value]) -> Bool {
  match criterion {
    :flagged(reason) => flag == some(reason)
    :outside(column, low, high) => {
      values.get(column) is some(value) and not (low else value) <= value <= (high else value)
    }
  }
}

fn Criterion.excludes(self, flag: Text?, values: [Value]) -> Bool {
  claim result == applies(self, flag, values)

  match self {
    :flagged(reason) => flag is some(given) and given == reason
    :outside(column, low, high) => {
      value = values[column]
      (low is some(least) and value < least) or (high is some(most) and value > most)
    }
  }
}

// Where several reasons apply, the first is the one that's recorded.
pub fn Screen.fate(self, visitor: Visitor) -> Fate {
  claim match result {
    :counted(_) => first_reason(@plan, visitor) is none
    :excluded(at) =>
      at < @reasons.size and first_reason(@plan, visitor) is some(reason) and reason == @reasons[at]
  }

  // A visitor is counted only under the one version that they saw.
  claim if result is :counted(version) { visitor.seen == :one(version) }

  // And then they always are, if they have a result that no exclusion applies to.
  claim (result is :counted(_))
    == (visitor.seen is :one(_)
      and visitor.values is some(values)
      and every criterion in @criteria { not applies(criterion, visitor.flag, values) })

  version = match visitor.seen {
    :nothing => return :excluded(Int(BuiltInReason.no_exposure))
    :several => return :excluded(Int(BuiltInReason.saw_several_versions))
    :one(only) => only
  }

  values = visitor.values else return :excluded(Int(BuiltInReason.no_result))
  for at, criterion in @criteria {
    if criterion.excludes(visitor.flag, values) { return :excluded(BuiltInReason.all.size + at) }
  }

  :counted(version)
}
