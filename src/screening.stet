// Decides whether a visitor is counted, or else the one reason for which they're excluded.
import ./plan { BuiltInReason, Exclusion, Measure, Value, all_reasons, has_measures_for }
import ./visitor { Visitor }

// A reason is a position in `Screen.reasons`, and a version one in the experiment's list.
pub type Fate = counted(version: Size) | excluded(reason: Size)

// An exclusion whose measure has been looked up, so that it isn't for each of a million visitors.
type Criterion = flagged(Text) | outside(column: Size, low: Value?, high: Value?)

pub type Screen { pub readonly reasons: List<Text>, criteria: List<Criterion> }

pub fn Screen.new(measures: [Measure], exclusions: [Exclusion]) -> Screen {
  require has_measures_for(measures, exclusions)

  criteria = exclusions.map(exclusion => match exclusion {
    :flag(flag) => Criterion.flagged(flag.reason)
    :outside(range) => {
      column = measures.find_where(it => it.name == range.measure) else panic("it's required")
      :outside(column, range.min, range.max)
    }
  })

  Screen { reasons: all_reasons(exclusions), criteria }
}

spec fn applies(criterion: Criterion, flag: Text?, values: [Value]) -> Bool {
  match criterion {
    :flagged(reason) => flag == some(reason)
    :outside(column, low, high) => {
      values.get(column) is some(value) and not (low else value) <= value <= (high else value)
    }
  }
}

fn Criterion.excludes(self, flag: Text?, values: [Value]) -> Bool {
  claim result == applies(self, flag, values)

  match self {
    :flagged(reason) => flag is some(given) and given == reason
    :outside(column, low, high) => {
      value = values[column]
      (low is some(least) and value < least) or (high is some(most) and value > most)
    }
  }
}

// Where several reasons apply, the first is the one that's recorded.
pub fn Screen.fate(self, visitor: Visitor) -> Fate {
  // A visitor is counted only under the one version that they saw.
  claim if result is :counted(version) { visitor.seen == :one(version) }

  // And then they always are, if they have a result that no exclusion applies to.
  claim (result is :counted(_))
    == (visitor.seen is :one(_)
      and visitor.values is some(values)
      and every criterion in @criteria { not applies(criterion, visitor.flag, values) })

  version = match visitor.seen {
    :nothing => return :excluded(Int(BuiltInReason.no_exposure))
    :several => return :excluded(Int(BuiltInReason.saw_several_versions))
    :one(only) => only
  }

  values = visitor.values else return :excluded(Int(BuiltInReason.no_result))
  for at, criterion in @criteria {
    if criterion.excludes(visitor.flag, values) { return :excluded(BuiltInReason.all.size + at) }
  }

  :counted(version)
}
