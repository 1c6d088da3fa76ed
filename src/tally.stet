// Adds up an experiment's visitors, one at a time.
part tally_masking

import json { Json }
import ./plan { Measure, Number, Plan, Value, are_reasons_of }
import ./sample { Sample }
import ./screening { Screen, first_reason }
import ./visitor { Counter, Visitor }

// One version's visitors.
pub data Group {
  assigned: Size = 0,  // saw this version and no other, whether or not they're counted
  counted: Size = 0,
  samples: List<Sample>,  // of the counted visitors, for each measure
}

pub spec fn assigned_to(version: Int, visitors: [Visitor]) -> Int {
  visitors.count(it => it.seen is :one(seen) and seen == version)
}

pub spec fn is_counted_in(version: Int, plan: Plan, visitor: Visitor) -> Bool {
  visitor.seen is :one(seen) and seen == version and first_reason(plan, visitor) is none
}

pub spec fn counted_in(version: Int, plan: Plan, visitors: [Visitor]) -> Int {
  visitors.count(it => is_counted_in(version, plan, it))
}

// What the visitors who are counted in a version had for the measure in this column.
pub spec fn values_in(version: Int, column: Int, plan: Plan, visitors: [Visitor]) -> [Value] {
  visitors.filter(it => has_value_in(version, column, plan, it)).map(it => value_at(column, it))
}

spec fn has_value_in(version: Int, column: Int, plan: Plan, visitor: Visitor) -> Bool {
  is_counted_in(version, plan, visitor)
    and visitor.values is some(values)
    and 0 <= column < values.size
}

spec fn value_at(column: Int, visitor: Visitor) -> Value {
  if visitor.values is some(values) and 0 <= column < values.size { values[column] } else { 0 }
}

pub spec fn excluded_for(reason: Str, plan: Plan, visitors: [Visitor]) -> Int {
  visitors.count(it => first_reason(plan, it) is some(first) and first == reason)
}

pub type Tally {
  pub readonly screen: Screen,
  pub readonly added: ProofOnly<List<Visitor>> = proof_only([]),
  pub readonly groups: List<Group>,
  pub readonly crossovers: Size = 0,  // saw several versions
  pub readonly visitors: Size = 0,
  excluded: List<Size>,  // for each of the screen's reasons
  corrected: Size = 0,
}
  // Nobody is lost, and nobody is in two places.
  claim @visitors == @groups.sum(group => group.counted) + @excluded.sum()

  // Each number is a count of just the visitors that it stands for.
  claim @groups.sum(group => group.counted)
    == @added.count(it => first_reason(@screen.plan, it) is none)
  claim @visitors == @added.size
  claim @crossovers == @added.count(it => it.seen is :several)
  claim @groups.sum(group => group.assigned) == @added.count(it => it.seen is :one(_))
  claim @corrected == @added.count(it => it.is_corrected)
  claim every version, group in @groups { group.assigned == assigned_to(version, @added) }
  claim every version, group in @groups {
    group.counted == counted_in(version, @screen.plan, @added)
  }
  claim every group in @groups { group.samples.size == @screen.plan.measures.size }
  claim every version, group in @groups {
    every column, sample in group.samples {
      sample.is_of(values_in(version, column, @screen.plan, @added))
    }
  }
  claim @excluded.size == @screen.reasons.size
  claim every at, visitors in @excluded {
    visitors == excluded_for(@screen.reasons[at], @screen.plan, @added)
  }

pub fn Tally.new(versions: Size, plan: Plan) -> Tally {
  claim result.visitors == 0 and result.groups.size == versions and result.screen.plan == plan

  screen = Screen(plan)
  Tally {
    groups: List.filled(versions, Group { samples: List.filled(plan.measures.size, Sample()) }),
    excluded: List.filled(screen.reasons.size, 0),
    screen,
  }
}

pub Tally is Counter {
  spec fn visitors_added(self) -> [Visitor] { @added }

  fn add(edit self, visitor: Visitor) {
    claim @visitors == old @visitors + 1
    claim @added == old @added + [visitor] and @screen.plan == old @screen.plan

    // Only the version that the visitor saw can gain from them.
    claim @groups.size == old @groups.size
    claim every version in 0..@groups.size {
      visitor.seen == :one(version) or @groups[version] == (old @groups)[version]
    }

    spec (plan, earlier, groups) = (@screen.plan, @added, @groups)
    @visitors += 1
    @added = proof_only(@added + [visitor])
    if visitor.is_corrected { @corrected += 1 }
    match visitor.seen {
      :nothing => {}
      :one(version) => @groups[version].assigned += 1
      :several => @crossovers += 1
    }

    match @screen.fate(visitor) {
      :excluded(reason) => @excluded[reason] += 1
      :counted(version) => @groups[version].count(visitor)
    }

    // Just the samples that should have gained the visitor's value did.
    prove every version, group in @groups {
      every column, sample in group.samples {
        sample.is_of(values_in(version, column, plan, @added))
      }
    } by {
      sample_follows(
        version,
        column,
        plan,
        earlier,
        visitor,
        groups[version].samples[column],
        sample,
      )
    }
  }
}

// Only proofs see the order in which the visitors were added, and no count depends on it.
pub fn Tally.reorder(edit self, visitors: ProofOnly<List<Visitor>>) {
  proved require is_permutation(@added, visitors)
  claim identical(self, Tally { ..old self, added: visitors })

  prove every version, group in @groups {
    every column, sample in group.samples {
      sample.is_of(values_in(version, column, @screen.plan, visitors))
    }
  } by {
    values_ignore_order(version, column, @screen.plan, @added, visitors)
  }

  @added = visitors
}

proof fn sample_follows(
  version: Int,
  column: Int,
  plan: Plan,
  earlier: [Visitor],
  next: Visitor,
  was: Sample,
  now: Sample,
) {
  require was.is_of(values_in(version, column, plan, earlier))
  require if has_value_in(version, column, plan, next) {
    now.is_one_more(was, value_at(column, next))
  } else {
    now == was
  }

  claim now.is_of(values_in(version, column, plan, earlier + [next]))
}

proof fn values_ignore_order(version: Int, column: Int, plan: Plan, a: [Visitor], b: [Visitor]) {
  require is_permutation(a, b)
  claim is_permutation(values_in(version, column, plan, a), values_in(version, column, plan, b))
}

fn Group.count(edit self, visitor: Visitor) {
  claim @counted == old @counted + 1

  @counted += 1
  values = visitor.values else panic("a counted visitor has a result")
  for column, value in values { @samples[column].add(value) }
}

// By each measure's name. A group with nobody counted has no means.
pub fn Group.means(self, measures: [Measure]) -> Map<Text, Number> {
  var means = Map<Text, Number>()
  for column, measure in measures {
    if @samples[column].mean() is some(mean) { means[measure.name] = mean }
  }

  means
}

pub data Excluded { reason: Text, visitors: Int }

// `corrected` is how many visitors, counted or not, had a result replaced by a different one.
pub data Accounting { total: Int, counted: Int, excluded: List<Excluded>, corrected: Int }
pub Accounting is Json

pub spec fn Accounting.covers(self, visitors: Int) -> Bool {
  @total == visitors and @counted + @excluded.sum(line => line.visitors) == visitors
}

// There's one line for each of the plan's reasons, and it counts those whose first reason that is.
pub spec fn Accounting.is_of(self, plan: Plan, visitors: [Visitor]) -> Bool {
  @covers(visitors.size)
    and @counted == visitors.count(it => first_reason(plan, it) is none)
    and @corrected == visitors.count(it => it.is_corrected)
    and are_reasons_of(@excluded.map(line => line.reason), plan.exclusions)
    and every line in @excluded { line.visitors == excluded_for(line.reason, plan, visitors) }
}

pub fn Tally.accounting(self) -> Accounting {
  claim result.is_of(@screen.plan, @added)

  var excluded = List<Excluded>()
  for at, visitors in @excluded {
    excluded.push(Excluded { reason: @screen.reasons[at], visitors })
  }

  counted = @groups.sum(group => group.counted)
  Accounting { total: @visitors, counted, excluded, corrected: @corrected }
}
