// Proves how little of a tally depends on which version is which.
part of tally

// They're of the same visitors, who may have seen other versions.
pub spec fn Tally.looks_like(self, other: Tally) -> Bool {
  @screen.plan == other.screen.plan
    and @added.map(it => it.blinded()) == other.added.map(it => it.blinded())
}

pub proof fn Tally.totals_are_blind(
  self,
  other: Tally,
  totals: Accounting,
  other_totals: Accounting,
) {
  require @looks_like(other)
  require totals.is_of(@screen.plan, @added), other_totals.is_of(@screen.plan, other.added)
  claim totals == other_totals
  claim @crossovers == other.crossovers
  claim @groups.sum(group => group.assigned) == other.groups.sum(group => group.assigned)

  counts_are_blind(@screen.plan, @added)
  counts_are_blind(@screen.plan, other.added)
  prove totals.excluded.map(line => line.reason) == other_totals.excluded.map(line => line.reason)
  prove every at, line in totals.excluded { line == other_totals.excluded[at] } by {
    reason_is_blind(line.reason, @screen.plan, @added)
  }
}

proof fn counts_are_blind(plan: Plan, visitors: [Visitor]) {
  spec blinded = visitors.map(it => it.blinded())
  claim blinded.count(it => it.seen is :several) == visitors.count(it => it.seen is :several)
  claim blinded.count(it => it.seen is :one(_)) == visitors.count(it => it.seen is :one(_))
  claim blinded.count(it => it.is_corrected) == visitors.count(it => it.is_corrected)
  claim blinded.count(it => first_reason(plan, it) is none)
    == visitors.count(it => first_reason(plan, it) is none)
}

proof fn reason_is_blind(reason: Str, plan: Plan, visitors: [Visitor]) {
  claim excluded_for(reason, plan, visitors.map(it => it.blinded()))
    == excluded_for(reason, plan, visitors)
}

// Each version was assigned as many of `a` as of `b`, and has as many of them counted.
pub spec fn have_same_counts(versions: Int, plan: Plan, a: [Visitor], b: [Visitor]) -> Bool {
  every version in 0..versions {
    assigned_to(version, a) == assigned_to(version, b)
      and counted_in(version, plan, a) == counted_in(version, plan, b)
  }
}

// It's of the same visitors as `other`, but those who saw version `i` saw `j`, and the reverse.
pub spec fn Tally.is_swap_of(self, other: Tally, i: Size, j: Size) -> Bool {
  @screen.plan == other.screen.plan
    and @groups.size == other.groups.size
    and i < @groups.size
    and j < @groups.size
    and @added == other.added.map(it => it.with_swap(i, j))
}

pub proof fn Tally.groups_just_swap(self, other: Tally, i: Size, j: Size) {
  require @is_swap_of(other, i, j)
  claim @looks_like(other)
  claim @groups == other.groups.swapped(i, j)

  prove every version, group in @groups { group == other.groups[swap_of(version, i, j)] } by {
    counts_swap(version, i, j, @screen.plan, other.added)
    prove every column, sample in group.samples {
      sample == other.groups[swap_of(version, i, j)].samples[column]
    } by {
      values_swap(version, column, i, j, @screen.plan, other.added)
    }
  }
}

spec fn swap_of(version: Int, i: Int, j: Int) -> Int {
  if version == i { j } else if version == j { i } else { version }
}

proof fn counts_swap(version: Int, i: Size, j: Size, plan: Plan, visitors: [Visitor]) {
  spec swapped = visitors.map(it => it.with_swap(i, j))
  claim assigned_to(version, swapped) == assigned_to(swap_of(version, i, j), visitors)
  claim counted_in(version, plan, swapped) == counted_in(swap_of(version, i, j), plan, visitors)
}

proof fn values_swap(version: Int, column: Int, i: Size, j: Size, plan: Plan, visitors: [Visitor]) {
  claim values_in(version, column, plan, visitors.map(it => it.with_swap(i, j)))
    == values_in(swap_of(version, i, j), column, plan, visitors)
}
