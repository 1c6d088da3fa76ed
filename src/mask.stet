// The scrambled codes, and the report that shows the versions only under them. Which code stands
// for which version is private to this module.
part mask_proofs

import json { Json }
import server/store
import ./checks { CrossoverCheck, SplitCheck }
import ./design { Version }
import ./plan { Number, Plan }
import ./probability { PValue }
import ./tally { Accounting, Group, Tally, have_same_counts }
import ./visitors_needed { is_needed }

pub type Mask { codes: List<Text> }  // in the order of the experiment's versions
pub Mask is store.Row

// These have no vowels, so a code can't spell anything.
const code_letters = "BCDFGHJKLMNPQRSTVWXZ"
const code_size = 6

// It has a code of its own for each version.
pub spec fn Mask.suits(self, versions: Int) -> Bool {
  @codes.size == versions and @codes.all_distinct(code => code)
}

// Every code is drawn in the same way, so neither a code nor its place among the sorted codes says
// anything about its version.
pub fn Mask.draw(versions: Size) -> Mask {
  claim result.suits(versions)

  var codes = List<Text>()
  while codes.size < versions {
    var code = ""
    for _ in 0..code_size { code.push(code_letters[Random.below(code_letters.size)]) }
    codes.push_unique(code)
  }

  Mask { codes }
}

pub data CodedGroup { code: Text, assigned: Int, counted: Int, means: Map<Text, Number>? }

pub data MaskedSplit { p_value: PValue? = none, passed: Bool }

pub data MaskedChecks {
  assigned_split: MaskedSplit? = none,
  counted_split: SplitCheck? = none,
  crossover: CrossoverCheck,
  enough_visitors: Bool? = none,
}

pub data MaskedReport {
  visitors: Accounting,
  checks: MaskedChecks,
  visitors_needed: Int? = none,
  groups: List<CodedGroup>? = none,
}

pub MaskedReport is Json

// Who is told what, as in README.md's table. An analyst is cleaning whenever the data isn't frozen,
// and unmasked once the test is closed.
pub table Reader   | in_even_split: Disclosure   | in_uneven_split: Disclosure {
  // They could flag a visitor, see which figure moves, and so aim their cleaning at one version.
  cleaning_analyst | :totals                     | :totals
  // They could have chosen values whose mean spells out who is under a code.
  finished_analyst | :by_code(:counts)           | :totals
  // These two know what each visitor saw. Only the client needs the early warning about traffic.
  unmasked_analyst | :by_code(:counts_and_means) | :visitors_needed
  client           | :by_code(:counts_and_means) | :visitors_needed_and_traffic
}

// How much a report has. An uneven split never goes by code, as a group's size would name its
// version. `visitors_needed` and the checks of the split also depend on the groups' sizes.
pub type Disclosure =
  | totals  // the visitors by reason and the crossover check, which the others have too
  | visitors_needed
  | visitors_needed_and_traffic  // and whether `assigned_split` passed
  | by_code(Figures)             // every check, `visitors_needed` and the groups

// What's shown of each code's group.
pub type Figures = counts | counts_and_means

fn Reader.disclosure(self, versions: [Version]) -> Disclosure {
  is_even = versions.all(version => version.weight == versions[0].weight)
  if is_even { @in_even_split } else { @in_uneven_split }
}

pub fn Mask.report(
  self,
  versions: [Version],
  plan: Plan,
  tally: Tally,
  reader: Reader,
) -> MaskedReport {
  proved require tally.screen.plan == plan
  claim @shows(result, versions, tally, reader)
  claim result.visitors.is_of(tally.screen.plan, tally.added)
  claim if result.visitors_needed is some(needed) {
    (needed == 0) == every group in tally.groups { group.counted >= plan.thresholds.min_visitors }
  }

  claim (result.groups is not none) == sees_codes(reader, versions)
  claim if result.groups is some(groups) {
    every group in groups {
      (group.means is not none) == (figures_for(reader) is :counts_and_means)
    }
  }

  claim if result.groups is none {
    (result.checks.assigned_split is not none) == (reader is :client)
      and result.checks.assigned_split?.p_value is none
      and result.checks.counted_split is none
      and result.checks.enough_visitors is none
  }

  all = checks.run(versions, plan.thresholds, tally)
  counted = tally.groups.map(group => Int(group.counted))
  needed = visitors_needed.fewest(versions, counted, plan.thresholds.min_visitors)
  var report = MaskedReport {
    visitors: tally.accounting(),
    checks: MaskedChecks { crossover: all.crossover },
  }

  match reader.disclosure(versions) {
    :totals => {}
    :visitors_needed => report.visitors_needed = needed
    :visitors_needed_and_traffic => {
      report.visitors_needed = needed
      report.checks.assigned_split = MaskedSplit { passed: all.assigned_split.passed }
    }
    :by_code(figures) => {
      SplitCheck { p_value, passed } = all.assigned_split
      report.checks.assigned_split = MaskedSplit { p_value, passed }
      report.checks.counted_split = all.counted_split
      report.checks.enough_visitors = all.enough_visitors
      report.visitors_needed = needed
      report.groups = @coded_groups(plan, tally, figures)
    }
  }

  report
}

fn Mask.coded_groups(self, plan: Plan, tally: Tally, figures: Figures) -> List<CodedGroup> {
  claim @lists(result, plan, tally.groups, figures)
  claim every group in result { (group.means is not none) == (figures is :counts_and_means) }

  groups =
    List.filled_by(tally.groups.size, at => coded(@codes[at], plan, tally.groups[at], figures))

  // Making the list shows that each call of `coded` returns.
  prove identical(groups, @label(plan, tally.groups, figures))

  // In the versions' order, the first would be the control.
  groups.sorted_by(group => group.code[..])
}

fn coded(code: Str, plan: Plan, group: Group, figures: Figures) -> CodedGroup {
  claim result.code == code

  CodedGroup {
    code,
    assigned: group.assigned,
    counted: group.counted,
    means: if figures is :counts_and_means { group.means(plan.measures) } else { none },
  }
}

pub data KeyLine { code: Text, version: Text }
pub KeyLine is Json

pub spec fn Mask.has_key(self, versions: [Version], key: [KeyLine]) -> Bool {
  key.size == versions.size <= @codes.size and every at, line in key {
    line.code == @codes[at] and line.version == versions[at].name
  }
}

// main.stet limits who may call this.
pub fn Mask.key(self, versions: [Version]) -> List<KeyLine> {
  claim @has_key(versions, result)

  List.filled_by(versions.size, at => KeyLine { code: @codes[at], version: versions[at].name })
}
