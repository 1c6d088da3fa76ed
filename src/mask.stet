// The scrambled codes, and the report that shows the versions only under them. Which code stands
// for which version is private to this module.
part mask_proofs

import json { Json }
import server/store
import ./checks { CrossoverCheck, SplitCheck }
import ./design { Version }
import ./plan { Number, Plan }
import ./probability { PValue }
import ./shortfall { is_needed }
import ./tally { Accounting, Group, Tally, have_same_counts }

pub type Mask { codes: List<Text> }  // in the order of the experiment's versions
pub Mask is store.Row

// These have no vowels, so a code can't spell anything.
const code_letters = "BCDFGHJKLMNPQRSTVWXZ"
const code_size = 6

// It has a code of its own for each version.
pub spec fn Mask.suits(self, versions: Int) -> Bool {
  @codes.size == versions and @codes.all_distinct(code => code)
}

// Every code is drawn in the same way, so neither a code nor its place among the sorted codes says
// anything about its version.
pub fn Mask.draw(versions: Size) -> Mask {
  claim result.suits(versions)

  var codes = List<Text>()
  while codes.size < versions {
    var code = ""
    for _ in 0..code_size { code.push(code_letters[Random.below(code_letters.size)]) }
    codes.push_unique(code)
  }

  Mask { codes }
}

pub data CodedGroup { code: Text, assigned: Int, counted: Int, means: Map<Text, Number>? }

pub data MaskedSplit { p_value: PValue?, passed: Bool }

pub data MaskedChecks {
  assigned_split: MaskedSplit?,
  counted_split: SplitCheck?,
  crossover: CrossoverCheck,
  enough_visitors: Bool?,
}

pub data MaskedReport {
  visitors: Accounting,
  checks: MaskedChecks,
  visitors_needed: Int?,
  groups: List<CodedGroup>?,
}

pub MaskedReport is Json

// Who a report is for. An analyst is cleaning whenever the data isn't frozen, and unmasked once
// the test is closed.
pub type Reader = client | cleaning_analyst | finished_analyst | unmasked_analyst

// Nothing is shown by code to an analyst who is cleaning, as they could flag a visitor, see which
// code's count drops, and so aim their cleaning at one code. Nor is it in an uneven split, where a
// group's size would name its version. The checks that cleaning can move would say as much, so
// they're withheld too. The way that the check before exclusions moves after a batch says what the
// visitors in it saw. So only the client, who sent the batch, is then told whether that one passes.
// `visitors_needed` gives away one group's size, so it's withheld with the codes, except from those
// who already know what each visitor saw. Only they get a code's means, since an analyst can choose
// values whose mean spells out who is under it.
pub fn Mask.report(
  self,
  versions: [Version],
  plan: Plan,
  tally: Tally,
  reader: Reader,
) -> MaskedReport {
  proved require tally.screen.plan == plan
  claim @shows(result, versions, tally, reader)
  claim result.visitors.covers(tally.visitors)
  claim result.visitors.is_of(tally.screen.plan, tally.added)
  claim if result.visitors_needed is some(needed) {
    (needed == 0) == every group in tally.groups { group.counted >= plan.thresholds.min_visitors }
  }

  claim (result.groups is not none) == sees_codes(reader, versions)
  claim if result.groups is some(groups) {
    every group in groups { (group.means is not none) == sees_means(reader) }
  }

  claim if result.groups is none {
    (result.checks.assigned_split is not none) == (reader is :client)
      and result.checks.assigned_split?.p_value is none
      and result.checks.counted_split is none
      and result.checks.enough_visitors is none
  }

  is_even = versions.all(version => version.weight == versions[0].weight)
  is_by_code = is_even and reader is not :cleaning_analyst
  knows_versions = reader is :client | :unmasked_analyst
  counted = tally.groups.map(group => Int(group.counted))
  all = checks.run(versions, plan.thresholds, tally)
  assigned_split = MaskedSplit {
    p_value: if is_by_code { all.assigned_split.p_value } else { none },
    passed: all.assigned_split.passed,
  }

  MaskedReport {
    visitors: tally.accounting(),
    checks: MaskedChecks {
      assigned_split: if is_by_code or reader is :client { assigned_split } else { none },
      counted_split: if is_by_code { all.counted_split } else { none },
      crossover: all.crossover,
      enough_visitors: if is_by_code { all.enough_visitors } else { none },
    },
    visitors_needed: if is_by_code or knows_versions {
      shortfall.visitors_needed(versions, counted, plan.thresholds.min_visitors)
    } else {
      none
    },
    groups: if is_by_code { @coded_groups(plan, tally, has_means: knows_versions) } else { none },
  }
}

fn Mask.coded_groups(self, plan: Plan, tally: Tally, has_means: Bool) -> List<CodedGroup> {
  claim @lists(result, plan, tally.groups, has_means)
  claim every group in result { (group.means is not none) == has_means }

  groups =
    List.filled_by(tally.groups.size, at => coded(@codes[at], plan, tally.groups[at], has_means))

  // Making the list shows that each call of `coded` returns.
  prove identical(groups, @label(plan, tally.groups, has_means))

  // In the versions' order, the first would be the control.
  groups.sorted_by(group => group.code[..])
}

fn coded(code: Str, plan: Plan, group: Group, has_means: Bool) -> CodedGroup {
  claim result.code == code

  CodedGroup {
    code,
    assigned: group.assigned,
    counted: group.counted,
    means: if has_means { group.means(plan.measures) } else { none },
  }
}

pub data KeyLine { code: Text, version: Text }
pub KeyLine is Json

pub spec fn Mask.has_key(self, versions: [Version], key: [KeyLine]) -> Bool {
  key.size == versions.size <= @codes.size and every at, line in key {
    line.code == @codes[at] and line.version == versions[at].name
  }
}

// main.stet limits who may call this.
pub fn Mask.key(self, versions: [Version]) -> List<KeyLine> {
  claim @has_key(versions, result)

  List.filled_by(versions.size, at => KeyLine { code: @codes[at], version: versions[at].name })
}
