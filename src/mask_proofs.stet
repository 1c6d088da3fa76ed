// Proves what a masked report hides, in three theorems. state_masking.stet carries each of them
// over to the stored visitors, under the same name.
part of mask

// All that's in a report, and where it comes from. Each check is held to its sealed threshold.
pub spec fn Mask.shows(
  self,
  report: MaskedReport,
  versions: [Version],
  tally: Tally,
  reader: Reader,
) -> Bool {
  thresholds = tally.screen.plan.thresholds
  assigned = tally.groups.map(group => Int(group.assigned))
  counted = tally.groups.map(group => Int(group.counted))
  MaskedChecks { assigned_split, counted_split, crossover, enough_visitors } = report.checks
  report.visitors.is_of(tally.screen.plan, tally.added)
    and crossover.judges(assigned.sum(), tally.crossovers, thresholds.max_crossover)
    and (match report.visitors_needed {
      some(needed) => sees_visitors_needed(reader, versions)
        and is_needed(needed, versions, counted, thresholds.min_visitors)
      none => not sees_visitors_needed(reader, versions)
    })
    and if sees_codes(reader, versions) {
      assigned_split is some(shown)
        and shown.p_value is some(p_value)
        and SplitCheck { p_value, passed: shown.passed }.judges(
          versions, assigned, thresholds.traffic_alpha,
        )
        and counted_split is some(split)
        and split.judges(versions, counted, thresholds.traffic_alpha)
        and enough_visitors == some(counted.all(visitors => visitors >= thresholds.min_visitors))
        and report.groups is some(groups)
        and @lists(groups, tally.screen.plan, tally.groups, figures_for(reader))
    } else {
      (match assigned_split {
        some(shown) => reader is :client and shown.p_value is none and any p_value: PValue {
          SplitCheck { p_value, passed: shown.passed }.judges(
            versions, assigned, thresholds.traffic_alpha,
          )
        }
        none => reader is not :client
      })
        and counted_split is none
        and enough_visitors is none
        and report.groups is none
    }
}

// This and the next three say who is told what, without reading `Reader`'s table.
pub spec fn is_even_split(versions: [Version]) -> Bool {
  every version in versions { version.weight == versions[0].weight }
}

pub spec fn sees_codes(reader: Reader, versions: [Version]) -> Bool {
  is_even_split(versions) and reader is :client | :finished_analyst | :unmasked_analyst
}

spec fn figures_for(reader: Reader) -> Figures {
  if reader is :client | :unmasked_analyst { :counts_and_means } else { :counts }
}

spec fn sees_visitors_needed(reader: Reader, versions: [Version]) -> Bool {
  match reader {
    :client | :unmasked_analyst => true
    :finished_analyst => is_even_split(versions)
    :cleaning_analyst => false
  }
}

// It has each group under its code, in the order of the codes.
spec fn Mask.lists(
  self,
  listed: [CodedGroup],
  plan: Plan,
  groups: [Group],
  figures: Figures,
) -> Bool {
  groups.size <= @codes.size
    and @label(plan, groups, figures).map(group => group.code) == @codes[..groups.size]
    and is_permutation(listed, @label(plan, groups, figures))
    and listed.sorted((a, b) => a.code < b.code)
}

spec fn Mask.label(self, plan: Plan, groups: [Group], figures: Figures) -> [CodedGroup] {
  range_list(0, min(groups.size, @codes.size))
    .map(at => coded(@codes[at], plan, groups[at], figures))
}

pub spec fn Mask.is_swap_of(self, other: Mask, i: Size, j: Size) -> Bool {
  i < other.codes.size and j < other.codes.size and @codes == other.codes.swapped(i, j)
}

// In an even split, two versions can trade their codes and their visitors, and the report is the
// same. Any key can be reached from any other by such swaps.
pub proof fn even_report_hides_the_key(
  versions: [Version],
  i: Size,
  j: Size,
  mask: Mask,
  tally: Tally,
  report: MaskedReport,
  other_mask: Mask,
  other_tally: Tally,
  other_report: MaskedReport,
  reader: Reader,
) {
  require is_even_split(versions), mask.suits(versions.size), tally.groups.size == versions.size
  require other_mask.is_swap_of(mask, i, j), other_tally.is_swap_of(tally, i, j)
  require mask.shows(report, versions, tally, reader)
  require other_mask.shows(other_report, versions, other_tally, reader)
  claim identical(report, other_report)

  spec (plan, alpha) = (tally.screen.plan, tally.screen.plan.thresholds.traffic_alpha)
  spec assigned = tally.groups.map(group => Int(group.assigned))
  spec counted = tally.groups.map(group => Int(group.counted))
  other_tally.groups_just_swap(tally, i, j)
  other_tally.totals_are_blind(tally, other_report.visitors, report.visitors)
  prove other_tally.groups.map(group => Int(group.assigned)) == assigned.swapped(i, j)
  prove other_tally.groups.map(group => Int(group.counted)) == counted.swapped(i, j)
  if report.checks.assigned_split is some(shown)
      and shown.p_value is some(p)
      and other_report.checks.assigned_split is some(other_shown)
      and other_shown.p_value is some(other_p) {
    SplitCheck { p_value: p, passed: shown.passed }.ignores_swap(
      SplitCheck { p_value: other_p, passed: other_shown.passed },
      versions,
      assigned,
      alpha,
      i,
      j,
    )
  }

  if report.checks.counted_split is some(split)
      and other_report.checks.counted_split is some(other_split) {
    split.ignores_swap(other_split, versions, counted, alpha, i, j)
  }

  if report.visitors_needed is some(needed) and other_report.visitors_needed is some(other) {
    visitors_needed.ignores_swap(
      needed, other, versions, counted, plan.thresholds.min_visitors, i, j,
    )
  }

  if report.groups is some(listed) and other_report.groups is some(other_listed) {
    mask.lists_alike(
      other_mask,
      plan,
      tally.groups,
      figures_for(reader),
      i,
      j,
      listed,
      other_listed,
    )
  }
}

proof fn Mask.lists_alike(
  self,
  other: Mask,
  plan: Plan,
  groups: [Group],
  figures: Figures,
  i: Size,
  j: Size,
  listed: [CodedGroup],
  other_listed: [CodedGroup],
) {
  require @suits(groups.size), other.is_swap_of(self, i, j)
  require @lists(listed, plan, groups, figures)
  require other.lists(other_listed, plan, groups.swapped(i, j), figures)
  claim identical(listed, other_listed)

  prove identical(
    other.label(plan, groups.swapped(i, j), figures),
    @label(plan, groups, figures).swapped(i, j),
  )
  prove @label(plan, groups, figures).all_distinct(group => group.code)
  prove listed.all_distinct(group => group.code)
  prove is_permutation(other_listed, listed)
}

// Until the test is closed, the visitors may have seen any versions that leave each its two counts,
// and an analyst's report is the same.
pub proof fn analysts_report_hides_all_but_counts(
  versions: [Version],
  mask: Mask,
  tally: Tally,
  report: MaskedReport,
  other_tally: Tally,
  other_report: MaskedReport,
  reader: Reader,
) {
  require reader is :cleaning_analyst | :finished_analyst, mask.suits(versions.size)
  require tally.groups.size == versions.size, other_tally.groups.size == versions.size
  require other_tally.looks_like(tally)
  require have_same_counts(versions.size, tally.screen.plan, other_tally.added, tally.added)
  require mask.shows(report, versions, tally, reader)
  require mask.shows(other_report, versions, other_tally, reader)
  claim identical(report, other_report)

  other_tally.totals_are_blind(tally, other_report.visitors, report.visitors)
  prove other_tally.groups.map(group => Int(group.assigned))
    == tally.groups.map(group => Int(group.assigned))
  prove other_tally.groups.map(group => Int(group.counted))
    == tally.groups.map(group => Int(group.counted))
  prove report.checks == other_report.checks
  prove report.visitors_needed == other_report.visitors_needed
  if report.groups is some(listed) and other_report.groups is some(other_listed) {
    spec labeled = mask.label(tally.screen.plan, tally.groups, :counts)
    prove identical(mask.label(tally.screen.plan, other_tally.groups, :counts), labeled)
    prove labeled.all_distinct(group => group.code)
    prove listed.all_distinct(group => group.code)
    prove is_permutation(other_listed, listed)
  }
}

// Where the reader doesn't see the codes, the visitors may have seen any versions under any codes.
// All that can differ is whether the traffic check passes, in the client's report, and
// `visitors_needed`, in the client's or once the test is closed.
pub proof fn uncoded_report_hides_all_but_traffic_and_needed(
  versions: [Version],
  mask: Mask,
  tally: Tally,
  report: MaskedReport,
  other_mask: Mask,
  other_tally: Tally,
  other_report: MaskedReport,
  reader: Reader,
) {
  require not sees_codes(reader, versions), other_tally.looks_like(tally)
  require mask.shows(report, versions, tally, reader)
  require other_mask.shows(other_report, versions, other_tally, reader)
  claim if reader is not :client
      or report.checks.assigned_split?.passed == other_report.checks.assigned_split?.passed {
    if reader is :client | :unmasked_analyst {
      identical(report, MaskedReport { ..other_report, visitors_needed: report.visitors_needed })
    } else {
      identical(report, other_report)
    }
  }

  other_tally.totals_are_blind(tally, other_report.visitors, report.visitors)
}
