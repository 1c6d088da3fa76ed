// Proves what the masked report of the stored visitors, or its refusal, hides. Each theorem rests
// on the one of the same name in mask_proofs.stet, which is about a tally. Nothing calls this code.
part of state

type Outcome = replied(MaskedReport) | refused(error.Error)

fn State.report_outcome(self, caller: SignedIn<Text>, id: Str) -> Outcome {
  :replied(@masked_report(caller, id) catch refusal { return :refused(refusal) })
}

// It's the report of the stored visitors, under the experiment's own codes and sealed plan.
spec fn State.is_reported_from(
  self,
  member_id: Str,
  id: Str,
  tally: Tally,
  report: MaskedReport,
) -> Bool {
  @experiments.row(id) is some(row)
    and @plans.row(id)?.plan == some(tally.screen.plan)
    and tally.added == @visitors_in(id)
    and tally.groups.size == row.versions.size
    and row.mask.shows(report, row.versions, tally, row.reader(member_id))
}

// Both have the experiment, with the same people, stage, versions and plan.
spec fn State.has_same_setup(self, other: State, id: Str) -> Bool {
  @experiments.row(id) is some(row)
    and other.experiments.row(id) is some(other_row)
    and other_row == Experiment { ..row, mask: other_row.mask }
    and other.plans.row(id) == @plans.row(id)
}

// In an even split, let two versions trade their codes and their visitors. Whoever asks for the
// report gets the same answer.
pub fn even_report_hides_the_key(
  state: State,
  swapped: State,
  caller: SignedIn<Text>,
  id: Str,
  i: Size,
  j: Size,
) -> ProofOnly<Bool> fails nothing {
  proved require state.has_same_setup(swapped, id)
  proved require state.experiments.row(id) is some(row)
    and is_even_split(row.versions)
    and row.mask.suits(row.versions.size)
    and swapped.experiments.row(id) is some(other_row)
    and other_row.mask.is_swap_of(row.mask, i, j)
  proved require swapped.visitors_in(id) == state.visitors_in(id).map(it => it.with_swap(i, j))
  claim result

  (one, other) = (state.report_outcome(caller, id), swapped.report_outcome(caller, id))
  proof {
    if one is :replied(report)
        and other is :replied(other_report)
        and state.experiments.row(id) is some(row)
        and swapped.experiments.row(id) is some(other_row) {
      prove every tally: Tally {
        every other_tally: Tally {
          if state.is_reported_from(caller.id, id, tally, report)
              and swapped.is_reported_from(caller.id, id, other_tally, other_report) {
            identical(report, other_report)
          }
        }
      } by {
        mask.even_report_hides_the_key(
          row.versions,
          i,
          j,
          row.mask,
          tally,
          report,
          other_row.mask,
          other_tally,
          other_report,
          row.reader(caller.id),
        )
      }
    }
  }

  proof_only(identical(one, other))
}

// Let the visitors have seen any other versions, so long as each version keeps its two counts.
// Until the test is closed, anyone but its client gets the same answer.
pub fn analysts_report_hides_all_but_counts(
  state: State,
  changed: State,
  caller: SignedIn<Text>,
  id: Str,
) -> ProofOnly<Bool> fails nothing {
  proved require state.has_same_setup(changed, id)
  proved require changed.experiments.row(id)?.mask == state.experiments.row(id)?.mask
  proved require state.experiments.row(id) is some(row)
    and row.stage is not :closed
    and row.client.id != caller.id
    and row.mask.suits(row.versions.size)
    and state.plans.row(id) is some(sealed)
    and have_same_counts(
      row.versions.size,
      sealed.plan,
      changed.visitors_in(id),
      state.visitors_in(id),
    )
  proved require changed.visitors_in(id).map(it => it.blinded())
    == state.visitors_in(id).map(it => it.blinded())
  claim result

  (one, other) = (state.report_outcome(caller, id), changed.report_outcome(caller, id))
  proof {
    if one is :replied(report)
        and other is :replied(other_report)
        and state.experiments.row(id) is some(row)
        and changed.experiments.row(id) is some(other_row) {
      prove identical(other_row, row)
      prove every tally: Tally {
        every other_tally: Tally {
          if state.is_reported_from(caller.id, id, tally, report)
              and changed.is_reported_from(caller.id, id, other_tally, other_report) {
            identical(report, other_report)
          }
        }
      } by {
        mask.analysts_report_hides_all_but_counts(
          row.versions,
          row.mask,
          tally,
          report,
          other_tally,
          other_report,
          row.reader(caller.id),
        )
      }
    }
  }

  proof_only(identical(one, other))
}

// Let the visitors have seen any other versions, under any other codes. An analyst who can still
// change the data gets the same answer, in any split. In an uneven one, so does everyone at every
// stage, with two exceptions. The client, who said what each visitor saw, may be told that the
// traffic check now goes the other way. And `visitors_needed` may differ for the client, or once
// the test is closed, when its list names each visitor's version anyway.
pub fn uncoded_report_hides_all_but_traffic_and_needed(
  state: State,
  changed: State,
  caller: SignedIn<Text>,
  id: Str,
) -> ProofOnly<Bool> fails nothing {
  proved require state.has_same_setup(changed, id)
  proved require state.experiments.row(id) is some(row)
    and ((row.stage is :collecting and row.client.id != caller.id)
      or not is_even_split(row.versions))
  proved require changed.visitors_in(id).map(it => it.blinded())
    == state.visitors_in(id).map(it => it.blinded())
  claim result

  (one, other) = (state.report_outcome(caller, id), changed.report_outcome(caller, id))
  if one is :replied(report) and other is :replied(other_report) {
    is_client = state.experiments.get(id)?.client.id == some(caller.id)
    if is_client
        and report.checks.assigned_split?.passed != other_report.checks.assigned_split?.passed {
      return proof_only(true)
    }

    may_differ = is_client or state.stage_of(id) == some(:closed)
    needed = if may_differ { report.visitors_needed } else { other_report.visitors_needed }
    proof {
      if state.experiments.row(id) is some(row) and changed.experiments.row(id) is some(other_row) {
        prove every tally: Tally {
          every other_tally: Tally {
            if state.is_reported_from(caller.id, id, tally, report)
                and changed.is_reported_from(caller.id, id, other_tally, other_report) {
              identical(report, MaskedReport { ..other_report, visitors_needed: needed })
            }
          }
        } by {
          mask.uncoded_report_hides_all_but_traffic_and_needed(
            row.versions,
            row.mask,
            tally,
            report,
            other_row.mask,
            other_tally,
            other_report,
            row.reader(caller.id),
          )
        }
      }
    }

    return proof_only(identical(report, MaskedReport { ..other_report, visitors_needed: needed }))
  }

  proof_only(identical(one, other))
}
