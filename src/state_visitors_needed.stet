// Proves that the report's `visitors_needed` agrees with what closing then decides. Nothing calls
// this code.
part of state

// Let anyone read the report in one state, and the client close the test in a later one with the
// same data. `issued` is any readout that `close` could save: it has the findings that were
// prepared, and follows the plan, as `State.rules` requires.
pub fn visitors_needed_agrees_with_closing(
  state: State,
  later: State,
  caller: SignedIn<Text>,
  client: SignedIn<Text>,
  id: Str,
  issued: Readout,
) -> ProofOnly<Bool> fails nothing {
  proved require later.visitors_in(id) == state.visitors_in(id)
  proved require later.plans.row(id) == state.plans.row(id)
  proved require state.experiments.row(id) is some(row)
    and later.experiments.row(id) is some(closed)
    and later.plans.row(id) is some(sealed)
    and closed.versions == row.versions
    and issued.follows(closed, sealed.plan)
  claim result

  report = state.masked_report(caller, id) catch _ { return proof_only(true) }
  closing = later.prepare_closing(client, id) catch _ { return proof_only(true) }
  needed = report.visitors_needed else return proof_only(true)
  prove state.has_enough_visitors(id) == later.has_enough_visitors(id)
  prove closing.findings.checks.enough_visitors == later.has_enough_visitors(id)
  proof_only(
    if identical(issued.findings, closing.findings) {
      if needed == 0 {
        issued.verdict is not :too_few_visitors
      } else {
        issued.verdict is :failed_traffic_check | :too_many_crossovers | :too_few_visitors
      }
    }
  )
}
