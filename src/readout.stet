// What closing an experiment issues: the verdict, the key to the codes and the findings.
import json { Json }
import server/store
import ./experiment { Experiment }
import ./findings { Findings }
import ./mask { KeyLine }
import ./plan { Plan }
import ./verdict { Contest, Verdict }

pub type Readout {
  pub readonly verdict: Verdict,
  closed_at: Moment,
  key: List<KeyLine>,
  pub readonly findings: Findings,
}
  // No readout, however it's made, names a winner after a failed traffic check.
  claim if @verdict is :winner(_) {
    @findings.checks.assigned_split.passed and @findings.checks.counted_split.passed
  }

pub Readout is Json
pub Readout is store.Row

pub fn Readout.new(
  closed: Experiment,
  plan: Plan,
  take findings: Findings,
  now: Moment,
) -> Readout {
  contest = Contest {
    control: closed.versions[0].name,
    primary: plan.primary().name,
    min_gain: plan.thresholds.min_gain,
  }

  verdict = contest.decide(findings.checks, findings.comparisons)
  Readout { verdict, closed_at: now, key: closed.mask.key(closed.versions), findings }
}
