// What closing an experiment issues: the verdict, the key to the codes and the findings.
import json { Json }
import server/store
import ./experiment { Experiment }
import ./findings { Findings }
import ./mask { KeyLine }
import ./plan { Plan }
import ./verdict { Contest, Verdict }

pub type Readout {
  pub readonly verdict: Verdict,
  closed_at: Moment,
  key: List<KeyLine>,
  pub readonly findings: Findings,
}
  // No readout, however it's made, names a winner after a failed traffic check.
  claim if @verdict is :winner(_) {
    @findings.checks.assigned_split.passed and @findings.checks.counted_split.passed
  }

pub Readout is Json
pub Readout is store.Row

pub fn Readout.new(
  closed: Experiment,
  plan: Plan,
  take findings: Findings,
  now: Moment,
) -> Readout {
  // A challenger wins only on the plan's own primary measure, by the plan's own threshold.
  claim if result.verdict is :winner(won) and won.version != closed.versions[0].name {
    any it in result.findings.comparisons {
      it.version == won.version
        and it.significant
        and it.gain >= plan.thresholds.min_gain
        and any measure in plan.measures {
          measure.name == it.measure and measure.purpose is :primary
        }
    }
  }

  contest = Contest {
    control: closed.versions[0].name,
    primary: plan.primary().name,
    min_gain: plan.thresholds.min_gain,
  }

  verdict = contest.decide(findings.checks, findings.comparisons)
  Readout { verdict, closed_at: now, key: closed.mask.key(closed.versions), findings }
}
