// What closing an experiment issues: the verdict, the key to the codes and the findings.
import json { Json }
import server/store
import ./experiment { Experiment }
import ./findings { Findings }
import ./mask { KeyLine }
import ./plan { Plan }
import ./verdict { Contest, Verdict }

pub type Readout {
  pub readonly verdict: Verdict,
  closed_at: Moment,
  key: List<KeyLine>,
  pub readonly findings: Findings,
}
  // No readout, however it's made, names a winner after a failed traffic check.
  claim if @verdict is :winner(_) {
    @findings.checks.assigned_split.passed and @findings.checks.counted_split.passed
  }

pub Readout is Json
pub Readout is store.Row

// The findings are the ones that the plan asks for, the verdict is the one that they call for, and
// the key is the experiment's own.
pub spec fn Readout.follows(self, closed: Experiment, plan: Plan) -> Bool {
  @findings.follow(closed.versions, plan, plan.tested_names())
    and closed.mask.has_key(closed.versions, @key)
    and any measure in plan.measures {
      measure.purpose is :primary
        and Contest {
          control: closed.versions[0].name,
          primary: measure.name,
          min_gain: plan.thresholds.min_gain,
        }.calls_for(@verdict, @findings.checks, @findings.comparisons)
    }
}

pub fn Readout.new(
  closed: Experiment,
  plan: Plan,
  take findings: Findings,
  now: Moment,
) -> Readout {
  proved require findings.follow(closed.versions, plan, plan.tested_names())
  claim result.follows(closed, plan) and identical(result.findings, findings)

  // The control wins only if no challenger is left out: each was significantly worse on the plan's
  // own primary measure, by the plan's own threshold.
  claim if result.verdict is :winner(won) and won.version == closed.versions[0].name {
    every challenger in closed.versions[1..] {
      any it in result.findings.comparisons {
        it.version == challenger.name
          and it.significant
          and it.effect is some(:worse)
          and it.gain <= -plan.thresholds.min_gain
          and any measure in plan.measures {
            measure.name == it.measure and measure.purpose is :primary
          }
      }
    }
  }

  // A challenger wins only on the plan's own primary measure, by the plan's own threshold.
  claim if result.verdict is :winner(won) and won.version != closed.versions[0].name {
    any it in result.findings.comparisons {
      it.version == won.version
        and it.significant
        and it.effect is some(:better)
        and it.gain >= plan.thresholds.min_gain
        and any measure in plan.measures {
          measure.name == it.measure and measure.purpose is :primary
        }
    }
  }

  contest = Contest {
    control: closed.versions[0].name,
    primary: plan.primary().name,
    min_gain: plan.thresholds.min_gain,
  }

  proof findings.compare_all(closed.versions, plan, plan.tested_names())
  prove every it in findings.comparisons { it.version != contest.control }
  prove plan.tested_names().has(contest.primary)
  verdict = contest.decide(findings.checks, findings.comparisons)
  Readout { verdict, closed_at: now, key: closed.mask.key(closed.versions), findings }
}
