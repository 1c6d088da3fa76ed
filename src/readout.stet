// What closing an experiment issues: the verdict, where each challenger stands, the key to the
// codes and the findings.
import json { Json }
import server/store
import ./design { Version }
import ./experiment { Experiment }
import ./findings { Findings }
import ./mask { KeyLine }
import ./plan { Plan }
import ./verdict { Contest, StandingLine, Verdict }

pub type Readout {
  pub readonly verdict: Verdict,
  // There are none if a check failed, or if an earlier release saved this.
  pub readonly standings: List<StandingLine>? = none,
  closed_at: Moment,
  key: List<KeyLine>,
  pub readonly findings: Findings,
}
  // No readout, however it's made, names a winner after a failed traffic check.
  claim if @verdict is :winner(_) {
    @findings.checks.assigned_split.passed and @findings.checks.counted_split.passed
  }

pub Readout is Json
pub Readout is store.Row

// The findings are the ones that the plan asks for, the verdict and the standings are the ones that
// they call for, and the key is the experiment's own.
pub spec fn Readout.follows(self, closed: Experiment, plan: Plan) -> Bool {
  @findings.follow(closed.versions, plan, plan.tested_names())
    and closed.mask.has_key(closed.versions, @key)
    and any measure in plan.measures {
      contest = Contest {
        control: closed.versions[0].name,
        primary: measure.name,
        min_gain: plan.thresholds.min_gain,
        guardrails: plan.measures.filter(it => it.purpose is :guardrail),
      }

      measure.purpose is :primary
        and contest.calls_for(@verdict, @findings.checks, @findings.comparisons)
        and @has_standings_of(contest, closed.versions[1..])
    }
}

spec fn Readout.has_standings_of(self, contest: Contest, challengers: [Version]) -> Bool {
  failed_a_check = @verdict is :failed_traffic_check | :too_many_crossovers | :too_few_visitors
  lines = @standings else return failed_a_check
  not failed_a_check and lines.size == challengers.size and every at, line in lines {
    line.version == challengers[at].name and contest.accounts_for(line, @findings.comparisons)
  }
}

pub fn Readout.new(
  closed: Experiment,
  plan: Plan,
  take findings: Findings,
  now: Moment,
) -> Readout {
  proved require findings.follow(closed.versions, plan, plan.tested_names())
  claim result.follows(closed, plan) and identical(result.findings, findings)

  // The control wins only if no challenger is left out: each was significantly worse on the plan's
  // own primary measure, by the plan's own threshold.
  claim if result.verdict is :winner(won) and won.version == closed.versions[0].name {
    every challenger in closed.versions[1..] {
      any it in result.findings.comparisons {
        it.version == challenger.name
          and it.significant
          and it.effect is some(:worse)
          and it.gain <= -plan.thresholds.min_gain
          and any measure in plan.measures {
            measure.name == it.measure and measure.purpose is :primary
          }
      }
    }
  }

  // A challenger wins only on the plan's own primary measure, by the plan's own threshold.
  claim if result.verdict is :winner(won) and won.version != closed.versions[0].name {
    any it in result.findings.comparisons {
      it.version == won.version
        and it.significant
        and it.effect is some(:better)
        and it.gain >= plan.thresholds.min_gain
        and any measure in plan.measures {
          measure.name == it.measure and measure.purpose is :primary
        }
    }
  }

  // Wherever the plan caps a loss, a winning challenger's interval rules out a larger one, and the
  // loss that was measured is no larger either.
  claim if result.verdict is :winner(won) and won.version != closed.versions[0].name {
    every measure in plan.measures {
      if measure.max_loss is some(cap) {
        any it in result.findings.comparisons {
          it.version == won.version
            and it.measure == measure.name
            and it.interval is some(found)
            and found.low >= -cap
            and it.gain >= -cap
        }
      }
    }
  }

  // The standings never contradict the verdict. A challenger that wins has qualified, and one that
  // has qualified isn't told that the test was inconclusive.
  claim if result.verdict is :winner(won) and won.version != closed.versions[0].name {
    result.standings is some(lines) and any line in lines {
      line.version == won.version
        and line.standing is :qualified
        and line.guardrails_missed.is_empty()
    }
  }

  claim if result.verdict is :inconclusive {
    result.standings is some(lines) and every line in lines { line.standing is not :qualified }
  }

  contest = Contest {
    control: closed.versions[0].name,
    primary: plan.primary().name,
    min_gain: plan.thresholds.min_gain,
    guardrails: plan.guardrails(),
  }

  proof findings.compare_all(closed.versions, plan, plan.tested_names())
  prove every it in findings.comparisons { it.version != contest.control }
  prove plan.tested_names().has(contest.primary)
  verdict = contest.decide(findings.checks, findings.comparisons)
  standings: List<StandingLine>? = match verdict {
    :failed_traffic_check | :too_many_crossovers | :too_few_visitors => none
    :winner(_) | :tie | :inconclusive => closed.versions[1..].map(
      challenger => contest.standing_of(findings.comparisons, challenger.name)
    )
  }

  Readout { verdict, standings, closed_at: now, key: closed.mask.key(closed.versions), findings }
}
