// The stored data, and the rules that it follows. The tables are private to this module, and each
// method checks who is asking, so a route can't reach a row without that check.
part state_setup, state_uploads, state_reports, state_closing, state_masking, state_advice

import error
import server/http { SignedIn }
import server/saved_state { Tx }
import server/store
import ./design { Version, Versions }
import ./experiment { Experiment, Person, Role, SealedPlan, Stage }
import ./exploration { Exploration, Question }
import ./findings { Findings }
import ./mask { MaskedReport, is_even_split }
import ./missing_results { MissingResults, has_enough_results }
import ./new_plan { NewPlan }
import ./plan { Plan, Value }
import ./readout { Readout }
import ./tally { Tally, counted_in, have_same_counts }
import ./visitor { Counter, Visitor }

pub data ExperimentIndexes { client: store.Index<Text>, member: store.Index<Text> }

pub ExperimentIndexes is store.Indexes<Text, Experiment> {
  fn add_keys(edit self, _id: Text, row: Experiment) {
    @client.add(row.client.id)
    @member.add(row.client.id)
    for analyst in row.analysts { @member.add(analyst.id) }
  }
}

pub type State {
  experiments: store.Table<Text, Experiment, store.InMemory, ExperimentIndexes> = store.Table(),
  plans: store.Table<Text, SealedPlan> = store.Table(),
  visitors: store.Table<(Text, Text), Visitor> = store.Table(),  // by experiment and visitor
  readouts: store.Table<Text, Readout> = store.Table(),
  explorations: store.Table<(Text, Int), Exploration> = store.Table(),  // in the order added
}

pub State is store.Tables

pub const database = saved_state.Database<State>.new()

spec fn State.is_on_team(self, member_id: Str, id: Str) -> Bool {
  @experiments.row(id) is some(row)
    and (row.client.id == member_id or any analyst in row.analysts { analyst.id == member_id })
}

// An outsider gets 404, as if the experiment didn't exist.
fn State.find(self, member_id: Str, id: Str) -> Experiment {
  claim succeeds == (@experiments.row(id) is some(row) and row.role_of(member_id) is not none)
  claim if succeeds { @experiments.row(id) == some(result) }

  found = error.found(@experiments.get(id))
  if found.role_of(member_id) is none { fail error.not_found() }
  found
}

// Finds an experiment for a change that only one role may make.
fn State.find_as(self, role: Role, member_id: Str, id: Str) -> Experiment {
  found = @find(member_id, id)
  if found.role_of(member_id) != some(role) {
    fail error.forbidden("This is for the experiment's {role} to do.", code: "not_{role}")
  }

  found
}

fn require_stage(row: Experiment, stage: Stage) {
  if row.stage == stage { return }
  fail match row.stage {
    :planning => error.conflict("The plan hasn't been sealed yet.", code: "not_sealed")
    :collecting => error.conflict(
      "The plan is sealed, and the analysts haven't finished cleaning the data.",
      code: "still_collecting",
    )
    :cleaned if stage is :closed =>
      error.conflict("The client hasn't closed it yet.", code: "not_closed")
    :cleaned => error.conflict("The analysts have finished, so the data is frozen.", code: "frozen")
    :closed => error.conflict("The experiment is closed.", code: "closed")
  }
}

fn State.plan_of(self, id: Str) -> SealedPlan {
  @plans.get(id) else fail error.conflict("The plan hasn't been sealed yet.", code: "not_sealed")
}

fn State.ids_owned_by(self, client_id: Str) -> List<Text> {
  @experiments.all_with_key(it => it.client, client_id).keys()
}

fn State.stage_of(self, id: Str) -> Stage? { @experiments.get(id)?.stage }

pub State is saved_state.Stored {
  keeps_members = true

  // This runs after every change. If a rule is broken, nothing is saved.
  fn rules(before: State, after: State, edit tx: Tx) {
    // A new table won't compile until it's listed here.
    State { experiments, plans, visitors, readouts, explorations } = after

    allowed_change = experiments.all_changes(before.experiments, (_, was, now) => match (was, now) {
      (none, some(created)) => created.is_new_for(tx.user_id)
      (some(from), some(to)) => from.may_become(to, tx.user_id)
      (_, none) => false
    })

    kept_allowed_change =
      tx.keeps_rule("an experiment changes only as its roles allow", allowed_change)
    proved require kept_allowed_change

    nothing_skipped = experiments.all_changes(before.experiments, (id, was, now) => {
      match (was?.stage, now?.stage) {
        (some(:planning), some(:collecting)) => plans.has(id)
        (some(:cleaned), some(:closed)) => readouts.has(id)
        else => true
      }
    })

    kept_nothing_skipped = tx.keeps_rule(
      "collecting starts only with a plan, and closing only with a readout",
      nothing_skipped,
    )
    proved require kept_nothing_skipped

    sealed_once = plans.all_changes(before.plans, (id, was, _) => {
      was is none
        and before.stage_of(id) == some(:planning)
        and after.stage_of(id) == some(:collecting)
    })

    kept_sealed_once =
      tx.keeps_rule("a plan is sealed before collecting starts, and never changes", sealed_once)
    proved require kept_sealed_once

    // This only looks at a plan as it's sealed, so one from before these limits keeps its own.
    strict_enough = plans.all_new_values(
      before.plans,
      sealed => sealed.plan.thresholds,
      thresholds => thresholds.alpha <= 0.2 and thresholds.max_crossover <= 0.2,
    )

    kept_strict_enough =
      tx.keeps_rule("a new plan's alpha and max_crossover are at most 0.2", strict_enough)
    proved require kept_strict_enough

    // This too leaves an older plan alone. A rate gains 1 only by going from nobody to everybody.
    within_reach = plans.all_new_values(
      before.plans,
      sealed => sealed.plan,
      plan => {
        is_by_rate = plan.measures.any(it => it.purpose is :primary and it.kind is :rate)
        not is_by_rate or plan.thresholds.min_gain < 1
      },
    )

    kept_within_reach = tx.keeps_rule("a new plan's min_gain for a rate is below 1", within_reach)
    proved require kept_within_reach

    while_collecting = visitors.all_changes(before.visitors, ((id, _), was, now) => {
      now is some(saved)
        and before.experiments.get(id) is some(row)
        and row.takes_data_from(tx.user_id, was else Visitor {}, saved)
    })

    kept_while_collecting = tx.keeps_rule(
      "each role changes only its own part of a visitor, only while collecting, and removes none",
      while_collecting,
    )
    proved require kept_while_collecting

    issued_once = readouts.all_changes(before.readouts, (id, was, _) => {
      was is none and before.stage_of(id) == some(:cleaned) and after.stage_of(id) == some(:closed)
    })

    kept_issued_once =
      tx.keeps_rule("a readout is issued on closing, and never changes", issued_once)
    proved require kept_issued_once

    // These are only proved, since they use spec functions.
    if not tx.skips_proof {
      // No route freezes the data while too many results are missing.
      proved require every id: Text {
        if before.experiments.row(id)?.stage == some(:collecting)
            and experiments.row(id)?.stage == some(:cleaned) {
          has_enough_results(after.visitors_in(id))
        }
      }

      // Each version of a new experiment has a code of its own, which the proofs of masking need.
      proved require every id: Text {
        if before.experiments.row(id) is none and experiments.row(id) is some(created) {
          created.mask.suits(created.versions.size)
        }
      }

      // Every readout that's saved follows its experiment's sealed plan.
      proved require every id: Text {
        if before.readouts.row(id) is none and readouts.row(id) is some(issued) {
          experiments.row(id) is some(closed)
            and plans.row(id) is some(sealed)
            and issued.follows(closed, sealed.plan)
        }
      }
    }

    // The findings come from an earlier read, which a proof can't follow, so this is only guarded.
    covers_all = readouts.all_changes(before.readouts, (id, _, now) => {
      now?.findings.visitors.total == some(visitors.count_under(id))
    })

    tx.guard_rule("a readout accounts for every stored visitor", covers_all)

    only_added = explorations.all_changes(before.explorations, ((id, _), was, _) => {
      was is none
        and before.experiments.get(id) is some(row)
        and row.stage is :closed
        and row.role_of(tx.user_id) is not none
    })

    kept_only_added =
      tx.keeps_rule("the team adds an analysis after closing, and it never changes", only_added)
    proved require kept_only_added
  }
}
