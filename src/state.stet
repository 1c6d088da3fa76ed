// The stored data, whose rules are in state_rules.stet. The tables are private to this module, and
// each method checks who is asking, so a route can't reach a row without that check.
part state_rules, state_setup, state_uploads, state_reports, state_closing
part state_masking, state_visitors_needed

import error
import server/http { SignedIn }
import server/saved_state { Tx }
import server/store
import ./design { Version, Versions }
import ./experiment { Experiment, Person, Role, SealedPlan, Stage }
import ./exploration { Exploration, Question }
import ./findings { Findings }
import ./mask { MaskedReport, is_even_split }
import ./missing_results { MissingResults, has_enough_results }
import ./new_plan { NewPlan }
import ./plan { Plan, Value }
import ./readout { Readout }
import ./tally { Tally, counted_in, have_same_counts }
import ./visitor { Counter, Visitor }

pub data ExperimentIndexes { client: store.Index<Text>, member: store.Index<Text> }

pub ExperimentIndexes is store.Indexes<Text, Experiment> {
  fn add_keys(edit self, _id: Text, row: Experiment) {
    @client.add(row.client.id)
    @member.add(row.client.id)
    for analyst in row.analysts { @member.add(analyst.id) }
  }
}

pub type State {
  experiments: store.Table<Text, Experiment, store.InMemory, ExperimentIndexes> = store.Table(),
  plans: store.Table<Text, SealedPlan> = store.Table(),
  visitors: store.Table<(Text, Text), Visitor> = store.Table(),  // by experiment and visitor
  readouts: store.Table<Text, Readout> = store.Table(),
  explorations: store.Table<(Text, Int), Exploration> = store.Table(),  // in the order added
}

pub State is store.Tables

pub const database = saved_state.Database<State>.new()

spec fn State.is_on_team(self, member_id: Str, id: Str) -> Bool {
  @experiments.row(id) is some(row)
    and (row.client.id == member_id or any analyst in row.analysts { analyst.id == member_id })
}

// An outsider gets 404, as if the experiment didn't exist.
fn State.find(self, member_id: Str, id: Str) -> Experiment {
  claim succeeds == (@experiments.row(id) is some(row) and row.role_of(member_id) is not none)
  claim if succeeds { @experiments.row(id) == some(result) }

  found = error.found(@experiments.get(id))
  if found.role_of(member_id) is none { fail error.not_found() }
  found
}

// Finds an experiment for a change that only one role may make.
fn State.find_as(self, role: Role, member_id: Str, id: Str) -> Experiment {
  found = @find(member_id, id)
  if found.role_of(member_id) != some(role) {
    fail error.forbidden("This is for the experiment's {role} to do.", code: "not_{role}")
  }

  found
}

fn require_stage(row: Experiment, stage: Stage) {
  if row.stage == stage { return }
  fail match row.stage {
    :planning => error.conflict("The plan hasn't been sealed yet.", code: "not_sealed")
    :collecting => error.conflict(
      "The plan is sealed, and the analysts haven't finished cleaning the data.",
      code: "still_collecting",
    )
    :cleaned if stage is :closed =>
      error.conflict("The client hasn't closed it yet.", code: "not_closed")
    :cleaned => error.conflict("The analysts have finished, so the data is frozen.", code: "frozen")
    :closed => error.conflict("The experiment is closed.", code: "closed")
  }
}

fn State.plan_of(self, id: Str) -> SealedPlan {
  @plans.get(id) else fail error.conflict("The plan hasn't been sealed yet.", code: "not_sealed")
}

fn State.ids_owned_by(self, client_id: Str) -> List<Text> {
  @experiments.all_with_key(it => it.client, client_id).keys()
}

fn State.stage_of(self, id: Str) -> Stage? { @experiments.get(id)?.stage }
