// The stored data, and the rules that it follows. The tables are private to this module, and each
// method checks who is asking, so a route can't reach a row without that check.
import error
import server/http { SignedIn }
import server/saved_state { Tx }
import server/store
import ./design { Version }
import ./experiment { Experiment, Person, Role, SealedPlan, Stage }
import ./plan { Plan, Value }
import ./tally { Tally }
import ./visitor { Visitor }

const max_experiments_per_client = 1_000

data VisitorQuota { per_experiment: Int = 1_000_000, per_client: Int = 5_000_000 }

pub data ExperimentIndexes { client: store.Index<Text>, member: store.Index<Text> }

pub ExperimentIndexes is store.Indexes<Text, Experiment> {
  fn add_keys(edit self, _id: Text, row: Experiment) {
    @client.add(row.client.id)
    @member.add(row.client.id)
    for analyst in row.analysts { @member.add(analyst.id) }
  }
}

pub type State {
  experiments: store.Table<Text, Experiment, store.InMemory, ExperimentIndexes> = store.Table(),
  plans: store.Table<Text, SealedPlan> = store.Table(),
  visitors: store.Table<(Text, Text), Visitor> = store.Table(),  // by experiment and visitor
}

pub State is store.Tables

pub const database = saved_state.Database<State>.new()

// An outsider gets 404, as if the experiment didn't exist.
fn State.find(self, member_id: Str, id: Str) -> Experiment {
  claim succeeds == (@experiments.row(id) is some(row) and row.role_of(member_id) is not none)
  claim if succeeds { @experiments.row(id) == some(result) }

  found = error.found(@experiments.get(id))
  if found.role_of(member_id) is none { fail error.not_found() }
  found
}

// Finds an experiment for a change that only one role may make.
fn State.find_as(self, role: Role, tx: Tx, id: Str) -> Experiment {
  found = @find(tx.user_id, id)
  if found.role_of(tx.user_id) != some(role) {
    fail error.forbidden("This is for the experiment's {role} to do.", code: "not_{role}")
  }

  found
}

fn require_stage(row: Experiment, stage: Stage) {
  if row.stage == stage { return }
  fail match row.stage {
    :planning => error.conflict("The plan hasn't been sealed yet.", code: "not_sealed")
    :collecting => error.conflict(
      "The plan is sealed, and the analysts haven't finished cleaning the data.",
      code: "still_collecting",
    )
  }
}

pub fn State.experiment(self, caller: SignedIn<Text>, id: Str) -> Experiment {
  @find(caller.id, id)
}

pub fn State.experiments_of(
  self,
  caller: SignedIn<Text>,
  cursor: Str,
  limit: Int,
) -> store.Page<(Text, Experiment)> {
  @experiments.all_with_key(it => it.member, caller.id).page(cursor, limit, (id, row) => (id, row))
}

// Returns the new experiment's id.
pub fn State.create(edit self, edit tx: Tx, take new: Experiment) -> Text {
  if new.client.id != tx.user_id { panic("a member creates only their own experiments") }
  if @experiments.count_by(it => it.client, tx.user_id) >= max_experiments_per_client {
    fail error.conflict("You have too many experiments.", code: "over_quota")
  }

  id = tx.new_id()
  @experiments.insert(id, new)
  id
}

pub fn State.set_analysts(
  edit self,
  edit tx: Tx,
  id: Str,
  take analysts: List<Person>,
) -> Experiment {
  var row = @find_as(:client, tx, id)
  for former in row.analysts {
    // Otherwise repeating an idempotency key would still show them an earlier reply.
    if not analysts.has(former) { tx.withhold_stored_responses(former.id) }
  }

  row.analysts = analysts
  @experiments.put(id, row)
  row
}

pub fn State.seal(edit self, tx: Tx, id: Str, take sealed: SealedPlan) {
  var row = @find_as(:analyst, tx, id)
  if @plans.has(id) {
    fail error.conflict("The plan is already sealed.", code: "already_sealed")
  }

  require_stage(row, :planning)
  row.stage = :collecting
  @experiments.put(id, row)
  @plans.insert(id, sealed)
}

pub fn State.sealed_plan(self, caller: SignedIn<Text>, id: Str) -> SealedPlan {
  _ = @find(caller.id, id)
  @plan_of(id)
}

fn State.plan_of(self, id: Str) -> SealedPlan {
  @plans.get(id) else fail error.conflict("The plan hasn't been sealed yet.", code: "not_sealed")
}

// `read` gives each visitor with the position of a version that they saw. It's only called once the
// caller has been let in, so that its refusals tell an outsider nothing.
pub fn State.add_exposures(
  edit self,
  tx: Tx,
  id: Str,
  read: fn([Version]) -> List<(Text, Size)> fails error.Error,
) {
  row = @find_as(:client, tx, id)
  require_stage(row, :collecting)
  for (name, version) in read(row.versions) {
    var known = @visitors.get((id, name)) else Visitor {}
    known.seen = known.seen.and_also(version)
    @visitors.put((id, name), known)
  }

  @check_quota(id, row.client.id)
}

pub fn State.add_results(
  edit self,
  tx: Tx,
  id: Str,
  read: fn(Plan) -> Map<Text, List<Value>> fails error.Error,
) {
  row = @find_as(:analyst, tx, id)
  require_stage(row, :collecting)
  for name, values in read(@plan_of(id).plan) {
    var known = @visitors.get((id, name)) else Visitor {}
    known.record(values)
    @visitors.put((id, name), known)
  }

  @check_quota(id, row.client.id)
}

// A reason of none lifts the visitor's flag.
pub fn State.set_flags(
  edit self,
  tx: Tx,
  id: Str,
  read: fn(Plan) -> List<(Text, Text?)> fails error.Error,
) {
  require_stage(@find_as(:analyst, tx, id), :collecting)
  for at, (name, reason) in read(@plan_of(id).plan) {
    var known =
      error.check_field("flags[{at}].visitor", @visitors.get((id, name)), "hasn't been uploaded")
    known.flag = reason
    @visitors.put((id, name), known)
  }
}

fn State.check_quota(self, id: Str, client_id: Str, quota: VisitorQuota = VisitorQuota {}) {
  if @visitors.count_under(id) > quota.per_experiment {
    fail error.conflict("The experiment has too many visitors.", code: "over_quota")
  }

  owned = @experiments.all_with_key(it => it.client, client_id).keys()
  if owned.sum(other => @visitors.count_under(other)) > quota.per_client {
    fail error.conflict("The client's experiments have too many visitors.", code: "over_quota")
  }
}

pub fn State.visitors_of(
  self,
  caller: SignedIn<Text>,
  id: Str,
  cursor: Str,
  limit: Int,
) -> store.Page<(Text, Visitor)> {
  _ = @find(caller.id, id)
  @visitors.all().under(id).page(cursor, limit, ((_, name), row) => (name, row))
}

pub fn State.tally(self, caller: SignedIn<Text>, id: Str, plan: Plan) -> Tally {
  // Each stored visitor is added once.
  claim if succeeds { result.visitors == @visitors.count_in(:under(id)) }

  var tally = Tally(@find(caller.id, id).versions.size, plan.measures, plan.exclusions)
  for row in @visitors.all().under(id) {
    invariant tally.visitors + _rest.rows_left().size() == @visitors.count_in(:under(id))

    tally.add(row.value())
  }

  tally
}

fn State.stage_of(self, id: Str) -> Stage? { @experiments.get(id)?.stage }

pub State is saved_state.Stored {
  keeps_members = true

  // This runs after every change. If a rule is broken, nothing is saved.
  fn rules(before: State, after: State, edit tx: Tx) {
    // A new table won't compile until it's listed here.
    State { experiments, plans, visitors } = after

    allowed_change = experiments.all_changes(before.experiments, (_, was, now) => match (was, now) {
      (none, some(created)) => created.is_new_for(tx.user_id)
      (some(from), some(to)) => from.may_become(to, tx.user_id)
      (_, none) => false
    })

    kept_allowed_change =
      tx.keeps_rule("an experiment changes only as its roles allow", allowed_change)
    proved require kept_allowed_change

    sealed_once = plans.all_changes(before.plans, (id, was, _) => {
      was is none
        and before.stage_of(id) == some(:planning)
        and after.stage_of(id) == some(:collecting)
    })

    kept_sealed_once =
      tx.keeps_rule("a plan is sealed before collecting starts, and never changes", sealed_once)
    proved require kept_sealed_once

    while_collecting = visitors.all_changes(before.visitors, ((id, _), _, now) => {
      now is not none
        and before.experiments.get(id) is some(row)
        and row.takes_data_from(tx.user_id)
    })

    kept_while_collecting = tx.keeps_rule(
      "the team changes visitors only while collecting, and removes none",
      while_collecting,
    )
    proved require kept_while_collecting
  }
}
