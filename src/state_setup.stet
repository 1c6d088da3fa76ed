// Creating an experiment, naming its analysts, sealing its plan and freezing its data.
part of state

const max_experiments_per_client = 1_000

pub fn State.experiment(self, caller: SignedIn<Text>, id: Str) -> Experiment {
  claim succeeds == @is_on_team(caller.id, id)

  @find(caller.id, id)
}

pub fn State.experiments_of(
  self,
  caller: SignedIn<Text>,
  cursor: Str,
  limit: Int,
) -> store.Page<(Text, Experiment)> {
  @experiments.all_with_key(it => it.member, caller.id).page(cursor, limit, (id, row) => (id, row))
}

// Returns the new experiment's id.
pub fn State.create(edit self, edit tx: Tx, take new: Experiment) -> Text {
  if new.client.id != tx.user_id { panic("a member creates only their own experiments") }
  if @experiments.count_by(it => it.client, tx.user_id) >= max_experiments_per_client {
    fail error.conflict("You have too many experiments.", code: "over_quota")
  }

  id = tx.new_id()
  @experiments.insert(id, new)
  id
}

// `read` is only called once the caller is known to be the client.
pub fn State.set_analysts(
  edit self,
  edit tx: Tx,
  id: Str,
  read: fn(Tx) -> List<Person> fails error.Error,
) -> Experiment {
  var row = @find_as(:client, tx.user_id, id)
  analysts = read(tx)
  for former in row.analysts {
    // Otherwise repeating an idempotency key would still show them an earlier reply.
    if not analysts.has(former) { tx.withhold_stored_responses(former.id) }
  }

  row.analysts = analysts
  @experiments.put(id, row)
  row
}

pub fn State.seal(edit self, tx: Tx, id: Str, new: NewPlan, sealed_by: Str) -> SealedPlan {
  var row = @find_as(:analyst, tx.user_id, id)
  if @plans.has(id) {
    fail error.conflict("The plan is already sealed.", code: "already_sealed")
  }

  require_stage(row, :planning)
  sealed = SealedPlan { plan: new.accept(), sealed_by, sealed_at: tx.now }
  row.stage = :collecting
  @experiments.put(id, row)
  @plans.insert(id, sealed)
  sealed
}

pub fn State.sealed_plan(self, caller: SignedIn<Text>, id: Str) -> SealedPlan {
  claim if succeeds { @is_on_team(caller.id, id) }

  _ = @find(caller.id, id)
  @plan_of(id)
}

// The results are counted in the change itself, so that no upload can come in between.
pub fn State.finish_cleaning(edit self, tx: Tx, id: Str) -> Experiment {
  // An analyst can finish just if enough results are in, whichever versions the visitors saw.
  claim succeeds
    == ((old self).experiments.row(id) is some(was)
      and was.role_of(tx.user_id) == some(:analyst)
      and was.stage is :collecting
      and has_enough_results((old self).visitors_in(id)))

  var row = @find_as(:analyst, tx.user_id, id)
  require_stage(row, :collecting)
  var missing = MissingResults()
  @add_visitors(id, edit missing)
  missing.check()

  row.stage = :cleaned
  @experiments.put(id, row)
  row
}

pub fn State.reopen(edit self, tx: Tx, id: Str) -> Experiment {
  var row = @find_as(:client, tx.user_id, id)
  require_stage(row, :cleaned)
  row.stage = :collecting
  row.times_reopened += 1
  @experiments.put(id, row)
  row
}
