// Closing an experiment, which unmasks it, and the analyses that may follow.
part of state

// Adding up a million visitors would hold up every other change, so it's done in a read first. The
// fields are private, so nothing can be shown from one until `close` has accepted it.
pub type Closing {
  id: Text,
  times_reopened: Size,
  versions: Versions,
  plan: Plan,
  findings: Findings,
}
  claim @findings.follow(@versions, @plan, @plan.tested_names())

pub fn State.prepare_closing(self, caller: SignedIn<Text>, id: Str) -> Closing {
  claim if succeeds {
    result.findings.visitors.covers(@visitors.count_in(:under(id)))
  }

  claim if succeeds {
    result.id == id
      and @experiments.row(id) is some(row)
      and (row.stage is :cleaned or row.stage is :closed)
      and result.times_reopened == row.times_reopened
      and result.versions == row.versions
      and @plans.row(id)?.plan == some(result.plan)
      and result.findings.are_of(result.versions, result.plan, @visitors_in(id))
  }

  row = @find_as(:client, caller.id, id)
  if row.stage is not :closed { require_stage(row, :cleaned) }
  plan = @plan_of(id).plan
  findings = Findings(row.versions, plan, plan.tested_measures(), @tally(id, row, plan))
  Closing { id, times_reopened: row.times_reopened, versions: row.versions, plan, findings }
}

// Closing again returns the same readout, so a client that got no reply can retry.
pub fn State.close(edit self, tx: Tx, take closing: Closing) -> Readout {
  claim if succeeds {
    @experiments.row(closing.id) is some(row) and row.client.id == tx.user_id
  }

  claim if succeeds {
    @is_closed(closing.id) and @readouts.row(closing.id) == some(result)
  }

  // A new readout has just the findings that were prepared, and none from before a reopening.
  claim if succeeds and not (old self).is_closed(closing.id) {
    identical(result.findings, closing.findings)
      and @experiments.row(closing.id)?.times_reopened == some(closing.times_reopened)
  }

  id = closing.id
  var row = @find_as(:client, tx.user_id, id)
  if row.stage is :closed { return @readout_of(id) }
  require_stage(row, :cleaned)
  if row.times_reopened != closing.times_reopened {
    fail error.conflict("It was reopened while it was being closed. Try again.", code: "reopened")
  }

  // A proof can't follow the findings from one request's read to its write, so this tells it.
  plan = @plan_of(id).plan
  if closing.plan != plan or closing.versions != row.versions {
    panic("a sealed plan and its versions never change")
  }

  row.stage = :closed
  readout = Readout(row, plan, closing.findings, tx.now)
  @experiments.put(id, row)
  @readouts.insert(id, readout)
  readout
}

pub fn State.readout(self, caller: SignedIn<Text>, id: Str) -> Readout {
  claim succeeds == (@is_on_team(caller.id, id) and @is_closed(id))

  require_stage(@find(caller.id, id), :closed)
  @readout_of(id)
}

fn State.readout_of(self, id: Str) -> Readout {
  @readouts.get(id) else panic("a closed experiment has a readout")
}

spec fn State.is_closed(self, id: Str) -> Bool { @experiments.row(id)?.stage == some(:closed) }

pub fn State.explore(self, caller: SignedIn<Text>, id: Str, question: Question) -> Findings {
  claim if succeeds { @is_on_team(caller.id, id) }
  claim if succeeds {
    @is_closed(id) and result.visitors.covers(@visitors.count_in(:under(id)))
  }

  // They're the findings of the stored visitors, under the question's own exclusions and alpha.
  claim if succeeds {
    @experiments.row(id) is some(row) and @plans.row(id) is some(sealed) and any varied: Plan {
      question.varies(sealed.plan, varied)
        and result.follow(row.versions, varied, question.measures.map(name => name))
        and result.are_of(row.versions, varied, @visitors_in(id))
    }
  }

  row = @find(caller.id, id)
  require_stage(row, :closed)
  plan = question.vary(@plan_of(id).plan)
  Findings(row.versions, plan, question.measures.map(name => name), @tally(id, row, plan))
}

const max_explorations = 200

// The widest takes about 150 KB of memory, and a small request can add one.
const max_explorations_per_client = 3_000

pub fn State.add_exploration(edit self, tx: Tx, id: Str, take added: Exploration) {
  row = @find(tx.user_id, id)
  require_stage(row, :closed)
  earlier = @explorations.count_under(id)
  if earlier >= max_explorations {
    fail error.conflict("The experiment has too many analyses.", code: "over_quota")
  }

  owned = @ids_owned_by(row.client.id)
  if owned.sum(other => @explorations.count_under(other)) >= max_explorations_per_client {
    fail error.conflict("The client's experiments have too many analyses.", code: "over_quota")
  }

  @explorations.insert((id, earlier), added)
}

pub fn State.explorations_of(
  self,
  caller: SignedIn<Text>,
  id: Str,
  cursor: Str,
  limit: Int,
) -> store.Page<Exploration> {
  claim succeeds == @is_on_team(caller.id, id)

  _ = @find(caller.id, id)
  @explorations.all().under(id).page(cursor, limit, (_, row) => row)
}
