// These tests break each rule in `State.rules` on purpose. The routes never do, so nothing else
// would notice if a rule were weakened.
import json
import ./design { Version }
import ./mask { Mask }
import ./plan { Alpha, Kind, Measure, Plan, Share, Thresholds }
import ./team { usual_plan }
import ./visitor { Seen }

fn sealed(by: Str) -> SealedPlan {
  SealedPlan { plan: json.decode<Plan>(usual_plan), sealed_by: by, sealed_at: Moment.epoch() }
}

fn new_experiment() -> Experiment {
  Experiment {
    title: "Checkout",
    versions: [Version { name: "current" }, Version { name: "redesign" }],
    mask: Mask.draw(2),
    client: Person { id: "cleo", name: "cleo" },
    analysts: [Person { id: "ana", name: "ana" }],
  }
}

// A State with one experiment, "e", whose client is Cleo and whose analyst is Ana.
fn state_at(stage: Stage) -> State {
  var state = State {}
  state.experiments.insert("e", Experiment { ..new_experiment(), stage })
  if stage is not :planning { state.plans.insert("e", sealed("ana")) }
  state.visitors.insert(("e", "v1"), Visitor {})
  if stage is :closed {
    state.readouts.insert("e", readout_from(state, Moment.epoch()))
    state.explorations.insert(("e", 0), exploration())
  }

  state
}

fn readout_from(state: State, now: Moment) -> Readout {
  (row, plan) = (new_experiment(), sealed("ana").plan)
  Readout(
    row,
    plan,
    Findings(row.versions, plan, plan.tested_measures(), state.tally("e", row, plan)),
    now,
  )
}

fn is_allowed(stage: Stage, user_id: Str, make_edit: fn(edit State)) -> Bool {
  before = state_at(stage)
  var after = copy before, tx = saved_state.fake_tx(user_id, Moment.epoch())
  make_edit(edit after)
  saved_state.run_rules(before, after, edit tx)
  tx.broken_rule is none
}

fn change(edit state: State, make_edit: fn(edit Experiment)) {
  expect state.experiments.update("e", make_edit)
}

test "a member creates only their own experiments, and none is removed" {
  expect is_allowed(:planning, "cleo", state => state.experiments.insert("f", new_experiment()))
  expect not is_allowed(:planning, "ana", state => state.experiments.insert("f", new_experiment()))
  expect not is_allowed(:planning, "cleo", state => state.experiments.remove("e"))
}

test "the split and the codes never change, and only the client changes the analysts" {
  uneven: List<Version> = [Version { name: "current", weight: 9 }, Version { name: "redesign" }]
  expect not is_allowed(
    :planning,
    "cleo",
    state => change(edit state, row => row.versions = uneven),
  )
  redrawn = Mask.draw(2)
  expect not is_allowed(:planning, "cleo", state => change(edit state, row => row.mask = redrawn))
  user = each("cleo", "ana")
  expect is_allowed(:planning, user, state => change(edit state, row => row.analysts = []))
    == (user == "cleo")
}

test "a sealed plan can't be replaced or removed" {
  stage = each(Stage.all)
  expect not is_allowed(stage, "ana", state => state.plans.put("e", sealed("eve")))
  expect is_allowed(stage, "ana", state => state.plans.remove("e")) == (stage is :planning)
}

test "no plan is sealed with an alpha or a max_crossover above 0.2" {
  (alpha, max_crossover, is_strict): (Alpha, Share, Bool) =
    each((0.2, 0.2, true), (0.200001, 0.2, false), (0.2, 0.200001, false))
  var new = sealed("ana")
  new.plan.thresholds = Thresholds { alpha, max_crossover }
  expect is_strict == is_allowed(:planning, "ana", state => {
    change(edit state, row => row.stage = :collecting)
    state.plans.insert("e", new)
  })
}

test "no plan is sealed with a min_gain of 1 or more for a rate" {
  (kind, min_gain, is_in_reach): (Kind, Share, Bool) =
    each((Kind.rate, 0.999999, true), (Kind.rate, 1, false), (Kind.amount, 1, true))
  var new = sealed("ana")
  new.plan.measures = [Measure { name: "spent", kind, purpose: :primary }]
  new.plan.thresholds = Thresholds { min_gain }
  expect is_in_reach == is_allowed(:planning, "ana", state => {
    change(edit state, row => row.stage = :collecting)
    state.plans.insert("e", new)
  })
}

test "a plan that was sealed before those limits still closes by its own thresholds" {
  plan = json.decode<Plan>(
    `{"measures":[{"name":"bought","kind":"rate","purpose":"primary"}],`
      + `"exclusions":[{"type":"flag","reason":"bot"}],"thresholds":{"alpha":0.99,"max_crossover":1}}`
  )

  // Both pages convert at 10%, and ten of the control's buyers are flagged.
  var before = State {}
  row = Experiment { ..new_experiment(), stage: :collecting }
  before.experiments.insert("e", row)
  before.plans.insert("e", SealedPlan { ..sealed("ana"), plan })
  for at in 0..2_000 {
    var visitor = Visitor { seen: :one(at % 2) }
    visitor.record([if at < 200 { 1 } else { 0 }])
    if at < 20 and at % 2 == 0 { visitor.flag = "bot" }
    before.visitors.insert(("e", "v{at}"), visitor)
  }

  _ = before.finish_cleaning(saved_state.fake_tx("ana", Moment.epoch()), "e")
  findings = Findings(row.versions, plan, plan.tested_measures(), before.tally("e", row, plan))
  closing = Closing { id: "e", times_reopened: 0, versions: row.versions, plan, findings }
  var after = copy before, tx = saved_state.fake_tx("cleo", Moment.epoch())
  readout = after.close(tx, closing)
  saved_state.run_rules(before, after, edit tx)
  expect tx.broken_rule is none and after.plan_of("e").plan == plan
  expect readout.findings.comparisons[0].p_value == 0.539547474
  expect json.encode(readout.verdict) == `{"outcome":"winner","version":"redesign"}`

  later = Question { title: "Again", measures: ["bought"], exclusions: none, alpha: none }
  expect later.vary(after.plan_of("e").plan).thresholds.alpha == 0.99
}

test "each move between stages belongs to one role" {
  (from, to, user) = (each(Stage.all), each(Stage.all), each("cleo", "ana", "otto"))
  moves = [
    "ana: planning to collecting",
    "ana: collecting to cleaned",
    "cleo: cleaned to collecting",
    "cleo: cleaned to closed",
  ]
  expected = from == to or moves.has("{user}: {from} to {to}")
  expect is_allowed(from, user, state => move(edit state, from, to)) == expected
}

// Makes a move along with all that has to go with it.
fn move(edit state: State, from: Stage, to: Stage) {
  change(edit state, row => row.stage = to)
  match (from, to) {
    (:planning, :collecting) => state.plans.insert("e", sealed("ana"))
    (:cleaned, :collecting) => change(edit state, row => row.times_reopened += 1)
    (:cleaned, :closed) => state.readouts.insert("e", readout_from(state, Moment.epoch()))
    else => {}
  }
}

test "no move leaves out its plan, its readout or its count of reopenings" {
  (from, to, user) = each(
    (Stage.planning, Stage.collecting, "ana"),
    (Stage.cleaned, Stage.collecting, "cleo"),
    (Stage.cleaned, Stage.closed, "cleo"),
  )

  expect not is_allowed(from, user, state => change(edit state, row => row.stage = to))
  expect not is_allowed(from, user, state => change(edit state, row => row.times_reopened += 1))
}

test "a client has at most 1,000 experiments" {
  var state = State {}, tx = saved_state.fake_tx("cleo", Moment.epoch())
  for _ in 0..1_000 { _ = state.create(edit tx, new_experiment()) }
  expect state.create(edit tx, new_experiment()) fails error.Error { status: 409, .. }
}

test "each role changes only its own part of a visitor, and only while collecting" {
  (stage, user, name) = (each(Stage.all), each("cleo", "ana", "otto"), each("v1", "v2"))
  (changed, owner) = each(
    (Visitor { seen: :several }, "cleo"),
    (Visitor { values: some([1, 5]) }, "ana"),
    (Visitor { flag: "bot" }, "ana"),
  )

  expected = stage is :collecting and user == owner
  expect is_allowed(stage, user, state => state.visitors.put(("e", name), changed)) == expected
  expect not is_allowed(stage, user, state => state.visitors.remove(("e", "v1")))
}

test "an exposure is never withdrawn, and a result is never changed unmarked" {
  (row, result) =
    (Experiment { ..new_experiment(), stage: :collecting }, Visitor { values: some([1, 5]) })
  seen = each(Seen.one(0), Seen.several)
  for other in [Seen.nothing, :one(1)] {
    expect not row.takes_data_from("cleo", Visitor { seen }, Visitor { seen: other })
  }

  marked = Visitor { values: some([1, 6]), is_corrected: true }
  expect row.takes_data_from("ana", result, marked)
  for was in [result, marked] {
    expect not row.takes_data_from("ana", was, Visitor { ..marked, is_corrected: false })
  }
}

test "the quotas count an experiment's visitors, and all of its client's" {
  var state = state_at(:collecting)
  state.experiments.insert("f", new_experiment())
  for name in ["v1", "v2"] { state.visitors.insert(("f", name), Visitor {}) }
  state.check_quota("f", "cleo", VisitorQuota { per_experiment: 2, per_client: 3 })
  quota = each(VisitorQuota { per_experiment: 1 }, VisitorQuota { per_client: 2 })
  expect state.check_quota("f", "cleo", quota) fails error.Error { status: 409, .. }
}

test "a readout is issued only by closing, and then can't be replaced or removed" {
  (stage, closes) = (each(Stage.all), each(true, false))
  later = readout_from(state_at(stage), Moment.epoch() + 1s)
  is_issued = is_allowed(stage, "cleo", state => {
    state.readouts.put("e", later)
    if closes { change(edit state, row => row.stage = :closed) }
  })

  expect is_issued == (stage is :cleaned and closes)
  expect not is_allowed(:closed, "cleo", state => state.readouts.remove("e"))
}

test "a readout can't leave a visitor out" {
  expect not is_allowed(:cleaned, "cleo", state => {
    state.readouts.put("e", readout_from(State {}, Moment.epoch()))
    change(edit state, row => row.stage = :closed)
  })
}

fn closing_of(state: State) -> Closing {
  Closing {
    id: "e",
    times_reopened: 0,
    versions: new_experiment().versions,
    plan: sealed("ana").plan,
    findings: readout_from(state, Moment.epoch()).findings,
  }
}

test "a test that was cleaned with too many results missing closes, but can't be finished again" {
  var before = state_at(:cleaned)
  before.visitors.put(("e", "v1"), Visitor { seen: :one(0) })
  var after = copy before, tx = saved_state.fake_tx("cleo", Moment.epoch())
  _ = after.close(tx, closing_of(before))
  saved_state.run_rules(before, after, edit tx)
  expect tx.broken_rule is none

  _ = before.reopen(tx, "e")
  analyst = saved_state.fake_tx("ana", Moment.epoch())
  expect before.finish_cleaning(analyst, "e") fails error.Error { status: 409, .. }
}

test "findings from before a reopening can't close the experiment" {
  var state = state_at(:cleaned)
  closing = closing_of(state)
  (client, analyst) =
    (saved_state.fake_tx("cleo", Moment.epoch()), saved_state.fake_tx("ana", Moment.epoch()))
  _ = state.reopen(client, "e")
  _ = state.finish_cleaning(analyst, "e")
  expect state.close(client, closing) fails error.Error { status: 409, .. }
}

fn exploration() -> Exploration {
  Exploration {
    question: Question { title: "Spending", measures: ["spent"], exclusions: none, alpha: none },
    added_by: "ana",
    added_at: Moment.epoch(),
    findings: readout_from(State {}, Moment.epoch()).findings,
  }
}

test "only the team adds an analysis, only after closing, and it can't be withdrawn" {
  (stage, user) = (each(Stage.all), each("cleo", "ana", "otto"))
  is_added = is_allowed(stage, user, state => state.explorations.put(("e", 1), exploration()))
  expect is_added == (stage is :closed and user != "otto")
  expect not is_allowed(:closed, "ana", state => state.explorations.remove(("e", 0)))
}

test "an experiment has at most 200 analyses" {
  var state = state_at(:closed)
  tx = saved_state.fake_tx("ana", Moment.epoch())
  for _ in 1..200 { state.add_exploration(tx, "e", exploration()) }
  expect state.add_exploration(tx, "e", exploration()) fails error.Error { status: 409, .. }
}

test "a client's experiments have at most 3,000 analyses between them" {
  var state = State {}
  (tx, added) = (saved_state.fake_tx("ana", Moment.epoch()), exploration())
  closed = Experiment { ..new_experiment(), stage: :closed }
  for at in 0..=25 { state.experiments.insert("e{at}", closed) }
  for at in 0..3_000 { state.add_exploration(tx, "e{at % 25}", added) }
  expect state.add_exploration(tx, "e25", added) fails error.Error { status: 409, .. }

  // The same analyst can still work for another client.
  state.experiments.insert("f", Experiment {
    ..closed,
    client: Person { id: "carl", name: "carl" },
  })

  state.add_exploration(tx, "f", added)
}
