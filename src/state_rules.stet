// The rules that every change to the stored data has to pass, table by table. They judge what any
// route saves, so they state each limit themselves. state.tests breaks them on purpose.
part of state

pub State is saved_state.Stored {
  keeps_members = true

  // This runs after every change. If a rule is broken, nothing is saved.
  fn rules(before: State, after: State, edit tx: Tx) {
    // A new table won't compile until it's listed here.
    State { experiments: _, plans: _, visitors: _, readouts: _, explorations: _ } = after

    experiment_rules(before, after, edit tx)
    plan_rules(before, after, edit tx)
    visitor_rules(before, after, edit tx)
    readout_rules(before, after, edit tx)
    exploration_rules(before, after, edit tx)

    // These are only proved, since they use spec functions. Keep them here: a function passes its
    // helpers' `proved require` lines on to the routes only if it has one of its own.
    if not tx.skips_proof {
      proved require finishes_with_enough_results(before, after)
      proved require new_masks_suit_versions(before, after)
      proved require new_readouts_follow_plans(before, after)
    }
  }
}

fn experiment_rules(before: State, after: State, edit tx: Tx) {
  allowed_change = after.experiments.all_changes(
    before.experiments,
    (_, was, now) => match (was, now) {
      (none, some(created)) => created.is_new_for(tx.user_id)
      (some(from), some(to)) => from.may_become(to, tx.user_id)
      (_, none) => false
    },
  )

  kept_allowed_change =
    tx.keeps_rule("an experiment changes only as its roles allow", allowed_change)
  proved require kept_allowed_change

  nothing_skipped = after.experiments.all_changes(before.experiments, (id, was, now) => {
    match (was?.stage, now?.stage) {
      (some(:planning), some(:collecting)) => after.plans.has(id)
      (some(:cleaned), some(:closed)) => after.readouts.has(id)
      else => true
    }
  })

  kept_nothing_skipped = tx.keeps_rule(
    "collecting starts only with a plan, and closing only with a readout",
    nothing_skipped,
  )
  proved require kept_nothing_skipped
}

// No route freezes the data while too many results are missing.
spec fn finishes_with_enough_results(before: State, after: State) -> Bool {
  every id: Text {
    if before.experiments.row(id)?.stage == some(:collecting)
        and after.experiments.row(id)?.stage == some(:cleaned) {
      has_enough_results(after.visitors_in(id))
    }
  }
}

// Each version of a new experiment has a code of its own, which the proofs of masking need.
spec fn new_masks_suit_versions(before: State, after: State) -> Bool {
  every id: Text {
    if before.experiments.row(id) is none and after.experiments.row(id) is some(created) {
      created.mask.suits(created.versions.size)
    }
  }
}

fn plan_rules(before: State, after: State, edit tx: Tx) {
  sealed_once = after.plans.all_changes(before.plans, (id, was, _) => {
    was is none
      and before.stage_of(id) == some(:planning)
      and after.stage_of(id) == some(:collecting)
  })

  kept_sealed_once =
    tx.keeps_rule("a plan is sealed before collecting starts, and never changes", sealed_once)
  proved require kept_sealed_once

  // This only looks at a plan as it's sealed, so one from before these limits keeps its own.
  strict_enough = after.plans.all_new_values(
    before.plans,
    sealed => sealed.plan.thresholds,
    thresholds => thresholds.alpha <= 0.2 and thresholds.max_crossover <= 0.2,
  )

  kept_strict_enough =
    tx.keeps_rule("a new plan's alpha and max_crossover are at most 0.2", strict_enough)
  proved require kept_strict_enough

  // This too leaves an older plan alone. A rate gains 1 only by going from nobody to everybody.
  within_reach = after.plans.all_new_values(
    before.plans,
    sealed => sealed.plan,
    plan => {
      is_by_rate = plan.measures.any(it => it.purpose is :primary and it.kind is :rate)
      not is_by_rate or plan.thresholds.min_gain < 1
    },
  )

  kept_within_reach = tx.keeps_rule("a new plan's min_gain for a rate is below 1", within_reach)
  proved require kept_within_reach
}

fn visitor_rules(before: State, after: State, edit tx: Tx) {
  while_collecting = after.visitors.all_changes(before.visitors, ((id, _), was, now) => {
    now is some(saved)
      and before.experiments.get(id) is some(row)
      and row.takes_data_from(tx.user_id, was else Visitor {}, saved)
  })

  kept_while_collecting = tx.keeps_rule(
    "each role changes only its own part of a visitor, only while collecting, and removes none",
    while_collecting,
  )
  proved require kept_while_collecting
}

fn readout_rules(before: State, after: State, edit tx: Tx) {
  issued_once = after.readouts.all_changes(before.readouts, (id, was, _) => {
    was is none and before.stage_of(id) == some(:cleaned) and after.stage_of(id) == some(:closed)
  })

  kept_issued_once = tx.keeps_rule("a readout is issued on closing, and never changes", issued_once)
  proved require kept_issued_once

  // The findings come from an earlier read, which a proof can't follow, so this is only guarded.
  covers_all = after.readouts.all_changes(before.readouts, (id, _, now) => {
    now?.findings.visitors.total == some(after.visitors.count_under(id))
  })

  tx.guard_rule("a readout accounts for every stored visitor", covers_all)
}

// Every readout that's saved follows its experiment's sealed plan.
spec fn new_readouts_follow_plans(before: State, after: State) -> Bool {
  every id: Text {
    if before.readouts.row(id) is none and after.readouts.row(id) is some(issued) {
      after.experiments.row(id) is some(closed)
        and after.plans.row(id) is some(sealed)
        and issued.follows(closed, sealed.plan)
    }
  }
}

fn exploration_rules(before: State, after: State, edit tx: Tx) {
  only_added = after.explorations.all_changes(before.explorations, ((id, _), was, _) => {
    was is none
      and before.experiments.get(id) is some(row)
      and row.stage is :closed
      and row.role_of(tx.user_id) is not none
  })

  kept_only_added =
    tx.keeps_rule("the team adds an analysis after closing, and it never changes", only_added)
  proved require kept_only_added
}
