import ./team { bought, plan_of, usual_plan }

fn read(plan: Str) -> Plan? { json.try_decode<NewPlan>(plan).map(new => new.plan()) }

test "thresholds that are left out are sealed at their defaults" {
  sent = plan_of([bought])
  plan = read(each(sent, sent.replace("]}", `],"thresholds":{}}`))) else panic("the plan is sound")
  expect plan.thresholds == Thresholds {
    alpha: 0.05,
    min_gain: 0,
    min_visitors: 100,
    traffic_alpha: 0.001,
    max_crossover: 0.01,
  }
}

test "a plan is sealed just as it was sent" (thresholds: NewThresholds) {
  sent = json.encode(NewPlan { ..json.decode<NewPlan>(usual_plan), thresholds })
  expect json.encode(json.decode<NewPlan>(sent).plan()) == sent
}

test "a plan has one primary measure, and no two of one name" {
  expect read(plan_of([])) is none
  expect read(plan_of([bought.replace("primary", "guardrail")])) is none
  expect read(plan_of([bought, bought.replace("bought", "left")])) is none
  expect read(plan_of([bought, bought.replace("primary", "recorded")])) is none
}

test "an exclusion has its own reason, and a range that a measure can be in" {
  sound =
    `{"type":"flag","reason":"bot"},{"type":"outside","reason":"odd","measure":"bought","max":0}`
  expect read(plan_of([bought], [sound])) is not none

  unsound = each(
    `{"type":"flag","reason":"bot"},{"type":"flag","reason":"bot"}`,
    `{"type":"flag","reason":"no_result"}`,
    `{"type":"outside","reason":"odd","measure":"spent","max":0}`,
    `{"type":"outside","reason":"odd","measure":"bought"}`,
    `{"type":"outside","reason":"odd","measure":"bought","min":1,"max":0}`,
  )

  expect read(plan_of([bought], [unsound])) is none
}

test "a threshold can't turn its check off" {
  threshold = each(`"alpha":1`, `"traffic_alpha":0`, `"min_gain":-1`, `"min_visitors":1`)
  expect read(plan_of([bought], thresholds: threshold)) is none
}
