// These check what a readout says about how large each gain or loss could be, a
// guardrail's cap on the loss, and where that leaves each challenger.
import server/scenarios { Reply }
import ./main { with_server }
import ./plan { Number }
import ./team { Arm, Team, between, bought, compared, is_refused, plan_of, spent }

with scenarios

const wait = `{"name":"wait","kind":"amount","purpose":"guardrail","better":"lower"}`

fn capped(measure: Str, max_loss: Str?) -> Text {
  measure.replace("}", ",\"max_loss\":{max_loss else return measure}}")
}

fn buying(version: Str, buyers: Size, visitors: Size = 1_000) -> Arm {
  Arm { version, runs: [(buyers, `"bought":1`), (visitors - buyers, `"bought":0`)] }
}

// The winner, or else the outcome.
fn outcome(readout: Reply) -> Text {
  outcome = readout.text_at("verdict.outcome")
  if outcome == "winner" { readout.text_at("verdict.version") } else { outcome }
}

// Each challenger's standing, and the guardrails that it missed.
fn standings(readout: Reply) -> List<Text> {
  List.filled_by(readout.int_at("standings.size"), at => {
    (version, standing) =
      (readout.text_at("standings.{at}.version"), readout.text_at("standings.{at}.standing"))
    "{version} {standing} {readout.json_at("standings.{at}.guardrails_missed")}"
  })
}

test "a gain has an interval, in whichever direction is better" {
  with_server(() => {
    (team, arms) = (Team(), [buying("current", 48, 80), buying("redesign", 56, 70)])
    higher = team.closed_with(plan_of([bought], thresholds: `"min_visitors":2`), arms).readout()
    expect compared(higher, 0, "gain") == "0.200000"
    expect compared(higher, 0, "interval") == between(0.052431, 0.333873)
    expect outcome(higher) == "redesign" and standings(higher) == ["redesign qualified []"]

    unwanted = bought.replace("}", `,"better":"lower"}`)
    lower = team.closed_with(plan_of([unwanted], thresholds: `"min_visitors":2`), arms).readout()
    expect compared(lower, 0, "interval") == between(-0.333873, -0.052431)
    expect outcome(lower) == "current" and standings(lower) == ["redesign ruled_out []"]
  })
}

test "a challenger that did no better is ruled out once its interval is below min_gain" {
  set_time_limit(120s)
  (min_gain, standing) = each(("0", "undecided"), ("0.026424", "undecided"), ("0.03", "ruled_out"))
  with_server(() => {
    arms = [buying("current", 100), buying("redesign", 100)]
    readout =
      Team().closed_with(plan_of([bought], thresholds: "\"min_gain\":{min_gain}"), arms).readout()
    expect compared(readout, 0, "interval") == between(-0.026424, 0.026424)
    expect outcome(readout) == "inconclusive" and standings(readout) == ["redesign {standing} []"]
  })
}

// The redesign gets more orders, but smaller ones.
fn smaller_orders(control_weight: Int = 1) -> List<Arm> {
  nothing = `"bought":0,"spent":0`
  [
    Arm {
      version: "current",
      runs: [(100, `"bought":1,"spent":50`), (900, nothing)],
      weight: control_weight,
    },
    Arm { version: "redesign", runs: [(140, `"bought":1,"spent":30`), (860, nothing)] },
  ]
}

test "the intervals share alpha, and a later analysis has its own" {
  set_time_limit(120s)
  (control_weight, verdict) = each((1, "redesign"), (2, "failed_traffic_check"))
  with_server(() => {
    team = Team().closed_with(plan_of([bought, spent]), smaller_orders(control_weight))
    readout = team.readout()
    expect compared(readout, 0, "significant") == "true"
    expect compared(readout, 0, "interval") == between(0.007398, 0.072704)
    expect compared(readout, 1, "significant") == "false"
    expect compared(readout, 1, "gain") == "-0.800000"
    expect compared(readout, 1, "interval") == between(-2.095871, 0.495871)
    expect outcome(readout) == verdict
    if control_weight == 1 {
      expect readout.json_at("standings")
        == `[{"version":"redesign","standing":"qualified","guardrails_missed":[]}]`
    } else {
      expect not readout.contains("standings")
    }

    later = team.explore(`{"title":"Spending","measures":["spent"],"alpha":0.1}`)
    expect compared(later, 0, "interval") == between(-1.750665, 0.150665)
    expect not later.contains("standings")
    for word in ["interval", "standings"] { expect not team.clients_report().contains(word) }
  })
}

test "a capped guardrail blocks a challenger that hasn't ruled out a larger loss" {
  set_time_limit(120s)
  (max_loss, verdict, line) = each(
    ("2.095871", "redesign", "redesign qualified []"),
    ("2.09587", "inconclusive", `redesign blocked ["spent"]`),
  )
  with_server(() => {
    plan = plan_of([bought, capped(spent, max_loss)])
    readout = Team().closed_with(plan, smaller_orders()).readout()
    expect outcome(readout) == verdict and standings(readout) == [line]
  })
}

// The redesign gets more orders. Half of each version's visitors wait for each of its two times.
fn waiting(current: (Number, Number), redesign: (Number, Number)) -> List<Arm> {
  [("current", 100, current), ("redesign", 140, redesign)].map(((version, buyers, waits)) => Arm {
    version,
    runs: [
      (buyers, "\"bought\":1,\"wait\":{waits.0}"),
      (500 - buyers, "\"bought\":0,\"wait\":{waits.0}"),
      (500, "\"bought\":0,\"wait\":{waits.1}"),
    ],
  })
}

test "a guardrail's significant loss blocks a challenger, unless it's within the cap" {
  set_time_limit(120s)
  (max_loss, verdict, line): (Str?, Str, Str) = each(
    (none, "inconclusive", `redesign blocked ["wait"]`),
    ("0.05", "redesign", "redesign qualified []"),
  )
  with_server(() => {
    plan = plan_of([bought, capped(wait, max_loss)])
    readout = Team().closed_with(plan, waiting((1, 1.2), (1.02, 1.22))).readout()
    expect compared(readout, 1, "significant") == "true"
    expect compared(readout, 1, "interval") == between(-0.030037, -0.009963)
    expect outcome(readout) == verdict and standings(readout) == [line]
  })
}

test "an amount that never varies has no interval, so it can't clear a cap" {
  set_time_limit(120s)
  (max_loss, verdict, line): (Str?, Str, Str) = each(
    (none, "redesign", "redesign qualified []"),
    ("0.05", "inconclusive", `redesign blocked ["wait"]`),
  )
  with_server(() => {
    plan = plan_of([bought, capped(wait, max_loss)])
    readout = Team().closed_with(plan, waiting((1, 1), (1, 1))).readout()
    expect not readout.json_at("findings.comparisons.1").contains("interval")
    expect outcome(readout) == verdict and standings(readout) == [line]
  })
}

test "a significant gain's interval stops at 0" {
  set_time_limit(120s)
  with_server(() => {
    arms = [buying("current", 100), buying("redesign", 160), buying("minimal", 130)]
    readout = Team().closed_with(plan_of([bought]), arms).readout()
    expect compared(readout, 0, "interval") == between(0.026348, 0.093744)
    expect compared(readout, 1, "p_value") == "0.041904549"
    expect compared(readout, 1, "significant") == "true"
    expect compared(readout, 1, "interval") == between(0, 0.062143)
    expect standings(readout) == ["redesign qualified []", "minimal qualified []"]
    expect outcome(readout) == "redesign"
  })
}

test "the interval of a gain that isn't significant reaches 0" {
  set_time_limit(120s)
  with_server(() => {
    arms = [buying("current", 100), buying("redesign", 128)]
    readout = Team().closed_with(plan_of([bought]), arms).readout()
    expect compared(readout, 0, "p_value") == "0.057288298"
    expect compared(readout, 0, "interval") == between(0, 0.055969)
    expect standings(readout) == ["redesign undecided []"]
  })
}

const only_spent = `{"name":"spent","kind":"amount","purpose":"primary"}`

test "in an uneven split, an amount gets the wider interval" {
  set_time_limit(120s)
  (current, redesign, expected) =
    each((50, 10, between(-6.953005, -1.046995)), (10, 50, between(1.002423, 6.997577)))
  with_server(() => {
    arms = [
      Arm {
        version: "current",
        runs: [(90, "\"spent\":{current}"), (810, `"spent":0`)],
        weight: 9,
      },
      Arm { version: "redesign", runs: [(10, "\"spent\":{redesign}"), (90, `"spent":0`)] },
    ]

    readout = Team().closed_with(plan_of([only_spent]), arms).readout()
    expect compared(readout, 0, "interval") == expected
  })
}

test "the widest interval stops at two billion" {
  with_server(() => {
    arms = [
      Arm { version: "current", runs: [(2, `"spent":0`)] },
      Arm { version: "redesign", runs: [(1, `"spent":1000000000`), (1, `"spent":-1000000000`)] },
    ]

    plan = plan_of([only_spent], thresholds: `"min_visitors":2,"alpha":0.000001`)
    readout = Team().closed_with(plan, arms).readout()
    expect compared(readout, 0, "interval") == between(-2_000_000_000, 2_000_000_000)
    expect outcome(readout) == "inconclusive"
  })
}

test "a readout has no standings if it has too few visitors or too many crossovers" {
  (least, verdict) = each((41, "too_few_visitors"), (40, "too_many_crossovers"))
  with_server(() => {
    team = Team()
    team.collect(plan_of([bought, spent], thresholds: "\"min_visitors\":{least}"))
    if verdict == "too_many_crossovers" {
      expect team.expose([("both", "current"), ("both", "redesign")]).status() == 200
    }

    expect team.finish().status() == 200
    readout = team.close()
    expect outcome(readout) == verdict
    expect readout.contains("interval") and not readout.contains("standings")
  })
}

const stayed = `{"name":"stayed","kind":"rate","purpose":"guardrail"}`

test "only a guardrail has a max_loss, which is above 0 and within its measure's range" {
  with_server(() => {
    team = Team()
    for (plan, field) in [
      (plan_of([bought, capped(spent, "0")]), "measures[1].max_loss"),
      (plan_of([bought, capped(spent, "-1")]), "measures[1].max_loss"),
      (plan_of([bought, capped(spent, "0.0000001")]), "measures[1].max_loss"),
      (plan_of([bought, capped(spent, "1000000000.000001")]), "measures[1].max_loss"),
      (plan_of([bought, capped(spent, `"some"`)]), "measures[1].max_loss"),
      (plan_of([bought, capped(stayed, "1")]), "measures[1]"),
      (plan_of([bought, capped(spent.replace("guardrail", "recorded"), "0.5")]), "measures[1]"),
      (plan_of([capped(bought, "0.5"), spent]), "measures[0]"),
    ] {
      refused = team.seal(plan)
      expect is_refused(refused, 400, "bad_request") and refused.text_at("field") == field
    }

    expect team.client.get(team.path).text_at("stage") == "planning"

    sealed = team.seal(plan_of([
      bought,
      capped(stayed, "0.999999"),
      capped(spent, "1000000000"),
      capped(wait, "null"),
    ]))

    expect sealed.status() == 201 and team.client.get("{team.path}/plan").body == sealed.body
    expect sealed.json_at("plan.measures.1.max_loss") == "0.999999"
    expect sealed.json_at("plan.measures.2.max_loss") == "1000000000.000000"
    for at in [0, 3] {
      expect not sealed.json_at("plan.measures.{at}").contains("max_loss")
    }
  })
}
