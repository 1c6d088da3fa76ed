// These check that a verdict goes by the sealed plan, from the uploads to the readout.
import server/scenarios
import ./main { with_server }
import ./team { Team, between, compared, usual_plan, visitor_ids }

with scenarios

test "a landslide has no winner if the traffic wasn't split as planned" {
  with_server(() => {
    team = Team()
    team.collect()
    team.load(visitor_ids("more", 60), "redesign", buyers: 60)
    expect team.finish().status() == 200
    closed = team.close()
    expect closed.json_at("findings.comparisons.0.significant") == "true"
    expect closed.json_at("verdict") == `{"outcome":"failed_traffic_check"}`
  })
}

test "a version doesn't win on an amount just because a small group had no buyers" {
  with_server(() => {
    team = Team(`[{"name":"current","weight":1},{"name":"redesign","weight":9}]`)
    plan = usual_plan.replace("primary", "recorded").replace("guardrail", "primary")
    expect team.seal(plan).status() == 201

    // If one visitor in a hundred buys, a hundred of them include no buyer 37% of the time.
    team.load(visitor_ids("c", 100), "current", buyers: 0)
    team.load(visitor_ids("r", 900), "redesign", buyers: 9)
    expect team.finish().status() == 200
    expect team.close().json_at("verdict") == `{"outcome":"inconclusive"}`
  })
}

test "a significant loss trips a guardrail, even if it's under a millionth" {
  with_server(() => {
    team = Team()
    expect team.seal().status() == 201
    team.load(visitor_ids("c", 40), "current", buyers: 0)
    team.load(visitor_ids("r", 40), "redesign", buyers: 0)

    // Half of the redesign's visitors bought, and each of those lost a millionth.
    team.record_all(visitor_ids("r", 20), `"bought":1,"spent":-0.000001`)
    expect team.finish().status() == 200
    closed = team.close()
    expect closed.json_at("findings.comparisons.1.significant") == "true"
    expect closed.json_at("verdict") == `{"outcome":"inconclusive"}`
  })
}

test "two challengers with the same gain tie, and one more buyer breaks the tie" {
  set_time_limit(120s)
  with_server(() => {
    people = Team.signed_up()
    tied = people.closed_with_rivals(minimal_buyers: 160).readout()
    expect tied.json_at("verdict") == `{"outcome":"tie"}`
    for at in 0..2 {
      expect tied.text_at("standings.{at}.standing") == "qualified"
      expect compared(tied, at, "gain") == "0.060000"
      expect compared(tied, at, "interval") == between(0.026348, 0.093744)
      expect compared(tied, at, "adjusted_p_value") == "0.000165092"
    }

    won = people.closed_with_rivals(minimal_buyers: 161).readout()
    expect won.json_at("verdict") == `{"outcome":"winner","version":"minimal"}`
  })
}

// The verdict on `Team.collect`'s data and whatever `add_data` uploads, under one more threshold.
fn verdict_under(team: Team, threshold: Str, add_data: fn(Team)) -> Text {
  fresh = team.with_new_experiment()
  fresh.collect(usual_plan.replace(`"min_visitors":2`, `"min_visitors":2,` + threshold))
  add_data(fresh)
  expect fresh.finish().status() == 200
  masked = fresh.analyst.get("{fresh.path}/report")
  closed = fresh.close()

  // The analysts were shown the same checks that decide the verdict.
  expect masked.json_at("checks") == closed.json_at("findings.checks")
  closed.text_at("verdict.outcome")
}

test "the sealed traffic_alpha decides each check of the split" {
  with_server(() => {
    (team, is_before_exclusions) = (Team(), each(true, false))

    // Twenty more saw the redesign. Either they aren't counted, or the control was assigned as many
    // who aren't. So one split is 40 to 60, whose p-value is 0.045500264, and the other is even.
    for (threshold, verdict) in [("0.0455", "winner"), ("0.045501", "failed_traffic_check")] {
      expect verdict == verdict_under(team, `"traffic_alpha":` + threshold, it => {
        silent = if is_before_exclusions { "redesign" } else { "current" }
        it.expose_all(visitor_ids("silent", 20), silent)
        if not is_before_exclusions { it.load(visitor_ids("more", 20), "redesign", buyers: 10) }
      })
    }
  })
}

test "the sealed max_crossover decides the crossover check" {
  with_server(() => {
    team = Team()
    for (threshold, verdict) in [("0.2", "winner"), ("0.199999", "too_many_crossovers")] {
      expect verdict == verdict_under(team, `"max_crossover":` + threshold, it => {
        for version in ["current", "redesign"] { it.expose_all(visitor_ids("both", 20), version) }
      })
    }
  })
}

test "the sealed alpha and min_gain decide whether a gain wins" {
  with_server(() => {
    team = Team()

    // The redesign gains 0.4, and the adjusted p-value of that is 0.000172425.
    for (threshold, verdict) in [
      (`"alpha":0.000173`, "winner"),
      (`"alpha":0.000172`, "inconclusive"),
      (`"min_gain":0.4`, "winner"),
      (`"min_gain":0.400001`, "inconclusive"),
    ] {
      expect verdict_under(team, threshold, _ => {}) == verdict
    }
  })
}
