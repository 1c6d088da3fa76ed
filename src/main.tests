// These tests run the real server on a simulated network, disk and clock.
import json
import tasks
import server/access_test { Customer }
import server/request_search
import server/scenarios { anonymous, kill, start }
import ./team { Team, is_refused, sign_up, usual_plan, visitor_ids, without_means }

pub fn with_server(scenario: fn()) { scenarios.run(main, scenario) }

test "finishing freezes the data, until the client reopens it" with scenarios {
  with_server(() => {
    team = Team()
    swapped = Team { ..team, client: team.analyst, analyst: team.client }
    expect is_refused(team.finish(), 409, "not_sealed")
    expect team.seal().status() == 201
    team.load(visitor_ids("c", 1), "current", buyers: 1)
    expect is_refused(team.reopen(), 409, "still_collecting")
    expect is_refused(swapped.finish(), 403, "not_analyst")

    expect team.finish().text_at("stage") == "cleaned"
    expect is_refused(team.expose([("v1", "current")]), 409, "frozen")
    expect is_refused(team.record_spending([("v1", 5)]), 409, "frozen")
    expect is_refused(team.flag("v1"), 409, "frozen")
    expect is_refused(swapped.reopen(), 403, "not_client")

    expect team.reopen().int_at("times_reopened") == 1
    expect team.record_spending([("v1", 5)]).status() == 200
    expect is_refused(team.seal(), 409, "already_sealed")
  })
}

test "only the client closes a test, once it's cleaned, and that unmasks it" with scenarios {
  with_server(() => {
    team = Team()
    team.collect()
    expect is_refused(team.close(), 409, "still_collecting")
    expect is_refused(team.readout(), 409, "still_collecting")
    expect team.finish().status() == 200
    expect is_refused(team.readout(), 409, "not_closed")
    expect is_refused(Team { ..team, client: team.analyst }.close(), 403, "not_client")
    expect not team.visitors().contains("current")
    masked = team.clients_report()
    expect team.analysts_report().body == without_means(masked)

    closed = team.close()
    expect closed.json_at("verdict") == `{"outcome":"winner","version":"redesign"}`
    expect closed.json_at("findings.comparisons.0.gain") == "0.400000"
    expect closed.json_at("findings.visitors") == masked.json_at("visitors")
    listed = team.visitors()
    expect listed.text_at("visitors.0.visitor") == "c0"
    expect listed.text_at("visitors.0.version") == "current"
    expect listed.text_at("visitors.40.visitor") == "r0"
    expect listed.text_at("visitors.40.version") == "redesign"

    // The key leads from each masked group to the same figures under its version's name.
    for version in 0..2 {
      group = if masked.text_at("groups.0.code") == closed.text_at("key.{version}.code") {
        0
      } else {
        1
      }

      expect closed.text_at("key.{version}.version")
        == closed.text_at("findings.groups.{version}.version")
      expect masked.json_at("groups.{group}.means")
        == closed.json_at("findings.groups.{version}.means")
    }

    for refused in [
      team.record_spending([("v1", 5)]),
      team.flag("v1"),
      team.finish(),
      team.reopen(),
    ] {
      expect is_refused(refused, 409, "closed")
    }

    expect team.close().body == closed.body and team.readout().body == closed.body
  })
}

test "a landslide has no winner if the traffic wasn't split as planned" with scenarios {
  with_server(() => {
    team = Team()
    team.collect()
    team.load(visitor_ids("more", 60), "redesign", buyers: 60)
    expect team.finish().status() == 200
    closed = team.close()
    expect closed.json_at("findings.comparisons.0.significant") == "true"
    expect closed.json_at("verdict") == `{"outcome":"failed_traffic_check"}`
  })
}

test "a version doesn't win on an amount just because a small group had no buyers" with scenarios {
  with_server(() => {
    team = Team(`[{"name":"current","weight":1},{"name":"redesign","weight":9}]`)
    plan = usual_plan.replace("primary", "recorded").replace("guardrail", "primary")
    expect team.seal(plan).status() == 201

    // If one visitor in a hundred buys, a hundred of them include no buyer 37% of the time.
    team.load(visitor_ids("c", 100), "current", buyers: 0)
    team.load(visitor_ids("r", 900), "redesign", buyers: 9)
    expect team.finish().status() == 200
    expect team.close().json_at("verdict") == `{"outcome":"inconclusive"}`
  })
}

test "a significant loss trips a guardrail, even if it's under a millionth" with scenarios {
  with_server(() => {
    team = Team()
    expect team.seal().status() == 201
    team.load(visitor_ids("c", 40), "current", buyers: 0)
    team.load(visitor_ids("r", 40), "redesign", buyers: 0)

    // Half of the redesign's visitors bought, and each of those lost a millionth.
    team.record_all(visitor_ids("r", 20), `"bought":1,"spent":-0.000001`)
    expect team.finish().status() == 200
    closed = team.close()
    expect closed.json_at("findings.comparisons.1.significant") == "true"
    expect closed.json_at("verdict") == `{"outcome":"inconclusive"}`
  })
}

// The verdict on `Team.collect`'s data and whatever `add_data` uploads, under one more threshold.
fn verdict_under(team: Team, threshold: Str, add_data: fn(Team)) -> Text {
  fresh = team.with_new_experiment()
  fresh.collect(usual_plan.replace(`"min_visitors":2`, `"min_visitors":2,` + threshold))
  add_data(fresh)
  expect fresh.finish().status() == 200
  masked = fresh.analyst.get("{fresh.path}/report")
  closed = fresh.close()

  // The analysts were shown the same checks that decide the verdict.
  expect masked.json_at("checks") == closed.json_at("findings.checks")
  closed.text_at("verdict.outcome")
}

test "the sealed traffic_alpha decides each check of the split" with scenarios {
  with_server(() => {
    (team, is_before_exclusions) = (Team(), each(true, false))

    // Twenty more saw the redesign. Either they aren't counted, or the control was assigned as many
    // who aren't. So one split is 40 to 60, whose p-value is 0.045500264, and the other is even.
    for (threshold, verdict) in [("0.0455", "winner"), ("0.045501", "failed_traffic_check")] {
      expect verdict == verdict_under(team, `"traffic_alpha":` + threshold, it => {
        silent = if is_before_exclusions { "redesign" } else { "current" }
        it.expose_all(visitor_ids("silent", 20), silent)
        if not is_before_exclusions { it.load(visitor_ids("more", 20), "redesign", buyers: 10) }
      })
    }
  })
}

test "the sealed max_crossover decides the crossover check" with scenarios {
  with_server(() => {
    team = Team()
    for (threshold, verdict) in [("0.2", "winner"), ("0.199999", "too_many_crossovers")] {
      expect verdict == verdict_under(team, `"max_crossover":` + threshold, it => {
        for version in ["current", "redesign"] { it.expose_all(visitor_ids("both", 20), version) }
      })
    }
  })
}

test "the sealed alpha and min_gain decide whether a gain wins" with scenarios {
  with_server(() => {
    team = Team()

    // The redesign gains 0.4, and the adjusted p-value of that is 0.000172425.
    for (threshold, verdict) in [
      (`"alpha":0.000173`, "winner"),
      (`"alpha":0.000172`, "inconclusive"),
      (`"min_gain":0.4`, "winner"),
      (`"min_gain":0.400001`, "inconclusive"),
    ] {
      expect verdict_under(team, threshold, _ => {}) == verdict
    }
  })
}

test "a close that races with a reopening is about the data that's stored" with scenarios {
  with_server(() => {
    team = Team()
    team.collect()
    expect team.finish().status() == 200
    simulate(only: [], () => {
      _ = tasks.map_index(2, racer => {
        if racer == 0 { return team.close().status() }
        if team.reopen().status() == 200 { expect team.flag("c0").status() == 200 }
        team.finish().status()
      })
    })

    stored = team.analyst.get("{team.path}/report").json_at("visitors")
    expect team.close().json_at("findings.visitors") == stored
  })
}

test "a later analysis is labeled exploratory, and leaves the verdict alone" with scenarios {
  with_server(() => {
    team = Team()
    team.collect()
    expect team.record_spending([("c0", 900)]).status() == 200
    expect team.finish().status() == 200
    question = `{"title":"With bulk orders","measures":["spent"],"exclusions":[],"alpha":0.9}`
    expect is_refused(team.explore(question), 409, "not_closed")
    closed = team.close()

    explored = team.explore(question)
    expect explored.status() == 201 and explored.text_at("label") == "exploratory"
    expect not explored.contains("verdict") and not explored.contains("winner")
    expect explored.int_at("findings.visitors.counted") == 80
    expect explored.int_at("findings.comparisons.size") == 1
    expect explored.json_at("findings.comparisons.0.gain") == "-18.050000"
    expect explored.json_at("findings.comparisons.0.significant") == "true"

    rerun = team.explore(`{"title":"As sealed","measures":["bought","spent"]}`)
    expect rerun.json_at("findings") == closed.json_at("findings")

    listed = team.client.get("{team.path}/analyses")
    expect listed.int_at("analyses.size") == 2
    expect listed.text_at("analyses.1.label") == "exploratory"
    expect listed.text_at("analyses.1.question.title") == "As sealed"
    expect team.readout().body == closed.body
  })
}

test "a later analysis can't pick its label, or use data that was never collected" with scenarios {
  with_server(() => {
    team = Team()
    team.collect()
    expect team.finish().status() == 200 and team.close().status() == 200
    for rest in [
      `"measures":["spent"],"label":"confirmatory"`,
      `"measures":[]`,
      `"measures":["clicks"]`,
      `"measures":["spent"],"exclusions":[{"type":"flag","reason":"staff"}]`,
      `"measures":["spent"],"exclusions":[{"type":"outside","reason":"r","measure":"clicks","max":1}]`,
    ] {
      expect team.explore("\{\"title\":\"T\",{rest}}").status() == 400
    }
  })
}

test "the codes and the readout are the same after a restart" with scenarios {
  with_server(() => {
    team = Team()
    team.collect()
    expect team.finish().status() == 200
    (masked, closed) = (team.clients_report(), team.close())
    kill()
    start([])
    expect team.analysts_report().body == masked.body
    expect team.readout().body == closed.body
  })
}

// This runs many times, with a crash, a power loss, a full disk or a failed sync at each write in
// turn.
test "whatever fails, a test is unmasked only with its readout, and has just one" with scenarios {
  with_server(() => {
    team = Team()
    team.collect()
    expect team.finish().status() == 200
    replies = simulate(() => tasks.map_index(2, _ => team.close()))
    expect team.visitors().contains("redesign") == (team.readout().status() == 200)

    closed = team.close()
    expect closed.text_at("verdict.version") == "redesign"
    for reply in replies {
      if reply.end is :status(200) { expect reply.body == closed.body }
    }
  })
}

// Gives the team one experiment that's closed and explored.
fn add_closed_experiment(team: Team) {
  closed = team.with_new_experiment()
  expect closed.seal().status() == 201 and closed.finish().status() == 200
  expect closed.close().status() == 200

  flag = `{"type":"flag","reason":"bot"}`
  range = `{"type":"outside","reason":"odd","measure":"spent","min":1,"max":9}`
  for exclusions in ["{flag},{range}", "{range}"] {
    question = "\{\"title\":\"For {team.client.name}\",\"measures\":[\"spent\"],\"alpha\":0.1,"
    expect closed.explore("{question}\"exclusions\":[{exclusions}]}").status() == 201
  }
}

fn set_up_customer(name: Str) -> Customer {
  (analyst, spare) = (sign_up("{name}analyst"), sign_up("{name}spare"))
  versions = `[{"name":"current","weight":1},{"name":"redesign"}]`
  team = Team { client: sign_up(name), analyst }.with_new_experiment(versions, also: [spare.name])
  expect team.seal().status() == 201
  expect team.expose([("{name}1", "current"), ("{name}2", "redesign")]).status() == 200
  expect team.record_spending([("{name}1", 0), ("{name}2", 5)]).status() == 200
  expect team.flag("{name}1").status() == 200
  expect team.finish().status() == 200 and team.reopen().status() == 200

  // This comes second, as the access test tries its own changes of analysts on the first
  // experiment, and `removal` takes the spare off only one.
  add_closed_experiment(team)
  without_spare = json.object().put("analysts", [analyst.name]).finish()
  removal = team.client.new_request("PUT", "{team.path}/analysts", without_spare)
  Customer { people: [team.client, team.analyst], leavers: [(spare, removal)] }
}

// This finds every route by itself, and fails if one customer can see or change another's data.
test "each route keeps customers apart" with scenarios {
  set_time_limit(5m)

  // An agency works for many clients, so any client may name any member as an analyst. The items
  // of `analysts` are the only inputs of these routes that have no name of their own.
  access_test.run(with_server, set_up_customer, [
    :shared_input("POST /experiments", ""),
    :shared_input("PUT /experiments/:id/analysts", ""),
  ])
}

// This sends thousands of generated requests, and fails if one breaks a rule in state.stet, causes
// a panic or gets a 500.
test "no sequence of requests breaks a rule" (seed: request_search.Seed) with scenarios {
  set_time_limit(120s)
  request_search.run(with_server, seed, set_up_customer)
}
