// These tests run the real server on a simulated network, disk and clock.
import json
import tasks
import server/access_test { Customer }
import server/request_search
import server/scenarios { anonymous, kill, start }
import ./team { Team, even_split, is_refused, sign_up, usual_plan, visitor_ids, without_means }

pub fn with_server(scenario: fn()) { scenarios.run(main, scenario) }

test "no data is taken before the plan is sealed, or from the wrong side" with scenarios {
  with_server(() => {
    team = Team()
    expect is_refused(team.expose([("v1", "current")]), 409, "not_sealed")
    expect is_refused(team.record_spending([("v1", 5)]), 409, "not_sealed")

    expect team.seal().status() == 201
    swapped = Team { ..team, client: team.analyst, analyst: team.client }
    expect is_refused(swapped.expose([("v1", "current")]), 403, "not_client")
    expect is_refused(swapped.record_spending([("v1", 5)]), 403, "not_analyst")
    expect team.visitors().int_at("visitors.size") == 0
  })
}

test "a visitor has one row, and a different result corrects it" with scenarios {
  with_server(() => {
    team = Team()
    expect team.seal().status() == 201
    expect team.expose([("v1", "current"), ("v1", "current")]).int_at("received") == 2
    expect team.record_spending([("v1", 5), ("v2", 5)]).status() == 200
    expect team.record_spending([("v1", 5), ("v2", 7)]).status() == 200

    listed = team.visitors()
    expect listed.int_at("visitors.size") == 2
    expect listed.json_at("visitors.0.corrected") == "false"
    expect listed.json_at("visitors.1.corrected") == "true"
    expect listed.json_at("visitors.1.values") == `{"bought":1.000000,"spent":7.000000}`
  })
}

test "a result's values go by their names, in whatever order they're sent" with scenarios {
  with_server(() => {
    team = Team()
    expect team.seal().status() == 201
    expect team.record([("v1", `"spent":7,"bought":1`)]).status() == 200
    expect team.visitors().json_at("visitors.0.values") == `{"bought":1.000000,"spent":7.000000}`
  })
}

test "a batch with one bad row is refused whole, and the row is named" with scenarios {
  with_server(() => {
    team = Team()
    expect team.seal().status() == 201
    expect team.expose([("v1", "current"), ("v2", "x")]).text_at("field") == "exposures[1].version"
    expect team.record_spending([("v1", 5), ("v1", 6)]).text_at("field") == "results[1].visitor"
    for (values, field) in [
      (`"bought":1`, "values.spent"),
      (`"bought":0.5,"spent":1`, "values.bought"),
      (`"bought":1,"spent":1e10`, "values.spent"),
      (`"bought":1,"spent":0.0000001`, "values.spent"),
      (`"bought":1,"spent":1,"other":1`, "values"),
    ] {
      expect team.record([("v1", values)]).text_at("field") == "results[0].{field}"
    }

    expect team.visitors().int_at("visitors.size") == 0
  })
}

test "an analyst flags a visitor only for a sealed reason, and can lift the flag" with scenarios {
  with_server(() => {
    team = Team()
    expect team.seal().status() == 201
    expect team.expose([("v1", "current")]).status() == 200
    expect team.visitors().text_at("visitors.0.reason") == "no_result"
    expect team.record_spending([("v1", 5)]).status() == 200
    expect team.visitors().json_at("visitors.0.counted") == "true"

    expect team.flag("v1", `"spoils_our_result"`).text_at("field") == "flags[0].reason"
    expect team.flag("v1", `"bulk_order"`).text_at("field") == "flags[0].reason"
    expect team.flag("v2").text_at("field") == "flags[0].visitor"
    expect is_refused(Team { ..team, analyst: team.client }.flag("v1"), 403, "not_analyst")
    for flags in [
      `{"visitor":"v1"}`,
      `{"visitor":"v1","reason":"bot"},{"visitor":"v1","reason":null}`,
    ] {
      expect team.analyst.post("{team.path}/flags", `{"flags":[` + flags + "]}").status() == 400
    }

    // A flag outlasts a corrected result.
    expect team.flag("v1").status() == 200
    expect team.record_spending([("v1", 6)]).status() == 200
    expect team.visitors().json_at("visitors.0.counted") == "false"
    expect team.visitors().text_at("visitors.0.reason") == "bot"

    expect team.flag("v1", "null").status() == 200
    expect team.visitors().json_at("visitors.0.counted") == "true"
  })
}

test "the report accounts for every visitor, whatever order the uploads land in" with scenarios {
  with_server(() => {
    team = Team()
    expect team.seal().status() == 201
    statuses = simulate(only: [], () => tasks.map_index(4, upload => match upload {
      0 => team.expose([("ok", "current"), ("both", "current"), ("silent", "current")]).status()
      1 => team.expose([("ok", "current"), ("both", "redesign"), ("big", "redesign")]).status()
      else => team.record_spending([("ok", 5), ("both", 5), ("big", 501), ("stray", 5)]).status()
    }))

    expect statuses == [200, 200, 200, 200]
    report = team.analyst.get("{team.path}/report")
    expect report.int_at("visitors.total") == 5 and report.int_at("visitors.counted") == 1
    expect report.int_at("visitors.corrected") == 0
    for at, (reason, visitors) in [
      ("no_exposure", 1),
      ("saw_several_versions", 1),
      ("no_result", 1),
      ("bot", 0),
      ("bulk_order", 1),
    ] {
      expect report.text_at("visitors.excluded.{at}.reason") == reason
      expect report.int_at("visitors.excluded.{at}.visitors") == visitors
    }
  })
}

type Who = u8 where it < 6
type Upload = saw(Who, is_redesign: Bool) | spent(Who, is_bulk: Bool) | flagged(Who, is_bot: Bool)
type Uploads = List<Upload> where it.size <= 24
type PageSize = u8 where 1 <= it <= 4

// Where a visitor belongs, straight from what was sent. It's none if nothing was.
fn place_of(visitor: Int, uploads: [Upload]) -> Text? {
  var seen = Set<Bool>(), is_last_bulk: Bool? = none, is_flagged = false
  for upload in uploads {
    is_known = not seen.is_empty() or is_last_bulk is not none
    match upload {
      :saw(who, is_redesign) if who == visitor => seen.add(is_redesign)
      :spent(who, is_bulk) if who == visitor => is_last_bulk = is_bulk
      :flagged(who, is_bot) if who == visitor and is_known => is_flagged = is_bot
      else => {}
    }
  }

  if seen.is_empty() { return is_last_bulk.map(_ => "no_exposure") }
  if seen.size > 1 { return "saw_several_versions" }
  is_bulk = is_last_bulk else return "no_result"
  if is_flagged { "bot" } else if is_bulk { "bulk_order" } else { "counted" }
}

// Each visitor with their reason, from every page of the list.
fn listed_places(team: Team, limit: PageSize) -> List<(Text, Text)> {
  var places = List<(Text, Text)>(), from = ""
  loop {
    page = json.parse(team.analyst.get("{team.path}/visitors?limit={limit}&from={from}").body)
    for line in page.at("visitors").items() {
      expect line.at("counted").bool() == (line.at("reason").opt_text() is none)
      places.push((line.at("visitor").text(), line.at("reason").opt_text() else "counted"))
    }

    from = page.at("next").opt_text() else return places
  }
}

test "the pages of the list, the report and the readout agree with what was uploaded" (
  uploads: Uploads,
  limit: PageSize,
) with scenarios {
  set_time_limit(120s)
  with_server(() => {
    // The same people have another experiment, with a visitor of the same id.
    other = Team()
    team = other.with_new_experiment()
    expect other.seal().status() == 201 and team.seal().status() == 201
    expect other.expose([("v0", "current"), ("v0", "redesign")]).status() == 200
    for upload in uploads {
      _ = match upload {
        :saw(who, is_redesign) =>
          team.expose([("v{who}", if is_redesign { "redesign" } else { "current" })])
        :spent(who, is_bulk) => team.record_spending([("v{who}", if is_bulk { 501 } else { 500 })])
        :flagged(who, is_bot) => team.flag("v{who}", if is_bot { `"bot"` } else { "null" })
      }
    }

    places =
      [0, 1, 2, 3, 4, 5].filter_map(who => place_of(who, uploads).map(place => ("v{who}", place)))
    expect listed_places(team, limit) == places

    report = team.analyst.get("{team.path}/report")
    expect report.int_at("visitors.total") == places.size
    expect report.int_at("visitors.counted") == places.count(((_, place)) => place == "counted")
    for at in 0..5 {
      reason = report.text_at("visitors.excluded.{at}.reason")
      expect report.int_at("visitors.excluded.{at}.visitors")
        == places.count(((_, place)) => place == reason)
    }

    // If too many have no result, it takes just enough more of them to finish.
    saw_one =
      places.count(((_, place)) => place != "no_exposure" and place != "saw_several_versions")
    var missing = places.filter(((_, place)) => place == "no_result")
    while missing.size > saw_one / 5 {
      expect is_refused(team.finish(), 409, "missing_results")
      (visitor, _) = missing.pop() else panic("some are missing")
      expect team.record_spending([(visitor, 0)]).status() == 200
    }

    final = team.analysts_report()
    expect team.finish().status() == 200
    expect team.close().json_at("findings.visitors") == final.json_at("visitors")
  })
}

test "the report checks the split before and after exclusions, and the crossovers" with scenarios {
  with_server(() => {
    team = Team()
    expect team.seal().status() == 201
    team.load(visitor_ids("c", 50), "current", buyers: 5)
    team.expose_all(visitor_ids("r", 50), "redesign")
    team.expose_all(["r0", "r1"], "current")

    // All of the redesign's visitors are excluded, as bulk orders.
    team.record_all(visitor_ids("r", 50), `"bought":1,"spent":501`)
    expect team.finish().status() == 200
    report = team.analyst.get("{team.path}/report")
    expect report.json_at("checks.assigned_split.passed") == "true"
    expect report.json_at("checks.counted_split.passed") == "false"
    expect report.json_at("checks.crossover") == `{"saw_several":2,"exposed":100,"passed":false}`
    expect report.json_at("checks.enough_visitors") == "false"
  })
}

test "the versions appear only under codes, and in an uneven split not at all" with scenarios {
  with_server(() => {
    is_even = each(true, false)
    team =
      Team(if is_even { even_split } else { `[{"name":"current","weight":4},{"name":"redesign"}]` })
    expect team.seal().status() == 201
    team.load(visitor_ids("c", 8), "current", buyers: 2)
    team.load(visitor_ids("r", 2), "redesign", buyers: 2)
    for member in [team.analyst, team.client] {
      for page in ["report", "visitors"] {
        reply = member.get("{team.path}/{page}")
        expect reply.status() == 200
        expect not reply.contains("current") and not reply.contains("redesign")
      }
    }

    for_client = team.client.get("{team.path}/report")
    expect team.finish().status() == 200
    report = team.analyst.get("{team.path}/report")
    expect not report.contains("current") and not report.contains("redesign")
    expect report.contains("groups") == is_even and report.contains("counted_split") == is_even
    expect report.contains("p_value") == is_even
    expect report.contains("assigned_split") == is_even

    expect for_client.json_at("checks.assigned_split.passed") == "true"
    expect for_client.contains("p_value") == is_even
    if is_even {
      expect without_means(for_client) == report.body
      expect report.text_at("groups.0.code") < report.text_at("groups.1.code")
      expect for_client.contains(
        `"assigned":8,"counted":8,"means":{"bought":0.250000,"spent":2.625000}`
      )
    }
  })
}

test "finishing freezes the data, until the client reopens it" with scenarios {
  with_server(() => {
    team = Team()
    swapped = Team { ..team, client: team.analyst, analyst: team.client }
    expect is_refused(team.finish(), 409, "not_sealed")
    expect team.seal().status() == 201
    team.load(visitor_ids("c", 1), "current", buyers: 1)
    expect is_refused(team.reopen(), 409, "still_collecting")
    expect is_refused(swapped.finish(), 403, "not_analyst")

    expect team.finish().text_at("stage") == "cleaned"
    expect is_refused(team.expose([("v1", "current")]), 409, "frozen")
    expect is_refused(team.record_spending([("v1", 5)]), 409, "frozen")
    expect is_refused(team.flag("v1"), 409, "frozen")
    expect is_refused(swapped.reopen(), 403, "not_client")

    expect team.reopen().int_at("times_reopened") == 1
    expect team.record_spending([("v1", 5)]).status() == 200
    expect is_refused(team.seal(), 409, "already_sealed")
  })
}

test "only the client closes a test, once it's cleaned, and that unmasks it" with scenarios {
  with_server(() => {
    team = Team()
    team.collect()
    expect is_refused(team.close(), 409, "still_collecting")
    expect is_refused(team.readout(), 409, "still_collecting")
    expect team.finish().status() == 200
    expect is_refused(team.readout(), 409, "not_closed")
    expect is_refused(Team { ..team, client: team.analyst }.close(), 403, "not_client")
    expect not team.visitors().contains("current")
    masked = team.clients_report()
    expect team.analysts_report().body == without_means(masked)

    closed = team.close()
    expect closed.json_at("verdict") == `{"outcome":"winner","version":"redesign"}`
    expect closed.json_at("findings.comparisons.0.gain") == "0.400000"
    expect closed.json_at("findings.visitors") == masked.json_at("visitors")
    listed = team.visitors()
    expect listed.text_at("visitors.0.visitor") == "c0"
    expect listed.text_at("visitors.0.version") == "current"
    expect listed.text_at("visitors.40.visitor") == "r0"
    expect listed.text_at("visitors.40.version") == "redesign"

    // The key leads from each masked group to the same figures under its version's name.
    for version in 0..2 {
      group = if masked.text_at("groups.0.code") == closed.text_at("key.{version}.code") {
        0
      } else {
        1
      }

      expect closed.text_at("key.{version}.version")
        == closed.text_at("findings.groups.{version}.version")
      expect masked.json_at("groups.{group}.means")
        == closed.json_at("findings.groups.{version}.means")
    }

    for refused in [
      team.record_spending([("v1", 5)]),
      team.flag("v1"),
      team.finish(),
      team.reopen(),
    ] {
      expect is_refused(refused, 409, "closed")
    }

    expect team.close().body == closed.body and team.readout().body == closed.body
  })
}

test "a landslide has no winner if the traffic wasn't split as planned" with scenarios {
  with_server(() => {
    team = Team()
    team.collect()
    team.load(visitor_ids("more", 60), "redesign", buyers: 60)
    expect team.finish().status() == 200
    closed = team.close()
    expect closed.json_at("findings.comparisons.0.significant") == "true"
    expect closed.json_at("verdict") == `{"outcome":"failed_traffic_check"}`
  })
}

test "a version doesn't win on an amount just because a small group had no buyers" with scenarios {
  with_server(() => {
    team = Team(`[{"name":"current","weight":1},{"name":"redesign","weight":9}]`)
    plan = usual_plan.replace("primary", "recorded").replace("guardrail", "primary")
    expect team.seal(plan).status() == 201

    // If one visitor in a hundred buys, a hundred of them include no buyer 37% of the time.
    team.load(visitor_ids("c", 100), "current", buyers: 0)
    team.load(visitor_ids("r", 900), "redesign", buyers: 9)
    expect team.finish().status() == 200
    expect team.close().json_at("verdict") == `{"outcome":"inconclusive"}`
  })
}

test "a significant loss trips a guardrail, even if it's under a millionth" with scenarios {
  with_server(() => {
    team = Team()
    expect team.seal().status() == 201
    team.load(visitor_ids("c", 40), "current", buyers: 0)
    team.load(visitor_ids("r", 40), "redesign", buyers: 0)

    // Half of the redesign's visitors bought, and each of those lost a millionth.
    team.record_all(visitor_ids("r", 20), `"bought":1,"spent":-0.000001`)
    expect team.finish().status() == 200
    closed = team.close()
    expect closed.json_at("findings.comparisons.1.significant") == "true"
    expect closed.json_at("verdict") == `{"outcome":"inconclusive"}`
  })
}

// The verdict on `Team.collect`'s data and whatever `add_data` uploads, under one more threshold.
fn verdict_under(team: Team, threshold: Str, add_data: fn(Team)) -> Text {
  fresh = team.with_new_experiment()
  fresh.collect(usual_plan.replace(`"min_visitors":2`, `"min_visitors":2,` + threshold))
  add_data(fresh)
  expect fresh.finish().status() == 200
  masked = fresh.analyst.get("{fresh.path}/report")
  closed = fresh.close()

  // The analysts were shown the same checks that decide the verdict.
  expect masked.json_at("checks") == closed.json_at("findings.checks")
  closed.text_at("verdict.outcome")
}

test "the sealed traffic_alpha decides each check of the split" with scenarios {
  with_server(() => {
    (team, is_before_exclusions) = (Team(), each(true, false))

    // Twenty more saw the redesign. Either they aren't counted, or the control was assigned as many
    // who aren't. So one split is 40 to 60, whose p-value is 0.045500264, and the other is even.
    for (threshold, verdict) in [("0.0455", "winner"), ("0.045501", "failed_traffic_check")] {
      expect verdict == verdict_under(team, `"traffic_alpha":` + threshold, it => {
        silent = if is_before_exclusions { "redesign" } else { "current" }
        it.expose_all(visitor_ids("silent", 20), silent)
        if not is_before_exclusions { it.load(visitor_ids("more", 20), "redesign", buyers: 10) }
      })
    }
  })
}

test "the sealed max_crossover decides the crossover check" with scenarios {
  with_server(() => {
    team = Team()
    for (threshold, verdict) in [("0.2", "winner"), ("0.199999", "too_many_crossovers")] {
      expect verdict == verdict_under(team, `"max_crossover":` + threshold, it => {
        for version in ["current", "redesign"] { it.expose_all(visitor_ids("both", 20), version) }
      })
    }
  })
}

test "the sealed alpha and min_gain decide whether a gain wins" with scenarios {
  with_server(() => {
    team = Team()

    // The redesign gains 0.4, and the adjusted p-value of that is 0.000172425.
    for (threshold, verdict) in [
      (`"alpha":0.000173`, "winner"),
      (`"alpha":0.000172`, "inconclusive"),
      (`"min_gain":0.4`, "winner"),
      (`"min_gain":0.400001`, "inconclusive"),
    ] {
      expect verdict_under(team, threshold, _ => {}) == verdict
    }
  })
}

test "a close that races with a reopening is about the data that's stored" with scenarios {
  with_server(() => {
    team = Team()
    team.collect()
    expect team.finish().status() == 200
    simulate(only: [], () => {
      _ = tasks.map_index(2, racer => {
        if racer == 0 { return team.close().status() }
        if team.reopen().status() == 200 { expect team.flag("c0").status() == 200 }
        team.finish().status()
      })
    })

    stored = team.analyst.get("{team.path}/report").json_at("visitors")
    expect team.close().json_at("findings.visitors") == stored
  })
}

test "a later analysis is labeled exploratory, and leaves the verdict alone" with scenarios {
  with_server(() => {
    team = Team()
    team.collect()
    expect team.record_spending([("c0", 900)]).status() == 200
    expect team.finish().status() == 200
    question = `{"title":"With bulk orders","measures":["spent"],"exclusions":[],"alpha":0.9}`
    expect is_refused(team.explore(question), 409, "not_closed")
    closed = team.close()

    explored = team.explore(question)
    expect explored.status() == 201 and explored.text_at("label") == "exploratory"
    expect not explored.contains("verdict") and not explored.contains("winner")
    expect explored.int_at("findings.visitors.counted") == 80
    expect explored.int_at("findings.comparisons.size") == 1
    expect explored.json_at("findings.comparisons.0.gain") == "-18.050000"
    expect explored.json_at("findings.comparisons.0.significant") == "true"

    rerun = team.explore(`{"title":"As sealed","measures":["bought","spent"]}`)
    expect rerun.json_at("findings") == closed.json_at("findings")

    listed = team.client.get("{team.path}/analyses")
    expect listed.int_at("analyses.size") == 2
    expect listed.text_at("analyses.1.label") == "exploratory"
    expect listed.text_at("analyses.1.question.title") == "As sealed"
    expect team.readout().body == closed.body
  })
}

test "a later analysis can't pick its label, or use data that was never collected" with scenarios {
  with_server(() => {
    team = Team()
    team.collect()
    expect team.finish().status() == 200 and team.close().status() == 200
    for rest in [
      `"measures":["spent"],"label":"confirmatory"`,
      `"measures":[]`,
      `"measures":["clicks"]`,
      `"measures":["spent"],"exclusions":[{"type":"flag","reason":"staff"}]`,
      `"measures":["spent"],"exclusions":[{"type":"outside","reason":"r","measure":"clicks","max":1}]`,
    ] {
      expect team.explore("\{\"title\":\"T\",{rest}}").status() == 400
    }
  })
}

test "the codes and the readout are the same after a restart" with scenarios {
  with_server(() => {
    team = Team()
    team.collect()
    expect team.finish().status() == 200
    (masked, closed) = (team.clients_report(), team.close())
    kill()
    start([])
    expect team.analysts_report().body == masked.body
    expect team.readout().body == closed.body
  })
}

// Each of these runs many times, with a crash, a power loss, a full disk or a failed sync at each
// write in turn.
test "whatever fails, a batch is saved whole or not at all, and a retry doesn't double it"
    with scenarios {
  with_server(() => {
    team = Team()
    expect team.seal().status() == 201
    batch: List<(Text, Text)> = [("v1", "current"), ("v2", "redesign"), ("v3", "current")]
    reply = simulate(() => team.expose(batch))
    saved = team.visitors().int_at("visitors.size")
    expect saved == 3 or (saved == 0 and reply.end is not :status(200))

    expect team.expose(batch).status() == 200
    report = team.analyst.get("{team.path}/report")
    expect report.int_at("visitors.total") == 3
      and report.int_at("checks.crossover.saw_several") == 0
  })
}

test "whatever fails, a test is unmasked only with its readout, and has just one" with scenarios {
  with_server(() => {
    team = Team()
    team.collect()
    expect team.finish().status() == 200
    replies = simulate(() => tasks.map_index(2, _ => team.close()))
    expect team.visitors().contains("redesign") == (team.readout().status() == 200)

    closed = team.close()
    expect closed.text_at("verdict.version") == "redesign"
    for reply in replies {
      if reply.end is :status(200) { expect reply.body == closed.body }
    }
  })
}

// Gives the team one experiment that's closed and explored.
fn add_closed_experiment(team: Team) {
  closed = team.with_new_experiment()
  expect closed.seal().status() == 201 and closed.finish().status() == 200
  expect closed.close().status() == 200

  flag = `{"type":"flag","reason":"bot"}`
  range = `{"type":"outside","reason":"odd","measure":"spent","min":1,"max":9}`
  for exclusions in ["{flag},{range}", "{range}"] {
    question = "\{\"title\":\"For {team.client.name}\",\"measures\":[\"spent\"],\"alpha\":0.1,"
    expect closed.explore("{question}\"exclusions\":[{exclusions}]}").status() == 201
  }
}

fn set_up_customer(name: Str) -> Customer {
  (analyst, spare) = (sign_up("{name}analyst"), sign_up("{name}spare"))
  versions = `[{"name":"current","weight":1},{"name":"redesign"}]`
  team = Team { client: sign_up(name), analyst }.with_new_experiment(versions, also: [spare.name])
  expect team.seal().status() == 201
  expect team.expose([("{name}1", "current"), ("{name}2", "redesign")]).status() == 200
  expect team.record_spending([("{name}1", 0), ("{name}2", 5)]).status() == 200
  expect team.flag("{name}1").status() == 200
  expect team.finish().status() == 200 and team.reopen().status() == 200

  // This comes second, as the access test tries its own changes of analysts on the first
  // experiment, and `removal` takes the spare off only one.
  add_closed_experiment(team)
  without_spare = json.object().put("analysts", [analyst.name]).finish()
  removal = team.client.new_request("PUT", "{team.path}/analysts", without_spare)
  Customer { people: [team.client, team.analyst], leavers: [(spare, removal)] }
}

// This finds every route by itself, and fails if one customer can see or change another's data.
test "each route keeps customers apart" with scenarios {
  set_time_limit(5m)

  // An agency works for many clients, so any client may name any member as an analyst. The items
  // of `analysts` are the only inputs of these routes that have no name of their own.
  access_test.run(with_server, set_up_customer, [
    :shared_input("POST /experiments", ""),
    :shared_input("PUT /experiments/:id/analysts", ""),
  ])
}

// This sends thousands of generated requests, and fails if one breaks a rule in state.stet, causes
// a panic or gets a 500.
test "no sequence of requests breaks a rule" (seed: request_search.Seed) with scenarios {
  set_time_limit(120s)
  request_search.run(with_server, seed, set_up_customer)
}
