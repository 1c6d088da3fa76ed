// These check how exposures, results and flags are saved or refused.
import server/scenarios
import ./main { with_server }
import ./team { Team, is_refused, unguarded_plan, visitor_ids }

with scenarios

test "no data is taken before the plan is sealed, or from the wrong side" {
  with_server(() => {
    team = Team()
    expect is_refused(team.expose([("v1", "current")]), 409, "not_sealed")
    expect is_refused(team.record_spending([("v1", 5)]), 409, "not_sealed")

    expect team.seal().status() == 201
    swapped = Team { ..team, client: team.analyst, analyst: team.client }
    expect is_refused(swapped.expose([("v1", "current")]), 403, "not_client")
    expect is_refused(swapped.record_spending([("v1", 5)]), 403, "not_analyst")
    expect team.visitors().int_at("visitors.size") == 0
  })
}

test "a visitor has one row, and a different result corrects it" {
  with_server(() => {
    team = Team()
    expect team.seal().status() == 201
    expect team.expose([("v1", "current"), ("v1", "current")]).int_at("received") == 2
    expect team.record_spending([("v1", 5), ("v2", 5)]).status() == 200
    expect team.record_spending([("v1", 5), ("v2", 7)]).status() == 200

    listed = team.visitors()
    expect listed.int_at("visitors.size") == 2
    expect listed.json_at("visitors.0.corrected") == "false"
    expect listed.json_at("visitors.1.corrected") == "true"
    expect listed.json_at("visitors.1.values") == `{"bought":1.000000,"spent":7.000000}`
  })
}

test "a result's values go by their names, in whatever order they're sent" {
  with_server(() => {
    team = Team()
    expect team.seal().status() == 201
    expect team.record([("v1", `"spent":7,"bought":1`)]).status() == 200
    expect team.visitors().json_at("visitors.0.values") == `{"bought":1.000000,"spent":7.000000}`
  })
}

test "a batch with one bad row is refused whole, and the row is named" {
  with_server(() => {
    team = Team()
    expect team.seal().status() == 201
    expect team.expose([("v1", "current"), ("v2", "x")]).text_at("field") == "exposures[1].version"
    expect team.record_spending([("v1", 5), ("v1", 6)]).text_at("field") == "results[1].visitor"
    for (values, field) in [
      (`"bought":1`, "values.spent"),
      (`"bought":0.5,"spent":1`, "values.bought"),
      (`"bought":1,"spent":1e10`, "values.spent"),
      (`"bought":1,"spent":0.0000001`, "values.spent"),
      (`"bought":1,"spent":1,"other":1`, "values"),
    ] {
      expect team.record([("v1", values)]).text_at("field") == "results[0].{field}"
    }

    expect team.visitors().int_at("visitors.size") == 0
  })
}

test "an analyst flags a visitor only for a sealed reason, and can lift the flag" {
  with_server(() => {
    team = Team()
    expect team.seal().status() == 201
    expect team.expose([("v1", "current")]).status() == 200
    expect team.visitors().text_at("visitors.0.reason") == "no_result"
    expect team.record_spending([("v1", 5)]).status() == 200
    expect team.visitors().json_at("visitors.0.counted") == "true"

    expect team.flag("v1", `"spoils_our_result"`).text_at("field") == "flags[0].reason"
    expect team.flag("v1", `"bulk_order"`).text_at("field") == "flags[0].reason"
    expect team.flag("v2").text_at("field") == "flags[0].visitor"
    expect is_refused(Team { ..team, analyst: team.client }.flag("v1"), 403, "not_analyst")
    for flags in [
      `{"visitor":"v1"}`,
      `{"visitor":"v1","reason":"bot"},{"visitor":"v1","reason":null}`,
    ] {
      expect team.analyst.post("{team.path}/flags", `{"flags":[` + flags + "]}").status() == 400
    }

    // A flag outlasts a corrected result.
    expect team.flag("v1").status() == 200
    expect team.record_spending([("v1", 6)]).status() == 200
    expect team.visitors().json_at("visitors.0.counted") == "false"
    expect team.visitors().text_at("visitors.0.reason") == "bot"

    expect team.flag("v1", "null").status() == 200
    expect team.visitors().json_at("visitors.0.counted") == "true"
  })
}

test "sending a batch again undoes a correction, and a second flag replaces the first" {
  with_server(() => {
    team = Team()
    expect team.seal(unguarded_plan()).status() == 201
    team.expose_all(["v1"], "current")
    for paid in [5, 7, 5] { expect team.record_spending([("v1", paid)]).status() == 200 }
    expect team.visitors().json_at("visitors.0.values.spent") == "5.000000"
    expect team.visitors().json_at("visitors.0.corrected") == "true"
    expect team.analysts_report().int_at("visitors.corrected") == 1

    expect team.flag("v1", `"bot"`).status() == 200 and team.flag("v1", `"staff"`).status() == 200
    expect team.visitors().text_at("visitors.0.reason") == "staff"
    expect team.flag("v1", "null").status() == 200
    expect team.visitors().json_at("visitors.0.counted") == "true"
  })
}

test "a batch has 1 to 10,000 rows, and an id has 1 to 128 bytes and is compared exactly" {
  with_server(() => {
    team = Team()
    expect team.seal(unguarded_plan()).status() == 201
    for rows in [0, 10_001] {
      refused = team.expose(visitor_ids("v", rows).map(id => (id, "current")))
      expect refused.status() == 400 and refused.text_at("field") == "exposures"
    }

    for id in ["", "x".repeat(129), "é".repeat(65)] {
      refused = team.expose([(id, "current")])
      expect refused.status() == 400 and refused.text_at("field") == "exposures[0].visitor"
    }

    ids: List<Text> = ["v1", "V1", "v1 ", "é".repeat(64)]
    team.expose_all(ids, "current")
    listed = team.visitors()
    expect List.filled_by(
      listed.int_at("visitors.size"),
      at => listed.text_at("visitors.{at}.visitor"),
    ) == ids.sorted()
  })
}

// This runs many times, with a crash, a power loss, a full disk or a failed sync at each write in
// turn.
test "whatever fails, a batch is saved whole or not at all, and a retry doesn't double it" {
  with_server(() => {
    team = Team()
    expect team.seal().status() == 201
    batch: List<(Text, Text)> = [("v1", "current"), ("v2", "redesign"), ("v3", "current")]
    reply = simulate(() => team.expose(batch))
    saved = team.visitors().int_at("visitors.size")
    expect saved == 3 or (saved == 0 and reply.end is not :status(200))

    expect team.expose(batch).status() == 200
    report = team.analyst.get("{team.path}/report")
    expect report.int_at("visitors.total") == 3
      and report.int_at("checks.crossover.saw_several") == 0
  })
}
