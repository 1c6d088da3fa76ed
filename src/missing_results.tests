// These check that a test can't be finished while too many of its visitors have no result.
import tasks
import server/scenarios
import ./main { with_server }
import ./team { Team, bot, bought, is_refused, plan_of, visitor_ids }

with scenarios

test "a test can't be finished with only its buyers' results" {
  set_time_limit(120s)
  with_server(() => {
    team = Team()
    plan = `{"measures":[{"name":"spent","kind":"amount","purpose":"primary"}]}`
    expect team.seal(plan).status() == 201
    (current, redesign) = (visitor_ids("c", 10_000), visitor_ids("r", 10_000))
    team.expose_all(current, "current")
    team.expose_all(redesign, "redesign")
    team.record_all(current[..130], `"spent":40`)
    team.record_all(current[130..260], `"spent":60`)
    team.record_all(redesign[..100], `"spent":45`)
    team.record_all(redesign[100..200], `"spent":65`)

    refused = team.finish()
    expect is_refused(refused, 409, "missing_results")
    expect refused.text_at("message").contains("19540")
    expect refused.text_at("message").contains("did nothing")
    expect team.client.get(team.path).text_at("stage") == "collecting"
    expect is_refused(team.close(), 409, "still_collecting")

    team.record_all(current[260..], `"spent":0`)
    team.record_all(redesign[200..], `"spent":0`)
    expect team.finish().status() == 200
    closed = team.close()
    expect closed.json_at("verdict") == `{"outcome":"inconclusive"}`
    expect closed.json_at("findings.comparisons.0.gain") == "-0.200000"
    expect closed.json_at("findings.comparisons.0.p_value") == "0.076206074"
  })
}

// Each version has 500 visitors. m0 to m200 have no result, and this many of them saw the control.
// Another 50 saw both and have no result, and 300 more have a result but no exposure.
fn Team.with_201_missing(self, in_current: Size) -> Team {
  team = @with_new_experiment()
  expect team.seal(plan_of([bought], [bot])).status() == 201
  (missing, present, both) = (visitor_ids("m", 201), visitor_ids("p", 799), visitor_ids("both", 50))
  team.expose_all(missing[..in_current] + present[..500 - in_current] + both, "current")
  team.expose_all(missing[in_current..] + present[500 - in_current..] + both, "redesign")
  team.record_all(present + visitor_ids("stray", 300), `"bought":0`)
  team
}

test "a fifth of those who saw one version may have no result, flagged or not, and no more" {
  set_time_limit(120s)
  with_server(() => {
    people = Team()
    team = people.with_201_missing(in_current: 100)
    refused = team.finish()
    expect is_refused(refused, 409, "missing_results")
    expect refused.text_at("message").contains("201")
    for in_current in [0, 201] {
      expect people.with_201_missing(in_current).finish().body == refused.body
    }

    for visitor in visitor_ids("m", 201) { expect team.flag(visitor).status() == 200 }
    expect team.finish().body == refused.body

    team.record_all(["m0"], `"bought":0`)
    expect team.finish().status() == 200
    expect team.reopen().status() == 200
    team.expose_all(["late"], "current")
    expect is_refused(team.finish(), 409, "missing_results")
  })
}

test "a test with nothing uploaded can be finished" {
  with_server(() => {
    team = Team()
    expect team.seal().status() == 201 and team.finish().status() == 200
    expect team.close().json_at("verdict") == `{"outcome":"too_few_visitors"}`
  })
}

test "an exposure that races with finishing can't leave too many results missing" {
  with_server(() => {
    team = Team()
    expect team.seal().status() == 201
    team.load(visitor_ids("c", 4), "current", buyers: 0)
    team.expose_all(["silent"], "redesign")
    replies = simulate(only: [], () => tasks.map_index(2, racer => {
      if racer == 0 { team.finish() } else { team.expose([("late", "redesign")]) }
    }))

    if replies[0].status() == 200 {
      expect is_refused(replies[1], 409, "frozen")
    } else {
      expect is_refused(replies[0], 409, "missing_results") and replies[1].status() == 200
    }
  })
}

test "another experiment's visitors don't count, either way" {
  with_server(() => {
    empty = Team()
    full = empty.with_new_experiment()
    full.collect()
    expect empty.seal().status() == 201
    empty.expose_all(visitor_ids("v", 21), "current")
    expect empty.finish().text_at("message").contains("21 of the 21")
    expect full.finish().status() == 200
  })
}
