// These tests find every route by themselves. The tests of each subject have a file of their own.
import json
import server/access_test { Customer }
import server/request_search
import server/scenarios
import ./team { Team, sign_up }

// Runs the real server on a simulated network, disk and clock.
pub fn with_server(scenario: fn()) { scenarios.run(main, scenario) }

// Gives the team one experiment that's closed and explored.
fn add_closed_experiment(team: Team) {
  closed = team.with_new_experiment()
  expect closed.seal().status() == 201 and closed.finish().status() == 200
  expect closed.close().status() == 200

  flag = `{"type":"flag","reason":"bot"}`
  range = `{"type":"outside","reason":"odd","measure":"spent","min":1,"max":9}`
  for exclusions in ["{flag},{range}", "{range}"] {
    question = "\{\"title\":\"For {team.client.name}\",\"measures\":[\"spent\"],\"alpha\":0.1,"
    expect closed.explore("{question}\"exclusions\":[{exclusions}]}").status() == 201
  }
}

fn set_up_customer(name: Str) -> Customer {
  (analyst, spare) = (sign_up("{name}analyst"), sign_up("{name}spare"))
  versions = `[{"name":"current","weight":1},{"name":"redesign"}]`
  team = Team { client: sign_up(name), analyst }.with_new_experiment(versions, also: [spare.name])
  expect team.seal().status() == 201
  expect team.expose([("{name}1", "current"), ("{name}2", "redesign")]).status() == 200
  expect team.record_spending([("{name}1", 0), ("{name}2", 5)]).status() == 200
  expect team.flag("{name}1").status() == 200
  expect team.finish().status() == 200 and team.reopen().status() == 200

  // This comes second, as the access test tries its own changes of analysts on the first
  // experiment, and `removal` takes the spare off only one.
  add_closed_experiment(team)
  without_spare = json.object().put("analysts", [analyst.name]).finish()
  removal = team.client.new_request("PUT", "{team.path}/analysts", without_spare)
  Customer { people: [team.client, team.analyst], leavers: [(spare, removal)] }
}

// This finds every route by itself, and fails if one customer can see or change another's data.
test "each route keeps customers apart" with scenarios {
  set_time_limit(5m)

  // An agency works for many clients, so any client may name any member as an analyst. The items
  // of `analysts` are the only inputs of these routes that have no name of their own.
  access_test.run(with_server, set_up_customer, [
    :shared_input("POST /experiments", ""),
    :shared_input("PUT /experiments/:id/analysts", ""),
  ])
}

// This sends thousands of generated requests, and fails if one breaks a rule in state_rules.stet,
// causes a panic or gets a 500.
test "no sequence of requests breaks a rule" (seed: request_search.Seed) with scenarios {
  set_time_limit(120s)
  request_search.run(with_server, seed, set_up_customer)
}
