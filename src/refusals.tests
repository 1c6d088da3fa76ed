// These check that the wrong caller is told so, and not what's wrong with the things they named.
import server/scenarios { Reply }
import ./main { with_server }
import ./team { Team, is_refused, sign_up, usual_plan }

with scenarios

// `send` makes a write that belongs to one role, as the team that it's given.
fn Team.expect_caller_first(self, outsider: Team, role: Str, send: fn(Team) -> Reply) {
  swapped = Team { ..self, client: @analyst, analyst: @client }
  expect is_refused(send(swapped), 403, "not_{role}")
  expect is_refused(send(Team { ..outsider, path: @path }), 404, "not_found")
}

fn outsiders() -> Team {
  otto = sign_up("otto")
  Team { client: otto, analyst: otto }
}

test "whoever a list of analysts names, an analyst gets 403 and an outsider 404" {
  set_time_limit(120s)
  with_server(() => {
    (team, outsider) = (Team(), outsiders())
    names: List<Text> = ["cleo", "ana", "otto", "nobody", "ana@agency.example", ""]
    var lists = names.map(name => List.filled(1, name))
    for first in names {
      for second in names { lists.push([first, second]) }
    }

    for size in [0, 50, 51] { lists.push(List.filled(size, names[2])) }
    for list in lists {
      team.expect_caller_first(outsider, "client", it => it.set_analysts(list))
    }

    expect team.client.get(team.path).json_at("analysts") == `["ana"]`
  })
}

test "every other write checks its caller before it holds the body against what's stored" {
  with_server(() => {
    (team, outsider) = (Team(), outsiders())
    out_of_reach = usual_plan.replace(`"min_visitors":2`, `"min_gain":2`)
    team.expect_caller_first(outsider, "analyst", it => it.seal(out_of_reach))

    expect team.seal().status() == 201 and team.expose([("v1", "current")]).status() == 200
    team.expect_caller_first(outsider, "client", it => it.expose([("v1", "no such version")]))
    team.expect_caller_first(outsider, "analyst", it => it.record([("v1", `"clicks":1`)]))
    team.expect_caller_first(outsider, "analyst", it => it.flag("nobody", `"no such reason"`))
    team.expect_caller_first(outsider, "analyst", it => it.finish())

    question = `{"title":"Clicks","measures":["clicks"]}`
    expect is_refused(Team { ..outsider, path: team.path }.explore(question), 404, "not_found")
  })
}

test "to an outsider or a replaced analyst, a closed experiment doesn't exist" {
  with_server(() => {
    (team, stranger, _) = (Team(), sign_up("otto"), sign_up("nina"))
    question = `{"title":"Spending","measures":["spent"]}`
    team.collect()
    expect team.finish().status() == 200 and team.close().status() == 200
    expect team.explore(question).status() == 201

    expect team.set_analysts(["nina"]).status() == 200
    outsider = if each(true, false) { stranger } else { team.analyst }
    missing = outsider.get("/experiments/unknown")
    expect missing.status() == 404
    for page in ["", "/plan", "/visitors", "/report", "/readout", "/analyses"] {
      expect outsider.get("{team.path}{page}").body == missing.body
    }

    intruder = Team { ..team, client: outsider, analyst: outsider }
    for reply in [
      intruder.seal(),
      intruder.expose([("v1", "no such version")]),
      intruder.record_spending([("v1", 5)]),
      intruder.flag("v1"),
      intruder.finish(),
      intruder.reopen(),
      intruder.close(),
      intruder.explore(question),
    ] {
      expect reply.body == missing.body
    }
  })
}
