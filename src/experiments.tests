// These check how a client sets an experiment up, and names its analysts.
import server/scenarios { anonymous }
import ./main { with_server }
import ./team { Team, even_split, is_refused, sign_up }

with scenarios

test "an experiment is seen by its client and its analysts, and nobody else" {
  with_server(() => {
    team = Team(`[{"name":"current"},{"name":"redesign","weight":3}]`)
    for member in [team.client, team.analyst] {
      shown = member.get(team.path)
      expect shown.text_at("client") == "cleo" and shown.text_at("analysts.0") == "ana"
      expect shown.int_at("versions.0.weight") == 1 and shown.int_at("versions.1.weight") == 3
      expect member.get("/experiments").int_at("experiments.size") == 1
    }

    outsider = sign_up("otto")
    expect outsider.get(team.path).status() == 404
    expect outsider.get("/experiments").int_at("experiments.size") == 0
    expect anonymous().get(team.path).status() == 401
  })
}

test "experiments are listed in pages, and a cursor that can't be read gets the first" {
  with_server(() => {
    team = Team.signed_up()
    paths = List.filled_by(3, _ => team.with_new_experiment().path)
    first = team.client.get("/experiments?limit=2")
    last = team.client.get("/experiments?limit=2&from={first.text_at("next")}")
    expect first.int_at("experiments.size") == 2 and last.int_at("experiments.size") == 1
    expect last.json_at("next") == "null"
    ids = [
      first.text_at("experiments.0.id"),
      first.text_at("experiments.1.id"),
      last.text_at("experiments.0.id"),
    ]
    expect ids.map(id => "/experiments/{id}").sorted() == paths.sorted()

    expect team.client.get("/experiments?limit=2&from=zzz").body == first.body
    for (limit, status) in [(0, 400), (1_000, 200), (1_001, 400)] {
      expect team.client.get("/experiments?limit={limit}").status() == status
    }
  })
}

test "an experiment needs two different versions, each with some traffic" {
  with_server(() => {
    team = Team()
    for versions in [
      `[]`,
      `[{"name":"a"}]`,
      `[{"name":"a"},{"name":"a"}]`,
      `[{"name":"a"},{"name":"b","weight":0}]`,
    ] {
      expect team.create(versions, ["ana"]).status() == 400
    }
  })
}

test "an analyst is a member other than the client" {
  with_server(() => {
    team = Team()
    expect team.create(even_split, []).status() == 400
    expect team.create(even_split, ["nobody"]).text_at("field") == "analysts[0]"
    expect team.create(even_split, ["ana", "CLEO"]).text_at("field") == "analysts[1]"
  })
}

test "the client replaces the analysts, who then lose their access" {
  with_server(() => {
    (team, nina) = (Team(), sign_up("nina"))
    expect team.set_analysts(["nina"]).status() == 200
    expect nina.get(team.path).status() == 200
    expect team.analyst.get(team.path).status() == 404
    expect team.analyst.get("/experiments").int_at("experiments.size") == 0
  })
}

test "a new analyst is a member other than the client too" {
  with_server(() => {
    team = Team()
    for (name, problem) in [
      ("cleo", "a client can't be their own analyst"),
      ("nobody", "isn't a member's name"),
    ] {
      refused = team.set_analysts([name])
      expect refused.status() == 400 and refused.text_at("message") == "analysts[0]: {problem}"
    }

    expect team.client.get(team.path).json_at("analysts") == `["ana"]`
  })
}

test "repeating a write gets its first reply, until the analyst is replaced" {
  with_server(() => {
    (team, _) = (Team(), sign_up("nina"))
    keyed = Team { ..team, analyst: team.analyst.with_header("idempotency-key", "sealing") }
    sealed = keyed.seal()
    expect team.set_analysts(["nina", "ana"]).status() == 200
    expect sealed.status() == 201 and keyed.seal().body == sealed.body

    expect team.set_analysts(["nina"]).status() == 200
    expect is_refused(keyed.seal(), 409, "already_done")
  })
}
