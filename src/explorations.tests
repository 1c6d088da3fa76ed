// These check the analyses that are added after closing.
import server/scenarios
import ./main { with_server }
import ./team { Team, between, compared, is_refused, sign_up }

with scenarios

test "a later analysis is labeled exploratory, and leaves the verdict alone" {
  with_server(() => {
    team = Team()
    team.collect()
    expect team.record_spending([("c0", 900)]).status() == 200
    expect team.finish().status() == 200
    question = `{"title":"With bulk orders","measures":["spent"],"exclusions":[],"alpha":0.9}`
    expect is_refused(team.explore(question), 409, "not_closed")
    closed = team.close()

    explored = team.explore(question)
    expect explored.status() == 201 and explored.text_at("label") == "exploratory"
    expect not explored.contains("verdict") and not explored.contains("winner")
    expect explored.int_at("findings.visitors.counted") == 80
    expect explored.int_at("findings.comparisons.size") == 1
    expect explored.json_at("findings.comparisons.0.gain") == "-18.050000"
    expect explored.json_at("findings.comparisons.0.significant") == "true"

    rerun = team.explore(`{"title":"As sealed","measures":["bought","spent"]}`)
    expect rerun.json_at("findings") == closed.json_at("findings")

    listed = team.client.get("{team.path}/analyses")
    expect listed.int_at("analyses.size") == 2
    expect listed.text_at("analyses.1.label") == "exploratory"
    expect listed.text_at("analyses.1.question.title") == "As sealed"
    expect team.readout().body == closed.body
  })
}

test "a later analysis can't pick its label, or use data that was never collected" {
  with_server(() => {
    team = Team()
    team.collect()
    expect team.finish().status() == 200 and team.close().status() == 200
    for rest in [
      `"measures":["spent"],"label":"confirmatory"`,
      `"measures":[]`,
      `"measures":["clicks"]`,
      `"measures":["spent"],"exclusions":[{"type":"flag","reason":"staff"}]`,
      `"measures":["spent"],"exclusions":[{"type":"outside","reason":"r","measure":"clicks","max":1}]`,
    ] {
      expect team.explore("\{\"title\":\"T\",{rest}}").status() == 400
    }
  })
}

test "an analysis that's sent twice with one key is added once, and hidden from a replaced analyst" {
  set_time_limit(120s)
  with_server(() => {
    (team, _) = (Team.signed_up().closed_with_rivals(minimal_buyers: 160), sign_up("otto"))
    keyed = Team { ..team, analyst: team.analyst.with_header("idempotency-key", "spending") }
    question = `{"title":"Spending","measures":["spent"]}`
    (added, again) = (keyed.explore(question), keyed.explore(question))
    expect added.status() == 201 and again.status() == 201 and again.body == added.body
    expect team.analyst.get("{team.path}/analyses").int_at("analyses.size") == 1
    for at in 0..2 {
      expect compared(added, at, "gain") == "1.800000"
      expect compared(added, at, "interval") == between(0.79142, 2.80858)
    }

    expect team.set_analysts(["otto", "OTTO"]).json_at("analysts") == `["otto"]`
    expect keyed.explore(question).status() == 404
  })
}
