// These check the analyses that are added after closing.
import server/scenarios
import ./main { with_server }
import ./team { Team, is_refused }

with scenarios

test "a later analysis is labeled exploratory, and leaves the verdict alone" {
  with_server(() => {
    team = Team()
    team.collect()
    expect team.record_spending([("c0", 900)]).status() == 200
    expect team.finish().status() == 200
    question = `{"title":"With bulk orders","measures":["spent"],"exclusions":[],"alpha":0.9}`
    expect is_refused(team.explore(question), 409, "not_closed")
    closed = team.close()

    explored = team.explore(question)
    expect explored.status() == 201 and explored.text_at("label") == "exploratory"
    expect not explored.contains("verdict") and not explored.contains("winner")
    expect explored.int_at("findings.visitors.counted") == 80
    expect explored.int_at("findings.comparisons.size") == 1
    expect explored.json_at("findings.comparisons.0.gain") == "-18.050000"
    expect explored.json_at("findings.comparisons.0.significant") == "true"

    rerun = team.explore(`{"title":"As sealed","measures":["bought","spent"]}`)
    expect rerun.json_at("findings") == closed.json_at("findings")

    listed = team.client.get("{team.path}/analyses")
    expect listed.int_at("analyses.size") == 2
    expect listed.text_at("analyses.1.label") == "exploratory"
    expect listed.text_at("analyses.1.question.title") == "As sealed"
    expect team.readout().body == closed.body
  })
}

test "a later analysis can't pick its label, or use data that was never collected" {
  with_server(() => {
    team = Team()
    team.collect()
    expect team.finish().status() == 200 and team.close().status() == 200
    for rest in [
      `"measures":["spent"],"label":"confirmatory"`,
      `"measures":[]`,
      `"measures":["clicks"]`,
      `"measures":["spent"],"exclusions":[{"type":"flag","reason":"staff"}]`,
      `"measures":["spent"],"exclusions":[{"type":"outside","reason":"r","measure":"clicks","max":1}]`,
    ] {
      expect team.explore("\{\"title\":\"T\",{rest}}").status() == 400
    }
  })
}
