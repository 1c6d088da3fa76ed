// These check how a plan is sealed, and the limits on a new one.
import tasks
import server/scenarios
import ./main { with_server }
import ./team { Team, bot, bought, is_refused, plan_of, sign_up, unguarded_plan, usual_plan }

with scenarios

test "an analyst seals the plan once" {
  with_server(() => {
    team = Team()
    path = "{team.path}/plan"
    expect is_refused(team.client.get(path), 409, "not_sealed")
    expect is_refused(team.client.post(path, usual_plan), 403, "not_analyst")

    sealed = team.seal()
    expect sealed.status() == 201 and sealed.text_at("sealed_by") == "ana"
    expect team.client.get(team.path).text_at("stage") == "collecting"
    expect is_refused(team.seal(usual_plan.replace("500", "900")), 409, "already_sealed")
    expect team.client.get(path).body == sealed.body
  })
}

test "a plan's alpha and max_crossover are at most 0.2, though a later analysis's needn't be" {
  with_server(() => {
    team = Team()
    for threshold in ["alpha", "max_crossover"] {
      for value in ["0.200001", "0.99", "1", "2"] {
        refused = team.seal(plan_of([bought], [bot], "\"{threshold}\":{value}"))
        expect is_refused(refused, 400, "bad_request")
        expect refused.text_at("field") == "thresholds.{threshold}"
        expect refused.text_at("message").ends_with(" 0.2")
      }
    }

    expect team.client.get(team.path).text_at("stage") == "planning"
    expect is_refused(team.client.get("{team.path}/plan"), 409, "not_sealed")

    expect team.seal(plan_of([bought], [bot], `"alpha":0.2,"max_crossover":0.2`)).status() == 201
    expect team.finish().status() == 200 and team.close().status() == 200
    expect team.explore(`{"title":"Lax","measures":["bought"],"alpha":0.9}`).status() == 201
  })
}

test "a rate's min_gain is below 1, and an amount's needn't be" {
  with_server(() => {
    team = Team()
    for min_gain in ["2", "1"] {
      refused = team.seal(usual_plan.replace(`"min_visitors":2`, "\"min_gain\":{min_gain}"))
      expect is_refused(refused, 400, "bad_request")
      expect refused.text_at("field") == "thresholds.min_gain"
      expect refused.text_at("message").contains("0.02 is two points")
    }

    expect team.client.get(team.path).text_at("stage") == "planning"
    expect team.seal(usual_plan.replace(`"min_visitors":2`, `"min_gain":0.999999`)).status() == 201

    by_amount = `{"measures":[{"name":"bought","kind":"rate","purpose":"guardrail"},`
      + `{"name":"spent","kind":"amount","purpose":"primary"}],"thresholds":{"min_gain":2}}`
    expect team.with_new_experiment().seal(by_amount).status() == 201
  })
}

test "a bad alpha is refused before the caller and the stage, and a bad min_gain after them" {
  with_server(() => {
    (team, otto) = (Team(), sign_up("otto"))
    expect team.seal(unguarded_plan()).status() == 201
    path = "{team.path}/plan"
    for member in [otto, team.client, team.analyst] {
      refused = member.post(path, unguarded_plan(`"alpha":0.5`))
      expect refused.status() == 400 and refused.text_at("field") == "thresholds.alpha"
    }

    out_of_reach = unguarded_plan(`"min_gain":2`)
    expect is_refused(otto.post(path, out_of_reach), 404, "not_found")
    expect is_refused(team.client.post(path, out_of_reach), 403, "not_analyst")
    expect is_refused(team.seal(out_of_reach), 409, "already_sealed")
  })
}

test "when two plans are sealed at once, the one that's accepted is kept" {
  with_server(() => {
    team = Team()
    plans = [usual_plan.replace("500", "600"), usual_plan.replace("500", "700")]
    replies = simulate(only: [], () => tasks.map_index(2, i => team.seal(plans[i])))
    accepted = replies.filter(reply => reply.status() == 201)
    expect accepted.size == 1
    expect team.client.get("{team.path}/plan").body == accepted[0].body
  })
}
