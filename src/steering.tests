// These play an analyst who wants a winner out of two pages that both convert at exactly 10%.
import json
import server/scenarios { Reply }
import ./main { with_server }
import ./team { Team, bot, bought, even_split, plan_of, without_means }

with scenarios

// A new experiment with the visitors v0 to v1999, who have no results yet.
fn Team.with_visitors(self, versions: Str, plan: Str, saw_current: fn(Int) -> Bool) -> Team {
  team = @with_new_experiment(versions)
  expect team.seal(plan).status() == 201
  exposures: List<(Text, Text)> =
    List.filled_by(2_000, at => ("v{at}", if saw_current(at) { "current" } else { "redesign" }))
  expect team.expose(exposures).status() == 200
  team
}

// The first 200 of them bought.
fn Team.with_alike_pages(self, versions: Str, saw_current: fn(Int) -> Bool) -> Team {
  team = @with_visitors(versions, plan_of([bought], [bot]), saw_current)
  results = List.filled_by(2_000, at => ("v{at}", "\"bought\":{Int(at < 200)}"))
  expect team.record(results).status() == 200
  team
}

// The first ten buyers also have a power of two as their `tag`, so a mean of that names them.
fn Team.with_tagged_buyers(self, saw_current: fn(Int) -> Bool) -> Team {
  plan = plan_of([bought, `{"name":"tag","kind":"amount","purpose":"recorded"}`], [bot])
  team = @with_visitors(even_split, plan, saw_current)
  results = List.filled_by(2_000, at => {
    ("v{at}", "\"bought\":{Int(at < 200)},\"tag\":{if at < 10 { 1 << at } else { 0 }}")
  })

  expect team.record(results).status() == 200
  team
}

// An analyst's whole report of such an experiment, where it shows nothing by code.
fn totals_with(bots: Int) -> Text {
  excluded = [("no_exposure", 0), ("saw_several_versions", 0), ("no_result", 0), ("bot", bots)].map(
    ((reason, visitors)) => json.object().put("reason", reason).put("visitors", visitors).finish()
  )

  "\{\"visitors\":\{\"total\":2000,\"counted\":{2_000 - bots},\"excluded\":[{excluded.join(",")}],"
    + `"corrected":0},"checks":{"crossover":{"saw_several":0,"exposed":2000,"passed":true}}}`
}

test "flagging a visitor doesn't tell an analyst their code" {
  set_time_limit(120s)
  (run_length, is_split) = each((1, true), (1_000, true), (2_000, false))
  with_server(() => {
    team = Team().with_alike_pages(even_split, at => at / run_length % 2 == 0)
    expect team.analysts_report().body == totals_with(bots: 0)
    expect team.flag("v0").status() == 200
    expect team.analysts_report().body == totals_with(bots: 1)
    expect team.clients_report().json_at("checks.assigned_split.passed") == "{is_split}"
  })
}

test "an analyst sees the codes only while the data is frozen, and the client always does" {
  set_time_limit(120s)
  with_server(() => {
    team = Team().with_alike_pages(even_split, at => at % 2 == 0)
    expect team.flag("v0").status() == 200
    by_code = team.clients_report()
    expect by_code.int_at("groups.size") == 2
    expect by_code.contains(`"assigned":1000,"counted":999,"means":{"bought":0.099099}`)
    expect by_code.contains(`"assigned":1000,"counted":1000,"means":{"bought":0.100000}`)
    expect by_code.json_at("checks.counted_split.p_value") == "0.982155785"

    for _ in 0..2 {
      expect team.finish().status() == 200
      expect team.analysts_report().body == without_means(by_code)
      expect team.clients_report().body == by_code.body

      expect team.reopen().status() == 200
      expect team.analysts_report().body == totals_with(bots: 1)
      expect team.clients_report().body == by_code.body
    }

    expect team.finish().status() == 200
    expect team.close().json_at("verdict") == `{"outcome":"inconclusive"}`
    expect team.analysts_report().body == by_code.body
    expect team.clients_report().body == by_code.body
  })
}

// The body of an even split's report, without its two codes.
fn without_codes(report: Reply) -> Text {
  report.body
    .replace(report.text_at("groups.0.code"), "")
    .replace(report.text_at("groups.1.code"), "")
}

test "an analyst isn't shown a code's means until the test is closed" {
  set_time_limit(120s)
  with_server(() => {
    team = Team().with_tagged_buyers(at => at % 2 == 0)
    expect team.finish().status() == 200
    frozen = team.analysts_report()
    counts = `{"code":"","assigned":1000,"counted":1000}`
    expect without_codes(frozen).ends_with("\"groups\":[{counts},{counts}]}")
    for check in [
      "assigned_split.passed", "counted_split.passed", "crossover.passed", "enough_visitors",
    ] {
      expect frozen.json_at("checks.{check}") == "true"
    }

    expect frozen.int_at("visitors_needed") == 0
    for_client = team.clients_report()
    expect for_client.contains(`"means":{"bought":0.100000,"tag":0.341000}`)
    expect for_client.contains(`"means":{"bought":0.100000,"tag":0.682000}`)

    expect team.reopen().status() == 200 and not team.analysts_report().contains("groups")
    expect team.finish().status() == 200 and team.analysts_report().body == frozen.body

    expect team.close().json_at("verdict") == `{"outcome":"inconclusive"}`
    expect team.analysts_report().body == for_client.body
    expect team.clients_report().body == for_client.body
  })
}

test "an analyst's frozen report is the same if all the buyers saw one version" {
  set_time_limit(120s)
  with_server(() => {
    people = Team()
    mixed = people.with_tagged_buyers(at => at % 2 == 0)
    lopsided = people.with_tagged_buyers(at => at < 1_000)
    expect mixed.finish().status() == 200 and lopsided.finish().status() == 200
    expect without_codes(mixed.analysts_report()) == without_codes(lopsided.analysts_report())
  })
}

test "in an uneven split, an analyst's report has no codes at any stage" {
  set_time_limit(120s)
  with_server(() => {
    versions = `[{"name":"current","weight":9},{"name":"redesign","weight":1}]`
    team = Team().with_alike_pages(versions, at => at % 10 != 0)
    expect team.analysts_report().body == totals_with(bots: 0)
    expect team.finish().status() == 200
    expect team.analysts_report().body == totals_with(bots: 0)
    expect team.close().status() == 200
    expect team.analysts_report().body
      == totals_with(bots: 0).trim_suffix("}") + `,"visitors_needed":0}`
  })
}
