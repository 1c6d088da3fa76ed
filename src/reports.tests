// These check that the list of visitors and the report show what was uploaded.
import json
import tasks
import server/scenarios
import ./main { with_server }
import ./team { Team, even_split, is_refused, visitor_ids, without_means }

with scenarios

test "the report accounts for every visitor, whatever order the uploads land in" {
  with_server(() => {
    team = Team()
    expect team.seal().status() == 201
    statuses = simulate(only: [], () => tasks.map_index(4, upload => match upload {
      0 => team.expose([("ok", "current"), ("both", "current"), ("silent", "current")]).status()
      1 => team.expose([("ok", "current"), ("both", "redesign"), ("big", "redesign")]).status()
      else => team.record_spending([("ok", 5), ("both", 5), ("big", 501), ("stray", 5)]).status()
    }))

    expect statuses == [200, 200, 200, 200]
    report = team.analyst.get("{team.path}/report")
    expect report.int_at("visitors.total") == 5 and report.int_at("visitors.counted") == 1
    expect report.int_at("visitors.corrected") == 0
    for at, (reason, visitors) in [
      ("no_exposure", 1),
      ("saw_several_versions", 1),
      ("no_result", 1),
      ("bot", 0),
      ("bulk_order", 1),
    ] {
      expect report.text_at("visitors.excluded.{at}.reason") == reason
      expect report.int_at("visitors.excluded.{at}.visitors") == visitors
    }
  })
}

type Who = u8 where it < 6
type Upload = saw(Who, is_redesign: Bool) | spent(Who, is_bulk: Bool) | flagged(Who, is_bot: Bool)
type Uploads = List<Upload> where it.size <= 24
type PageSize = u8 where 1 <= it <= 4

// Where a visitor belongs, straight from what was sent. It's none if nothing was.
fn place_of(visitor: Int, uploads: [Upload]) -> Text? {
  var seen = Set<Bool>(), is_last_bulk: Bool? = none, is_flagged = false
  for upload in uploads {
    is_known = not seen.is_empty() or is_last_bulk is not none
    match upload {
      :saw(who, is_redesign) if who == visitor => seen.add(is_redesign)
      :spent(who, is_bulk) if who == visitor => is_last_bulk = is_bulk
      :flagged(who, is_bot) if who == visitor and is_known => is_flagged = is_bot
      else => {}
    }
  }

  if seen.is_empty() { return is_last_bulk.map(_ => "no_exposure") }
  if seen.size > 1 { return "saw_several_versions" }
  is_bulk = is_last_bulk else return "no_result"
  if is_flagged { "bot" } else if is_bulk { "bulk_order" } else { "counted" }
}

// Each visitor with their reason, from every page of the list.
fn listed_places(team: Team, limit: PageSize) -> List<(Text, Text)> {
  var places = List<(Text, Text)>(), from = ""
  loop {
    page = json.parse(team.analyst.get("{team.path}/visitors?limit={limit}&from={from}").body)
    for line in page.at("visitors").items() {
      expect line.at("counted").bool() == (line.at("reason").opt_text() is none)
      places.push((line.at("visitor").text(), line.at("reason").opt_text() else "counted"))
    }

    from = page.at("next").opt_text() else return places
  }
}

test "the pages of the list, the report and the readout agree with what was uploaded" (
  uploads: Uploads,
  limit: PageSize,
) {
  set_time_limit(120s)
  with_server(() => {
    // The same people have another experiment, with a visitor of the same id.
    other = Team()
    team = other.with_new_experiment()
    expect other.seal().status() == 201 and team.seal().status() == 201
    expect other.expose([("v0", "current"), ("v0", "redesign")]).status() == 200
    for upload in uploads {
      _ = match upload {
        :saw(who, is_redesign) =>
          team.expose([("v{who}", if is_redesign { "redesign" } else { "current" })])
        :spent(who, is_bulk) => team.record_spending([("v{who}", if is_bulk { 501 } else { 500 })])
        :flagged(who, is_bot) => team.flag("v{who}", if is_bot { `"bot"` } else { "null" })
      }
    }

    places =
      [0, 1, 2, 3, 4, 5].filter_map(who => place_of(who, uploads).map(place => ("v{who}", place)))
    expect listed_places(team, limit) == places

    report = team.analyst.get("{team.path}/report")
    expect report.int_at("visitors.total") == places.size
    expect report.int_at("visitors.counted") == places.count(((_, place)) => place == "counted")
    for at in 0..5 {
      reason = report.text_at("visitors.excluded.{at}.reason")
      expect report.int_at("visitors.excluded.{at}.visitors")
        == places.count(((_, place)) => place == reason)
    }

    // If too many have no result, it takes just enough more of them to finish.
    saw_one =
      places.count(((_, place)) => place != "no_exposure" and place != "saw_several_versions")
    var missing = places.filter(((_, place)) => place == "no_result")
    while missing.size > saw_one / 5 {
      expect is_refused(team.finish(), 409, "missing_results")
      (visitor, _) = missing.pop() else panic("some are missing")
      expect team.record_spending([(visitor, 0)]).status() == 200
    }

    final = team.analysts_report()
    expect team.finish().status() == 200
    expect team.close().json_at("findings.visitors") == final.json_at("visitors")
  })
}

test "the report checks the split before and after exclusions, and the crossovers" {
  with_server(() => {
    team = Team()
    expect team.seal().status() == 201
    team.load(visitor_ids("c", 50), "current", buyers: 5)
    team.expose_all(visitor_ids("r", 50), "redesign")
    team.expose_all(["r0", "r1"], "current")

    // All of the redesign's visitors are excluded, as bulk orders.
    team.record_all(visitor_ids("r", 50), `"bought":1,"spent":501`)
    expect team.finish().status() == 200
    report = team.analyst.get("{team.path}/report")
    expect report.json_at("checks.assigned_split.passed") == "true"
    expect report.json_at("checks.counted_split.passed") == "false"
    expect report.json_at("checks.crossover") == `{"saw_several":2,"exposed":100,"passed":false}`
    expect report.json_at("checks.enough_visitors") == "false"
  })
}

test "the versions appear only under codes, and in an uneven split not at all" {
  with_server(() => {
    is_even = each(true, false)
    team =
      Team(if is_even { even_split } else { `[{"name":"current","weight":4},{"name":"redesign"}]` })
    expect team.seal().status() == 201
    team.load(visitor_ids("c", 8), "current", buyers: 2)
    team.load(visitor_ids("r", 2), "redesign", buyers: 2)
    for member in [team.analyst, team.client] {
      for page in ["report", "visitors"] {
        reply = member.get("{team.path}/{page}")
        expect reply.status() == 200
        expect not reply.contains("current") and not reply.contains("redesign")
      }
    }

    for_client = team.client.get("{team.path}/report")
    expect team.finish().status() == 200
    report = team.analyst.get("{team.path}/report")
    expect not report.contains("current") and not report.contains("redesign")
    expect report.contains("groups") == is_even and report.contains("counted_split") == is_even
    expect report.contains("p_value") == is_even
    expect report.contains("assigned_split") == is_even

    expect for_client.json_at("checks.assigned_split.passed") == "true"
    expect for_client.contains("p_value") == is_even
    if is_even {
      expect without_means(for_client) == report.body
      expect report.text_at("groups.0.code") < report.text_at("groups.1.code")
      expect for_client.contains(
        `"assigned":8,"counted":8,"means":{"bought":0.250000,"spent":2.625000}`
      )
    }
  })
}
