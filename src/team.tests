// Helpers for the tests that call the server.
import json
import server/scenarios { Reply, TestClient, anonymous, as_user }
import ./plan { Number }

pub fn sign_up(name: Str) -> TestClient {
  as_user(name).with_login(anonymous().post("/join", "name={name}&password={name}+password", :form))
}

pub const even_split = `[{"name":"current"},{"name":"redesign"}]`

// A client and an analyst, and the path of their experiment.
pub data Team { client: TestClient, analyst: TestClient, path: Text = "" }

// The client cleo and the analyst ana, before they have an experiment.
pub fn Team.signed_up() -> Team { Team { client: sign_up("cleo"), analyst: sign_up("ana") } }

pub fn Team.new(versions: Str = even_split) -> Team {
  Team.signed_up().with_new_experiment(versions)
}

pub fn Team.with_new_experiment(self, versions: Str = even_split, also: List<Text> = []) -> Team {
  created = @create(versions, also + [@analyst.name])
  expect created.status() == 201
  Team { ..self, path: "/experiments/{created.text_at("id")}" }
}

pub fn Team.create(self, versions: Str, analysts: [Text]) -> Reply {
  body = "\{\"title\":\"Checkout of {@client.name}\",\"versions\":{versions},"
  @client.post("/experiments", "{body}\"analysts\":{json.encode(copy analysts)}}")
}

pub fn Team.set_analysts(self, names: [Text]) -> Reply {
  @client.put("{@path}/analysts", json.object().put("analysts", copy names).finish())
}

// The measures and exclusions that most plans are made of.
pub const bought = `{"name":"bought","kind":"rate","purpose":"primary"}`
pub const spent = `{"name":"spent","kind":"amount","purpose":"guardrail"}`
pub const bot = `{"type":"flag","reason":"bot"}`
const staff = `{"type":"flag","reason":"staff"}`
const bulk_order = `{"type":"outside","reason":"bulk_order","measure":"spent","max":500}`

// `thresholds` has the members of that object, as in `"alpha":0.1`. What's empty is left out.
pub fn plan_of(measures: [Str], exclusions: [Str] = [], thresholds: Str = "") -> Text {
  var members = "\"measures\":[{measures.join(",")}]"
  if not exclusions.is_empty() { members += ",\"exclusions\":[{exclusions.join(",")}]" }
  if not thresholds.is_empty() { members += ",\"thresholds\":\{{thresholds}}" }
  "\{{members}}"
}

pub const usual_plan = plan_of([bought, spent], [bot, bulk_order], `"min_visitors":2`)

// It only records `spent`, and has two flags.
pub fn unguarded_plan(thresholds: Str = "") -> Text {
  plan_of([bought, spent.replace("guardrail", "recorded")], [bot, staff], thresholds)
}

pub fn Team.seal(self, plan: Str = usual_plan) -> Reply { @analyst.post("{@path}/plan", plan) }

// With the prefix "v", they're v0, v1 and so on.
pub fn visitor_ids(prefix: Str, visitors: Size) -> List<Text> {
  List.filled_by(visitors, at => "{prefix}{at}")
}

// Each row is a visitor and a version.
pub fn Team.expose(self, rows: [(Text, Text)]) -> Reply {
  exposures = rows.map(((visitor, version)) => {
    json.object().put("visitor", visitor).put("version", version).finish()
  })

  @client.post("{@path}/exposures", "\{\"exposures\":[{exposures.join(",")}]}")
}

// Each row is a visitor and the members of their `values`, as in `"bought":1`.
pub fn Team.record(self, rows: [(Text, Text)]) -> Reply {
  results = rows.map(((visitor, values)) => "\{\"visitor\":\"{visitor}\",\"values\":\{{values}}}")
  @analyst.post("{@path}/results", "\{\"results\":[{results.join(",")}]}")
}

// Records results for the usual plan, from what each visitor spent. Whoever spent anything bought.
pub fn Team.record_spending(self, rows: [(Text, Int)]) -> Reply {
  @record(rows.map(((visitor, paid)) => (visitor, "\"bought\":{Int(paid > 0)},\"spent\":{paid}")))
}

// This and `record_all` upload the same thing for every visitor, and expect it to be accepted.
pub fn Team.expose_all(self, visitors: [Text], version: Text) {
  expect @expose(visitors.map(visitor => (visitor, version))).status() == 200
}

pub fn Team.record_all(self, visitors: [Text], values: Text) {
  expect @record(visitors.map(visitor => (visitor, values))).status() == 200
}

// `reason` is JSON.
pub fn Team.flag(self, visitor: Str, reason: Str = `"bot"`) -> Reply {
  @analyst.post("{@path}/flags", "\{\"flags\":[\{\"visitor\":\"{visitor}\",\"reason\":{reason}}]}")
}

// Uploads visitors who saw `version`, of whom the first `buyers` spent 10 or 11.
pub fn Team.load(self, visitors: [Text], version: Text, buyers: Size) {
  @expose_all(visitors, version)
  spending =
    List.filled_by(visitors.size, at => (visitors[at], if at < buyers { 10 + at % 2 } else { 0 }))
  expect @record_spending(spending).status() == 200
}

pub fn Team.finish(self) -> Reply { @analyst.post("{@path}/finish", "") }
pub fn Team.reopen(self) -> Reply { @client.post("{@path}/reopen", "") }
pub fn Team.close(self) -> Reply { @client.post("{@path}/close", "") }
pub fn Team.readout(self) -> Reply { @analyst.get("{@path}/readout") }
pub fn Team.explore(self, question: Str) -> Reply { @analyst.post("{@path}/analyses", question) }
pub fn Team.visitors(self) -> Reply { @analyst.get("{@path}/visitors") }
pub fn Team.analysts_report(self) -> Reply { @analyst.get("{@path}/report") }
pub fn Team.clients_report(self) -> Reply { @client.get("{@path}/report") }

// Seals a plan, and uploads a test that the redesign wins under the usual one. c0 to c39 saw the
// control, and r0 to r39 the redesign.
pub fn Team.collect(self, plan: Str = usual_plan) {
  expect @seal(plan).status() == 201
  @load(visitor_ids("c", 40), "current", buyers: 4)
  @load(visitor_ids("r", 40), "redesign", buyers: 20)
}

// Each run is a number of visitors, and the values that they all have.
pub data Arm { version: Text, runs: List<(Size, Text)>, weight: Int = 1 }

// Takes a new experiment all the way to its readout.
pub fn Team.closed_with(self, plan: Str, arms: [Arm]) -> Team {
  versions =
    arms.map(arm => json.object().put("name", arm.version).put("weight", arm.weight).finish())
  team = @with_new_experiment("[{versions.join(",")}]")
  expect team.seal(plan).status() == 201

  var exposures = List<(Text, Text)>(), results = List<(Text, Text)>()
  for arm in arms {
    for (visitors, values) in arm.runs {
      for _ in 0..visitors {
        visitor = "v{results.size}"
        exposures.push((visitor, arm.version))
        results.push((visitor, values))
      }
    }
  }

  expect team.expose(exposures).status() == 200 and team.record(results).status() == 200
  expect team.finish().status() == 200 and team.close().status() == 200
  team
}

// The redesign gets 160 buyers in 1,000 to the control's 100, so with 160 in `minimal` it's a tie.
pub fn Team.closed_with_rivals(self, minimal_buyers: Size) -> Team {
  arms = [("current", 100), ("redesign", 160), ("minimal", minimal_buyers)].map(
    ((version, buyers)) => Arm {
      version,
      runs: [(buyers, `"bought":1,"spent":30`), (1_000 - buyers, `"bought":0,"spent":0`)],
    }
  )

  @closed_with(unguarded_plan(), arms)
}

// A field of one of the comparisons in a readout or a later analysis.
pub fn compared(reply: Reply, at: Int, field: Str) -> Text {
  reply.json_at("findings.comparisons.{at}.{field}")
}

// An interval, as JSON.
pub fn between(low: Number, high: Number) -> Text { "\{\"low\":{low},\"high\":{high}}" }

// The body of a report, less each group's means.
pub fn without_means(report: Reply) -> Text {
  var body = report.body
  for at in 0..report.int_at("groups.size") {
    body = body.replace(",\"means\":{report.json_at("groups.{at}.means")}", "")
  }

  body
}

pub fn is_refused(reply: Reply, status: Int, code: Str) -> Bool {
  reply.status() == status and reply.text_at("error") == code
}
