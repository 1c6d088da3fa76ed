// These check the report's `visitors_needed`, and who is told it.
import json
import server/scenarios { Reply }
import ./main { with_server }
import ./team { Team, bot, bought, is_refused, plan_of, visitor_ids }

with scenarios

const names: List<Text> = ["current", "redesign", "third"]

fn Team.with_weights(self, weights: [Int]) -> Team {
  versions = List.filled_by(weights.size, at => {
    json.object().put("name", names[at]).put("weight", weights[at]).finish()
  })

  @with_new_experiment("[{versions.join(",")}]")
}

// A new experiment that's collecting, with these numbers of counted visitors.
fn Team.collecting(self, weights: [Int], counted: [Size], thresholds: Str = "") -> Team {
  team = @with_weights(weights)
  expect team.seal(plan_of([bought], [bot], thresholds)).status() == 201
  for at, visitors in counted {
    ids = visitor_ids(names[at], visitors)
    team.expose_all(ids, names[at])
    team.record_all(ids, `"bought":0`)
  }

  team
}

fn Team.needed(self) -> Int { @clients_report().int_at("visitors_needed") }

fn needed_in(report: Reply) -> Int? {
  expect report.status() == 200
  if report.contains("visitors_needed") { report.int_at("visitors_needed") } else { none }
}

test "once the plan is sealed, the report says how many more visitors the test needs" {
  with_server(() => {
    team = Team()
    expect is_refused(team.clients_report(), 409, "not_sealed")
    expect team.collecting([1, 1], []).needed() == 200
    expect team.collecting([1, 1], [60, 90]).needed() == 80
    expect team.collecting([1, 1], [100, 99]).needed() == 2
    expect team.collecting([1, 1], [100, 130]).needed() == 0
  })
}

test "the visitors that are needed are shared out by the weights" {
  with_server(() => {
    team = Team()
    expect team.collecting([9, 1], [450, 50]).needed() == 500
    expect team.collecting([9, 1], [900, 99]).needed() == 10
    expect team.collecting([9, 1], [50, 100]).needed() == 56
    expect team.collecting([9, 1], [900, 100]).needed() == 0

    expect team.collecting([3, 2, 2], [10, 9, 7], `"min_visitors":10`).needed() == 11
    expect team.collecting([3, 2, 2], [1, 9, 7], `"min_visitors":10`).needed() == 21
  })
}

test "only counted visitors are taken off what's needed" {
  with_server(() => {
    team = Team().collecting([1, 1], [])
    (current, redesign) = (visitor_ids("current", 100), visitor_ids("redesign", 100))
    team.expose_all(current, "current")
    team.expose_all(redesign, "redesign")
    expect team.needed() == 200
    team.record_all(current + redesign, `"bought":0`)
    expect team.needed() == 0

    for visitor in redesign[..3] { expect team.flag(visitor).status() == 200 }
    expect team.needed() == 6
    expect team.flag(redesign[0], "null").status() == 200
    expect team.needed() == 4

    team.expose_all(current[..1], "redesign")
    expect team.needed() == 4
    team.expose_all(current[1..3], "redesign")
    expect team.needed() == 6
  })
}

test "a test can be finished and closed while it's short, and the number stays in the report" {
  with_server(() => {
    (current, needed, verdict) = each((99, 2, "too_few_visitors"), (100, 0, "inconclusive"))
    team = Team().collecting([1, 1], [current, 100])
    expect team.finish().status() == 200
    expect team.needed() == needed and needed_in(team.analysts_report()) == needed

    expect team.close().text_at("verdict.outcome") == verdict
    expect team.needed() == needed and needed_in(team.analysts_report()) == needed
    expect needed_in(team.readout()) is none
  })
}

test "the number says nothing of the other checks" {
  with_server(() => {
    (current, needed) = each((100, 0), (99, 2))
    team = Team().collecting([1, 1], [current, 300])
    expect team.clients_report().json_at("checks.assigned_split.passed") == "false"
    expect team.needed() == needed
    expect team.finish().status() == 200
    expect team.close().text_at("verdict.outcome") == "failed_traffic_check"
  })
}

test "the report shows at most a billion" {
  with_server(() => {
    (team, vast) = (Team(), `"min_visitors":9000000000000000000`)
    expect team.collecting([999_999, 1], []).needed() == 100_000_000
    expect team.collecting([999_999, 1], [], vast).needed() == 1_000_000_000
  })
}

// Flagging one of the redesign's visitors raises the number, and flagging one of the control's
// doesn't. An analyst who saw that would know what the visitor saw.
test "an analyst isn't told the number while it would show what a flagged visitor saw" {
  with_server(() => {
    is_even = each(true, false)
    weights = if is_even { [1, 1] } else { [9, 1] }
    people = Team()
    (quiet, telling) = (people.collecting(weights, [90, 60]), people.collecting(weights, [90, 60]))
    expect quiet.flag("current0").status() == 200 and telling.flag("redesign0").status() == 200
    expect (quiet.needed(), telling.needed()) == if is_even { (80, 82) } else { (400, 410) }

    for _ in 0..2 {
      expect needed_in(telling.analysts_report()) is none
      expect telling.analysts_report().body == quiet.analysts_report().body

      expect quiet.finish().status() == 200 and telling.finish().status() == 200
      if is_even {
        expect needed_in(telling.analysts_report()) == 82
      } else {
        expect needed_in(telling.analysts_report()) is none
        expect telling.analysts_report().body == quiet.analysts_report().body
      }

      expect quiet.reopen().status() == 200 and telling.reopen().status() == 200
    }

    expect telling.finish().status() == 200 and telling.close().status() == 200
    expect needed_in(telling.analysts_report()) == telling.needed()
  })
}
