// These play one experiment twice, with other versions behind the codes or other visitors in the
// versions, and compare every byte that's sent. So they also catch a leak through an order, a
// cursor, a count or a refusal.
import server/scenarios { Reply, TestClient }
import server/two_worlds
import ./main { with_server }
import ./team { Team, even_split, sign_up }

with scenarios

// Creates and seals an experiment. Its versions get the codes in these places of "BBBBBB",
// "CCCCCC" and "DDDDDD".
fn Team.with_codes(self, versions: Str, places: [Int]) -> Team {
  for place in places {
    for _ in 0..6 { Random.below.answer_next(place) }
  }

  team = @with_new_experiment(versions)
  expect team.seal().status() == 201
  team
}

// Shows `first` to a1, a2 and a3, and `second` to b1. Returns the experiment as the client sees it.
fn set_up_world(people: Team, versions: Str, first: Text, second: Text) -> Reply {
  team = people.with_codes(versions, if first == "current" { [0, 1] } else { [1, 0] })
  expect team.expose([("a1", first), ("b1", second), ("a2", first), ("a3", first)]).status() == 200
  expect team.expose([("both", first), ("both", second)]).status() == 200

  // `two_worlds` needs an owner who can tell, and the service keeps the key from the client too. So
  // the client notes it where the analyst can't see it.
  note = "[\{\"name\":\"BBBBBB\"},\{\"name\":\"is {first}\"}]"
  expect people.create(note, ["nina"]).status() == 201
  team.client.get(team.path)
}

// After this scene, the analyst also calls every route that the server has, including new ones.
fn clean_blind(edit worlds: two_worlds.Worlds, versions: Str, is_finished: Bool) {
  (people, _) = (Team.signed_up(), sign_up("nina"))
  shown = worlds.secretly_either(
    owner: people.client,
    outsiders: [people.analyst],
    () => set_up_world(people, versions, "current", "redesign"),
    () => set_up_world(people, versions, "redesign", "current"),
  )

  team = Team { ..people, path: "/experiments/{shown.text_at("id")}" }
  expect team.record_spending([("a1", 0), ("a2", 7), ("a3", 501), ("b1", 30), ("stray", 1)])
      .status()
    == 200
  expect team.analyst.get("{team.path}/report").int_at("visitors.counted") == 3
  expect team.flag("a1").status() == 200

  cursor = team.analyst.get("{team.path}/visitors?limit=2").text_at("next")
  worlds.also_get(["{team.path}/visitors?limit=2&from={cursor}"])
  if is_finished { expect team.finish().status() == 200 }
  expect team.explore(`{"title":"A peek","measures":["spent"]}`).status() == 409
}

test "in an even split, no route tells an analyst which version is behind a code" {
  set_time_limit(5m)
  is_finished = each(false, true)
  two_worlds.run(with_server, worlds => clean_blind(edit worlds, even_split, is_finished))
}

test "in an uneven split, no route tells an analyst who saw which version" {
  set_time_limit(5m)
  versions = `[{"name":"current","weight":2},{"name":"redesign"}]`
  two_worlds.run(with_server, worlds => clean_blind(edit worlds, versions, false))
}

// The codes stay where they are here. A visitor moves to the other one, and changes both totals.
test "while collecting, no route tells an analyst which code a visitor is under" {
  set_time_limit(5m)
  is_reopened = each(false, true)

  // Finishing is meant to show the codes.
  two_worlds.run(with_server, except: ["POST /experiments/:id/finish"], worlds => {
    team = Team()
    expect team.seal().status() == 201
    _ = worlds.secretly_either(
      owner: team.client,
      outsiders: [team.analyst],
      () => team.expose([("a", "current"), ("b", "redesign"), ("moved", "current")]),
      () => team.expose([("a", "current"), ("b", "redesign"), ("moved", "redesign")]),
    )

    expect team.record_spending([("a", 0), ("b", 7), ("moved", 30)]).status() == 200
    expect team.flag("a").status() == 200
    if is_reopened {
      expect team.finish().status() == 200 and team.reopen().status() == 200
    }

    as_client = Team { ..team, client: team.analyst }
    expect as_client.reopen().status() == 403 and as_client.close().status() == 403
    expect team.explore(`{"title":"A peek","measures":["spent"]}`).status() == 409
  })
}

// Two counted visitors trade codes here, and so do two who are excluded. So each code keeps its
// counts, and gets other results and flags.
test "until closing, no route tells an analyst more of a code than its two counts" {
  set_time_limit(5m)
  two_worlds.run(with_server, worlds => {
    team = Team()
    expect team.seal().status() == 201 and team.expose([("c", "current")]).status() == 200
    _ = worlds.secretly_either(
      owner: team.client,
      outsiders: [team.analyst],
      () => team.expose([
        ("a", "current"),
        ("bot", "current"),
        ("b", "redesign"),
        ("bulk", "redesign"),
      ]),
      () => team.expose([
        ("a", "redesign"),
        ("bot", "redesign"),
        ("b", "current"),
        ("bulk", "current"),
      ]),
    )

    expect team.record_spending([("a", 0), ("b", 7), ("c", 30), ("bot", 5), ("bulk", 501)]).status()
      == 200
    expect team.flag("bot").status() == 200 and team.finish().status() == 200
  })
}

type Who = u8 where it < 5
type Shown = u8 where it < 3
type Spent = nothing | some_money | too_much

type Step =
  | saw(Who, Shown)
  | saw_two(Who, Shown, Who, Shown)
  | spent(Who, Spent)
  | flagged(Who, is_bot: Bool)
  | finished
  | reopened

// Each other way to give three versions their codes.
type Order = u8 where it < 5

fn places_in(order: Order) -> [Int; 3] {
  [[0, 2, 1], [1, 0, 2], [1, 2, 0], [2, 0, 1], [2, 1, 0]][order]
}

type Steps = List<Step> where it.size <= 14

// `behind` has the version behind each of the three codes.
fn Team.play(self, step: Step, behind: [Text]) -> Reply {
  match step {
    :saw(who, shown) => @expose([("v{who}", behind[shown])])
    :saw_two(who, shown, other, also) =>
      @expose([("v{who}", behind[shown]), ("v{other}", behind[also])])
    :spent(who, spent) => @record_spending([("v{who}", [0, 10 + Int(who), 501][Int(spent)])])
    :flagged(who, is_bot) => @flag("v{who}", if is_bot { `"bot"` } else { "null" })
    :finished => @finish()
    :reopened => @reopen()
  }
}

// Most visitors start out counted, so that the steps have something to move.
const first_steps: List<Step> = [
  :saw_two(0, 0, 1, 1),
  :saw_two(2, 2, 3, 0),
  :spent(0, :some_money),
  :spent(1, :some_money),
  :spent(2, :nothing),
]

// With these two, the one result that `first_steps` leave out doesn't stop a finish, though a
// second one does.
fn Team.add_bystanders(self, behind: [Text]) {
  expect @expose([("w0", behind[1]), ("w1", behind[2])]).status() == 200
  expect @record_spending([("w0", 0), ("w1", 9)]).status() == 200
}

// The reply to a step, and all that these members can read after it, less the experiment's id.
fn Team.transcript(self, reply: Reply, readers: [TestClient]) -> List<Text> {
  var replies: List<Reply> = [reply]
  for member in readers {
    for page in ["", "/visitors", "/report", "/readout", "/analyses"] {
      replies.push(member.get("{@path}{page}"))
    }
  }

  id = @path.trim_prefix("/experiments/")
  replies.map(it => "{it.status()} {it.body.replace(id, "")}")
}

fn expect_blind(steps: [Step], order: Order) {
  with_server(() => {
    (people, names) = (Team.signed_up(), ["x", "y", "z"].map(name => "{name}"))
    versions = `[{"name":"x"},{"name":"y"},{"name":"z"}]`
    (plain, moved) =
      (people.with_codes(versions, [0, 1, 2]), people.with_codes(versions, places_in(order)))
    var behind = copy names
    for version, place in places_in(order) { behind[place] = names[version] }

    plain.add_bystanders(names)
    moved.add_bystanders(behind)
    both = [people.client, people.analyst]
    for step in first_steps + steps {
      expect plain.transcript(plain.play(step, names), both)
        == moved.transcript(moved.play(step, behind), both)
    }

    // The keys did differ.
    for team in [plain, moved] {
      _ = team.record_spending(List.filled_by(5, who => ("v{who}", 0)))
      _ = team.finish()
    }

    expect plain.close().json_at("key") != moved.close().json_at("key")
  })
}

test "whatever is uploaded, neither role is told anything that depends on the key" (
  steps: Steps,
  order: Order,
) {
  set_time_limit(120s)
  expect_blind(steps, order)
}

// Generated steps seldom reach every kind of visitor, so this sends each write to each kind.
test "no receipt or refusal depends on the version that its visitor saw" {
  set_time_limit(120s)
  who: Who = each(0, 1, 2, 3, 4)
  writes: List<Step> = [
    :flagged(who, true),
    :spent(who, :nothing),
    :flagged(who, false),
    :spent(who, :too_much),
    :flagged(who, true),
    :saw(who, 0),
    :saw(who, 1),
  ]

  expect_blind(writes + writes + [Step.finished] + writes, each(3, 4))
}

// The same step, where each visitor is shown the version that's their own `shifts` further on.
fn Step.shifted(self, shifts: [Shown; 5]) -> Step {
  match self {
    :saw(who, shown) => :saw(who, (shown + shifts[who]) % 3)
    :saw_two(who, shown, other, also) =>
      :saw_two(who, (shown + shifts[who]) % 3, other, (also + shifts[other]) % 3)
    else => self
  }
}

test "while an analyst can change the data, nothing they're told depends on who saw what" (
  steps: Steps,
  shifts: [Shown; 5],
  is_uneven: Bool,
) {
  set_time_limit(120s)
  with_server(() => {
    names: List<Text> = ["x", "y", "z"]
    versions = `[{"name":"x"},{"name":"y"},{"name":"z","weight":` + "{1 + Int(is_uneven)}}]"
    people = Team.signed_up()
    (plain, moved) =
      (people.with_codes(versions, [0, 1, 2]), people.with_codes(versions, [0, 1, 2]))

    for team in [plain, moved] { team.add_bystanders(names) }
    for step in first_steps + steps {
      (reply, other_reply) = (plain.play(step, names), moved.play(step.shifted(shifts), names))
      is_frozen = people.client.get(plain.path).text_at("stage") == "cleaned"
      readers: List<TestClient> = if is_frozen { [] } else { [people.analyst] }
      expect plain.transcript(reply, readers) == moved.transcript(other_reply, readers)
    }
  })
}

test "in an uneven split, the traffic check doesn't tell an analyst what a visitor saw" {
  with_server(() => {
    people = Team.signed_up()
    reports = ["current", "redesign"].map(version => {
      team = people.with_new_experiment(`[{"name":"current","weight":19},{"name":"redesign"}]`)
      expect team.seal().status() == 201 and team.expose([("v1", "{version}")]).status() == 200

      // The client knows what v1 saw, and still gets the early warning.
      passed = team.client.get("{team.path}/report").json_at("checks.assigned_split.passed")
      expect passed == "{version == "current"}"
      team.analyst.get("{team.path}/report")
    })

    expect reports[0].status() == 200 and reports[0].body == reports[1].body
  })
}
