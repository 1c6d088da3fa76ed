// These play one experiment twice, with other versions behind the codes, and compare every byte
// that's sent. So they also catch a leak through an order, a cursor, a count or a refusal.
import server/scenarios { Reply }
import server/two_worlds
import ./main { with_server }
import ./team { Team, even_split, sign_up }

with scenarios

// Creates and seals an experiment. Its versions get the codes in these places of "BBBBBB",
// "CCCCCC" and "DDDDDD".
fn Team.with_codes(self, versions: Str, places: [Int]) -> Team {
  for place in places {
    for _ in 0..6 { Random.below.answer_next(place) }
  }

  team = @with_new_experiment(versions)
  expect team.seal().status() == 201
  team
}

// Shows `first` to a1, a2 and a3, and `second` to b1. Returns the experiment as the client sees it.
fn show(people: Team, versions: Str, first: Text, second: Text) -> Reply {
  team = people.with_codes(versions, if first == "current" { [0, 1] } else { [1, 0] })
  expect team.expose([("a1", first), ("b1", second), ("a2", first), ("a3", first)]).status() == 200
  expect team.expose([("both", first), ("both", second)]).status() == 200

  // `two_worlds` needs an owner who can tell, and the service keeps the key from the client too. So
  // the client notes it where the analyst can't see it.
  note = "[\{\"name\":\"BBBBBB\"},\{\"name\":\"is {first}\"}]"
  expect people.create(note, ["nina"]).status() == 201
  team.client.get(team.path)
}

// After this scene, the analyst also calls every route that the server has, including new ones.
fn clean_blind(edit worlds: two_worlds.Worlds, versions: Str, is_finished: Bool) {
  (people, _) = (Team { client: sign_up("cleo"), analyst: sign_up("ana") }, sign_up("nina"))
  shown = worlds.secretly_either(
    owner: people.client,
    outsiders: [people.analyst],
    () => show(people, versions, "current", "redesign"),
    () => show(people, versions, "redesign", "current"),
  )

  team = Team { ..people, path: "/experiments/{shown.text_at("id")}" }
  expect team.report([("a1", 0), ("a2", 7), ("a3", 501), ("b1", 30), ("stray", 1)]).status() == 200
  expect team.analyst.get("{team.path}/report").int_at("visitors.counted") == 3
  expect team.flag("a1").status() == 200

  cursor = team.analyst.get("{team.path}/visitors?limit=2").text_at("next")
  worlds.also_get(["{team.path}/visitors?limit=2&from={cursor}"])
  if is_finished { expect team.finish().status() == 200 }
  expect team.explore(`{"title":"A peek","measures":["spent"]}`).status() == 409
}

test "in an even split, no route tells an analyst which version is behind a code" {
  set_time_limit(5m)
  is_finished = each(false, true)
  two_worlds.run(with_server, worlds => clean_blind(edit worlds, even_split, is_finished))
}

test "in an uneven split, no route tells an analyst who saw which version" {
  set_time_limit(5m)
  versions = `[{"name":"current","weight":2},{"name":"redesign"}]`
  two_worlds.run(with_server, worlds => clean_blind(edit worlds, versions, false))
}
