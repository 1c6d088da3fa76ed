// These check finishing, reopening and closing a test.
import tasks
import server/scenarios { kill, start }
import ./main { with_server }
import ./team { Team, is_refused, visitor_ids, without_means }

with scenarios

test "finishing freezes the data, until the client reopens it" {
  with_server(() => {
    team = Team()
    swapped = Team { ..team, client: team.analyst, analyst: team.client }
    expect is_refused(team.finish(), 409, "not_sealed")
    expect team.seal().status() == 201
    team.load(visitor_ids("c", 1), "current", buyers: 1)
    expect is_refused(team.reopen(), 409, "still_collecting")
    expect is_refused(swapped.finish(), 403, "not_analyst")

    expect team.finish().text_at("stage") == "cleaned"
    expect is_refused(team.expose([("v1", "current")]), 409, "frozen")
    expect is_refused(team.record_spending([("v1", 5)]), 409, "frozen")
    expect is_refused(team.flag("v1"), 409, "frozen")
    expect is_refused(swapped.reopen(), 403, "not_client")

    expect team.reopen().int_at("times_reopened") == 1
    expect team.record_spending([("v1", 5)]).status() == 200
    expect is_refused(team.seal(), 409, "already_sealed")
  })
}

test "only the client closes a test, once it's cleaned, and that unmasks it" {
  with_server(() => {
    team = Team()
    team.collect()
    expect is_refused(team.close(), 409, "still_collecting")
    expect is_refused(team.readout(), 409, "still_collecting")
    expect team.finish().status() == 200
    expect is_refused(team.readout(), 409, "not_closed")
    expect is_refused(Team { ..team, client: team.analyst }.close(), 403, "not_client")
    expect not team.visitors().contains("current")
    masked = team.clients_report()
    expect team.analysts_report().body == without_means(masked)

    closed = team.close()
    expect closed.json_at("verdict") == `{"outcome":"winner","version":"redesign"}`
    expect closed.json_at("findings.comparisons.0.gain") == "0.400000"
    expect closed.json_at("findings.visitors") == masked.json_at("visitors")
    listed = team.visitors()
    expect listed.text_at("visitors.0.visitor") == "c0"
    expect listed.text_at("visitors.0.version") == "current"
    expect listed.text_at("visitors.40.visitor") == "r0"
    expect listed.text_at("visitors.40.version") == "redesign"

    // The key leads from each masked group to the same figures under its version's name.
    for version in 0..2 {
      group = if masked.text_at("groups.0.code") == closed.text_at("key.{version}.code") {
        0
      } else {
        1
      }

      expect closed.text_at("key.{version}.version")
        == closed.text_at("findings.groups.{version}.version")
      expect masked.json_at("groups.{group}.means")
        == closed.json_at("findings.groups.{version}.means")
    }

    for refused in [
      team.record_spending([("v1", 5)]),
      team.flag("v1"),
      team.finish(),
      team.reopen(),
    ] {
      expect is_refused(refused, 409, "closed")
    }

    expect team.close().body == closed.body and team.readout().body == closed.body
  })
}

test "a close that races with a reopening is about the data that's stored" {
  with_server(() => {
    team = Team()
    team.collect()
    expect team.finish().status() == 200
    simulate(only: [], () => {
      _ = tasks.map_index(2, racer => {
        if racer == 0 { return team.close().status() }
        if team.reopen().status() == 200 { expect team.flag("c0").status() == 200 }
        team.finish().status()
      })
    })

    stored = team.analyst.get("{team.path}/report").json_at("visitors")
    expect team.close().json_at("findings.visitors") == stored
  })
}

test "the codes and the readout are the same after a restart" {
  with_server(() => {
    team = Team()
    team.collect()
    expect team.finish().status() == 200
    (masked, closed) = (team.clients_report(), team.close())
    kill()
    start([])
    expect team.analysts_report().body == masked.body
    expect team.readout().body == closed.body
  })
}

// This runs many times, with a crash, a power loss, a full disk or a failed sync at each write in
// turn.
test "whatever fails, a test is unmasked only with its readout, and has just one" {
  with_server(() => {
    team = Team()
    team.collect()
    expect team.finish().status() == 200
    replies = simulate(() => tasks.map_index(2, _ => team.close()))
    expect team.visitors().contains("redesign") == (team.readout().status() == 200)

    closed = team.close()
    expect closed.text_at("verdict.version") == "redesign"
    for reply in replies {
      if reply.end is :status(200) { expect reply.body == closed.body }
    }
  })
}
