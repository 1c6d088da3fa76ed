import json
import server/scenarios { Reply, anonymous, as_user }
import ./main { with_server }
import ./team { Team, even_split, is_refused }

with scenarios

fn send(path: Str, name: Str, password: Str = "a long password") -> Reply {
  anonymous().post(path, json.object().put("name", name).put("password", password).finish())
}

test "a name is the same in any capitals, and logging out ends just one token" {
  with_server(() => {
    first = as_user("cleo").with_login(send("/join", "cleo"))
    second = as_user("cleo").with_login(send("/login", "CLEO"))
    expect second.get("/experiments").status() == 200

    expect second.post("/logout", "").status() == 204
    expect second.get("/experiments").status() == 401
    expect first.get("/experiments").status() == 200

    expect send("/login", "cleo", password: "a wrong password").status() == 401
    expect is_refused(send("/join", "Cleo"), 409, "taken")
  })
}

test "nobody signs up with an email address" {
  with_server(() => {
    for name in ["ana@agency.example", "ana@agency", "ana@"] {
      refused = send("/join", name)
      expect is_refused(refused, 400, "bad_name") and refused.text_at("field") == "name"
      expect refused.text_at("message").contains("can't be an email address")
      expect send("/login", name).status() == 401
    }
  })
}

test "a name that begins with an @, or has a dot, can be an analyst's" {
  with_server(() => {
    team = Team()
    for name in ["@ana", "ana.lee", "@ana@agency.example"] {
      expect send("/join", name).status() == 200
      expect team.create(even_split, [name]).text_at("analysts.0") == name
      expect team.set_analysts([name]).text_at("analysts.0") == name
    }
  })
}

test "a client who names an email address is told why that can't be an analyst" {
  with_server(() => {
    (team, name) = (Team(), "ana@agency.example")
    for refused in [team.create(even_split, [name]), team.set_analysts([name])] {
      expect is_refused(refused, 400, "bad_request") and refused.text_at("field") == "analysts[0]"
      expect refused.text_at("message").ends_with("an analyst's name can't be an email address")
    }
  })
}

// This tries every name of up to three of these characters.
test "any name that sign-up accepts can be named as an analyst" {
  set_time_limit(120s)
  chars = ["", "a", "İ", "@", "＠", ".", " "]
  first = each(chars)
  with_server(() => {
    team = Team()
    for second in chars {
      for third in chars {
        name = "{first}{second}{third}"
        if send("/join", name).status() != 200 { continue }
        expect team.create(even_split, [name]).status() == 201
        expect team.set_analysts([name]).text_at("analysts.0") == name
      }
    }
  })
}
