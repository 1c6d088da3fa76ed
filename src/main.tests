// These tests run the real server on a simulated network, disk and clock.
import server/scenarios { TestClient, anonymous, as_user }

fn with_server(scenario: fn()) { scenarios.run(main, scenario) }

fn sign_up(name: Str) -> TestClient {
  as_user(name).with_login(anonymous().post("/join", "name={name}&password={name}+password", :form))
}

test "a member creates an experiment, and is its client" with scenarios {
  with_server(() => {
    body = `{"title":"Checkout","versions":[{"name":"current"},{"name":"redesign","weight":3}]}`
    expect anonymous().post("/experiments", body).status() == 401

    created = sign_up("cleo").post("/experiments", body)
    expect created.status() == 201
    expect created.text_at("client") == "cleo"
    expect created.int_at("versions.0.weight") == 1 and created.int_at("versions.1.weight") == 3
  })
}

test "an experiment needs two different versions, each with some traffic" with scenarios {
  with_server(() => {
    cleo = sign_up("cleo")
    for versions in [
      `[]`,
      `[{"name":"a"}]`,
      `[{"name":"a"},{"name":"a"}]`,
      `[{"name":"a"},{"name":"b","weight":0}]`,
    ] {
      expect cleo.post("/experiments", `{"title":"T","versions":` + versions + "}").status() == 400
    }
  })
}
