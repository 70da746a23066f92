// These tests run the real server on a simulated network, disk and clock.
import server/scenarios { TestClient, anonymous, as_user, kill, start }

fn with_server(scene: fn()) {
  settings = ["OFFICER_NAME=officer", "OFFICER_PASSWORD=officer password"]
  scenarios.run(main, settings: settings, scene)
}

fn credentials(name: Str) -> Text { "name={name}&password={name}+password" }

fn join(name: Str) -> TestClient {
  as_user(name).with_login(anonymous().post("/join", credentials(name), :form))
}

fn log_in(name: Str) -> TestClient {
  as_user(name).with_login(anonymous().post("/login", credentials(name), :form))
}

test "only the officer adds an area, and it survives a crash" with scenarios {
  with_server(() => {
    officer = log_in("officer")
    expect anonymous().post("/areas", `{"name":"13A"}`).status() == 401
    expect join("ann").post("/areas", `{"name":"13A"}`).status() == 403
    expect officer.post("/areas", `{"name":"(other)"}`).status() == 400
    expect officer.post("/areas", `{"name":"13A"}`).status() == 201

    kill()
    start([])
    expect officer.post("/areas", `{"name":"13A"}`).status() == 409
  })
}
