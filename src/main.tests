// These tests run the real server on a simulated network, disk and clock.
import server/scenarios { TestClient, anonymous, as_user, kill, start }

fn with_server(scene: fn()) {
  settings = ["OFFICER_NAME=officer", "OFFICER_PASSWORD=officer password"]
  scenarios.run(main, settings: settings, scene)
}

fn credentials(name: Str) -> Text { "name={name}&password={name}+password" }

fn join(name: Str) -> TestClient {
  as_user(name).with_login(anonymous().post("/join", credentials(name), :form))
}

fn log_in(name: Str) -> TestClient {
  as_user(name).with_login(anonymous().post("/login", credentials(name), :form))
}

fn admission_of(name: Str) -> Text {
  id = anonymous().post("/login", credentials(name), :form).text_at("id")
  "/members/{id}/admission"
}

fn new_diver(officer: TestClient, name: Str) -> TestClient {
  diver = join(name)
  expect officer.put(admission_of(name), "").status() == 204
  diver
}

test "someone who joins sees nothing until they're admitted, or once that's revoked"
    with scenarios {
  with_server(() => {
    (officer, ann) = (log_in("officer"), join("ann"))
    admission = admission_of("ann")
    expect ann.get("/areas").status() == 403
    expect officer.get("/members").contains(`"name":"ann","role":0`)

    expect ann.put(admission, "").status() == 403
    expect officer.put(admission, "").status() == 204
    expect ann.get("/areas").status() == 200
    expect ann.get("/members").status() == 403

    expect officer.delete(admission).status() == 204
    expect ann.get("/areas").status() == 403
    expect officer.delete(admission_of("officer")).status() == 409
    expect officer.put("/members/nobody/admission", "").status() == 404
  })
}

test "a new password ends the old one and its sessions" with scenarios {
  with_server(() => {
    (officer, elsewhere) = (log_in("officer"), log_in("officer"))
    change = `{"password":"officer password","new_password":"a better secret"}`
    expect officer.post("/password", change).status() == 200
    expect elsewhere.get("/areas").status() == 401
    expect anonymous().post("/login", credentials("officer"), :form).status() == 401
    expect anonymous().post("/login", "name=officer&password=a+better+secret", :form).status()
      == 200
  })
}

test "only the officer adds an area, and it survives a crash" with scenarios {
  with_server(() => {
    officer = log_in("officer")
    expect anonymous().post("/areas", `{"name":"13A"}`).status() == 401
    expect new_diver(officer, "ann").post("/areas", `{"name":"13A"}`).status() == 403
    expect officer.post("/areas", `{"name":"(other)"}`).status() == 400
    expect officer.post("/areas", `{"name":"13A"}`).status() == 201

    kill()
    start([])
    expect officer.get("/areas").body == `{"areas":["13A"]}`
    expect officer.post("/areas", `{"name":"13A"}`).status() == 409
  })
}

const species_field =
  `{"name":"species","type":"choice","choices":["blacklip","greenlip"],"required":true}`

test "the officer defines fields, and can add choices but not remove them" with scenarios {
  with_server(() => {
    officer = log_in("officer")
    ann = new_diver(officer, "ann")
    expect ann.post("/fields", species_field).status() == 403
    expect officer.post("/fields", species_field).status() == 201
    expect officer.post("/fields", species_field).status() == 409
    expect ann.get("/fields").json_at("fields.0") == species_field

    for bad in [
      `{"name":"boat","type":"choice"}`,
      `{"name":"boat","type":"choice","choices":["a","a"]}`,
      `{"name":"boat","type":"number","choices":["a"]}`,
      `{"name":"Boat name","type":"text"}`,
    ] {
      expect officer.post("/fields", bad).status() == 400
    }

    wider = `{"choices":["blacklip","greenlip","roei"],"required":false}`
    expect officer.put("/fields/species", wider).status() == 200
    expect officer.put("/fields/species", `{"choices":["roei"],"required":false}`).status() == 409
    expect officer.put("/fields/boat", wider).status() == 404
    expect ann.get("/fields").int_at("fields.0.choices.size") == 3
  })
}
