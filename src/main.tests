// Runs the real server on a simulated network, disk and clock. The tests here are the library's,
// which try every route. Those on one subject are in scenes/.
import json
import server/access_test { Customer }
import server/request_search
import server/scenarios { TestClient, anonymous }
import server/two_worlds
import ./model { SentTable }
import ./scenes/association { february_table, january_table, set_up_association, zones }
import ./scenes/season { area_table }
import ./scenes/steps {
  catch_body, catch_with, define, log, log_in, log_late, new_diver, publish, three_divers,
}

with scenarios

pub fn with_server(scene: fn()) {
  settings = ["OFFICER_NAME=officer", "OFFICER_PASSWORD=officer password"]
  scenarios.run(main, settings: settings, scene)
}

fn with_association(scene: fn()) {
  with_server(() => {
    officer = set_up_association()
    expect officer.post("/fields", `{"name":"notes","type":"text"}`).status() == 201
    expect officer.post("/fields", `{"name":"depth_m","type":"number"}`).status() == 201
    expect officer.post("/groupings", zones).status() == 201
    scene()
  })
}

// Sends each of the officer's routes a request that works, for the library's tests to copy.
fn define_everything(officer: TestClient, unused_name: Str) {
  choice = json.object()
    .put("name", unused_name)
    .put("type", "choice")
    .texts("choices", ["blacklip", "greenlip"])
    .put("required", false)
  expect officer.post("/fields", choice.finish()).status() == 201
  wider = `{"choices":["blacklip","greenlip","roei"],"required":false}`
  expect officer.put("/fields/{unused_name}", wider).status() == 200
  for kind in ["number", "text"] {
    field = json.object().put("name", "{unused_name}-{kind}").put("type", kind)
    expect officer.post("/fields", field.finish()).status() == 201
  }

  range = json.object().put("required", false).raw("min", "0.25").put("max", 12)
  ranged = range.put("name", "{unused_name}-hours").put("type", "number")
  expect officer.post("/fields", ranged.finish()).status() == 201
  expect officer.put("/fields/{unused_name}-hours", range.finish()).status() == 200
  grouping = json.object()
    .put("name", unused_name)
    .raw("groups", `[{"name":"East","areas":["13A","13B"]},{"name":"West","areas":["14A"]}]`)
  expect officer.post("/groupings", grouping.finish()).status() == 201
  expect officer.delete("/groupings/{unused_name}").status() == 204
  january = define(officer, january_table)
  expect officer.post("{january}/publish", "").status() == 200
  rates = define(officer, SentTable { ..january_table, effort: "depth_m" })
  expect officer.post("{rates}/publish", "").status() == 200
  _ = define(officer, SentTable { ..february_table, count_late: false })
  for wanted in [
    SentTable { ..area_table, rows: :month, columns: :area },
    SentTable { ..area_table, rows: :year, columns: :grouping("zones") },
    SentTable { ..area_table, rows: :area, columns: :year },
  ] {
    _ = define(officer, wanted)
  }
}

// The library's tests act as the officer too, and may add a required field between two set-ups.
fn make_new_fields_optional(officer: TestClient) {
  listed = officer.get("/fields")
  for at in 0..listed.int_at("fields.size") {
    name = listed.text_at("fields.{at}.name")
    if name == "species" or listed.json_at("fields.{at}.required") == "false" { continue }
    optional =
      json.object().raw("choices", listed.json_at("fields.{at}.choices")).put("required", false)
    expect officer.put("/fields/{name}", optional.finish()).status() == 200
  }
}

// Sets the same password again, for the library's tests to copy, and returns a new session.
fn renew_password(member: TestClient, name: Str) -> TestClient {
  change = "password={name}+password&new_password={name}+password"
  expect member.post("/password", change, :form).status() == 200
  log_in(name)
}

fn add_and_correct(diver: TestClient, body: Str) {
  path = "/catches/{diver.post("/catches", body).text_at("id")}"
  expect diver.put(path, body).status() == 200
}

// To the library's tests, a customer is whatever is kept apart, which here is one diver. They find
// every route by themselves.
fn set_up_diver(name: Str) -> Customer {
  officer = log_in("officer")
  make_new_fields_optional(officer)
  diver = renew_password(new_diver(officer, name), name)
  noted = json.object()
    .put("notes", "{name}'s reef")
    .put("depth_m", 9)
    .put("species", "blacklip")
    .finish()
  for late in [none, some(true), some(false)] {
    add_and_correct(diver, catch_with("2027-02-10", noted, late))
  }

  define_everything(officer, "spare-{name.bytes.sum(byte => Int(byte))}")
  _ = log_late(diver, catch_with("2027-01-10", noted, late: true))
  spare = log_in(name)
  Customer {
    people: [diver],
    staff: [officer],
    staff_only: [
      "/members/*",
      "POST /areas",
      "POST PUT /fields/*",
      "POST DELETE /groupings/*",
      "POST DELETE /tables/*",
    ],
    leavers: [(spare, spare.new_request("POST", "/logout", ""))],
  }
}

// The access test tries each kind of value as a catch's only one, which a required field rules out.
fn set_up_diver_with_lone_values(name: Str) -> Customer {
  customer = set_up_diver(name)
  optional = `{"choices":["blacklip","greenlip"],"required":false}`
  expect customer.staff[0].put("/fields/species", optional).status() == 200
  for lone in [json.object().put("depth_m", 9), json.object().put("notes", "{name}'s ledge")] {
    add_and_correct(customer.people[0], catch_with("2027-02-10", lone.finish()))
  }

  customer
}

test "each route keeps divers apart" {
  set_time_limit(5m)
  access_test.run(with_association, set_up_diver_with_lone_values, [
    :shared_reply("GET /fields"),
    :shared_reply("GET /tables"),
    :shared("/tables/:id"),
  ])
}

test "no sequence of requests breaks a rule" (seed: request_search.Seed) {
  set_time_limit(5m)
  request_search.run(with_association, seed, set_up_diver)
}

test "nobody else can tell where Ann fished, even from a published table" {
  set_time_limit(5m)
  two_worlds.run(with_association, worlds => {
    officer = renew_password(log_in("officer"), "officer")
    (ann, bo) = (new_diver(officer, "ann"), renew_password(new_diver(officer, "bo"), "bo"))
    _ = worlds.secretly(
      owner: ann,
      outsiders: [bo, officer, anonymous()],
      () => ann.post("/catches", catch_body("2027-01-10", "14A", 80)),
    )
    expect bo.delete(log(bo, "2027-02-10", "14A", 3)).status() == 204
    own = log(bo, "2027-01-10", "14A", 3)
    expect bo.put(own, catch_body("2027-01-10", "14A", 4)).status() == 200
    january = define(officer, january_table)
    expect officer.post("{january}/publish", "").status() == 200
  })
}

// Ann has 13B and 14A to herself, and takes 40 kg from each, and 40 kg of each species.
fn fish_both_spots(ann: TestClient, rich: Str, poor: Str) -> scenarios.Reply {
  _ = log(ann, "2027-01-10", "13B", 39, rich)
  _ = log(ann, "2027-01-10", "13B", 1, poor)
  _ = log(ann, "2027-01-10", "14A", 1, rich)
  ann.post("/catches", catch_body("2027-01-10", "14A", 39, poor))
}

test "nobody else can tell where Ann did well, even from totals that include her catches" {
  set_time_limit(5m)
  two_worlds.run(with_association, worlds => {
    officer = renew_password(log_in("officer"), "officer")
    divers = three_divers(officer)
    (ann, bo) = (divers[0], renew_password(divers[1], "bo"))
    _ = worlds.secretly_either(
      owner: ann,
      outsiders: [bo, officer, anonymous()],
      () => fish_both_spots(ann, "blacklip", "greenlip"),
      () => fish_both_spots(ann, "greenlip", "blacklip"),
    )
    for diver in [ann, bo, divers[2]] {
      for species in ["blacklip", "greenlip"] {
        add_and_correct(diver, catch_body("2027-01-10", "13A", 50, species))
      }
    }

    expect bo.delete(log(bo, "2027-02-10", "14A", 3)).status() == 204
    by_area = SentTable { ..january_table, rows: :area }
    published = officer.post("{define(officer, by_area)}/publish", "")
    expect published.json_at("figures.column_totals_kg") == "[190.000,190.000]"
  })
}
