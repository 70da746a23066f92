// These tests run the real server on a simulated network, disk and clock.
import json { Json }
import random
import server/access_test { Customer }
import server/request_search
import server/scenarios { TestClient, anonymous }
import server/two_worlds
import ./comparer { Caught, Seen }
import ./model { Kept, Kg, SentCatch, SentTable }
import ./suppression
import ./tally { Entry, Limits }
import ./scenes/association { february_table, january_table, set_up_association, zones }
import ./scenes/season { area_table }
import ./scenes/steps {
  admission_of, catch_body, catch_with, define, is_period_closed, log, log_in, log_late, new_diver,
  publish, restart_for, served_millionths, three_divers,
}

pub fn with_server(scene: fn()) {
  settings = ["OFFICER_NAME=officer", "OFFICER_PASSWORD=officer password"]
  scenarios.run(main, settings: settings, scene)
}

// Logs random catches, corrects some and deletes others, and returns what's left.
fn fill_logs(edit rng: random.Rng, divers: [TestClient], count: Int) -> List<Kept> {
  var logs = List<Kept>()
  for _ in 0..count {
    diver = rng.below(divers.size)
    var sent = model.draw_catch(edit rng)
    path = "/catches/{divers[diver].post("/catches", json.encode(sent)).text_at("id")}"
    if rng.below(10) == 0 {
      sent = model.draw_catch(edit rng)
      expect divers[diver].put(path, json.encode(sent)).status() == 200
    }

    if rng.below(10) == 0 {
      expect divers[diver].delete(path).status() == 204
    } else {
      logs.push(Kept { diver, sent })
    }
  }

  logs
}

// Sends a few catches as late, whether or not their days are closed. No table so far counts them.
// The first of the divers is the officer.
fn add_late_catches(
  edit rng: random.Rng,
  divers: [TestClient],
  published: [SentTable],
  edit logs: List<Kept>,
  edit tables: List<Seen>,
) {
  for _ in 0..rng.below(8) {
    (diver, sent) = (rng.below(divers.size), model.draw_catch(edit rng))
    reply = divers[diver].post("/catches", json.encode(SentCatch { ..sent, late: true }))
    is_late = published.any(wanted => wanted.from <= sent.date <= wanted.to)
    if is_late and diver == 0 {
      expect is_period_closed(reply)
      continue
    }

    expect reply.status() == 201 and reply.body.contains(`"late":true`) == is_late
    logs.push(Kept { diver, sent, is_late })
    for edit seen in tables { seen.cells.push(none) }
  }
}

data ServedRow { name: Text, kg: List<Kg?>, total_kg: Kg? }

data Served is Json {
  columns: List<Text>,
  rows: List<ServedRow>,
  column_totals_kg: List<Kg?>,
  total_kg: Kg?,
}

// In grams, with the totals first.
fn Served.weights(self) -> List<List<Int?>> {
  lines = [[@total_kg] + @column_totals_kg] + @rows.map(row => [row.total_kg] + row.kg)
  lines.map(line => line.map(kg => kg?.units))
}

// Defines the model's areas and fields, and a drawn grouping. Returns the officer, and the groups.
fn set_up_model(edit rng: random.Rng) -> (TestClient, List<model.SentGroup>) {
  officer = log_in("officer")
  for area in model.area_names.reversed() {
    expect officer.post("/areas", json.object().put("name", area).finish()).status() == 201
  }

  for (name, choices) in model.choice_fields {
    field = json.object().put("name", name).put("type", "choice").put("choices", choices)
    expect officer.post("/fields", field.finish()).status() == 201
  }

  for name in model.number_fields {
    field = json.object().put("name", name).put("type", "number")
    expect officer.post("/fields", field.finish()).status() == 201
  }

  groups = model.draw_groups(edit rng)
  grouping = json.object().put("name", "zones").put("groups", groups)
  expect officer.post("/groupings", grouping.finish()).status() == 201
  (officer, groups)
}

fn caught_from(kept: Kept) -> Caught {
  var caught = Caught { diver: kept.diver, grams: kept.sent.kg.units }
  for field in model.number_fields { caught.efforts[field] = kept.sent.number_in(field) }
  caught
}

// Each weight that's shown has the model's effort and rate beside it, and no other has either.
fn check_rates(reply: scenarios.Reply, weights: [List<Int?>], entries: [Entry]) {
  (efforts, rates) = (served_millionths(reply, "effort"), served_millionths(reply, "rate"))
  for row, line in weights {
    expect efforts[row].size == line.size and rates[row].size == line.size
    for column, weight in line {
      wanted = weight.map(_ => model.effort_and_rate(entries, row, column))
      expect efforts[row][column] == wanted.map(it => it.0)
        and rates[row][column] == wanted.map(it => it.1)
    }
  }
}

// Hiding has its own proofs and tests, so this checks all that comes before it and after it.
fn check_against_model(seed: u32, efforts: [Text?], has_late: Bool = false) {
  with_server(() => {
    var rng = random.new(seed)
    (officer, groups) = set_up_model(edit rng)

    // The officer's catches count, and so do those of a diver who has been revoked.
    divers = [officer, new_diver(officer, "di")] + three_divers(officer)
    count = 60 + rng.below(140)
    var logs = fill_logs(edit rng, divers, count), tables = List<Seen>()
    expect officer.delete(admission_of("cy")).status() == 204

    drawn = model.draw_tables(edit rng, efforts)
    for number, wanted in drawn {
      path = define(officer, wanted)
      if has_late {
        add_late_catches(edit rng, divers[..4], drawn[..number], edit logs, edit tables)
      }

      catches = logs.map(kept => caught_from(kept))
      expect officer.post("{path}/publish", "").status() == 200
      reply = divers[1].get(path)
      served = json.decode<Served>(reply.json_at("figures"))
      model.Sorted { rows, columns, entries } = model.sort_logs(logs, groups, wanted)
      limits = Limits { min_divers: wanted.min_divers, max_share_percent: wanted.max_share_percent }
      expect served.rows.map(row => row.name) == rows and served.columns == columns
      weights = suppression.safe_weights(entries, rows.size, columns.size, limits)
      cells = logs.map(kept => model.cell_of(kept, groups, wanted, rows, columns))
      alone = Seen { limits, weights, cells, effort: wanted.effort }

      // This passes every earlier table, even those that the server leaves out as unrelated.
      withheld = comparer.cells_of(alone).filter(cell => weights[cell.row][cell.column] is none)
        + comparer.ask_overlap(catches, tables + [alone])
      expect served.weights()
        == suppression.safe_weights(entries, rows.size, columns.size, limits, withheld)
      if wanted.effort is not none { check_rates(reply, served.weights(), entries) }
      tables.push(Seen { ..alone, weights: served.weights() })
    }
  })
}

test "tables on every pair of axes agree with a plain model of the logs" (seed: u32)
    with scenarios {
  set_time_limit(5m)
  check_against_model(seed, [none])
}

test "rate tables among them agree with the model too" (seed: u32) with scenarios {
  set_time_limit(5m)
  check_against_model(seed, [none, "hours", "hours", "dives"])
}

test "so do tables with late catches between them" (seed: u32) with scenarios {
  set_time_limit(5m)
  check_against_model(seed, [none, none, "hours", "dives"], has_late: true)
}

// Gives later tables other headings, in another order, than earlier ones have.
fn change_headings(edit rng: random.Rng, officer: TestClient, new_name: Str) {
  expect officer.post("/areas", json.object().put("name", new_name).finish()).status() == 201
  for (name, choices) in model.choice_fields {
    var shuffled = copy choices
    rng.shuffle(edit shuffled)
    field = json.object().put("choices", shuffled).put("required", false)
    expect officer.put("/fields/{name}", field.finish()).status() == 200
  }
}

fn check_against_rivals(seed: u32, efforts: [Text?], has_late: Bool = false) {
  with_server(() => {
    var rng = random.new(seed), tables = List<Seen>()
    (officer, groups) = set_up_model(edit rng)
    divers = [officer, new_diver(officer, "di")] + three_divers(officer)
    count = 30 + rng.below(70)
    var logs = fill_logs(edit rng, divers, count)
    var drawn = model.draw_tables(edit rng, efforts)
    rng.shuffle(edit drawn)
    for number, wanted in drawn[..6] {
      path = define(officer, wanted)
      if has_late {
        add_late_catches(edit rng, divers, drawn[..number], edit logs, edit tables)
      }

      served = json.decode<Served>(officer.post("{path}/publish", "").json_at("figures"))
      rows = served.rows.map(row => row.name)
      tables.push(Seen {
        limits: Limits {
          min_divers: wanted.min_divers,
          max_share_percent: wanted.max_share_percent,
        },
        weights: served.weights(),
        cells: logs.map(kept => model.cell_of(kept, groups, wanted, rows, served.columns)),
        effort: wanted.effort,
      })

      expect comparer.new_leak(logs.map(kept => caught_from(kept)), tables) == none
      if rng.below(3) == 0 { expect officer.delete(path).status() == 204 }
      if rng.below(3) == 0 { change_headings(edit rng, officer, "0{number}") }
      if rng.below(6) == 0 { restart_for("officer") }
    }
  })
}

test "no drawn table gives anything away together with those before it" (seed: u32) with scenarios {
  set_time_limit(5m)
  check_against_rivals(seed, [none])
}

test "no drawn rate table gives away a weight or an effort, among others of any kind" (seed: u32)
    with scenarios {
  set_time_limit(5m)
  check_against_rivals(seed, [none, "hours", "hours", "dives"])
}

test "no drawn table gives anything away, with late catches between them" (seed: u32)
    with scenarios {
  set_time_limit(5m)
  check_against_rivals(seed, [none, none, "hours", "hours", "dives"], has_late: true)
}

fn with_association(scene: fn()) {
  with_server(() => {
    officer = set_up_association()
    expect officer.post("/fields", `{"name":"notes","type":"text"}`).status() == 201
    expect officer.post("/fields", `{"name":"depth_m","type":"number"}`).status() == 201
    expect officer.post("/groupings", zones).status() == 201
    scene()
  })
}

// Sends each of the officer's routes a request that works, for the library's tests to copy.
fn define_everything(officer: TestClient, unused_name: Str) {
  choice = json.object()
    .put("name", unused_name)
    .put("type", "choice")
    .texts("choices", ["blacklip", "greenlip"])
    .put("required", false)
  expect officer.post("/fields", choice.finish()).status() == 201
  wider = `{"choices":["blacklip","greenlip","roei"],"required":false}`
  expect officer.put("/fields/{unused_name}", wider).status() == 200
  for kind in ["number", "text"] {
    field = json.object().put("name", "{unused_name}-{kind}").put("type", kind)
    expect officer.post("/fields", field.finish()).status() == 201
  }

  range = json.object().put("required", false).raw("min", "0.25").put("max", 12)
  ranged = range.put("name", "{unused_name}-hours").put("type", "number")
  expect officer.post("/fields", ranged.finish()).status() == 201
  expect officer.put("/fields/{unused_name}-hours", range.finish()).status() == 200
  grouping = json.object()
    .put("name", unused_name)
    .raw("groups", `[{"name":"East","areas":["13A","13B"]},{"name":"West","areas":["14A"]}]`)
  expect officer.post("/groupings", grouping.finish()).status() == 201
  expect officer.delete("/groupings/{unused_name}").status() == 204
  january = define(officer, january_table)
  expect officer.post("{january}/publish", "").status() == 200
  rates = define(officer, SentTable { ..january_table, effort: "depth_m" })
  expect officer.post("{rates}/publish", "").status() == 200
  _ = define(officer, SentTable { ..february_table, count_late: false })
  for wanted in [
    SentTable { ..area_table, rows: :month, columns: :area },
    SentTable { ..area_table, rows: :year, columns: :grouping("zones") },
    SentTable { ..area_table, rows: :area, columns: :year },
  ] {
    _ = define(officer, wanted)
  }
}

// The library's tests act as the officer too, and may add a required field between two set-ups.
fn make_new_fields_optional(officer: TestClient) {
  listed = officer.get("/fields")
  for at in 0..listed.int_at("fields.size") {
    name = listed.text_at("fields.{at}.name")
    if name == "species" or listed.json_at("fields.{at}.required") == "false" { continue }
    optional =
      json.object().raw("choices", listed.json_at("fields.{at}.choices")).put("required", false)
    expect officer.put("/fields/{name}", optional.finish()).status() == 200
  }
}

// Sets the same password again, for the library's tests to copy, and returns a new session.
fn renew_password(member: TestClient, name: Str) -> TestClient {
  change = "password={name}+password&new_password={name}+password"
  expect member.post("/password", change, :form).status() == 200
  log_in(name)
}

fn add_and_correct(diver: TestClient, body: Str) {
  path = "/catches/{diver.post("/catches", body).text_at("id")}"
  expect diver.put(path, body).status() == 200
}

// To the library's tests, a customer is whatever is kept apart, which here is one diver. They find
// every route by themselves.
fn set_up_diver(name: Str) -> Customer {
  officer = log_in("officer")
  make_new_fields_optional(officer)
  diver = renew_password(new_diver(officer, name), name)
  noted = json.object()
    .put("notes", "{name}'s reef")
    .put("depth_m", 9)
    .put("species", "blacklip")
    .finish()
  for late in [none, some(true), some(false)] {
    add_and_correct(diver, catch_with("2027-02-10", noted, late))
  }

  define_everything(officer, "spare-{name.bytes.sum(byte => Int(byte))}")
  _ = log_late(diver, catch_with("2027-01-10", noted, late: true))
  spare = log_in(name)
  Customer {
    people: [diver],
    staff: [officer],
    staff_only: [
      "/members/*",
      "POST /areas",
      "POST PUT /fields/*",
      "POST DELETE /groupings/*",
      "POST DELETE /tables/*",
    ],
    leavers: [(spare, spare.new_request("POST", "/logout", ""))],
  }
}

// The access test tries each kind of value as a catch's only one, which a required field rules out.
fn set_up_diver_with_lone_values(name: Str) -> Customer {
  customer = set_up_diver(name)
  optional = `{"choices":["blacklip","greenlip"],"required":false}`
  expect customer.staff[0].put("/fields/species", optional).status() == 200
  for lone in [json.object().put("depth_m", 9), json.object().put("notes", "{name}'s ledge")] {
    add_and_correct(customer.people[0], catch_with("2027-02-10", lone.finish()))
  }

  customer
}

test "each route keeps divers apart" with scenarios {
  set_time_limit(5m)
  access_test.run(with_association, set_up_diver_with_lone_values, [
    :shared_reply("GET /fields"),
    :shared_reply("GET /tables"),
    :shared("/tables/:id"),
  ])
}

test "no sequence of requests breaks a rule" (seed: request_search.Seed) with scenarios {
  set_time_limit(5m)
  request_search.run(with_association, seed, set_up_diver)
}

test "nobody else can tell where Ann fished, even from a published table" with scenarios {
  set_time_limit(5m)
  two_worlds.run(with_association, worlds => {
    officer = renew_password(log_in("officer"), "officer")
    (ann, bo) = (new_diver(officer, "ann"), renew_password(new_diver(officer, "bo"), "bo"))
    _ = worlds.secretly(
      owner: ann,
      outsiders: [bo, officer, anonymous()],
      () => ann.post("/catches", catch_body("2027-01-10", "14A", 80)),
    )
    expect bo.delete(log(bo, "2027-02-10", "14A", 3)).status() == 204
    own = log(bo, "2027-01-10", "14A", 3)
    expect bo.put(own, catch_body("2027-01-10", "14A", 4)).status() == 200
    january = define(officer, january_table)
    expect officer.post("{january}/publish", "").status() == 200
  })
}

// Ann has 13B and 14A to herself, and takes 40 kg from each, and 40 kg of each species.
fn fish_both_spots(ann: TestClient, rich: Str, poor: Str) -> scenarios.Reply {
  _ = log(ann, "2027-01-10", "13B", 39, rich)
  _ = log(ann, "2027-01-10", "13B", 1, poor)
  _ = log(ann, "2027-01-10", "14A", 1, rich)
  ann.post("/catches", catch_body("2027-01-10", "14A", 39, poor))
}

test "nobody else can tell where Ann did well, even from totals that include her catches"
    with scenarios {
  set_time_limit(5m)
  two_worlds.run(with_association, worlds => {
    officer = renew_password(log_in("officer"), "officer")
    divers = three_divers(officer)
    (ann, bo) = (divers[0], renew_password(divers[1], "bo"))
    _ = worlds.secretly_either(
      owner: ann,
      outsiders: [bo, officer, anonymous()],
      () => fish_both_spots(ann, "blacklip", "greenlip"),
      () => fish_both_spots(ann, "greenlip", "blacklip"),
    )
    for diver in [ann, bo, divers[2]] {
      for species in ["blacklip", "greenlip"] {
        add_and_correct(diver, catch_body("2027-01-10", "13A", 50, species))
      }
    }

    expect bo.delete(log(bo, "2027-02-10", "14A", 3)).status() == 204
    by_area = SentTable { ..january_table, rows: :area }
    published = officer.post("{define(officer, by_area)}/publish", "")
    expect published.json_at("figures.column_totals_kg") == "[190.000,190.000]"
  })
}
