// The requests that scenes send, and the ways that they read replies.
import json
import server/scenarios { TestClient, anonymous, as_user, kill, start }
import ../model { Kg, Number, SentCatch, SentTable, SentValue }

pub fn credentials(name: Str) -> Text { "name={name}&password={name}+password" }

pub fn join(name: Str) -> TestClient {
  as_user(name).with_login(anonymous().post("/join", credentials(name), :form))
}

pub fn log_in(name: Str) -> TestClient {
  as_user(name).with_login(anonymous().post("/login", credentials(name), :form))
}

pub fn admission_of(name: Str) -> Text {
  id = anonymous().post("/login", credentials(name), :form).text_at("id")
  "/members/{id}/admission"
}

pub fn new_diver(officer: TestClient, name: Str) -> TestClient {
  diver = join(name)
  expect officer.put(admission_of(name), "").status() == 204
  diver
}

pub fn three_divers(officer: TestClient) -> List<TestClient> {
  ["ann", "bo", "cy"].map(name => new_diver(officer, name))[..]
}

// Restarts the server with this OFFICER_NAME.
pub fn restart_for(name: Str) {
  kill()
  start(["OFFICER_NAME={name}", "OFFICER_PASSWORD={name} password"])
}

// What's none is left out.
pub fn catch_body(
  date: Str,
  area: Str,
  kg: Kg,
  species: Str? = "blacklip",
  hours: Number? = none,
  late: Bool? = none,
) -> Text {
  var fields = Map<Text, SentValue>()
  if species is some(choice) { fields["species"] = :text(choice) }
  if hours is some(number) { fields["hours"] = :number(number) }
  json.encode(SentCatch { date, area, kg, fields, late })
}

// 5 kg in 13A, with just the fields in this JSON.
pub fn catch_with(date: Str, fields: Str, late: Bool? = none) -> Text {
  values = json.try_decode<Map<Text, SentValue>>(fields) else panic("those are fields")
  json.encode(SentCatch { date, area: "13A", kg: 5, fields: values, late })
}

// 10 kg in A, in 2 hours.
pub fn small_catch(date: Str = "2026-01-12", late: Bool? = none) -> Text {
  catch_body(date, "A", 10, hours: 2, late: late)
}

// Returns the new catch's path.
pub fn log(
  diver: TestClient,
  date: Str,
  area: Str,
  kg: Kg,
  species: Str? = "blacklip",
  hours: Number? = none,
) -> Text {
  reply = diver.post("/catches", catch_body(date, area, kg, species, hours))
  expect reply.status() == 201
  "/catches/{reply.text_at("id")}"
}

// Sends a catch that has to be taken as late, and returns its path.
pub fn log_late(diver: TestClient, body: Str = small_catch(late: true)) -> Text {
  reply = diver.post("/catches", body)
  expect reply.status() == 201 and reply.json_at("late") == "true"
  "/catches/{reply.text_at("id")}"
}

pub fn plan(officer: TestClient, wanted: SentTable) -> scenarios.Reply {
  officer.post("/tables", json.encode(wanted))
}

// Returns the new table's path.
pub fn define(officer: TestClient, wanted: SentTable) -> Text {
  reply = plan(officer, wanted)
  expect reply.status() == 201
  "/tables/{reply.text_at("id")}"
}

pub fn publish(officer: TestClient, path: Str) -> List<Text> {
  sketch_of(officer.post("{path}/publish", ""))
}

// Publishing has to be refused with this code, and leave the table planned.
pub fn check_refused(officer: TestClient, path: Str, code: Str) {
  refused = officer.post("{path}/publish", "")
  expect refused.status() == 409 and refused.text_at("error") == code
  after = officer.get(path)
  expect after.text_at("status") == "planned" and not after.contains("figures")
}

pub fn is_bad_field(reply: scenarios.Reply, field: Str) -> Bool {
  reply.status() == 400 and reply.text_at("field") == field
}

pub fn is_period_closed(reply: scenarios.Reply) -> Bool {
  reply.status() == 409 and reply.text_at("error") == "period_closed"
}

// One kind of figure, such as "rate", laid out in the same way, in millionths.
pub fn served_millionths(reply: scenarios.Reply, kind: Str) -> List<List<Int?>> {
  var keys: List<(Text, Text)> = [("total_{kind}", "column_totals_{kind}")]
  for row in 0..reply.int_at("figures.rows.size") {
    keys.push(("rows.{row}.total_{kind}", "rows.{row}.{kind}"))
  }

  keys.map(((whole, parts)) => {
    line = [json.decode<Number?>(reply.json_at("figures.{whole}"))]
      + json.decode<List<Number?>>(reply.json_at("figures.{parts}"))
    line.map(figure => figure?.units)
  })
}

// Returns each row with its total last, and then the row of totals, with "x" for what's hidden.
// A rate table's figures are weight/effort/rate.
pub fn sketch_of(reply: scenarios.Reply) -> List<Text> {
  expect reply.status() == 200
  kinds: List<Text> = if reply.contains("effort") { ["kg", "effort", "rate"] } else { ["kg"] }
  tables = kinds.map(kind => served_millionths(reply, kind))
  lines = List.filled_by(tables[0].size, row => List.filled_by(tables[0][row].size, column => {
    shown = tables.filter_map(figures => figures[row][column])
    if shown.is_empty() { return "x" }
    shown.map(figure => Number.units(figure).text().without_trailing_zeros()).join("/")
  }))

  (lines[1..] + lines[..1]).map(line => (line[1..] + line[..1]).join(" "))
}
