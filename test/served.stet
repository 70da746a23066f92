// What the scripts share: starting the built server, setting it up and timing a publish.
import exec
import json { Json }
import random
import settings
import time { Date }
import web

pub type Kg = Decimal(3)
pub type Hours = Decimal(6)

data Login is Json { name: Text, password: Text }
data Session is Json { id: Text, token: Text }
pub data Created is Json { id: Text }
data Area is Json { name: Text }
data Group is Json { name: Text, areas: List<Text> }
pub data Row is Json { kg: List<Kg?>, total_kg: Kg?, effort: List<Hours?> = [] }
pub data Figures is Json { rows: List<Row>, column_totals_kg: List<Kg?>, total_kg: Kg? }
pub data Published is Json { figures: Figures }

pub type Value = number(Hours) | text(Text)
pub Value is Json { tag = :untagged }

pub data NewCatch is Json {
  date: Date,
  area: Text,
  kg: Kg,
  fields: Map<Text, Value>,
  late: Bool = false,
}

const password = "a long password"
pub const divers = 50

// Starts the server, and waits until it says that it's ready.
pub fn start() -> exec.Child {
  program = settings.program("PROGRAM") else panic("PROGRAM isn't set")
  options = exec.Start {
    output: :pipe,
    settings: [
      exec.EnvVar { name: "OFFICER_NAME", value: "officer" },
      exec.EnvVar { name: "OFFICER_PASSWORD", value: password },
    ],
    overrides: exec.any_environment(),
  }

  :started(server) = exec.start(program, options) else panic("the server didn't start")
  if Exec.stream(server, :output)?.next() is none { panic("the server didn't start") }
  server
}

// Returns the member's id, and a client that's signed in as them.
fn sign_in(path: Url, name: Str) -> (Text, web.Client) {
  url = settings.url("URL") else panic("URL isn't set")
  var client = web.Client { site: web.site(url), timeout: 4m }
  session = client.post_json<Session>(path, json.encode(Login { name, password }))
  client.auth = web.bearer_from_secret(copy session.token, url)
  (session.id, client)
}

// Returns a client for the officer, and one for each of the divers, who join and are admitted.
pub fn sign_everyone_in() -> (web.Client, List<web.Client>) {
  (_, officer) = sign_in("/login", "officer")
  var clients = List<web.Client>()
  for diver in 0..divers {
    (id, client) = sign_in("/join", "diver{diver}")
    _ = officer.request("/members/{id}/admission", web.Request { method: "PUT" })
    clients.push(client)
  }

  (officer, clients)
}

pub fn area_name(area: Int) -> Text { "A{area.zero_pad(3)}" }

// One catch in 50 has none.
pub fn random_hours(edit rng: random.Rng) -> Hours? {
  if rng.below(50) == 0 { none } else { Hours.units(250_000 + rng.below(8_000_000)) }
}

pub fn add_areas(officer: web.Client, from: Int, to: Int) {
  for area in from..to {
    _ = officer.post("/areas", :json(json.encode(Area { name: area_name(area) })))
  }
}

// Ten zones, of the first 100 areas.
pub fn add_zones(officer: web.Client) {
  groups = List.filled_by(10, zone => Group {
    name: "{zone}",
    areas: List.filled_by(10, at => area_name(zone * 10 + at)),
  })

  grouping = json.object().put("name", "zones").put("groups", groups)
  _ = officer.post("/groupings", :json(grouping.finish()))
}

pub fn send_catch(diver: web.Client, body: NewCatch) {
  _ = diver.post_json<Created>("/catches", json.encode(body))
}

pub fn publish(officer: web.Client, definition: Str, limit: Duration = 30s) -> (Text, Published) {
  id = officer.post_json<Created>("/tables", definition).id
  began = Clock.monotonic()
  published = officer.post_json<Published>("/tables/{id}/publish", `{}`)
  took = Clock.monotonic() - began
  Console.print("{published.figures.rows.size} rows were published in {took}")
  if took > limit { panic("publishing took too long") }
  (id, published)
}
