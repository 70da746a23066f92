// Runs the built server on the largest table that it allows, 500 areas by 120 months, and checks
// what it publishes against the catches that were sent. Set CATCHES to try more of them.
import exec
import json { Json }
import random
import settings
import tasks
import web

type Kg = Decimal(3)

data Login is Json { name: Text, password: Text }
data Session is Json { id: Text, token: Text }
data Created is Json { id: Text }
data Area is Json { name: Text }
data NewCatch is Json { date: Text, area: Text, kg: Kg }
data Row is Json { kg: List<Kg?>, total_kg: Kg? }
data Figures is Json { rows: List<Row>, column_totals_kg: List<Kg?>, total_kg: Kg? }
data Published is Json { figures: Figures }
data Sent { diver: Int, area: Int, month: Int, grams: Int }

const password = "a long password"
const areas = 500
const months = 120
const divers = 40
const definition = `{"title":"A decade","from":"2010-01-01","to":"2019-12-31","rows":"area","columns":"month","min_divers":3,"max_share_percent":60}`

// Starts the server, and waits until it says that it's ready.
fn start() -> exec.Child {
  program = settings.program("PROGRAM") else panic("PROGRAM isn't set")
  options = exec.Start {
    output: :pipe,
    settings: [
      exec.EnvVar { name: "OFFICER_NAME", value: "officer" },
      exec.EnvVar { name: "OFFICER_PASSWORD", value: password },
    ],
    overrides: exec.any_environment(),
  }

  :started(server) = exec.start(program, options) else panic("the server didn't start")
  if Exec.stream(server, :output)?.next() is none { panic("the server didn't start") }
  server
}

// Returns the member's id, and a client that's signed in as them.
fn sign_in(path: Url, name: Str) -> (Text, web.Client) {
  url = settings.url("URL") else panic("URL isn't set")
  var client = web.Client { site: web.site(url), timeout: 2m }
  session = client.post_json<Session>(path, json.encode(Login { name, password }))
  client.auth = web.bearer_from_secret(copy session.token, url)
  (session.id, client)
}

fn area_name(area: Int) -> Text { "A{area.zero_pad(3)}" }

// The first areas are crowded, and the last are barely fished.
fn random_catches(count: Int) -> List<Sent> {
  var rng = random.new(1), catches = List<Sent>()
  for _ in 0..count {
    area = rng.below(1 + rng.below(1 + rng.below(areas)))
    catches.push(Sent {
      diver: rng.below(divers),
      area,
      month: rng.below(months),
      grams: 1 + rng.below(500_000),
    })
  }

  catches
}

fn send(client: web.Client, sent: Sent) {
  date = "{2010 + sent.month / 12}-{(1 + sent.month % 12).zero_pad(2)}-15"
  body = NewCatch { date, area: area_name(sent.area), kg: Kg.units(sent.grams) }
  _ = client.post_json<Created>("/catches", json.encode(body))
}

// Checks every line of the table, and returns how many cells are shown.
fn check(figures: Figures, catches: [Sent]) -> Int {
  var by_diver = List.filled(areas + 1, List.filled(months + 1, Map<Int, Int>()))
  for sent in catches {
    for row in [sent.area, areas] {
      for column in [sent.month, months] {
        by_diver[row][column].get_or_insert(sent.diver, 0) += sent.grams
      }
    }
  }

  rows = figures.rows.map(row => row.kg + [row.total_kg])
    + [figures.column_totals_kg + [figures.total_kg]]
  if rows.size != areas + 1 { panic("the table has the wrong size") }
  for row, cells in rows {
    for column, cell in cells {
      kg = cell else continue
      shares = by_diver[row][column].values()
      if kg.units != shares.sum() { panic("a weight isn't the sum of its catches") }
      if shares.size < 3 or shares.any(grams => grams * 100 > kg.units * 60) {
        panic("a sensitive cell is shown")
      }
    }
  }

  columns = List.filled_by(months + 1, column => rows.map(cells => cells[column]))
  for line in rows + columns {
    if line[line.size - 1] is not none and line.count(cell => cell is none) == 1 {
      panic("a line has one hidden cell")
    }
  }

  rows.sum(cells => cells.count(cell => cell is not none))
}

fn main() {
  catches = random_catches(settings.int("CATCHES", min: 20_000) else 20_000)
  var server = start(), clients = List<web.Client>()
  (_, officer) = sign_in("/login", "officer")
  for area in 0..areas {
    _ = officer.post_json<Area>("/areas", json.encode(Area { name: area_name(area) }))
  }

  for diver in 0..divers {
    (id, client) = sign_in("/join", "diver{diver}")
    _ = officer.request("/members/{id}/admission", web.Request { method: "PUT" })
    clients.push(client)
  }

  _ = tasks.map_index(divers, diver => {
    for sent in catches {
      if sent.diver == diver { send(clients[diver], sent) }
    }
  })

  id = officer.post_json<Created>("/tables", definition).id
  began = Clock.monotonic()
  published = officer.post_json<Published>("/tables/{id}/publish", `{}`)
  took = Clock.monotonic() - began
  shown = check(published.figures, catches)
  Console.print("{catches.size} catches were published in {took}, with {shown} cells shown")
  if shown < 1_000 { panic("too much is hidden") }

  // The figures are really on the disk.
  _ = exec.stop(server, :kill, 0s)
  server = start()
  if clients[0].get_json<Published>("/tables/{id}") != published { panic("the table has changed") }
  if exec.stop(server, :term, 10s) is not :exited(0) { panic("the server didn't stop cleanly") }
}
