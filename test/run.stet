// Times the built server on a year of eighteen overlapping tables, on another in which half are
// rate tables, and on a third with late catches between its tables. Then runs it on the largest
// table that it allows, 500 areas by 120 months: alone, beside another, and as a rate table. It
// checks those against the catches that were sent. Set CATCHES to try more of them.
import exec
import json { Json }
import random
import settings
import tasks
import web
import ./served {
  Area, Created, Figures, Hours, Kg, Published, add_areas, add_zones, area_name, divers, publish,
  random_hours, sign_everyone_in, start, table_of,
}

data Fields is Json { species: Text? = none, gear: Text? = none, hours: Hours? = none }
data NewCatch is Json { date: Text, area: Text, kg: Kg, fields: Fields, late: Bool? = none }
data Sent { diver: Int, area: Int, month: Int, grams: Int, hours: Hours? }

const areas = 500
const months = 120

// The first areas are crowded, and the last are barely fished.
fn random_catches(count: Int) -> List<Sent> {
  var rng = random.new(1), catches = List<Sent>()
  for _ in 0..count {
    area = rng.below(1 + rng.below(1 + rng.below(areas)))
    catches.push(Sent {
      diver: rng.below(divers),
      area,
      month: rng.below(months),
      grams: 1 + rng.below(500_000),
      hours: random_hours(edit rng),
    })
  }

  catches
}

fn send(client: web.Client, sent: Sent) {
  date = "{2010 + sent.month / 12}-{(1 + sent.month % 12).zero_pad(2)}-15"
  body = NewCatch {
    date,
    area: area_name(sent.area),
    kg: Kg.units(sent.grams),
    fields: Fields { hours: sent.hours },
  }

  _ = client.post_json<Created>("/catches", json.encode(body))
}

// Checks every line of the table, and returns how many cells are shown.
fn check(figures: Figures, catches: [Sent]) -> Int {
  var by_diver = List.filled(areas + 1, List.filled(months + 1, Map<Int, Int>()))
  for sent in catches {
    for row in [sent.area, areas] {
      for column in [sent.month, months] {
        by_diver[row][column].get_or_insert(sent.diver, 0) += sent.grams
      }
    }
  }

  rows = figures.rows.map(row => row.kg + [row.total_kg])
    + [figures.column_totals_kg + [figures.total_kg]]
  if rows.size != areas + 1 { panic("the table has the wrong size") }
  for row, cells in rows {
    for column, cell in cells {
      kg = cell else continue
      shares = by_diver[row][column].values()
      if kg.units != shares.sum() { panic("a weight isn't the sum of its catches") }
      if shares.size < 3 or shares.any(grams => grams * 100 > kg.units * 60) {
        panic("a sensitive cell is shown")
      }
    }
  }

  columns = List.filled_by(months + 1, column => rows.map(cells => cells[column]))
  for line in rows + columns {
    if line[line.size - 1] is not none and line.count(cell => cell is none) == 1 {
      panic("a line has one hidden cell")
    }
  }

  rows.sum(cells => cells.count(cell => cell is not none))
}

fn check_efforts(figures: Figures, catches: [Sent]) {
  by_cell = catches.group_by(sent => (sent.area, sent.month))
  for area, row in figures.rows {
    for month, kg in row.kg {
      expected =
        kg.map(_ => by_cell[(area, month)].sum(sent => sent.hours else panic("it's counted")))
      if row.effort[month] != expected { panic("an effort isn't the sum of its catches") }
    }
  }
}

const choices: List<Text> = ["a", "b", "c", "d"]

fn add_fields_and_zones(officer: web.Client) {
  _ = officer.post_json<Area>("/fields", `{"name":"hours","type":"number"}`)
  for name in ["species", "gear"] {
    field = json.object().put("name", name).put("type", "choice").put("choices", choices)
    _ = officer.post_json<Area>("/fields", field.finish())
  }

  add_zones(officer)
}

fn draw_catch(edit rng: random.Rng, year: Int, month: Int?) -> NewCatch {
  (species, gear) = (choices[rng.below(4)], choices[rng.below(4)])
  fields = Fields { species, gear, hours: random_hours(edit rng) }
  NewCatch {
    date: "{year}-{(month else (1 + rng.below(12))).zero_pad(2)}-15",
    area: area_name(rng.below(1 + rng.below(100))),
    kg: Kg.units(1 + rng.below(500_000)),
    fields,
  }
}

fn send_late(edit rng: random.Rng, clients: [web.Client], count: Int, year: Int, month: Int?) {
  for _ in 0..count {
    body = NewCatch { ..draw_catch(edit rng, year, month), late: true }
    _ = clients[rng.below(divers)].post_json<Created>("/catches", json.encode(body))
  }
}

// With `has_rates`, every second table is a rate table. `late` catches follow each table.
fn publish_a_year(
  officer: web.Client,
  clients: [web.Client],
  count: Int,
  year: Int,
  has_rates: Bool,
  late: Int = 0,
) {
  _ = tasks.map_index(divers, diver => {
    var rng = random.new(u32(diver))
    for _ in 0..count / divers {
      body = draw_catch(edit rng, year, none)
      _ = clients[diver].post_json<Created>("/catches", json.encode(body))
    }
  })

  (area, month, zone) = (`"area"`, `"month"`, `{"grouping":"zones"}`)
  (species, gear) = (`{"field":"species"}`, `{"field":"gear"}`)
  var late_rng = random.new(divers)
  for at in 1..=12 {
    (from, to) = ("{year}-{at.zero_pad(2)}-01", "{year}-{at.zero_pad(2)}-28")
    _ = publish(officer, table_of(from, to, area, species, has_rates and at % 2 == 0))
    send_late(edit late_rng, clients, late, year, at)
  }

  for at, (rows, columns) in [
    (zone, month),
    (area, gear),
    (month, gear),
    (zone, species),
    (species, gear),
    (area, month),
  ] {
    _ = publish(
      officer,
      table_of("{year}-01-01", "{year}-12-31", rows, columns, has_rates and at % 2 == 1),
    )
    send_late(edit late_rng, clients, late, year, none)
  }
}

fn main() {
  catches = random_catches(settings.int("CATCHES", min: 20_000) else 20_000)
  var server = start()
  (officer, clients) = sign_everyone_in()
  add_areas(officer, 0, 100)
  add_fields_and_zones(officer)
  publish_a_year(officer, clients, catches.size, 2021, has_rates: false)
  publish_a_year(officer, clients, catches.size, 2022, has_rates: true)
  publish_a_year(officer, clients, catches.size, 2023, has_rates: true, late: 25)

  add_areas(officer, 100, areas)
  _ = tasks.map_index(divers, diver => {
    for sent in catches {
      if sent.diver == diver { send(clients[diver], sent) }
    }
  })

  (id, published) = publish(officer, table_of("2010-01-01", "2019-12-31", `"area"`, `"month"`))
  shown = check(published.figures, catches)
  Console.print("{catches.size} catches were published, with {shown} cells shown")
  if shown < 1_000 { panic("too much is hidden") }

  (_, shorter) = publish(officer, table_of("2010-01-01", "2019-12-14", `"area"`, `"month"`))
  if check(shorter.figures, catches.filter(sent => sent.month < months - 1)) < 1_000 {
    panic("too much of the second table is hidden")
  }

  (_, rates) =
    publish(officer, table_of("2010-01-01", "2019-12-31", `"area"`, `"month"`, is_rate: true))
  timed = catches.filter(sent => sent.hours is not none)
  if check(rates.figures, timed) < 1_000 { panic("too much of the rate table is hidden") }
  check_efforts(rates.figures, timed)

  // The figures are really on the disk.
  _ = exec.stop(server, :kill, 0s)
  server = start()
  if clients[0].get_json<Published>("/tables/{id}") != published { panic("the table has changed") }
  if exec.stop(server, :term, 10s) is not :exited(0) { panic("the server didn't stop cleanly") }
}
