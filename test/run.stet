// Times the built server on a year of eighteen overlapping tables, on another in which half are
// rate tables, and on a third with late catches between its tables. Then runs it on the largest
// table that it allows, 500 areas by 120 months: alone, beside another, and as a rate table. It
// checks those against the catches that were sent. Set CATCHES to try more of them.
import exec
import random
import settings
import tasks
import web
import ./served {
  Figures, Hours, Kg, NewCatch, Published, Value, add_areas, area_name, divers, publish,
  random_hours, sign_everyone_in, start,
}
import ./years { Run, Table, day, usual_year }

data Sent { diver: Int, area: Int, month: Int, grams: Int, hours: Hours? }

const areas = 500
const months = 120

// The first areas are crowded, and the last are barely fished.
fn random_catches(count: Int) -> List<Sent> {
  var rng = random.new(1), catches = List<Sent>()
  for _ in 0..count {
    area = rng.below(1 + rng.below(1 + rng.below(areas)))
    catches.push(Sent {
      diver: rng.below(divers),
      area,
      month: rng.below(months),
      grams: 1 + rng.below(500_000),
      hours: random_hours(edit rng),
    })
  }

  catches
}

fn send(client: web.Client, sent: Sent) {
  date = day("{2010 + sent.month / 12}-{(1 + sent.month % 12).zero_pad(2)}-15")
  var fields = Map<Text, Value>()
  if sent.hours is some(hours) { fields["hours"] = :number(hours) }
  served.send_catch(client, NewCatch {
    date,
    area: area_name(sent.area),
    kg: Kg.units(sent.grams),
    fields,
  })
}

// Checks every line of the table, and returns how many cells are shown.
fn check(figures: Figures, catches: [Sent]) -> Int {
  var by_diver = List.filled(areas + 1, List.filled(months + 1, Map<Int, Int>()))
  for sent in catches {
    for row in [sent.area, areas] {
      for column in [sent.month, months] {
        by_diver[row][column].get_or_insert(sent.diver, 0) += sent.grams
      }
    }
  }

  rows = figures.rows.map(row => row.kg + [row.total_kg])
    + [figures.column_totals_kg + [figures.total_kg]]
  if rows.size != areas + 1 { panic("the table has the wrong size") }
  for row, cells in rows {
    for column, cell in cells {
      kg = cell else continue
      shares = by_diver[row][column].values()
      if kg.units != shares.sum() { panic("a weight isn't the sum of its catches") }
      if shares.size < 3 or shares.any(grams => grams * 100 > kg.units * 60) {
        panic("a sensitive cell is shown")
      }
    }
  }

  columns = List.filled_by(months + 1, column => rows.map(cells => cells[column]))
  for line in rows + columns {
    if line[line.size - 1] is not none and line.count(cell => cell is none) == 1 {
      panic("a line has one hidden cell")
    }
  }

  rows.sum(cells => cells.count(cell => cell is not none))
}

fn check_efforts(figures: Figures, catches: [Sent]) {
  by_cell = catches.group_by(sent => (sent.area, sent.month))
  for area, row in figures.rows {
    for month, kg in row.kg {
      expected =
        kg.map(_ => by_cell[(area, month)].sum(sent => sent.hours else panic("it's counted")))
      if row.effort[month] != expected { panic("an effort isn't the sum of its catches") }
    }
  }
}

fn main() {
  catches = random_catches(settings.int("CATCHES", min: 20_000) else 20_000)
  var server = start()
  (officer, clients) = sign_everyone_in()
  usual_year().set_up(officer)
  for year in [
    usual_year(2021),
    Run { ..usual_year(2022), name: "The same, with rate tables", has_rates: true },
    Run { ..usual_year(2023), name: "The same, with late catches too", has_rates: true, late: 25 },
  ] {
    run = Run { ..year, catches: catches.size, draw: :uneven }
    run.send_logs(clients)
    _ = run.publish_tables(officer, clients)
  }

  add_areas(officer, usual_year().areas, areas)
  _ = tasks.map_index(divers, diver => {
    for sent in catches {
      if sent.diver == diver { send(clients[diver], sent) }
    }
  })

  decade = Table { from: day("2010-01-01"), to: day("2019-12-31"), rows: "area", columns: "month" }
  (id, published) = publish(officer, decade.definition())
  shown = check(published.figures, catches)
  Console.print("{catches.size} catches were published, with {shown} cells shown")
  if shown < 1_000 { panic("too much is hidden") }

  (_, shorter) = publish(officer, Table { ..decade, to: day("2019-12-14") }.definition())
  if check(shorter.figures, catches.filter(sent => sent.month < months - 1)) < 1_000 {
    panic("too much of the second table is hidden")
  }

  (_, rates) = publish(officer, decade.definition(is_rate: true))
  timed = catches.filter(sent => sent.hours is not none)
  if check(rates.figures, timed) < 1_000 { panic("too much of the rate table is hidden") }
  check_efforts(rates.figures, timed)

  // The figures are really on the disk.
  _ = exec.stop(server, :kill, 0s)
  server = start()
  if clients[0].get_json<Published>("/tables/{id}") != published { panic("the table has changed") }
  if exec.stop(server, :term, 10s) is not :exited(0) { panic("the server didn't stop cleanly") }
}
