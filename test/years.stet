// Draws catches, and times a run of linked tables. run.stet and the scripts in slow/ share it.
import exec
import io
import json
import random { Rng }
import tasks
import time { Date }
import web
import ./served { Kg, NewCatch, Value, divers }

// An axis is "area", "month", "zones" or the name of a field.
pub data Table { from: Date, to: Date, rows: Text, columns: Text }

// In an even draw, every area is as likely, and a catch has 20 to 300 kg. In an uneven one, the
// first areas are crowded, and a catch has anything up to 500 kg, so more cells break the limits.
pub type Draw = even | uneven

pub data Run {
  name: Text,
  areas: Int = 100,
  fields: List<Text>,
  choices: Int,
  catches: Int,
  tables: List<Table>,
  draw: Draw = :even,
  late: Int = 0,            // How many late catches follow each table.
  has_rates: Bool = false,  // Whether every second table is a rate table.
  limit: Duration = 30s,
}

pub fn day(text: Str) -> Date { Date.read(text) else panic("it's a date") }

// Each month by area and `w`, and then these for the year.
pub fn year_of(axes: [(Str, Str)], year: Int = 2025) -> List<Table> {
  (from, to) = (day("{year}-01-01"), day("{year}-12-31"))
  months = from.year_month().through(to.year_month())
  months.map(it => Table { from: it.first_day(), to: it.last_day(), rows: "area", columns: "w" })
    + axes.map(((rows, columns)) => Table { from, to, rows, columns })
}

// The usual year, of eighteen tables on short fields.
pub fn usual_year(year: Int = 2025) -> Run {
  axes = [
    ("zones", "month"),
    ("area", "x"),
    ("month", "x"),
    ("zones", "w"),
    ("w", "x"),
    ("area", "month"),
  ]

  Run {
    name: "Two fields of 4 choices",
    fields: ["w", "x"],
    choices: 4,
    catches: 20_000,
    tables: year_of(axes, year),
  }
}

fn axis_of(name: Str) -> Text {
  match name {
    "area" | "month" => json.quote(name)
    "zones" => `{"grouping":"zones"}`
    else => json.object().put("field", name).finish()
  }
}

pub fn Table.definition(self, is_rate: Bool = false) -> Text {
  var form = json.object()
    .put("title", "Drawn")
    .put("from", @from)
    .put("to", @to)
    .raw("rows", axis_of(@rows))
    .raw("columns", axis_of(@columns))
    .put("min_divers", 3)
    .put("max_share_percent", 60)
  if is_rate { form = form.put("effort", "hours") }
  form.finish()
}

// Adds its areas, zones and fields.
pub fn Run.set_up(self, officer: web.Client) {
  served.add_areas(officer, 0, @areas)
  served.add_zones(officer)
  _ = officer.post("/fields", :json(`{"name":"hours","type":"number"}`))
  choices = List.filled_by(@choices, at => "{at}")
  for name in @fields {
    field = json.object().put("name", name).put("type", "choice").put("choices", choices)
    _ = officer.post("/fields", :json(field.finish()))
  }
}

// The sums in slow/sparse.stet depend on the order of these draws.
pub fn Run.send_catch(self, edit rng: Rng, client: web.Client, days: [Date], late: Bool) {
  var fields = Map<Text, Value>()
  for field in @fields { fields[field] = :text("{rng.below(@choices)}") }
  if served.random_hours(edit rng) is some(hours) { fields["hours"] = :number(hours) }
  date = days[rng.below(days.size)]
  (area, grams) = match @draw {
    :even => (rng.below(@areas), 20_000 + rng.below(280_001))
    :uneven => (rng.below(1 + rng.below(@areas)), 1 + rng.below(500_000))
  }

  served.send_catch(client, NewCatch {
    date,
    area: served.area_name(area),
    kg: Kg.units(grams),
    fields,
    late,
  })
}

pub fn Run.send_logs(self, clients: [web.Client]) {
  days = days_of(@tables)
  _ = tasks.map_index(divers, diver => {
    var rng = random.new(u32(diver))
    for _ in 0..@catches / divers { @send_catch(edit rng, clients[diver], days, late: false) }
  })
}

fn days_of(tables: [Table]) -> List<Date> {
  Set.of(tables.flat_map(it => it.from.through(it.to))).keys()
}

// Publishes the tables in order. Returns the sum of every weight that they show.
pub fn Run.publish_tables(self, officer: web.Client, clients: [web.Client]) -> Kg {
  var shown: Kg = 0, slowest = 0s, rng = random.new(divers)
  for at, it in @tables {
    began = Clock.monotonic()
    (_, published) = served.publish(officer, it.definition(@has_rates and at % 2 == 1), @limit)
    slowest = max(slowest, Clock.monotonic() - began)
    served.Figures { rows, column_totals_kg, total_kg } = published.figures
    for kg in rows.flat_map(row => row.kg + [row.total_kg]) + column_totals_kg + [total_kg] {
      shown += kg else continue
    }

    closed = days_of(@tables[..=at])
    for _ in 0..@late {
      client = clients[rng.below(divers)]
      @send_catch(edit rng, client, closed, late: true)
    }
  }

  Console.print("{@name}: the slowest took {slowest}, and {shown} kg were shown")
  shown
}

// Starts a fresh server, and calls `scene` with the officer and the divers once their logs are in.
pub fn Run.with_logs<E>(self, scene: fn(web.Client, [web.Client]) fails E) {
  if io.exists("data") { panic("run this in an empty folder, since it removes data/") }
  var server = served.start()
  (officer, clients) = served.sign_everyone_in()
  @set_up(officer)
  @send_logs(clients)
  scene(officer, clients)
  if exec.stop(server, :term, 10s) is not :exited(0) { panic("the server didn't stop cleanly") }
  io.remove_tree("data")
}

// Does the whole run on a fresh server. Returns the sum of every weight that was shown.
pub fn Run.publish_all(self) -> Kg {
  var shown: Kg = 0
  @with_logs((officer, clients) => shown = @publish_tables(officer, clients))
  shown
}
