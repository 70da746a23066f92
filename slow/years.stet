// Draws catches evenly, and times a run of linked tables on a fresh server.
import exec
import io
import json { Json }
import random { Rng }
import tasks
import time { Date }
import web
import /test/served { Area, Created, Hours, Kg, divers }

// An axis is "area", "month", "zones" or the name of a field.
pub data Table { from: Date, to: Date, rows: Text, columns: Text }

pub data Run {
  name: Text,
  areas: Int = 100,
  fields: List<Text>,
  choices: Int,
  catches: Int,
  tables: List<Table>,
  late: Int = 0,            // How many late catches follow each table.
  has_rates: Bool = false,  // Whether every second table is a rate table.
  limit: Duration = 30s,
}

pub fn day(text: Str) -> Date { Date.read(text) else panic("it's a date") }

// Each month by area and `w`, and then these for the year.
pub fn year_of(axes: [(Str, Str)]) -> List<Table> {
  (from, to) = (day("2025-01-01"), day("2025-12-31"))
  months = from.year_month().through(to.year_month())
  months.map(it => Table { from: it.first_day(), to: it.last_day(), rows: "area", columns: "w" })
    + axes.map(((rows, columns)) => Table { from, to, rows, columns })
}

fn axis_of(name: Str) -> Text {
  match name {
    "area" | "month" => json.quote(name)
    "zones" => `{"grouping":"zones"}`
    else => json.object().put("field", name).finish()
  }
}

pub fn Table.definition(self, is_rate: Bool = false) -> Text {
  served.table_of("{@from}", "{@to}", axis_of(@rows), axis_of(@columns), is_rate)
}

type Value = number(Hours) | text(Text)
Value is Json { tag = :untagged }

data NewCatch is Json { date: Date, area: Text, kg: Kg, fields: Map<Text, Value>, late: Bool }

pub fn Run.send_catch(self, edit rng: Rng, client: web.Client, days: [Date], late: Bool) {
  var fields = Map<Text, Value>()
  for field in @fields { fields[field] = :text("{rng.below(@choices)}") }
  if served.random_hours(edit rng) is some(hours) { fields["hours"] = :number(hours) }
  (date, area) = (days[rng.below(days.size)], served.area_name(rng.below(@areas)))
  body = NewCatch { date, area, kg: Kg.units(20_000 + rng.below(280_001)), fields, late }
  _ = client.post_json<Created>("/catches", json.encode(body))
}

// Calls `scene` with the officer and the divers, once the catches have been sent.
pub fn Run.with_logs<E>(self, scene: fn(web.Client, [web.Client]) fails E) {
  if io.exists("data") { panic("run this in an empty folder, since it removes data/") }
  var server = served.start()
  (officer, clients) = served.sign_everyone_in()
  served.add_areas(officer, 0, @areas)
  served.add_zones(officer)
  _ = officer.post_json<Area>("/fields", `{"name":"hours","type":"number"}`)
  choices = List.filled_by(@choices, at => "{at}")
  for name in @fields {
    field = json.object().put("name", name).put("type", "choice").put("choices", choices)
    _ = officer.post_json<Area>("/fields", field.finish())
  }

  days = days_of(@tables)
  _ = tasks.map_index(divers, diver => {
    var rng = random.new(u32(diver))
    for _ in 0..@catches / divers { @send_catch(edit rng, clients[diver], days, late: false) }
  })

  scene(officer, clients)
  if exec.stop(server, :term, 10s) is not :exited(0) { panic("the server didn't stop cleanly") }
  io.remove_tree("data")
}

fn days_of(tables: [Table]) -> List<Date> {
  Set.of(tables.flat_map(it => it.from.through(it.to))).keys()
}

// Publishes the tables in order. Returns the sum of every weight that they show.
pub fn Run.publish_all(self) -> Kg {
  var shown: Kg = 0, slowest = 0s, rng = random.new(divers)
  @with_logs(
    (officer, clients) => for at, it in @tables {
      began = Clock.monotonic()
      (_, published) = served.publish(officer, it.definition(@has_rates and at % 2 == 1), @limit)
      slowest = max(slowest, Clock.monotonic() - began)
      served.Figures { rows, column_totals_kg, total_kg } = published.figures
      for kg in rows.flat_map(row => row.kg + [row.total_kg]) + column_totals_kg + [total_kg] {
        shown += kg else continue
      }

      closed = days_of(@tables[..=at])
      for _ in 0..@late {
        client = clients[rng.below(divers)]
        @send_catch(edit rng, client, closed, late: true)
      }
    }
  )

  Console.print("{@name}: the slowest took {slowest}, and {shown} kg were shown")
  shown
}
