// Times each run of tables that slow/README.md gives a time for, apart from those in
// sparse.stet. That page says how to run it.
import /test/years { Run, Table, day, usual_year, year_of }

fn main() {
  short_fields = usual_year()
  three_fields = Run {
    name: "Three fields of 16 choices",
    fields: ["w", "x", "y"],
    choices: 16,
    catches: 20_000,
    tables: year_of([
      ("area", "x"),
      ("area", "y"),
      ("w", "x"),
      ("w", "y"),
      ("x", "y"),
      ("area", "month"),
    ]),
  }

  long_field = Run {
    name: "One field of 100 choices",
    fields: ["w"],
    choices: 100,
    catches: 60_000,
    tables: year_of([
      ("zones", "month"),
      ("area", "month"),
      ("month", "w"),
      ("zones", "w"),
      ("area", "w"),
    ]),
  }

  days = day("2025-01-01").through(day("2025-12-31"))
  shrinking = List.filled_by(80, at => {
    Table { from: days[0], to: days[364 - at], rows: "area", columns: "month" }
  })

  decade = Table { from: day("2010-01-01"), to: day("2019-12-31"), rows: "area", columns: "month" }
  largest = Run {
    name: "500 areas by 120 months",
    areas: 500,
    fields: [],
    choices: 0,
    catches: 150_000,
    tables: [
      Table { ..decade, rows: "zones" },
      decade,
      Table { ..decade, to: day("2019-12-14") },
      Table { ..decade, from: day("2010-01-15") },
    ],
  }

  for run in [
    short_fields,
    Run { ..short_fields, name: "The same, with rate tables", has_rates: true },
    Run { ..short_fields, name: "The same, with late catches", late: 25 },
    Run {
      ..short_fields,
      name: "The same, with 16 choices",
      late: 25,
      choices: 16,
      catches: 5_000,
    },
    three_fields,
    Run { ..three_fields, name: "The same, with 10,000 catches", catches: 10_000, limit: 3m },
    Run { ..three_fields, name: "The same, with 5,000 catches", catches: 5_000, limit: 3m },
    long_field,
    Run { ..long_field, name: "The same, with late catches", late: 25, limit: 3m },
    Run { ..short_fields, name: "80 tables, each a day shorter", tables: shrinking },
    largest,
    Run { ..largest, name: "The same, with rate tables", has_rates: true },
  ] {
    _ = run.publish_all()
  }
}
