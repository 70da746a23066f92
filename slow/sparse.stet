// Times two years that have nearly as many shown weights as catches. The sums of those weights are
// from the version that took minutes over them.
import /test/years { Run, year_of }

fn main() {
  four_fields = Run {
    name: "Four fields of 12 choices",
    fields: ["w", "x", "y", "z"],
    choices: 12,
    catches: 5_000,
    tables: year_of([
      ("area", "x"),
      ("area", "y"),
      ("area", "z"),
      ("w", "x"),
      ("y", "z"),
      ("x", "y"),
    ]),
  }

  two_fields = Run {
    name: "Two fields of 16 choices, with late catches",
    fields: ["w", "x"],
    choices: 16,
    catches: 5_000,
    tables: year_of([
      ("w", "x"),
      ("area", "x"),
      ("area", "month"),
      ("month", "x"),
      ("month", "w"),
      ("area", "w"),
    ]),
    late: 25,
  }

  if four_fields.publish_all() != 20_539_079.092 { panic("the figures have changed") }
  if two_fields.publish_all() != 19_041_908.026 { panic("the figures have changed") }
}
