import ./samples { day, put_table, table_of }

fn late_on(state: State, date: Str) -> Size? { lateness(state, day(date), may_be_late: true) }

test "a closing table holds up late catches on its own days, and on no others" {
  var state = State {}
  put_table(edit state, "first", table_of("2026-01-01", "2026-01-31"), each(:published, :deleted))
  put_table(edit state, "second", table_of("2026-01-31", "2026-02-01"), :closing)
  put_table(edit state, "third", table_of("2026-01-02", "2026-02-28"), :planned)
  expect late_on(state, "2026-01-30") == 1
  expect late_on(state, each("2026-01-31", "2026-02-01")) fails error.Error { status: 409, .. }
  expect late_on(state, "2026-02-02") is none
}
