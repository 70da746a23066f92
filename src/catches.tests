import ./samples { day, put_table, table_of }
import ./state { Area }

fn checked_late(state: State, date: Str) -> Catch {
  new = NewCatch { date: day(date), area: "A", kg: 1, late: true }
  checked_catch(state, new, day("2027-01-01").start_of_day(), may_be_late: true)
}

test "a closing table holds up late catches on its own days, and on no others" {
  var state = State {}
  state.areas.put("A", Area {})
  put_table(edit state, "first", table_of("2026-01-01", "2026-01-31"), each(:published, :deleted))
  put_table(edit state, "second", table_of("2026-01-31", "2026-02-01"), :closing)
  put_table(edit state, "third", table_of("2026-01-02", "2026-02-28"), :planned)
  expect checked_late(state, "2026-01-30").late_after == 1
  expect checked_late(state, each("2026-01-31", "2026-02-01")) fails error.Error { status: 409, .. }
  expect checked_late(state, "2026-02-02").late_after is none
}
