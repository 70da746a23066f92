import ./layout { Definition, Period }
import ./state { Area, Figures, Stage, SummaryTable }
import ./tally { Limits }

fn day(text: Str) -> Date { Date.read(text) else panic("that's a date") }

fn add_table(edit state: State, from: Str, to: Str, stage: Stage) {
  period = Period { from: day(from), to: day(to) }
  limits = Limits { min_divers: 3, max_share_percent: 60 }
  definition = Definition { title: "Days", period, rows: :area, columns: :month, limits }
  state.tables.put(from, SummaryTable { definition, stage })
  if stage.was_published() {
    state.figures.put(from, Figures { rows: [], columns: [], weights: [] })
  }
}

fn checked_late(state: State, date: Str) -> Catch {
  new = NewCatch { date: day(date), area: "A", kg: 1, late: true }
  checked_catch(state, new, day("2027-01-01").start_of_day(), may_be_late: true)
}

test "a closing table holds up late catches on its own days, and on no others" {
  var state = State {}
  state.areas.put("A", Area {})
  add_table(edit state, "2026-01-01", "2026-01-31", each(:published, :deleted))
  add_table(edit state, "2026-01-31", "2026-02-01", :closing)
  add_table(edit state, "2026-01-02", "2026-02-28", :planned)
  expect checked_late(state, "2026-01-30").late_after == 1
  expect checked_late(state, each("2026-01-31", "2026-02-01")) fails error.Error { status: 409, .. }
  expect checked_late(state, "2026-02-02").late_after is none
}
