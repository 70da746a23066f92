// Tables and catches for the tests that build a State themselves, with no server.
import time { Date }
import server/private_rows { Private }
import ./layout { Axis, Definition, Period }
import ./logbook { Catch, CatchWeight, Number, Value }
import ./names { Label, Name }
import ./state { Figures, Stage, State, SummaryTable }
import ./tally { Limits }

pub fn day(text: Str) -> Date { Date.read(text) else panic("that's a date") }

pub fn period_of(from: Str, to: Str) -> Period { Period { from: day(from), to: day(to) } }

// The days are in January 2026, and the 1st is number 0.
pub fn days(first: Int, last: Int) -> Period {
  period_of("2026-01-{(first + 1).zero_pad(2)}", "2026-01-{(last + 1).zero_pad(2)}")
}

pub fn table_of(
  from: Str,
  to: Str,
  rows: Axis = :area,
  columns: Axis = :month,
  limits: Limits = Limits { min_divers: 3, max_share_percent: 60 },
) -> Definition {
  Definition { title: "Sample", period: period_of(from, to), rows, columns, limits }
}

pub fn figures_of(grams: Int) -> Figures { Figures { rows: [], columns: [], weights: [[grams]] } }

// If it was published, it gets figures that have nothing to do with the logs.
pub fn put_table(edit state: State, id: Str, definition: Definition, stage: Stage = :planned) {
  state.tables.put(id, SummaryTable { definition, stage })
  if stage.was_published() { state.figures.put(id, figures_of(1)) }
}

pub fn catch_of(
  date: Str,
  area: Label = "13A",
  kg: CatchWeight = 1,
  species: Str? = none,
  hours: Number? = none,
  late_after: Size? = none,
) -> Catch {
  var fields = Map<Name, Value>()
  if species is some(choice) { fields["species"] = :text(choice) }
  if hours is some(number) { fields["hours"] = :number(number) }
  Catch { date: day(date), area, kg, fields, late_after }
}

// Adds the catch to the diver's log, or puts it in place of the one that has this id.
pub fn log(edit state: State, diver: Str, logged: Catch, id: Str? = none) {
  new_id = "{state.catches.size()}"
  state.catches.put((diver, id else new_id), Private(diver, logged))
}
