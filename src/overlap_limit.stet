// Limits how many tables can be linked by the days that they share, since overlap.stet has to check
// each new one against all the others.
import ./layout { Axis, Definition, Period }
import ./state { State }

// For tables that have to be checked together. It allows 18 of 100 areas by any axis over a year.
const max_linked_cells = 200_000

// Even the smallest table adds to the work for every catch that it counts.
const min_table_cells = 2_000

// Closing tables count too, or several publishes at once could pass the limit together.
pub fn has_too_much_overlap(state: State, definition: Definition) -> Bool {
  others = state.closed_with(definition.period)
    .map(id => state.tables.get(id)?.definition else panic("it was just found"))
  not others.is_empty()
    and (others + [definition]).sum(it => cell_count(state, it)) > max_linked_cells
}

fn cell_count(state: State, definition: Definition) -> Int {
  Definition { rows, columns, period, .. } = definition
  max(
    min_table_cells,
    (most_lines(state, rows, period) + 1) * (most_lines(state, columns, period) + 1),
  )
}

// This counts "(not given)" whether or not a catch needs it, so that a refusal says nothing about
// the logs. It counts "(other areas)" in the same way.
fn most_lines(state: State, axis: Axis, period: Period) -> Int {
  match axis {
    :area => state.areas.size()
    :month => period.from.year_month().months_until(period.to.year_month()) + 1
    :year => Int(period.to.year) - period.from.year + 1
    :grouping(name) => (state.groupings.get(name)?.groups.size else panic("it's in use")) + 1
    :field(name) => (state.fields.get(name)?.choices.size else panic("it's never removed")) + 1
  }
}
