// Checks the definition of a table that the officer wants to plan.
import ./layout { Axis, Definition, Period }
import ./refusals { bad_field }
import ./state { State }
import ./table_views { TableForm }
import ./tally { Limits }

const max_months = 120

pub fn checked_definition(state: State, form: TableForm) -> Definition {
  TableForm { title, from, to, rows, columns, min_divers, max_share_percent, effort, count_late } =
    form
  if to < from { fail bad_field("to", "is before the period starts") }
  if from.year_month().months_until(to.year_month()) >= max_months {
    fail bad_field("to", "makes the period span more than 120 months")
  }

  if rows == columns { fail bad_field("columns", "must differ from the rows") }
  check_axis(state, "rows", rows)
  check_axis(state, "columns", columns)
  period = Period { from, to }
  if lies_within(rows, columns, period) or lies_within(columns, rows, period) {
    fail bad_field("columns", "would make cells that can't have catches")
  }

  if effort is some(name) and state.fields.get(name)?.kind != :number {
    fail bad_field("effort", "isn't a number field")
  }

  limits = Limits { min_divers, max_share_percent }
  Definition { title, period, rows, columns, limits, effort, count_late }
}

// Whether each of `inner`'s lines is within one of `outer`'s. The cells that it has in the others
// are always empty, so they'd be hidden, and the line's only catches with them.
fn lies_within(inner: Axis, outer: Axis, period: Period) -> Bool {
  match (inner, outer) {
    (:area, :grouping(_)) => true
    (:month, :year) => period.from.year != period.to.year
    else => false
  }
}

fn check_axis(state: State, input: Str, axis: Axis) {
  match axis {
    :area | :month | :year => {}
    :grouping(name) => if not state.groupings.has(name) {
      fail bad_field(input, "isn't a known grouping")
    }

    // A number or a text would turn what a diver wrote into a heading.
    :field(name) => if state.fields.get(name)?.kind != :choice {
      fail bad_field(input, "isn't a choice field")
    }
  }
}
