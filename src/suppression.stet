// Hides more cells, so that totals don't give away the sensitive ones.
import ./cycles
import ./grid { Cell, Grid, Line, total }
import ./summary { Summary, Weights, is_covered, shows_only_safe_sums }
import ./tally { Entry, Limits }

pub fn safe_weights(entries: [Entry], rows: Size, columns: Size, limits: Limits) -> Weights {
  claim result.size == rows + 1 and every line in result { line.size == columns + 1 }
  claim shows_only_safe_sums(result, entries, limits)
  claim every row in 0..=rows { is_covered(result, entries, limits, :row(row), columns) }
  claim every column in 0..=columns { is_covered(result, entries, limits, :column(column), rows) }

  var draft = Summary(Grid(rows, columns, entries), limits)
  cycles.hide_cycles(edit draft)
  lines = draft.grid.lines()

  // Hiding a cell to cover one line can expose another. Every round hides a cell, and a table
  // that's all hidden exposes nothing, so this ends.
  while lines.any(line => draft.is_exposed(line)) {
    for line in lines {
      while draft.is_exposed(line) { draft.hide(best_cover(draft, line)) }
    }

    cycles.hide_cycles(edit draft)
  }

  draft.weights
}

// Proposes a visible cell to hide in an exposed line. Any would be safe, so this only decides how
// much of the table is left to read.
fn best_cover(draft: Summary, line: Line) -> Cell {
  visible = draft.grid.parts(line).filter(at => not draft.is_hidden(line.cell(at)))
  heaviest = visible.max_by(at => draft.grid.at(line.cell(at)).grams) else return line.cell(total)

  // The first hidden cell in a crossing line will need a cover of its own.
  cheapest_first = visible.sorted_by(at => {
    (is_all_visible(draft, line.crossing(at)), draft.grid.at(line.cell(at)).grams)
  })

  remainder = draft.remainder(line)
  for at in cheapest_first {
    var widened = copy remainder.catches
    widened.merge(draft.grid.at(line.cell(at)))
    if widened.is_safe(draft.limits) { return line.cell(at) }
  }

  line.cell(heaviest)
}

fn is_all_visible(draft: Summary, line: Line) -> Bool {
  not draft.grid.parts(line).any(at => draft.is_hidden(line.cell(at)))
}
