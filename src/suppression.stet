// Hides more cells, so that totals don't give away the sensitive ones.
import ./cycles
import ./grid { Cell, Grid, Line, total }
import ./rival { gives_nothing_away, is_hidden_in }
import ./summary { Summary, Weights, is_covered, shows_only_safe_sums }
import ./tally { Entry, Limits }

// All that's promised of a table of these entries.
pub spec fn is_protected(
  weights: Weights,
  entries: [Entry],
  rows: Size,
  columns: Size,
  limits: Limits,
) -> Bool {
  weights.size == rows + 1
    and (every line in weights { line.size == columns + 1 })
    and shows_only_safe_sums(weights, entries, limits)
    and (every row in 0..=rows { is_covered(weights, entries, limits, :row(row), columns) })
    and (every column in 0..=columns {
      is_covered(weights, entries, limits, :column(column), rows)
    })
    and gives_nothing_away(weights, entries, limits, none)
    and every entry in entries { gives_nothing_away(weights, entries, limits, entry.diver) }
}

// `withheld` are cells to hide in any case.
pub fn safe_weights(
  entries: [Entry],
  rows: Size,
  columns: Size,
  limits: Limits,
  withheld: [Cell] = [],
) -> Weights {
  claim is_protected(result, entries, rows, columns, limits)
  claim every cell in withheld { is_hidden_in(result, cell) }

  var draft = Summary(Grid(rows, columns, entries), limits)
  for cell in withheld { draft.hide(cell) }
  cycles.hide_cycles(edit draft, none)
  lines = draft.grid.lines()
  divers = draft.grid.at(Cell { row: total, column: total }).divers()

  // Hiding a cell to cover one line can expose another. Every round hides a cell, and a table
  // that's all hidden exposes nothing, so this ends.
  loop {
    while lines.any(line => draft.is_exposed(line))
        or not cycles.weak_links_in(draft, none).is_empty() {
      for line in lines {
        if not draft.is_exposed(line) { continue }
        for at in best_cover(draft, line) { draft.hide(line.cell(at)) }
      }

      cycles.hide_cycles(edit draft, none)
    }

    // Trying each diver is slow, so it waits until an outsider gets nothing.
    threats = divers.filter(diver => not cycles.weak_links_in(draft, diver).is_empty())
    if threats.is_empty() {
      prove every diver in divers { gives_nothing_away(draft.weights, entries, limits, diver) }
      prove every entry in entries { divers.has(entry.diver) }
      return draft.weights
    }

    // The order affects what's hidden, so it mustn't depend on who they are or who fished first.
    for (_, diver) in threats.map(diver => (places_of(entries, diver), diver)).sorted() {
      cycles.hide_cycles(edit draft, diver)
    }
  }
}

fn places_of(entries: [Entry], diver: Int) -> List<(Int, Int)> {
  own = entries.filter(entry => entry.diver == diver)
  Set.of(own.map(entry => (Int(entry.row), Int(entry.column)))).keys().sorted()
}

// Proposes visible positions to hide in an exposed line. Any would be safe, so this only decides
// how much of the table is left to read.
fn best_cover(draft: Summary, line: Line) -> List<Int> {
  visible = draft.grid.parts(line).filter(at => not draft.is_hidden(line.cell(at)))
  if visible.is_empty() { return [total] }

  // The first hidden cell in a crossing line will need a cover of its own.
  cheapest_first = visible.sorted_by(at => {
    (is_all_visible(draft, line.crossing(at)), draft.grid.at(line.cell(at)).grams)
  })

  var remainder = draft.remainder(line).catches
  for at in cheapest_first {
    var widened = copy remainder
    widened.merge(draft.grid.at(line.cell(at)))
    if widened.is_safe(draft.limits) { return [at] }
  }

  // No single cell is enough to outweigh a dominant diver, so take as few as will.
  var cover = List<Int>()
  for at in visible.sorted_by(at => -draft.grid.at(line.cell(at)).grams) {
    cover.push(at)
    remainder.merge(draft.grid.at(line.cell(at)))
    if remainder.is_safe(draft.limits) { break }
  }

  cover
}

fn is_all_visible(draft: Summary, line: Line) -> Bool {
  not draft.grid.parts(line).any(at => draft.is_hidden(line.cell(at)))
}
