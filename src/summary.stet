// A table as members will see it. It starts with its sensitive cells hidden, and all that can be
// done to it is to hide more.
import ./grid { Cell, Grid, Line, entries_in, total }
import ./tally { Entry, Limits, Tally, effort_of, is_safe_to_show, weight_of }

// The grams in each cell, by row and then column, or none where it's hidden. As in a Grid, the
// totals are in row 0 and column 0.
pub type Weights = List<List<Int?>>

// The same for efforts, in millionths.
pub type Efforts = List<List<Int?>>

pub type Summary {
  pub readonly grid: Grid,
  pub readonly limits: Limits,
  pub readonly weights: Weights,
}
  claim @weights.size == @grid.rows + 1
    and every line in @weights { line.size == @grid.columns + 1 }
  claim shows_only_safe_sums(@weights, @grid.entries, @limits)

// Whatever is shown is the exact sum of its entries, and has enough divers and no dominant one.
pub spec fn shows_only_safe_sums(weights: Weights, entries: [Entry], limits: Limits) -> Bool {
  every row, line in weights {
    every column, weight in line {
      if weight is some(grams) {
        grams == weight_of(entries_in(entries, row, column))
          and is_safe_to_show(entries_in(entries, row, column), limits)
      }
    }
  }
}

// An effort is shown just where a weight is, and is the exact sum of the same entries.
pub spec fn are_efforts_beside(efforts: Efforts, weights: Weights, entries: [Entry]) -> Bool {
  efforts.size == weights.size and every row, line in efforts {
    line.size == weights[row].size and every column, effort in line {
      match effort {
        none => weights[row][column] is none
        some(sum) =>
          weights[row][column] is not none and sum == effort_of(entries_in(entries, row, column))
      }
    }
  }
}

pub fn efforts_beside(weights: Weights, grid: Grid) -> Efforts {
  claim are_efforts_beside(result, weights, grid.entries)

  List.filled_by(weights.size, row => List.filled_by(weights[row].size, column => {
    weights[row][column].map(_ => grid.at(Cell { row, column }).effort)
  }))
}

pub fn Summary.new(take grid: Grid, limits: Limits) -> Summary {
  weights = grid.tallies.map(line => line.map(cell => if cell.is_safe(limits) {
    some(cell.grams)
  } else {
    none
  }))

  Summary { grid, limits, weights }
}

pub fn Summary.is_hidden(self, cell: Cell) -> Bool { @weights[cell.row][cell.column] is none }

pub fn Summary.hide(edit self, cell: Cell) { @weights[cell.row][cell.column] = none }

// Subtracting a line's visible parts from its total gives the sum of its hidden ones. So that has
// to be a sum of several cells, and safe to show itself: two cells of one diver's don't cover each
// other.
pub spec fn is_covered(
  weights: Weights,
  entries: [Entry],
  limits: Limits,
  line: Line,
  parts: Int,
) -> Bool {
  count = hidden_count(weights, line, parts)
  is_hidden_at(weights, line, total)
    or count == 0
    or count > 1 and is_safe_to_show(hidden_entries(weights, entries, line, parts), limits)
}

spec fn is_hidden_at(weights: Weights, line: Line, at: Int) -> Bool {
  match line {
    :row(row) => weights.get(row) is some(cells) and cells.get(at) is some(none)
    :column(column) => weights.get(at) is some(cells) and cells.get(column) is some(none)
  }
}

// How many of the line's first `parts` parts are hidden.
spec fn hidden_count(weights: Weights, line: Line, parts: Int) -> Int {
  claim result >= 0

  if parts <= 0 { return 0 }
  hidden_count(weights, line, parts - 1) + Int(is_hidden_at(weights, line, parts))
}

// The entries in those hidden parts.
spec fn hidden_entries(weights: Weights, entries: [Entry], line: Line, parts: Int) -> [Entry] {
  if parts <= 0 { return [] }
  earlier = hidden_entries(weights, entries, line, parts - 1)
  if not is_hidden_at(weights, line, parts) { return earlier }
  match line {
    :row(row) => earlier + entries_in(entries, row, parts)
    :column(column) => earlier + entries_in(entries, parts, column)
  }
}

// What a line's hidden parts have between them.
pub data Remainder { cells: Int, catches: Tally }

pub fn Summary.remainder(self, line: Line) -> Remainder {
  claim result.cells == hidden_count(@weights, line, @grid.part_count(line))
  claim result.catches.entries
    == hidden_entries(@weights, @grid.entries, line, @grid.part_count(line))

  var cells = 0, catches = Tally.new()
  for at in 1..@grid.part_count(line) + 1 {
    invariant cells == hidden_count(@weights, line, at - 1)

    // The pool has the entries of the hidden parts so far, and no others.
    invariant catches.entries == hidden_entries(@weights, @grid.entries, line, at - 1)

    if @is_hidden(line.cell(at)) {
      cells += 1
      catches.merge(@grid.at(line.cell(at)))
    }
  }

  Remainder { cells, catches }
}

pub fn Summary.is_exposed(self, line: Line) -> Bool {
  claim result == not is_covered(@weights, @grid.entries, @limits, line, @grid.part_count(line))

  if @is_hidden(line.cell(total)) { return false }
  Remainder { cells, catches } = @remainder(line)
  cells == 1 or cells > 1 and not catches.is_safe(@limits)
}
