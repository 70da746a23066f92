// What a rival can work out by adding and subtracting a table's weights. Only claims use this.
import ./grid { Cell, total }
import ./summary { Weights }
import ./tally { Entry }

// How many times the rival adds each cell or total. A negative factor subtracts it.
pub spec data Mix { factors: SpecMap<(Int, Int), Int> }

pub spec fn Mix.factor(self, row: Int, column: Int) -> Int { @factors.get((row, column)) else 0 }

pub spec fn Mix.uses_only_shown(self, weights: Weights) -> Bool {
  every row, line in weights {
    every column, weight in line { weight is not none or @factor(row, column) == 0 }
  }
}

// A catch is in its own cell and three totals.
pub spec fn Mix.times_counted(self, entry: Entry) -> Int {
  @factor(entry.row, entry.column)
    + @factor(entry.row, total)
    + @factor(total, entry.column)
    + @factor(total, total)
}

// Everyone else's catches cancel out, and some of this diver's don't.
pub spec fn Mix.singles_out(self, entries: [Entry], diver: Int) -> Bool {
  (every entry in entries { entry.diver == diver or @times_counted(entry) == 0 })
    and any entry in entries { @times_counted(entry) != 0 }
}

pub spec fn is_in(entry: Entry, cell: Cell) -> Bool {
  (cell.row == total or cell.row == entry.row)
    and (cell.column == total or cell.column == entry.column)
}

// The cell has catches, and dividing the mix by `times` gives its weight.
pub spec fn Mix.solves_for(self, entries: [Entry], cell: Cell, times: Int) -> Bool {
  times > 0 and (any entry in entries { is_in(entry, cell) }) and every entry in entries {
    @times_counted(entry) == if is_in(entry, cell) { times } else { 0 }
  }
}

pub spec fn no_diver_is_singled_out(weights: Weights, entries: [Entry]) -> Bool {
  every mix: Mix {
    every diver: Int {
      not (mix.uses_only_shown(weights) and mix.singles_out(entries, diver))
    }
  }
}

pub spec fn is_hidden_in(weights: Weights, cell: Cell) -> Bool {
  weights.get(cell.row) is some(line) and line.get(cell.column) is some(none)
}

pub spec fn no_hidden_cell_is_solvable(weights: Weights, entries: [Entry]) -> Bool {
  every mix: Mix {
    every cell: Cell {
      every times: Int {
        not (mix.uses_only_shown(weights)
          and is_hidden_in(weights, cell)
          and mix.solves_for(entries, cell, times))
      }
    }
  }
}

// A rival who could do nothing would make the two rules empty, so this shows one succeeding. The
// table has one row, and hides only diver 1's column.
pub proof fn plain_subtraction_breaks_both_rules(weights: Weights, entries: [Entry]) {
  require weights == [[8, none, 3], [8, none, 3]]
  require entries == [
    Entry { diver: 1, row: 1, column: 1, grams: 5 },
    Entry { diver: 2, row: 1, column: 2, grams: 3 },
  ]
  claim not no_diver_is_singled_out(weights, entries)
  claim not no_hidden_cell_is_solvable(weights, entries)

  mix = Mix { factors: SpecMap<(Int, Int), Int>().with_entry((1, total), 1).with_entry((1, 2), -1) }
  cell = Cell { row: 1, column: 1 }
  prove mix.uses_only_shown(weights) and mix.singles_out(entries, 1)
  prove is_hidden_in(weights, cell) and mix.solves_for(entries, cell, 1)
}
