// What a rival can work out by adding and subtracting a table's weights. Only claims use this.
//
// An `insider` is a rival who is one of the divers, and so can subtract their own catches too.
import ./grid { Cell, entries_in, total }
import ./summary { Weights }
import ./tally { Entry, Limits, is_safe_to_show }

// How many times the rival adds each cell or total. A negative factor subtracts it.
pub spec data Mix { factors: SpecMap<(Int, Int), Int> }

pub spec fn Mix.factor(self, row: Int, column: Int) -> Int { @factors.get((row, column)) else 0 }

pub spec fn Mix.uses_only_shown(self, weights: Weights) -> Bool {
  every row, line in weights {
    every column, weight in line { weight is not none or @factor(row, column) == 0 }
  }
}

// A catch is in its own cell and three totals.
pub spec fn Mix.times_counted(self, entry: Entry) -> Int {
  @factor(entry.row, entry.column)
    + @factor(entry.row, total)
    + @factor(total, entry.column)
    + @factor(total, total)
}

// Of the catches that the rival doesn't know, some of this diver's are left, and nobody else's.
pub spec fn Mix.singles_out(self, entries: [Entry], insider: Int?, diver: Int) -> Bool {
  (every entry in entries {
    insider == entry.diver or entry.diver == diver or @times_counted(entry) == 0
  }) and any entry in entries { insider != entry.diver and @times_counted(entry) != 0 }
}

pub spec fn is_in(entry: Entry, cell: Cell) -> Bool {
  (cell.row == total or cell.row == entry.row)
    and (cell.column == total or cell.column == entry.column)
}

// The cell has catches that the rival doesn't know, and dividing the mix by `times` gives their
// weight.
pub spec fn Mix.solves_for(self, entries: [Entry], insider: Int?, cell: Cell, times: Int) -> Bool {
  times > 0
    and (any entry in entries { insider != entry.diver and is_in(entry, cell) })
    and every entry in entries {
      insider == entry.diver or @times_counted(entry) == if is_in(entry, cell) { times } else { 0 }
    }
}

pub spec fn is_singled_out(weights: Weights, entries: [Entry], insider: Int?, diver: Int) -> Bool {
  any mix: Mix {
    mix.uses_only_shown(weights) and mix.singles_out(entries, insider, diver)
  }
}

pub spec fn is_solvable(weights: Weights, entries: [Entry], insider: Int?, cell: Cell) -> Bool {
  any mix: Mix {
    any times: Int {
      mix.uses_only_shown(weights) and mix.solves_for(entries, insider, cell, times)
    }
  }
}

pub spec fn is_hidden_in(weights: Weights, cell: Cell) -> Bool {
  weights.get(cell.row) is some(line) and line.get(cell.column) is some(none)
}

// With a minimum of 2, a cell that's shown may be just the insider's and one other diver's.
pub spec fn must_keep_divers(limits: Limits, insider: Int?) -> Bool {
  insider is none or limits.min_divers >= 3
}

// A cell that's hidden only as cover could have been shown, so an insider may learn its weight.
pub spec fn must_keep_cell(entries: [Entry], limits: Limits, insider: Int?, cell: Cell) -> Bool {
  insider is none or not is_safe_to_show(entries_in(entries, cell.row, cell.column), limits)
}

pub spec fn gives_nothing_away(
  weights: Weights,
  entries: [Entry],
  limits: Limits,
  insider: Int?,
) -> Bool {
  (every diver: Int {
    if must_keep_divers(limits, insider) { not is_singled_out(weights, entries, insider, diver) }
  })
    and every cell: Cell {
      if is_hidden_in(weights, cell) and must_keep_cell(entries, limits, insider, cell) {
        not is_solvable(weights, entries, insider, cell)
      }
    }
}

// A rival who could do nothing would make the two rules empty, so this shows one succeeding. The
// table has one row, and hides only diver 1's column.
pub proof fn plain_subtraction_breaks_both_rules(weights: Weights, entries: [Entry]) {
  require weights == [[8, none, 3], [8, none, 3]]
  require entries == [
    Entry { diver: 1, row: 1, column: 1, grams: 5 },
    Entry { diver: 2, row: 1, column: 2, grams: 3 },
  ]
  claim is_singled_out(weights, entries, none, 1)
  claim is_solvable(weights, entries, none, Cell { row: 1, column: 1 })

  mix = Mix { factors: SpecMap<(Int, Int), Int>().with_entry((1, total), 1).with_entry((1, 2), -1) }
  prove mix.solves_for(entries, none, Cell { row: 1, column: 1 }, 1)
}

// Hiding both columns wouldn't stop diver 2.
pub proof fn an_insider_needs_only_the_total(weights: Weights, entries: [Entry]) {
  require weights == [[8, none, none], [8, none, none]]
  require entries == [
    Entry { diver: 1, row: 1, column: 1, grams: 5 },
    Entry { diver: 2, row: 1, column: 2, grams: 3 },
  ]
  claim is_singled_out(weights, entries, 2, 1)
  claim is_solvable(weights, entries, 2, Cell { row: 1, column: 1 })

  mix = Mix { factors: SpecMap<(Int, Int), Int>().with_entry((1, total), 1) }
  prove mix.solves_for(entries, 2, Cell { row: 1, column: 1 }, 1)
}
