// Proves that a table with no weak link gives nothing to the rival of rival.stet.
//
// A mix gives each line a height, such that a hidden cell's link is level just if its catches
// cancel out. If all the links but one secret's are level, then so are those, and nothing is left.
part of cycles

spec fn has_catches(counted: Grid, cell: Cell) -> Bool {
  any entry in counted.entries { is_in(entry, cell) }
}

proof fn catches_have_weight(counted: Grid, cell: Cell) {
  claim has_catches(counted, cell)
    == (tally.weight_of(entries_in(counted.entries, cell.row, cell.column)) > 0)
}

spec fn is_linked(draft: Summary, cell: Cell) -> Bool {
  is_hidden_in(draft.weights, cell) and has_catches(draft.grid, cell)
}

// The link joins the cell's lines, and goes by its diver if it has only one.
spec fn stands_for(link: Link, counted: Grid, cell: Cell) -> Bool {
  link.from == cell.row
    and link.to == counted.rows + 1 + cell.column
    and is_secret_of(link.secret, counted, cell)
    and every diver: Int {
      if is_secret_of(:diver(diver), counted, cell) { link.secret == :diver(diver) }
    }
}

spec fn is_secret_of(secret: Secret, counted: Grid, cell: Cell) -> Bool {
  match secret {
    :cell(own) => own == cell
    :diver(diver) => cell.row != total and cell.column != total and every entry in counted.entries {
      if is_in(entry, cell) { entry.diver == diver }
    }
  }
}

spec fn is_level_at(heights: Heights, rows: Int, cell: Cell) -> Bool {
  heights.at(cell.row) == heights.at(rows + 1 + cell.column)
}

// What having no weak link says about the cells.
spec fn is_well_linked(draft: Summary) -> Bool {
  every heights: Heights {
    every secret: Secret {
      if are_others_level(draft, heights, secret) { are_all_level(draft, heights) }
    }
  }
}

spec fn are_others_level(draft: Summary, heights: Heights, secret: Secret) -> Bool {
  every cell: Cell {
    if is_linked(draft, cell) and not is_secret_of(secret, draft.grid, cell) {
      is_level_at(heights, draft.grid.rows, cell)
    }
  }
}

spec fn are_all_level(draft: Summary, heights: Heights) -> Bool {
  every cell: Cell {
    if is_linked(draft, cell) { is_level_at(heights, draft.grid.rows, cell) }
  }
}

spec fn are_links_of(found: [Link], cells: [Cell], draft: Summary) -> Bool {
  found.size == cells.size
    and (every cell: Cell { cells.has(cell) == is_linked(draft, cell) })
    and every at in 0..cells.size { stands_for(found[at], draft.grid, cells[at]) }
}

// How far from level a mix leaves a cell's link.
spec fn slope(mix: Mix, cell: Cell) -> Int {
  if cell.row == total or cell.column == total { return mix.factor(cell.row, cell.column) }
  mix.factor(cell.row, total) + mix.factor(total, cell.column) + mix.factor(total, total)
}

spec fn height_of(mix: Mix, rows: Int, point: Int) -> Int {
  if point == total { return -mix.factor(total, total) }
  if point <= rows { return mix.factor(point, total) }
  column = point - rows - 1
  if column == total { 0 } else { -mix.factor(total, total) - mix.factor(total, column) }
}

proof fn no_slope_is_alone(draft: Summary, mix: Mix, secret: Secret, target: Cell) {
  require is_well_linked(draft), is_linked(draft, target)
  require every cell: Cell {
    if is_linked(draft, cell) and not is_secret_of(secret, draft.grid, cell) {
      slope(mix, cell) == 0
    }
  }

  claim slope(mix, target) == 0

  rows = draft.grid.rows
  heights = Heights {
    of_points: range_list(0, rows + draft.grid.columns + 2)
      .map(point => height_of(mix, rows, point)),
  }

  prove every cell: Cell {
    if is_linked(draft, cell) { is_level_at(heights, rows, cell) == (slope(mix, cell) == 0) }
  }

  prove are_others_level(draft, heights, secret)
  prove are_all_level(draft, heights)
}

proof fn catch_cancels_out(draft: Summary, mix: Mix, diver: Int, own: Entry) {
  require is_well_linked(draft), mix.uses_only_shown(draft.weights), draft.grid.entries.has(own)
  require every entry in draft.grid.entries {
    entry.diver == diver or mix.times_counted(entry) == 0
  }

  claim mix.times_counted(own) == 0

  cell = Cell { row: own.row, column: own.column }
  if is_hidden_in(draft.weights, cell) {
    no_slope_is_alone(draft, mix, :diver(diver), cell)
  } else {
    has_another_diver(entries_in(draft.grid.entries, own.row, own.column), draft.limits, diver)
  }
}

proof fn has_another_diver(entries: [Entry], limits: Limits, diver: Int) {
  require is_safe_to_show(entries, limits)
  claim any entry in entries { entry.diver != diver }

  divers = divers_of(entries)
  prove divers[0] != divers[1] and divers.has(divers[0]) and divers.has(divers[1])
}

proof fn diver_is_not_singled_out(draft: Summary, mix: Mix, diver: Int) {
  require is_well_linked(draft)
  claim not (mix.uses_only_shown(draft.weights) and mix.singles_out(draft.grid.entries, none, diver))

  if mix.uses_only_shown(draft.weights) and mix.singles_out(draft.grid.entries, none, diver) {
    prove every entry in draft.grid.entries { mix.times_counted(entry) == 0 } by {
      catch_cancels_out(draft, mix, diver, entry)
    }
  }
}

proof fn cell_is_not_solvable(draft: Summary, mix: Mix, cell: Cell, times: Int) {
  require is_well_linked(draft)
  claim not (mix.uses_only_shown(draft.weights)
    and is_hidden_in(draft.weights, cell)
    and mix.solves_for(draft.grid.entries, none, cell, times))

  if mix.uses_only_shown(draft.weights)
      and is_hidden_in(draft.weights, cell)
      and mix.solves_for(draft.grid.entries, none, cell, times) {
    balanced = Mix { factors: mix.factors.with_entry((cell.row, cell.column), -times) }

    // Subtracting the cell itself would cancel every catch, and leave just its own link sloping.
    prove every entry in draft.grid.entries { balanced.times_counted(entry) == 0 }
    no_slope_is_alone(draft, balanced, :cell(cell), cell)
  }
}

proof fn rival_gets_nothing(draft: Summary, found: [Link], cells: [Cell]) {
  require are_links_of(found, cells, draft), has_ways_around(found)
  claim gives_nothing_away(draft.weights, draft.grid.entries, draft.limits, none)

  prove every heights: Heights {
    every secret: Secret {
      if are_others_level(draft, heights, secret) { are_all_level(draft, heights) }
    }
  }

  prove every mix: Mix {
    every diver: Int {
      not (mix.uses_only_shown(draft.weights) and mix.singles_out(draft.grid.entries, none, diver))
    }
  } by {
    diver_is_not_singled_out(draft, mix, diver)
  }

  prove every mix: Mix {
    every cell: Cell {
      every times: Int {
        not (mix.uses_only_shown(draft.weights)
          and is_hidden_in(draft.weights, cell)
          and mix.solves_for(draft.grid.entries, none, cell, times))
      }
    }
  } by {
    cell_is_not_solvable(draft, mix, cell, times)
  }
}
