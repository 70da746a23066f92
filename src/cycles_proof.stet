// Proves that a table with no weak link gives nothing to the rival of rival.stet.
//
// A mix gives each line a height, such that a hidden cell's link is level just if its catches
// cancel out. If all the links but one secret's are level, then so are those, and nothing is left.
part of cycles

// The cell has catches that the rival doesn't know.
spec fn has_catches(counted: Grid, insider: Int?, cell: Cell) -> Bool {
  any entry in counted.entries { insider != entry.diver and is_in(entry, cell) }
}

spec fn is_linked(draft: Summary, insider: Int?, cell: Cell) -> Bool {
  is_hidden_in(draft.weights, cell) and has_catches(draft.grid, insider, cell)
}

// The link joins the cell's lines.
spec fn stands_for(link: Link, draft: Summary, insider: Int?, cell: Cell) -> Bool {
  link.from == cell.row
    and link.to == draft.grid.rows + 1 + cell.column
    and is_right_secret(link.secret, draft, insider, cell)
}

// A cell that has to be kept from the rival has a secret, which is its diver if it has only one.
spec fn is_right_secret(found: Secret?, draft: Summary, insider: Int?, cell: Cell) -> Bool {
  secret = found else return not must_keep_cell(draft.grid.entries, draft.limits, insider, cell)
  is_secret_of(secret, draft.grid, insider, cell) and every diver: Int {
    if has_catches(draft.grid, insider, cell)
        and is_secret_of(:diver(diver), draft.grid, insider, cell) {
      secret == :diver(diver)
    }
  }
}

spec fn is_secret_of(secret: Secret, counted: Grid, insider: Int?, cell: Cell) -> Bool {
  match secret {
    :cell(own) => own == cell
    :diver(diver) => cell.row != total and cell.column != total and every entry in counted.entries {
      if is_in(entry, cell) { insider == entry.diver or entry.diver == diver }
    }
  }
}

spec fn must_keep(draft: Summary, insider: Int?, secret: Secret) -> Bool {
  match secret {
    :cell(cell) => must_keep_cell(draft.grid.entries, draft.limits, insider, cell)
    :diver(_) => must_keep_divers(draft.limits, insider)
  }
}

spec fn is_level_at(heights: Heights, rows: Int, cell: Cell) -> Bool {
  heights.at(cell.row) == heights.at(rows + 1 + cell.column)
}

// What having no weak link says about the cells.
spec fn is_well_linked(draft: Summary, insider: Int?) -> Bool {
  every heights: Heights {
    every secret: Secret {
      if must_keep(draft, insider, secret) and are_others_level(draft, insider, heights, secret) {
        are_all_level(draft, insider, heights)
      }
    }
  }
}

spec fn are_others_level(draft: Summary, insider: Int?, heights: Heights, secret: Secret) -> Bool {
  every cell: Cell {
    if is_linked(draft, insider, cell) and not is_secret_of(secret, draft.grid, insider, cell) {
      is_level_at(heights, draft.grid.rows, cell)
    }
  }
}

spec fn are_all_level(draft: Summary, insider: Int?, heights: Heights) -> Bool {
  every cell: Cell {
    if is_linked(draft, insider, cell) { is_level_at(heights, draft.grid.rows, cell) }
  }
}

spec fn are_links_of(found: [Link], cells: [Cell], draft: Summary, insider: Int?) -> Bool {
  found.size == cells.size
    and (every cell: Cell { cells.has(cell) == is_linked(draft, insider, cell) })
    and every at in 0..cells.size { stands_for(found[at], draft, insider, cells[at]) }
}

// How far from level a mix leaves a cell's link.
spec fn slope(mix: Mix, cell: Cell) -> Int {
  if cell.row == total or cell.column == total { return mix.factor(cell.row, cell.column) }
  mix.factor(cell.row, total) + mix.factor(total, cell.column) + mix.factor(total, total)
}

spec fn height_of(mix: Mix, rows: Int, point: Int) -> Int {
  if point == total { return -mix.factor(total, total) }
  if point <= rows { return mix.factor(point, total) }
  column = point - rows - 1
  if column == total { 0 } else { -mix.factor(total, total) - mix.factor(total, column) }
}

proof fn no_slope_is_alone(draft: Summary, insider: Int?, mix: Mix, secret: Secret, target: Cell) {
  require is_well_linked(draft, insider), is_linked(draft, insider, target)
  require must_keep(draft, insider, secret)
  require every cell: Cell {
    if is_linked(draft, insider, cell) and not is_secret_of(secret, draft.grid, insider, cell) {
      slope(mix, cell) == 0
    }
  }

  claim slope(mix, target) == 0

  rows = draft.grid.rows
  heights = Heights {
    of_points: range_list(0, rows + draft.grid.columns + 2)
      .map(point => height_of(mix, rows, point)),
  }

  prove every cell: Cell {
    if is_linked(draft, insider, cell) {
      is_level_at(heights, rows, cell) == (slope(mix, cell) == 0)
    }
  }

  prove are_others_level(draft, insider, heights, secret)
  prove are_all_level(draft, insider, heights)
}

proof fn catch_cancels_out(draft: Summary, insider: Int?, mix: Mix, diver: Int, own: Entry) {
  require is_well_linked(draft, insider), must_keep_divers(draft.limits, insider)
  require mix.uses_only_shown(draft.weights), draft.grid.entries.has(own), insider != own.diver
  require every entry in draft.grid.entries {
    insider == entry.diver or entry.diver == diver or mix.times_counted(entry) == 0
  }

  claim mix.times_counted(own) == 0

  cell = Cell { row: own.row, column: own.column }
  if is_hidden_in(draft.weights, cell) {
    no_slope_is_alone(draft, insider, mix, :diver(diver), cell)
  } else {
    has_another_diver(
      entries_in(draft.grid.entries, own.row, own.column),
      draft.limits,
      insider,
      diver,
    )
  }
}

proof fn has_another_diver(entries: [Entry], limits: Limits, insider: Int?, diver: Int) {
  require is_safe_to_show(entries, limits), must_keep_divers(limits, insider)
  claim any entry in entries { insider != entry.diver and entry.diver != diver }

  divers = divers_of(entries)
  prove divers[0] != divers[1] and divers.has(divers[0]) and divers.has(divers[1])
  if insider is not none {
    prove divers[0] != divers[2] and divers[1] != divers[2] and divers.has(divers[2])
  }
}

proof fn diver_is_not_singled_out(draft: Summary, insider: Int?, mix: Mix, diver: Int) {
  require is_well_linked(draft, insider), must_keep_divers(draft.limits, insider)
  claim not (mix.uses_only_shown(draft.weights)
    and mix.singles_out(draft.grid.entries, insider, diver))

  if mix.uses_only_shown(draft.weights) and mix.singles_out(draft.grid.entries, insider, diver) {
    prove every entry in draft.grid.entries {
      if insider != entry.diver { mix.times_counted(entry) == 0 }
    } by {
      catch_cancels_out(draft, insider, mix, diver, entry)
    }
  }
}

proof fn cell_is_not_solvable(draft: Summary, insider: Int?, mix: Mix, cell: Cell, times: Int) {
  require is_well_linked(draft, insider), is_hidden_in(draft.weights, cell)
  require must_keep(draft, insider, :cell(cell))
  claim not (mix.uses_only_shown(draft.weights)
    and mix.solves_for(draft.grid.entries, insider, cell, times))

  if mix.uses_only_shown(draft.weights)
      and mix.solves_for(draft.grid.entries, insider, cell, times) {
    balanced = Mix { factors: mix.factors.with_entry((cell.row, cell.column), -times) }

    // Subtracting the cell itself would cancel every catch, and leave just its own link sloping.
    prove every entry in draft.grid.entries {
      insider == entry.diver or balanced.times_counted(entry) == 0
    }

    no_slope_is_alone(draft, insider, balanced, :cell(cell), cell)
  }
}

// A cell that has only the insider and one other diver is sensitive, so its link has that secret.
proof fn lone_cell_is_kept(draft: Summary, insider: Int?, diver: Int, cell: Cell) {
  require must_keep_divers(draft.limits, insider)
  claim if is_secret_of(:diver(diver), draft.grid, insider, cell) {
    must_keep_cell(draft.grid.entries, draft.limits, insider, cell)
  }

  own = entries_in(draft.grid.entries, cell.row, cell.column)
  if is_safe_to_show(own, draft.limits) { has_another_diver(own, draft.limits, insider, diver) }
}

proof fn all_are_level(
  draft: Summary,
  insider: Int?,
  found: [Link],
  cells: [Cell],
  heights: Heights,
  secret: Secret,
) {
  require are_links_of(found, cells, draft, insider), has_ways_around(found)
  require must_keep(draft, insider, secret), are_others_level(draft, insider, heights, secret)
  claim are_all_level(draft, insider, heights)

  match secret {
    :diver(diver) => {
      prove every at in 0..cells.size {
        found[at].secret == secret or heights.is_level(found[at])
      } by {
        lone_cell_is_kept(draft, insider, diver, cells[at])
      }
    }
    :cell(cell) => {
      own = if cells.find(cell) is some(at) { found[at].secret else secret } else { secret }
      prove heights.are_level_except(found, own)
    }
  }
}

proof fn rival_gets_nothing(draft: Summary, insider: Int?, found: [Link], cells: [Cell]) {
  require are_links_of(found, cells, draft, insider), has_ways_around(found)
  claim gives_nothing_away(draft.weights, draft.grid.entries, draft.limits, insider)

  prove every heights: Heights {
    every secret: Secret {
      if must_keep(draft, insider, secret) and are_others_level(draft, insider, heights, secret) {
        are_all_level(draft, insider, heights)
      }
    }
  } by {
    all_are_level(draft, insider, found, cells, heights, secret)
  }

  prove every mix: Mix {
    every diver: Int {
      if must_keep_divers(draft.limits, insider) {
        not (mix.uses_only_shown(draft.weights)
          and mix.singles_out(draft.grid.entries, insider, diver))
      }
    }
  } by {
    diver_is_not_singled_out(draft, insider, mix, diver)
  }

  prove every mix: Mix {
    every cell: Cell {
      every times: Int {
        if is_hidden_in(draft.weights, cell) and must_keep(draft, insider, :cell(cell)) {
          not (mix.uses_only_shown(draft.weights)
            and mix.solves_for(draft.grid.entries, insider, cell, times))
        }
      }
    }
  } by {
    cell_is_not_solvable(draft, insider, mix, cell, times)
  }
}
