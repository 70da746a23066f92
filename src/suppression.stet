// Chooses which cells of a table to hide.
import ./grid { Cell, Grid }
import ./tally { Limits }

pub fn cells_to_hide(grid: Grid, limits: Limits) -> Set<Cell> {
  claim hides_sensitive_cells(grid, limits, result)

  sensitive_cells(grid, limits)
}

pub spec fn hides_sensitive_cells(grid: Grid, limits: Limits, hidden: Set<Cell>) -> Bool {
  every row in 0..=grid.rows {
    every column in 0..=grid.columns {
      hidden.has(Cell { row, column })
        or tally.is_safe_to_show(grid.tallies[row][column].entries, limits)
    }
  }
}

fn sensitive_cells(grid: Grid, limits: Limits) -> Set<Cell> {
  claim hides_sensitive_cells(grid, limits, result)

  var sensitive = Set<Cell>()
  for row, tallies in grid.tallies {
    for column, counted in tallies {
      if not counted.is_safe(limits) { sensitive.add(Cell { row, column }) }
    }
  }

  sensitive
}
