// Turns catches into the weights that members may see.
import ./grid { Cell, Grid, entries_in }
import ./suppression
import ./tally { Entry, Limits, is_safe_to_show, weight_of }

// The grams in each cell, by row and then column, or none where it's hidden. As in a Grid, the
// totals are in row 0 and column 0.
pub type Weights = List<List<Int?>>

pub fn summarize(entries: [Entry], rows: Size, columns: Size, limits: Limits) -> Weights {
  claim result.size == rows + 1 and every line in result { line.size == columns + 1 }

  // Whatever is shown is the exact sum of its entries, and has enough divers and no dominant one.
  claim every row in 0..=rows {
    every column in 0..=columns {
      if result[row][column] is some(grams) {
        grams == weight_of(entries_in(entries, row, column))
          and is_safe_to_show(entries_in(entries, row, column), limits)
      }
    }
  }

  counted = Grid(rows, columns, entries)
  hidden = suppression.cells_to_hide(counted, limits)
  List.filled_by(rows + 1, row => List.filled_by(columns + 1, column => {
    cell = Cell { row, column }
    if hidden.has(cell) { none } else { some(counted.at(cell).grams) }
  }))
}
