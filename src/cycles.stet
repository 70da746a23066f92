// Stops a hidden catch from being worked out by combining several rows and columns.
//
// Think of each row and column as a point, and each hidden cell as a link between its two. Along a
// cycle of links, weight can be moved around without changing anything that's shown. A cell that's
// on no cycle has only one possible weight. Empty cells aren't links, since rivals may know of
// them.
import graph
import ./grid { Cell, Grid, total }
import ./summary { Summary }

// A link costs nothing if it's hidden already. These keep down first the number of cells that are
// lost, and then their weight.
const cell_cost = 1_000_000
const total_cost = 3 * cell_cost
const whole_weight_cost = cell_cost / 4
const prohibitive_cost: u32 = 1 << 31

// Hides the cheapest cycle through each hidden catch that isn't on one.
pub fn hide_cycles(edit draft: Summary) {
  claim identical(draft.grid, old draft.grid) and draft.limits == old draft.limits

  cells = cells_with_catches(draft.grid)
  links = cells.map(cell => (cell.row, draft.grid.rows + 1 + cell.column))
  network = graph.Network.undirected(draft.grid.rows + draft.grid.columns + 2, links)
    else panic("each link is between two of the table's lines")
  var costs = cells.map(cell => cost_of_hiding(draft, cell))

  // Once cycles join two lines, any link between them is on a cycle too.
  var joined = graph.UnionFind.new()
  for link, (row, column) in links {
    if not draft.is_hidden(cells[link]) or joined.find(row) == joined.find(column) { continue }

    costs[link] = prohibitive_cost
    way_back = network.shortest_path(row, column, costs) else panic("the totals lead back")
    costs[link] = 0
    for line in way_back.nodes { _ = joined.union(row, line) }
    for other in way_back.edges {
      draft.hide(cells[other])
      costs[other] = 0
    }
  }
}

fn cells_with_catches(counted: Grid) -> List<Cell> {
  var cells = List<Cell>()
  for row, tallies in counted.tallies {
    for column, catches in tallies {
      if catches.grams > 0 { cells.push(Cell { row, column }) }
    }
  }

  cells
}

fn cost_of_hiding(draft: Summary, cell: Cell) -> u32 {
  if draft.is_hidden(cell) { return 0 }
  whole = draft.grid.at(Cell { row: total, column: total }).grams
  by_weight = draft.grid.at(cell).grams.mul_div(whole_weight_cost, whole, :down)
    else panic("a cell weighs no more than the table")
  u32(by_weight + if cell.row == total or cell.column == total { total_cost } else { cell_cost })
}
