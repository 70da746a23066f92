// Stops a hidden catch from being worked out by combining several rows and columns.
//
// Think of each row and column as a point, and each hidden cell as a link between its two. Along a
// cycle of links, weight can be moved around without changing anything that's shown. A cell that's
// on no cycle has only one possible weight. Empty cells aren't links, since rivals may know of
// them.
//
// A cycle has to change a diver's own sum too, so one through a cell that they have to themselves
// can't use another such cell of theirs.
//
// An insider knows their own catches, so to them a cell has only everyone else's, and one that they
// have to themselves is empty.
part cycles_proof

import graph
import ./grid { Cell, Grid, entries_in, total }
import ./links { Heights, Link, Secret, has_ways_around, weak_links }
import ./rival { Mix, gives_nothing_away, is_hidden_in, is_in, must_keep_cell, must_keep_divers }
import ./summary { Summary }
import ./tally { Entry, Limits, divers_of, is_safe_to_show }

// A link costs nothing if it's hidden already. These keep down first the number of cells that are
// lost, and then their weight.
const cell_cost = 1_000_000
const total_cost = 3 * cell_cost
const whole_weight_cost = cell_cost / 4
const prohibitive_cost: u32 = 1 << 31

// Hides the cheapest cycle through each hidden catch that isn't on one.
pub fn hide_cycles(edit draft: Summary, insider: Int?) {
  claim identical(draft.grid, old draft.grid) and draft.limits == old draft.limits
  claim every cell: Cell {
    if is_hidden_in(old draft.weights, cell) { is_hidden_in(draft.weights, cell) }
  }

  weak = weak_links_in(draft, insider)
  if weak.is_empty() { return }

  cells = cells_with_catches(draft.grid, insider)
  possible = cells.map(cell => link_of(draft, insider, cell))
  ends = possible.map(link => (Int(link.from), Int(link.to)))
  network = graph.Network.undirected(draft.grid.rows + draft.grid.columns + 2, ends)
    else panic("each link is between two of the table's lines")
  var costs = cells.map(cell => cost_of_hiding(draft, cell))
  for link in weak {
    costs_around = List.filled_by(costs.size, at => {
      if possible[at].secret == link.secret { prohibitive_cost } else { costs[at] }
    })

    way_around =
      network.shortest_path(link.from, link.to, costs_around) else panic("the totals lead back")
    for at in way_around.edges {
      draft.hide(cells[at])
      costs[at] = 0
    }
  }
}

pub fn weak_links_in(draft: Summary, insider: Int?) -> List<Link> {
  claim if result.is_empty() {
    gives_nothing_away(draft.weights, draft.grid.entries, draft.limits, insider)
  }

  cells = cells_with_catches(draft.grid, insider).filter(cell => draft.is_hidden(cell))
  hidden = cells.map(cell => link_of(draft, insider, cell))
  weak = weak_links(hidden)
  if weak.is_empty() {
    proof rival_gets_nothing(draft, insider, hidden, cells)
  }

  weak
}

// The columns are numbered after the rows.
fn link_of(draft: Summary, insider: Int?, cell: Cell) -> Link {
  claim if has_catches(draft.grid, insider, cell) { stands_for(result, draft, insider, cell) }

  secret = secret_of(draft, insider, cell)
  Link { from: cell.row, to: draft.grid.rows + 1 + cell.column, secret }
}

// A hidden total gives a rival nothing to subtract from, so it's cover even if it's one diver's.
fn secret_of(draft: Summary, insider: Int?, cell: Cell) -> Secret? {
  claim is_right_secret(result, draft, insider, cell)

  catches = draft.grid.at(cell)
  if insider is not none and catches.is_safe(draft.limits) { return none }
  if cell.row == total or cell.column == total { return :cell(cell) }
  if catches.only_other(insider) is some(diver) { :diver(diver) } else { :cell(cell) }
}

fn cells_with_catches(counted: Grid, insider: Int?) -> List<Cell> {
  claim every cell: Cell { result.has(cell) == has_catches(counted, insider, cell) }

  var cells = List<Cell>()
  for row, tallies in counted.tallies {
    invariant every cell: Cell {
      cells.has(cell) == (has_catches(counted, insider, cell) and cell.row < row)
    }

    for column, catches in tallies {
      invariant every cell: Cell {
        cells.has(cell)
          == (has_catches(counted, insider, cell)
            and (cell.row < row or cell.row == row and cell.column < column))
      }

      if catches.has_others(insider) { cells.push(Cell { row, column }) }
    }
  }

  cells
}

fn cost_of_hiding(draft: Summary, cell: Cell) -> u32 {
  if draft.is_hidden(cell) { return 0 }
  whole = draft.grid.at(Cell { row: total, column: total }).grams
  by_weight = draft.grid.at(cell).grams.mul_div(whole_weight_cost, whole, :down)
    else panic("a cell weighs no more than the table")
  u32(by_weight + if cell.row == total or cell.column == total { total_cost } else { cell_cost })
}
