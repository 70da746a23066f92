// A two-way table with nothing hidden yet. Totals are cells like any other: row 0 has each column's
// total, column 0 has each row's, and the grand total is where they meet.
import ./tally { Entry, Tally }

pub const total = 0

pub data Cell { row: Int, column: Int }

// The entries that count toward a cell.
pub spec fn entries_in(entries: [Entry], row: Int, column: Int) -> [Entry] {
  entries.filter(entry => {
    (row == total or row == entry.row) and (column == total or column == entry.column)
  })
}

// `rows` and `columns` don't count the totals.
pub type Grid {
  pub readonly rows: Size,
  pub readonly columns: Size,
  pub readonly entries: ProofOnly<List<Entry>>,
  pub readonly tallies: List<List<Tally>>,
}
  claim @tallies.size == @rows + 1 and every line in @tallies { line.size == @columns + 1 }
  claim every row in 0..=@rows {
    every column in 0..=@columns {
      @tallies[row][column].entries == entries_in(@entries, row, column)
    }
  }

pub fn Grid.new(rows: Size, columns: Size, entries: [Entry]) -> Grid {
  claim result.rows == rows and result.columns == columns and result.entries == entries

  tallies = List.filled(rows + 1, List.filled(columns + 1, Tally.new()))
  var grid = Grid { rows, columns, entries: proof_only([]), tallies }
  for entry in entries { grid.add(entry) }
  grid
}

fn Grid.add(edit self, entry: Entry) {
  claim @rows == old @rows and @columns == old @columns and @entries == old @entries + [entry]

  @entries = proof_only(@entries + [entry])
  @tallies[entry.row][entry.column].add(entry)
  @tallies[entry.row][total].add(entry)
  @tallies[total][entry.column].add(entry)
  @tallies[total][total].add(entry)
}

pub fn Grid.at(self, cell: Cell) -> read Tally { @tallies[cell.row][cell.column] }
