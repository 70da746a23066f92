// A two-way table with nothing hidden yet. Totals are cells like any other: row 0 has each column's
// total, column 0 has each row's, and the grand total is where they meet.
import ./tally { Entry, Tally }

pub const total = 0

pub data Cell { row: Int, column: Int }

// A row or a column, with its total. The totals form a row and a column of their own.
pub type Line = row(Int) | column(Int)

// The line's total is at 0, and its parts follow.
pub fn Line.cell(self, at: Int) -> Cell {
  match self {
    :row(row) => Cell { row, column: at }
    :column(column) => Cell { row: at, column }
  }
}

// The line that crosses this one at `at`.
pub fn Line.crossing(self, at: Int) -> Line {
  match self {
    :row(_) => :column(at)
    :column(_) => :row(at)
  }
}

// The entries that count toward a cell.
pub spec fn entries_in(entries: [Entry], row: Int, column: Int) -> [Entry] {
  entries.filter(entry => {
    (row == total or row == entry.row) and (column == total or column == entry.column)
  })
}

// `rows` and `columns` don't count the totals.
pub type Grid {
  pub readonly rows: Size,
  pub readonly columns: Size,
  pub readonly entries: ProofOnly<List<Entry>>,
  pub readonly tallies: List<List<Tally>>,
}
  claim @tallies.size == @rows + 1 and every line in @tallies { line.size == @columns + 1 }
  claim every entry in @entries { entry.row <= @rows and entry.column <= @columns }
  claim every row in 0..=@rows {
    every column in 0..=@columns {
      @tallies[row][column].entries == entries_in(@entries, row, column)
    }
  }

pub fn Grid.new(rows: Size, columns: Size, entries: [Entry]) -> Grid {
  claim result.rows == rows and result.columns == columns and result.entries == entries

  tallies = List.filled(rows + 1, List.filled(columns + 1, Tally.new()))
  var grid = Grid { rows, columns, entries: proof_only([]), tallies }
  for entry in entries { grid.add(entry) }
  grid
}

fn Grid.add(edit self, entry: Entry) {
  claim @rows == old @rows and @columns == old @columns and @entries == old @entries + [entry]

  @entries = proof_only(@entries + [entry])
  @tallies[entry.row][entry.column].add(entry)
  @tallies[entry.row][total].add(entry)
  @tallies[total][entry.column].add(entry)
  @tallies[total][total].add(entry)
}

pub fn Grid.at(self, cell: Cell) -> read Tally { @tallies[cell.row][cell.column] }

pub fn Grid.part_count(self, line: Line) -> Size {
  match line {
    :row(_) => @columns
    :column(_) => @rows
  }
}

// The positions in a line, without its total.
pub fn Grid.parts(self, line: Line) -> List<Int> {
  List.filled_by(@part_count(line), index => index + 1)
}

pub fn Grid.has(self, line: Line) -> Bool {
  match line {
    :row(row) => 0 <= row <= @rows
    :column(column) => 0 <= column <= @columns
  }
}

pub fn Grid.lines(self) -> List<Line> {
  claim every line: Line { result.has(line) == @has(line) }

  List.filled_by(@rows + 1, row => Line.row(row))
    + List.filled_by(@columns + 1, column => Line.column(column))
}
