import random { Rng }
import ./comparer { Caught, Seen }
import ./suppression

// Catches with four traits each, and tables that split them by two of those.
data Drawn { catches: List<Caught>, traits: List<List<Int>> }

const effort_fields: List<Name> = ["hours", "dives"]

fn draw_catches(edit rng: Rng) -> Drawn {
  var drawn = Drawn { catches: [], traits: [] }
  (divers, missing_in_twenty) = (3 + rng.below(4), rng.below(4))
  for _ in 0..10 + rng.below(40) {
    var caught = Caught { diver: rng.below(divers), grams: 1 + rng.below(50) }
    for field in effort_fields {
      if rng.below(20) >= missing_in_twenty { caught.efforts[field] = 1 << rng.below(5) }
    }

    drawn.catches.push(caught)
    drawn.traits.push([rng.below(3), rng.below(2), rng.below(2), rng.below(8)])
  }

  drawn
}

// The last trait is the day. The table is protected from its own totals, and from nothing else.
fn draw_table(edit rng: Rng, drawn: Drawn, field: Name?) -> Seen {
  (rows, columns, first, last) = (rng.below(3), rng.below(3), rng.below(2), 6 + rng.below(2))
  limits = Limits { min_divers: 2 + rng.below(3), max_share_percent: 50 + 10 * rng.below(6) }
  var cells = List<Cell?>(), entries = List<Entry>()
  for at, Caught { diver, grams, efforts } in drawn.catches {
    own = drawn.traits[at]
    cell = Cell { row: 1 + own[rows], column: if rows == columns { 1 } else { 1 + own[columns] } }
    effort = if field is some(name) { efforts.get(name) else 0 } else { 0 }
    is_counted = first <= own[3] <= last and (field is none or effort > 0)
    cells.push(if is_counted { cell } else { none })
    if is_counted {
      entries.push(Entry { diver, row: cell.row, column: cell.column, grams, effort })
    }
  }

  height = if rows == 0 { 3 } else { 2 }
  width = if rows == columns { 1 } else if columns == 0 { 3 } else { 2 }
  Seen {
    limits,
    weights: suppression.safe_weights(entries, height, width, limits),
    cells,
    effort: field,
  }
}

// Shows the last table's weights one at a time, and takes back each one that a rival can use.
fn plainly_hidden(catches: [Caught], take tables: List<Seen>) -> List<Cell> {
  last = tables.size - 1
  weights = copy tables[last].weights
  most_wanted_first = comparer.cells_of(tables[last])
    .filter(cell => weights[cell.row][cell.column] is not none)
    .sorted_by(
      cell => (cell.row.sign() + cell.column.sign(), -(weights[cell.row][cell.column] else 0))
    )
  for cell in most_wanted_first { tables[last].weights[cell.row][cell.column] = none }

  var hidden = List<Cell>()
  for cell in most_wanted_first {
    tables[last].weights[cell.row][cell.column] = weights[cell.row][cell.column]
    if comparer.new_leak(catches, tables) is not none {
      tables[last].weights[cell.row][cell.column] = none
      hidden.push(cell)
    }
  }

  hidden
}

// Publishes a table for each of `fields`. An earlier one is sometimes left as it was, as one from
// an earlier version would be.
fn check_against_rivals(edit rng: Rng, fields: [Name?]) {
  var tables = List<Seen>()
  drawn = draw_catches(edit rng)
  var order = List.filled_by(drawn.catches.size, at => at)
  for last, field in fields {
    tables.push(draw_table(edit rng, drawn, field))
    rng.shuffle(edit order)
    shuffled = tables.map(seen => Seen { ..seen, cells: order.map(at => seen.cells[at]) })
    hidden = comparer.ask_overlap(order.map(at => drawn.catches[at]), shuffled)
    expect hidden == plainly_hidden(drawn.catches, copy tables)
    if rng.below(4) == 0 { continue }
    for cell in hidden { tables[last].weights[cell.row][cell.column] = none }
  }
}

test "just what a rival could use is hidden, whatever order the catches are in" (seed: u32) {
  set_time_limit(5m)
  var rng = random.new(seed)
  check_against_rivals(edit rng, [none, none, none, none])
}

test "just what a rival could use is hidden, among ordinary and rate tables on two fields" (
  seed: u32,
) {
  set_time_limit(5m)
  var rng = random.new(seed)
  kinds: List<Name?> = [none, none, "hours", "hours", "hours", "dives"]
  fields = List.filled_by(5, _ => kinds[rng.below(kinds.size)])
  check_against_rivals(edit rng, fields)
}

// A table of one cell, which counts the first few of four catches.
fn first_catches(count: Int, effort: Name?) -> Seen {
  cells = List.filled_by(4, at => if at < count { some(Cell { row: 1, column: 1 }) } else { none })
  limits = Limits { min_divers: 3, max_share_percent: 60 }
  Seen { limits, weights: [[count, count], [count, count]], cells, effort }
}

// The first two tables gave away the weight of the last catch.
test "an effort is compared with those on its own field, and with no others" {
  catches = List.filled_by(4, diver => {
    Caught { diver, grams: 1, efforts: Map.of(effort_fields, field => (field, 1)) }
  })

  earlier = [first_catches(3, none), first_catches(4, none), first_catches(3, "hours")]
  expect comparer.ask_overlap(catches, earlier + [first_catches(4, "hours")]).size == 4
  expect comparer.ask_overlap(catches, earlier + [first_catches(4, "dives")]).is_empty()
}
