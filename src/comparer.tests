// Plays rivals who compare tables, and know who fished where. It's written from NOTES.md, takes
// each shown weight as an equation in the catches, and solves those in whole numbers.
import ./grid { Cell }
import ./names { Name }
import ./overlap { Place, Sheet }
import ./summary { Weights }
import ./tally { Limits }

// A table as it was served. `cells` has one for each catch, or none if it's left out. A rate
// table shows an effort beside each weight.
pub data Seen { limits: Limits, weights: Weights, cells: List<Cell?>, effort: Name? = none }

pub data Caught { diver: Int, grams: Int, efforts: Map<Name, Int> = Map() }

// Says what the last table lets a rival work out, that the others didn't.
pub fn new_leak(catches: [Caught], tables: [Seen]) -> Text? {
  if leak_in(catches, tables) is some(leak) { return leak }
  field = try tables[tables.size - 1].effort

  // Any other table shows none of these efforts.
  efforts = tables.map(seen => Seen {
    ..seen,
    weights: seen.weights.map(line => line.map(shown => if seen.effort == field {
      shown
    } else {
      none
    })),
  })

  "{try leak_in(catches, efforts)} in {field}"
}

// `rival` is a diver, who needs no equations for their own catches, or else an outsider.
fn leak_in(catches: [Caught], tables: [Seen]) -> Text? {
  divers = Set.of(catches.map(caught => caught.diver)).keys()
  earlier = tables[..tables.size - 1]
  for rival in [none] + divers.map(diver => some(diver)) {
    who = if rival is some(diver) { "diver {diver}" } else { "an outsider" }
    unknown = List.filled_by(catches.size, at => at).filter(at => rival != catches[at].diver)
    (before, after) = (equations(earlier, unknown), equations(tables, unknown))
    for number, seen in tables {
      for cell in cells_of(seen).filter(cell => breaks_limits(catches, seen, cell)) {
        wanted = equation(seen, cell, unknown)
        if follows(wanted, after) and not follows(wanted, before) {
          return "{who} gets {cell} of table {number}"
        }
      }
    }

    usable = tables.filter(seen => rival is none or seen.limits.min_divers >= 3)
    usable_before = earlier.filter(seen => rival is none or seen.limits.min_divers >= 3)
    (rank, rank_before) = (equations(usable, unknown).size, equations(usable_before, unknown).size)
    for diver in divers {
      // Each sum that has only this diver's catches is an equation that's lost without them.
      others = unknown.filter(at => catches[at].diver != diver)
      if rank - equations(usable, others).size
          > rank_before - equations(usable_before, others).size {
        return "{who} gets catches of diver {diver}"
      }
    }
  }

  none
}

pub fn cells_of(seen: Seen) -> List<Cell> {
  var cells = List<Cell>()
  for row, line in seen.weights {
    for column in 0..line.size { cells.push(Cell { row, column }) }
  }

  cells
}

fn counts(seen: Seen, cell: Cell, at: Int) -> Bool {
  seen.cells[at] is some(own)
    and (cell.row == 0 or cell.row == own.row)
    and (cell.column == 0 or cell.column == own.column)
}

fn breaks_limits(catches: [Caught], seen: Seen, cell: Cell) -> Bool {
  breaks_limits_in(catches, seen, cell, caught => caught.grams)
    or seen.effort is some(field)
      and breaks_limits_in(catches, seen, cell, caught => caught.efforts[field])
}

fn breaks_limits_in(catches: [Caught], seen: Seen, cell: Cell, amount: fn(Caught) -> Int) -> Bool {
  var by_diver = Map<Int, Int>()
  for at, caught in catches {
    if counts(seen, cell, at) { by_diver.get_or_insert(caught.diver, 0) += amount(caught) }
  }

  whole = by_diver.values().sum()
  by_diver.size < seen.limits.min_divers
    or by_diver.any((_, own) => 100 * own > seen.limits.max_share_percent * whole)
}

fn equation(seen: Seen, cell: Cell, unknown: [Int]) -> List<Int> {
  unknown.map(at => Int(counts(seen, cell, at)))
}

// Those of the shown weights, without any that follow from the others.
fn equations(tables: [Seen], unknown: [Int]) -> List<List<Int>> {
  independent(tables.flat_map(seen => {
    shown = cells_of(seen).filter(cell => seen.weights[cell.row][cell.column] is not none)
    shown.map(cell => equation(seen, cell, unknown))
  }))
}

// By Gaussian elimination.
fn independent(rows: [List<Int>]) -> List<List<Int>> {
  var found = List<List<Int>>()
  for row in rows {
    left = reduced(row, found)
    if left.any(factor => factor != 0) { found.push(left) }
  }

  found
}

pub fn rank(rows: [List<Int>]) -> Int { independent(rows).size }

fn follows(wanted: List<Int>, known: [List<Int>]) -> Bool {
  reduced(wanted, known).all(factor => factor == 0)
}

fn reduced(take left: List<Int>, pivots: [List<Int>]) -> List<Int> {
  for pivot in pivots {
    at = pivot.find_where(factor => factor != 0) else panic("an equation isn't empty")
    multiple = left[at]
    if multiple == 0 { continue }
    var divisor = 0
    for i in 0..left.size {
      left[i] = left[i] * pivot[at] - pivot[i] * multiple
      divisor = divisor.gcd(left[i])
    }

    if divisor > 1 { left = left.map(factor => factor / divisor) }
  }

  left
}

// What the program would hide in the last table. The rivals above don't use this.
pub fn ask_overlap(catches: [Caught], tables: [Seen]) -> List<Cell> {
  var counted = overlap.Catches()
  for at, Caught { diver, grams, efforts } in catches {
    var places = List<Place>()
    for sheet, seen in tables {
      places.push(Place { sheet, cell: seen.cells[at] else continue })
    }

    counted.add(places, diver, grams, efforts)
  }

  sheets =
    tables.map(seen => Sheet { limits: seen.limits, weights: seen.weights, effort: seen.effort })
  overlap.cells_to_hide(sheets, counted)
}

// A table of one cell, which is shown, with these of five catches.
fn one_sum(min_divers: Int, counted: [Int]) -> Seen {
  cells =
    List.filled_by(5, at => if counted.has(at) { some(Cell { row: 1, column: 1 }) } else { none })
  Seen { limits: Limits { min_divers, max_share_percent: 60 }, weights: [[1, 1], [1, 1]], cells }
}

test "the comparer finds each kind of leak, and excuses an old one" {
  catches = List.filled_by(5, diver => Caught { diver, grams: 1 })
  (three, four, five) = ([0, 1, 2], [0, 1, 2, 3], [0, 1, 2, 3, 4])
  expect new_leak(catches, [one_sum(3, three), one_sum(3, four)])
    == "an outsider gets catches of diver 3"
  expect new_leak(catches, [one_sum(3, three), one_sum(3, four), one_sum(3, four)]) is none
  expect new_leak(catches, [one_sum(3, three), one_sum(3, five)])
    == "diver 3 gets catches of diver 4"
  expect new_leak(catches, [one_sum(2, three), one_sum(3, five)]) is none

  strict = Seen { ..one_sum(4, three), weights: [[none, none], [none, none]] }
  expect new_leak(catches, [strict, one_sum(3, three)])?.ends_with("of table 0") == true
}

test "the comparer compares efforts on one field, and no weight excuses them" {
  catches = List.filled_by(5, diver => {
    Caught { diver, grams: 1, efforts: Map.of_pairs([("hours", 1), ("dives", 1)]) }
  })

  (three, four) = (one_sum(3, [0, 1, 2]), one_sum(3, [0, 1, 2, 3]))
  earlier = [three, four, Seen { ..three, effort: "hours" }]
  expect new_leak(catches, earlier + [Seen { ..four, effort: "hours" }])
    == "an outsider gets catches of diver 3 in hours"
  expect new_leak(catches, earlier + [Seen { ..four, effort: "dives" }]) is none
}
