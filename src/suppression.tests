import random

const limits = Limits { min_divers: 3, max_share_percent: 60 }

// In a sketch, each word is a cell, and each of its letters is one gram caught by that diver. "-"
// is an empty cell.
fn entries_of(sketch: [Str]) -> List<Entry> {
  var entries = List<Entry>()
  for row, line in sketch {
    for column, word in line.words().list() {
      for letter in word.bytes.filter(letter => letter != '-') {
        entries.push(Entry { diver: letter, row: row + 1, column: column + 1, grams: 1 })
      }
    }
  }

  entries
}

// Returns each row with its total last, and then the row of totals, with "x" for what's hidden.
fn shown(sketch: [Str]) -> List<Text> {
  weights = safe_weights(entries_of(sketch), sketch.size, sketch[0].words().count(), limits)
  (weights[1..] + weights[..1]).map(line => {
    (line[1..] + line[..1]).map(cell => if cell is some(grams) { "{grams}" } else { "x" }).join(" ")
  })
}

test "a table with nothing sensitive is shown whole" {
  expect shown(["abc abcd", "abcde aabbcc"]) == ["3 4 7", "5 6 11", "8 10 18"]
}

test "cells with too few divers, or a dominant one, are hidden" {
  expect shown(["bc cd abc", "aaaabc deeeef abc"]) == ["x x 3 7", "x x 3 15", "8 8 6 22"]
}

test "totals are hidden by the same rules" {
  expect shown(["a b", "b a"]) == ["x x x", "x x x", "x x x"]
  expect shown(["- -"]) == ["x x x", "x x x"]
}

test "a lone hidden cell is covered by the lightest rectangle around it" {
  expect shown(["a abc abcdef", "bcd abc abcde", "abcde abcdef abcd"])
    == ["x x 6 10", "x x 5 11", "5 6 4 15", "9 12 15 36"]
}

test "two cells of one diver's don't cover each other" {
  expect shown(["a a bcd bcde", "b c bcd bcde", "d e abc bcde"])[0] == "x x x 4 9"
}

test "a large catch takes as many cells as it needs to outweigh it" {
  expect shown(["aaaaaaaaa bcd bcd bcd", "e bcd bcd bcd", "f bcd bcd bcd", "ghij bcd bcd bcd"])[0]
    == "x x x 3 18"
}

test "an empty cell is hidden, and doesn't count as cover" {
  expect shown(["a - bcd bcde", "bcd bcd bcd bcde"])[0] == "x x x 4 8"
}

test "in a table of one column, a hidden cell takes its row's total with it" {
  expect shown(["a", "bcd", "bcde"]) == ["x x", "x x", "4 4", "8 8"]
}

// Every line has at least two hidden cells. But the first two rows, less the first two columns,
// would leave just the third cell of the second row.
test "a cell that joins two hidden blocks can't be worked out through them" {
  entries = entries_of(["a b abc abc", "c d e abc", "abc abc f g", "abc abc h i"])
  expect solvable_cell(entries, safe_weights(entries, 4, 4, Limits {
    min_divers: 2,
    max_share_percent: 100,
  })) is none
}

// The first two rows, less the first two columns, would leave just the 22 kg that a took.
test "two cells of one diver's that join two hidden blocks can't be added up through them" {
  entries = entries_of(["bc de a a", "de bc bcd bcd", "bcd bcd bc de", "bcd bcd de bc"])
    .map(entry => Entry { ..entry, grams: if entry.diver == 'a' { 11_000 } else { 10_000 } })
  weights = safe_weights(entries, 4, 4, limits)
  expect singled_out_diver(entries, weights) is none

  // Ten cells are sensitive, and one more is enough.
  expect weights.sum(line => line.count(weight => weight is none)) == 11
}

// If just the four corners were hidden, b could take their own catch from the second column, get
// the cell above it, and take that from the first row, which leaves a's.
test "two lone divers' cells don't cover each other" {
  entries = entries_of(["a cde cde", "cde b cde", "cde cde cde"])
  weights = safe_weights(entries, 3, 3, limits)
  rival = Int(each('a', 'b'))
  expect singled_out_diver(entries.filter(entry => entry.diver != rival), weights) is none
}

// The first two rows, less the first two columns, would leave just what a and f took.
test "a sum across several lines is never just two divers'" {
  expect shown(["bc de a f", "de bc bcd bcd", "bcd bcd bc de", "bcd bcd de bc"])
    == ["x x x x 6", "x x 3 3 10", "3 3 x x 10", "x x x x 10", "10 10 8 8 36"]
}

// This is README.md's example of where the protection stops. If hiding gets stronger, change both.
test "a sum across several lines may still be mostly one diver's" {
  expect shown(["bc de aaaafg aaaafg", "hi jk bcd bcd", "bcd bcd bc de", "bcd bcd hi jk"])
    == ["x x x x 16", "x x 3 3 10", "3 3 x x 10", "3 3 x x 10", "10 10 13 13 46"]
}

test "a cell that's withheld gets cover like any other" {
  entries = entries_of(["abc abcd", "abcde aabbcc"])
  expect safe_weights(entries, 2, 2, limits, [Cell { row: 1, column: 2 }])
    == [[18, 8, 10], [7, none, none], [11, none, none]]
}

// Diver a takes this long over the first cell, and every other catch takes 1.
fn weights_when_slow(effort: Int) -> Weights {
  var entries = entries_of(List.filled(3, "abc abcd abcde abcdef"[..]))
    .map(entry => Entry { ..entry, effort: 1 })
  entries[0].effort = effort
  safe_weights(entries, 3, 4, limits)
}

// With 11, a has 12 of the 17 in the first two cells, and 13 of the 22 in the first three.
test "a cell of too much of one diver's effort is hidden, with enough others to outweigh it" {
  expect weights_when_slow(3)[1] == [18, 3, 4, 5, 6]
  expect weights_when_slow(4)[1] == [18, none, none, 5, 6]
  expect weights_when_slow(11)[1] == [18, none, none, none, 6]
}

test "an area that one diver has to themselves doesn't cost the whole table" {
  expect shown(["a a", "bcd bcd", "bcde bcde"]) == ["x x x", "x x x", "4 4 8", "8 8 16"]
}

// Plays a rival who knows which cells are empty, and tries every way to combine the rows and the
// columns. Each line is an equation, and a cell is in two of them, so it cancels if both are used.
// If just one hidden catch is left, the rival has its weight.
fn solvable_cell(entries: [Entry], weights: Weights) -> (Int, Int)? {
  var unknown = List<(Int, Int)>()
  for row, line in weights {
    for column, weight in line {
      if weight is none and not model_cell(entries, row, column).is_empty() {
        unknown.push((row, column))
      }
    }
  }

  for rows in 0..1 << weights.size {
    for columns in 0..1 << weights[0].size {
      left = unknown.filter(((row, column)) => ((rows >> row) & 1) != ((columns >> column) & 1))
      if left.size == 1 { return left[0] }
    }
  }

  none
}

// Plays a rival who knows who fished where, and takes each shown weight as an equation in the
// catches. If leaving out a diver's catches lowers the rank, some mix of equations has only theirs.
fn singled_out_diver(entries: [Entry], weights: Weights) -> Int? {
  whole = rank(equations(entries, weights))
  for diver in Set.of(entries.map(entry => entry.diver)) {
    others = entries.filter(entry => entry.diver != diver)
    if rank(equations(others, weights)) < whole { return diver }
  }

  none
}

// Plays each diver as a rival, who needs no equations for their own catches. Returns one who can
// get another's catches, or a cell that breaks the limits: one whose own equation would add
// nothing.
fn winning_insider(entries: [Entry], weights: Weights, rules: Limits) -> Int? {
  for rival in Set.of(entries.map(entry => entry.diver)) {
    others = entries.filter(entry => entry.diver != rival)
    if rules.min_divers >= 3 and singled_out_diver(others, weights) is not none { return rival }

    known = equations(others, weights)
    known_rank = rank(known)
    for row, line in weights {
      for column in 0..line.size {
        if model_is_safe(model_cell(entries, row, column), rules) { continue }
        wanted = others.map(entry => Int(model_cell([entry], row, column).size))
        if wanted.has(1) and rank(known + [wanted]) == known_rank { return rival }
      }
    }
  }

  none
}

// For each shown weight, a 1 for each entry that's in it, and a 0 for the others.
fn equations(entries: [Entry], weights: Weights) -> List<List<Int>> {
  var found = List<List<Int>>()
  for row, line in weights {
    for column, weight in line {
      if weight is none { continue }
      found.push(entries.map(entry => Int(model_cell([entry], row, column).size)))
    }
  }

  found
}

// By Gaussian elimination.
fn rank(take left: List<List<Int>>) -> Int {
  var count = 0
  while left.pop() is some(pivot) {
    at = pivot.find_where(factor => factor != 0) else continue
    count += 1
    for edit other in left {
      multiple = other[at]
      for i in 0..other.size { other[i] = other[i] * pivot[at] - pivot[i] * multiple }
    }
  }

  count
}

test "the rival finds a diver whose cells only cover each other" {
  entries = entries_of(["a a bcd"])
  expect singled_out_diver(entries, [[5, none, none, 3], [5, none, none, 3]]) == Int('a')
  expect singled_out_diver(entries, [[5, none, none, none], [5, none, none, none]]) is none
}

test "the rival finds a diver who can subtract their own cell from a dominated one" {
  entries = entries_of(["aaaacd b cde"])
  expect winning_insider(entries, [[10, none, none, 3], [10, none, none, 3]], limits) == Int('b')
  expect winning_insider(entries, [[10, none, none, none], [10, none, none, none]], limits) is none
}

fn model_cell(entries: [Entry], row: Int, column: Int) -> List<Entry> {
  entries.filter(
    entry => (row == 0 or row == entry.row) and (column == 0 or column == entry.column)
  )
}

fn model_is_safe(entries: [Entry], rules: Limits) -> Bool {
  by_diver = entries.group_by(entry => entry.diver).values()
  weights = by_diver.map(own => own.sum(entry => entry.grams))
  efforts = by_diver.map(own => own.sum(entry => entry.effort))
  by_diver.size >= rules.min_divers
    and weights.all(grams => 100 * grams <= rules.max_share_percent * weights.sum())
    and efforts.all(effort => 100 * effort <= rules.max_share_percent * efforts.sum())
}

type Side = Int where 1 <= it <= 5
type Seed = u32

test "no catch can be worked out from a random table" (rows: Side, columns: Side, seed: Seed) {
  var rng = random.new(seed), entries = List<Entry>()
  rules = Limits { min_divers: 2 + rng.below(2), max_share_percent: 60 + rng.below(41) }
  crowded_in_ten = rng.below(11)
  for row in 1..=rows {
    for column in 1..=columns {
      for _ in 0..if rng.below(10) < crowded_in_ten { 8 } else { rng.below(3) } {
        entries.push(Entry { diver: rng.below(12), row, column, grams: 1 + rng.below(50) })
      }
    }
  }

  if each(false, true) {
    for edit entry in entries { entry.effort = 1 << rng.below(6) }
  }

  weights = safe_weights(entries, rows, columns, rules)
  expect solvable_cell(entries, weights) is none
  expect singled_out_diver(entries, weights) is none
  expect winning_insider(entries, weights, rules) is none

  var has_sensitive_cell = false
  for row, line in weights {
    for column, weight in line {
      own = model_cell(entries, row, column)
      if not model_is_safe(own, rules) { has_sensitive_cell = true }
      if weight is some(grams) {
        expect model_is_safe(own, rules) and grams == own.sum(entry => entry.grams)
      }
    }
  }

  expect has_sensitive_cell == weights.any(line => line.has(none))
}

test "what's hidden doesn't depend on the order of the catches, or on who is which diver" (
  seed: Seed,
) {
  var rng = random.new(seed), entries = List<Entry>()
  for _ in 0..10 + rng.below(60) {
    (row, column) = (1 + rng.below(4), 1 + rng.below(4))
    entries.push(Entry { diver: rng.below(6), row, column, grams: 1 + rng.below(50) })
  }

  var shuffled = entries.map(entry => Entry { ..entry, diver: 5 - entry.diver })
  rng.shuffle(edit shuffled)
  expect safe_weights(shuffled, 4, 4, limits) == safe_weights(entries, 4, 4, limits)
}

// Evenly drawn tables seldom have this shape: blocks of hidden cells that cover their own lines,
// and a few lone divers' cells between them.
test "no diver can be singled out between random hidden blocks" (seed: Seed) {
  var rng = random.new(seed), entries = List<Entry>()
  side = 4 + rng.below(3)
  for row in 1..=side {
    for column in 1..=side {
      divers = if (row - 1) / 2 == (column - 1) / 2 {
        ["cd", "ef"][(row + column) % 2]
      } else {
        ["a", "a", "b", "", "cde", "cde", "def", "def", "acdef", "bcdef"][rng.below(10)]
      }

      for diver in divers.bytes {
        entries.push(Entry { diver, row, column, grams: 9 + rng.below(4) })
      }
    }
  }

  weights = safe_weights(entries, side, side, limits)
  expect singled_out_diver(entries, weights) is none
  expect winning_insider(entries, weights, limits) is none
  expect weights[0][0] is not none
}
