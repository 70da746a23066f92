const limits = Limits { min_divers: 3, max_share_percent: 60 }

// Summarizes a sketch, in which each word is a cell and each of its letters is one gram caught by
// that diver. "-" is an empty cell. Returns each row with its total last, and then the row of
// totals, with "x" for what's hidden.
fn shown(sketch: [Str]) -> List<Text> {
  var entries = List<Entry>()
  for row, line in sketch {
    for column, word in line.words().list() {
      for letter in word.bytes.filter(letter => letter != '-') {
        entries.push(Entry { diver: letter, row: row + 1, column: column + 1, grams: 1 })
      }
    }
  }

  weights = safe_weights(entries, sketch.size, sketch[0].words().count(), limits)
  (weights[1..] + weights[..1]).map(line => {
    (line[1..] + line[..1]).map(cell => if cell is some(grams) { "{grams}" } else { "x" }).join(" ")
  })
}

test "a table with nothing sensitive is shown whole" {
  expect shown(["abc abcd", "abcde aabbcc"]) == ["3 4 7", "5 6 11", "8 10 18"]
}

test "cells with too few divers, or a dominant one, are hidden" {
  expect shown(["bc cd abc", "aaaabc deeeef abc"]) == ["x x 3 7", "x x 3 15", "8 8 6 22"]
}

test "totals are hidden by the same rules" {
  expect shown(["a b", "b a"]) == ["x x x", "x x x", "x x x"]
  expect shown(["- -"]) == ["x x x", "x x x"]
}

test "a lone hidden cell is covered by the lightest rectangle around it" {
  expect shown(["a abc abcdef", "bcd abc abcde", "abcde abcdef abcd"])
    == ["x x 6 10", "x x 5 11", "5 6 4 15", "9 12 15 36"]
}

test "two cells of one diver's don't cover each other" {
  expect shown(["a a bcd bcde", "b c bcd bcde", "d e abc bcde"])[0] == "x x x 4 9"
}

test "an empty cell is hidden, and doesn't count as cover" {
  expect shown(["a - bcd bcde", "bcd bcd bcd bcde"])[0] == "x x x 4 8"
}

test "in a table of one column, a hidden cell takes its row's total with it" {
  expect shown(["a", "bcd", "bcde"]) == ["x x", "x x", "4 4", "8 8"]
}
