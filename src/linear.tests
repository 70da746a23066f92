import random { Rng }
import ./comparer { rank }

test "factors multiply and divide modulo the prime" (a: Factor, b: Factor) {
  expect product(a, b) == i128(a) * b % prime
  expect a == 0 or product(a, inverse(a)) == 1
}

const terms = 9

fn draw_rows(edit rng: Rng, count: Int) -> List<List<Int>> {
  var rows = List.filled(count, List.filled(terms, 0))
  for edit row in rows {
    for edit factor in row { factor = Int(rng.below(3) == 0) }
  }

  rows
}

fn terms_in(row: [Int]) -> List<Size> {
  var found = List<Size>()
  for term, factor in row {
    if factor != 0 { found.push(term) }
  }

  found
}

fn vectors_of(rows: [List<Int>]) -> List<Vector> {
  rows.map(row => Vector { parts: terms_in(row).map(term => Part { index: term, factor: 1 }) })
}

test "cancelling keeps just the mixes that add up to 0 in every set" (seed: u32) {
  var rng = random.new(seed)
  (count, free) = (rng.below(10), rng.below(terms + 1))
  rows = draw_rows(edit rng, count)
  sets = rows.map(row => terms_in(row))
  units: List<Vector> = List.filled_by(terms, term => Vector.unit(term))
  (left, rest) = Mixes { free: units[..free], targets: units[free..] }.cancelling(sets)
  for mix in left.free + left.targets {
    for set in sets { expect set.sum(term => i128(mix.factor(term))) % prime == 0 }
  }

  free_rank = rank(rows.map(row => copy row[..free]))
  expect left.free.size == free - free_rank and rest.size == free_rank
  expect Span(left.free + rest).vectors.keys().sorted() == List.filled_by(free, term => term)

  // A target lasts if its column is a mix of the free ones, and it never uses another target.
  lasting = List
    .filled_by(terms - free, at => free + at)
    .filter(target => rank(rows.map(row => row[..free] + [row[target]])) == free_rank)
  expect left.targets.size == lasting.size
  for at, mix in left.targets {
    expect mix.parts[mix.count_below(free)..] == [Part { index: lasting[at], factor: 1 }]
  }
}

test "cancelling gives up past its limit, and otherwise gets the same mixes" {
  units: List<Vector> = List.filled_by(4, term => Vector.unit(term))
  all = Mixes { free: units, targets: [] }
  sets: List<List<Size>> = [[0, 1], [1, 2], [2, 3]]
  expect all.cancelling_up_to(sets, 3) == some(all.cancelling(sets))
  expect all.cancelling_up_to(sets, 2) is none
}

test "a long sum of products is reduced in time" (size: u8, below: u8) {
  factors: List<Factor> = List.filled(size, prime - 1 - below)
  expect dot(factors, factors) == Int(size) * (1 + Int(below)) * (1 + Int(below))
}

// The rank of the rows that aren't `left`, with the free terms and any one target.
fn rank_without(rows: [List<Int>], left: [Size], free: Size, target: Size? = none) -> Int {
  cancelled = List.filled_by(rows.size, at => at).filter(at => not left.has(at))
  rank(
    cancelled.map(at => rows[at][..free] + [if target is some(term) { rows[at][term] } else { 0 }])
  )
}

test "a selection's loose sets are just those that a mix can leave, and all that a target needs" (
  seed: u32,
) {
  var rng = random.new(seed)
  (count, free) = (1 + rng.below(12), rng.below(terms + 1))
  rows = draw_rows(edit rng, count)
  sets = rows.map(row => terms_in(row))
  var order: List<Size> = List.filled_by(count, at => at)
  rng.shuffle(edit order)
  both = order[..rng.below(count + 1)]
  own = both[..rng.below(both.size + 1)]

  units: List<Vector> = List.filled_by(terms, term => Vector.unit(term))
  mixes = Mixes { free: units[..free], targets: units[free..] }
  prints = mixes.prints(eliminated(mixes.free, free, sets), sets, both.size)
  var selection = Selection(both.size)
  selection.add(own, prints)
  for (left, loose) in [
    (own, selection.loose),
    (both, selection.loose_with(both[own.size..], prints)),
  ] {
    expect loose == Set.of(left.filter(set => {
      rank_without(rows, left.filter(other => other != set), free) > rank_without(rows, left, free)
    }))
  }

  selection.add_targets(prints)
  loose = selection.loose.keys()
  expect loose.all(set => own.has(set))
  for target in free..terms {
    is_inside = order[own.size..].all(set => rows[set][target] == 0)
    lasts = rank_without(rows, own, free, target) == rank_without(rows, own, free)
    if lasts and not is_inside {
      expect rank_without(rows, loose, free, target) == rank_without(rows, loose, free)
    }
  }
}

// Whether a mix of the rows ends with `last`, and has none of the `lost` terms.
fn has_mix_ending(rows: [List<Int>], last: Int, lost: [Int]) -> Bool {
  banned = rows.map(row => lost.map(term => row[term]) + row[last + 1..])
  rank(List.filled_by(rows.size, at => banned[at] + [rows[at][last]])) > rank(banned)
}

test "spans that build on each other keep just the mixes without the terms that are lost" (
  seed: u32,
) {
  var rng = random.new(seed), lost = List<Int>()
  rows = draw_rows(edit rng, 7)
  var root = Span(vectors_of(rows[..2]))
  var base = Span(vectors_of(rows[2..4]), base: root)
  var top = Span(vectors_of(rows[4..]), base, root)
  for _ in 0..4 {
    for last in 0..terms {
      expect top.can_end_with(last)
        == (has_mix_ending(rows, last, lost) and not has_mix_ending(rows[..4], last, lost))
    }

    term = rng.below(terms)
    lost.push(term)
    _ = top.keep_without(term, base.keep_without(term, root.keep_without(term)))
    expect top.next_term(term) != term
  }
}
