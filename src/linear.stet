// Sparse linear algebra, for finding out what mixes of weights can add up to.
//
// Fractions would grow without limit, so factors are taken modulo a prime. That gives another
// answer only if the prime divides one of the problem's determinants.
part probing

import random

const prime = (1 << 61) - 1

type Factor = Int where 0 <= it < prime

fn product(a: Factor, b: Factor) -> Factor {
  whole = i128(a) * b
  reduced(Int(whole & prime) + Int(whole >> 61))  // 1 << 61 is 1, modulo the prime.
}

fn add(a: Factor, b: Factor) -> Factor { reduced(a + b) }

// This has no `if`, which would go either way at random, and double the time of an elimination.
fn reduced(sum: Int) -> Factor {
  require 0 <= sum < 2 * prime

  (sum + ((sum + 1) >> 61)) & prime
}

// By Euclid's algorithm.
fn inverse(factor: Factor) -> Factor {
  require factor != 0

  var a = prime, b = Int(factor), times_a = 0, times_b = 1
  while b != 1 {
    (a, b, times_a, times_b) = (b, a % b, times_b, times_a - a / b * times_b)
  }

  times_b.floor_mod(prime)
}

data Part { index: Size, factor: Factor }

// A factor at each of some indexes, in order. Those that are 0 are left out. In the vectors that
// callers see, an index is a term. An elimination also keeps some whose indexes are the numbers of
// those vectors, and says so of each.
pub type Vector { parts: List<Part> = [] }

pub fn Vector.unit(index: Size) -> Vector { Vector { parts: [Part { index, factor: 1 }] } }

pub fn Vector.terms_below(self, end: Size) -> Vector {
  Vector { parts: @parts[..@count_below(end)] }
}

fn Vector.count_below(self, index: Size) -> Size {
  @parts.partition_point(part => part.index < index)
}

fn Vector.factor(self, index: Size) -> Factor {
  if @parts.get(@count_below(index)) is some(part) and part.index == index {
    part.factor
  } else {
    0
  }
}

fn Vector.times(self, times: Factor) -> Vector { Vector {}.plus(self, times) }

fn Vector.plus(self, other: Vector, times: Factor = 1) -> Vector {
  @merged(other, times, _ => {})
}

// Returns this plus `other` so many times, and calls `gained` with each index that only `other`
// has.
fn Vector.merged(self, other: Vector, times: Factor, gained: fn(Size)) -> Vector {
  var parts = List<Part>(), at = 0
  parts.reserve(@parts.size + other.parts.size)
  for Part { index, factor } in other.parts {
    while at < @parts.size and @parts[at].index < index {
      parts.push(@parts[at])
      at += 1
    }

    var sum = product(factor, times)
    if at < @parts.size and @parts[at].index == index {
      sum = add(sum, @parts[at].factor)
      at += 1
    } else {
      gained(index)
    }

    if sum != 0 { parts.push(Part { index, factor: sum }) }
  }

  parts.extend(@parts[at..])
  Vector { parts }
}

// Adds as much of `other` as takes `index` away.
fn Vector.eliminate(edit self, index: Size, other: Vector) {
  self = @plus(other, product(prime - @factor(index), inverse(other.factor(index))))
}

// Adds up vectors, each so many times, where `amounts` is indexed by vector. Halving keeps a long
// sum from being copied for each one.
fn mix_of(vectors: [Vector], amounts: [Part]) -> Vector {
  if amounts.is_empty() { return Vector {} }
  if amounts is [only] { return vectors[only.index].times(only.factor) }
  half = amounts.size / 2

  // allow(may-not-terminate): each call halves the amounts
  mix_of(vectors, amounts[..half]).plus(mix_of(vectors, amounts[half..]))
}

// Some vectors, and all that can be mixed from them. They're kept by their last terms, which
// differ. A span may build on others, and then has only what it adds to those.
pub type Span { vectors: Map<Size, Vector> = Map() }

// The span that `vectors` add to `base`, which itself builds on `root`.
pub fn Span.new(vectors: [Vector], base: Span = Span {}, root: Span = Span {}) -> Span {
  var span = Span {}
  for given in vectors {
    var vector = copy given
    while vector.parts.last()?.index is some(last) {
      pivot = root.vectors.get(last) else base.vectors.get(last) else span.vectors.get(last) else {
        span.vectors[last] = vector
        break
      }

      vector.eliminate(last, pivot)
    }
  }

  span
}

// Whether a mix can end with this term, when none can in the spans that this builds on.
pub fn Span.can_end_with(self, term: Size) -> Bool { @vectors.has(term) }

// The lowest term from `start` on that any of its vectors has.
pub fn Span.next_term(self, start: Size) -> Size? {
  @vectors.filter_map((_, vector) => vector.parts.get(vector.count_below(start))?.index).min()
}

// Keeps the mixes that don't have `term`, and returns one that did. If this span builds on another,
// narrow that one first, and pass what it returned as `spare`.
pub fn Span.keep_without(edit self, term: Size, spare: Vector? = none) -> Vector? {
  var holders = List<Size>()
  for last, vector in @vectors {
    if last >= term and vector.factor(term) != 0 { holders.push(last) }
  }

  if holders.is_empty() { return spare }
  if spare is some(vector) and vector.parts.last()?.index is some(last) {
    @vectors[last] = vector
    holders.push(last)
  }

  // The one that ends soonest leaves the others' last terms as they are.
  holders.sort()
  pivot = @vectors.swap_remove(holders[0]) else panic("it was just found")
  for last in holders[1..] { @vectors[last].eliminate(term, pivot) }
  pivot
}

// Stands for every mix of the `free` vectors, alone or added to one of the `targets`.
pub data Mixes { free: List<Vector>, targets: List<Vector> }

// How many factors it holds.
pub fn Mixes.size(self) -> Int {
  @free.sum(vector => vector.parts.size) + @targets.sum(vector => vector.parts.size)
}

// Returns the mixes in which the factors of each set of terms add up to 0, and the free vectors
// that it takes to get the others back. It's fastest if sets that share terms are near each other.
pub fn Mixes.cancelling(self, sets: [List<Size>]) -> (Mixes, List<Vector>) {
  @cancelling_up_to(sets, Int.max_value()) else panic("no mixes take that many factors")
}

// The same, but it gives up once it has taken more than `most` factors to say how they're mixed.
pub fn Mixes.cancelling_up_to(self, sets: [List<Size>], most: Int) -> (Mixes, List<Vector>)? {
  var vectors = copy @free
  var front = eliminated(vectors, @free.size, sets)
  if not @targets.is_empty() {
    // A target that won't last can grow long before it's dropped, so most are ruled out first.
    probe = front.probe(sets, 0)
    vectors.append(@targets.filter(target => weighed(target.parts, probe.of_terms) == 0))
    front = eliminated(vectors, @free.size, sets)
  }

  // Most vectors don't last, so the steps are followed backwards, for just those that do. `uses`
  // has, for each vector, how many times it's in each of those, indexed by their numbers.
  var uses: List<Vector> = List.filled_by(vectors.size, at => {
    if front.rows[at].is_dropped { Vector {} } else { Vector.unit(at) }
  })

  var factors = 0
  for step in reverse front.steps {
    uses[step.pivot] = mix_of(uses, step.added_to.parts)
    factors += uses[step.pivot].parts.size
    if factors > most { return none }
  }

  var recipes = List.filled(vectors.size, List<Part>())
  for at, own in uses {
    for part in own.parts {
      recipes[part.index].push(Part { index: at, factor: part.factor })
    }
  }

  mixed = recipes.map(recipe => mix_of(vectors, recipe))
  free = mixed[..@free.size].filter(mix => not mix.parts.is_empty())
  targets = mixed[@free.size..].filter(mix => not mix.parts.is_empty())
  (Mixes { free, targets }, front.steps.map(step => vectors[step.pivot]))
}

// A vector that was dropped at a set, after it had been added so many times to each of some others.
// `added_to` is indexed by vector. Its factors in that set came to 1 over `scale`, and `later` has
// those that later sets need, by term.
data Step { set: Size, pivot: Size, added_to: Vector, scale: Factor, later: List<Part> }

// The terms that a vector may have, some of them twice, and when the last of them is last needed.
data Row { terms: List<Size>, end: Int, is_dropped: Bool = false }

// Gaussian elimination that forgets each term after the last set that has it.
type Front {
  free: Size,                  // The vectors from here on are targets.
  sets_left: Map<Size, Int>,   // By term.
  columns: Map<Size, Vector>,  // By term, its factors, indexed by vector.
  rows: List<Row>,             // By vector.
  steps: List<Step> = [],
}

fn eliminated(vectors: [Vector], free: Size, sets: [List<Size>]) -> Front {
  var front = Front(vectors, free, sets)
  for now, set in sets { front.cancel(now, set) }
  front
}

fn Front.new(vectors: [Vector], free: Size, sets: [List<Size>]) -> Front {
  var sets_left = Map<Size, Int>(), ends = Map<Size, Int>()
  for now, set in sets {
    for term in set {
      sets_left.increment(term)
      ends[term] = now
    }
  }

  var columns = Map<Size, Vector>(), rows = List<Row>()
  for at, vector in vectors {
    var row = Row { terms: [], end: 0 }
    for Part { index: term, factor } in vector.parts {
      row.end = max(row.end, ends.get(term) else continue)
      row.terms.push(term)
      columns.get_or_insert_by(term, () => Vector {}).parts.push(Part { index: at, factor })
    }

    rows.push(row)
  }

  Front { free, sets_left, columns, rows }
}

fn Front.cancel(edit self, now: Size, set: [Size]) {
  var sums = Vector {}  // What the set's factors come to, indexed by vector.
  for term in set {
    if @columns.get(term) is some(column) and not column.parts.is_empty() {
      sums = sums.plus(column)
    }

    @sets_left[term] -= 1
    if @sets_left[term] == 0 { @columns.swap_remove(term) }
  }

  // Adding the vector that ends soonest keeps none of the others for longer.
  free = sums.parts[..sums.count_below(@free)]
  pivot = free.min_by(part => (@rows[part.index].end, @rows[part.index].terms.size)) else {
    // Nothing can cancel these targets.
    for part in sums.parts { _ = @drop(part.index, Vector.unit(part.index)) }
    return
  }

  scale = inverse(pivot.factor)
  shares = sums.times(scale)
  later = @drop(pivot.index, shares)
  added_to = Vector.unit(pivot.index).plus(shares, prime - 1)
  @steps.push(Step { set: now, pivot: pivot.index, added_to, scale, later })
}

// Subtracts a vector from each of some, so many times. `shares` is indexed by vector, and has that
// one too, once. Returns the factors that it had, by term.
fn Front.drop(edit self, dropped: Size, shares: Vector) -> List<Part> {
  var parts = List<Part>()
  @rows[dropped].is_dropped = true
  for term in replace(edit @rows[dropped].terms, []) {
    edit column = @columns.get(term) else continue
    factor = column.factor(dropped)
    if factor == 0 { continue }
    column = column.merged(shares, prime - factor, at => @rows[at].terms.push(term))
    parts.push(Part { index: term, factor })
  }

  parts
}

// `of_terms` ends with the last term that's in a set.
data Probe { of_sets: List<Factor>, of_terms: List<Factor> }

// Gives each set a weight, and each term those of its sets, so that every vector weighs 0. So does
// a target that they can cancel. Most of the weights are random, so few other targets do.
// Each `number` gives another probe.
fn Front.probe(self, sets: [List<Size>], number: Size) -> Probe {
  var weights = List<Factor>(), rng = random.new(number), steps = @steps[..]
  var of_sets: List<Factor> = List.filled(sets.size, 0)
  for now, set in reverse sets {
    var weight: Factor = rng.below(prime)
    if steps.last() is some(step) and step.set == now {
      weight = product(weighed(step.later, weights), prime - step.scale)
      steps = steps[..steps.size - 1]
    }

    of_sets[now] = weight
    for term in set {
      weights.grow_to(term + 1, 0)
      weights[term] = add(weights[term], weight)
    }
  }

  Probe { of_sets, of_terms: weights }
}

fn weighed(parts: [Part], weights: [Factor]) -> Factor {
  var sum: Factor = 0
  for Part { index: term, factor } in parts {
    sum = add(sum, product(factor, weights.get(term) else 0))
  }

  sum
}
