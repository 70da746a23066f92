// Finds which sets a mix can leave, if it has to cancel all that are outside some small selection.
// One elimination serves for any number of selections, where cancelling takes one for each.
//
// Every mix weighs 0 in every probe. So if a mix leaves only some sets, a sum of their weights is 0
// in every probe too. A set that's in no such sum is cancelled by every one of those mixes.
part of linear

// A set's weight in each probe, or a target's.
type Print = List<Factor>

// A target, with the positions of the sets that have any of its terms.
data Target { print: Print, sets: List<Size> }

pub type Prints { of_sets: List<Print>, targets: List<Target> }

// Rough times, in nanoseconds. They only choose between two ways to the same answer, so a wrong one
// costs nothing but speed.
const probe_time_per_term = 50  // For each term of each set.
const time_per_product = 10     // For each factor that an elimination changes.

// Apart from its products, an elimination takes about as long as this many probes.
const probes_per_elimination = 10

// Returns enough prints for selections of these sizes, or none if cancelling would be quicker.
pub fn Mixes.prints_if_quicker(self, sets: [List<Size>], sizes: [Size]) -> Prints? {
  largest = try sizes.max()
  front = eliminated(@free, @free.size, sets)

  // Selections can share an elimination only while they have fewer sets than are spare. A selection
  // may join two owners' sets, so that takes cutting the sets into pieces of half that many, and an
  // elimination for each pair of pieces.
  spare = sets.size - front.steps.size + 1
  pairs_of_pieces = (2 * sets.size) * (2 * sets.size) / (spare * spare)
  eliminations = min(sizes.size, pairs_of_pieces)
  each_probe = probe_time_per_term * sets.sum(set => set.size)
  products = front.steps.sum(step => step.added_to.parts.size * step.later.size)
  each_elimination = probes_per_elimination * each_probe + time_per_product * products

  // Finding L and U takes a third of the cube of a selection's size, in products of a nanosecond.
  probing = sizes.sum(size => i128(size) * size * size / 3) + largest * each_probe
  if probing < eliminations * each_elimination { @prints(front, sets, largest) } else { none }
}

fn Mixes.prints(self, front: Front, sets: [List<Size>], largest: Size) -> Prints {
  var sets_with = Map<Size, List<Size>>()
  for at, set in sets {
    for term in set { sets_with.get_or_insert(term, []).push(at) }
  }

  var of_sets = List.filled(sets.size, Print())
  var targets = @targets.map(target => Target {
    print: [],
    sets: target.parts.flat_map(part => sets_with.get(part.index) else []),
  })

  for number in 0..=largest {
    probe = front.probe(sets, number)
    for at, weight in probe.of_sets { of_sets[at].push(weight) }
    for at, target in @targets {
      targets[at].print.push(weighed(target.parts, probe.of_terms))
    }
  }

  Prints { of_sets, targets }
}

// Some sets, by their positions. The prints of those that are `kept` are the columns of a product
// L times U. Probes are random, so no rows need swapping, and one to spare tells a print from every
// mix of those.
pub type Selection {
  pub readonly loose: Set<Size> = Set(),  // The sets that a mix can leave, if it leaves no others.
  members: Set<Size> = Set(),
  kept: List<Size> = [],
  lower: List<List<Factor>>,       // L by row, without its diagonal of ones.
  upper: List<List<Factor>> = [],  // U by column, with its diagonal inverted.
}

// It has room for this many sets, which the prints have to allow for.
pub fn Selection.new(room: Size) -> Selection { Selection { lower: List.filled(room + 1, []) } }

pub fn Selection.add(edit self, sets: [Size], prints: Prints) {
  for set in sets {
    @members.add(set)
    var column = @column_for(prints.of_sets[set], @lower.size)
    last = @kept.size
    if column[last] == 0 {
      @loose.add(set)
      @loosen_parts_of(column)
      continue
    }

    column[last] = inverse(column[last])
    for row in last + 1..@lower.size { @lower[row].push(product(column[row], column[last])) }
    column.truncate(last + 1)
    @upper.push(column)
    @kept.push(set)
  }
}

// Returns the loose sets of a selection that has these too.
pub fn Selection.loose_with(self, sets: [Size], prints: Prints) -> Set<Size> {
  var larger = Selection { ..self, lower: @lower[..=@kept.size + sets.size] }
  larger.add(sets, prints)
  larger.loose
}

// Allows for mixes with a target, apart from one that has no set outside the selection to cancel.
pub fn Selection.add_targets(edit self, prints: Prints) {
  // This mix of the probes gives every set in the selection a weight of 0.
  var blend: List<Factor> = List.filled(@kept.size, 0) + [1]
  for row in reverse 0..blend.size { subtract(edit blend[..row], @lower[row], blend[row]) }

  for Target { print, sets } in prints.targets {
    if dot(blend, print[..blend.size]) == 0 and not sets.all(set => @members.has(set)) {
      @loosen_parts_of(@column_for(print, blend.size))
    }
  }
}

// Divides the first rows of a print by L.
fn Selection.column_for(self, print: Print, rows: Size) -> List<Factor> {
  var column = List<Factor>()
  for row, factors in @lower[..rows] {
    column.push(reduced(print[row] + prime - dot(factors, column[..factors.size])))
  }

  column
}

// The column is a mix of U's, and this finds which of them that takes.
fn Selection.loosen_parts_of(edit self, take column: List<Factor>) {
  for at, own in reverse @upper {
    times = product(column[at], own[at])
    if times == 0 { continue }
    @loose.add(@kept[at])
    subtract(edit column[..at], own[..at], times)
  }
}

fn subtract(edit these: [Factor], those: [Factor], times: Factor) {
  for at, factor in those {
    these[at] = reduced(these[at] + prime - product(factor, times))
  }
}

// 31 products fit in an i128, and reducing each one would take longer than all the rest.
fn dot(these: [Factor], those: [Factor]) -> Factor {
  require these.size == those.size

  var sum: Factor = 0
  for start in 0..these.size by 31 {
    var whole = i128(sum)
    for at in start..min(start + 31, these.size) { whole += i128(these[at]) * those[at] }
    folded = (whole & prime) + (whole >> 61)
    sum = reduced(Int(folded & prime) + Int(folded >> 61))
  }

  sum
}
