// Finds the mixes of terms in which every catch cancels out, apart from those of one diver or two.
// overlap.stet says what a rival does with them.
import ./linear { Mixes, Selection }

// Catches that no mix can split: the terms that count them, and who made them.
pub data Lot { terms: List<Size>, divers: List<Size> }

pub fn divers_in(lots: [Lot]) -> List<Size> {
  Set.of(lots.flat_map(lot => lot.divers)).keys().sorted()
}

// Whose catches a mix may leave: those of any one of some divers, or those of any of `ones` and any
// of `others` who isn't lower. The lists are in order. A diver alone is a pair with themselves.
pub type Owners = alone(List<Size>) | in_pairs(ones: List<Size>, others: List<Size>)

fn Owners.is_empty(self) -> Bool {
  match self {
    :alone(divers) => divers.is_empty()
    :in_pairs(ones, others) =>
      not (ones is [lowest, ..] and others.last() is some(highest) and lowest <= highest)
  }
}

fn Owners.divers(self) -> Set<Size> {
  match self {
    :alone(divers) => Set.of(divers)
    :in_pairs(ones, others) => Set.of(ones + others)
  }
}

// In order.
fn Owners.pairs(self) -> List<(Size, Size)> {
  match self {
    :alone(divers) => divers.map(diver => (diver, diver))
    :in_pairs(ones, others) => ones.flat_map(one => {
      others[others.partition_point(other => other < one)..].map(other => (one, other))
    })
  }
}

// It's none if there's only one diver in each list.
fn Owners.halves(self) -> [Owners; 2]? {
  match self {
    :alone([_]) | :in_pairs([_], [_]) => none
    :alone(divers) => [:alone(divers[..divers.size / 2]), :alone(divers[divers.size / 2..])]
    :in_pairs(ones, others) if ones.size > others.size => [
      :in_pairs(ones[..ones.size / 2], others),
      :in_pairs(ones[ones.size / 2..], others),
    ]
    :in_pairs(ones, others) => [
      :in_pairs(ones, others[..others.size / 2]),
      :in_pairs(ones, others[others.size / 2..]),
    ]
  }
}

// The mixes that leave no catches but those of two divers, who may be the same.
pub data Leaving { one: Size, other: Size, mixes: Mixes }

// Finds those for each pair of `owners`, which has to have every diver in every list. It may leave
// out a target that's all the diver's.
pub fn leaving(mixes: Mixes, lots: [Lot], owners: Owners) -> List<Leaving> {
  var found = List<Leaving>()
  loose = loose_lots(mixes, lots, owners) else {
    search(mixes, lots, owners, edit found)
    return found
  }

  var theirs = List<Lot>(), rest = List<List<Size>>()
  for at, lot in lots {
    if loose.has(at) { theirs.push(lot) } else { rest.push(lot.terms) }
  }

  search(mixes.cancelling(rest).0, theirs, owners, edit found)
  found
}

// The search goes on from the mixes that it has so far, unless they've grown to this many times the
// size of those that they came from. Longer ones are slower to finish and go on from than to work
// out again. It was chosen by timing: less slowed years with late catches, and 16 slowed those with
// three long fields.
const max_growth = 8

// Halving the owners shares most of the work, and few mixes last to the end.
fn search(mixes: Mixes, lots: [Lot], owners: Owners, edit found: List<Leaving>) {
  if owners.is_empty() { return }

  divers = owners.divers()
  var theirs = List<Lot>(), rest = List<List<Size>>()
  for lot in lots {
    if lot.divers.size <= 2 and lot.divers.all(diver => divers.has(diver)) {
      theirs.push(lot)
    } else {
      rest.push(lot.terms)
    }
  }

  halves = owners.halves() else {
    (one, other) = owners.pairs()[0]
    (left, _) = mixes.cancelling(rest)
    if left.size() > 0 { found.push(Leaving { one, other, mixes: left }) }
    return
  }

  most = max_growth * mixes.size()
  if mixes.cancelling_up_to(rest, most) is some((left, _)) and left.size() <= most {
    if left.size() == 0 { return }

    // allow(may-not-terminate): each call halves one of the lists of divers
    for half in halves { search(left, theirs, half, edit found) }
  } else {
    // allow(may-not-terminate): so does each of these
    for half in halves { search(mixes, lots, half, edit found) }
  }
}

// With nearly as many terms as lots, halving the divers shares little, and the search starts afresh
// for every few of them. This finds the lots that its mixes can leave, so that all the others can
// be cancelled just once. It's none if that wouldn't save time.
fn loose_lots(mixes: Mixes, lots: [Lot], owners: Owners) -> Set<Size>? {
  (holdings, pairs) = (Holdings(lots), owners.pairs())
  sizes = pairs.map(((one, other)) => holdings.count(one, other))
  prints = try mixes.prints_if_quicker(lots.map(lot => lot.terms), sizes)
  room = try sizes.max()

  // A diver comes alone just before their other pairs, which all build on that.
  var loose = Set<Size>(), own = Selection(room)
  for (one, other) in pairs {
    if one == other {
      own = Selection(room)
      own.add(holdings.of(one, one), prints)
      own.add_targets(prints)
      loose.add_all(own.loose)
    } else {
      loose.add_all(own.loose_with(holdings.of(other, other) + holdings.of(one, other), prints))
    }
  }

  loose
}

// The positions of the lots that just one pair of divers made, by that pair.
type Holdings { lots: Map<(Size, Size), List<Size>> }

fn Holdings.new(lots: [Lot]) -> Holdings {
  var by_pair = Map<(Size, Size), List<Size>>()
  for at, lot in lots {
    if lot.divers is [one] { by_pair.get_or_insert((one, one), []).push(at) }
    if lot.divers is [one, other] {
      by_pair.get_or_insert((min(one, other), max(one, other)), []).push(at)
    }
  }

  Holdings { lots: by_pair }
}

fn Holdings.of(self, one: Size, other: Size) -> [Size] { @lots.get((one, other)) else [] }

// How many lots have no diver but these.
fn Holdings.count(self, one: Size, other: Size) -> Size {
  own = @of(one, one).size
  if one == other { own } else { own + @of(other, other).size + @of(one, other).size }
}
