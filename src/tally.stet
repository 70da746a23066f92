// What each diver caught in one cell and the effort that it took, and whether that's safe to show.

pub type Grams = Int where it >= 1
pub type Millionths = Int where it >= 0
pub type Position = Int where it >= 1

// One catch, as a table sees it. Rows and columns count from 1. Only a rate table has efforts.
pub data Entry { diver: Int, row: Position, column: Position, grams: Grams, effort: Millionths = 0 }

// With a minimum of 1, a table could show one diver's own log.
pub type MinDivers = Int where it >= 2
pub type Percent = Int where 1 <= it <= 100
pub data Limits { min_divers: MinDivers, max_share_percent: Percent }

pub spec fn weight_of(entries: [Entry]) -> Int { entries.sum(entry => entry.grams) }

pub spec fn caught_by(entries: [Entry], diver: Int) -> Int {
  entries.sum(entry => if entry.diver == diver { entry.grams } else { 0 })
}

pub spec fn effort_of(entries: [Entry]) -> Int { entries.sum(entry => entry.effort) }

pub spec fn spent_by(entries: [Entry], diver: Int) -> Int {
  entries.sum(entry => if entry.diver == diver { entry.effort } else { 0 })
}

// Lists each diver once.
pub spec fn divers_of(entries: [Entry]) -> [Int] {
  claim result.all_distinct(diver => diver)
  claim every diver: Int {
    result.has(diver) == entries.any(entry => entry.diver == diver)
  }

  last = entries.last() else return []
  earlier = divers_of(entries[..entries.size - 1])
  if earlier.has(last.diver) { earlier } else { earlier + [last.diver] }
}

// Enough divers made these catches, and none of them has too much of the weight or of the effort.
pub spec fn is_safe_to_show(entries: [Entry], limits: Limits) -> Bool {
  divers_of(entries).size >= limits.min_divers and every diver: Int {
    caught_by(entries, diver) * 100 <= weight_of(entries) * limits.max_share_percent
      and spent_by(entries, diver) * 100 <= effort_of(entries) * limits.max_share_percent
  }
}

pub type Tally {
  pub readonly entries: ProofOnly<List<Entry>>,
  pub readonly grams: Int,
  pub readonly effort: Int,
  by_diver: Map<Int, Int>,
  effort_by_diver: Map<Int, Int>,  // This stays empty in an ordinary table.
}
  claim @grams == weight_of(@entries) and @effort == effort_of(@entries)
  claim every diver: Int {
    (@effort_by_diver.get(diver) else 0) == spent_by(@entries, diver)
  }
  claim every diver: Int { (@by_diver.get(diver) else 0) == caught_by(@entries, diver) }
  claim every diver: Int {
    @by_diver.has(diver) == @entries.any(entry => entry.diver == diver)
  }

pub fn Tally.new() -> Tally {
  claim result.entries.is_empty()

  Tally { entries: proof_only([]), grams: 0, effort: 0, by_diver: Map(), effort_by_diver: Map() }
}

pub fn Tally.add(edit self, entry: Entry) {
  claim @entries == old @entries + [entry]

  @entries = proof_only(@entries + [entry])
  @grams += entry.grams
  @by_diver.get_or_insert(entry.diver, 0) += entry.grams
  @effort += entry.effort
  if entry.effort > 0 {
    @effort_by_diver.get_or_insert(entry.diver, 0) += entry.effort
  }
}

pub fn Tally.merge(edit self, other: Tally) {
  claim @entries == old @entries + other.entries

  @entries = proof_only(@entries + other.entries)
  @grams += other.grams
  @effort += other.effort
  add_amounts(edit @by_diver, other.by_diver)
  add_amounts(edit @effort_by_diver, other.effort_by_diver)
}

fn add_amounts(edit sums: Map<Int, Int>, more: Map<Int, Int>) {
  claim every id: Int { sums.has(id) == ((old sums).has(id) or more.has(id)) }
  claim every id: Int {
    (sums.get(id) else 0) == ((old sums).get(id) else 0) + (more.get(id) else 0)
  }

  for diver, amount in more {
    invariant every id: Int {
      (sums.get(id) else 0)
        == ((old sums).get(id) else 0) + if _rest.has(id) { 0 } else { more.get(id) else 0 }
    }

    sums.get_or_insert(diver, 0) += amount
  }
}

pub fn Tally.divers(self) -> List<Int> {
  claim every entry in @entries { result.has(entry.diver) }

  prove every entry in @entries { @by_diver.has(entry.diver) }
  @by_diver.keys()
}

// Whether anyone but `insider` caught something here.
pub fn Tally.has_others(self, insider: Int?) -> Bool {
  claim result == any entry in @entries { insider != entry.diver }

  prove every entry in @entries { @by_diver.has(entry.diver) }
  @by_diver.any((diver, _) => insider != diver)
}

// The diver who made all the catches that aren't `insider`'s.
pub fn Tally.only_other(self, insider: Int?) -> Int? {
  claim every diver: Int {
    (result == some(diver))
      == ((any entry in @entries { insider != entry.diver })
        and every entry in @entries { insider == entry.diver or entry.diver == diver })
  }

  prove every entry in @entries { @by_diver.has(entry.diver) }
  var found: Int? = none
  for diver, _ in @by_diver {
    invariant every id: Int {
      (found == some(id)) == (@by_diver.has(id) and not _rest.has(id) and insider != id)
    }

    if insider == diver { continue }
    if found is some(earlier) {
      prove @by_diver.has(earlier)
      prove @entries.any(entry => entry.diver == earlier)
        and earlier != diver
        and insider != earlier
      return none
    }

    found = diver
  }

  found
}

pub fn Tally.is_safe(self, limits: Limits) -> Bool {
  claim result == is_safe_to_show(@entries, limits)

  prove every entry in @entries { @by_diver.has(entry.diver) }
  proof same_size(@by_diver.keys(), divers_of(@entries))
  @by_diver.size >= limits.min_divers
    and @by_diver.all((_, grams) => grams * 100 <= @grams * limits.max_share_percent)
    and @effort_by_diver.all(
      (_, effort) => i128(effort) * 100 <= i128(@effort) * limits.max_share_percent
    )
}

proof fn same_size<T: Exact>(these: [T], those: [T]) {
  require these.all_distinct(item => item), those.all_distinct(item => item)
  require every item in these { those.has(item) }
  require every item in those { these.has(item) }
  claim these.size == those.size

  pigeonhole(these, item => item, those)
  pigeonhole(those, item => item, these)
}
