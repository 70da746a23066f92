// What each diver caught in one cell, and whether its weight is safe to show.

pub type Grams = Int where it >= 1
pub type Position = Int where it >= 1

// One catch, as a table sees it. Rows and columns count from 1.
pub data Entry { diver: Int, row: Position, column: Position, grams: Grams }

// With a minimum of 1, a table could show one diver's own log.
pub type MinDivers = Int where it >= 2
pub type Percent = Int where 1 <= it <= 100
pub data Limits { min_divers: MinDivers, max_share_percent: Percent }

pub spec fn weight_of(entries: [Entry]) -> Int { entries.sum(entry => entry.grams) }

pub spec fn caught_by(entries: [Entry], diver: Int) -> Int {
  entries.sum(entry => if entry.diver == diver { entry.grams } else { 0 })
}

// Counts each diver once, at their first entry.
pub spec fn diver_count(entries: [Entry]) -> Int {
  last = entries.last() else return 0
  earlier = entries[..entries.size - 1]
  diver_count(earlier) + if earlier.any(entry => entry.diver == last.diver) { 0 } else { 1 }
}

// Enough divers made these catches, and none of them caught too much of the weight.
pub spec fn is_safe_to_show(entries: [Entry], limits: Limits) -> Bool {
  diver_count(entries) >= limits.min_divers and every diver: Int {
    caught_by(entries, diver) * 100 <= weight_of(entries) * limits.max_share_percent
  }
}

pub type Tally {
  pub readonly entries: ProofOnly<List<Entry>>,
  pub readonly grams: Int,
  by_diver: Map<Int, Int>,
}
  claim @grams == weight_of(@entries)
  claim every diver: Int { (@by_diver.get(diver) else 0) == caught_by(@entries, diver) }
  claim every diver: Int {
    @by_diver.has(diver) == @entries.any(entry => entry.diver == diver)
  }
  claim @by_diver.size == diver_count(@entries)

pub fn Tally.new() -> Tally {
  claim result.entries.is_empty()

  Tally { entries: proof_only([]), grams: 0, by_diver: Map() }
}

pub fn Tally.add(edit self, entry: Entry) {
  claim @entries == old @entries + [entry]

  @entries = proof_only(@entries + [entry])
  @grams += entry.grams
  @by_diver.get_or_insert(entry.diver, 0) += entry.grams
}

pub fn Tally.is_safe(self, limits: Limits) -> Bool {
  claim result == is_safe_to_show(@entries, limits)

  @by_diver.size >= limits.min_divers
    and @by_diver.all((_, grams) => grams * 100 <= @grams * limits.max_share_percent)
}
