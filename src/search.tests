// The pairs that the search comes to, by halving until it can't.
fn pairs_reached(owners: Owners) -> List<(Size, Size)> {
  if owners.is_empty() { return [] }
  halves = owners.halves() else return owners.pairs()

  // allow(may-not-terminate): each call halves one of the lists of divers
  pairs_reached(halves[0]) + pairs_reached(halves[1])
}

test "halving the owners comes to each diver, or each pair, just once" {
  divers: List<Size> = List.filled_by(each(0..10), at => 2 * at)
  alone = divers.map(diver => (diver, diver))
  pairs = divers.flat_map(one => divers.map(other => (one, other))).filter(pair => pair.0 <= pair.1)
  for (owners, expected) in [
    (Owners.alone(divers), alone),
    (Owners.in_pairs(divers, divers), pairs),
  ] {
    expect owners.pairs() == expected and pairs_reached(owners).sorted() == expected
  }
}
