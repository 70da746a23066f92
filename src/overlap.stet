// Stops a new table from giving a catch away together with those that were published before it.
//
// Each weight is a term, and a rival mixes terms until every catch that they neither know nor want
// cancels out. search.stet finds all such mixes. This goes through the new table's weights, most
// wanted first, and hides each one that would complete a mix that the rival couldn't make without
// it.
//
// Efforts mix just as the weights beside them do, but only with efforts on the same field. So those
// get rivals of their own, who have fewer terms to mix, and fewer that excuse a new one.
import ./grid { Cell, Grid, total }
import ./linear { Mixes, Span, Vector }
import ./names { Name }
import ./search { Leaving, Lot, divers_in, leaving }
import ./summary { Weights }
import ./tally { Entry, Grams, Limits }

// A table, with the weights that it shows. A rate table shows an effort on one field beside each.
pub data Sheet { limits: Limits, weights: Weights, effort: Name? = none }

// A cell in one of the sheets.
pub data Place { sheet: Size, cell: Cell }

// Catches that every sheet counts in the same cell are a lot, which no mix can split. This has each
// diver's share of each lot.
pub type Catches { lots: Map<List<Place>, Map<Size, Share>> = Map() }

data Share { grams: Int = 0, efforts: Map<Name, Int> = Map() }

pub fn Catches.new() -> Catches { Catches {} }

// `places` has the catch's cell in each sheet that counts it, in order, and no totals.
// `efforts` has its effort on the field of each rate table among those.
pub fn Catches.add(edit self, places: [Place], diver: Size, grams: Grams, efforts: Map<Name, Int>) {
  edit share = @lots.get_or_insert_by(places, () => Map()).get_or_insert(diver, Share {})
  share.grams += grams
  for field, effort in efforts { share.efforts.get_or_insert(field, 0) += effort }
}

// The last sheet is the new one. Returns the cells and totals that it shows but mustn't.
pub fn cells_to_hide(sheets: [Sheet], catches: Catches) -> List<Cell> {
  terms = Terms(sheets, catches)
  lots = lots_of(sheets, catches, terms)
  var groups = rivals_who_mix(sheets, terms, lots, _ => true)
  if sheets[sheets.size - 1].effort is some(field) and sheets.any(sheet => sheet.effort != field) {
    groups.append(rivals_who_mix(sheets, terms, lots, sheet => sheet.effort == field))
  }

  var hidden = List<Cell>()
  for term, place in terms.places[..terms.new_end] {
    is_hidden = groups.any(rivals => rivals.would_win_with(term))
    if is_hidden { hidden.push(place.cell) }
    for edit rivals in groups { rivals.pass(term, is_hidden) }
  }

  hidden
}

// They use only the terms of some sheets, but want the sensitive cells of all.
fn rivals_who_mix(
  sheets: [Sheet],
  terms: Terms,
  lots: [Lot],
  uses: fn(Sheet) -> Bool,
) -> List<Rivals> {
  var groups: List<Rivals> = [rivals_of_any_table(terms, lots, terms.shown_in(sheets, uses))]
  if keeps_divers_apart(sheets[sheets.size - 1]) {
    free = terms.shown_in(sheets, sheet => uses(sheet) and keeps_divers_apart(sheet))
    groups.push(rivals_of_each_other(terms, lots, free))
  }

  groups
}

// With a minimum of 2, a cell that's shown may be just a rival's and one other diver's.
fn keeps_divers_apart(sheet: Sheet) -> Bool { sheet.limits.min_divers >= 3 }

// A term is a position in `places`. First come the new sheet's weights, most wanted first, and then
// the earlier sheets'. The rest are the sensitive cells, which have catches and break their limits.
data Terms { places: List<Place>, new_end: Size, shown_end: Size }

fn Terms.new(sheets: [Sheet], catches: Catches) -> Terms {
  var new = List<Place>(), earlier = List<Place>(), sensitive = List<Place>()
  for number, sheet in sheets {
    counted = Grid(
      sheet.weights.size - 1,
      sheet.weights[total].size - 1,
      catches.entries_in(number, sheet.effort),
    )
    for row, line in sheet.weights {
      for column, weight in line {
        place = Place { sheet: number, cell: Cell { row, column } }
        own = counted.at(place.cell)
        if weight is none {
          if own.grams > 0 and not own.is_safe(sheet.limits) { sensitive.push(place) }
        } else if number == sheets.size - 1 {
          new.push(place)
        } else {
          earlier.push(place)
        }
      }
    }
  }

  // Totals come first, and then the heaviest.
  weights = sheets[sheets.size - 1].weights
  new.sort_by(place => {
    Cell { row, column } = place.cell
    (Int(row != total) + Int(column != total), -(weights[row][column] else panic("it's shown")))
  })

  Terms { places: new + earlier + sensitive, new_end: new.size, shown_end: new.size + earlier.size }
}

fn Terms.shown_in(self, sheets: [Sheet], uses: fn(Sheet) -> Bool) -> List<Vector> {
  var units = List<Vector>()
  for term, place in @places[..@shown_end] {
    if uses(sheets[place.sheet]) { units.push(Vector.unit(term)) }
  }

  units
}

fn Catches.entries_in(self, sheet: Size, field: Name?) -> List<Entry> {
  var entries = List<Entry>()
  for places, by_diver in @lots {
    place = places.get(places.partition_point(place => place.sheet < sheet)) else continue
    if place.sheet != sheet { continue }
    Cell { row, column } = place.cell
    for diver, share in by_diver {
      effort = if field is some(name) { share.efforts[name] } else { 0 }
      entries.push(Entry { diver, row, column, grams: share.grams, effort })
    }
  }

  entries
}

fn lots_of(sheets: [Sheet], catches: Catches, terms: Terms) -> List<Lot> {
  var numbers = Map<Place, Size>()
  for term, place in terms.places { numbers[place] = term }

  // The order only affects speed. Taking the longest axis a line at a time, which is usually an
  // area at a time, keeps few terms in play.
  in_order = catches.lots.keys().sorted_by(places => {
    lines = places.flat_map(place => {
      weights = sheets[place.sheet].weights
      [(weights.size, place.cell.row), (weights[total].size, place.cell.column)]
    })

    lines.max() else (0, 0)
  })

  in_order.map(places => {
    var found = List<Size>()
    for place in places {
      for row in [place.cell.row, total] {
        for column in [place.cell.column, total] {
          found.push(numbers.get(Place { ..place, cell: Cell { row, column } }) else continue)
        }
      }
    }

    Lot { terms: found, divers: catches.lots[places].keys() }
  })
}

// An outsider, who wants any sensitive cell or any diver's catches, and each diver, who wants a
// sensitive cell.
fn rivals_of_any_table(terms: Terms, lots: [Lot], take free: List<Vector>) -> Rivals {
  sensitive = terms.places.size - terms.shown_end
  all = Mixes { free, targets: List.filled_by(sensitive, at => Vector.unit(terms.shown_end + at)) }

  // The search can leave out what's empty, which would otherwise last through all of it.
  (empty, basis) = all.cancelling(lots.map(lot => lot.terms))
  found = leaving(Mixes { ..all, free: basis }, lots, :alone(divers_in(lots)))

  var rivals = Rivals(terms.new_end, empty.free)
  outsider = rivals.add([])
  for target in empty.targets { rivals.want(outsider, [target]) }
  for Leaving { mixes, .. } in found {
    rivals.want(outsider, mixes.free)
    diver = rivals.add(mixes.free)
    for target in mixes.targets { rivals.want(diver, [target]) }
  }

  rivals
}

// Each diver, who wants any other's catches.
fn rivals_of_each_other(terms: Terms, lots: [Lot], take free: List<Vector>) -> Rivals {
  (empty, basis) = Mixes { free, targets: [] }.cancelling(lots.map(lot => lot.terms))
  divers = divers_in(lots)
  found = leaving(Mixes { free: basis, targets: [] }, lots, :in_pairs(divers, divers))

  var rivals = Rivals(terms.new_end, empty.free)
  for diver in divers {
    pairs = found.filter(pair => pair.one == diver or pair.other == diver)
    rival =
      rivals.add(pairs.filter(pair => pair.one == pair.other).flat_map(pair => pair.mixes.free))
    for pair in pairs { rivals.want(rival, pair.mixes.free) }
  }

  rivals
}

// The earlier weights are there to stay, so this keeps only the new terms of each mix.
type Rivals {
  new_end: Size,
  empty: Span,                           // The mixes in which every catch cancels out.
  own: List<Span> = [],                  // By rival, those that leave only their own catches.
  leaks: Map<Size, List<Leak>> = Map(),  // By the next term that they have.
}

// The mixes that give one secret to one rival. They build on the rival's own, so a mix isn't here
// if its new terms tell them no more than the earlier sheets do.
type Leak { rival: Size, mixes: Span }

fn Rivals.new(new_end: Size, empty: [Vector]) -> Rivals {
  Rivals { new_end, empty: Span(empty.map(mix => mix.terms_below(new_end))) }
}

// Returns the new rival's number.
fn Rivals.add(edit self, own: [Vector]) -> Size {
  @own.push(Span(own.map(mix => mix.terms_below(@new_end)), @empty))
  @own.size - 1
}

fn Rivals.want(edit self, rival: Size, ways: [Vector]) {
  mixes = Span(ways.map(mix => mix.terms_below(@new_end)), @own[rival], @empty)
  @watch(Leak { rival, mixes }, 0)
}

fn Rivals.watch(edit self, take leak: Leak, start: Size) {
  if leak.mixes.next_term(start) is some(term) { @leaks.get_or_insert(term, []).push(leak) }
}

// Whether showing this term would give a secret away. Those before it have to have been passed.
fn Rivals.would_win_with(self, term: Size) -> Bool {
  @leaks.get(term) is some(due) and due.any(leak => leak.mixes.can_end_with(term))
}

fn Rivals.pass(edit self, term: Size, is_hidden: Bool) {
  var due = @leaks.swap_remove(term) else []
  if is_hidden {
    spare = @empty.keep_without(term)
    var spares = List<Vector?>()
    for edit own in @own { spares.push(own.keep_without(term, spare)) }
    for edit leak in due { _ = leak.mixes.keep_without(term, spares[leak.rival]) }
  }

  for leak in take due { @watch(leak, term + 1) }
}
