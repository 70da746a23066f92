// Works out a table from everyone's logs. It's the only module that reads other divers' catches,
// and nothing leaves it but headings and the figures that are safe to show.
part report_claims

import server/private_rows { Private }
import ./grid { Cell, Grid }
import ./layout { Axis, Definition, Group, Period }
import ./logbook { Catch, Number }
import ./names { Name }
import ./overlap { Place, Sheet }
import ./state { Figures, State }
import ./summary { Weights }
import ./suppression
import ./tally { Entry, Millionths, Position }

const ungrouped = "(other areas)"
const not_given = "(not given)"
const max_effort: Number = 100_000

pub fn figures_for(state: State, definition: Definition) -> Figures {
  report_for(state, definition).figures
}

// For proofs, this also has each catch that was counted, and the entry that it became.
data Report { figures: Figures, sources: ProofOnly<List<Source>>, entries: ProofOnly<List<Entry>> }

fn report_for(state: State, definition: Definition) -> Report {
  claim result.is_right(state, definition)

  period = definition.period
  var rows = Headings(state, definition.rows, period)
  var columns = Headings(state, definition.columns, period)
  var divers = Map<Text, Size>(), entries = List<Entry>()
  spec var sources = List<Source>()
  for row in state.catches_during(period) {
    invariant rows.axis == definition.rows and rows.are_right(state)
    invariant columns.axis == definition.columns and columns.are_right(state)
    invariant entries.size == sources.size
    invariant every _, number in divers { number < divers.size }
    invariant every one, number in divers {
      every other, other_number in divers { one == other or number != other_number }
    }

    invariant every at, entry in entries {
      divers.get(sources[at].owner) == entry.diver and entry.grams == sources[at].logged.kg.units
    }

    invariant every at, entry in entries {
      is_placed(sources[at].logged, state, definition.rows, rows.labels, entry.row)
    }

    invariant every at, entry in entries {
      is_placed(sources[at].logged, state, definition.columns, columns.labels, entry.column)
    }

    invariant every at, entry in entries {
      is_counted_with(entry.effort, sources[at].logged, definition)
    }

    stored = row.value()
    logged = opened(stored)
    if not is_counted(logged, definition) { continue }
    spec sources = sources + [Source { owner: stored.owner, logged }]
    entries.push(Entry {
      diver: number_of(edit divers, stored.owner),
      row: rows.position_of(logged),
      column: columns.position_of(logged),
      grams: logged.kg.units,
      effort: if definition.effort is some(field) {
        effort_on(field, logged) else panic("it's counted")
      } else {
        0
      },
    })
  }

  (height, width) = (rows.labels.size, columns.labels.size)
  alone = suppression.safe_weights(entries, height, width, definition.limits)
  made_after = state.published_count()
  var figures = Figures { rows: rows.labels, columns: columns.labels, weights: alone, made_after }

  // Hiding more for the table's own sake can't undo what's hidden for the earlier tables'.
  unsafe = unsafe_with_earlier(state, Finished { definition, figures })
  if not unsafe.is_empty() {
    withheld = hidden_cells(alone) + unsafe
    figures.weights = suppression.safe_weights(entries, height, width, definition.limits, withheld)
  }

  if definition.effort is not none {
    figures.efforts = summary.efforts_beside(figures.weights, Grid(height, width, entries))
  }

  Report { figures, sources: proof_only(sources), entries: proof_only(entries) }
}

// Only this module may open a catch for someone who isn't its diver.
fn opened(stored: Private<Catch>) -> read Catch {
  stored.read(private_rows.read_as(stored.owner)) else panic("it's read as its owner")
}

// Divers are numbered as they're first met.
fn number_of(edit divers: Map<Text, Size>, owner: Str) -> Size {
  next_number = divers.size
  divers.get_or_insert(owner, next_number)
}

// Whether a table of this definition counts the catch, if it's published now.
fn is_counted(logged: Catch, definition: Definition) -> Bool {
  claim result
    == (definition.period.has(logged.date)
      and any effort: Int { is_counted_with(effort, logged, definition) })

  if not definition.period.has(logged.date) { return false }
  if logged.late_after is not none and not definition.count_late { return false }
  field = definition.effort else return true
  effort = effort_on(field, logged) else return false
  prove is_counted_with(effort, logged, definition)
  true
}

// It's none if the catch has no number there that can be an effort.
fn effort_on(field: Name, logged: Catch) -> Millionths? {
  claim every effort: Int {
    (result == some(effort)) == is_effort_on(effort, field, logged)
  }

  :number(effort) = try logged.fields.get(field) else panic("only a number field can be an effort")
  if 0 < effort <= max_effort { effort.units } else { none }
}

fn hidden_cells(weights: Weights) -> List<Cell> {
  var cells = List<Cell>()
  for row, line in weights {
    for column, weight in line {
      if weight is none { cells.push(Cell { row, column }) }
    }
  }

  cells
}

data Finished { definition: Definition, figures: Figures }

// Whether the table counted the catch, when its figures were worked out.
fn Finished.counted(self, logged: Catch) -> Bool {
  is_counted(logged, @definition) and not @figures.missed(logged)
}

// The cells that the new table shows, but mustn't beside those that have been published.
fn unsafe_with_earlier(state: State, new: Finished) -> List<Cell> {
  earlier = state.published_with(new.definition.period).map(id => Finished {
    definition: state.tables.get(id)?.definition else panic("it was just found"),
    figures: state.figures.get(id) else panic("a published table keeps its figures"),
  })

  if earlier.is_empty() { return [] }
  tables = earlier + [new]
  sheets = tables.map(it => Sheet {
    limits: it.definition.limits,
    weights: it.figures.weights,
    effort: it.definition.effort,
  })

  overlap.cells_to_hide(sheets, catches_in(state, tables))
}

// These tables' days are closed, so the logs still have the catches that they counted, and no
// others but the late ones that they missed or left out.
fn catches_in(state: State, tables: [Finished]) -> overlap.Catches {
  require not tables.is_empty()

  var days = tables[0].definition.period
  for it in tables { days = days.joined(it.definition.period) }
  rows =
    tables.map(it => positions_in(it.figures.rows, state, it.definition.rows, it.definition.period))
  columns = tables.map(
    it => positions_in(it.figures.columns, state, it.definition.columns, it.definition.period)
  )
  var divers = Map<Text, Size>(), catches = overlap.Catches()
  for row in state.catches_during(days) {
    stored = row.value()
    logged = opened(stored)
    var places = List<Place>(), efforts = Map<Name, Int>()
    for sheet, finished in tables {
      if not finished.counted(logged) { continue }
      definition = finished.definition
      if definition.effort is some(field) {
        efforts[field] = effort_on(field, logged) else panic("it's counted")
      }

      cell = Cell {
        row: rows[sheet][key_of(logged, definition.rows)],
        column: columns[sheet][key_of(logged, definition.columns)],
      }

      places.push(Place { sheet, cell })
    }

    catches.add(places, number_of(edit divers, stored.owner), logged.kg.units, efforts)
  }

  catches
}

// The line for each key in a table that has these labels. Areas and choices may have been added or
// moved since it was published, so today's lines can be elsewhere.
fn positions_in(labels: [Text], state: State, axis: Axis, period: Period) -> Map<Text, Position> {
  var today = Headings(state, axis, period), positions = Map<Text, Position>()
  today.add(not_given, [not_given])
  for key, position in today.positions {
    positions[key] = 1 + (labels.find(today.labels[position - 1]) else continue)
  }

  positions
}

// The lines along one axis. They come from the definitions and not from the catches, since leaving
// out an area where nobody fished would point to those where somebody did.
//
// `positions` has the line for each area, month, year or choice.
type Headings { axis: Axis, labels: List<Text> = [], positions: Map<Text, Position> = Map() }

fn Headings.new(state: State, axis: Axis, period: Period) -> Headings {
  claim result.axis == axis and result.are_right(state)

  var headings = Headings { axis }
  match axis {
    :area => for area in state.areas.all().keys() { headings.add(area, [area]) }
    :month => for month in period.from.year_month().through(period.to.year_month()) {
      headings.add("{month}", ["{month}"])
    }
    :year => for year in Int(period.from.year)..=Int(period.to.year) {
      headings.add("{year}", ["{year}"])
    }
    :field(name) => {
      field = state.fields.get(name) else panic("a field is never removed")
      for choice in field.choices { headings.add(choice, [choice]) }
    }
    :grouping(name) => {
      grouping = state.groupings.get(name) else panic("a grouping stays while a table uses it")
      for at, group in grouping.groups {
        invariant headings.axis == axis and headings.are_right(state)
        invariant every done in grouping.groups[..at] {
          every area in done.areas { headings.positions.has(area) }
        }

        headings.add(group.name, group.areas)
      }

      left_out = state.areas.all().keys().filter(area => not headings.positions.has(area))
      if not left_out.is_empty() { headings.add(ungrouped, left_out) }
    }
  }

  headings
}

fn Headings.add(edit self, label: Str, keys: [Text]) {
  claim @axis == old @axis and @labels == old @labels + [label]
  claim every key: Text {
    @positions.get(key) == if keys.has(key) { @labels.size } else { (old @positions).get(key) }
  }

  @labels.push(label)
  for key in keys { @positions[key] = @labels.size }
}

// The line for catches that leave a field out is added on first need. It names no place, and an
// empty one would cost every line that crosses it a cell.
fn Headings.position_of(edit self, logged: Catch) -> Position {
  claim @axis == old @axis and (old @labels).is_prefix_of(@labels)
  claim every state: State {
    if (old self).are_right(state) {
      @are_right(state) and is_placed(logged, state, @axis, @labels, result)
    }
  }

  key = key_of(logged, @axis)
  if key == not_given and not @positions.has(key) { @add(not_given, [not_given]) }
  @positions.get(key) else panic("a catch's area and choices are never removed")
}

fn key_of(logged: Catch, axis: Axis) -> Text {
  match axis {
    :area | :grouping(_) => logged.area
    :month => "{logged.date.year_month()}"
    :year => "{logged.date.year}"
    :field(name) => match logged.fields.get(name) {
      none => not_given
      some(:text(choice)) => choice
      some(:number(_)) => panic("only a choice field can be an axis")
    }
  }
}
