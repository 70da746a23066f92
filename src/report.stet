// Works out a table from everyone's logs. It's the only module that reads other divers' catches,
// and nothing leaves it but headings and the weights that are safe to show.
import server/private_rows
import ./layout { Axis, Definition, Period }
import ./logbook { Catch }
import ./state { Figures, State }
import ./suppression
import ./tally { Entry, Position }

const ungrouped = "(other areas)"
const not_given = "(not given)"

pub fn figures_for(state: State, definition: Definition) -> Figures {
  period = definition.period
  var rows = Headings(state, definition.rows, period)
  var columns = Headings(state, definition.columns, period)
  var divers = Map<Text, Int>(), entries = List<Entry>()
  for row in state.catches.all_by(it => it.date).from(period.from).through(period.to) {
    stored = row.value()
    logged = stored.read(private_rows.read_as(stored.owner)) else panic("it's read as its owner")
    next_number = divers.size
    entries.push(Entry {
      diver: divers.get_or_insert(stored.owner, next_number),
      row: rows.position_of(logged),
      column: columns.position_of(logged),
      grams: logged.kg.units,
    })
  }

  weights =
    suppression.safe_weights(entries, rows.labels.size, columns.labels.size, definition.limits)
  Figures { rows: rows.labels, columns: columns.labels, weights }
}

// The lines along one axis. They come from the definitions and not from the catches, since leaving
// out an area where nobody fished would point to those where somebody did.
//
// `positions` has the line for each area, month, year or choice.
type Headings { axis: Axis, labels: List<Text> = [], positions: Map<Text, Position> = Map() }

fn Headings.new(state: State, axis: Axis, period: Period) -> Headings {
  var headings = Headings { axis }
  match axis {
    :area => for area in state.areas.all().keys() { headings.add(area, [area]) }
    :month => for month in period.from.year_month().through(period.to.year_month()) {
      headings.add("{month}", ["{month}"])
    }
    :year => for year in Int(period.from.year)..=Int(period.to.year) {
      headings.add("{year}", ["{year}"])
    }
    :field(name) => {
      field = state.fields.get(name) else panic("a field is never removed")
      for choice in field.choices { headings.add(choice, [choice]) }
    }
    :grouping(name) => {
      grouping = state.groupings.get(name) else panic("a grouping stays while a table uses it")
      for group in grouping.groups { headings.add(group.name, group.areas) }
      left_out = state.areas.all().keys().filter(area => not headings.positions.has(area))
      if not left_out.is_empty() { headings.add(ungrouped, left_out) }
    }
  }

  headings
}

fn Headings.add(edit self, label: Str, keys: [Text]) {
  @labels.push(label)
  for key in keys { @positions[key] = @labels.size }
}

// The line for catches that leave a field out is added on first need. It names no place, and an
// empty one would cost every line that crosses it a cell.
fn Headings.position_of(edit self, logged: Catch) -> Position {
  key = key_of(logged, @axis)
  if key == not_given and not @positions.has(key) { @add(not_given, [not_given]) }
  @positions.get(key) else panic("a catch's area and choices are never removed")
}

fn key_of(logged: Catch, axis: Axis) -> Text {
  match axis {
    :area | :grouping(_) => logged.area
    :month => "{logged.date.year_month()}"
    :year => "{logged.date.year}"
    :field(name) => match logged.fields.get(name) {
      none => not_given
      some(:text(choice)) => choice
      some(:number(_)) => panic("only a choice field can be an axis")
    }
  }
}
