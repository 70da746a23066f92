import random
import ./layout { Group, Grouping }
import ./logbook { Field }
import ./names { Label }
import ./samples { catch_of, log, table_of }
import ./state { Area, SummaryTable }
import ./tally { Limits }

fn association() -> State {
  var state = State {}
  for area in ["13A", "13B", "14A"] { state.areas.put(area, Area {}) }
  state.fields.put("species", Field {
    kind: :choice,
    choices: ["greenlip", "blacklip"],
    required: false,
  })

  state.groupings.put("zones", Grouping { groups: [Group { name: "East", areas: ["13A", "13B"] }] })
  state
}

// Ann and Bo each log it.
fn log_pair(edit state: State, logged: Catch) {
  for diver in ["ann", "bo"] { log(edit state, diver, logged) }
}

fn summer(state: State, rows: Axis, columns: Axis) -> Figures {
  limits = Limits { min_divers: 2, max_share_percent: 50 }
  figures_for(state, table_of("2026-12-15", "2027-01-15", rows, columns, limits))
}

test "a table counts its first and last days, and none outside them" {
  var state = association()
  for date in ["2026-12-14", "2026-12-15", "2027-01-15", "2027-01-16"] {
    log_pair(edit state, catch_of(date, "13A", 1))
    log_pair(edit state, catch_of(date, "13B", 2))
    log_pair(edit state, catch_of(date, "14A", 4))
  }

  figures = summer(state, :grouping("zones"), :month)
  expect figures.rows == ["East", "(other areas)"] and figures.columns == ["2026-12", "2027-01"]
  expect figures.weights
    == [[28_000, 14_000, 14_000], [12_000, 6_000, 6_000], [16_000, 8_000, 8_000]]
  expect summer(state, :grouping("zones"), :year).weights == figures.weights
}

test "a diver who works a spot on three days is still one diver" {
  var state = association()
  for date in ["2027-01-01", "2027-01-02", "2027-01-03"] {
    log(edit state, "ann", catch_of(date, "13A", 10))
  }

  expect summer(state, :area, :month).weights.all(line => line.all(weight => weight is none))
}

test "headings don't show where anyone fished" {
  var state = association()
  empty = summer(state, :area, :field("species"))
  log_pair(edit state, catch_of("2027-01-01", "13B", 1, "blacklip"))
  fished = summer(state, :area, :field("species"))
  expect empty.rows == ["13A", "13B", "14A"] and empty.columns == ["greenlip", "blacklip"]
  expect fished.rows == empty.rows and fished.columns == empty.columns
}

test "catches that leave a field out get a line of their own" {
  var state = association()
  for date in ["2026-12-20", "2027-01-05"] {
    log_pair(edit state, catch_of(date, "13A", 4))
    log_pair(edit state, catch_of(date, "13A", 2, "blacklip"))
    log_pair(edit state, catch_of(date, "13A", 1, "greenlip"))
  }

  figures = summer(state, :year, :field("species"))
  expect figures.rows == ["2026", "2027"]
  expect figures.columns == ["greenlip", "blacklip", "(not given)"]
  expect figures.weights[0] == [28_000, 4_000, 8_000, 16_000]
}

// Two divers are enough for it.
fn by_zone(from: Str, to: Str) -> Definition {
  table_of(from, to, :grouping("zones"), :year, Limits { min_divers: 2, max_share_percent: 60 })
}

const one_day = by_zone("2027-01-01", "2027-01-01")

fn publish(edit state: State, definition: Definition) -> Weights {
  id = "{state.tables.size()}"
  figures = figures_for(state, definition)
  state.tables.put(id, SummaryTable { definition, stage: :published })
  state.figures.put(id, figures)
  figures.weights
}

// The first and the last, less the other, would leave the 5th. The last shares no day with the
// first.
test "a table allows for one that it's linked to only through another" {
  var state = association()
  for date in ["2027-01-01", "2027-01-02", "2027-01-03", "2027-01-04"] {
    for area in ["13A", "14A"] { log_pair(edit state, catch_of(date, area, 1)) }
  }

  log(edit state, "cy", catch_of("2027-01-05", "13A", 1))
  expect publish(edit state, by_zone("2027-01-01", "2027-01-02"))[0][0] == 8_000
  expect publish(edit state, by_zone("2027-01-01", "2027-01-04"))[0][0] == 16_000
  expect publish(edit state, by_zone("2027-01-03", "2027-01-05"))
    == [[none, none], [none, none], [4_000, 4_000]]
}

fn log_late(edit state: State, diver: Str, area: Label) {
  log(edit state, diver, catch_of("2027-01-01", area, 1, late_after: state.published_count()))
}

// The first figures have a count of 0, as those from an earlier version do.
test "a late catch is in just the tables after it, which don't give it away" {
  var state = association()
  for area in ["13A", "14A"] { log_pair(edit state, catch_of("2027-01-01", area, 2)) }
  expect publish(edit state, one_day).map(line => line[1]) == [8_000, 4_000, 4_000]
  expect state.figures.get("0")?.made_after == 0

  for diver in ["ann", "bo"] { log_late(edit state, diver, "13A") }
  expect publish(edit state, one_day).map(line => line[1]) == [10_000, 6_000, 4_000]

  log_late(edit state, "cy", "13A")
  expect publish(edit state, one_day) == [[none, none], [none, none], [4_000, 4_000]]

  log_late(edit state, "di", "13A")
  expect publish(edit state, one_day).map(line => line[1]) == [12_000, 8_000, 4_000]
}

test "a late catch may need a heading that an earlier table doesn't have" {
  var state = association()
  for species in ["greenlip", "blacklip"] {
    log_pair(edit state, catch_of("2027-01-01", "13A", 2, species))
  }

  by_species = Definition { ..one_day, rows: :field("species") }
  for definition in [by_species, Definition { ..by_species, columns: :area }] {
    _ = publish(edit state, definition)
  }

  state.areas.put("15A", Area {})
  for diver in ["ann", "bo"] { log_late(edit state, diver, "15A") }
  expect publish(edit state, by_species).map(line => line[1]) == [10_000, 4_000, 4_000, 2_000]
}

// The first of the 30 areas is some 20 times as popular as the last.
fn draw_season(seed: u32) -> State {
  var rng = random.new(seed), state = State {}, tickets = List<Int>(), groups = List<Group>()
  for area in 0..30 {
    state.areas.put(area.zero_pad(2), Area {})
    tickets.grow_by(60 / (area + 1), area)
  }

  for zone in 0..5 {
    areas: List<Label> = List.filled_by(6, at => (zone + 5 * at).zero_pad(2))
    groups.push(Group { name: "{zone}", areas })
  }

  state.groupings.put("zones", Grouping { groups })
  haunts = List.filled_by(25, _ => List.filled_by(10, _ => tickets[rng.below(tickets.size)]))
  for _ in 0..2_200 {
    diver = rng.below(25)
    date = "2026-{(1 + rng.below(12)).zero_pad(2)}-10"
    area = haunts[diver][rng.below(10)].zero_pad(2)
    log(edit state, "{diver}", catch_of(date, area, logbook.Kg.units(5_000 + rng.below(100_000))))
  }

  state
}

fn season_by(rows: Axis) -> Definition { table_of("2026-01-01", "2026-12-31", rows, :month) }

fn shown_count(weights: Weights) -> Int { weights.sum(line => line.count(it => it is not none)) }

test "a season by area keeps two thirds of its weights after one by zone, and comes out so again" {
  var state = draw_season(u32(each(0..20)))
  alone = figures_for(state, season_by(:area)).weights
  _ = publish(edit state, season_by(:grouping("zones")))
  second = publish(edit state, season_by(:area))
  expect 3 * shown_count(second) >= 2 * shown_count(alone)
  expect publish(edit state, season_by(:area)) == second
}

test "an association with no areas yet gets an empty table" {
  figures = summer(State {}, :area, :year)
  expect figures.rows.is_empty() and figures.weights == [[none, none, none]]
}

fn log_hours(edit state: State, diver: Str, hours: Number?, species: Str? = "blacklip") {
  log(edit state, diver, catch_of("2027-01-01", "13A", 1, species, hours))
}

fn rates_by_species(state: State) -> Figures {
  figures_for(state, Definition {
    ..one_day,
    rows: :field("species"),
    limits: Limits { min_divers: 2, max_share_percent: 100 },
    effort: "hours",
  })
}

test "a rate table counts efforts from a millionth to 100,000, and nothing of any other catch" {
  var state = association()
  for species in ["greenlip", "blacklip"] {
    log_hours(edit state, "ann", 0.000001, species)
    log_hours(edit state, "bo", 100_000, species)
  }

  figures = rates_by_species(state)
  expect figures.weights.map(line => line[1]) == [4_000, 2_000, 2_000]
  expect figures.efforts.map(efforts => efforts.map(line => line[1]))
    == some([200_000_000_002, 100_000_000_001, 100_000_000_001])

  left_out: List<Number?> = [none, 0, -2, 100_000.000001]
  for hours in left_out {
    log_hours(edit state, "cy", hours, each(none, some("blacklip")))
  }

  expect rates_by_species(state) == figures
}

test "a diver whose catch is left out doesn't make up a rate table's numbers" {
  var state = association()
  log_hours(edit state, "ann", 1)
  log_hours(edit state, "bo", none)
  figures = rates_by_species(state)
  expect figures.weights == [[none, none], [none, none], [none, none]]
  expect figures.efforts == some(figures.weights)
}

// Only data from an earlier version has two pairs of limits on one day.
test "a rate table keeps back the effort of a cell that an ordinary table hid" {
  var state = association()
  for species in ["greenlip", "blacklip"] {
    for diver in ["ann", "bo", "cy"] { log_hours(edit state, diver, 1, species) }
  }

  limits = Limits { min_divers: 3, max_share_percent: 60 }
  ordinary = Definition { ..one_day, rows: :field("species"), limits }
  rates = Definition { ..ordinary, effort: "hours" }
  expect shown_count(publish(edit state, ordinary)) == 6
  expect shown_count(figures_for(state, rates).weights) == 6
  for definition in [Definition { ..ordinary, limits: Limits { ..limits, min_divers: 4 } }, rates] {
    expect shown_count(publish(edit state, definition)) == 0
  }
}
