import ./layout { Group, Grouping }
import ./logbook { Field }
import ./samples { put_table, table_of }
import ./state { Area }

fn association(areas: Int) -> State {
  var state = State {}, groups = List<Group>()
  for at in 0..areas { state.areas.put("{at}", Area {}) }
  for at in 0..100 { groups.push(Group { name: "{at}", areas: ["{at}"] }) }
  state.groupings.put("zones", Grouping { groups })
  state.fields.put("boat", Field {
    kind: :choice,
    choices: groups.map(it => it.name),
    required: false,
  })

  state
}

// Closes the same table until it's refused.
fn how_many_fit(take state: State, definition: Definition) -> Int {
  while not has_too_much_overlap(state, definition) {
    put_table(edit state, "{state.tables.size()}", definition, :closing)
  }

  state.tables.size()
}

test "eighteen tables of 100 areas fit in a year, even on the longest axes" {
  largest = table_of("2026-01-01", "2026-12-31", :grouping("zones"), :field("boat"))
  expect cell_count(association(100), largest) == 102 * 102
  expect how_many_fit(association(100), largest) == 19
}

test "three of the largest tables fit, or 100 of the smallest" {
  expect how_many_fit(association(500), table_of("2010-01-31", "2019-12-01", :area, :month)) == 3
  expect how_many_fit(association(100), table_of("2026-01-01", "2026-01-01", :year, :month)) == 100
  expect cell_count(association(500), table_of("2010-12-31", "2019-01-01", :area, :year))
    == 501 * 11
}
