// What it means for figures to be right for some catches, in terms of accounts and headings.
part of report

// A catch as it was read from the store, with the id of its diver's account.
data Source { owner: Text, logged: Catch }

spec fn Report.is_right(self, state: State, definition: Definition) -> Bool {
  Figures { rows, columns, weights, efforts, .. } = @figures
  @entries.size == @sources.size
    and have_same_divers(@entries, @sources)
    and (every at, entry in @entries {
      logged = @sources[at].logged
      entry.grams == logged.kg.units
        and is_placed(logged, state, definition.rows, rows, entry.row)
        and is_placed(logged, state, definition.columns, columns, entry.column)
    })
    and (every at, entry in @entries {
      is_counted_with(entry.effort, @sources[at].logged, definition)
    })
    and (efforts is none) == (definition.effort is none)
    and (if efforts is some(sums) { summary.are_efforts_beside(sums, weights, @entries) })
    and suppression.is_protected(weights, @entries, rows.size, columns.size, definition.limits)
}

spec fn is_counted_with(effort: Int, logged: Catch, definition: Definition) -> Bool {
  (definition.count_late or logged.late_after is none) and is_effort_of(effort, logged, definition)
}

// A rate table's entry has the number that was logged, which is over 0 and at most 100,000.
spec fn is_effort_of(effort: Int, logged: Catch, definition: Definition) -> Bool {
  field = definition.effort else return effort == 0
  is_effort_on(effort, field, logged)
}

spec fn is_effort_on(effort: Int, field: Name, logged: Catch) -> Bool {
  logged.fields.get(field) is some(:number(number))
    and number.units == effort
    and 0 < effort <= 100_000_000_000
}

// One account is never counted as two divers, nor two as one.
spec fn have_same_divers(entries: [Entry], sources: [Source]) -> Bool {
  entries.size == sources.size and every one in 0..entries.size {
    every other in 0..entries.size {
      (entries[one].diver == entries[other].diver) == (sources[one].owner == sources[other].owner)
    }
  }
}

// The heading at this position is the one that the catch belongs under.
spec fn is_placed(logged: Catch, state: State, axis: Axis, labels: [Text], position: Int) -> Bool {
  label = labels.get(position - 1) else return false
  match axis {
    :area => label == logged.area
    :month => label == "{logged.date.year_month()}"
    :year => label == "{logged.date.year}"
    :field(name) => match logged.fields.get(name) {
      none => label == "(not given)"
      some(value) => value is :text(choice) and label == choice
    }
    :grouping(name) => is_group_of(label, logged.area, groups_of(state, name))
  }
}

spec fn groups_of(state: State, name: Name) -> [Group] {
  grouping = state.groupings.row(name) else return []
  grouping.groups
}

spec fn is_group_of(label: Text, area: Text, groups: [Group]) -> Bool {
  if is_grouped(area, groups) {
    any group in groups { group.name == label and has_area(group, area) }
  } else {
    label == "(other areas)"
  }
}

spec fn is_grouped(area: Text, groups: [Group]) -> Bool {
  any group in groups { has_area(group, area) }
}

spec fn has_area(group: Group, area: Text) -> Bool {
  any own in group.areas { own == area }
}

// Each key leads to the line with its own name, or its group's.
spec fn Headings.are_right(self, state: State) -> Bool {
  every key, position in @positions {
    @labels.get(position - 1) is some(label)
      and if @axis is :grouping(name) {
        is_group_of(label, key, groups_of(state, name))
      } else {
        label == key
      }
  }
}
