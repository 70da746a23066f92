// How a summary table is laid out.
import json { Json }
import time { Date }
import ./names { Label, Name }
import ./tally { Limits }

pub data Group is Json { name: Label, areas: List<Label> }

// A way to join areas into larger ones, such as zones. It needn't cover every area.
pub type Groups = List<Group>
  where are_separate(it), "must be 1 to 100 groups with different names, each with areas of its own"

// An area in two groups would be counted twice.
fn are_separate(groups: [Group]) -> Bool {
  1 <= groups.size <= 100
    and groups.all(group => not group.areas.is_empty())
    and not names.has_repeats(groups.map(group => group.name))
    and not names.has_repeats(groups.flat_map(group => group.areas))
}

pub data Grouping { groups: Groups }

// What a table's rows, or its columns, split the catches by.
pub type Axis = area | month | year | grouping(Name) | field(Name)
pub Axis is Json

pub type Title = Text where 1 <= it.char_count() <= 200, "must be 1 to 200 characters"

// It includes both days.
pub data Period { from: Date, to: Date } where from <= to

pub fn Period.has(self, date: Date) -> Bool { @from <= date <= @to }

pub fn Period.overlaps(self, other: Period) -> Bool {
  claim result == any date: Date { @has(date) and other.has(date) }

  @has(other.from) or other.has(@from)
}

// The shortest period that includes both.
pub fn Period.joined(self, other: Period) -> Period {
  Period { from: min(@from, other.from), to: max(@to, other.to) }
}

// Takes in each of `others` that shares a day with this, or with one that's been taken in. Weights
// can be subtracted along such a chain of tables, and from no other.
pub fn Period.chained(self, others: [Period]) -> Period {
  claim result.from <= @from and @to <= result.to
  claim every other in others {
    if other.overlaps(result) { result.from <= other.from and other.to <= result.to }
  }

  var days = self
  while others.first_where(other => other.overlaps(days) and days.joined(other) != days)
      is some(next) {
    days = days.joined(next)
  }

  days
}

// Divers write their local date, and a day ends last at 12 hours behind UTC.
pub fn Period.has_ended_everywhere(self, now: Moment) -> Bool { now >= @to.start_of_day() + 36h }

// A rate table names the number field that has each catch's `effort`.
pub data Definition {
  title: Title,
  period: Period,
  rows: Axis,
  columns: Axis,
  limits: Limits,
  effort: Name? = none,
  count_late: Bool = true,
}

pub fn Definition.splits_by(self, axis: Axis) -> Bool { @rows == axis or @columns == axis }
