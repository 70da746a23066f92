// The stored data. state_rules.stet has the rules that every change to it has to pass.
part state_rules

import json { Json }
import time { Date }
import server/private_rows { Private }
import server/saved_state { Tx }
import server/store
import ./access
import ./layout { Definition, Grouping, Period }
import ./logbook { Catch, Field }
import ./names { Label, Name }
import ./summary { Efforts, Weights }
import ./tally { Limits }

// The smallest place that a catch is logged under. Its key is its name.
pub data Area {}

// While a table is `closing`, its period's logs are closed and its figures are being worked out. If
// that's given up, it's `planned` again. A `deleted` one was published, and is now out of view.
pub type Stage = planned | closing | published | deleted
pub Stage is Json

pub fn Stage.was_published(self) -> Bool { self is :published | :deleted }

// `closings` counts the times that it has begun closing, so that publishing.stet can refuse figures
// that were worked out before its days were opened again.
pub data SummaryTable { definition: Definition, stage: Stage = :planned, closings: Size = 0 }

// What members see of a table: its headings, the weights that aren't hidden, and in a rate table
// the efforts beside those.
pub data Figures {
  rows: List<Text>,
  columns: List<Text>,
  weights: Weights,
  efforts: Efforts? = none,

  // How many tables had been published when these were worked out. Figures that are older than
  // this field have 0, which puts them before every late catch.
  made_after: Size = 0,
}

// Whether the catch came in too late for these figures. None is added to a period while its table
// is closing, so one that's added afterwards has that table in its count too.
pub fn Figures.missed(self, logged: Catch) -> Bool {
  logged.late_after is some(published) and published > @made_after
}

pub data CatchIndexes { date: store.Index<Date> }

pub CatchIndexes is store.Indexes<(Text, Text), Private<Catch>> {
  fn add_keys(edit self, _key: (Text, Text), stored: Private<Catch>) {
    @date.add(stored.read_for_index(@date).date)
  }
}

pub type State {
  pub areas: store.Table<Label, Area> = store.Table(),
  pub fields: store.Table<Name, Field> = store.Table(),
  pub groupings: store.Table<Name, Grouping> = store.Table(),
  pub tables: store.Table<Text, SummaryTable> = store.Table(),

  // By the id of a published table, even a deleted one.
  pub figures: store.Table<Text, Figures> = store.Table(),

  // By diver and id.
  pub catches: store.Table<(Text, Text), Private<Catch>, store.InMemory, CatchIndexes> =
    store.Table(),
}

pub State is store.Tables

pub const database = saved_state.Database<State>.new()

// Every diver's, by date. They're still private.
pub fn State.catches_during(
  self,
  period: Period,
) -> store.Iter<(Text, Text), Private<Catch>, store.InMemory, store.ByIndex<Date>> {
  @catches.all_by(it => it.date).from(period.from).through(period.to)
}

pub fn State.uses_grouping(self, name: Name) -> Bool {
  claim result == any id: Text {
    @tables.row(id) is some(stored)
      and (stored.definition.rows == :grouping(name)
        or stored.definition.columns == :grouping(name))
  }

  @tables.all().any(row => row.value().definition.splits_by(:grouping(name)))
}

// Whether catches on this day can no longer be changed or removed, and can only be added late.
pub fn State.is_closed(self, date: Date) -> Bool {
  claim result == any id: Text {
    @tables.row(id) is some(stored)
      and stored.stage is :closing | :published | :deleted
      and stored.definition.period.from <= date <= stored.definition.period.to
  }

  @tables.all()
    .any(row => row.value().stage != :planned and row.value().definition.period.has(date))
}

// Whether a table is adding up this day's catches, so that even a late one has to wait.
pub fn State.is_closing(self, date: Date) -> Bool {
  claim result == any id: Text {
    @tables.row(id) is some(stored)
      and stored.stage == :closing
      and stored.definition.period.from <= date <= stored.definition.period.to
  }

  @tables.all()
    .any(row => row.value().stage == :closing and row.value().definition.period.has(date))
}

// Whether a table with these limits would bring none that are new to a closed day. Figures that
// are hidden under one pair and shown under another say how large a hidden catch is. A day that an
// earlier version closed may have several pairs.
pub fn State.keeps_limits(self, period: Period, limits: Limits) -> Bool {
  claim result == every date: Date {
    if period.has(date) and @is_closed(date) { @has_limits(date, limits) }
  }

  period.from.through(period.to).all(date => not @is_closed(date) or @has_limits(date, limits))
}

fn State.has_limits(self, date: Date, limits: Limits) -> Bool {
  claim result == any id: Text {
    @tables.row(id) is some(stored)
      and stored.stage is :closing | :published | :deleted
      and stored.definition.period.from <= date <= stored.definition.period.to
      and stored.definition.limits == limits
  }

  @tables.all().any(row => {
    SummaryTable { definition, stage, closings: _ } = row.value()
    stage != :planned and definition.period.has(date) and definition.limits == limits
  })
}

// This includes deleted ones, so it never goes down.
pub fn State.published_count(self) -> Size { @figures.size() }

// The ids of the published tables, even deleted ones, that a table of this period has to allow for.
pub fn State.published_with(self, period: Period) -> List<Text> {
  @linked_to(period, stage => stage.was_published())
}

// The same, with those that are about to be published.
pub fn State.closed_with(self, period: Period) -> List<Text> {
  @linked_to(period, stage => stage != :planned)
}

fn State.linked_to(self, period: Period, counts: fn(Stage) -> Bool) -> List<Text> {
  counted = @tables.all().to_list().filter(((_, stored)) => counts(stored.stage))
  days = period.chained(counted.map(((_, stored)) => stored.definition.period))
  counted.filter(((_, stored)) => stored.definition.period.overlaps(days)).map(((id, _)) => id)
}

pub State is saved_state.Stored {
  keeps_members = true

  fn rules(before: State, after: State, edit tx: Tx) {
    // A new table won't compile until it's listed here, as a reminder to give it rules.
    State { areas: _, fields: _, groupings: _, tables: _, figures: _, catches: _ } = after

    check_officers(before, after, edit tx)
    check_definitions(before, after, edit tx)
    check_stages(before, after, edit tx)
    check_closed_tables(before, after, edit tx)
    check_catches(before, after, edit tx)
    check_quotas(after, edit tx)

    // This line passes each `proved require` in those functions on to the routes. Without one of
    // its own, this function would have to meet them itself (`stet doc 18.2`).
    proved require true
  }
}
