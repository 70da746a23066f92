// The stored data, and the rules that every change to it has to pass.
import json { Json }
import time { Date }
import server/private_rows { Private }
import server/saved_state { Tx }
import server/store
import ./access
import ./layout { Definition, Grouping, Period }
import ./logbook { Catch, Field }
import ./names { Label, Name }
import ./summary { Efforts, Weights }
import ./tally { Limits }

// The smallest place that a catch is logged under. Its key is its name.
pub data Area {}

// While a table is `closing`, its period's logs are closed and its figures are being worked out. If
// that's given up, it's `planned` again. A `deleted` one was published, and is now out of view.
pub type Stage = planned | closing | published | deleted
pub Stage is Json

pub fn Stage.was_published(self) -> Bool { self is :published | :deleted }

// `closings` counts the times that it has begun closing, so that publishing.stet can refuse figures
// that were worked out before its days were opened again.
pub data SummaryTable { definition: Definition, stage: Stage = :planned, closings: Size = 0 }

// What members see of a table: its headings, the weights that aren't hidden, and in a rate table
// the efforts beside those.
pub data Figures {
  rows: List<Text>,
  columns: List<Text>,
  weights: Weights,
  efforts: Efforts? = none,

  // How many tables had been published when these were worked out. Figures that are older than
  // this field have 0, which puts them before every late catch.
  made_after: Size = 0,
}

// Whether the catch came in too late for these figures. None is added to a period while its table
// is closing, so one that's added afterwards has that table in its count too.
pub fn Figures.missed(self, logged: Catch) -> Bool {
  logged.late_after is some(published) and published > @made_after
}

pub data CatchIndexes { date: store.Index<Date> }

pub CatchIndexes is store.Indexes<(Text, Text), Private<Catch>> {
  fn add_keys(edit self, _key: (Text, Text), stored: Private<Catch>) {
    @date.add(stored.read_for_index(@date).date)
  }
}

pub type State {
  pub areas: store.Table<Label, Area> = store.Table(),
  pub fields: store.Table<Name, Field> = store.Table(),
  pub groupings: store.Table<Name, Grouping> = store.Table(),
  pub tables: store.Table<Text, SummaryTable> = store.Table(),

  // By the id of a published table, even a deleted one.
  pub figures: store.Table<Text, Figures> = store.Table(),

  // By diver and id.
  pub catches: store.Table<(Text, Text), Private<Catch>, store.InMemory, CatchIndexes> =
    store.Table(),
}

pub State is store.Tables

pub const database = saved_state.Database<State>.new()

pub fn State.uses_grouping(self, name: Name) -> Bool {
  claim result == any id: Text {
    @tables.row(id) is some(stored)
      and (stored.definition.rows == :grouping(name)
        or stored.definition.columns == :grouping(name))
  }

  @tables.all().any(row => row.value().definition.splits_by(:grouping(name)))
}

// Whether catches on this day can no longer be changed or removed, and can only be added late.
pub fn State.is_closed(self, date: Date) -> Bool {
  claim result == any id: Text {
    @tables.row(id) is some(stored)
      and stored.stage is :closing | :published | :deleted
      and stored.definition.period.from <= date <= stored.definition.period.to
  }

  @tables.all()
    .any(row => row.value().stage != :planned and row.value().definition.period.has(date))
}

// Whether a table is adding up this day's catches, so that even a late one has to wait.
pub fn State.is_closing(self, date: Date) -> Bool {
  claim result == any id: Text {
    @tables.row(id) is some(stored)
      and stored.stage == :closing
      and stored.definition.period.from <= date <= stored.definition.period.to
  }

  @tables.all()
    .any(row => row.value().stage == :closing and row.value().definition.period.has(date))
}

// Whether a table with these limits would bring none that are new to a closed day. Figures that
// are hidden under one pair and shown under another say how large a hidden catch is. A day that an
// earlier version closed may have several pairs.
pub fn State.keeps_limits(self, period: Period, limits: Limits) -> Bool {
  claim result == every date: Date {
    if period.has(date) and @is_closed(date) { @has_limits(date, limits) }
  }

  period.from.through(period.to).all(date => not @is_closed(date) or @has_limits(date, limits))
}

fn State.has_limits(self, date: Date, limits: Limits) -> Bool {
  claim result == any id: Text {
    @tables.row(id) is some(stored)
      and stored.stage is :closing | :published | :deleted
      and stored.definition.period.from <= date <= stored.definition.period.to
      and stored.definition.limits == limits
  }

  @tables.all().any(row => {
    SummaryTable { definition, stage, closings: _ } = row.value()
    stage != :planned and definition.period.has(date) and definition.limits == limits
  })
}

// This includes deleted ones, so it never goes down.
pub fn State.published_count(self) -> Size { @figures.size() }

// The ids of the published tables, even deleted ones, that a table of this period has to allow for.
pub fn State.published_with(self, period: Period) -> List<Text> {
  @linked_to(period, stage => stage.was_published())
}

// The same, with those that are about to be published.
pub fn State.closed_with(self, period: Period) -> List<Text> {
  @linked_to(period, stage => stage != :planned)
}

fn State.linked_to(self, period: Period, counts: fn(Stage) -> Bool) -> List<Text> {
  counted = @tables.all().to_list().filter(((_, stored)) => counts(stored.stage))
  days = period.chained(counted.map(((_, stored)) => stored.definition.period))
  counted.filter(((_, stored)) => stored.definition.period.overlaps(days)).map(((id, _)) => id)
}

fn State.is_open_to(self, writer: access.Viewer, stored: Private<Catch>?) -> Bool {
  row = stored else return true
  access.read_catch(writer, row) is some(logged) and not @is_closed(logged.date)
}

fn State.takes_late(self, writer: access.Viewer, stored: Private<Catch>?) -> Bool {
  row = stored else return false
  access.read_catch(writer, row) is some(logged)
    and logged.late_after == @published_count()
    and @is_closed(logged.date)
    and not @is_closing(logged.date)
}

fn is_reopening(earlier: SummaryTable?, later: SummaryTable?) -> Bool {
  earlier?.stage == :closing and later?.stage == :planned
}

pub State is saved_state.Stored {
  keeps_members = true

  fn rules(before: State, after: State, edit tx: Tx) {
    // A new table won't compile until it's listed here.
    State { areas, fields, groupings, tables, figures, catches } = after

    is_officer = tx.role >= access.officer_role
    by_officer = areas.all_changes(before.areas, (_, _, _) => is_officer)
      and fields.all_changes(before.fields, (_, _, _) => is_officer)
      and groupings.all_changes(before.groupings, (_, _, _) => is_officer)
      and tables.all_changes(before.tables, (_, old_table, new_table) => {
        is_officer or tx.user_id == "" and is_reopening(old_table, new_table)
      })

    tx.guard_rule("only the officer changes definitions", by_officer)

    officer_stays = tx.members.new_roles()
      .all(new => new.role >= access.officer_role or is_officer and new.id != tx.user_id)
    tx.guard_rule("only an officer admits or revokes, and never themselves", officer_stays)

    areas_stay = areas.all_old_rows(before.areas, _ => false)
    kept_areas_stay = tx.keeps_rule("an area is never removed", areas_stay)
    proved require kept_areas_stay

    fields_only_grow = fields.all_changes(before.fields, (_, old_field, new_field) => {
      earlier = old_field else return true
      new_field is some(later) and later.extends(earlier)
    })

    kept_fields_only_grow =
      tx.keeps_rule("a field keeps its type and its choices", fields_only_grow)
    proved require kept_fields_only_grow

    used_groupings_stay = groupings.all_changes(before.groupings, (name, old_grouping, _) => {
      old_grouping is none or not after.uses_grouping(name)
    })

    kept_used_groupings_stay =
      tx.keeps_rule("a grouping stays as it is while a table uses it", used_groupings_stay)
    proved require kept_used_groupings_stay

    tables_move_forward = tables.all_changes(before.tables, (id, old_table, new_table) => {
      later = new_table else return not figures.has(id)
      earlier = old_table else return later.stage == :planned
      later.definition == earlier.definition
        and (Int(later.stage) == Int(earlier.stage) + 1 or is_reopening(old_table, new_table))
        and later.closings == earlier.closings + Int(later.stage == :closing)
        and figures.has(id) == later.stage.was_published()
    })

    tx.guard_rule(
      "a table goes from planned to closing, and back or on to published and deleted",
      tables_move_forward,
    )

    days_keep_limits = tables.all_changes(before.tables, (_, old_table, new_table) => {
      later = new_table else return true
      later.stage == :planned
        or old_table is some(earlier)
          and earlier.stage != :planned
          and earlier.definition == later.definition
        or before.keeps_limits(later.definition.period, later.definition.limits)
    })

    kept_days_keep_limits = tx.keeps_rule("a closed day keeps its limits", days_keep_limits)
    proved require kept_days_keep_limits

    figures_are_final = figures.all_changes(before.figures, (id, old_figures, _) => {
      old_figures is none and tables.get(id)?.stage == :published
    })

    kept_figures_are_final =
      tx.keeps_rule("a published table's figures never change", figures_are_final)
    proved require kept_figures_are_final

    // Members may have read it, so its days stay closed, and later tables have to allow for it.
    published_tables_stay = tables.all_changes(before.tables, (_, old_table, new_table) => {
      earlier = old_table else return true
      not earlier.stage.was_published()
        or new_table is some(later)
          and later.stage.was_published()
          and later.definition == earlier.definition
    })

    kept_published_tables_stay =
      tx.keeps_rule("a published table is never forgotten", published_tables_stay)
    proved require kept_published_tables_stay

    only_own_log = catches.all_changes(before.catches, ((diver, _), _, new_catch) => {
      diver == tx.user_id and (new_catch is none or new_catch?.owner == diver)
    })

    kept_only_own_log = tx.keeps_rule("a diver changes only their own log", only_own_log)
    proved require kept_only_own_log

    by_diver = catches.all_changes(before.catches, (_, _, _) => tx.role >= access.diver_role)
    tx.guard_rule("only admitted divers change their logs", by_diver)

    writer = access.writer_for(tx)
    only_open_days = catches.all_changes(before.catches, (_, old_catch, new_catch) => {
      after.is_open_to(writer, old_catch) and after.is_open_to(writer, new_catch)
        or old_catch is none and after.takes_late(writer, new_catch)
    })

    kept_only_open_days =
      tx.keeps_rule("a closed period only gains late catches, and none changes", only_open_days)
    proved require kept_only_open_days

    // The officer could publish again after each one, and watch what it hid.
    no_late_officer = catches.all_changes(before.catches, (_, _, new_catch) => {
      not is_officer or after.is_open_to(writer, new_catch)
    })

    kept_no_late_officer = tx.keeps_rule("an officer adds nothing to a closed day", no_late_officer)
    proved require kept_no_late_officer

    tx.guard_rule("at most 500 areas", areas.size() <= 500, message: "There are too many areas.")
    tx.guard_rule("at most 50 fields", fields.size() <= 50, message: "There are too many fields.")
    tx.guard_rule(
      "at most 100 groupings",
      groupings.size() <= 100,
      message: "There are too many groupings.",
    )
    tx.guard_rule(
      "at most 1,000 tables",
      tables.size() <= 1_000,
      message: "There are too many tables.",
    )
    log_has_room = catches.count_under(tx.user_id) <= 50_000
    tx.guard_rule("at most 50,000 catches each", log_has_room, message: "Your log is full.")
  }
}
