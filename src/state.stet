// The stored data, and the rules that every change to it has to pass.
import time { Date }
import server/private_rows { Private }
import server/saved_state { Tx }
import server/store
import ./access
import ./layout { Definition, Grouping }
import ./logbook { Catch, Field }
import ./names { Label, Name }
import ./summary { Weights }

// The smallest place that a catch is logged under. Its key is its name.
pub data Area {}

pub data SummaryTable { definition: Definition }

// What members see of a table: its headings, and the weights that aren't hidden.
pub data Figures { rows: List<Text>, columns: List<Text>, weights: Weights }

pub data CatchIndexes { date: store.Index<Date> }

pub CatchIndexes is store.Indexes<(Text, Text), Private<Catch>> {
  fn add_keys(edit self, _key: (Text, Text), stored: Private<Catch>) {
    @date.add(stored.read_for_index(@date).date)
  }
}

pub type State {
  pub areas: store.Table<Label, Area> = store.Table(),
  pub fields: store.Table<Name, Field> = store.Table(),
  pub groupings: store.Table<Name, Grouping> = store.Table(),
  pub tables: store.Table<Text, SummaryTable> = store.Table(),

  // By diver and id.
  pub catches: store.Table<(Text, Text), Private<Catch>, store.InMemory, CatchIndexes> =
    store.Table(),
}

pub State is store.Tables

pub const database = saved_state.Database<State>.new()

pub fn State.uses_grouping(self, name: Name) -> Bool {
  @tables.all().any(row => row.value().definition.splits_by(:grouping(name)))
}

pub State is saved_state.Stored {
  keeps_members = true

  fn rules(before: State, after: State, edit tx: Tx) {
    // A new table won't compile until it's listed here.
    State { areas, fields, groupings, tables, catches } = after

    is_officer = tx.role >= access.officer_role
    by_officer = areas.all_changes(before.areas, (_, _, _) => is_officer)
      and fields.all_changes(before.fields, (_, _, _) => is_officer)
      and groupings.all_changes(before.groupings, (_, _, _) => is_officer)
      and tables.all_changes(before.tables, (_, _, _) => is_officer)
    tx.guard_rule("only the officer changes definitions", by_officer)

    tx.guard_rule("an area is never removed", areas.all_old_rows(before.areas, _ => false))

    fields_only_grow = fields.all_changes(before.fields, (_, old_field, new_field) => {
      earlier = old_field else return true
      new_field is some(later) and later.extends(earlier)
    })

    tx.guard_rule("a field keeps its type and its choices", fields_only_grow)

    used_groupings_stay = groupings.all_changes(before.groupings, (name, old_grouping, _) => {
      old_grouping is none or not after.uses_grouping(name)
    })

    tx.guard_rule("a grouping stays as it is while a table uses it", used_groupings_stay)

    only_own_log = catches.all_changes(before.catches, ((diver, _), _, new_catch) => {
      diver == tx.user_id and (new_catch is none or new_catch?.owner == diver)
    })

    tx.guard_rule("a diver changes only their own log", only_own_log)

    by_diver = catches.all_changes(before.catches, (_, _, _) => tx.role >= access.diver_role)
    tx.guard_rule("only admitted divers change their logs", by_diver)

    tx.guard_rule("at most 500 areas", areas.size() <= 500, message: "There are too many areas.")
    tx.guard_rule("at most 50 fields", fields.size() <= 50, message: "There are too many fields.")
    tx.guard_rule(
      "at most 100 groupings",
      groupings.size() <= 100,
      message: "There are too many groupings.",
    )
    tx.guard_rule(
      "at most 1,000 tables",
      tables.size() <= 1_000,
      message: "There are too many tables.",
    )
    log_has_room = catches.count_under(tx.user_id) <= 50_000
    tx.guard_rule("at most 50,000 catches each", log_has_room, message: "Your log is full.")
  }
}
