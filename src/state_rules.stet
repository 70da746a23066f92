// The rules that every change to the stored data has to pass, by subject. Each is checked on every
// change, and those with a `proved require` are also proved of every route.
part of state

fn is_for_officer(tx: Tx) -> Bool { tx.role >= access.officer_role }

// The server makes such a change by itself, with `rules.no_caller()`. Any code can, so the rules
// allow it as little as they can.
fn is_for_server(tx: Tx) -> Bool { tx.user_id == "" }

// What only an officer may do.
fn check_officers(before: State, after: State, edit tx: Tx) {
  is_officer = is_for_officer(tx)
  by_officer = after.areas.all_changes(before.areas, (_, _, _) => is_officer)
    and after.fields.all_changes(before.fields, (_, _, _) => is_officer)
    and after.groupings.all_changes(before.groupings, (_, _, _) => is_officer)
    and after.tables.all_changes(before.tables, (_, old_table, new_table) => {
      // The server reopens a table whose publish was refused, since its officer may be gone.
      is_reopening = old_table?.stage == :closing and new_table?.stage == :planned
      is_officer or is_for_server(tx) and is_reopening
    })

  tx.guard_rule("only the officer changes definitions", by_officer)

  officer_stays = tx.members.new_roles()
    .all(new => new.role >= access.officer_role or is_officer and new.id != tx.user_id)
  tx.guard_rule("only an officer admits or revokes, and never themselves", officer_stays)
}

// The areas, fields and groupings that logs and tables rely on.
fn check_definitions(before: State, after: State, edit tx: Tx) {
  areas_stay = after.areas.all_old_rows(before.areas, _ => false)
  kept_areas_stay = tx.keeps_rule("an area is never removed", areas_stay)
  proved require kept_areas_stay

  fields_only_grow = after.fields.all_changes(before.fields, (_, old_field, new_field) => {
    earlier = old_field else return true
    new_field is some(later) and later.extends(earlier)
  })

  kept_fields_only_grow = tx.keeps_rule("a field keeps its type and its choices", fields_only_grow)
  proved require kept_fields_only_grow

  used_groupings_stay = after.groupings.all_changes(before.groupings, (name, old_grouping, _) => {
    old_grouping is none or not after.uses_grouping(name)
  })

  kept_used_groupings_stay =
    tx.keeps_rule("a grouping stays as it is while a table uses it", used_groupings_stay)
  proved require kept_used_groupings_stay
}

table may_become(earlier: Stage, later: Stage) -> Bool {
  :planned   | :closing   => true
  :closing   | :planned   => true  // Its publish was refused.
  :closing   | :published => true
  :published | :deleted   => true
  _          | _          => false
}

// How a table goes from one stage to another.
fn check_stages(before: State, after: State, edit tx: Tx) {
  stages_follow = after.tables.all_changes(before.tables, (id, old_table, new_table) => {
    later = new_table else return not after.figures.has(id)
    earlier = old_table else return later.stage == :planned
    later.definition == earlier.definition
      and may_become(earlier.stage, later.stage)
      and later.closings == earlier.closings + Int(later.stage == :closing)
      and after.figures.has(id) == later.stage.was_published()
  })

  tx.guard_rule(
    "a table goes from planned to closing, and back or on to published and deleted",
    stages_follow,
  )
}

// What's fixed once a table has closed its days, or has been published.
fn check_closed_tables(before: State, after: State, edit tx: Tx) {
  days_keep_limits = after.tables.all_changes(before.tables, (_, old_table, new_table) => {
    later = new_table else return true
    later.stage == :planned
      or old_table is some(earlier)
        and earlier.stage != :planned
        and earlier.definition == later.definition
      or before.keeps_limits(later.definition.period, later.definition.limits)
  })

  kept_days_keep_limits = tx.keeps_rule("a closed day keeps its limits", days_keep_limits)
  proved require kept_days_keep_limits

  figures_are_final = after.figures.all_changes(before.figures, (id, old_figures, _) => {
    old_figures is none and after.tables.get(id)?.stage == :published
  })

  kept_figures_are_final =
    tx.keeps_rule("a published table's figures never change", figures_are_final)
  proved require kept_figures_are_final

  // Members may have read it, so its days stay closed, and later tables have to allow for it.
  published_tables_stay = after.tables.all_changes(before.tables, (_, old_table, new_table) => {
    earlier = old_table else return true
    not earlier.stage.was_published()
      or new_table is some(later)
        and later.stage.was_published()
        and later.definition == earlier.definition
  })

  kept_published_tables_stay =
    tx.keeps_rule("a published table is never forgotten", published_tables_stay)
  proved require kept_published_tables_stay
}

// Who may change a log, and on which days.
fn check_catches(before: State, after: State, edit tx: Tx) {
  only_own_log = after.catches.all_changes(before.catches, ((diver, _), _, new_catch) => {
    diver == tx.user_id and (new_catch is none or new_catch?.owner == diver)
  })

  kept_only_own_log = tx.keeps_rule("a diver changes only their own log", only_own_log)
  proved require kept_only_own_log

  by_diver = after.catches.all_changes(before.catches, (_, _, _) => tx.role >= access.diver_role)
  tx.guard_rule("only admitted divers change their logs", by_diver)

  writer = access.writer_for(tx)
  only_open_days = after.catches.all_changes(before.catches, (_, old_catch, new_catch) => {
    after.is_open_to(writer, old_catch) and after.is_open_to(writer, new_catch)
      or old_catch is none and after.takes_late(writer, new_catch)
  })

  kept_only_open_days =
    tx.keeps_rule("a closed period only gains late catches, and none changes", only_open_days)
  proved require kept_only_open_days

  // The officer could publish again after each one, and watch what it hid.
  no_late_officer = after.catches.all_changes(before.catches, (_, _, new_catch) => {
    not is_for_officer(tx) or after.is_open_to(writer, new_catch)
  })

  kept_no_late_officer = tx.keeps_rule("an officer adds nothing to a closed day", no_late_officer)
  proved require kept_no_late_officer
}

fn State.is_open_to(self, writer: access.Viewer, stored: Private<Catch>?) -> Bool {
  row = stored else return true
  access.read_catch(writer, row) is some(logged) and not @is_closed(logged.date)
}

fn State.takes_late(self, writer: access.Viewer, stored: Private<Catch>?) -> Bool {
  row = stored else return false
  access.read_catch(writer, row) is some(logged)
    and logged.late_after == @published_count()
    and @is_closed(logged.date)
    and not @is_closing(logged.date)
}

// An honest request can break these, so each has a message, which the client gets with a 409.
fn check_quotas(after: State, edit tx: Tx) {
  State { areas, fields, groupings, tables, catches, .. } = after
  tx.guard_rule("at most 500 areas", areas.size() <= 500, message: "There are too many areas.")
  tx.guard_rule("at most 50 fields", fields.size() <= 50, message: "There are too many fields.")
  tx.guard_rule(
    "at most 100 groupings",
    groupings.size() <= 100,
    message: "There are too many groupings.",
  )
  tx.guard_rule(
    "at most 1,000 tables",
    tables.size() <= 1_000,
    message: "There are too many tables.",
  )
  log_has_room = catches.count_under(tx.user_id) <= 50_000
  tx.guard_rule("at most 50,000 catches each", log_has_room, message: "Your log is full.")
}
