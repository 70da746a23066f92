// The routes for each diver's own log.
import error
import json { Json }
import time { Date }
import server/http { Created, Reply, Request, Response, SignedIn }
import server/private_rows { Private }
import server/verbs { Verbs }
import ./access { Diver, Viewer }
import ./logbook { Catch, CatchWeight, Value }
import ./names { Label, Name }
import ./refusals { bad_field }
import ./state { database, State }

// Someone whose admission was revoked can still read their own log.
pub fn add_routes(edit router: http.Router<Text>) {
  router.read("GET /catches", list)
  router.read("GET /catches/:id", show)
  router.write("POST /catches", add)
  router.write("PUT /catches/:id", correct)
  router.write("DELETE /catches/:id", delete)
}

pub data NewCatch is Json {
  date: Date,
  area: Label,
  kg: CatchWeight,
  fields: Map<Name, Value> = Map(),
  late: Bool = false,
}

pub data CatchView is Json {
  id: Text,
  date: Date,
  area: Label,
  kg: CatchWeight,
  fields: Map<Name, Value>,
  late: Bool?,  // It's true, or else left out.
}

fn view(id: Str, logged: Catch) -> CatchView {
  Catch { date, area, kg, fields, late_after } = logged
  CatchView { id, date, area, kg, fields, late: late_after.map(_ => true) }
}

type PageSize = Int where 1 <= it <= 200
data Wanted is http.Query { from: Text = "", limit: PageSize = 50 }
data CatchPage { catches: List<CatchView>, next: Text? }
CatchPage is Json { writes_null = true }

fn list(caller: SignedIn<Text>, request: Request, wanted: Wanted) -> CatchPage {
  database.read(request, state => {
    viewer = access.viewer_for(caller)
    newest_first = state.catches.all().under(viewer.id()).reversed()
    page = newest_first.page(wanted.from, wanted.limit, ((_, id), stored) => {
      view(id, try access.read_catch(viewer, stored))
    })

    CatchPage { catches: page.items, next: page.next }
  })
}

fn show(caller: SignedIn<Text>, request: Request, id: Str) -> CatchView {
  database.read(request, state => show_for(state, access.viewer_for(caller), id))
}

fn add(diver: Diver, request: Request, new: NewCatch) -> Response {
  database.write(request, diver.caller, (state, tx) => {
    id = tx.new_id()
    Created(add_for(edit state, access.writer_for(tx), id, new, tx.now, tx.role)).respond()
  })
}

fn correct(diver: Diver, request: Request, id: Str, new: NewCatch) -> Response {
  database.write(request, diver.caller, (state, tx) => {
    http.json_of(200, correct_for(edit state, access.writer_for(tx), id, new, tx.now))
  })
}

fn delete(diver: Diver, request: Request, id: Str) -> Response {
  database.write(request, diver.caller, (state, tx) => {
    delete_for(edit state, access.writer_for(tx), id)
    http.empty(204)
  })
}

// privacy.stet's proof covers the next four, so put any new logic in them and not in a handler.
pub fn show_for(state: State, viewer: Viewer, id: Str) -> CatchView {
  view(id, own_catch(state, viewer, id))
}

pub fn add_for(
  edit state: State,
  viewer: Viewer,
  id: Str,
  new: NewCatch,
  now: Moment,
  role: Int,
) -> CatchView {
  // A mistyped date never slips onto a closed day, and the diver is told when a catch is final.
  claim if succeeds {
    if (old state).is_closed(new.date) {
      new.late and role < access.officer_role and result.late == true
    } else {
      result.late is none
    }
  }

  var logged = checked_catch(state, new, now)
  logged.late_after =
    lateness(state, new.date, may_be_late: new.late and role < access.officer_role)
  state.catches.insert(viewer.key(id), Private(viewer.id(), logged))
  view(id, logged)
}

pub fn correct_for(
  edit state: State,
  viewer: Viewer,
  id: Str,
  new: NewCatch,
  now: Moment,
) -> CatchView {
  check_is_open(state, own_catch(state, viewer, id).date)
  logged = checked_catch(state, new, now)
  check_is_open(state, logged.date)
  state.catches.put(viewer.key(id), Private(viewer.id(), logged))
  view(id, logged)
}

pub fn delete_for(edit state: State, viewer: Viewer, id: Str) {
  check_is_open(state, own_catch(state, viewer, id).date)
  state.catches.remove(viewer.key(id))
}

// Someone else's catch gets 404, as if it didn't exist.
fn own_catch(state: State, viewer: Viewer, id: Str) -> Catch {
  stored = error.found(state.catches.get(viewer.key(id)))
  error.found(access.read_catch(viewer, stored))
}

fn check_is_open(state: State, date: Date) {
  if state.is_closed(date) {
    fail error.conflict("a published table covers that day", code: "period_closed")
  }
}

// Returns the `late_after` for a new catch on this day, which is none if the day is open. It fails
// if the day can't take the catch.
fn lateness(state: State, date: Date, may_be_late: Bool) -> Size? {
  claim if succeeds {
    if state.is_closed(date) {
      may_be_late and not state.is_closing(date) and result == state.published_count()
    } else {
      result is none
    }
  }

  if not (may_be_late and state.is_closed(date)) {
    check_is_open(state, date)
    return none
  }

  if state.is_closing(date) {
    fail error.conflict("a table that covers that day is being published", code: "period_closed")
  }

  state.published_count()
}

// Checks a catch's values, whether or not its day is open.
fn checked_catch(state: State, new: NewCatch, now: Moment) -> Catch {
  claim if succeeds { result.date == new.date and result.late_after is none }
  claim if succeeds {
    every name, value in result.fields {
      if value is :number(number) and state.fields.row(name) is some(field) {
        (if field.min is some(low) { low <= number })
          and (if field.max is some(high) { number <= high })
      }
    }
  }

  if not logbook.has_begun_somewhere(new.date, now) { fail bad_field("date", "is in the future") }
  if not state.areas.has(new.area) { fail bad_field("area", "isn't a known area") }
  for name, value in new.fields {
    field = state.fields.get(name) else fail bad_field("fields.{name}", "isn't a known field")
    if not field.accepts(value) {
      fail bad_field("fields.{name}", "doesn't fit the field's type or choices")
    }

    if not field.is_in_range(value) {
      fail bad_field("fields.{name}", "is outside the field's range")
    }
  }

  for row in state.fields.all() {
    if row.value().required and not new.fields.has(row.key()) {
      fail bad_field("fields.{row.key()}", "is required")
    }
  }

  Catch { date: new.date, area: new.area, kg: new.kg, fields: new.fields }
}
