// The routes for summary tables.
import error
import tasks
import server/http { Created, Reply, Request, Response }
import server/rules
import server/verbs { Verbs }
import ./access { Diver, Officer }
import ./overlap_limit { has_too_much_overlap }
import ./planning { checked_definition }
import ./report
import ./state { database, Figures, State, SummaryTable }
import ./table_views { TableForm, TableList, TableView, find_table, full_view, list_view, view }

// This leaves time to open the table's days again, and answer within three minutes.
const time_to_publish = 165s
const memory_to_publish = 1 << 30

pub fn add_routes(edit router: http.Router<Text>) {
  router.read("GET /tables", list)
  router.read("GET /tables/:id", show)
  router.write("POST /tables", add)
  router.write("DELETE /tables/:id", delete)
  router.with(http.Options { time_limit: 10m, memory: 1 << 30 }, group => {
    group.write("POST /tables/:id/publish", publish)
  })
}

fn list(_: Diver, request: Request) -> TableList {
  database.read(request, state => list_view(state))
}

fn show(_: Diver, request: Request, id: Str) -> TableView {
  database.read(request, state => full_view(state, id))
}

fn add(officer: Officer, request: Request, form: TableForm) -> Response {
  database.write(request, officer, (state, tx) => {
    stored = SummaryTable { definition: checked_definition(state, form) }
    id = tx.new_id()
    state.tables.insert(id, stored)
    Created(view(id, stored)).respond()
  })
}

// Summing the logs can take too long for one change, so the period is closed first, and then
// nothing can alter the sums before they're saved. If a crash cuts this short, sending it again
// finishes it.
//
// No change here is a `write`, since refusing a used Idempotency-Key could come only once the
// period was closed. A repeat is harmless.
fn publish(officer: Officer, request: Request, id: Str) -> TableView {
  deadline = Clock.monotonic() + time_to_publish
  database.change(officer, (state, tx) => close(edit state, id, tx.now))
  publish_by(deadline, officer, request, id) catch refusal {
    // This change is for nobody, since the officer may have just been revoked or logged out.
    published =
      as_cleanup(() => database.change(rules.no_caller(), (state, _) => reopen(edit state, id)))
    if refusal.status == 409 and published is some(shown) { return shown }
    fail refusal
  }
}

fn publish_by(deadline: MonotonicTime, officer: Officer, request: Request, id: Str) -> TableView {
  loop {
    draft = draft_by(deadline, request, id)
    if database.change(officer, (state, _) => save(edit state, id, draft)) is some(shown) {
      return shown
    }

    // Another request may have given up, and opened the days again.
    database.change(officer, (state, tx) => close(edit state, id, tx.now))
  }
}

fn close(edit state: State, id: Str, now: Moment) {
  stored = find_table(state, id)
  if stored.stage != :planned { return }
  if not stored.definition.period.has_ended_everywhere(now) {
    fail error.conflict("the table's period isn't over yet", code: "period_not_over")
  }

  if not state.keeps_limits(stored.definition.period, stored.definition.limits) {
    fail error.conflict("it shares a day with a table of other limits", code: "limits_differ")
  }

  if has_too_much_overlap(state, stored.definition) {
    fail error.conflict("it overlaps too much that's published", code: "too_much_overlap")
  }

  state.tables.put(id, SummaryTable { ..stored, stage: :closing, closings: stored.closings + 1 })
}

// Figures, with the table as it was when they were worked out, and the others that they allow for.
data Draft { figures: Figures, of: SummaryTable, allowed_for: List<Text> }

fn draft_of(state: State, id: Str) -> Draft {
  stored = find_table(state, id)
  Draft {
    figures: state.figures.get(id) else report.figures_for(state, stored.definition),
    of: stored,
    allowed_for: state.published_with(stored.definition.period),
  }
}

// It's isolated so that running out of memory, or a panic, leaves the request able to answer. A
// read fails with 503 at its deadline, or if too many others are waiting.
fn draft_by(deadline: MonotonicTime, request: Request, id: Str) -> Draft {
  too_much_work = error.conflict("the table can't be checked in time", code: "too_much_work")
  time_left = deadline - Clock.monotonic()
  if time_left <= 0s { fail too_much_work }
  tasks.isolated(tasks.Limits { memory: memory_to_publish }, count_nested: false, () => {
    tasks.limit_waits(time_left, () => database.read(request, state => draft_of(state, id)))
  }) catch e {
    match e {
      tasks.StopReport { reason: :panic, .. } =>
        fail error.new(500, "working out the figures panicked")
      tasks.StopReport(_) | error.Error { status: 503, .. } => fail too_much_work
      error.Error(other) => fail other
    }
  }
}

// Returns none if the figures have to be worked out again: an overlapping table has been published
// meanwhile, or another request has reopened the days, so that the logs may have changed.
fn save(edit state: State, id: Str, draft: Draft) -> TableView? {
  stored = find_table(state, id)
  if stored.stage != :published {
    if stored.stage != :closing or stored != draft.of { return none }
    if state.published_with(stored.definition.period) != draft.allowed_for { return none }
    state.tables.put(id, SummaryTable { ..stored, stage: :published })
    state.figures.insert(id, draft.figures)
  }

  full_view(state, id)
}

// Returns the table if it's too late for that, because another request has published it.
fn reopen(edit state: State, id: Str) -> TableView? {
  stored = find_table(state, id)
  if stored.stage == :published { return full_view(state, id) }
  if stored.stage == :closing {
    state.tables.put(id, SummaryTable { ..stored, stage: :planned })
  }

  none
}

// Members may have read a published table, so it only goes out of view.
fn delete(officer: Officer, request: Request, id: Str) -> Response {
  database.write(request, officer, (state, _) => {
    stored = find_table(state, id)
    if stored.stage == :published {
      state.tables.put(id, SummaryTable { ..stored, stage: :deleted })
    } else {
      state.tables.remove(id)
    }

    http.empty(204)
  })
}
