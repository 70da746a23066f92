// Publishes a table. Working out its figures can take minutes, which is far too long for one change
// to the store, so a request takes these steps:
//
// 1. `close` checks that the table may be published, and makes it `closing`. That closes its days,
//    so nothing can alter the sums.
// 2. `draft_within_limits` works out the figures in a read, while other requests go on.
// 3. `save` stores them and makes the table `published`. If the draft is stale by then, the request
//    goes back to step 1.
// 4. If anything fails once the days are closed, `reopen` makes the table `planned` again.
//
// Several requests may be publishing one table, each at any step, so every step starts from the
// stage that it finds. For the same reason, a publish that a crash cut short is finished by sending
// it again.
//
// No step is a `database.write`, since refusing a used Idempotency-Key could come only once the
// days were closed. A repeat is harmless.
import error
import tasks
import server/http { Request }
import server/rules
import ./access { Officer }
import ./overlap_limit { has_too_much_overlap }
import ./report
import ./state { database, Figures, State, SummaryTable }
import ./table_views { TableView, find_table, full_view }

// Step 2 is given up past either of these. The time leaves enough to open the table's days again,
// and answer within three minutes.
const time_to_publish = 165s
const memory_to_publish = 1 << 30

// The library also limits the whole request, by default to 30 seconds and 256 MiB, and mustn't cut
// step 2 short. So the request gets as much memory as that step. It gets far more time, so that
// `time_to_publish` always runs out first, and even a slow disk leaves time for step 4.
pub const route_limits = http.Options { time_limit: 10m, memory: memory_to_publish }

pub fn publish(officer: Officer, request: Request, id: Str) -> TableView {
  deadline = Clock.monotonic() + time_to_publish
  database.change(officer, (state, tx) => close(edit state, id, tx.now))
  draft_and_save(deadline, officer, request, id) catch refusal {
    // This change is for nobody, since the officer may have just been revoked or logged out.
    published =
      as_cleanup(() => database.change(rules.no_caller(), (state, _) => reopen(edit state, id)))

    // A 409 says that the table couldn't be published, which isn't so if another request has done
    // it. Any other refusal stands: after a 401 or a 403 the caller may not see the table, and a
    // 5xx reports a fault.
    if refusal.status == 409 and published is some(shown) { return shown }
    fail refusal
  }
}

fn draft_and_save(
  deadline: MonotonicTime,
  officer: Officer,
  request: Request,
  id: Str,
) -> TableView {
  loop {
    draft = draft_within_limits(deadline, request, id)
    if database.change(officer, (state, _) => save(edit state, id, draft)) is some(shown) {
      return shown
    }

    // Another request may have given up, and opened the days again.
    database.change(officer, (state, tx) => close(edit state, id, tx.now))
  }
}

fn close(edit state: State, id: Str, now: Moment) {
  stored = find_table(state, id)
  if stored.stage != :planned { return }
  if not stored.definition.period.has_ended_everywhere(now) {
    fail error.conflict("the table's period isn't over yet", code: "period_not_over")
  }

  if not state.keeps_limits(stored.definition.period, stored.definition.limits) {
    fail error.conflict("it shares a day with a table of other limits", code: "limits_differ")
  }

  if has_too_much_overlap(state, stored.definition) {
    fail error.conflict("it overlaps too much that's published", code: "too_much_overlap")
  }

  state.tables.put(id, SummaryTable { ..stored, stage: :closing, closings: stored.closings + 1 })
}

// Figures, with what they were worked out from: which of the table's closings, and which other
// tables they allow for.
data Draft { figures: Figures, closings: Size, allowed_for: List<Text> }

// It's isolated so that running out of memory, or a panic, leaves the request able to answer. A
// read fails with 503 at its deadline, or if too many others are waiting.
fn draft_within_limits(deadline: MonotonicTime, request: Request, id: Str) -> Draft {
  too_much_work = error.conflict("the table can't be checked in time", code: "too_much_work")
  time_left = deadline - Clock.monotonic()
  if time_left <= 0s { fail too_much_work }
  tasks.isolated(tasks.Limits { memory: memory_to_publish }, count_nested: false, () => {
    tasks.limit_waits(time_left, () => database.read(request, state => draft_of(state, id)))
  }) catch e {
    match e {
      tasks.StopReport { reason: :panic, .. } =>
        fail error.new(500, "working out the figures panicked")
      tasks.StopReport(_) | error.Error { status: 503, .. } => fail too_much_work
      error.Error(other) => fail other
    }
  }
}

fn draft_of(state: State, id: Str) -> Draft {
  stored = find_table(state, id)
  Draft {
    figures: state.figures.get(id) else report.figures_for(state, stored.definition),
    closings: stored.closings,
    allowed_for: state.published_with(stored.definition.period),
  }
}

// Returns none if the draft is stale.
fn save(edit state: State, id: Str, draft: Draft) -> TableView? {
  stored = find_table(state, id)
  if stored.stage != :published {
    if stored.stage != :closing or draft.is_stale(state, stored) { return none }
    state.tables.put(id, SummaryTable { ..stored, stage: :published })
    state.figures.insert(id, draft.figures)
  }

  full_view(state, id)
}

// The stage can't tell this, since other requests may have reopened the days and closed them again,
// with changes to the logs in between. But each closing adds 1 to `closings`. A draft is also stale
// if a linked table has been published meanwhile, since it doesn't allow for that one.
fn Draft.is_stale(self, state: State, stored: SummaryTable) -> Bool {
  stored.closings != @closings or state.published_with(stored.definition.period) != @allowed_for
}

// Returns the table if it's too late for that, because another request has published it.
fn reopen(edit state: State, id: Str) -> TableView? {
  stored = find_table(state, id)
  if stored.stage == :published { return full_view(state, id) }
  if stored.stage == :closing {
    state.tables.put(id, SummaryTable { ..stored, stage: :planned })
  }

  none
}
