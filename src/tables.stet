// The routes for summary tables.
import error
import format
import json { Json }
import time { Date }
import server/http { Created, Reply, Request, Response }
import server/verbs { Verbs }
import ./access { Diver, Officer }
import ./layout { Axis, Definition, Period, Title }
import ./refusals { bad_field }
import ./state { database, State, SummaryTable }
import ./tally { Limits, MinDivers, Percent }

const max_months = 120

pub fn add_routes(edit router: http.Router<Text>) {
  router.read("GET /tables", list)
  router.read("GET /tables/:id", show)
  router.write("POST /tables", add)
  router.write("DELETE /tables/:id", delete)
}

// The limits have no defaults, so that a forgotten one can't loosen a table.
data TableForm is Json {
  title: Title,
  from: Date,
  to: Date,
  rows: Axis,
  columns: Axis,
  min_divers: MinDivers,
  max_share_percent: Percent,
}

data TableView is Json { id: Text, form: format.Flat<TableForm> }
data TableList is Json { tables: List<TableView> }

fn view(id: Str, stored: SummaryTable) -> TableView {
  Definition { title, period: Period { from, to }, rows, columns, limits } = stored.definition
  Limits { min_divers, max_share_percent } = limits
  form = TableForm { title, from, to, rows, columns, min_divers, max_share_percent }
  TableView { id, form: format.Flat(form) }
}

fn list(_: Diver, request: Request) -> TableList {
  database.read(request, state => TableList {
    tables: state.tables.all().map(row => view(row.key(), row.value())),
  })
}

fn show(_: Diver, request: Request, id: Str) -> TableView {
  database.read(request, state => view(id, error.found(state.tables.get(id))))
}

fn add(officer: Officer, request: Request, form: TableForm) -> Response {
  database.write(request, officer, (state, tx) => {
    stored = SummaryTable { definition: checked_definition(state, form) }
    id = tx.new_id()
    state.tables.insert(id, stored)
    Created(view(id, stored)).respond()
  })
}

fn delete(officer: Officer, request: Request, id: Str) -> Response {
  database.write(request, officer, (state, _) => {
    if not state.tables.has(id) { fail error.not_found() }
    state.tables.remove(id)
    http.empty(204)
  })
}

fn checked_definition(state: State, form: TableForm) -> Definition {
  TableForm { title, from, to, rows, columns, min_divers, max_share_percent } = form
  if to < from { fail bad_field("to", "is before the period starts") }
  if from.year_month().months_until(to.year_month()) >= max_months {
    fail bad_field("to", "makes the period span more than 120 months")
  }

  if rows == columns { fail bad_field("columns", "must differ from the rows") }
  check_axis(state, "rows", rows)
  check_axis(state, "columns", columns)
  limits = Limits { min_divers, max_share_percent }
  Definition { title, period: Period { from, to }, rows, columns, limits }
}

fn check_axis(state: State, input: Str, axis: Axis) {
  match axis {
    :area | :month | :year => {}
    :grouping(name) => if not state.groupings.has(name) {
      fail bad_field(input, "isn't a known grouping")
    }

    // A number or a text would turn what a diver wrote into a heading.
    :field(name) => if state.fields.get(name)?.kind != :choice {
      fail bad_field(input, "isn't a choice field")
    }
  }
}
