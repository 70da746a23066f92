// The routes for summary tables.
import server/http { Created, Reply, Request, Response }
import server/verbs { Verbs }
import ./access { Diver, Officer }
import ./planning { checked_definition }
import ./publishing
import ./state { database, SummaryTable }
import ./table_views { TableForm, TableList, TableView, find_table, full_view, list_view, view }

pub fn add_routes(edit router: http.Router<Text>) {
  router.read("GET /tables", list)
  router.read("GET /tables/:id", show)
  router.write("POST /tables", add)
  router.write("DELETE /tables/:id", delete)
  router.with(publishing.route_limits, group => {
    group.write("POST /tables/:id/publish", publishing.publish)
  })
}

fn list(_: Diver, request: Request) -> TableList {
  database.read(request, state => list_view(state))
}

fn show(_: Diver, request: Request, id: Str) -> TableView {
  database.read(request, state => full_view(state, id))
}

fn add(officer: Officer, request: Request, form: TableForm) -> Response {
  database.write(request, officer, (state, tx) => {
    stored = SummaryTable { definition: checked_definition(state, form) }
    id = tx.new_id()
    state.tables.insert(id, stored)
    Created(view(id, stored)).respond()
  })
}

// Members may have read a published table, so it only goes out of view.
fn delete(officer: Officer, request: Request, id: Str) -> Response {
  database.write(request, officer, (state, _) => {
    stored = find_table(state, id)
    if stored.stage == :published {
      state.tables.put(id, SummaryTable { ..stored, stage: :deleted })
    } else {
      state.tables.remove(id)
    }

    http.empty(204)
  })
}
