// The routes for fishing areas.
import error
import json { Json }
import server/http { Created, Reply, Request, Response }
import server/verbs { Verbs }
import ./access { Diver, Officer }
import ./names { Label }
import ./state { Area, database }

pub fn add_routes(edit router: http.Router<Text>) {
  router.read("GET /areas", list)
  router.write("POST /areas", add)
}

data NamedArea is Json { name: Label }
data AreaList is Json { areas: List<Text> }

fn list(_: Diver, request: Request) -> AreaList {
  database.read(request, state => AreaList { areas: state.areas.all().keys() })
}

fn add(officer: Officer, request: Request, area: NamedArea) -> Response {
  database.write(request, officer, (state, _) => {
    if state.areas.has(area.name) {
      fail error.conflict("that area exists already", code: "taken")
    }

    state.areas.insert(area.name, Area {})
    Created(area).respond()
  })
}
