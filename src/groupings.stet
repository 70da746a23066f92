// The routes for area groupings. One can't be edited, since that would change what a table means.
import error
import json { Json }
import server/http { Created, Reply, Request, Response }
import server/verbs { Verbs }
import ./access { Diver, Officer }
import ./layout { Grouping, Groups }
import ./names { Name }
import ./refusals { bad_field }
import ./state { database }

pub fn add_routes(edit router: http.Router<Text>) {
  router.read("GET /groupings", list)
  router.write("POST /groupings", add)
  router.write("DELETE /groupings/:name", delete)
}

data NamedGrouping is Json { name: Name, groups: Groups }
data GroupingList is Json { groupings: List<NamedGrouping> }

fn list(_: Diver, request: Request) -> GroupingList {
  database.read(request, state => {
    groupings = state.groupings.all()
      .map(row => NamedGrouping { name: row.key(), groups: row.value().groups })
    GroupingList { groupings }
  })
}

fn add(officer: Officer, request: Request, new: NamedGrouping) -> Response {
  database.write(request, officer, (state, _) => {
    if state.groupings.has(new.name) {
      fail error.conflict("that grouping exists already", code: "taken")
    }

    for at, group in new.groups {
      if group.areas.any(area => not state.areas.has(area)) {
        fail bad_field("groups[{at}].areas", "must all be known areas")
      }
    }

    state.groupings.insert(new.name, Grouping { groups: new.groups })
    Created(new).respond()
  })
}

fn delete(officer: Officer, request: Request, name: Name) -> Response {
  database.write(request, officer, (state, _) => {
    if not state.groupings.has(name) { fail error.not_found() }
    if state.uses_grouping(name) {
      fail error.conflict("a table uses that grouping", code: "in_use")
    }

    state.groupings.remove(name)
    http.empty(204)
  })
}
