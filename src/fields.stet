// The routes for the logbook's fields.
import error
import json { Json }
import server/http { Created, Reply, Request, Response }
import server/verbs { Verbs }
import ./access { Diver, Officer }
import ./logbook { Choices, Field, FieldKind, Number }
import ./names { Name }
import ./refusals { bad_field }
import ./state { database }

pub fn add_routes(edit router: http.Router<Text>) {
  router.read("GET /fields", list)
  router.write("POST /fields", add)
  router.write("PUT /fields/:name", change)
}

data NamedField {
  name: Name,
  kind: FieldKind,
  choices: Choices = [],
  required: Bool = false,
  min: Number? = none,
  max: Number? = none,
}

NamedField is Json { kind as "type" }

data FieldList is Json { fields: List<NamedField> }

data FieldChange is Json {
  choices: Choices = [],
  required: Bool,
  min: Number? = none,
  max: Number? = none,
}

fn named(name: Name, field: Field) -> NamedField {
  Field { kind, choices, required, min, max } = field
  NamedField { name, kind, choices, required, min, max }
}

fn checked_field(
  kind: FieldKind,
  choices: Choices,
  required: Bool,
  min: Number?,
  max: Number?,
) -> Field {
  if (kind == :choice) != (choices.size > 0) {
    fail bad_field("choices", "are for a choice field, which needs some")
  }

  if kind != :number and min is not none { fail bad_field("min", "is for a number field") }
  if kind != :number and max is not none { fail bad_field("max", "is for a number field") }
  if min is some(low) and max is some(high) and low > high { fail bad_field("min", "is above max") }
  Field { kind, choices, required, min, max }
}

fn list(_: Diver, request: Request) -> FieldList {
  database.read(request, state => {
    FieldList { fields: state.fields.all().map(row => named(row.key(), row.value())) }
  })
}

fn add(officer: Officer, request: Request, new: NamedField) -> Response {
  field = checked_field(new.kind, new.choices, new.required, new.min, new.max)
  database.write(request, officer, (state, _) => {
    if state.fields.has(new.name) {
      fail error.conflict("that field exists already", code: "taken")
    }

    state.fields.insert(new.name, field)
    Created(new).respond()
  })
}

fn change(officer: Officer, request: Request, name: Name, wanted: FieldChange) -> Response {
  database.write(request, officer, (state, _) => {
    earlier = error.found(state.fields.get(name))
    field = checked_field(earlier.kind, wanted.choices, wanted.required, wanted.min, wanted.max)
    if not field.extends(earlier) {
      fail error.conflict(
        "a choice can't be removed, since logs may use it",
        code: "choice_removed",
      )
    }

    state.fields.put(name, field)
    http.json_of(200, named(name, field))
  })
}
