// Publishes tables that may be too much work to check. Each has to be published or refused within
// three minutes, and one that's refused has to leave its days as they were.
import json { Json }
import random
import web
import /test/served { Created }
import /test/years { Run, Table, day, year_of }

data Refusal is Json { error: Text }
data Listed is Json { status: Text }

// The last table may be refused.
fn publish_or_refuse(run: Run) {
  run.with_logs((officer, clients) => {
    for it in run.tables[..run.tables.size - 1] { _ = served.publish(officer, it.definition(), 3m) }

    id = officer.post_json<Created>("/tables", run.tables[run.tables.size - 1].definition()).id
    began = Clock.monotonic()
    :response(reply) = officer.send("/tables/{id}/publish", web.Request {
      method: "POST",
      timeout: 3m,
    }) else panic("there was no answer in three minutes")

    Console.print("{run.name}: the last got {reply.status} in {Clock.monotonic() - began}")
    if reply.status != 200 {
      if reply.status != 409 or reply.parse_json<Refusal>().error != "too_much_work" {
        panic("publishing failed")
      }

      if officer.get_json<Listed>("/tables/{id}").status != "planned" { panic("it isn't planned") }
    }

    var rng = random.new(0)
    run.send_catch(edit rng, clients[0], [day("2025-06-15")], late: true)
  })
}

fn main() {
  others: List<Text> = ["a", "b", "c", "d", "e", "f"]
  publish_or_refuse(Run {
    name: "Seven fields of 8 choices",
    fields: others + ["w"],
    choices: 8,
    catches: 5_000,
    tables: year_of(others.map(field => ("area"[..], field[..]))),
  })

  publish_or_refuse(Run {
    name: "Two crossed fields of 100 choices",
    fields: ["w", "x"],
    choices: 100,
    catches: 60_000,
    tables: year_of([("area", "w"), ("area", "x"), ("w", "x")])[12..],
  })
}
