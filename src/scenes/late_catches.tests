// Catches that are added on closed days, and the tables that count them or leave them out.
import tasks
import server/scenarios { TestClient }
import ../main { with_server }
import ../model { SentTable }
import ./season {
  Members, Season, ann_alone_season, area_rates, area_table, even_areas, even_season, plain_season,
  set_up_season, whole_areas, zone_rates, zone_table,
}
import ./steps {
  admission_of, catch_body, define, is_bad_field, is_period_closed, log_late, publish, restart_for,
  sketch_of, small_catch,
}

with scenarios

// Publishes the plain season's first table, which is shown whole. Returns its path.
fn publish_by_area(officer: TestClient) -> Text {
  path = define(officer, area_table)
  expect publish(officer, path) == whole_areas
  path
}

test "a closed day takes a catch only if it's sent as late, and replies then say so" {
  with_server(() => {
    Members { officer, divers, .. } = set_up_season(plain_season)
    first = publish_by_area(officer)
    bo = divers[0]
    for body in [small_catch(), small_catch(late: false)] {
      expect is_period_closed(bo.post("/catches", body))
    }

    path = log_late(bo)
    if each(false, true) { restart_for("officer") }
    expect bo.get(path).json_at("late") == "true"
    listed = bo.get("/catches")
    expect listed.int_at("catches.size") == 9 and listed.json_at("catches.0") == bo.get(path).body
    for at in 1..9 { expect not listed.json_at("catches.{at}").contains(`"late"`) }
    expect sketch_of(bo.get(first)) == whole_areas
  })
}

test "a late catch is final, and private" {
  with_server(() => {
    Members { officer, divers, .. } = set_up_season(plain_season)
    _ = publish_by_area(officer)
    bo = divers[0]
    path = log_late(bo)
    logged = bo.get(path).body
    for late in [none, some(true)] {
      heavier = catch_body("2026-01-12", "A", 11, hours: 2, late: late)
      expect is_period_closed(bo.put(path, heavier))
      expect is_period_closed(bo.put(path, small_catch("2026-03-05", late)))
    }

    expect is_period_closed(bo.delete(path))
    expect bo.get(path).body == logged
    for other in [divers[1], officer] { expect other.get(path).status() == 404 }
  })
}

test "`late` does nothing on an open day, and moves no catch onto a closed one" {
  with_server(() => {
    Members { officer, divers, .. } = set_up_season(plain_season)
    _ = publish_by_area(officer)
    bo = divers[0]
    _ = define(officer, SentTable { ..area_table, to: "2026-03-31" })
    added = bo.post("/catches", small_catch("2026-03-05", late: true))
    expect added.status() == 201 and not added.body.contains(`"late"`)
    path = "/catches/{added.text_at("id")}"
    for late in [none, some(true)] {
      corrected = bo.put(path, catch_body("2026-03-05", "A", 11, hours: 2, late: late))
      expect corrected.json_at("kg") == "11.000" and not corrected.body.contains(`"late"`)
    }

    for body in [small_catch(), small_catch(late: true)] {
      expect is_period_closed(bo.put(path, body))
    }

    expect bo.delete(path).status() == 204
  })
}

test "a late catch is checked like any other" {
  with_server(() => {
    Members { officer, divers, .. } = set_up_season(plain_season)
    _ = publish_by_area(officer)
    expect officer.put("/fields/hours", `{"required":false,"max":12}`).status() == 200
    bo = divers[0]
    for (field, bad) in [
      ("area", catch_body("2026-01-12", "E", 10, hours: 2, late: true)),
      ("fields.hours", catch_body("2026-01-12", "A", 10, hours: 13, late: true)),
      (
        "late",
        `{"date":"2026-01-12","area":"A","kg":10,"fields":{"species":"blacklip"},"late":"yes"}`,
      ),
      (
        "late",
        `{"date":"2026-01-12","area":"A","kg":10,"fields":{"species":"blacklip"},"late":null}`,
      ),
    ] {
      expect is_bad_field(bo.post("/catches", bad), field)
    }

    expect officer.delete(admission_of("bo")).status() == 204
    expect bo.post("/catches", small_catch(late: true)).status() == 403
    expect bo.get("/catches").int_at("catches.size") == 8
  })
}

test "the officer can't add a catch on a closed day, even as a late one" {
  with_server(() => {
    Members { officer, divers, .. } = set_up_season(even_season)
    _ = publish(officer, define(officer, area_table))
    body = catch_body("2026-01-10", "A", 0.277, late: true)
    expect is_period_closed(officer.post("/catches", body))
    expect officer.get("/catches").int_at("catches.size") == 0
    _ = log_late(divers[0], body)
    expect officer.post("/catches", catch_body("2026-03-05", "A", 0.277, late: true)).status()
      == 201
  })
}

test "a table that was already planned counts late catches" {
  with_server(() => {
    Members { officer, divers, .. } = set_up_season(plain_season)
    first = publish_by_area(officer)
    planned = define(officer, zone_table)
    for diver in divers { _ = log_late(diver) }
    expect publish(officer, planned) == ["150 120 270", "105 105 210", "255 225 480"]
    expect sketch_of(officer.get(first)) == whole_areas
  })
}

test "a rate table counts late catches on a deleted table's days" {
  with_server(() => {
    Members { officer, divers, .. } = set_up_season(plain_season)
    first = publish_by_area(officer)
    expect officer.delete(first).status() == 204
    for diver in divers { _ = log_late(diver) }
    restart_for("officer")
    expect publish(officer, define(officer, area_rates)) == [
      "90/12/7.5 60/6/10 150/18/8.333",
      "60/6/10 60/6/10 120/12/10",
      "45/6/7.5 45/6/7.5 90/12/7.5",
      "60/6/10 60/6/10 120/12/10",
      "255/30/8.5 225/24/9.375 480/54/8.889",
    ]
  })
}

const without_late_cell: List<Text> = ["x 60 x", "60 60 120", "45 45 90", "60 60 120", "x 225 x"]

// With two, either could subtract their own.
test "a later table gives away no late catch of one diver, or of two" {
  with_server(() => {
    Members { officer, divers, .. } = set_up_season(plain_season)
    first = publish_by_area(officer)
    late_divers = each(1, 2)
    for diver in divers[..late_divers] { _ = log_late(diver) }
    if each(false, true) {
      expect officer.delete(first).status() == 204
      restart_for("officer")
    }

    expect publish(officer, define(officer, area_table)) == without_late_cell
    expect publish(officer, define(officer, zone_rates))
      == ["x 120/12/10 x", "105/12/8.75 105/12/8.75 210/24/8.75", "x 225/24/9.375 x"]

    for diver in divers[late_divers..] { _ = log_late(diver) }
    expect publish(officer, define(officer, area_table))
      == ["90 60 150", "60 60 120", "45 45 90", "60 60 120", "255 225 480"]
  })
}

// The new cell would meet the limits, and the totals would say how much of it came late.
test "filling a hidden cell with late catches doesn't give away Ann's" {
  with_server(() => {
    Members { officer, divers, .. } = set_up_season(ann_alone_season)
    expect publish(officer, define(officer, area_table))[0] == "x x 107.5"
    for diver in divers {
      _ = log_late(diver, catch_body("2026-01-12", "A", 20, late: true))
    }

    expect publish(officer, define(officer, area_table))
      == ["x x 167.5", "60 60 120", "x x 90", "60 60 120", "272.5 225 497.5"]
  })
}

// This runs many times, with the tasks in other orders, and a crash or a disk fault at each write.
test "whatever races or fails, a table counts just the late catches that came before it" {
  set_time_limit(5m)
  with_server(() => {
    Members { officer, divers, .. } = set_up_season(plain_season)
    first = publish_by_area(officer)
    for diver in divers { _ = log_late(diver) }
    second = define(officer, area_table)
    body = catch_body("2026-01-12", "A", 1, hours: 2, late: true)
    replies = simulate(() => tasks.map_index(3, at => {
      if at == 1 { officer.post("{second}/publish", "") } else { divers[0].post("/catches", body) }
    }))

    // A crash may have left it closing, which holds up late catches until it's published.
    if officer.get(second).text_at("status") == "closing" {
      expect is_period_closed(divers[0].post("/catches", body))
    }

    in_a = publish(officer, second)[0]
    added = divers[0].get("/catches").int_at("catches.size") - 9
    expect added >= [0, 2].count(at => replies[at].end is :status(201))
    expect added <= [0, 2].count(at => replies[at].end is not :status(409))
    counted = ["90 60 150", "91 60 151", "92 60 152"][..added + 1].find(in_a)
      else panic("it counts only catches that are in the log")

    // The next table hides the cell just if it has some of Bo's that the second one lacks.
    third = publish(officer, define(officer, area_table))
    expect third[0] == if counted == added { in_a } else { without_late_cell[0] }
    expect sketch_of(officer.get(first)) == whole_areas
    _ = log_late(divers[0])
  })
}

test "a table can leave out late catches that would blank it" {
  with_server(() => {
    Members { officer, ann, .. } = set_up_season(even_season)
    expect publish(officer, define(officer, area_table)) == even_areas
    for date in ["2026-01-12", "2026-02-12"] {
      for area in ["A", "B", "C", "D"] {
        _ = log_late(ann, catch_body(date, area, 0.001, hours: 1, late: true))
      }
    }

    expect publish(officer, define(officer, area_table)).all(line => line == "x x x")
    paths =
      [zone_table, area_rates].map(it => define(officer, SentTable { ..it, count_late: false }))
    expect publish(officer, paths[0]) == ["120 120 240", "120 120 240", "240 240 480"]
    expect publish(officer, paths[1])
      == List<Text>.filled(4, "60/6/10 60/6/10 120/12/10") + ["240/24/10 240/24/10 480/48/10"]

    if each(false, true) { restart_for("officer") }
    for at, path in paths {
      expect ann.get(path).json_at("count_late") == "false"
      expect ann.get("/tables").json_at("tables.{2 + at}.count_late") == "false"
    }
  })
}

test "tables with and without a late catch don't give it away, in either order" {
  with_server(() => {
    Members { officer, ann, .. } = set_up_season(even_season)
    _ = publish(officer, define(officer, SentTable {
      ..area_table,
      from: "2026-01-12",
      to: "2026-01-12",
    }))

    _ = log_late(ann)
    (counting, leaving_out) =
      (define(officer, area_table), define(officer, SentTable { ..area_table, count_late: false }))
    guarded: List<Text> = ["x 60 x", "60 60 120", "60 60 120", "60 60 120", "x 240 x"]
    if each(false, true) {
      expect publish(officer, counting)
        == ["70 60 130", "60 60 120", "60 60 120", "60 60 120", "250 240 490"]
      expect publish(officer, leaving_out) == guarded
    } else {
      expect publish(officer, leaving_out) == even_areas
      expect publish(officer, counting) == guarded
    }
  })
}

test "a late catch without a field adds a line only to a table that counts it" {
  with_server(() => {
    Members { officer, ann, .. } =
      set_up_season(Season { ..even_season, species: ["blacklip", "greenlip"] })
    optional = `{"choices":["blacklip","greenlip"],"required":false}`
    expect officer.put("/fields/species", optional).status() == 200
    by_species = SentTable { ..area_table, columns: :field("species") }
    expect publish(officer, define(officer, by_species)) == even_areas
    _ = log_late(ann, catch_body("2026-01-12", "A", 10, species: none, late: true))

    leaving_out = define(officer, SentTable { ..by_species, count_late: false })
    expect publish(officer, leaving_out) == even_areas
    expect ann.get(leaving_out).json_at("figures.columns") == `["blacklip","greenlip"]`

    counting = officer.post("{define(officer, by_species)}/publish", "")
    expect counting.json_at("figures.columns") == `["blacklip","greenlip","(not given)"]`
    expect counting.json_at("figures.total_kg") == "null"
  })
}

test "a late catch that's sent twice is logged twice, unless it has the same Idempotency-Key" {
  with_server(() => {
    Members { officer, divers, .. } = set_up_season(even_season)
    _ = publish(officer, define(officer, area_table))
    bo = divers[0]
    keyed = bo.with_header("idempotency-key", "late")
    first = keyed.post("/catches", small_catch(late: true))
    second = keyed.post("/catches", small_catch(late: true))
    expect first.status() == 201 and second.status() == 201 and second.body == first.body
    expect bo.get("/catches").int_at("catches.size") == 9

    _ = log_late(bo)
    expect bo.get("/catches").int_at("catches.size") == 10
  })
}
