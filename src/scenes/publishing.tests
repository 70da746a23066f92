// Publishing one table: what it shows, the days that it closes, and races and refusals on the way.
import tasks
import server/scenarios { TestClient, kill, set_disk_fault, start }
import ../main { with_server }
import ../model { SentTable }
import ./association {
  february_table, january_table, set_up_association, wait_for_february_to_end, zones,
}
import ./season {
  Members, ann_alone_season, area_table, even_season, set_up_season, whole_zones, zone_table,
}
import ./steps {
  admission_of, catch_body, define, is_period_closed, log, log_in, log_late, new_diver, publish,
  restart_for, small_catch, three_divers,
}

with scenarios

test "a published table shows exact sums, and hides Ann's spot and what would reveal it" {
  with_server(() => {
    officer = set_up_association()
    divers = three_divers(officer)
    for diver in divers {
      _ = log(diver, "2027-02-01", "13A", 10.001)
      _ = log(diver, "2027-02-02", "13A", 20, "greenlip")
      _ = log(diver, "2027-02-03", "13B", 5)
      _ = log(diver, "2027-02-04", "13B", 6, "greenlip")
      _ = log(diver, "2027-02-28", "14A", 30)
    }

    _ = log(divers[0], "2027-02-14", "14A", 7.777, "greenlip")
    path = define(officer, SentTable { ..february_table, rows: :area })
    expect not divers[1].get(path).contains("figures")
    expect officer.post("{path}/publish", "").text_at("error") == "period_not_over"

    wait_for_february_to_end()
    expect divers[0].post("{path}/publish", "").status() == 403
    published = officer.post("{path}/publish", "")
    expect published.text_at("status") == "published"
    expect published.json_at("figures")
      == [
        `{"columns":["blacklip","greenlip"],"rows":[`,
        `{"name":"13A","kg":[30.003,60.000],"total_kg":90.003},`,
        `{"name":"13B","kg":[null,null],"total_kg":33.000},`,
        `{"name":"14A","kg":[null,null],"total_kg":97.777}],`,
        `"column_totals_kg":[135.003,85.777],"total_kg":220.780}`,
      ].join("")

    kill()
    start([])
    expect divers[1].get(path).body == published.body
    expect officer.post("{path}/publish", "").body == published.body
  })
}

test "a period's logs are closed for good once a table of it is published" {
  with_server(() => {
    officer = set_up_association()
    expect officer.post("/groupings", zones).status() == 201
    ann = new_diver(officer, "ann")
    (first, second) = (define(officer, february_table), define(officer, february_table))
    (february, march) = (log(ann, "2027-02-28", "13A", 5), log(ann, "2027-03-01", "13A", 5))
    wait_for_february_to_end()
    for path in [first, second] { expect officer.post("{path}/publish", "").status() == 200 }

    expect officer.delete(first).status() == 204
    for refused in [
      ann.post("/catches", catch_body("2027-02-01", "13A", 5)),
      ann.put(february, catch_body("2027-03-01", "13A", 5)),
      ann.put(march, catch_body("2027-02-28", "13A", 5)),
      ann.delete(february),
    ] {
      expect is_period_closed(refused)
    }

    expect ann.delete(march).status() == 204

    expect officer.delete(second).status() == 204
    expect ann.delete(february).text_at("error") == "period_closed"
  })
}

test "deleting a published table only takes it out of view" {
  with_server(() => {
    Members { officer, ann, .. } = set_up_season(ann_alone_season)
    path = define(officer, zone_table)
    expect publish(officer, path) == whole_zones
    expect officer.delete(path).status() == 204

    kill()
    start([])
    expect ann.get("/tables").int_at("tables.size") == 0
    for gone in [ann.get(path), officer.post("{path}/publish", ""), officer.delete(path)] {
      expect gone.status() == 404
    }

    added = ann.post("/catches", catch_body("2026-01-20", "A", 5))
    expect is_period_closed(added)
    in_use = officer.delete("/groupings/zones")
    expect in_use.status() == 409 and in_use.text_at("error") == "in_use"
    expect publish(officer, define(officer, zone_table)) == whole_zones
  })
}

// Each diver catches 100 kg, spread over every cell, so that with three of them nothing is hidden.
fn set_up_february(officer: TestClient, divers: [TestClient]) -> Text {
  expect officer.post("/groupings", zones).status() == 201
  for diver in divers {
    for area in ["13A", "14A"] {
      for species in ["blacklip", "greenlip"] { _ = log(diver, "2027-02-10", area, 25, species) }
    }
  }

  wait_for_february_to_end()
  define(officer, february_table)
}

// This runs many times, with the tasks in other orders, and a crash or a disk fault at each write.
test "whatever races or fails during publishing, the table adds up to the logs" {
  set_time_limit(5m)
  with_server(() => {
    officer = set_up_association()
    divers = three_divers(officer)
    path = set_up_february(officer, divers)
    replies = simulate(() => tasks.map_index(5, at => {
      if at % 2 == 1 { return officer.post("{path}/publish", "") }
      divers[at / 2].post("/catches", catch_body("2027-02-11", "13A", 1))
    }))

    published = officer.post("{path}/publish", "")
    var kg = 0
    for at, diver in divers {
      racing_catches = diver.get("/catches").int_at("catches.size") - 4
      if replies[at * 2].end is :status(201) { expect racing_catches == 1 }
      if replies[at * 2].end is :status(409) { expect racing_catches == 0 }
      kg += 100 + racing_catches
    }

    expect published.json_at("figures.total_kg") == "{kg}.000"
    for at in [1, 3] {
      if replies[at].end is :status(200) { expect replies[at].body == published.body }
    }
  })
}

test "a used Idempotency-Key doesn't leave a period closed with no table" {
  with_server(() => {
    officer = set_up_association()
    first = set_up_february(officer, [new_diver(officer, "ann")])
    second = define(officer, january_table)
    keyed = officer.with_header("idempotency-key", "publish")
    for path in [first, second, first] {
      reply = keyed.post("{path}/publish", "")
      expect officer.get(path).text_at("status") == "published"
      expect reply.status() == 200 and reply.body == officer.get(path).body
    }
  })
}

test "a table that's deleted while it's being published leaves its period open, unless it was out" {
  with_server(() => {
    officer = set_up_association()
    ann = new_diver(officer, "ann")
    path = set_up_february(officer, [ann])
    statuses = simulate(only: [], () => tasks.map_index(2, at => {
      if at == 0 {
        officer.post("{path}/publish", "").status()
      } else {
        officer.delete(path).status()
      }
    }))

    expect statuses == [200, 204] or statuses == [404, 204]
    expect ann.get(path).status() == 404
    added = ann.post("/catches", catch_body("2027-02-11", "13A", 1))
    expect added.status() == if statuses[0] == 200 { 409 } else { 201 }
  })
}

// The slow disk uses up the time while the table is being closed.
test "a publish that runs out of time is refused, and opens the days that only it closed" {
  with_server(() => {
    Members { officer, ann, divers } = set_up_season(even_season)
    _ = publish(officer, define(officer, SentTable { ..area_table, to: "2026-01-31" }))
    path = define(officer, area_table)
    set_disk_fault(:slow(170s))
    refused = officer.with_timeout(1h).post("{path}/publish", "")
    set_disk_fault(:ok)
    expect refused.status() == 409 and refused.text_at("error") == "too_much_work"
    if each(false, true) { restart_for("officer") }
    expect ann.get(path).text_at("status") == "planned" and not ann.get(path).contains("figures")

    expect is_period_closed(ann.post("/catches", small_catch()))
    for diver in divers { _ = log_late(diver) }
    expect not ann.post("/catches", small_catch("2026-02-12", late: true)).body.contains("late")
    expect publish(officer, path)
      == ["90 70 160", "60 60 120", "60 60 120", "60 60 120", "270 250 520"]
  })
}

// This runs many times, with the tasks in other orders.
test "however a publish is refused, its table isn't left closing" {
  with_server(() => {
    Members { officer, ann, .. } = set_up_season(even_season)
    restart_for("second")
    (second, admission) = (log_in("second"), admission_of("officer"))
    path = define(officer, area_table)
    (way, refusal) = each(("revoke", 403), ("log out", 401), ("other limits", 409))
    rival = define(second, SentTable { ..area_table, from: "2026-02-01", max_share_percent: 70 })
    statuses = simulate(only: [], () => tasks.map_index(2, at => {
      if at == 0 { return officer.post("{path}/publish", "").status() }
      match way {
        "revoke" => second.delete(admission).status()
        "log out" => officer.post("/logout", "").status()
        else => second.post("{rival}/publish", "").status()
      }
    }))

    is_out = statuses[0] == 200
    expect is_out or statuses[0] == refusal
    expect ann.get(path).text_at("status") == if is_out { "published" } else { "planned" }
    expect ann.post("/catches", small_catch()).status() == if is_out { 409 } else { 201 }
  })
}
