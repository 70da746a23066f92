// Each diver's own log, on days that are open.
import server/scenarios { kill, start, wait }
import ../main { with_server }
import ../model { Number }
import ./association { hours_field, set_up_association }
import ./season { even_season, set_up_season }
import ./steps { admission_of, catch_body, catch_with, is_bad_field, log, new_diver }

with scenarios

test "a diver keeps a log that nobody else can read or change" {
  with_server(() => {
    officer = set_up_association()
    (ann, bo) = (new_diver(officer, "ann"), new_diver(officer, "bo"))
    path = log(ann, "2027-02-10", "13A", 41.5)
    for other in [bo, officer] {
      expect other.get("/catches").int_at("catches.size") == 0
      expect other.get(path).status() == 404
      expect other.put(path, catch_body("2027-02-10", "13A", 1)).status() == 404
      expect other.delete(path).status() == 404
    }

    expect ann.get(path).json_at("kg") == "41.500"
    expect ann.put(path, catch_body("2027-02-10", "13B", 42)).status() == 200
    expect ann.get(path).text_at("area") == "13B"
    expect ann.delete(path).status() == 204
    expect ann.get(path).status() == 404
  })
}

test "a log is listed in pages, and can still be read once its diver is revoked" {
  with_server(() => {
    officer = set_up_association()
    ann = new_diver(officer, "ann")
    paths = ["13A", "13B", "14A"].map(area => log(ann, "2027-02-10", area, 5))
    expect officer.delete(admission_of("ann")).status() == 204
    expect ann.post("/catches", catch_body("2027-02-10", "13A", 5)).status() == 403
    expect ann.delete(paths[0]).status() == 403

    first = ann.get("/catches?limit=2")
    expect first.int_at("catches.size") == 2 and first.text_at("catches.0.area") == "14A"
    second = ann.get("/catches?limit=2&from={first.text_at("next")}")
    expect second.text_at("catches.0.area") == "13A" and second.json_at("next") == "null"
  })
}

test "a catch has to fit the areas, the fields and the calendar" {
  with_server(() => {
    officer = set_up_association()
    expect officer.post("/fields", `{"name":"depth_m","type":"number"}`).status() == 201
    expect officer.post("/fields", `{"name":"notes","type":"text"}`).status() == 201
    ann = new_diver(officer, "ann")
    for (field, bad) in [
      ("date", catch_body("2027-03-02", "13A", 5)),
      ("area", catch_body("2027-03-01", "99Z", 5)),
      ("kg", catch_body("2027-03-01", "13A", 0)),
      ("kg", `{"date":"2027-03-01","area":"13A","kg":5.0001,"fields":{"species":"blacklip"}}`),
      ("kg", catch_body("2027-03-01", "13A", 100_000.001)),
    ] {
      expect is_bad_field(ann.post("/catches", bad), field)
    }

    for (field, fields) in [
      ("fields.species", `{"species":"cod","depth_m":7.5,"notes":"swell"}`),
      ("fields.species", `{"depth_m":7.5,"notes":"swell"}`),
      ("fields.depth_m", `{"species":"blacklip","depth_m":"deep","notes":"swell"}`),
      ("fields.notes", `{"species":"blacklip","depth_m":7.5,"notes":2}`),
      ("fields.boat", `{"species":"blacklip","depth_m":7.5,"boat":"swell"}`),
    ] {
      expect is_bad_field(ann.post("/catches", catch_with("2027-03-01", fields)), field)
    }

    good = `{"species":"blacklip","depth_m":7.5,"notes":"swell"}`
    expect ann.post("/catches", catch_with("2027-03-01", good)).status() == 201

    // By noon in Greenwich, it's tomorrow in New Zealand.
    wait(3h)
    expect ann.post("/catches", catch_with("2027-03-02", good)).status() == 201
  })
}

test "a range keeps slips out of new and corrected catches, and leaves old ones" {
  with_server(() => {
    officer = set_up_association()
    expect officer.post("/fields", hours_field).status() == 201
    bo = new_diver(officer, "bo")
    slip = catch_body("2026-01-10", "13A", 20, hours: 13)
    path = "/catches/{bo.post("/catches", slip).text_at("id")}"
    ranged = officer.put("/fields/hours", `{"required":false,"min":0.25,"max":12}`)
    expect ranged.body.ends_with(`"required":false,"min":0.250000,"max":12.000000}`)

    kill()
    start([])
    expect bo.get("/fields").json_at("fields.0") == ranged.body
    allowed: List<Number?> = [0.25, 12, none]
    for hours in allowed { _ = log(bo, "2026-03-10", "13A", 5, hours: hours) }

    for refused in [
      bo.post("/catches", catch_body("2026-03-10", "13A", 5, hours: 0.249999)),
      bo.post("/catches", catch_body("2026-03-10", "13A", 5, hours: 12.000001)),
      bo.put(path, slip),
    ] {
      expect is_bad_field(refused, "fields.hours")
    }

    expect bo.get(path).json_at("fields.hours") == "13.000000"
    outside: List<Number> = [-2, 600]
    for (one_end, statuses) in [
      (`{"required":false,"min":0.250000}`, [400, 201]),
      (`{"required":false,"max":12.000000}`, [201, 400]),
    ] {
      // The reply ends with the same members.
      expect officer.put("/fields/hours", one_end).body.ends_with(one_end.trim_prefix(`{`))
      for at, hours in outside {
        expect bo.post("/catches", catch_body("2026-03-10", "13A", 5, hours: hours)).status()
          == statuses[at]
      }
    }
  })
}

test "a page has 1 to 200 catches, and the last one has no `next`, even if it's full" {
  with_server(() => {
    bo = set_up_season(even_season).divers[0]
    first = bo.get("/catches?limit=5")
    rest = bo.get("/catches?limit=5&from={first.text_at("next")}")
    all = bo.get("/catches?limit=8")
    expect [first, rest, all].map(page => page.int_at("catches.size")) == [5, 3, 8]
    expect rest.json_at("next") == "null" and all.json_at("next") == "null"
    for at in 0..3 {
      expect rest.json_at("catches.{at}") == all.json_at("catches.{5 + at}")
    }

    expect [200, 0, 201].map(limit => bo.get("/catches?limit={limit}").status()) == [200, 400, 400]
  })
}
