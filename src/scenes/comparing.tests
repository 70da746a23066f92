// Tables that share days: what the later one hides, and when it's refused.
import tasks
import server/scenarios { TestClient, kill, start }
import ../main { with_server }
import ../model { SentTable }
import ./season {
  Members, Season, ann_alone_season, area_table, even_season, plain_season, set_up_season,
  whole_areas, whole_zones, year_table, zone_table,
}
import ./steps { check_refused, define, is_bad_field, log, plan, publish, restart_for, sketch_of }

with scenarios

test "tables that give nothing away together are all shown whole" {
  with_server(() => {
    officer = set_up_season(plain_season).officer
    for month in [
      SentTable { ..area_table, to: "2026-01-31" },
      SentTable { ..area_table, from: "2026-02-01" },
    ] {
      expect publish(officer, define(officer, month))
        == ["60 60", "60 60", "45 45", "60 60", "225 225"]
    }

    expect publish(officer, define(officer, area_table)) == whole_areas
    expect publish(officer, define(officer, zone_table))
      == ["120 120 240", "105 105 210", "225 225 450"]
  })
}

test "a table by area doesn't give away Ann's catch from an earlier one by zone" {
  with_server(() => {
    Members { officer, ann, .. } = set_up_season(ann_alone_season)
    first = define(officer, zone_table)
    expect publish(officer, first) == whole_zones
    expect publish(officer, define(officer, area_table))
      == ["x x 107.5", "x x 120", "x x 90", "60 60 120", "212.5 225 437.5"]
    expect sketch_of(ann.get(first)) == whole_zones
  })
}

test "a table by zone doesn't give away what an earlier one by area hid" {
  with_server(() => {
    officer = set_up_season(ann_alone_season).officer
    expect publish(officer, define(officer, area_table))
      == ["x x 107.5", "60 60 120", "x x 90", "60 60 120", "212.5 225 437.5"]
    expect publish(officer, define(officer, zone_table))
      == ["x x 227.5", "x x 210", "212.5 225 437.5"]
  })
}

const without_last_day: List<Text> = ["60 x x", "60 60 120", "45 45 90", "60 60 120", "225 x x"]

// Only Ann fishes on 28 February. Returns the officer, and tables without that day and with it.
fn set_up_last_day() -> (TestClient, List<Text>) {
  Members { officer, ann, .. } = set_up_season(plain_season)
  _ = log(ann, "2026-02-28", "A", 77.7)
  (officer, ["2026-02-27", "2026-02-28"].map(to => define(officer, SentTable { ..area_table, to })))
}

test "a table that's a day longer doesn't give away that day, even if the first was deleted" {
  with_server(() => {
    (officer, paths) = set_up_last_day()
    expect publish(officer, paths[0]) == whole_areas
    if each(false, true) {
      expect officer.delete(paths[0]).status() == 204
      kill()
      start([])
    }

    expect publish(officer, paths[1]) == without_last_day
  })
}

// This runs many times, with the tasks in other orders, and a crash or a disk fault at each write.
test "of two tables that are published at once, one hides the last day, whatever fails" {
  set_time_limit(5m)
  with_server(() => {
    (officer, paths) = set_up_last_day()
    replies = simulate(() => tasks.map_index(2, at => officer.post("{paths[at]}/publish", "")))
    shown = paths.map(path => publish(officer, path))
    for at, reply in replies {
      if reply.end is :status(200) { expect sketch_of(reply) == shown[at] }
    }

    with_last_day: List<Text> = [
      "60 137.7 197.7", "60 60 120", "45 45 90", "60 60 120", "225 302.7 527.7",
    ]
    expect shown[0] == whole_areas and shown[1] == without_last_day
      or shown[0] == without_last_day and shown[1] == with_last_day
  })
}

test "overlapping tables that are published at once all succeed" {
  with_server(() => {
    (officer, paths) = set_up_last_day()
    all = paths + [define(officer, zone_table), paths[0]]
    statuses = simulate(
      only: [],
      () => tasks.map_index(4, at => officer.post("{all[at]}/publish", "").status()),
    )
    expect statuses == [200, 200, 200, 200]
  })
}

test "a table that overlaps too much stays planned, and closes nothing" {
  set_time_limit(5m)
  with_server(() => {
    Members { officer, ann, .. } = set_up_season(plain_season)
    january = SentTable { ..area_table, to: "2026-01-31" }
    for at in 0..99 {
      path = define(officer, SentTable { ..january, from: "2026-01-31" })
      expect officer.post("{path}/publish", "").status() == 200
      if at % 2 == 0 { expect officer.delete(path).status() == 204 }
    }

    // There's room for just one more, even if both come at once.
    paths = [january, january].map(definition => define(officer, definition))
    statuses = tasks.map_index(2, at => officer.post("{paths[at]}/publish", "").status())
    expect statuses.sorted() == [200, 409]

    // This shares no day with the first 99, but is linked to them by the last.
    path = define(officer, SentTable { ..area_table, from: "2025-12-01", to: "2026-01-01" })
    refused = officer.post("{path}/publish", "")
    expect refused.status() == 409 and refused.text_at("error") == "too_much_overlap"
    expect officer.get(path).text_at("status") == "planned"
    _ = log(ann, "2025-12-31", "A", 5)
    _ = publish(officer, define(officer, SentTable { ..area_table, from: "2026-02-01" }))
  })
}

test "other limits can't be tried on a hidden catch, even once its table is deleted" {
  with_server(() => {
    officer = set_up_season(Season { ..even_season, ann_alone_in_a: 147.5 }).officer
    first = define(officer, area_table)
    expect publish(officer, first)[0].starts_with("x ")
    if each(false, true) {
      expect officer.delete(first).status() == 204
      restart_for("officer")
    }

    for definition in [
      SentTable { ..year_table, max_share_percent: 45 },
      SentTable { ..year_table, max_share_percent: 46 },
      SentTable { ..year_table, min_divers: 2 },
      SentTable { ..year_table, min_divers: 4 },
      SentTable { ..year_table, max_share_percent: 100, effort: "hours" },
    ] {
      check_refused(officer, define(officer, definition), "limits_differ")
    }

    expect publish(officer, define(officer, year_table)) == ["327.5 240 567.5", "327.5 240 567.5"]
  })
}

test "limits can change from one day to the next, but no table spans the change" {
  with_server(() => {
    Members { officer, ann, .. } = set_up_season(even_season)
    for month in [
      SentTable { ..area_table, to: "2026-01-31" },
      SentTable { ..area_table, from: "2026-02-01", max_share_percent: 70 },
    ] {
      expect publish(officer, define(officer, month))
        == ["60 60", "60 60", "60 60", "60 60", "240 240"]
    }

    for definition in [
      area_table,
      SentTable { ..area_table, max_share_percent: 70 },
      SentTable { ..area_table, from: "2026-02-01", to: "2026-03-31" },
    ] {
      check_refused(officer, define(officer, definition), "limits_differ")
    }

    _ = log(ann, "2026-03-05", "A", 5)
  })
}

test "of two tables with different limits that are published at once, exactly one is" {
  with_server(() => {
    officer = set_up_season(even_season).officer
    april = SentTable { ..area_table, from: "2026-04-01", to: "2026-04-30" }
    paths = [60, 70].map(share => define(officer, SentTable { ..april, max_share_percent: share }))
    statuses = simulate(
      only: [],
      () => tasks.map_index(2, at => officer.post("{paths[at]}/publish", "").status()),
    )
    expect statuses.sorted() == [200, 409]
    check_refused(officer, paths[Int(statuses[0] == 200)], "limits_differ")
  })
}

test "a period that isn't over is refused for that, before its limits are compared" {
  with_server(() => {
    officer = set_up_season(even_season).officer
    _ = publish(officer, define(officer, area_table))
    decade = SentTable { ..area_table, to: "2035-12-31", max_share_percent: 70 }
    check_refused(officer, define(officer, decade), "period_not_over")
    expect is_bad_field(plan(officer, SentTable { ..decade, to: "2036-01-01" }), "to")
  })
}
