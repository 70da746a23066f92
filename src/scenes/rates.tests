// Rate tables, alone and beside ordinary ones.
import server/scenarios { kill, start }
import ../main { with_server }
import ../model { Number, SentTable }
import ./season {
  Members, Season, area_rates, area_table, set_up_season, timed_season, whole_areas, zone_rates,
}
import ./steps { catch_body, define, log, publish, sketch_of }

with scenarios

// The timed season by area.
const whole_rates: List<Text> = [
  "60/3/20 60/3/20 120/6/20",
  "60/6/10 60/6/10 120/12/10",
  "45/9/5 45/9/5 90/18/5",
  "60/9/6.667 60/9/6.667 120/18/6.667",
  "225/27/8.333 225/27/8.333 450/54/8.333",
]

test "a rate table shows exact efforts and rounded rates, and closes its days" {
  with_server(() => {
    Members { officer, ann, .. } = set_up_season(timed_season)
    if each(false, true) {
      left_out: List<Number?> = [none, 0, -2, 100_000.000001]
      for hours in left_out { _ = log(ann, "2026-01-10", "A", 50, hours: hours) }
    }

    path = define(officer, area_rates)
    expect publish(officer, path) == whole_rates
    expect ann.get(path).json_at("figures.rows.3")
      == [
        `{"name":"D","kg":[60.000,60.000],"effort":[9.000000,9.000000],"rate":[6.667,6.667],`,
        `"total_kg":120.000,"total_effort":18.000000,"total_rate":6.667}`,
      ].join("")

    kill()
    start([])
    expect sketch_of(ann.get(path)) == whole_rates
    expect ann.post("/catches", catch_body("2026-01-11", "A", 5)).status() == 409
  })
}

test "a rate that's halfway is rounded up" {
  with_server(() => {
    officer = set_up_season(Season { ..timed_season, kg: [20, 20.001, 15, 20] }).officer
    expect publish(officer, define(officer, area_rates))[1].starts_with("60.003/6/10.001 ")
  })
}

// With 3 hours Bo has just 60% of A's January. With 13, it takes two more cells to outweigh him.
test "a cell is hidden once one diver has too much of its effort" {
  with_server(() => {
    (hours, expected) = each(
      (
        3,
        [
          "60/5/12 60/3/20 120/8/15",
          whole_rates[1],
          whole_rates[2],
          whole_rates[3],
          "225/29/7.759 225/27/8.333 450/56/8.036",
        ],
      ),
      (
        4,
        [
          "x x 120/9/13.333",
          whole_rates[1],
          "x x 90/18/5",
          whole_rates[3],
          "225/30/7.5 225/27/8.333 450/57/7.895",
        ],
      ),
      (
        13,
        [
          "x 60/3/20 x",
          "x x 120/12/10",
          "x x x",
          whole_rates[3],
          "225/39/5.769 225/27/8.333 450/66/6.818",
        ],
      ),
    )
    officer = set_up_season(Season { ..timed_season, bo_hours_in_a: Number(hours) }).officer
    expect publish(officer, define(officer, area_rates)) == expected
  })
}

test "a catch that's outside a later range still counts" {
  with_server(() => {
    officer = set_up_season(Season { ..timed_season, bo_hours_in_a: 13 }).officer
    expect officer.put("/fields/hours", `{"required":false,"min":0.25,"max":12}`).status() == 200
    path = define(officer, SentTable { ..area_rates, max_share_percent: 100 })
    expect publish(officer, path)[0].starts_with("60/15/4 ")
  })
}

test "a rate table and an ordinary one don't give away the catch that only one of them counts" {
  with_server(() => {
    Members { officer, ann, .. } = set_up_season(timed_season)
    _ = log(ann, "2026-01-10", "A", 50)
    is_rate_first = each(false, true)
    (ordinary, rates) = (define(officer, area_table), define(officer, area_rates))
    if is_rate_first {
      expect publish(officer, rates) == whole_rates
    } else {
      expect publish(officer, ordinary)
        == ["110 60 170", "60 60 120", "45 45 90", "60 60 120", "275 225 500"]
    }

    if each(false, true) {
      expect officer.delete(if is_rate_first { rates } else { ordinary }).status() == 204
      kill()
      start([])
    }

    if is_rate_first {
      expect publish(officer, ordinary)
        == ["x 60 x", "60 60 120", "45 45 90", "60 60 120", "x 225 x"]
    } else {
      expect publish(officer, rates)
        == ["x 60/3/20 x"[..]] + whole_rates[1..4] + ["x 225/27/8.333 x"]
    }
  })
}

test "a weight that everyone knows is no excuse for giving away the effort behind it" {
  with_server(() => {
    officer = set_up_season(Season { ..timed_season, bo_hours_in_a: 4 }).officer
    expect publish(officer, define(officer, area_table)) == whole_areas
    expect publish(officer, define(officer, zone_rates)) == [
      "120/12/10 120/9/13.333 240/21/11.429",
      "105/18/5.833 105/18/5.833 210/36/5.833",
      "225/30/7.5 225/27/8.333 450/57/7.895",
    ]
    expect publish(officer, define(officer, area_rates)) == [
      "x x 120/9/13.333",
      "x x 120/12/10",
      "x x 90/18/5",
      whole_rates[3],
      "225/30/7.5 225/27/8.333 450/57/7.895",
    ]
  })
}

test "an ordinary table keeps back a cell that a rate table hid only for its effort" {
  with_server(() => {
    officer = set_up_season(Season { ..timed_season, bo_hours_in_a: 4 }).officer
    expect publish(officer, define(officer, area_rates))[0] == "x x 120/9/13.333"
    expect publish(officer, define(officer, area_table))
      == ["x x 120", "60 60 120", "x x 90", "60 60 120", "225 225 450"]
  })
}
