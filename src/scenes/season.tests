// A season of logs in four areas, its usual tables, and what those show if nothing is hidden.
import json
import server/scenarios { TestClient }
import ../model { Kg, Number, SentTable }
import ./association { hours_field, species_field }
import ./steps { log, log_in, new_diver }

const east_and_west =
  `{"name":"zones","groups":[{"name":"East","areas":["A","B"]},{"name":"West","areas":["C","D"]}]}`

// Returns the officer.
pub fn set_up_zones() -> TestClient {
  officer = log_in("officer")
  for area in ["A", "B", "C", "D"] {
    expect officer.post("/areas", json.object().put("name", area).finish()).status() == 201
  }

  expect officer.post("/fields", species_field).status() == 201
  expect officer.post("/groupings", east_and_west).status() == 201
  officer
}

// Bo, Cy and Di each fish every area on 10 January 2026, and again on 10 February. Ann is a fourth
// diver, who usually has no catches.
pub data Season {
  kg: [Kg; 4] = [20, 20, 20, 20],  // What each of the three takes from A, B, C and D.
  hours: [Number; 4] = [2, 2, 2, 2],  // How long that takes them.
  bo_hours_in_a: Number? = none,  // In January, if his are different.
  ann_alone_in_a: Kg? = none,  // Her catch there in January, if the others stay away.
  species: [Text; 2] = ["blacklip", "blacklip"],  // January's, and then February's.
}

pub const even_season = Season {}

// C is the lightest area, so its cells are the first to be hidden as cover.
pub const plain_season = Season { kg: [20, 20, 15, 20] }
pub const ann_alone_season = Season { ..plain_season, ann_alone_in_a: 47.5 }
pub const timed_season = Season { ..plain_season, hours: [1, 2, 3, 3] }

// `divers` are Bo, Cy and Di.
pub data Members { officer: TestClient, ann: TestClient, divers: List<TestClient> }

pub fn set_up_season(season: Season) -> Members {
  officer = set_up_zones()
  expect officer.post("/fields", hours_field).status() == 201
  ann = new_diver(officer, "ann")
  if season.ann_alone_in_a is some(kg) { _ = log(ann, "2026-01-10", "A", kg) }

  var divers = List<TestClient>()
  for name in ["bo", "cy", "di"] {
    diver = new_diver(officer, name)
    for month, date in ["2026-01-10", "2026-02-10"] {
      for at, area in ["A", "B", "C", "D"] {
        var hours = season.hours[at]
        if area == "A" and date == "2026-01-10" {
          if season.ann_alone_in_a is not none { continue }
          if name == "bo" { hours = season.bo_hours_in_a else hours }
        }

        _ = log(diver, date, area, season.kg[at], season.species[month], hours)
      }
    }

    divers.push(diver)
  }

  Members { officer, ann, divers }
}

pub const area_table = SentTable {
  title: "Season",
  from: "2026-01-01",
  to: "2026-02-28",
  rows: :area,
  columns: :month,
  min_divers: 3,
  max_share_percent: 60,
}

pub const zone_table = SentTable { ..area_table, rows: :grouping("zones") }
pub const year_table = SentTable { ..area_table, rows: :year }
pub const area_rates = SentTable { ..area_table, effort: "hours" }
pub const zone_rates = SentTable { ..zone_table, effort: "hours" }

// The plain season by area.
pub const whole_areas: List<Text> = [
  "60 60 120", "60 60 120", "45 45 90", "60 60 120", "225 225 450",
]

// The even season by area.
pub const even_areas: List<Text> = [
  "60 60 120", "60 60 120", "60 60 120", "60 60 120", "240 240 480",
]

// Ann's season alone in A, by zone.
pub const whole_zones: List<Text> = ["107.5 120 227.5", "105 105 210", "212.5 225 437.5"]
