// An association with three areas and empty logs, for scenes that log their own catches.
import json
import server/scenarios { TestClient, wait }
import ../model { SentTable }
import ./steps { log_in }

pub const species_field =
  `{"name":"species","type":"choice","choices":["blacklip","greenlip"],"required":true}`

pub const hours_field = `{"name":"hours","type":"number"}`

pub const zones = `{"name":"zones","groups":[{"name":"East","areas":["13A","13B"]},{"name":"West","areas":["14A"]}]}`

// Returns the officer of an association that has three areas, and logs species.
pub fn set_up_association() -> TestClient {
  officer = log_in("officer")
  for area in ["13A", "13B", "14A"] {
    expect officer.post("/areas", json.object().put("name", area).finish()).status() == 201
  }

  expect officer.post("/fields", species_field).status() == 201
  officer
}

pub const february_table = SentTable {
  title: "February",
  from: "2027-02-01",
  to: "2027-02-28",
  rows: :grouping("zones"),
  columns: :field("species"),
  min_divers: 3,
  max_share_percent: 60,
}

pub const january_table = SentTable {
  ..february_table,
  title: "January",
  from: "2027-01-01",
  to: "2027-01-28",
}

// Scenes start just after 09:00 UTC on 1 March, and February lasts until noon somewhere.
pub fn wait_for_february_to_end() { wait(3h) }
