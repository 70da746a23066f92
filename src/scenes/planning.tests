// Which tables can be planned, and what replies say of their definitions.
import json
import server/scenarios
import ../main { with_server }
import ../model { SentAxis, SentTable }
import ./association { february_table, set_up_association, zones }
import ./season {
  area_rates, area_table, even_season, set_up_season, set_up_zones, timed_season, year_table,
  zone_table,
}
import ./steps { define, is_bad_field, join, log, new_diver, plan, publish, three_divers }

with scenarios

test "the officer defines a table, and divers can read its definition" {
  with_server(() => {
    officer = set_up_association()
    ann = new_diver(officer, "ann")
    expect officer.post("/groupings", zones).status() == 201
    expect plan(ann, february_table).status() == 403
    path = define(officer, february_table)
    expect ann.get(path).int_at("min_divers") == 3
    expect ann.get("/tables").text_at("tables.0.rows.grouping") == "zones"
    expect join("stranger").get(path).status() == 403

    expect officer.delete("/groupings/zones").status() == 409
    expect ann.delete(path).status() == 403
    expect officer.delete(path).status() == 204
    expect ann.get(path).status() == 404
    expect officer.delete("/groupings/zones").status() == 204
  })
}

test "a table needs a period, two axes and limits that hide a lone diver" {
  with_server(() => {
    officer = set_up_association()
    expect officer.post("/groupings", zones).status() == 201
    expect officer.post("/fields", `{"name":"notes","type":"text"}`).status() == 201
    for (bad, field) in [
      (SentTable { ..february_table, to: "2027-01-31" }, "to"),
      (SentTable { ..february_table, to: "2037-02-01" }, "to"),
      (SentTable { ..february_table, rows: :grouping("bays") }, "rows"),
      (SentTable { ..february_table, columns: :field("boat") }, "columns"),
      (SentTable { ..february_table, columns: :field("notes") }, "columns"),
      (SentTable { ..february_table, columns: :grouping("zones") }, "columns"),
      (SentTable { ..february_table, min_divers: 1 }, "min_divers"),
      (SentTable { ..february_table, max_share_percent: 0 }, "max_share_percent"),
      (SentTable { ..february_table, max_share_percent: 101 }, "max_share_percent"),
    ] {
      expect is_bad_field(plan(officer, bad), field)
    }

    no_share_limit = `{"title":"February","from":"2027-02-01","to":"2027-02-28","rows":"area","columns":"month","min_divers":3}`
    expect is_bad_field(officer.post("/tables", no_share_limit), "max_share_percent")
    _ = define(officer, SentTable { ..february_table, to: "2037-01-31" })
  })
}

test "axes whose cells can't all have catches are refused" {
  with_server(() => {
    officer = set_up_season(even_season).officer
    winter = SentTable { ..area_table, from: "2025-11-01" }
    for bad in [
      SentTable { ..winter, rows: :year, columns: :month },
      SentTable { ..winter, rows: :month, columns: :year },
      SentTable { ..area_table, rows: :area, columns: :grouping("zones") },
      SentTable { ..area_table, rows: :grouping("zones"), columns: :area },
    ] {
      expect is_bad_field(plan(officer, bad), "columns")
    }

    expect publish(officer, define(officer, year_table)) == ["240 240 480", "240 240 480"]
  })
}

test "any table of a log that's fished everywhere is shown whole, or else refused for its axes" {
  with_server(() => {
    officer = set_up_zones()
    months = ["2025-11", "2025-12", "2026-01", "2026-02"]
    for diver in three_divers(officer) {
      for month in months {
        for area in ["A", "B", "C", "D"] {
          for species in ["blacklip", "greenlip"] {
            _ = log(diver, "{month}-10", area, 20, species)
          }
        }
      }
    }

    axes: List<SentAxis> = [:area, :month, :year, :grouping("zones"), :field("species")]
    first = each(0..4)
    last = each(first..4)
    (from, to) = ("{months[first]}-01", "{months[last]}-28")
    var refused = 0
    for rows in axes {
      for columns in axes.filter(axis => axis != rows) {
        reply = plan(officer, SentTable { ..area_table, from, to, rows, columns })
        if is_bad_field(reply, "columns") {
          refused += 1
        } else {
          shown = publish(officer, "/tables/{reply.text_at("id")}")
          expect shown.all(line => not line.contains("x"))
        }
      }
    }

    expect refused == if first < 2 and last >= 2 { 4 } else { 2 }
  })
}

test "a table's effort is a number field, and only its own replies repeat it" {
  with_server(() => {
    officer = set_up_season(timed_season).officer
    expect officer.post("/fields", `{"name":"notes","type":"text"}`).status() == 201
    for bad in ["depth", "species", "notes", "Not a name"] {
      expect is_bad_field(plan(officer, SentTable { ..area_table, effort: bad }), "effort")
    }

    for (definition, is_rate) in [(area_table, false), (area_rates, true)] {
      added = plan(officer, definition)
      path = "/tables/{added.text_at("id")}"
      for reply in [
        added,
        officer.get("/tables"),
        officer.post("{path}/publish", ""),
        officer.get(path),
      ] {
        expect reply.body.contains(`"effort":"hours"`) == is_rate
        expect is_rate or not reply.body.contains("effort") and not reply.body.contains("rate")
      }
    }
  })
}

test "`count_late` is true or false, and replies repeat only false" {
  with_server(() => {
    officer = set_up_zones()
    for bad in [`"no"`, "null", "0"] {
      body = json.object()
        .raw("count_late", bad)
        .put("title", "Season")
        .put("from", "2026-01-01")
        .put("to", "2026-02-28")
        .put("rows", "area")
        .put("columns", "month")
        .put("min_divers", 3)
        .put("max_share_percent", 60)
      expect is_bad_field(officer.post("/tables", body.finish()), "count_late")
    }

    for count_late in [none, some(true), some(false)] {
      added = plan(officer, SentTable { ..area_table, count_late })
      path = "/tables/{added.text_at("id")}"
      for reply in [
        added,
        officer.get("/tables"),
        officer.post("{path}/publish", ""),
        officer.get(path),
      ] {
        expect reply.body.count("late") == Int(count_late == false)
        expect reply.body.contains(`"count_late":false`) == (count_late == false)
      }
    }
  })
}

test "groupings that cross are shown whole" {
  with_server(() => {
    officer = set_up_season(even_season).officer
    depths = `{"name":"depths","groups":[{"name":"Shallow","areas":["A","C"]},{"name":"Deep","areas":["B","D"]}]}`
    expect officer.post("/groupings", depths).status() == 201
    expect publish(officer, define(officer, SentTable {
      ..zone_table,
      columns: :grouping("depths"),
    })) == ["120 120 240", "120 120 240", "240 240 480"]
  })
}

test "a grouping can be set against one that it lies within, but every cell is then hidden" {
  with_server(() => {
    officer = set_up_season(even_season).officer
    groups = ["A", "B", "C", "D"].map(area => model.SentGroup { name: area, areas: [area] })
    blocks = json.object().put("name", "blocks").put("groups", groups)
    expect officer.post("/groupings", blocks.finish()).status() == 201
    expect publish(officer, define(officer, SentTable {
      ..zone_table,
      columns: :grouping("blocks"),
    })) == ["x x x x 240", "x x x x 240", "x x x x 480"]
  })
}

test "the areas that a grouping leaves out get the last row" {
  with_server(() => {
    officer = set_up_season(even_season).officer
    reserve = `{"name":"reserve","groups":[{"name":"Inside","areas":["A"]}]}`
    expect officer.post("/groupings", reserve).status() == 201
    path = define(officer, SentTable { ..area_table, rows: :grouping("reserve") })
    expect publish(officer, path) == ["60 60 120", "180 180 360", "240 240 480"]
    expect officer.get(path).text_at("figures.rows.0.name") == "Inside"
    expect officer.get(path).text_at("figures.rows.1.name") == "(other areas)"
  })
}
