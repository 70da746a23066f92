// The officer's areas, fields and groupings.
import json
import server/scenarios { anonymous, kill, start }
import ../main { with_server }
import ./association { set_up_association, species_field, zones }
import ./steps { is_bad_field, log_in, new_diver }

with scenarios

test "only the officer adds an area, and it survives a crash" {
  with_server(() => {
    officer = log_in("officer")
    expect anonymous().post("/areas", `{"name":"13A"}`).status() == 401
    expect new_diver(officer, "ann").post("/areas", `{"name":"13A"}`).status() == 403
    expect officer.post("/areas", `{"name":"(other)"}`).status() == 400
    expect officer.post("/areas", `{"name":"13A"}`).status() == 201

    kill()
    start([])
    expect officer.get("/areas").body == `{"areas":["13A"]}`
    expect officer.post("/areas", `{"name":"13A"}`).status() == 409
  })
}

test "the officer defines fields, and can add choices but not remove them" {
  with_server(() => {
    officer = log_in("officer")
    ann = new_diver(officer, "ann")
    expect ann.post("/fields", species_field).status() == 403
    expect officer.post("/fields", species_field).status() == 201
    expect officer.post("/fields", species_field).status() == 409
    expect ann.get("/fields").json_at("fields.0") == species_field

    for bad in [
      `{"name":"boat","type":"choice"}`,
      `{"name":"boat","type":"choice","choices":["a","a"]}`,
      `{"name":"boat","type":"number","choices":["a"]}`,
      `{"name":"Boat name","type":"text"}`,
    ] {
      expect officer.post("/fields", bad).status() == 400
    }

    wider = `{"choices":["blacklip","greenlip","roei"],"required":false}`
    expect officer.put("/fields/species", wider).status() == 200
    expect officer.put("/fields/species", `{"choices":["roei"],"required":false}`).status() == 409
    expect officer.put("/fields/boat", wider).status() == 404
    expect ann.get("/fields").int_at("fields.0.choices.size") == 3
  })
}

test "only a number field has a range, and its min isn't above its max" {
  with_server(() => {
    officer = set_up_association()
    for (bad, field) in [
      (`{"name":"boat","type":"choice","choices":["a"],"min":1}`, "min"),
      (`{"name":"notes","type":"text","max":1}`, "max"),
      (`{"name":"hours","type":"number","min":5,"max":4}`, "min"),
    ] {
      expect is_bad_field(officer.post("/fields", bad), field)
    }

    added = officer.post("/fields", `{"name":"hours","type":"number","min":-4,"max":-4}`)
    expect added.status() == 201 and added.body.ends_with(`"min":-4.000000,"max":-4.000000}`)
    expect officer.put("/fields/hours", `{"required":false,"min":5,"max":4}`).status() == 400
    with_max = `{"choices":["blacklip","greenlip"],"required":true,"max":1}`
    expect officer.put("/fields/species", with_max).status() == 400
    expect officer.get("/fields").json_at("fields") == "[{added.body},{species_field}]"
  })
}

test "a grouping puts known areas in one group each" {
  with_server(() => {
    officer = set_up_association()
    ann = new_diver(officer, "ann")
    for bad in [
      `[{"name":"East","areas":["13A","13B"]},{"name":"West","areas":["13A"]}]`,
      `[{"name":"East","areas":["13A","13B"]},{"name":"West","areas":["99Z"]}]`,
      `[{"name":"East","areas":["13A","13B"]},{"name":"East","areas":["14A"]}]`,
      `[{"name":"East","areas":["13A","13B"]},{"name":"West","areas":[]}]`,
    ] {
      grouping = json.object().put("name", "zones").raw("groups", bad)
      expect officer.post("/groupings", grouping.finish()).status() == 400
    }

    expect ann.post("/groupings", zones).status() == 403
    expect officer.post("/groupings", zones).status() == 201
    expect officer.post("/groupings", zones).status() == 409
    expect ann.get("/groupings").json_at("groupings.0") == zones

    expect ann.delete("/groupings/zones").status() == 403
    expect officer.delete("/groupings/zones").status() == 204
    expect officer.delete("/groupings/zones").status() == 404
  })
}
