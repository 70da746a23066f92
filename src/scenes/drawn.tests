// Drawn logs and tables, checked against the plain model in model.tests and the rivals in
// comparer.tests.
import json { Json }
import random
import server/scenarios { TestClient }
import ../comparer { Caught, Seen }
import ../main { with_server }
import ../model { Kept, Kg, SentCatch, SentTable }
import ../suppression
import ../tally { Entry, Limits }
import ./steps {
  admission_of, define, is_period_closed, log_in, new_diver, publish, restart_for,
  served_millionths, three_divers,
}

with scenarios

// Defines the model's areas and fields, and a drawn grouping. Returns the officer, and the groups.
fn set_up_model(edit rng: random.Rng) -> (TestClient, List<model.SentGroup>) {
  officer = log_in("officer")
  for area in model.area_names.reversed() {
    expect officer.post("/areas", json.object().put("name", area).finish()).status() == 201
  }

  for (name, choices) in model.choice_fields {
    field = json.object().put("name", name).put("type", "choice").put("choices", choices)
    expect officer.post("/fields", field.finish()).status() == 201
  }

  for name in model.number_fields {
    field = json.object().put("name", name).put("type", "number")
    expect officer.post("/fields", field.finish()).status() == 201
  }

  groups = model.draw_groups(edit rng)
  grouping = json.object().put("name", "zones").put("groups", groups)
  expect officer.post("/groupings", grouping.finish()).status() == 201
  (officer, groups)
}

// Logs random catches, corrects some and deletes others, and returns what's left.
fn fill_logs(edit rng: random.Rng, divers: [TestClient], count: Int) -> List<Kept> {
  var logs = List<Kept>()
  for _ in 0..count {
    diver = rng.below(divers.size)
    var sent = model.draw_catch(edit rng)
    path = "/catches/{divers[diver].post("/catches", json.encode(sent)).text_at("id")}"
    if rng.below(10) == 0 {
      sent = model.draw_catch(edit rng)
      expect divers[diver].put(path, json.encode(sent)).status() == 200
    }

    if rng.below(10) == 0 {
      expect divers[diver].delete(path).status() == 204
    } else {
      logs.push(Kept { diver, sent })
    }
  }

  logs
}

// Sends a few catches as late, whether or not their days are closed. No table so far counts them.
// The first of the divers is the officer.
fn add_late_catches(
  edit rng: random.Rng,
  divers: [TestClient],
  published: [SentTable],
  edit logs: List<Kept>,
  edit tables: List<Seen>,
) {
  for _ in 0..rng.below(8) {
    (diver, sent) = (rng.below(divers.size), model.draw_catch(edit rng))
    reply = divers[diver].post("/catches", json.encode(SentCatch { ..sent, late: true }))
    is_late = published.any(wanted => wanted.from <= sent.date <= wanted.to)
    if is_late and diver == 0 {
      expect is_period_closed(reply)
      continue
    }

    expect reply.status() == 201 and reply.body.contains(`"late":true`) == is_late
    logs.push(Kept { diver, sent, is_late })
    for edit seen in tables { seen.cells.push(none) }
  }
}

// Gives later tables other headings, in another order, than earlier ones have.
fn change_headings(edit rng: random.Rng, officer: TestClient, new_name: Str) {
  expect officer.post("/areas", json.object().put("name", new_name).finish()).status() == 201
  for (name, choices) in model.choice_fields {
    var shuffled = copy choices
    rng.shuffle(edit shuffled)
    field = json.object().put("choices", shuffled).put("required", false)
    expect officer.put("/fields/{name}", field.finish()).status() == 200
  }
}

fn caught_from(kept: Kept) -> Caught {
  var caught = Caught { diver: kept.diver, grams: kept.sent.kg.units }
  for field in model.number_fields { caught.efforts[field] = kept.sent.number_in(field) }
  caught
}

data ServedRow { name: Text, kg: List<Kg?>, total_kg: Kg? }

data Served is Json {
  columns: List<Text>,
  rows: List<ServedRow>,
  column_totals_kg: List<Kg?>,
  total_kg: Kg?,
}

// In grams, with the totals first.
fn Served.weights(self) -> List<List<Int?>> {
  lines = [[@total_kg] + @column_totals_kg] + @rows.map(row => [row.total_kg] + row.kg)
  lines.map(line => line.map(kg => kg?.units))
}

// Each weight that's shown has the model's effort and rate beside it, and no other has either.
fn check_rates(reply: scenarios.Reply, weights: [List<Int?>], entries: [Entry]) {
  (efforts, rates) = (served_millionths(reply, "effort"), served_millionths(reply, "rate"))
  for row, line in weights {
    expect efforts[row].size == line.size and rates[row].size == line.size
    for column, weight in line {
      wanted = weight.map(_ => model.effort_and_rate(entries, row, column))
      expect efforts[row][column] == wanted.map(it => it.0)
        and rates[row][column] == wanted.map(it => it.1)
    }
  }
}

// Hiding has its own proofs and tests, so this checks all that comes before it and after it.
fn check_against_model(seed: u32, efforts: [Text?], has_late: Bool = false) {
  with_server(() => {
    var rng = random.new(seed)
    (officer, groups) = set_up_model(edit rng)

    // The officer's catches count, and so do those of a diver who has been revoked.
    divers = [officer, new_diver(officer, "di")] + three_divers(officer)
    count = 60 + rng.below(140)
    var logs = fill_logs(edit rng, divers, count), tables = List<Seen>()
    expect officer.delete(admission_of("cy")).status() == 204

    drawn = model.draw_tables(edit rng, efforts)
    for number, wanted in drawn {
      path = define(officer, wanted)
      if has_late {
        add_late_catches(edit rng, divers[..4], drawn[..number], edit logs, edit tables)
      }

      catches = logs.map(kept => caught_from(kept))
      expect officer.post("{path}/publish", "").status() == 200
      reply = divers[1].get(path)
      served = json.decode<Served>(reply.json_at("figures"))
      model.Sorted { rows, columns, entries } = model.sort_logs(logs, groups, wanted)
      limits = Limits { min_divers: wanted.min_divers, max_share_percent: wanted.max_share_percent }
      expect served.rows.map(row => row.name) == rows and served.columns == columns
      weights = suppression.safe_weights(entries, rows.size, columns.size, limits)
      cells = logs.map(kept => model.cell_of(kept, groups, wanted, rows, columns))
      alone = Seen { limits, weights, cells, effort: wanted.effort }

      // This passes every earlier table, even those that the server leaves out as unrelated.
      withheld = comparer.cells_of(alone).filter(cell => weights[cell.row][cell.column] is none)
        + comparer.ask_overlap(catches, tables + [alone])
      expect served.weights()
        == suppression.safe_weights(entries, rows.size, columns.size, limits, withheld)
      if wanted.effort is not none { check_rates(reply, served.weights(), entries) }
      tables.push(Seen { ..alone, weights: served.weights() })
    }
  })
}

test "tables on every pair of axes agree with a plain model of the logs" (seed: u32) {
  set_time_limit(5m)
  check_against_model(seed, [none])
}

test "rate tables among ordinary ones agree with a plain model of the logs" (seed: u32) {
  set_time_limit(5m)
  check_against_model(seed, [none, "hours", "hours", "dives"])
}

test "tables with late catches between them agree with a plain model of the logs" (seed: u32) {
  set_time_limit(5m)
  check_against_model(seed, [none, none, "hours", "dives"], has_late: true)
}

fn check_against_rivals(seed: u32, efforts: [Text?], has_late: Bool = false) {
  with_server(() => {
    var rng = random.new(seed), tables = List<Seen>()
    (officer, groups) = set_up_model(edit rng)
    divers = [officer, new_diver(officer, "di")] + three_divers(officer)
    count = 30 + rng.below(70)
    var logs = fill_logs(edit rng, divers, count)
    var drawn = model.draw_tables(edit rng, efforts)
    rng.shuffle(edit drawn)
    for number, wanted in drawn[..6] {
      path = define(officer, wanted)
      if has_late {
        add_late_catches(edit rng, divers, drawn[..number], edit logs, edit tables)
      }

      served = json.decode<Served>(officer.post("{path}/publish", "").json_at("figures"))
      rows = served.rows.map(row => row.name)
      tables.push(Seen {
        limits: Limits {
          min_divers: wanted.min_divers,
          max_share_percent: wanted.max_share_percent,
        },
        weights: served.weights(),
        cells: logs.map(kept => model.cell_of(kept, groups, wanted, rows, served.columns)),
        effort: wanted.effort,
      })

      expect comparer.new_leak(logs.map(kept => caught_from(kept)), tables) == none
      if rng.below(3) == 0 { expect officer.delete(path).status() == 204 }
      if rng.below(3) == 0 { change_headings(edit rng, officer, "0{number}") }
      if rng.below(6) == 0 { restart_for("officer") }
    }
  })
}

test "no drawn table gives anything away together with those before it" (seed: u32) {
  set_time_limit(5m)
  check_against_rivals(seed, [none])
}

test "no drawn rate table gives away a weight or an effort, among others of any kind" (seed: u32) {
  set_time_limit(5m)
  check_against_rivals(seed, [none, "hours", "hours", "dives"])
}

test "no drawn table gives anything away, with late catches between them" (seed: u32) {
  set_time_limit(5m)
  check_against_rivals(seed, [none, none, "hours", "hours", "dives"], has_late: true)
}
