// A slow, plain model of the way from logs to a table's entries, written from NOTES.md. It knows
// only the texts that clients send, and shares nothing with report.stet.
import json { Json }
import random { Rng }
import ./grid { Cell }
import ./tally { Entry }

// In the order that a table lists them.
pub const area_names: List<Text> = ["13A", "13B", "14A", "15A"]

// The fields have a choice in common, and one is named like an area.
pub const choice_fields: List<(Text, List<Text>)> = [
  ("species", ["greenlip", "blacklip", "other"]),
  ("port", ["other", "13A"]),
]

pub const number_fields: List<Text> = ["hours", "dives"]

// Catches and periods both use these, so many catches are on a period's edge, or just outside it.
const days: List<Text> = [
  "2025-12-30", "2025-12-31", "2026-01-01", "2026-01-31", "2026-02-01", "2027-01-01",
]

pub type Kg = Decimal(3)
pub type Number = Decimal(6)
pub type SentValue = number(Number) | text(Text)
pub SentValue is Json { tag = :untagged }

pub data SentCatch {
  date: Text,
  area: Text,
  kg: Kg,
  fields: Map<Text, SentValue>,
  late: Bool? = none,
}

pub SentCatch is Json

pub data SentGroup { name: Text, areas: List<Text> }
pub SentGroup is Json

pub type SentAxis = area | month | year | grouping(Text) | field(Text)

pub data SentTable {
  title: Text,
  from: Text,
  to: Text,
  rows: SentAxis,
  columns: SentAxis,
  min_divers: Int,
  max_share_percent: Int,
  effort: Text? = none,
  count_late: Bool? = none,
}

pub SentTable is Json

// A catch that's in a log now.
pub data Kept { diver: Int, sent: SentCatch, is_late: Bool = false }

fn one_of(edit rng: Rng, texts: [Text]) -> Text { texts[rng.below(texts.size)] }

// The species is never left out. A few numbers are on the edge of what counts as an effort.
pub fn draw_catch(edit rng: Rng) -> SentCatch {
  var fields = Map<Text, SentValue>()
  for (name, choices) in choice_fields {
    if name == "species" or rng.below(10) > 0 { fields[name] = :text(one_of(edit rng, choices)) }
  }

  edges: List<Number> = [-2, 0, 0.000001, 100_000, 100_000.000001]
  for name in number_fields {
    match rng.below(40) {
      0 => {}
      1 => fields[name] = :number(edges[rng.below(edges.size)])
      else => fields[name] = :number(Number.units(1 + rng.below(9_000_000)))
    }
  }

  (date, area) = (one_of(edit rng, days), one_of(edit rng, area_names))
  SentCatch { date, area, kg: Kg.units(1 + rng.below(50_000)), fields }
}

// These may leave some areas out.
pub fn draw_groups(edit rng: Rng) -> List<SentGroup> {
  var areas = copy area_names
  rng.shuffle(edit areas)
  cut = 1 + rng.below(2)
  end = cut + 1 + rng.below(2)
  [
    SentGroup { name: "West", areas: areas[..cut] },
    SentGroup { name: "13A", areas: areas[cut..end] },
  ]
}

fn may_cross(rows: SentAxis, columns: SentAxis, from: Str, to: Str) -> Bool {
  both = [rows, columns]
  not (both.has(:area) and both.has(:grouping("zones")))
    and not (both.has(:month) and both.has(:year) and from[..4] != to[..4])
}

// Returns a table for each pair of axes that may cross, each with one of these efforts. They share
// days, so they have the same limits.
pub fn draw_tables(edit rng: Rng, efforts: [Text?]) -> List<SentTable> {
  axes: List<SentAxis> = [
    :area,
    :month,
    :year,
    :grouping("zones"),
    :field("species"),
    :field("port"),
  ]
  (min_divers, max_share_percent) = (2 + rng.below(3), 50 + 10 * rng.below(6))
  var tables = List<SentTable>()
  for rows in axes {
    for columns in axes.filter(axis => axis != rows) {
      ends = [one_of(edit rng, days), one_of(edit rng, days)].sorted()
      if not may_cross(rows, columns, ends[0], ends[1]) { continue }
      tables.push(SentTable {
        title: "Drawn",
        from: ends[0],
        to: ends[1],
        rows,
        columns,
        min_divers,
        max_share_percent,
        effort: efforts[rng.below(efforts.size)],
        count_late: if rng.below(2) == 0 { none } else { rng.below(4) == 0 },
      })
    }
  }

  tables
}

// In millionths. It's 0 if the catch has no number there.
pub fn SentCatch.number_in(self, field: Text?) -> Int {
  if field is some(name) and @fields.get(name) is some(:number(number)) { number.units } else { 0 }
}

fn is_counted(kept: Kept, wanted: SentTable) -> Bool {
  wanted.from <= kept.sent.date <= wanted.to
    and not (kept.is_late and wanted.count_late == false)
    and (wanted.effort is none or 0 < kept.sent.number_in(wanted.effort) <= 100_000_000_000)
}

pub data Sorted { rows: List<Text>, columns: List<Text>, entries: List<Entry> }

pub fn sort_logs(logs: [Kept], groups: [SentGroup], wanted: SentTable) -> Sorted {
  counted = logs.filter(kept => is_counted(kept, wanted))
  rows = headings(counted, groups, wanted, wanted.rows)
  columns = headings(counted, groups, wanted, wanted.columns)
  entries = counted.map(kept => Entry {
    diver: kept.diver,
    row: position(rows, heading_of(kept.sent, groups, wanted.rows)),
    column: position(columns, heading_of(kept.sent, groups, wanted.columns)),
    grams: kept.sent.kg.units,
    effort: kept.sent.number_in(wanted.effort),
  })

  Sorted { rows, columns, entries }
}

// Where a catch is in a table that has these headings, or none if it's left out.
pub fn cell_of(
  kept: Kept,
  groups: [SentGroup],
  wanted: SentTable,
  rows: [Text],
  columns: [Text],
) -> Cell? {
  if not is_counted(kept, wanted) { return none }
  Cell {
    row: position(rows, heading_of(kept.sent, groups, wanted.rows)),
    column: position(columns, heading_of(kept.sent, groups, wanted.columns)),
  }
}

fn position(labels: [Text], label: Text) -> Int {
  1 + (labels.find(label) else panic("each catch has a line"))
}

fn heading_of(sent: SentCatch, groups: [SentGroup], axis: SentAxis) -> Text {
  match axis {
    :area => sent.area
    :month => sent.date[..7]
    :year => sent.date[..4]
    :grouping(_) =>
      groups.first_where(group => group.areas.has(sent.area))?.name else "(other areas)"
    :field(name) => if sent.fields.get(name) is some(:text(choice)) {
      choice
    } else {
      "(not given)"
    }
  }
}

fn headings(counted: [Kept], groups: [SentGroup], wanted: SentTable, axis: SentAxis) -> List<Text> {
  match axis {
    :area => area_names
    :month => List
      .filled_by(36, at => "{2025 + at / 12}-{(1 + at % 12).zero_pad(2)}")
      .filter(month => wanted.from[..7] <= month and month <= wanted.to[..7])
    :year => List
      .filled_by(3, at => "{2025 + at}")
      .filter(year => wanted.from[..4] <= year and year <= wanted.to[..4])
    :grouping(_) => {
      var labels = groups.map(group => group.name)
      if groups.sum(group => group.areas.size) < area_names.size { labels.push("(other areas)") }
      labels
    }
    :field(name) => {
      var labels = choice_fields.filter(field => field.0 == name)[0].1
      if counted.any(kept => not kept.sent.fields.has(name)) { labels.push("(not given)") }
      labels
    }
  }
}

// The effort and the rate of the catches in a cell or a total, in millionths.
pub fn effort_and_rate(entries: [Entry], row: Int, column: Int) -> (Int, Int) {
  own = entries.filter(it => (row == 0 or row == it.row) and (column == 0 or column == it.column))
  (grams, effort) = (own.sum(it => it.grams), own.sum(it => it.effort))
  (thousandths, left) = (grams * 1_000_000 / effort, grams * 1_000_000 % effort)
  (effort, 1_000 * (thousandths + Int(2 * left >= effort)))
}
