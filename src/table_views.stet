// Tables as clients send and see them.
part table_views_claims

import error
import format
import json { Json }
import time { Date }
import ./grid { total }
import ./layout { Axis, Definition, Period, Title }
import ./logbook { Kg, Number }
import ./names { Name }
import ./state { Figures, Stage, State, SummaryTable }
import ./tally { Limits, MinDivers, Percent }

// The limits have no defaults, so that a forgotten one can't loosen a table.
pub data TableForm {
  title: Title,
  from: Date,
  to: Date,
  rows: Axis,
  columns: Axis,
  min_divers: MinDivers,
  max_share_percent: Percent,
  effort: Name? = none,
  count_late: Bool = true,
}

pub TableForm is Json { omits_defaults = true }

// A list leaves out the figures.
pub data TableView is Json {
  id: Text,
  form: format.Flat<TableForm>,
  status: Stage,
  figures: FiguresView? = none,
}

pub data TableList is Json { tables: List<TableView> }

// In kilograms for each unit of effort.
pub type Rate = Decimal(3)

// A hidden figure is null, and nothing says why it's hidden. An ordinary table leaves out the
// efforts and the rates, by having none for the outer optional.
pub data RowView {
  name: Text,
  kg: List<Kg?>,
  effort: List<Number?>?? = none,
  rate: List<Rate?>?? = none,
  total_kg: Kg?,
  total_effort: Number?? = none,
  total_rate: Rate?? = none,
}

RowView is Json { writes_null = true }

pub data FiguresView {
  columns: List<Text>,
  rows: List<RowView>,
  column_totals_kg: List<Kg?>,
  column_totals_effort: List<Number?>?? = none,
  column_totals_rate: List<Rate?>?? = none,
  total_kg: Kg?,
  total_effort: Number?? = none,
  total_rate: Rate?? = none,
}

FiguresView is Json { writes_null = true }

fn figures_view(figures: Figures) -> FiguresView {
  claim result.columns == figures.columns and result.rows.size == figures.rows.size
  claim is_line_in_kg(figures.weights[total], result.total_kg, result.column_totals_kg)
  claim every at, row in result.rows {
    row.name == figures.rows[at] and is_line_in_kg(figures.weights[at + 1], row.total_kg, row.kg)
  }

  claim has_rates(
    figures, total, result.total_effort, result.column_totals_effort, result.total_rate,
    result.column_totals_rate,
  )
  claim every at, row in result.rows {
    has_rates(figures, at + 1, row.total_effort, row.effort, row.total_rate, row.rate)
  }

  totals = row_view(figures, total, "")
  FiguresView {
    columns: figures.columns,
    rows: List.filled_by(figures.rows.size, at => row_view(figures, at + 1, figures.rows[at])),
    column_totals_kg: totals.kg,
    column_totals_effort: totals.effort,
    column_totals_rate: totals.rate,
    total_kg: totals.total_kg,
    total_effort: totals.total_effort,
    total_rate: totals.total_rate,
  }
}

fn row_view(figures: Figures, row: Size, name: Str) -> RowView {
  claim result.name == name and is_line_in_kg(figures.weights[row], result.total_kg, result.kg)
  claim has_rates(figures, row, result.total_effort, result.effort, result.total_rate, result.rate)

  weights = figures.weights[row]
  kg = weights.map(weight => weight.map(grams => Kg.units(grams)))
  plain = RowView { name, kg: kg[1..], total_kg: kg[total] }
  all_efforts = figures.efforts else return plain
  efforts = all_efforts[row].map(effort => effort.map(millionths => Number.units(millionths)))
  rates: List<Rate?> = List.filled_by(kg.size, at => {
    (weight, effort) = (kg[at], efforts[at])
    rate_of(try weight, try effort)
  })

  RowView {
    ..plain,
    effort: some(some(efforts[1..])),
    rate: some(some(rates[1..])),
    total_effort: some(efforts[total]),
    total_rate: some(rates[total]),
  }
}

fn rate_of(kg: Kg, effort: Number) -> Rate {
  claim if kg >= 0 and effort > 0 { is_rounded_rate(result.units, kg.units, effort.units) }

  thousandths = kg.units.mul_div(1_000_000, effort.units, :half_up)
    else panic("each catch has an effort, and at most 100,000 kg for each millionth of it")
  Rate.units(thousandths)
}

// A deleted table gets 404, as if it had never existed.
pub fn find_table(state: State, id: Str) -> SummaryTable {
  stored = error.found(state.tables.get(id))
  if stored.stage == :deleted { fail error.not_found() }
  stored
}

pub fn full_view(state: State, id: Str) -> TableView {
  listed = view(id, find_table(state, id))
  TableView { ..listed, figures: state.figures.get(id).map(figures => figures_view(figures)) }
}

pub fn list_view(state: State) -> TableList {
  in_view = state.tables.all().to_list().filter(((_, stored)) => stored.stage != :deleted)
  TableList { tables: in_view.map(((id, stored)) => view(id, stored)) }
}

pub fn view(id: Str, stored: SummaryTable) -> TableView {
  Definition { title, period: Period { from, to }, rows, columns, limits, effort, count_late } =
    stored.definition
  Limits { min_divers, max_share_percent } = limits
  form = TableForm {
    title,
    from,
    to,
    rows,
    columns,
    min_divers,
    max_share_percent,
    effort,
    count_late,
  }

  TableView { id, form: format.Flat(form), status: stored.stage }
}
