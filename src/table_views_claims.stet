// What it means for a reply to have a table's saved figures, and the right rates.
part of table_views

spec fn is_line_in_kg(line: [Int?], total_kg: Kg?, parts: [Kg?]) -> Bool {
  line.size == parts.size + 1
    and total_kg?.units == line[total]
    and every at, kg in parts { kg?.units == line[at + 1] }
}

// A rate table's line has the saved efforts, and the rate for each beside its weight. An ordinary
// table's has neither.
spec fn has_rates(
  figures: Figures,
  row: Int,
  total_effort: Number??,
  efforts: List<Number?>??,
  total_rate: Rate??,
  rates: List<Rate?>??,
) -> Bool {
  saved = figures.efforts
    else return total_effort is none and efforts is none and total_rate is none and rates is none
  weights = figures.weights[row]
  total_effort is some(effort)
    and total_rate is some(rate)
    and is_cell_with_rate(weights[total], saved[row][total], effort, rate)
    and efforts is some(some(each_effort))
    and rates is some(some(each_rate))
    and each_effort.size + 1 == saved[row].size
    and each_rate.size + 1 == weights.size
    and every at, part in each_rate {
      is_cell_with_rate(weights[at + 1], saved[row][at + 1], each_effort[at], part)
    }
}

spec fn is_cell_with_rate(weight: Int?, saved: Int?, effort: Number?, rate: Rate?) -> Bool {
  effort?.units == saved
    and if weight is some(grams) and saved is some(millionths) {
      rate is some(shown)
        and if grams >= 0 and millionths > 0 { is_rounded_rate(shown.units, grams, millionths) }
    } else {
      rate is none
    }
}

// The exact rate is from half a thousandth below this, to just under half a thousandth above it.
spec fn is_rounded_rate(thousandths: Int, grams: Int, millionths: Int) -> Bool {
  (2 * thousandths - 1) * millionths <= 2 * grams * 1_000_000 < (2 * thousandths + 1) * millionths
}
