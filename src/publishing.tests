import random
import ./layout { Period }
import ./logbook { Kg }
import ./samples { catch_of, log, put_table, table_of }
import ./state { Area }

// Each step is one that any of several requests could take next.
test "figures add up to the logs, however requests close, draft, give up and save" (seed: u32) {
  var rng = random.new(seed), state = State {}, drafts = List<Draft>()
  definition = table_of("2026-01-01", "2026-01-31")
  Period { from, to } = definition.period
  one_kilogram = catch_of("2026-01-01")
  state.areas.put(one_kilogram.area, Area {})
  put_table(edit state, "only", definition)
  for diver in ["ann", "bo", "cy"] { log(edit state, diver, one_kilogram) }
  for _ in 0..30 {
    match rng.below(5) {
      0 => close(edit state, "only", to.start_of_day() + 48h)
      1 => drafts.push(draft_of(state, "only"))
      2 => expect (reopen(edit state, "only") is not none) == state.figures.has("only")
      3 => if not state.is_closed(from) { log(edit state, "{state.catches.size()}", one_kilogram) }
      else => if rng.choice(drafts) is some(draft)
          and save(edit state, "only", draft) is some(shown) {
        expect shown.figures?.total_kg == Kg.units(1_000 * state.catches.size())
      }
    }

    expect state.is_closed(from) or not state.figures.has("only")
  }
}
