// These tests break each rule in `State.rules` on purpose. The routes never do, so nothing else
// would notice if a rule were weakened or removed.

fn sample_state() -> State {
  var state = State {}
  state.areas.put("13A", Area {})
  state
}

// Returns the name or the message of the rule that this edit of the sample breaks, or else "".
fn broken_rule(user: Str, make_edit: fn(edit State)) -> Text {
  role = if user == "officer" { access.officer_role } else { access.diver_role }
  before = sample_state()
  var after = copy before, tx = saved_state.fake_tx(user, Moment.epoch(), role)
  make_edit(edit after)
  saved_state.run_rules(before, after, edit tx)
  if tx.broken_rule is some(rule) { "{rule}" } else { "" }
}

test "only the officer adds areas, and nobody removes them" {
  expect broken_rule("officer", state => state.areas.put("13B", Area {})) == ""
  expect broken_rule("ann", state => state.areas.put("13B", Area {})).contains("only the officer")
  expect broken_rule("officer", state => state.areas.remove("13A")).contains("never removed")
}

test "there are at most 500 areas" {
  expect broken_rule("officer", state => for i in 1..500 { state.areas.put("{i}", Area {}) }) == ""
  expect broken_rule("officer", state => for i in 0..500 { state.areas.put("{i}", Area {}) })
    .contains("too many")
}
