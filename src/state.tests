// These tests break each rule in state_rules.stet on purpose. The routes never do, so nothing else
// would notice if a rule were weakened or removed.
import random
import server/members
import ./layout { Group }
import ./samples { catch_of, days, figures_of, log, period_of, put_table, table_of }
import ./tally { Limits }

const february = table_of("2027-02-01", "2027-02-28", :grouping("0"))
const march = table_of("2027-03-01", "2027-03-31")

fn sample_state() -> State {
  var state = State {}
  state.areas.put("13A", Area {})
  state.fields.put("species", choice_of(["blacklip"]))
  state.groupings.put("0", zones())
  put_table(edit state, "january", table_of("2027-01-01", "2027-01-31"), :published)
  put_table(edit state, "february", february)
  log(edit state, "ann", catch_of("2027-01-31"), "closed")
  log(edit state, "ann", catch_of("2027-02-10"), "first")
  state
}

fn choice_of(choices: List<Label>) -> Field { Field { kind: :choice, choices, required: false } }

// Returns the name or the message of the rule that this edit of the sample breaks, or else "".
fn broken_rule(user: Str, make_edit: fn(edit State)) -> Text {
  role = match user {
    "officer" => access.officer_role
    "applicant" => access.applicant_role
    else => access.diver_role
  }

  before = sample_state()
  var after = copy before, tx = saved_state.fake_tx(user, Moment.epoch(), role)
  make_edit(edit after)
  saved_state.run_rules(before, after, edit tx)
  if tx.broken_rule is some(rule) { "{rule}" } else { "" }
}

test "only the officer adds areas, and nobody removes them" {
  expect broken_rule("officer", state => state.areas.put("13B", Area {})) == ""
  expect broken_rule("ann", state => state.areas.put("13B", Area {})).contains("only the officer")
  expect broken_rule("officer", state => state.areas.remove("13A")).contains("never removed")
}

// Whether the rules let a caller with this role take away a member's.
fn may_revoke(role: Int, is_own: Bool) -> Bool {
  var joining = saved_state.fake_tx("", Moment.epoch())
  id = members.add_account(edit joining, "ann", members.no_password(), database).id
  var tx = saved_state.fake_tx(if is_own { id } else { "bo" }, Moment.epoch(), role)
  tx.members = joining.members
  members.set_role(edit tx, id, access.applicant_role, members.allowed_by_app(), database)
  saved_state.run_rules(State {}, State {}, edit tx)
  tx.broken_rule is none
}

test "only an officer takes a role away, and never their own" {
  expect may_revoke(access.officer_role, is_own: false)
  expect not may_revoke(access.officer_role, is_own: true)
  expect not may_revoke(access.diver_role, is_own: false)
}

test "there are at most 500 areas" {
  expect broken_rule("officer", state => for i in 1..500 { state.areas.put("{i}", Area {}) }) == ""
  expect broken_rule("officer", state => for i in 0..500 { state.areas.put("{i}", Area {}) })
    .contains("too many")
}

test "only the officer changes a field, and it never loses a choice" {
  wider = choice_of(["greenlip", "blacklip"])
  expect broken_rule("officer", state => state.fields.put("species", wider)) == ""
  expect broken_rule("ann", state => state.fields.put("species", wider))
    .contains("only the officer")
  expect broken_rule("officer", state => state.fields.remove("species")).contains("keeps its type")
  expect broken_rule("officer", state => state.fields.put("species", choice_of(["greenlip"])))
    .contains("keeps its type")
}

test "there are at most 50 fields" {
  field = choice_of(["yes"])
  expect broken_rule("officer", state => for i in 1..50 { state.fields.put("{i}", field) }) == ""
  expect broken_rule("officer", state => for i in 0..50 { state.fields.put("{i}", field) })
    .contains("too many")
}

test "a diver changes only their own log" {
  other = each("bo", "officer")
  expect broken_rule("ann", state => state.catches.remove(("ann", "first"))) == ""
  expect broken_rule(other, state => state.catches.remove(("ann", "first"))).contains("own log")
  expect broken_rule(other, state => log(edit state, "ann", catch_of("2027-02-11")))
    .contains("own log")
  expect broken_rule(
    other,
    state => state.catches.put((other, "new"), Private("ann", catch_of("2027-02-11"))),
  ).contains("own log")
}

test "an applicant can't log a catch" {
  expect broken_rule("applicant", state => log(edit state, "applicant", catch_of("2027-02-11")))
    .contains("admitted")
}

test "a log has at most 50,000 catches" {
  expect broken_rule(
    "bo",
    state => for i in 0..50_000 { log(edit state, "bo", catch_of("2027-02-11")) },
  ) == ""
  expect broken_rule(
    "bo",
    state => for i in 0..50_001 { log(edit state, "bo", catch_of("2027-02-11")) },
  ).contains("full")
}

fn zones() -> Grouping {
  Grouping { groups: [Group { name: "East", areas: ["13A"] }] }
}

test "only the officer adds groupings, and there are at most 100" {
  expect broken_rule("ann", state => state.groupings.put("zones", zones()))
    .contains("only the officer")
  expect broken_rule("officer", state => for i in 0..100 { state.groupings.put("{i}", zones()) })
    == ""
  expect broken_rule("officer", state => for i in 0..101 { state.groupings.put("{i}", zones()) })
    .contains("too many")
}

test "only the officer changes tables, and there are at most 1,000" {
  expect broken_rule("ann", state => state.tables.remove("february")).contains("only the officer")
  expect broken_rule("officer", state => for i in 2..1_000 { put_table(edit state, "{i}", march) })
    == ""
  expect broken_rule("officer", state => for i in 1..1_000 { put_table(edit state, "{i}", march) })
    .contains("too many")
}

test "a grouping stays while a table uses it" {
  expect broken_rule("officer", state => state.groupings.remove("0")).contains("a table uses it")
}

fn set_stage(edit state: State, id: Str, stage: Stage) {
  expect state.tables.update(id, stored => {
    stored.stage = stage
    stored.closings += Int(stage == :closing)
  })
}

test "a table can't skip closing, go back once it's published, or change its definition" {
  expect broken_rule("officer", state => set_stage(edit state, "february", :closing)) == ""
  expect broken_rule("officer", state => set_stage(edit state, "january", :planned))
    .contains("goes from")
  expect broken_rule("officer", state => {
    set_stage(edit state, "february", :published)
    state.figures.put("february", figures_of(1))
  }).contains("goes from")

  expect broken_rule("officer", state => {
    state.tables.put("february", SummaryTable {
      definition: Definition { ..february, period: period_of("2027-02-01", "2027-02-02") },
      stage: :closing,
    })
  }).contains("goes from")
}

test "a closing table can be planned again, by the officer or the server, and counts its closings" {
  var before = sample_state()
  set_stage(edit before, "february", :closing)
  (user, role) = each(("officer", access.officer_role), ("", 0), ("ann", access.diver_role))
  (stage, closings) = (each(Stage.planned, Stage.published), each(0, 1, 2))
  var after = copy before, tx = saved_state.fake_tx(user, Moment.epoch(), role)
  after.tables.put("february", SummaryTable { definition: february, stage, closings })
  if stage == :published { after.figures.put("february", figures_of(1)) }
  saved_state.run_rules(before, after, edit tx)
  expect (tx.broken_rule is none)
    == (closings == 1 and (user == "officer" or user == "" and stage == :planned))
}

test "figures come only with a published table, and neither ever goes" {
  id = each("january", "february")
  expect broken_rule("officer", state => state.figures.put(id, figures_of(2)))
    .contains("figures never")
  expect broken_rule("officer", state => state.figures.remove("january")).contains("figures never")
  expect broken_rule("officer", state => state.tables.remove("january")).contains("goes from")
  expect broken_rule("officer", state => {
    state.tables.remove("january")
    state.figures.remove("january")
  }).contains("figures never")
}

test "a deleted table keeps its place in the quota, and was published first" {
  expect broken_rule("officer", state => set_stage(edit state, "january", :deleted)) == ""
  expect broken_rule("officer", state => set_stage(edit state, "february", :deleted))
    .contains("goes from")
  expect broken_rule("officer", state => {
    set_stage(edit state, "january", :deleted)
    for i in 1..1_000 { put_table(edit state, "{i}", march) }
  }).contains("too many")
}

test "no catch enters or leaves a closed period" {
  expect broken_rule("ann", state => log(edit state, "ann", catch_of("2027-02-01"))) == ""
  expect broken_rule("ann", state => log(edit state, "ann", catch_of("2027-01-01")))
    .contains("closed")
  expect broken_rule("ann", state => log(edit state, "ann", catch_of("2027-01-31"), "first"))
    .contains("closed")
  expect broken_rule("ann", state => log(edit state, "ann", catch_of("2027-02-01"), "closed"))
    .contains("closed")
  expect broken_rule("ann", state => state.catches.remove(("ann", "closed"))).contains("closed")
}

test "a late catch is new, has the count of published tables, and is on no closing table's day" {
  expect broken_rule("ann", state => log(edit state, "ann", catch_of("2027-01-01", late_after: 1)))
    == ""
  expect broken_rule(
    "ann",
    state => log(edit state, "ann", catch_of("2027-01-01", late_after: each(0, 2))),
  ).contains("closed")
  id = each("first", "closed")
  expect broken_rule(
    "ann",
    state => log(edit state, "ann", catch_of("2027-01-01", late_after: 1), id),
  ).contains("closed")

  var before = sample_state()
  put_table(edit before, "both", table_of("2027-01-31", "2027-02-01"), :closing)
  var after = copy before, tx = saved_state.fake_tx("ann", Moment.epoch(), access.diver_role)
  date = each("2027-01-30", "2027-01-31", "2027-02-01")
  log(edit after, "ann", catch_of(date, late_after: 1))
  saved_state.run_rules(before, after, edit tx)
  expect (tx.broken_rule is none) == (date == "2027-01-30")
}

test "an officer adds no late catch" {
  date = each("2027-01-31", "2027-02-01")
  broken =
    broken_rule("officer", state => log(edit state, "officer", catch_of(date, late_after: 1)))
  expect broken == if date == "2027-01-31" { "an officer adds nothing to a closed day" } else { "" }
}

// Days are numbered from 1 January 2026.
data DrawnTable { first: Int, last: Int, limits: Limits, stage: Stage }

fn draw_table(edit rng: random.Rng, stage: Stage) -> DrawnTable {
  first = rng.below(8)
  limits = Limits { min_divers: 3 + rng.below(4) / 3, max_share_percent: 60 + rng.below(4) / 3 }
  DrawnTable { first, last: first + rng.below(5), limits, stage }
}

fn DrawnTable.stored(self) -> SummaryTable {
  definition = Definition { ..march, period: days(@first, @last), limits: @limits }
  SummaryTable { definition, stage: @stage }
}

// The earlier tables may disagree, as those from an earlier version do.
test "a table can close just if no closed day would gain a pair of limits" (seed: u32) {
  var rng = random.new(seed), before = State {}, pairs = List.filled(12, Set<Limits>())
  for id in 0..rng.below(6) {
    stage = Stage.all[rng.below(4)]
    earlier = draw_table(edit rng, stage)
    before.tables.put("{id}", earlier.stored())
    if stage == :planned { continue }
    for number in earlier.first..=earlier.last { pairs[number].add(earlier.limits) }
  }

  new = draw_table(edit rng, :planned)
  before.tables.put("new", new.stored())
  var after = copy before, tx = saved_state.fake_tx("officer", Moment.epoch(), access.officer_role)
  set_stage(edit after, "new", :closing)
  saved_state.run_rules(before, after, edit tx)
  expect (tx.broken_rule is none)
    == pairs[new.first..=new.last].all(known => known.is_empty() or known.has(new.limits))
}
