// These tests break each rule in `State.rules` on purpose. The mutations never do, so nothing else
// would notice if a rule were weakened or removed.
import ../share/months { month }

fn basalt(until: Str) -> Edition { Edition { name: "Basalt", promised_until: month(until) } }

fn sample_state() -> State {
  var sample = State {}
  sample.editions.insert("basalt", basalt("2029-06"))
  sample
}

// Returns whether the rules let this person make this edit to the sample.
fn is_allowed(user_id: Str, role: Role, make_edit: fn(edit State)) -> Bool {
  before = sample_state()
  var after = copy before, tx = saved_state.fake_tx(user_id, Moment.epoch(), role.rank())
  make_edit(edit after)
  saved_state.run_rules(before, after, edit tx)
  tx.broken_rule is none
}

test "only a release lead can set someone else's name" (role: Role) {
  expect is_allowed("ann", role, db => db.names.put("ann", "Ann"))
  expect is_allowed("bo", role, db => db.names.put("ann", "Ann")) == (role is :lead)
}

test "only a release lead can change an edition" (role: Role) {
  is_lead = role is :lead
  expect is_allowed("ann", role, db => db.editions.put("basalt", basalt("2031-06"))) == is_lead
  expect is_allowed("ann", role, db => db.editions.remove("basalt")) == is_lead
}
