// These tests break each rule in `State.rules` on purpose. The mutations never do, so nothing else
// would notice if a rule were weakened or removed.
import ../share/months { month }

fn basalt(until: Str) -> Edition { Edition { name: "Basalt", promised_until: month(until) } }

fn openssl(edition_ids: List<Text>) -> Version {
  Version {
    package: "openssl",
    number: "3.0",
    upstream_until: month("2027-09"),
    note: "",
    edition_ids,
  }
}

fn sample_state() -> State {
  var sample = State {}
  sample.editions.insert("basalt", basalt("2029-06"))
  sample.versions.insert("openssl", openssl(["basalt"]))
  sample
}

// Returns whether the rules let this person make this edit to the sample.
fn is_allowed(user_id: Str, role: Role, make_edit: fn(edit State)) -> Bool {
  before = sample_state()
  var after = copy before, tx = saved_state.fake_tx(user_id, Moment.epoch(), role.rank())
  make_edit(edit after)
  saved_state.run_rules(before, after, edit tx)
  tx.broken_rule is none
}

test "only a release lead can set someone else's name" (role: Role) {
  expect is_allowed("ann", role, db => db.names.put("ann", "Ann"))
  expect is_allowed("bo", role, db => db.names.put("ann", "Ann")) == (role is :lead)
}

test "only a release lead can change an edition" (role: Role) {
  is_lead = role is :lead
  expect is_allowed("ann", role, db => db.editions.put("basalt", basalt("2031-06"))) == is_lead
  expect is_allowed("ann", role, db => {
    db.versions.put("openssl", openssl([]))
    db.editions.remove("basalt")
  }) == is_lead
}

test "only a maintainer or a release lead can change a package version" (role: Role) {
  expect is_allowed("ann", role, db => db.versions.put("openssl", openssl([])))
    == (role != :observer)
}

test "a version's editions exist" {
  expect not is_allowed("ann", :lead, db => db.versions.put("openssl", openssl(["chert"])))
  expect not is_allowed("ann", :lead, db => db.editions.remove("basalt"))
}
