// These tests break each rule in `State.rules` on purpose. The mutations never do, so nothing else
// would notice if a rule were weakened or removed.
import time
import server/password_reset
import ../share/months { month }
import ../share/spans { span }

fn basalt(until: Str) -> Edition { Edition { name: "Basalt", promised_until: month(until) } }
fn chert(until: Str) -> Edition { Edition { name: "Chert", promised_until: month(until) } }

fn proposal(until: Str) -> Proposal { Proposal { until: month(until) } }

fn openssl(edition_ids: List<Text>) -> Version {
  Version {
    package: "openssl",
    number: "3.0",
    upstream_until: month("2027-09"),
    note: "",
    edition_ids,
  }
}

// A change that's made when Ann and Bo are working maintainers.
fn sample_tx(role: Role, now: Moment) -> saved_state.Tx {
  var joining = saved_state.fake_tx("", Moment.epoch())
  for name in ["ann", "bo"] {
    added = members.add_account(edit joining, name, members.no_password(), database)
    set_role(edit joining, added.id, :maintainer)
  }

  var tx = saved_state.fake_tx("", now, role.rank())
  tx.members = joining.members
  tx
}

fn set_role(edit tx: saved_state.Tx, id: Str, role: Role) {
  members.set_role(edit tx, id, role.rank(), members.allowed_by_app(), database)
}

fn id_of(name: Str) -> Text {
  sample_tx(:lead, Moment.epoch()).members.by_name(name)?.id else panic("they have no account")
}

fn pledge_by(name: Str, first: Str, last: Str) -> Pledge {
  Pledge { version_id: "openssl", maintainer_id: id_of(name), span: span(first, last), note: "" }
}

fn offer_by(name: Str, first: Str, last: Str) -> Offer {
  Offer {
    edition_id: "chert",
    version_id: "xz",
    maintainer_id: id_of(name),
    span: span(first, last),
    note: "On weekdays",
  }
}

fn sample_state() -> State {
  var sample = State {}
  sample.editions.insert("basalt", basalt("2029-06"))
  sample.editions.insert("chert", chert("2029-06"))
  sample.proposals.insert("chert", proposal("2030-06"))
  sample.versions.insert("openssl", openssl(["basalt"]))
  sample.versions.insert("zlib", Version { ..openssl([]), package: "zlib" })
  sample.pledges.insert("anns", pledge_by("ann", "2028-01", "2028-06"))
  sample.versions.insert("xz", Version { ..openssl(["chert"]), package: "xz" })
  sample.offers.insert("anns", offer_by("ann", "2029-09", "2029-12"))
  sample.history.insert("first", Event { at: Moment.epoch(), author_id: "ann", deed: "began" })
  sample
}

// A change that's about to be made to the sample. A test may first adjust the rows or the accounts.
data Trial { before: State, tx: saved_state.Tx }

fn Trial.new(role: Role, today: Str = "2027-03-01", time_of_day: Str = "00:00:00") -> Trial {
  now = time.parse("{today}T{time_of_day}Z") else never
  Trial { before: sample_state(), tx: sample_tx(role, now) }
}

// Returns the first rule that the edit breaks, which tells rules apart where it breaks several.
fn Trial.broken_by(edit self, make_edit: fn(edit State)) -> Text? {
  var after = copy @before
  make_edit(edit after)
  saved_state.run_rules(@before, after, edit @tx)
  @tx.broken_rule.map(rule => Text(rule.text()))
}

fn Trial.allows(edit self, make_edit: fn(edit State)) -> Bool { @broken_by(make_edit) is none }

// Returns the first rule that this person breaks by making this edit to the sample.
fn broken_rule(
  name: Str,
  role: Role,
  today: Str = "2027-03-01",
  make_edit: fn(edit State),
) -> Text? {
  var trial = Trial(role, today)
  saved_state.act_as(edit trial.tx, id_of(name))
  trial.broken_by(make_edit)
}

fn is_allowed(name: Str, role: Role, today: Str = "2027-03-01", make_edit: fn(edit State)) -> Bool {
  broken_rule(name, role, today, make_edit) is none
}

// ## Names

test "only a release lead can set someone else's name" (role: Role) {
  expect is_allowed("ann", role, db => db.names.put(id_of("ann"), "Ann"))
  expect is_allowed("bo", role, db => db.names.put(id_of("ann"), "Ann")) == (role is :lead)
}

test "a version is listed once, and no two editions have the same name" {
  sample = sample_state()
  expect sample.versions.has_conflict("new", Version { ..openssl([]), package: " OpenSSL" })
  expect not sample.versions.has_conflict("new", Version { ..openssl([]), number: "3.1" })
  expect sample.editions.has_conflict("new", Edition { ..basalt("2031-06"), name: "BASALT " })
}

type Word = apache | httpd | jdk | lts
type Space = plain | doubled | tab | no_break | narrow | wide
type Invisible = nothing | zero_width | soft_hyphen | direction_mark | byte_order_mark

// One word of a name, as someone might type or copy it.
data Spelling { is_in_capitals: Bool, space: Space, invisible: Invisible }

fn Spelling.of(self, word: Word) -> Text {
  letters = if @is_in_capitals { word.name.upper_ascii() } else { Text(word.name) }
  invisible = ["", "\u{200b}", "\u{ad}", "\u{200e}", "\u{feff}"][Int(@invisible)]
  space = [" ", "  ", "\t", "\u{a0}", "\u{202f}", "\u{3000}"][Int(@space)]
  "{letters[..2]}{invisible}{letters[2..]}{space}{invisible}"
}

fn spelled(words: [Word], spellings: [Spelling]) -> List<Text> {
  List.filled_by(words.size, i => spellings[i].of(words[i]))
}

// The first `split` words are the package, and the rest are its number.
fn version_called(words: [Text], split: Size) -> Version {
  Version { ..openssl([]), package: words[..split].join(""), number: words[split..].join("") }
}

test "two names are the same exactly when they have the same words, however they're written" (
  words: [Word; 3],
  first: [Spelling; 3],
  second: [Spelling; 3],
  other_word: Word,
) {
  var other_words = copy words
  other_words[each(0..3)] = other_word
  (listed, typed) = (spelled(words, first), spelled(other_words, second))

  var db = State {}
  db.versions.insert("listed", version_called(listed, each(1, 2)))
  db.editions.insert("listed", Edition { ..basalt("2029-06"), name: listed.join("") })
  expect db.versions.has_conflict("new", version_called(typed, 2)) == (other_words == words)
  expect db.editions.has_conflict("new", Edition { ..basalt("2029-06"), name: typed.join("") })
    == (other_words == words)
}

const rule_on_characters =
  "a new or changed name is visible, and has no character that disguises it"

// Returns whether this name is free for this account, when the others have `names`. It may still be
// refused for its characters, by a rule that comes later.
fn may_name(id: Str, name: UserName, names: [(Text, UserName)]) -> Bool {
  var trial = Trial(:lead)
  for (other_id, other) in names { trial.before.names.insert(other_id, other) }
  broken = trial.broken_by(db => db.names.put(id, name))
  broken is none or (broken == rule_on_characters and flaw(name) is not none)
}

test "nobody takes a name that someone else has" (
  word: Word,
  asked: Word,
  spellings: [Spelling; 2],
) {
  (anns, typed) = (spellings[0].of(word), spellings[1].of(asked))
  names: List<(Text, UserName)> = [("ann", anns), ("bo", "Bo")]
  expect may_name(each("bo", "new"), typed, names) == (asked != word)
  expect may_name("ann", typed, names)

  // Someone who already shares a name isn't taking it.
  expect may_name("bo", typed, [("ann", anns), ("bo", anns)])
}

test "a new or changed name is visible, and has no character that disguises it" {
  (name, may) = each(
    ("Zoë", true),
    ("Ann\u{2800}", false),
    ("\u{202e}nnA", false),
    ("A\tB", false),
    ("\u{ad}", false),
  )
  (id, listed) = (each("zlib", "new"), openssl([]))
  broken = [
    broken_rule("ann", :lead, db => db.names.put(id, name)),
    broken_rule("ann", :lead, db => db.editions.put("basalt", Edition {
      ..basalt("2029-06"),
      name,
    })),
    broken_rule("ann", :lead, db => db.versions.put(id, Version { ..listed, package: name })),
    broken_rule("ann", :lead, db => db.versions.put(id, Version { ..listed, number: name })),
  ]
  expect broken.all(rule => if may { rule is none } else { rule == rule_on_characters })
}

// ## People

test "only a release lead can say who has left" (role: Role) {
  expect is_allowed("ann", role, db => db.departures.put(id_of("bo"), month("2027-03")))
    == (role is :lead)
}

type Fate = stays | is_disabled | is_demoted | is_promoted | is_removed

fn Fate.befall(self, edit tx: saved_state.Tx, id: Str) {
  permission = members.allowed_by_app()
  match self {
    :stays => {}
    :is_disabled => members.disable(edit tx, id, permission, database)
    :is_demoted => set_role(edit tx, id, :observer)
    :is_promoted => set_role(edit tx, id, :lead)
    :is_removed => members.remove_account(edit tx, id, permission, database)
  }
}

// In March 2027, a lead does this to an account, and changes its lapse from `was` to `lapse`.
fn broken_by_lead(name: Str, fate: Fate, was: Month?, lapse: Month?) -> Text? {
  var trial = Trial(:lead, "2027-03-31", "23:59:59")
  id = id_of(name)
  fate.befall(edit trial.tx, id)
  if was is some(since) { trial.before.departures.put(id, since) }
  trial.broken_by(db => {
    if lapse is some(since) { db.departures.put(id, since) } else { db.departures.remove(id) }
  })
}

test "a lapse begins in the present month, and never moves" {
  (february, march, april) = (month("2027-02"), month("2027-03"), month("2027-04"))
  expect broken_by_lead("ann", :is_disabled, february, february) is none

  (was, lapse) = each<(Month?, Month)>((none, february), (none, april), (february, march))
  expect broken_by_lead("ann", :is_disabled, was, lapse)
    == "a lapse begins in the present month, and never moves"
}

// Ann was away in 2026, and has been again `since`. In March 2027, a lead saves these absences.
fn may_save(since: Month?, has_returned: Bool, absences: List<Span>) -> Bool {
  var trial = Trial(:lead)
  ann = id_of("ann")
  trial.before.absences.put(ann, Absences { spans: [span("2026-04", "2026-06")] })
  if since is some(first) { trial.before.departures.put(ann, first) }
  if not has_returned { set_role(edit trial.tx, ann, :observer) }
  trial.allows(db => {
    db.absences.put(ann, Absences { spans: absences })
    if has_returned { db.departures.remove(ann) }
  })
}

test "exactly the months that passed during a lapse stay on record" {
  (earlier, january) = (span("2026-04", "2026-06"), month("2027-01"))
  absences = each<List<Span>>(
    [],
    [earlier],
    [span("2027-01", "2027-02")],
    [earlier, span("2027-01", "2027-02")],
    [earlier, span("2027-01", "2027-01")],
    [earlier, span("2027-01", "2027-03")],
    [earlier, span("2027-02", "2027-02")],
    [earlier, span("2027-03", "2027-03")],
  )
  expect may_save(january, true, absences) == (absences == [earlier, span("2027-01", "2027-02")])
  expect may_save(january, false, absences) == (absences == [earlier])
  expect may_save(each(none, some(month("2027-03"))), true, absences) == (absences == [earlier])
}

test "nobody is given an absence before they've pledged" {
  away = Absences { spans: [span("2027-01", "2027-06")] }
  expect broken_rule("ann", :lead, db => db.absences.put(id_of("bo"), away))
    == "exactly the months that passed during a lapse stay on record"
}

test "a pledge has lapsed exactly when its maker isn't a working maintainer" (fate: Fate) {
  (was, lapse) = (each(none, some(month("2027-03"))), each(none, some(month("2027-03"))))
  broken = broken_by_lead("ann", fate, was, lapse)
  if (lapse is none) == (fate is :stays) {
    expect broken is none
  } else {
    expect broken == "a pledge has lapsed exactly when its maker isn't a working maintainer"
  }

  // Bo has no pledge. Nor has the first lead, who is added with no departure on record.
  expect broken_by_lead("bo", fate, was, lapse) is none
}

test "an offer counts exactly when its maker is a working maintainer" {
  (is_disabled, has_lapsed) = (each(false, true), each(false, true))
  var trial = Trial(:lead)
  trial.before.offers.put("bos", offer_by("bo", "2029-09", "2029-12"))
  if is_disabled { Fate.is_disabled.befall(edit trial.tx, id_of("bo")) }
  expect trial.allows(db => {
    if has_lapsed { db.departures.put(id_of("bo"), month("2027-03")) }
  }) == (is_disabled == has_lapsed)
}

test "an invitation that hasn't been accepted is a working lead's" (fate: Fate) {
  var trial = Trial(:lead)
  trial.before = State {}  // so that Ann has no pledge to lapse
  sam = password_reset.invite(edit trial.tx, "sam@example.com", members.allowed_by_app(), database)
  set_role(edit trial.tx, id_of("ann"), :lead)
  fate.befall(edit trial.tx, id_of("ann"))

  // An earlier release's invitation has no sender.
  has_sender = each(true, false)
  if has_sender { trial.before.inviters.put(sam.id, id_of("ann")) }
  expect trial.allows(_ => {}) == (not has_sender or fate is :stays | :is_promoted)
}

// ## Editions and versions

test "only a release lead can change an edition" (role: Role) {
  is_lead = role is :lead
  expect is_allowed("ann", role, db => db.editions.put("basalt", basalt("2031-06"))) == is_lead
  expect is_allowed("ann", role, db => {
    db.versions.put("openssl", openssl([]))
    db.editions.remove("basalt")
  }) == is_lead
}

test "only a maintainer or a release lead can change a package version" (role: Role) {
  expect is_allowed("ann", role, db => db.versions.put("openssl", openssl([])))
    == (role != :observer)
}

test "a version's editions exist" {
  expect not is_allowed("ann", :lead, db => db.versions.put("openssl", openssl(["flint"])))
  expect not is_allowed("ann", :lead, db => db.editions.remove("basalt"))
}

test "removing an edition removes no version that's in another edition, or in none" {
  (edition_ids, may) = each<(List<Text>, Bool)>(
    (["basalt"], true),
    (["basalt", "chert"], false),
    (["chert"], false),
    ([], false),
  )
  var trial = Trial(:lead)
  trial.before.versions.put("zlib", Version { ..openssl(edition_ids), package: "zlib" })
  is_by_hand = each(false, true)
  expect trial.allows(db => {
    db.versions.remove("zlib")
    if not is_by_hand {
      db.versions.put("openssl", openssl([]))
      db.editions.remove("basalt")
    }
  }) == (may or is_by_hand)
}

// Ann's pledge is for openssl, and zlib has none.
test "a version that has a pledge keeps its name" {
  (role, listed) = (each(Role.maintainer, Role.lead), openssl(["basalt"]))
  other = each(Version { ..listed, package: "libressl" }, Version { ..listed, number: "3.1" })
  expect broken_rule(each("ann", "bo"), role, db => db.versions.put("openssl", other))
    == "a version that has a pledge or an offer keeps its name"
  expect is_allowed("bo", role, db => db.versions.put("zlib", other))

  same = Version { ..openssl([]), package: "OpenSSL", upstream_until: month("2030-01") }
  expect is_allowed("bo", role, db => db.versions.put("openssl", same))
}

// ## Pledges

test "only a maintainer can make or withdraw a pledge, and only their own" (role: Role) {
  name = each("ann", "bo")
  may = name == "ann" and role is :maintainer
  another = pledge_by("ann", "2029-01", "2029-06")
  expect is_allowed(name, role, db => db.pledges.put("another", another)) == may
  expect is_allowed(name, role, db => db.pledges.remove("anns")) == may
  expect not is_allowed(
    name,
    role,
    db => db.pledges.put("anns", pledge_by("bo", "2028-01", "2028-06")),
  )
}

test "changing an edition starts no pledge that wasn't offered" (role: Role) {
  expect not is_allowed("ann", role, db => {
    db.editions.put("basalt", basalt("2031-06"))
    db.pledges.put("more", pledge_by("ann", "2029-07", "2031-06"))
  })
}

// Returns whether a lead may save this pledge as they promise Chert through `until`.
fn may_take_up(until: Str, made: Pledge, prepare: fn(edit State)) -> Bool {
  var trial = Trial(:lead)

  // Basalt needs these months anyway, so only the rule on offers can refuse the pledge.
  trial.before.editions.put("basalt", basalt("2031-06"))
  _ = trial.before.versions.update("xz", xz => xz.edition_ids.push("basalt"))
  prepare(edit trial.before)
  if trial.before.departures.has(id_of("ann")) { set_role(edit trial.tx, id_of("ann"), :observer) }

  trial.allows(db => {
    db.editions.put("chert", chert(until))
    end_proposal(edit db)
    db.pledges.put("taken", made)
  })
}

test "a lead starts a pledge only by an extension that takes up an offer of it" {
  made = Pledge { ..pledge_by("ann", "2029-09", "2029-12"), version_id: "xz", note: "On weekdays" }
  expect may_take_up("2029-12", made, _ => {})
  expect may_take_up("2029-10", Pledge { ..made, span: span("2029-10", "2029-10") }, _ => {})

  for until in ["2029-05", "2029-06", "2029-11"] {
    expect not may_take_up(until, made, _ => {})
  }

  for other in [
    Pledge { ..made, span: span("2029-08", "2029-12") },
    Pledge { ..made, span: span("2029-09", "2030-01") },
    Pledge { ..made, maintainer_id: id_of("bo") },
    Pledge { ..made, version_id: "openssl" },
    Pledge { ..made, note: "" },
  ] {
    expect not may_take_up("2030-06", other, _ => {})
  }

  expect not may_take_up("2029-12", made, db => db.editions.put("chert", chert("2029-12")))
  expect not may_take_up("2029-12", made, db => db.departures.put(id_of("ann"), month("2027-02")))
  expect not may_take_up("2029-12", made, db => {
    _ = db.versions.update("xz", xz => { xz.edition_ids = ["basalt"] })
  })
}

test "a pledge never gets longer, or moves" {
  shorter = pledge_by("ann", "2028-01", "2028-03")
  expect is_allowed("ann", :maintainer, today: "2028-04-01", db => db.pledges.put("anns", shorter))

  changed = each(
    pledge_by("ann", "2028-01", "2028-07"),
    pledge_by("ann", "2027-12", "2028-03"),
    Pledge { ..shorter, version_id: "zlib" },
  )
  expect broken_rule("ann", :maintainer, "2028-04-01", db => db.pledges.put("anns", changed))
    == "a pledge never gets longer, or moves"
}

// Ann's pledge is for January through June 2028.
test "a withdrawal keeps exactly the months that have passed" {
  (today, passed) = each(
    ("2027-03-01", none),
    ("2028-01-31", none),
    ("2028-02-01", some(span("2028-01", "2028-01"))),
    ("2028-06-30", some(span("2028-01", "2028-05"))),
    ("2028-07-01", some(span("2028-01", "2028-06"))),
    ("2099-12-31", some(span("2028-01", "2028-06"))),
  )
  expect is_allowed("ann", :maintainer, today: today, db => db.pledges.remove("anns"))
    == (passed is none)

  made = pledge_by("ann", "2028-01", "2028-06")
  for first in made.span.months() {
    for last in made.span.months() {
      part = spans.between(first, last) else continue
      cut = Pledge { ..made, span: part }
      expect is_allowed("ann", :maintainer, today: today, db => db.pledges.put("anns", cut))
        == (part == passed or part == made.span)
    }
  }
}

test "a new pledge is for months that are left to carry" {
  outside = each(pledge_by("bo", "2027-09", "2027-10"), pledge_by("bo", "2029-06", "2029-07"))
  expect not is_allowed("bo", :maintainer, db => db.pledges.put("bos", outside))

  whole = pledge_by("bo", "2027-10", "2029-06")
  expect is_allowed("bo", :maintainer, today: "2027-10-31", db => db.pledges.put("bos", whole))
  expect not is_allowed("bo", :maintainer, today: "2027-11-01", db => db.pledges.put("bos", whole))
}

test "nobody pledges a month of a version twice" {
  (first, last) = each(("2027-12", "2028-01"), ("2028-06", "2028-07"), ("2027-12", "2028-07"))
  (again, bos) = (pledge_by("ann", first, last), pledge_by("bo", first, last))
  expect broken_rule("ann", :maintainer, db => db.pledges.put("again", again))
    == "nobody pledges a month of a version twice"
  expect is_allowed("bo", :maintainer, db => db.pledges.put("bos", bos))
  expect is_allowed("ann", :maintainer, db => {
    db.pledges.put("earlier", pledge_by("ann", "2027-12", "2027-12"))
    db.pledges.put("later", pledge_by("ann", "2028-07", "2028-07"))
  })
}

test "a pledge's version exists" {
  expect not is_allowed("bo", :maintainer, db => db.versions.remove("openssl"))
}

// ## Proposals

fn end_proposal(edit db: State) {
  db.proposals.remove("chert")
  db.offers.remove("anns")
}

test "only a release lead can make, move or end a proposal" (role: Role) {
  is_lead = role is :lead
  expect is_allowed("ann", role, db => db.proposals.put("chert", proposal("2031-06"))) == is_lead
  expect is_allowed("ann", role, db => db.proposals.put("basalt", proposal("2031-06"))) == is_lead
  expect is_allowed("ann", role, db => end_proposal(edit db)) == is_lead
}

test "a proposal is for a month that's later than the promise, and hasn't passed" {
  (today, id, until, may) = each(
    ("2027-03-01", "basalt", "2029-06", false),
    ("2027-03-01", "basalt", "2029-07", true),
    ("2029-07-31", "basalt", "2029-07", true),
    ("2029-08-01", "basalt", "2029-07", false),
    ("2027-03-01", "removed", "2029-07", false),
  )
  expect is_allowed("ann", :lead, today: today, db => db.proposals.put(id, proposal(until))) == may
}

test "changing or removing a promise ends its proposal" {
  (changed, is_ended) =
    (each(none, some(chert("2029-05")), some(chert("2029-07"))), each(false, true))
  expect is_allowed("ann", :lead, db => {
    db.versions.put("xz", Version { ..openssl([]), package: "xz" })
    if changed is some(it) { db.editions.put("chert", it) } else { db.editions.remove("chert") }
    if is_ended { end_proposal(edit db) }
  }) == is_ended

  renamed = Edition { ..chert("2029-06"), name: "Flint" }
  expect is_allowed("ann", :lead, db => db.editions.put("chert", renamed))
}

// ## Offers

// Chert is promised through June 2029, and proposed through June 2030. Ann has offered its xz for
// September through December 2029.
test "only its maker can make or withdraw an offer, and nobody can edit one" (role: Role) {
  name = each("ann", "bo")
  may = name == "ann" and role is :maintainer
  (another, shorter) =
    (offer_by("ann", "2030-01", "2030-06"), offer_by("ann", "2029-09", "2029-10"))
  expect is_allowed(name, role, db => db.offers.put("another", another)) == may
  expect is_allowed(name, role, db => db.offers.remove("anns")) == may
  expect not is_allowed(name, role, db => db.offers.put("anns", shorter))
}

test "an offer is for months that its proposal adds" {
  whole = offer_by("bo", "2029-07", "2030-06")
  expect is_allowed("bo", :maintainer, today: "2029-07-31", db => db.offers.put("bos", whole))
  expect not is_allowed("bo", :maintainer, today: "2029-08-01", db => db.offers.put("bos", whole))

  outside = each(
    offer_by("bo", "2029-06", "2029-07"),
    offer_by("bo", "2030-06", "2030-07"),
    Offer { ..whole, version_id: "openssl" },
    Offer { ..whole, version_id: "openssl", edition_id: "basalt" },
  )
  expect not is_allowed("bo", :maintainer, db => db.offers.put("bos", outside))
  expect not is_allowed("bo", :maintainer, db => {
    _ = db.versions.update("xz", xz => { xz.upstream_until = month("2029-07") })
    db.offers.put("bos", whole)
  })
}

test "nobody offers a month that they've pledged, or offered for the same proposal" {
  (name, first, last, may) = each(
    ("ann", "2029-08", "2029-09", false),
    ("ann", "2029-12", "2030-01", false),
    ("ann", "2029-08", "2029-08", true),
    ("ann", "2030-01", "2030-01", true),
    ("bo", "2029-09", "2029-12", true),
  )
  var trial = Trial(:maintainer)
  if each(false, true) {
    trial.before.offers.remove("anns")
    trial.before.pledges.put("spare", Pledge {
      ..pledge_by("ann", "2029-09", "2029-12"),
      version_id: "xz",
    })
  }

  saved_state.act_as(edit trial.tx, id_of(name))
  expect trial.allows(db => db.offers.put("another", offer_by(name, first, last))) == may
}

test "an offer's version keeps its name, and neither that nor its proposal goes without it" {
  expect not is_allowed("bo", :lead, db => {
    _ = db.versions.update("xz", xz => { xz.number = "5" })
  })

  expect not is_allowed("bo", :lead, db => db.versions.remove("xz"))
  expect not is_allowed("bo", :lead, db => db.proposals.remove("chert"))
}

// ## The history

test "the history is never edited" (role: Role) {
  expect not is_allowed("ann", role, db => db.history.remove("first"))
}
