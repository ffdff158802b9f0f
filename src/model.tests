// Takes the real server and a plain model through the same changes, as the months go by. The model
// is written from NOTES.md, and shares no code with the server. Its month 0 is March 2027.
import calls { Edit, Seen }
import server/scenarios { Reply, TestClient, kill, start, wait }
import ../share/coverage
import ../share/months { Month, month }
import ../share/plan { Picked, Plan, Proposal, VersionDetails }
import ../share/preview { Preview }
import ../share/proposing { Tally }
import ../share/spans { Span }
import ./editions
import ./history
import ./main { play }
import ./offers
import ./people
import ./plans
import ./pledges
import ./proposals
import ./roles { Role }
import ./scenes { details_of, editing, invited, new_promise, removing, signed_in }
import ./versions

const last_month = 7

type Offset = Int where 0 <= it <= last_month

// There are two people, two editions and two versions.
type Which = Int where 0 <= it <= 1

const both: List<Which> = [0, 1]

// A version's name is one of two packages and one of two numbers, however it's written.
data Name { package: Which = 0, number: Which = 0 }
type Writing = plain | in_capitals | widely_spaced

type Step =
  | pledge(person: Which, version: Which, first: Offset, last: Offset)
  | withdraw(person: Which, pledge: Offset)
  | set_role(person: Which, role: Role)
  | set_disabled(person: Which, is_disabled: Bool)
  | promise(edition: Which, until: Offset)
  | remove(edition: Which)  // What goes is then entered afresh, so that later steps have it.
  | relist(version: Which, upstream_until: Offset, is_in: [Bool; 2])
  | rename(version: Which, name: Name, writing: Writing)
  | look(person: Which)  // They read the versions' names afresh.
  | propose(edition: Which, until: Offset)
  | move(edition: Which, until: Offset)
  | drop(edition: Which)
  | offer(person: Which, edition: Which, is_ticked: [Bool; 2], first: Offset, last: Offset)
  | withdraw_offer(person: Which, offer: Offset)
  | next_month

// `worked` says, for each month that has passed, whether they were working at its end.
data ModelPerson {
  role: Role = :maintainer,
  is_disabled: Bool = false,
  worked: List<Bool> = [],
  names_read: List<Name> = [Name {}, Name {}],
}

data ModelVersion { upstream_until: Int = -1, is_in: [Bool; 2], name: Name = Name {} }
data ModelPledge { person: Which, version: Which, months: List<Int> }
data ModelOffer { edition: Which, promised: ModelPledge, has_ended: Bool = false }

data Model {
  now: Int = 0,
  people: List<ModelPerson> = [ModelPerson {}, ModelPerson {}],
  promises: List<Int> = [1, 6],
  versions: List<ModelVersion> = [
    ModelVersion { is_in: [true, true] },
    ModelVersion { is_in: [false, true] },
  ],
  pledges: List<ModelPledge> = [],
  proposals: List<Int?> = [none, none],
  offers: List<ModelOffer> = [],
}

fn ModelPerson.is_working(self) -> Bool { @role is :maintainer and not @is_disabled }

fn Model.is_alone(self, version: Which, at: Int) -> Bool {
  listed = @versions[version]
  at > listed.upstream_until
    and [0, 1].any(edition => listed.is_in[edition] and at <= @promises[edition])
}

fn Model.is_gap(self, version: Which, at: Int) -> Bool {
  @is_alone(version, at) and not @pledges.any(it => it.version == version and @stands(it, at))
}

fn Model.stands(self, made: ModelPledge, at: Int) -> Bool {
  maker = @people[made.person]
  made.months.has(at) and if at < @now { maker.worked[at] } else { maker.is_working() }
}

// The months of a pledge that were spare in the `earlier` model, and count in this one.
fn Model.called_on(self, made: ModelPledge, earlier: Model) -> List<Int> {
  if not @people[made.person].is_working() { return [] }
  made.months.filter(
    at => at >= @now and @is_alone(made.version, at) and not earlier.is_alone(made.version, at)
  )
}

fn Model.has_pledged(self, person: Which, version: Which, at: Int) -> Bool {
  @pledges.any(it => it.person == person and it.version == version and it.months.has(at))
}

fn Model.is_as_read(self, person: Which, version: Which) -> Bool {
  @people[person].names_read[version] == @versions[version].name
}

// Whether the edition's proposal would add this month.
fn Model.adds(self, edition: Which, version: Which, at: Int) -> Bool {
  var extended = copy self
  extended.promises[edition] = @proposals[edition] else return false
  at >= @now and not @is_alone(version, at) and extended.is_alone(version, at)
}

fn Model.offers_of(self, edition: Which, version: Which, at: Int) -> List<ModelPledge> {
  @offers
    .filter(it => it.edition == edition and not it.has_ended)
    .map(it => copy it.promised)
    .filter(it => it.version == version and it.months.has(at))
}

fn Model.tally(self, edition: Which, version: Which) -> Tally {
  var found = Tally { pledged: 0, offered: 0, open: 0 }
  for at in through(0, last_month).filter(at => @adds(edition, version, at)) {
    if @pledges.any(it => it.version == version and @stands(it, at)) {
      found.pledged += 1
    } else if @offers_of(edition, version, at).any(it => @people[it.person].is_working()) {
      found.offered += 1
    } else {
      found.open += 1
    }
  }

  found
}

// The months that promising the edition through `until` would take up of this offer.
fn Model.taken_up(self, offer: ModelOffer, edition: Which, until: Int) -> List<Int> {
  (made, listed) = (offer.promised, @versions[offer.promised.version])
  if offer.has_ended or offer.edition != edition or until <= @promises[edition] { return [] }
  if not @people[made.person].is_working() or not listed.is_in[edition] { return [] }
  made.months.filter(
    at => at >= @now
      and at > listed.upstream_until
      and at <= until
      and not @has_pledged(made.person, made.version, at)
  )
}

// Whether the version goes if the edition is removed.
fn Model.is_leftover(self, edition: Which, version: Which) -> Bool {
  is_in = @versions[version].is_in
  is_pledged = @pledges.any(it => it.version == version and not it.months.is_empty())
  is_offered_elsewhere =
    @offers.any(it => it.promised.version == version and it.edition != edition and not it.has_ended)
  is_in[edition] and not is_in[1 - edition] and not is_pledged and not is_offered_elsewhere
}

fn Model.end_proposal(edit self, edition: Which) {
  @proposals[edition] = none
  for edit offer in @offers {
    if offer.edition == edition { offer.has_ended = true }
  }
}

fn through(first: Int, last: Int) -> List<Int> {
  List.filled_by(max(0, last - first + 1), i => first + i)
}

// Returns whether the step is allowed.
fn Model.apply(edit self, step: Step) -> Bool {
  now = @now
  match step {
    :pledge(person, version, first, last) => {
      asked = through(first, last)
      if not @people[person].is_working() or asked.is_empty() { return false }
      if not @is_as_read(person, version) { return false }
      for at in asked {
        is_repeat = @has_pledged(person, version, at)
        if at < now or is_repeat or not @is_alone(version, at) { return false }
      }

      @pledges.push(ModelPledge { person, version, months: asked })
    }
    :withdraw(person, index) => {
      if @pledges.is_empty() or not @people[person].is_working() { return false }
      edit made = @pledges[index % @pledges.size]
      if made.person != person or made.months.all(at => at < now) { return false }
      made.months.retain(at => at < now)
    }
    :set_role(person, role) => @people[person].role = role
    :set_disabled(person, is_disabled) => @people[person].is_disabled = is_disabled
    :promise(edition, until) => {
      if until < now { return false }
      if until == @promises[edition] { return true }
      earlier = copy self
      for offer in earlier.offers {
        taken = earlier.taken_up(offer, edition, until)
        for at in taken {
          if not taken.has(at - 1) { @pledges.push(ModelPledge { ..offer.promised, months: [] }) }
          @pledges[@pledges.size - 1].months.push(at)
        }
      }

      @promises[edition] = until
      @end_proposal(edition)
    }
    :remove(edition) => {
      @end_proposal(edition)
      @promises[edition] = max(@promises[edition], now)
    }
    :propose(edition, until) => {
      if @proposals[edition] is not none or until < now or until <= @promises[edition] {
        return false
      }

      @proposals[edition] = until
    }
    :move(edition, until) => {
      if @proposals[edition] == until { return true }
      if @proposals[edition] is none or until < now or until <= @promises[edition] { return false }
      @proposals[edition] = until
    }
    :drop(edition) => {
      if @proposals[edition] is none { return false }
      @end_proposal(edition)
    }
    :offer(person, edition, is_ticked, first, last) => {
      (asked, ticked) = (through(first, last), both.filter(version => is_ticked[version]))
      if not @people[person].is_working() or asked.is_empty() or ticked.is_empty() { return false }
      for version in ticked {
        if not @is_as_read(person, version) { return false }
        for at in asked {
          is_repeat = @has_pledged(person, version, at)
            or @offers_of(edition, version, at).any(it => it.person == person)
          if is_repeat or not @adds(edition, version, at) { return false }
        }
      }

      for version in ticked {
        @offers.push(ModelOffer {
          edition,
          promised: ModelPledge { person, version, months: asked },
        })
      }
    }
    :withdraw_offer(person, index) => {
      if @offers.is_empty() or not @people[person].is_working() { return false }
      edit offer = @offers[index % @offers.size]
      if offer.promised.person != person or offer.has_ended { return false }
      offer.has_ended = true
    }
    :relist(version, upstream_until, is_in) => @versions[version] = ModelVersion {
      ..@versions[version],
      upstream_until,
      is_in,
    }
    :rename(version, name, _) => {
      is_promised = @pledges.any(it => it.version == version and not it.months.is_empty())
        or @offers.any(it => it.promised.version == version and not it.has_ended)
      if is_promised and name != @versions[version].name { return false }
      @versions[version].name = name
    }
    :look(person) => @people[person].names_read = @versions.map(it => it.name)
    :next_month => {
      for edit person in @people { person.worked.push(person.is_working()) }
      @now += 1
    }
  }

  true
}

// ## The real server

data Real {
  lead: TestClient,
  people: List<(TestClient, Text)>,
  edition_ids: List<Text>,
  version_ids: List<Text>,
  titles_read: List<List<Text>>,  // by person, and then by version
  pledge_ids: List<Text> = [],
  offer_ids: List<Text> = [],
}

const names: List<Text> = ["ann", "bo"]

fn month_at(offset: Int) -> Month { Month(Int(month("2027-03")) + offset) }

// Returns a package and a number. Whatever the two versions are called, they stay in order.
fn written(version: Which, name: Name, writing: Writing) -> (Text, Text) {
  package = [["openssl", "libressl"], ["zlib", "zstd"]][version][name.package]
  number = ["3.0 LTS", "3.1 LTS"][name.number]
  match writing {
    :plain => (package, number)
    :in_capitals => (package.upper_ascii(), number)
    :widely_spaced => (package, number.replace(" ", " \u{a0} "))
  }
}

fn Real.new() -> Real {
  lead = signed_in("lead")
  basalt = lead.send(Server.editions.add("Basalt", month_at(1)))
  chert = lead.send(Server.editions.add("Chert", month_at(6)))
  titles = both
    .map(version => written(version, Name {}, :plain))
    .map(((package, number)) => "{package} {number}")
  openssl = lead.send(Server.versions.add(details_of(titles[0], "2027-02", [basalt, chert])))
  zlib = lead.send(Server.versions.add(details_of(titles[1], "2027-02", [chert])))
  Real {
    lead,
    people: names.map(name => invited(name)),
    edition_ids: [basalt, chert],
    version_ids: [openssl, zlib],
    titles_read: [titles, titles],
  }
}

fn Real.picked(self, person: Which, version: Which) -> Picked {
  Picked { id: @version_ids[version], title: @titles_read[person][version] }
}

// A step that broke one of the store's rules would get a 500, which isn't a fair refusal.
fn is_accepted(reply: Reply) -> Bool {
  expect reply.status() < 500
  reply.status() == 200
}

fn Real.apply(edit self, step: Step) -> Bool {
  match step {
    :pledge(person, version, first, last) => {
      reply = @people[person].0.post_call(
        Server.pledges.make(@picked(person, version), month_at(first), month_at(last), "")
      )
      if not is_accepted(reply) { return false }
      @pledge_ids.push(reply.text_at(""))
      true
    }
    :withdraw(person, index) => {
      id: Text = if @pledge_ids.is_empty() { "none" } else { @pledge_ids[index % @pledge_ids.size] }
      is_accepted(@people[person].0.post_call(Server.pledges.withdraw(id)))
    }
    :set_role(person, role) =>
      is_accepted(@lead.post_call(Server.people.set_role(@people[person].1, role)))
    :set_disabled(person, is_disabled) => {
      @lead.send(Server.people.set_disabled(@people[person].1, is_disabled))
      @sign_in_again()
      true
    }
    :promise(edition, until) =>
      is_accepted(@lead.post_call(new_promise(@lead, @edition_ids[edition], "{month_at(until)}")))
    :remove(edition) => is_accepted(@lead.post_call(removing(@lead, @edition_ids[edition])))
    :propose(edition, until) =>
      is_accepted(@lead.post_call(Server.proposals.make(@edition_ids[edition], month_at(until))))
    :move(edition, until) => {
      change = Edit.of(@proposal(edition).until, month_at(until))
      is_accepted(@lead.post_call(Server.proposals.move(@edition_ids[edition], change)))
    }
    :drop(edition) => {
      offers = @lead.send(Server.plans.current()).offer_count(@edition_ids[edition])
      is_accepted(@lead.post_call(Server.proposals.drop(Seen.of(@proposal(edition)), offers)))
    }
    :offer(person, edition, is_ticked, first, last) => {
      ticked = both.filter(version => is_ticked[version]).map(version => @picked(person, version))
      reply = @people[person].0.post_call(
        Server.offers.make(@edition_ids[edition], ticked, month_at(first), month_at(last), "")
      )
      if not is_accepted(reply) { return false }
      for i in 0..ticked.size { @offer_ids.push(reply.text_at("{i}")) }
      true
    }
    :withdraw_offer(person, index) => {
      id: Text = if @offer_ids.is_empty() { "none" } else { @offer_ids[index % @offer_ids.size] }
      is_accepted(@people[person].0.post_call(Server.offers.withdraw(id)))
    }
    :relist(version, upstream_until, is_in) => {
      edition_ids =
        [0, 1].filter(edition => is_in[edition]).map(edition => copy @edition_ids[edition])
      is_accepted(@lead.post_call(editing(@lead, @version_ids[version], it => {
        (it.upstream_until, it.edition_ids) = (month_at(upstream_until), edition_ids)
      })))
    }
    :rename(version, name, writing) => {
      is_accepted(@lead.post_call(editing(@lead, @version_ids[version], it => {
        (it.package, it.number) = written(version, name, writing)
      })))
    }
    :look(person) => {
      @titles_read[person] = @lead.send(Server.plans.current()).versions.map(it => it.title())
      true
    }
    :next_month => {
      kill()
      wait(24h * 31)
      start([])
      @sign_in_again()
      true
    }
  }
}

// A session ends after 30 days, or when its account is disabled.
fn Real.sign_in_again(edit self) {
  @lead = signed_in("lead")
  for listed in @lead.send(Server.people.list()) {
    if names.find(listed.name) is some(person) and not listed.is_disabled {
      @people[person].0 = signed_in(listed.name)
    }
  }
}

// If the edition has none, this makes one up, as a screen that's out of date would.
fn Real.proposal(self, edition: Which) -> Proposal {
  @lead.send(Server.plans.current()).proposal_for(@edition_ids[edition])
    else Proposal { edition_id: @edition_ids[edition], until: month_at(0) }
}

fn months_in(stretches: [Span]) -> List<Month> { stretches.flat_map(span => span.months()) }

// Compares the preview of a promise with what it did to the model.
fn Real.compare_preview(self, shown: Preview, edition: Which, earlier: Model, model: Model) {
  for i, made in earlier.pledges {
    listed = shown.call_ups.filter(it => it.pledge_id == @pledge_ids[i]).flat_map(it => it.months)
    expect months_in(listed) == model.called_on(made, earlier).map(month_at)
  }

  for i, offer in earlier.offers {
    listed = shown.take_ups.filter(it => it.offer_id == @offer_ids[i]).flat_map(it => it.months)
    expect months_in(listed)
      == earlier.taken_up(offer, edition, model.promises[edition]).map(month_at)
  }

  ahead = through(model.now, last_month)
  for version in both {
    effects = shown.effects.filter(it => it.version_id == @version_ids[version])
    expect months_in(effects.flat_map(it => it.opened))
      == ahead
        .filter(at => model.is_gap(version, at) and not earlier.is_gap(version, at))
        .map(month_at)
    expect months_in(effects.flat_map(it => it.closed))
      == ahead
        .filter(at => earlier.is_gap(version, at) and not model.is_gap(version, at))
        .map(month_at)
  }
}

// Compares what the removal of an edition took with the model, and then enters that again.
fn Real.compare_removal(edit self, before: Plan, edition: Which, earlier: Model, model: Model) {
  (removed_id, left) = (copy @edition_ids[edition], @lead.send(Server.plans.current()))
  expect left.editions == before.editions.filter(it => it.id != removed_id)
  staying = both.filter(version => not earlier.is_leftover(edition, version))
  expect left.versions.map(it => copy it.id) == staying.map(version => copy @version_ids[version])

  name = before.edition(removed_id)?.name else never
  added_id = @lead.send(Server.editions.add(name, month_at(model.promises[edition])))
  @edition_ids[edition] = added_id
  for version in both {
    was = before.versions[version].details()
    edition_ids = was.edition_ids.map(id => if id == removed_id { copy added_id } else { copy id })
    again = VersionDetails { ..was, edition_ids }
    if staying.has(version) {
      seen = VersionDetails { ..was, edition_ids: was.edition_ids.filter(id => id != removed_id) }
      _ = @lead.send(Server.versions.update(@version_ids[version], Edit.of(seen, again)))
    } else {
      @version_ids[version] = @lead.send(Server.versions.add(again))
    }
  }
}

// Finds the pledge that the server made for each that an extension gave the model.
fn Real.find_new_pledges(edit self, model: Model, after: Plan) {
  for made in model.pledges[@pledge_ids.size..] {
    found = after.versions[made.version].pledges.filter(
      it => it.maintainer == names[made.person] and it.span.months() == made.months.map(month_at)
    )
    expect found.size == 1
    @pledge_ids.push(found[0].id)
  }
}

fn Real.compare_proposals(self, model: Model, after: Plan) {
  for edition in both {
    proposal = after.proposal_for(@edition_ids[edition])
    expect proposal?.until == model.proposals[edition].map(month_at)
    for version in both {
      if proposal is some(it) {
        expect proposing.tally(after.versions[version], it, after.this_month)
          == model.tally(edition, version)
      }
    }
  }

  shown = after.versions.flat_map(version => version.offers)
  for i, offer in model.offers {
    expect months_in(shown.filter(it => it.id == @offer_ids[i]).map(it => it.span))
      == if offer.has_ended { [] } else { offer.promised.months.map(month_at) }
  }
}

fn Real.latest_deed(self) -> Text { @lead.send(Server.history.list(none)).entries[0].id }

fn compare(steps: [Step]) {
  var real = Real(), model = Model {}
  for step in steps {
    (before, deed_before) = (real.lead.send(Server.plans.current()), real.latest_deed())
    earlier = copy model
    is_allowed = model.apply(step)
    was_accepted = real.apply(step)
    expect was_accepted == is_allowed

    if step is :promise(edition, until) and is_allowed {
      previewed = before.edition(real.edition_ids[edition]) else never
      real.compare_preview(Preview(before, previewed, month_at(until)), edition, earlier, model)
    }

    if step is :remove(edition) { real.compare_removal(before, edition, earlier, model) }

    after = real.lead.send(Server.plans.current())
    last = max(last_month, model.now)  // An edition is entered again through this month at least.
    expect after.this_month == month_at(model.now)
    real.find_new_pledges(model, after)
    real.compare_proposals(model, after)
    for version in 0..2 {
      shown = after.versions[version]
      expect coverage.gaps(shown, month_at(0)).flat_map(gap => gap.months())
        == through(0, last).filter(at => model.is_gap(version, at)).map(month_at)
      expect shown.pledges.flat_map(it => it.span.months()).sorted()
        == model.pledges
          .filter(it => it.version == version)
          .flat_map(it => it.months.map(month_at))
          .sorted()
    }

    has_changed = after.editions != before.editions
      or after.versions != before.versions
      or after.proposals != before.proposals
    expect (real.latest_deed() != deed_before) == has_changed
  }
}

test "the server agrees with a plain model, and its history has each change" (steps: [Step; 40])
    with scenarios {
  set_time_limit(2m)

  // Most random pledges are refused, so these give the other steps something to act on.
  opening: List<Step> = [
    :pledge(0, 0, 0, 3), :pledge(1, 0, 2, 4), :pledge(1, 1, 0, 0), :pledge(0, 1, 1, 5),
  ]
  play(() => compare(opening + steps))
}

test "the server and the model agree on what becomes of offers, whatever happens before the extension" (
  steps: [Step; 6],
  edition: Which,
  until: Offset,
) with scenarios {
  set_time_limit(2m)

  // Most random offers are refused too, and most random promises would end these.
  opening: List<Step> = [
    :pledge(1, 0, 3, 3),
    :promise(1, 2),
    :propose(0, 6),
    :propose(1, 7),
    :offer(0, 0, [true, false], 3, 5),
    :offer(1, 0, [true, false], 4, 6),
    :offer(0, 1, [true, true], 4, 7),
    :offer(1, 1, [false, true], 3, 4),
  ]
  ending: List<Step> = [:promise(edition, until), :promise(0, 7), :promise(1, 7)]
  play(() => compare(opening + steps + ending))
}

test "the server and the model agree on which versions go with an edition, whatever happens before it's removed" (
  steps: [Step; 4],
  is_in: [[Bool; 2]; 2],
  edition: Which,
) with scenarios {
  set_time_limit(2m)

  // Each version has an offer for one of the proposals, and neither has a pledge yet.
  opening: List<Step> = [
    :promise(1, 2),
    :propose(0, 6),
    :propose(1, 7),
    :offer(0, 0, [true, false], 3, 5),
    :offer(1, 1, [false, true], 3, 4),
    :relist(0, 0, is_in[0]),
    :relist(1, 0, is_in[1]),
  ]
  ending: List<Step> = [:remove(edition), :remove(1 - edition), :remove(edition)]
  play(() => compare(opening + steps + ending))
}

test "the server and the model agree that a pledge or an offer is saved just if its versions have the names that were read" (
  edits: [(Which, Name, Writing); 3],
  is_ticked: [Bool; 2],
) with scenarios {
  set_time_limit(2m)

  // Ann reads the names before any edit, and Bo before the last.
  opening: List<Step> = [:promise(1, 2), :propose(1, 7)]
  renames = edits.map(((version, name, writing)) => Step.rename(version, name, writing))
  ending: List<Step> = [
    :offer(0, 1, is_ticked, 3, 5),
    :offer(1, 1, [true, true], 3, 5),
    :pledge(0, 0, 0, 2),
    :pledge(1, 1, 0, 2),
    :look(0),
    :offer(0, 1, [true, true], 6, 7),
  ]
  play(() => compare(opening + renames[..2] + [Step.look(1), renames[2]] + ending))
}

test "the server and the model agree when one maintainer offers the same months for two editions"
    with scenarios {
  play(() => compare([
    :promise(1, 1),
    :propose(0, 7),
    :propose(1, 7),
    :offer(0, 0, [true, false], 4, 5),
    :offer(0, 0, [true, false], 6, 6),
    :offer(0, 1, [true, true], 2, 7),
    :offer(1, 1, [true, true], 2, 2),
    :withdraw_offer(1, 5),
    :move(0, 3),
    :promise(0, 7),
    :next_month,
    :withdraw(0, 1),
    :next_month,
    :next_month,
    :promise(1, 7),  // This edition has ended by now.
  ]))
}

test "the server and the model agree when a maintainer leaves, comes back, withdraws and leaves again"
    with scenarios {
  play(() => compare([
    :pledge(0, 0, 0, 6),
    :pledge(0, 1, 0, 6),
    :pledge(1, 0, 2, 3),
    :next_month,
    :set_role(0, :observer),
    :withdraw(0, 0),
    :next_month,
    :set_role(0, :maintainer),
    :withdraw(0, 0),
    :withdraw(0, 0),
    :promise(0, 7),  // This edition has ended by now.
    :pledge(0, 0, 1, 7),
    :pledge(0, 0, 2, 7),
    :next_month,
    :set_disabled(0, true),
  ]))
}

test "the server and the model agree when months are spare, and are called on while their maker comes and goes"
    with scenarios {
  play(() => compare([
    :pledge(0, 1, 0, 6),
    :pledge(1, 1, 3, 4),
    :promise(1, 0),
    :set_disabled(0, true),
    :next_month,
    :promise(1, 3),
    :promise(1, 1),
    :next_month,
    :set_disabled(0, false),
    :next_month,
    :promise(1, 7),  // This edition has ended by now.
  ]))
}
