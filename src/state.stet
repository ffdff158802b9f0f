// What the server saves, and the rules that it follows. Rows are held in memory, and each change is
// synced to a log on disk before the reply is sent.
import unicode
import server/members
import server/saved_state
import server/store
import ../share/months { Month }
import ../share/plan { EditionName, Note, PackageName, VersionNumber }
import ../share/spans { Span }
import ./names { flaw }
import ./roles { Role }

// A form shows the message that follows each `where`.
pub type NotBlank = Text where not it.is_blank(), "A name needs something visible in it."
pub type UserName = NotBlank where it.char_count() <= 100, "Enter a name of up to 100 characters."

// Names that differ only in capitals, spacing or invisible characters have the same key.
pub fn name_key(name: Str) -> Text {
  visible = unicode.split_where(name, unicode.is_default_ignorable).join("")
  unicode.name_key(unicode.words(visible).join(" "))
}

// This isn't unique, since an earlier release let two people have the same name.
pub data NameIndexes { name: store.Index<Text> }

pub NameIndexes is store.Indexes<Text, UserName> {
  fn add_keys(edit self, _id: Text, name: UserName) { @name.add(name_key(name)) }
}

pub data Edition { name: EditionName, promised_until: Month }

pub data EditionIndexes { name: store.Index<Text> }

pub EditionIndexes is store.Indexes<Text, Edition> {
  fn add_keys(edit self, _id: Text, edition: Edition) { @name.add_unique(name_key(edition.name)) }
}

// A version is one row, however many editions have it.
pub data Version {
  package: PackageName,
  number: VersionNumber,
  upstream_until: Month,
  note: Note,
  edition_ids: List<Text>,
}

// People know a version by its whole title, and can't see where its package ends.
pub fn Version.title_key(self) -> Text { name_key("{@package} {@number}") }

pub data VersionIndexes { title: store.Index<Text>, edition: store.Index<Text> }

pub VersionIndexes is store.Indexes<Text, Version> {
  fn add_keys(edit self, _id: Text, version: Version) {
    claim every id: Text {
      @edition.has(id) == ((old @edition).has(id) or version.edition_ids.has(id))
    }

    @title.add_unique(version.title_key())
    for edition_id in version.edition_ids { @edition.add(edition_id) }
  }
}

pub data Pledge { version_id: Text, maintainer_id: Text, span: Span, note: Note }

pub data PledgeIndexes { version: store.Index<Text>, maintainer: store.Index<Text> }

pub PledgeIndexes is store.Indexes<Text, Pledge> {
  fn add_keys(edit self, _id: Text, pledge: Pledge) {
    @version.add(pledge.version_id)
    @maintainer.add(pledge.maintainer_id)
  }
}

pub data Proposal { until: Month }

pub data Offer { edition_id: Text, version_id: Text, maintainer_id: Text, span: Span, note: Note }

pub data OfferIndexes {
  edition: store.Index<Text>,
  version: store.Index<Text>,
  maintainer: store.Index<Text>,
}

pub OfferIndexes is store.Indexes<Text, Offer> {
  fn add_keys(edit self, _id: Text, offer: Offer) {
    @edition.add(offer.edition_id)
    @version.add(offer.version_id)
    @maintainer.add(offer.maintainer_id)
  }
}

pub data Event { at: Moment, author_id: Text, deed: Text }

// The months that passed during each earlier lapse of someone's pledges.
pub data Absences { spans: List<Span> }

// Everyone who has an account may see all of these rows, so none of them is private.
pub type State {
  // By user id. Show these to others, and not email addresses.
  pub names: store.Table<Text, UserName, store.InMemory, NameIndexes> = store.Table(),
  pub editions: store.Table<Text, Edition, store.InMemory, EditionIndexes> = store.Table(),
  pub versions: store.Table<Text, Version, store.InMemory, VersionIndexes> = store.Table(),
  pub pledges: store.Table<Text, Pledge, store.InMemory, PledgeIndexes> = store.Table(),
  pub history: store.Table<Text, Event> = store.Table(),

  // By user id, the month since which an account hasn't been a working maintainer's.
  pub departures: store.Table<Text, Month> = store.Table(),
  pub absences: store.Table<Text, Absences> = store.Table(),   // by user id
  pub proposals: store.Table<Text, Proposal> = store.Table(),  // by edition id
  pub offers: store.Table<Text, Offer, store.InMemory, OfferIndexes> = store.Table(),

  // By user id, the lead who last sent them an invitation. An earlier release didn't record that.
  pub inviters: store.Table<Text, Text> = store.Table(),
}

pub State is store.Tables

pub fn State.absences_of(self, user_id: Str) -> List<Span> { @absences.get(user_id)?.spans else [] }

// Whether nobody has offered a month of a version twice for one proposal.
pub spec fn State.are_offers_apart(self) -> Bool {
  every id: Text {
    if @offers.row(id) is some(offer) { not @has_offered(id, offer) }
  }
}

pub proof fn a_new_store_has_no_offer_twice() { claim State {}.are_offers_apart() }

pub const database = saved_state.Database<State>.new()

// Users sign in with an email address that they've shown is theirs. Their session is in a cookie.
pub const store_options: saved_state.Options = saved_state.Options {
  members: members.Options {
    token_transport: :cookie,
    names: :confirmed_emails,
    // So that a lead who leaves can be removed by another.
    top_role: Role.lead.rank(),
  },
}

pub State is saved_state.Stored {
  keeps_members = true
  keeps_jobs = true
  staff_role = Role.lead.rank()  // The lowest rank for an export that takes `Staff`.

  // This runs after every change, whichever mutation or job made it. If a rule is broken,
  // nothing is saved. state.tests breaks each one on purpose.
  fn rules(before: State, after: State, edit tx: saved_state.Tx) {
    State {
      names,
      editions,
      versions,
      pledges,
      history,
      departures,
      absences,
      proposals,
      offers,
      inviters,
    } = after

    is_lead = tx.role == Role.lead.rank()
    is_maintainer = tx.role == Role.maintainer.rank()

    only_own_name = names.all_changes(before.names, (member_id, _, _) => member_id == tx.user_id)
    tx.guard_rule("only a release lead can set someone else's name", only_own_name or is_lead)

    were_free = names.all_changes(before.names, (_, old_name, new_name) => {
      name = new_name else return true
      (old_name is some(was) and name_key(was) == name_key(name))
        or names.count_by(it => it.name, name_key(name)) == 1
    })

    kept_names = tx.keeps_rule("nobody takes a name that someone else has", were_free)
    proved require kept_names

    read_true = names.all_new_values(before.names, name => name, name => flaw(name) is none)
      and editions.all_new_values(before.editions, it => it.name, name => flaw(name) is none)
      and versions.all_new_values(
        before.versions,
        it => (it.package, it.number),
        ((package, number)) => flaw(package) is none and flaw(number) is none,
      )

    kept_true = tx.keeps_rule(
      "a new or changed name is visible, and has no character that disguises it",
      read_true,
    )
    proved require kept_true

    departures_are_same = departures.all_changes(before.departures, (_, _, _) => false)
    tx.guard_rule("only a release lead can say who has left", is_lead or departures_are_same)

    // A later month would hide gaps, and an earlier one would take away months that were covered.
    are_dated = departures.all_changes(before.departures, (_, old_month, new_month) => {
      new_month is none or (old_month is none and new_month == months.at(tx.now))
    })

    kept_dates = tx.keeps_rule("a lapse begins in the present month, and never moves", are_dated)
    proved require kept_dates

    are_recorded = departures.all_changes(before.departures, (id, _, _) => {
      records_absence(before, after, id, months.at(tx.now))
    })
      and absences.all_changes(before.absences, (id, _, _) => {
        records_absence(before, after, id, months.at(tx.now))
      })

    kept_absences =
      tx.keeps_rule("exactly the months that passed during a lapse stay on record", are_recorded)
    proved require kept_absences

    // A rule isn't shown the accounts as they were before. So this has to look at all of them, and
    // a proof would have nothing to start from.
    tx.guard_rule(
      "a pledge has lapsed exactly when its maker isn't a working maintainer",
      after.lapses_match(
        tx.members,
        pledges.size(),
        id => pledges.count_by(it => it.maintainer, id),
      ),
    )

    tx.guard_rule(
      "an offer counts exactly when its maker is a working maintainer",
      after.lapses_match(tx.members, offers.size(), id => offers.count_by(it => it.maintainer, id)),
    )

    // This has to look at every account too.
    are_from_leads = tx.members.list().items.all(account => {
      if not account.invited { return true }
      sender_id = inviters.get(account.id) else return true
      tx.members.get(sender_id) is some(sender)
        and sender.role == Role.lead.rank()
        and not sender.disabled
    })

    tx.guard_rule("an invitation that hasn't been accepted is a working lead's", are_from_leads)

    editions_are_same = editions.all_changes(before.editions, (_, _, _) => false)
    kept_editions =
      tx.keeps_rule("only a release lead can change an edition", is_lead or editions_are_same)
    proved require kept_editions

    versions_are_same = versions.all_changes(before.versions, (_, _, _) => false)
    kept_versions = tx.keeps_rule(
      "only a maintainer or a release lead can change a package version",
      is_maintainer or is_lead or versions_are_same,
    )
    proved require kept_versions

    // By hand, a version can be removed whichever editions have it.
    none_is_removed = editions.all_changes(before.editions, (_, _, now) => now is not none)
    only_leftovers_go = versions.all_changes(before.versions, (_, old_version, new_version) => {
      (some(was), none) = (old_version, new_version) else return true
      not was.edition_ids.is_empty() and was.edition_ids.all(id => not editions.has(id))
    })

    kept_shared = tx.keeps_rule(
      "removing an edition removes no version that's in another edition, or in none",
      none_is_removed or only_leftovers_go,
    )
    proved require kept_shared

    // Nobody is both a lead and a maintainer, so no change touches both an edition and a pledge
    // that was already made.
    only_own_pledges = pledges.all_changes(before.pledges, (_, old_pledge, new_pledge) => {
      if (old_pledge, new_pledge) is (none, some(made)) and takes_up_offer(before, after, made) {
        return true
      }

      is_maintainer
        and (old_pledge is none or old_pledge?.maintainer_id == tx.user_id)
        and (new_pledge is none or new_pledge?.maintainer_id == tx.user_id)
    })

    kept_pledges = tx.keeps_rule(
      "only a maintainer can make or withdraw a pledge, and only their own, unless an extension takes up their offer",
      only_own_pledges,
    )
    proved require kept_pledges

    none_grows = pledges.all_changes(before.pledges, (_, old_pledge, new_pledge) => {
      (some(was), some(now)) = (old_pledge, new_pledge) else return true
      now.version_id == was.version_id
        and now.span.first >= was.span.first
        and now.span.last <= was.span.last
    })

    kept_length = tx.keeps_rule("a pledge never gets longer, or moves", none_grows)
    proved require kept_length

    // A pledge or an offer has only its version's id, so a new title would move it just as well.
    titles_are_kept = versions.all_changes(before.versions, (id, old_version, new_version) => {
      (some(was), some(now)) = (old_version, new_version) else return true
      now.title_key() == was.title_key()
        or (pledges.count_by(it => it.version, id) == 0
          and offers.count_by(it => it.version, id) == 0)
    })

    kept_titles =
      tx.keeps_rule("a version that has a pledge or an offer keeps its name", titles_are_kept)
    proved require kept_titles

    past_is_kept = pledges.all_changes(before.pledges, (_, old_pledge, new_pledge) => {
      was = old_pledge else return true
      new_pledge?.span == was.span or is_past_of(was.span, new_pledge?.span, months.at(tx.now))
    })

    kept_past =
      tx.keeps_rule("a withdrawal keeps exactly the months that have passed", past_is_kept)
    proved require kept_past

    are_needed = pledges.all_changes(before.pledges, (_, old_pledge, new_pledge) => {
      (none, some(made)) = (old_pledge, new_pledge) else return true
      made.span.first >= months.at(tx.now) and after.carries_alone(made.version_id, made.span)
    })

    kept_needed = tx.keeps_rule("a new pledge is for months that are left to carry", are_needed)
    proved require kept_needed

    // A maintainer's workload adds up their pledges, so it would count such a month twice.
    none_repeats = pledges.all_changes(before.pledges, (id, old_pledge, new_pledge) => {
      (none, some(made)) = (old_pledge, new_pledge) else return true
      not after.repeats_another(id, made)
    })

    // Taking up two offers that overlap would break this, so its proof rests on `invariants`.
    tx.guard_rule("nobody pledges a month of a version twice", none_repeats)
    if not tx.skips_proof {
      proved require if before.are_offers_apart() { none_repeats }
    }

    proposals_are_same = proposals.all_changes(before.proposals, (_, _, _) => false)
    kept_proposals = tx.keeps_rule(
      "only a release lead can make, move or end a proposal",
      is_lead or proposals_are_same,
    )
    proved require kept_proposals

    are_extensions = proposals.all_changes(before.proposals, (id, _, new_proposal) => {
      until = new_proposal?.until else return true
      until >= months.at(tx.now) and editions.get(id) is some(it) and until > it.promised_until
    })

    kept_later = tx.keeps_rule(
      "a proposal is for a month that's later than the promise, and hasn't passed",
      are_extensions,
    )
    proved require kept_later

    are_ended = editions.all_changes(before.editions, (id, old_edition, new_edition) => {
      was = old_edition else return true
      new_edition?.promised_until == was.promised_until or not proposals.has(id)
    })

    kept_ended = tx.keeps_rule("changing or removing a promise ends its proposal", are_ended)
    proved require kept_ended

    only_own_offers = offers.all_changes(before.offers, (_, old_offer, new_offer) => {
      match (old_offer, new_offer) {
        (none, some(made)) => is_maintainer and made.maintainer_id == tx.user_id
        (some(was), none) =>
          (is_maintainer and was.maintainer_id == tx.user_id) or not proposals.has(was.edition_id)
        else => false
      }
    })

    kept_offers = tx.keeps_rule(
      "an offer is made by its maintainer, and stays as it is until they withdraw it or its proposal ends",
      only_own_offers,
    )
    proved require kept_offers

    are_added = offers.all_changes(before.offers, (id, _, new_offer) => {
      made = new_offer else return true
      made.span.first >= months.at(tx.now)
        and after.would_add(made)
        and not after.repeats_a_pledge(made)
        and not after.repeats_another_offer(id, made)
    })

    kept_added = tx.keeps_rule(
      "an offer is for months that its proposal adds, and that its maker hasn't pledged or offered",
      are_added,
    )
    proved require kept_added

    history_is_fixed = history.all_old_rows(before.history, _ => false)
    kept_history = tx.keeps_rule("the history is never edited", history_is_fixed)
    proved require kept_history
  }

  fn invariants(before: State, after: State, edit checks: saved_state.Checks) {
    State { editions, versions, pledges, proposals, offers, .. } = after
    editions_exist = versions.all_new_values(
      before.versions,
      version => version.edition_ids,
      ids => ids.all(id => editions.has(id)),
    )
      and editions.all_changes(
        before.editions,
        (id, _, _) => editions.has(id) or versions.count_by(it => it.edition, id) == 0,
      )
    checks.guard_rule("a version's editions exist", editions_exist)

    versions_exist = pledges.all_new_values(
      before.pledges,
      pledge => pledge.version_id,
      id => versions.has(id),
    )
      and versions.all_changes(
        before.versions,
        (id, _, _) => versions.has(id) or pledges.count_by(it => it.version, id) == 0,
      )
    kept_pledged_versions = checks.keeps_rule("a pledge's version exists", versions_exist)
    proved require kept_pledged_versions

    offers_belong = offers.all_changes(before.offers, (_, _, new_offer) => {
      offer = new_offer else return true
      versions.has(offer.version_id) and proposals.has(offer.edition_id)
    })
      and versions.all_changes(
        before.versions,
        (id, _, _) => versions.has(id) or offers.count_by(it => it.version, id) == 0,
      )
      and proposals.all_changes(
        before.proposals,
        (id, _, _) => proposals.has(id) or offers.count_by(it => it.edition, id) == 0,
      )
    kept_offered = checks.keeps_rule("an offer's version and proposal exist", offers_belong)
    proved require kept_offered

    // `rules` keeps this true, so it's only tested on a start's rows, or on the first offers.
    are_apart = before.offers.size() > 0 or after.has_no_offer_twice()
    checks.guard_rule("nobody has offered a month of a version twice for one proposal", are_apart)
    proved require if before.are_offers_apart() and checks.have_passed() {
      after.are_offers_apart()
    }
  }
}

// This reads the saved rows, and not share/coverage.stet, so that it would catch a mistake there.
pub fn State.carries_alone(self, version_id: Str, span: Span) -> Bool {
  version = @versions.get(version_id) else return false
  span.first > version.upstream_until
    and version.edition_ids.any(
      id => @editions.get(id) is some(edition) and span.last <= edition.promised_until
    )
}

fn State.repeats_another(self, id: Str, made: Pledge) -> Bool {
  claim result == any other_id: Text {
    other_id != id
      and @pledges.row(other_id) is some(other)
      and other.version_id == made.version_id
      and other.maintainer_id == made.maintainer_id
      and other.span.first <= made.span.last
      and made.span.first <= other.span.last
  }

  @pledges.all_with_key(it => it.version, made.version_id).to_list().any(((other_id, other)) => {
    other_id != id
      and other.maintainer_id == made.maintainer_id
      and other.span.first <= made.span.last
      and made.span.first <= other.span.last
  })
}

// Whether a working maintainer offered all of this pledge, for an edition that has its version and
// that this change extends to reach it.
fn takes_up_offer(before: State, after: State, made: Pledge) -> Bool {
  claim result
    == (before.departures.row(made.maintainer_id) is none and any id: Text {
      before.offers.row(id) is some(offer)
        and offer.version_id == made.version_id
        and is_part_taken_up(before, after, offer, made)
    })

  not before.departures.has(made.maintainer_id)
    and before.offers
      .all_with_key(it => it.version, made.version_id)
      .to_list()
      .any(((_, offer)) => is_part_taken_up(before, after, offer, made))
}

fn is_part_taken_up(before: State, after: State, offer: Offer, made: Pledge) -> Bool {
  offer.maintainer_id == made.maintainer_id
    and offer.note == made.note
    and offer.span.first <= made.span.first
    and made.span.last <= offer.span.last
    and before.versions.get(offer.version_id) is some(version)
    and version.edition_ids.has(offer.edition_id)
    and before.editions.get(offer.edition_id) is some(was)
    and after.editions.get(offer.edition_id) is some(now)
    and was.promised_until < now.promised_until
    and made.span.last <= now.promised_until
}

// Whether the offer's proposal adds all its months. This too reads the saved rows, and not share/.
fn State.would_add(self, offer: Offer) -> Bool {
  version = @versions.get(offer.version_id) else return false
  proposal = @proposals.get(offer.edition_id) else return false
  version.edition_ids.has(offer.edition_id)
    and @editions.has(offer.edition_id)
    and offer.span.first > version.upstream_until
    and offer.span.last <= proposal.until
    and not version.edition_ids.any(
      id => @editions.get(id) is some(edition) and offer.span.first <= edition.promised_until
    )
}

pub spec fn State.has_pledged(self, maintainer_id: Str, version_id: Str, span: Span) -> Bool {
  any id: Text {
    @pledges.row(id) is some(other)
      and other.version_id == version_id
      and other.maintainer_id == maintainer_id
      and other.span.first <= span.last
      and span.first <= other.span.last
  }
}

fn State.repeats_a_pledge(self, made: Offer) -> Bool {
  claim result == @has_pledged(made.maintainer_id, made.version_id, made.span)

  @pledges.all_with_key(it => it.version, made.version_id).to_list().any(((_, other)) => {
    other.maintainer_id == made.maintainer_id
      and other.span.first <= made.span.last
      and made.span.first <= other.span.last
  })
}

pub spec fn State.has_offered(self, id: Str, made: Offer) -> Bool {
  any other_id: Text {
    other_id != id
      and @offers.row(other_id) is some(other)
      and other.version_id == made.version_id
      and other.maintainer_id == made.maintainer_id
      and other.edition_id == made.edition_id
      and other.span.first <= made.span.last
      and made.span.first <= other.span.last
  }
}

fn State.repeats_another_offer(self, id: Str, made: Offer) -> Bool {
  claim result == @has_offered(id, made)

  @offers.all_with_key(it => it.version, made.version_id).to_list().any(((other_id, other)) => {
    other_id != id
      and other.maintainer_id == made.maintainer_id
      and other.edition_id == made.edition_id
      and other.span.first <= made.span.last
      and made.span.first <= other.span.last
  })
}

fn State.has_no_offer_twice(self) -> Bool {
  claim if result { @are_offers_apart() }

  saved = @offers.all().to_list()
  for done, (id, offer) in saved {
    invariant every (earlier_id, earlier) in saved[..done] { not @has_offered(earlier_id, earlier) }

    if @repeats_another_offer(id, offer) { return false }
  }

  true
}

// Whether `kept` is just the months of `whole` that have passed. Withdrawing uses `Span.before`, so
// this doesn't.
fn is_past_of(whole: Span, kept: Span?, this_month: Month) -> Bool {
  part = kept else return whole.first >= this_month
  part.first == whole.first and Int(part.last) == min(Int(whole.last), Int(this_month) - 1)
}

// Whether their absences are as they were, apart from the months of a lapse that has just ended.
fn records_absence(before: State, after: State, id: Str, this_month: Month) -> Bool {
  (was, now) = (before.absences_of(id), after.absences_of(id))

  // Nobody can pledge a month that has passed, so a lapse before their first pledge isn't kept.
  if after.pledges.count_by(it => it.maintainer, id) == 0 { return now == was }

  since = before.departures.get(id) else return now == was
  if after.departures.has(id) or since >= this_month { return now == was }

  added = now.last() else return false
  now[..now.size - 1] == was and added.first == since and Int(added.last) + 1 == Int(this_month)
}

// This takes a few lookups for each account, however many pledges or offers there are.
fn State.lapses_match(
  self,
  accounts: members.Members,
  total: Int,
  made_by: fn(Text) -> Int,
) -> Bool {
  var standing = 0
  for account in accounts.list().items {
    if account.role != Role.maintainer.rank() or account.disabled { continue }
    made = made_by(account.id)
    if made > 0 and @departures.has(account.id) { return false }
    standing += made
  }

  // All the others have to have lapsed, including any whose maker's account is gone.
  lapsed = @departures.all().keys().sum(id => made_by(id))
  standing + lapsed == total
}
