// What the server saves. Rows are held in memory, and each change is synced to a log on disk before
// the reply is sent. The rules that a change has to pass are in rules/, with a file for each
// subject.
import server/members
import server/saved_state
import server/store
import ../share/months { Month }
import ../share/names { EditionName, flaw, name_key, PackageName, UserName, VersionNumber }
import ../share/plan { Note }
import ../share/spans { Span }
import ./roles { Role }

part rules/names, rules/people, rules/versions, rules/pledges, rules/proposals, rules/offers

// This isn't unique, since an earlier release let two people have the same name.
pub data NameIndexes { name: store.Index<Text> }

pub NameIndexes is store.Indexes<Text, UserName> {
  fn add_keys(edit self, _id: Text, name: UserName) { @name.add(name_key(name)) }
}

pub data Edition { name: EditionName, promised_until: Month }

pub data EditionIndexes { name: store.Index<Text> }

pub EditionIndexes is store.Indexes<Text, Edition> {
  fn add_keys(edit self, _id: Text, edition: Edition) { @name.add_unique(name_key(edition.name)) }
}

// A version is one row, however many editions have it.
pub data Version {
  package: PackageName,
  number: VersionNumber,
  upstream_until: Month,
  note: Note,
  edition_ids: List<Text>,
}

pub fn Version.title(self) -> Text { names.title(@package, @number) }
pub fn Version.title_key(self) -> Text { name_key(@title()) }

pub data VersionIndexes { title: store.Index<Text>, edition: store.Index<Text> }

pub VersionIndexes is store.Indexes<Text, Version> {
  fn add_keys(edit self, _id: Text, version: Version) {
    claim every id: Text {
      @edition.has(id) == ((old @edition).has(id) or version.edition_ids.has(id))
    }

    @title.add_unique(version.title_key())
    for edition_id in version.edition_ids { @edition.add(edition_id) }
  }
}

pub data Pledge { version_id: Text, maintainer_id: Text, span: Span, note: Note }

pub data PledgeIndexes { version: store.Index<Text>, maintainer: store.Index<Text> }

pub PledgeIndexes is store.Indexes<Text, Pledge> {
  fn add_keys(edit self, _id: Text, pledge: Pledge) {
    @version.add(pledge.version_id)
    @maintainer.add(pledge.maintainer_id)
  }
}

pub data Proposal { until: Month }

pub data Offer { edition_id: Text, version_id: Text, maintainer_id: Text, span: Span, note: Note }

pub data OfferIndexes {
  edition: store.Index<Text>,
  version: store.Index<Text>,
  maintainer: store.Index<Text>,
}

pub OfferIndexes is store.Indexes<Text, Offer> {
  fn add_keys(edit self, _id: Text, offer: Offer) {
    @edition.add(offer.edition_id)
    @version.add(offer.version_id)
    @maintainer.add(offer.maintainer_id)
  }
}

pub data Event { at: Moment, author_id: Text, deed: Text }

// The months that passed during each earlier lapse of someone's pledges.
pub data Absences { spans: List<Span> }

// Everyone who has an account may see all of these rows, so none of them is private.
pub type State {
  // By user id. Show these to others, and not email addresses.
  pub names: store.Table<Text, UserName, store.InMemory, NameIndexes> = store.Table(),
  pub editions: store.Table<Text, Edition, store.InMemory, EditionIndexes> = store.Table(),
  pub versions: store.Table<Text, Version, store.InMemory, VersionIndexes> = store.Table(),
  pub pledges: store.Table<Text, Pledge, store.InMemory, PledgeIndexes> = store.Table(),
  pub history: store.Table<Text, Event> = store.Table(),

  // By user id, the month since which an account hasn't been a working maintainer's.
  pub departures: store.Table<Text, Month> = store.Table(),
  pub absences: store.Table<Text, Absences> = store.Table(),   // by user id
  pub proposals: store.Table<Text, Proposal> = store.Table(),  // by edition id
  pub offers: store.Table<Text, Offer, store.InMemory, OfferIndexes> = store.Table(),

  // By user id, the lead who last sent them an invitation. An earlier release didn't record that.
  pub inviters: store.Table<Text, Text> = store.Table(),
}

pub State is store.Tables

pub fn State.absences_of(self, user_id: Str) -> List<Span> { @absences.get(user_id)?.spans else [] }

pub const database = saved_state.Database<State>.new()

// Users sign in with an email address that they've shown is theirs. Their session is in a cookie.
pub const store_options: saved_state.Options = saved_state.Options {
  members: members.Options {
    token_transport: :cookie,
    names: :confirmed_emails,
    // So that a lead who leaves can be removed by another.
    top_role: Role.lead.rank(),
  },
}

pub State is saved_state.Stored {
  keeps_members = true
  keeps_jobs = true
  staff_role = Role.lead.rank()  // The lowest rank for an export that takes `Staff`.

  // This runs after every change, whichever mutation or job made it. If a rule is broken,
  // nothing is saved. state.tests breaks each one on purpose.
  fn rules(before: State, after: State, edit tx: saved_state.Tx) {
    // A new table won't compile until it's listed here, so that its rules aren't forgotten.
    State {
      names: _,
      editions: _,
      versions: _,
      pledges: _,
      history,
      departures: _,
      absences: _,
      proposals: _,
      offers: _,
      inviters: _,
    } = after

    check_names(before, after, edit tx)
    check_people(before, after, edit tx)
    check_editions_and_versions(before, after, edit tx)
    check_pledges(before, after, edit tx)
    check_proposals(before, after, edit tx)
    check_offers(before, after, edit tx)

    history_is_fixed = history.all_old_rows(before.history, _ => false)
    kept_history_is_fixed = tx.keeps_rule("the history is never edited", history_is_fixed)
    proved require kept_history_is_fixed
  }

  fn invariants(before: State, after: State, edit checks: saved_state.Checks) {
    State { editions, versions, pledges, proposals, offers, .. } = after
    editions_exist = versions.all_new_values(
      before.versions,
      version => version.edition_ids,
      ids => ids.all(id => editions.has(id)),
    )
      and editions.all_changes(
        before.editions,
        (id, _, _) => editions.has(id) or versions.count_by(it => it.edition, id) == 0,
      )
    checks.guard_rule("a version's editions exist", editions_exist)

    versions_exist = pledges.all_new_values(
      before.pledges,
      pledge => pledge.version_id,
      id => versions.has(id),
    )
      and versions.all_changes(
        before.versions,
        (id, _, _) => versions.has(id) or pledges.count_by(it => it.version, id) == 0,
      )
    kept_pledged_versions = checks.keeps_rule("a pledge's version exists", versions_exist)
    proved require kept_pledged_versions

    offers_belong = offers.all_changes(before.offers, (_, _, new_offer) => {
      offer = new_offer else return true
      versions.has(offer.version_id) and proposals.has(offer.edition_id)
    })
      and versions.all_changes(
        before.versions,
        (id, _, _) => versions.has(id) or offers.count_by(it => it.version, id) == 0,
      )
      and proposals.all_changes(
        before.proposals,
        (id, _, _) => proposals.has(id) or offers.count_by(it => it.edition, id) == 0,
      )
    kept_offered = checks.keeps_rule("an offer's version and proposal exist", offers_belong)
    proved require kept_offered

    // `rules` keeps this true, so it's only tested on a start's rows, or on the first offers.
    are_apart = before.offers.size() > 0 or after.has_no_offer_twice()
    checks.guard_rule("nobody has offered a month of a version twice for one proposal", are_apart)
    proved require if before.are_offers_apart() and checks.have_passed() {
      after.are_offers_apart()
    }
  }
}
