// Reads the plan. The page works out its charts and figures from this, with the code in share/.
import extra/text_order
import server/backend { Now, User }
import ../share/months { Month }
import ../share/plan { Edition, Offer, Plan, Pledge, Proposal, Version }
import ./access
import ./account
import ./specs/saved_plan
import ./state { State }

export query current(user: User, db: State, now: Now) -> Plan {
  claim succeeds and saved_plan.is_plan(db, now, result)

  read(db, user, now)
}

// A version, with the little that its screen needs from the rest of the plan.
pub data VersionPage { this_month: Month, editions: List<Edition>, version: Version }

export query version(user: User, db: State, now: Now, id: Text) -> VersionPage {
  claim succeeds == (db.versions.row(id) is not none)
  claim if succeeds {
    result.this_month == months.at(now)
      and saved_plan.are_all_editions(db, result.editions)
      and result.version.id == id
      and saved_plan.is_version(db, result.version)
  }

  VersionPage {
    this_month: months.at(now),
    editions: editions(db, user),
    version: read_version(db, user, id),
  }
}

pub data EditionPage { current: Plan, edition: Edition }

export query edition(user: User, db: State, now: Now, id: Text) -> EditionPage {
  claim succeeds == (db.editions.row(id) is not none)
  claim if succeeds {
    saved_plan.is_plan(db, now, result.current)
      and result.edition.id == id
      and saved_plan.is_edition(db, result.edition)
  }

  EditionPage { current: read(db, user, now), edition: read_edition(db, user, id) }
}

pub fn read(db: State, user: User, now: Moment) -> Plan {
  claim saved_plan.is_plan(db, now, result)

  all_editions = editions(db, user)
  var versions =
    access.versions(db, user).map(((id, saved)) => shown(db, user, id, saved, all_editions))

  // A proof knows that this sort loses nothing, which it doesn't of `text_order.sort_by`.
  versions.sort_by(it => text_order.sort_key(it.title()))
  Plan {
    this_month: months.at(now),
    editions: all_editions,
    versions,
    proposals: proposals(db, user),
  }
}

pub fn read_version(db: State, user: User, id: Str) -> Version {
  claim succeeds == (db.versions.row(id) is not none)
  claim if succeeds { result.id == id and saved_plan.is_version(db, result) }

  shown(db, user, id, access.version(db, user, id), editions(db, user))
}

pub fn read_edition(db: State, user: User, id: Str) -> Edition {
  saved = access.edition(db, user, id)
  Edition { id, name: saved.name, promised_until: saved.promised_until }
}

fn editions(db: State, user: User) -> List<Edition> {
  claim saved_plan.are_all_editions(db, result)

  access.editions(db, user)
    .map(((id, saved)) => Edition { id, name: saved.name, promised_until: saved.promised_until })
    .sorted_by(edition => (Int(edition.promised_until), edition.name[..]))
}

fn proposals(db: State, user: User) -> List<Proposal> {
  claim saved_plan.are_all_proposals(db, result)

  access.proposals(db, user)
    .map(((edition_id, saved)) => Proposal { edition_id, until: saved.until })
}

fn shown(db: State, user: User, id: Str, saved: state.Version, all_editions: [Edition]) -> Version {
  claim result.id == id
  claim if db.versions.row(id) == saved and saved_plan.are_all_editions(db, all_editions) {
    saved_plan.is_version(db, result)
  }

  Version {
    id,
    package: saved.package,
    number: saved.number,
    upstream_until: saved.upstream_until,
    note: saved.note,
    editions: all_editions.filter(edition => saved.edition_ids.has(edition.id)),
    pledges: pledges(db, user, id),
    offers: offers(db, user, id),
  }
}

fn pledges(db: State, user: User, version_id: Str) -> List<Pledge> {
  claim saved_plan.are_pledges_of(db, version_id, result)

  found = access.pledges(db, user, version_id).map(((id, saved)) => Pledge {
    id,
    maintainer_id: saved.maintainer_id,
    maintainer: account.name_of(db, saved.maintainer_id),
    span: saved.span,
    note: saved.note,
    lapses: access.departure(db, user, saved.maintainer_id),
    absences: access.absences(db, user, saved.maintainer_id),
  })

  found.sorted_by(pledge => Int(pledge.span.first))
}

fn offers(db: State, user: User, version_id: Str) -> List<Offer> {
  claim saved_plan.are_offers_of(db, version_id, result)

  found = access.offers(db, user, version_id).map(((id, saved)) => Offer {
    id,
    edition_id: saved.edition_id,
    maintainer_id: saved.maintainer_id,
    maintainer: account.name_of(db, saved.maintainer_id),
    span: saved.span,
    note: saved.note,
    counts: access.departure(db, user, saved.maintainer_id) is none,
  })

  found.sorted_by(offer => Int(offer.span.first))
}
