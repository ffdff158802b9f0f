// Which versions have to go with an edition. The claims in editions.stet and leftovers.stet say
// that they do.
import ../../share/plan { Plan, Version }
import ../proposals
import ../state { State }
import ./saved_plan { is_plan, is_version }

// Whether the version is in this edition and no other, and has no pledge, and no offer that would
// outlast the edition's proposal.
pub spec fn is_leftover(db: State, edition_id: Str, version_id: Str) -> Bool {
  db.versions.row(version_id) is some(saved)
    and saved.edition_ids.has(edition_id)
    and (every id in saved.edition_ids { id == edition_id })
    and (every id: Text { db.pledges.row(id)?.version_id != version_id })
    and every id: Text {
      if db.offers.row(id) is some(offer) and offer.version_id == version_id {
        offer.edition_id == edition_id
      }
    }
}

// The list has each of the edition's leftovers once, and nothing else.
pub spec fn are_leftovers(db: State, edition_id: Str, ids: [Text]) -> Bool {
  ids.all_distinct(it => it) and every id: Text { ids.has(id) == is_leftover(db, edition_id, id) }
}

// The leftovers are gone, and every other version is as it was, but for being out of the edition.
pub spec fn are_versions_after(before: State, edition_id: Str, after: State) -> Bool {
  every id: Text {
    if before.versions.row(id) is some(was) and not is_leftover(before, edition_id, id) {
      after.versions.row(id) is some(now) and is_taken_out(was, edition_id, now)
    } else {
      after.versions.row(id) is none
    }
  }
}

pub spec fn is_taken_out(was: state.Version, edition_id: Str, now: state.Version) -> Bool {
  now == state.Version { ..was, edition_ids: now.edition_ids }
    and now.edition_ids == was.edition_ids.filter(id => id != edition_id)
}

// This counts by the indexes, as the store's rules do.
pub spec fn has_no_pledge_or_offer(db: State, version_id: Str) -> Bool {
  db.pledges.count_by(it => it.version, version_id) == 0
    and db.offers.count_by(it => it.version, version_id) == 0
}

// The page counts just the versions that the server would remove. It can't see an edition that
// doesn't exist, but the store checks that no version has one.
pub proof fn the_page_finds_the_leftovers(db: State, now: Moment, shown: Plan, edition_id: Str) {
  require is_plan(db, now, shown)
  require every id: Text {
    if db.versions.row(id) is some(saved) {
      every it in saved.edition_ids { db.editions.row(it) is not none }
    }
  }

  claim are_leftovers(db, edition_id, shown.leftover_ids(edition_id))

  prove every version in shown.versions {
    version.goes_with(edition_id) == is_leftover(db, edition_id, version.id)
  } by {
    a_version_goes_as_saved(db, version, edition_id)
  }
}

// ## Lemmas

proof fn a_version_goes_as_saved(db: State, shown: Version, edition_id: Str) {
  require is_version(db, shown)
  require db.versions.row(shown.id) is some(saved)
    and every id in saved.edition_ids { db.editions.row(id) is not none }
  claim shown.goes_with(edition_id) == is_leftover(db, edition_id, shown.id)

  if not shown.pledges.is_empty() {
    prove db.pledges.row(shown.pledges[0].id)?.version_id == shown.id
  }
}

pub proof fn nothing_refers_to_leftovers(
  before: State,
  edition_id: Str,
  ids: [Text],
  after: State,
) {
  require are_leftovers(before, edition_id, ids)
    and identical(after.pledges, before.pledges)
    and proposals.has_ended(before, edition_id, after)
  claim every id in ids { has_no_pledge_or_offer(after, id) }

  prove every id in ids { has_no_pledge_or_offer(after, id) } by {
    prove is_leftover(before, edition_id, id)
    nothing_refers_to(after, id)
  }
}

proof fn nothing_refers_to(db: State, version_id: Str) {
  require every id: Text {
    db.pledges.row(id)?.version_id != version_id and db.offers.row(id)?.version_id != version_id
  }

  claim has_no_pledge_or_offer(db, version_id)

  prove every id in db.pledges.rows_with(it => it.version, version_id).keys() {
    db.pledges.row(id)?.version_id == version_id
  }

  prove every id in db.offers.rows_with(it => it.version, version_id).keys() {
    db.offers.row(id)?.version_id == version_id
  }
}
