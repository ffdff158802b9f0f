// Clearing away the package versions that go with an edition when it's removed.
import calls
import ./specs/removals
import ./state { State }

part proofs/leftovers

// Removes the edition's leftovers, and takes its other versions out of it. `told` has the ids of
// the versions that the lead was told would go, in any order.
pub fn clear(edit db: State, edition_id: Str, told: [Text]) {
  claim succeeds == removals.are_leftovers(old db, edition_id, told)
  claim if fails {
    identical(db, old db)
  } else {
    identical(db, State { ..old db, versions: db.versions })
      and removals.are_versions_after(old db, edition_id, db)
      and db.versions.size() == (old db).versions.size() - told.size
  }

  if not are_same(find(db, edition_id), told) {
    fail calls.invalid(
      "The versions that would go have changed since you were asked. Look at them again before you decide."
    )
  }

  remove_versions(edit db, told)
  empty_edition(edit db, edition_id)
}

fn find(db: State, edition_id: Str) -> List<Text> {
  claim removals.are_leftovers(db, edition_id, result)

  db.versions
    .all_with_key(it => it.edition, edition_id)
    .keys()
    .filter(id => goes_with(db, edition_id, id))
}

// Removing a version would take its pledges and offers from their makers, so it stays if it has
// any. The exception is an offer for this edition's proposal, which ends anyway.
fn goes_with(db: State, edition_id: Str, version_id: Str) -> Bool {
  claim if db.versions.row(version_id) is some(saved) and saved.edition_ids.has(edition_id) {
    result == removals.is_leftover(db, edition_id, version_id)
  }

  version = db.versions.get(version_id) else return false
  version.edition_ids.all(id => id == edition_id)
    and db.pledges.count_by(it => it.version, version_id) == 0
    and db.offers
      .all_with_key(it => it.version, version_id)
      .to_list()
      .all(((_, offer)) => offer.edition_id == edition_id)
}

fn are_same(found: [Text], told: [Text]) -> Bool {
  proved require found.all_distinct(it => it)
  claim result == (told.all_distinct(it => it) and every id: Text { told.has(id) == found.has(id) })

  proof sorting_shows_the_same_ids(found, told)
  found.sorted() == told.sorted()
}

fn remove_versions(edit db: State, ids: [Text]) {
  proved require ids.all_distinct(it => it) and every id in ids { db.versions.row(id) is not none }
  claim identical(db, State { ..old db, versions: db.versions })
  claim db.versions.size() == (old db).versions.size() - ids.size
  claim every id: Text {
    db.versions.row(id) == if ids.has(id) { none } else { (old db).versions.row(id) }
  }

  for done, gone in ids {
    invariant db.versions.size() == (old db).versions.size() - done
    invariant every id: Text {
      db.versions.row(id) == if ids[..done].has(id) { none } else { (old db).versions.row(id) }
    }

    prove not ids[..done].has(gone)
    db.versions.remove(gone)
  }
}

fn empty_edition(edit db: State, edition_id: Str) {
  claim identical(db, State { ..old db, versions: db.versions })
  claim db.versions.size() == (old db).versions.size()
  claim every id: Text {
    if (old db).versions.row(id) is some(was) {
      db.versions.row(id) is some(now) and removals.is_taken_out(was, edition_id, now)
    } else {
      db.versions.row(id) is none
    }
  }

  ids = db.versions.all_with_key(it => it.edition, edition_id).keys()
  for done, kept in ids {
    invariant db.versions.size() == (old db).versions.size()
    invariant every id: Text {
      if (old db).versions.row(id) is some(was) and ids[..done].has(id) {
        db.versions.row(id) is some(now) and removals.is_taken_out(was, edition_id, now)
      } else {
        db.versions.row(id) == (old db).versions.row(id)
      }
    }

    _ = db.versions.update(kept, version => version.edition_ids.retain(id => id != edition_id))
  }
}

// What the history adds to the removal of an edition.
pub fn describe(count: Int) -> Text {
  if count == 0 { " and no versions" } else { " and {count.with_noun("version", "versions")}" }
}
