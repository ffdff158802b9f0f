// Clearing away the package versions that go with an edition when it's removed.
import calls
import ./state { State }

// Removes the edition's leftovers, and takes its other versions out of it. `told` has the ids of
// the versions that the lead was told would go, in any order.
pub fn clear(edit db: State, edition_id: Str, told: [Text]) {
  ids = db.versions.all_with_key(it => it.edition, edition_id).keys()
  if ids.filter(id => goes_with(db, edition_id, id)).sorted() != told.sorted() {
    fail calls.invalid(
      "The versions that would go have changed since you were asked. Look at them again before you decide."
    )
  }

  for id in told { db.versions.remove(id) }
  for id in ids {
    _ = db.versions.update(id, version => version.edition_ids.retain(it => it != edition_id))
  }
}

// Removing a version would take its pledges and offers from their makers, so it stays if it has
// any. The exception is an offer for this edition's proposal, which ends anyway.
fn goes_with(db: State, edition_id: Str, version_id: Str) -> Bool {
  version = db.versions.get(version_id) else return false
  version.edition_ids.all(id => id == edition_id)
    and db.pledges.count_by(it => it.version, version_id) == 0
    and db.offers
      .all_with_key(it => it.version, version_id)
      .to_list()
      .all(((_, offer)) => offer.edition_id == edition_id)
}

// What the history adds to the removal of an edition.
pub fn describe(count: Int) -> Text {
  if count == 0 { " and no versions" } else { " and {count.with_noun("version", "versions")}" }
}
