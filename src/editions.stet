// What a release lead does to the editions.
import calls { Edit, Seen }
import server/backend { Tx, User }
import ../share/months { Month }
import ../share/plan { EditionName }
import ../share/preview { Preview }
import ./access
import ./as_saved
import ./history
import ./offers
import ./plans
import ./proposals
import ./state { Edition, State }

export mutation add(
  user: User,
  edit db: State,
  edit tx: Tx,
  name: EditionName,
  promised_until: Month,
) -> Text {
  access.permit(user, :change_editions)
  id = tx.new_id()
  check_name_is_free(db, id, name)
  check_has_not_passed(promised_until, tx.now)
  db.editions.insert(id, Edition { name, promised_until })
  history.record(edit db, edit tx, "added {name}, promised through {promised_until.label()}")
  id
}

export mutation rename(
  user: User,
  edit db: State,
  edit tx: Tx,
  id: Text,
  change: Edit<EditionName>,
) -> EditionName {
  access.permit(user, :change_editions)
  saved = access.edition(db, user, id)
  name = change.over(saved.name)
  if name == saved.name { return name }

  check_name_is_free(db, id, name)
  db.editions.put(id, Edition { ..saved, name })
  history.record(edit db, edit tx, "renamed {saved.name} to {name}")
  name
}

// This takes the preview that the lead saw, so they can't open a gap or take up an offer that they
// weren't shown.
export mutation change_promise(user: User, edit db: State, edit tx: Tx, seen: Seen<Preview>) {
  spec shown = seen.value

  // What they saw is the preview of the plan as it's saved now.
  claim if succeeds {
    as_saved.is_edition(old db, shown.edition) and any plans.read returned current {
      as_saved.is_plan(old db, old tx.now, current)
        and shown == Preview(current, shown.edition, shown.until)
    }
  }

  // And the plan changes in just the way that was previewed.
  claim if succeeds {
    db.editions.row(shown.edition.id)
        == Edition { name: shown.edition.name, promised_until: shown.until }
      and db.editions.differs_only_at((old db).editions, shown.edition.id)
      and identical(db, State {
        ..old db,
        editions: db.editions,
        proposals: db.proposals,
        offers: db.offers,
        pledges: db.pledges,
        history: db.history,
      })
  }

  access.permit(user, :change_editions)
  (edition, until) = (plans.read_edition(db, user, seen.value.edition.id), seen.value.until)
  check_has_not_passed(until, tx.now)
  seen.check_unchanged(
    Preview(plans.read(db, user, tx.now), edition, until),
    message: "The plan has changed since this preview. Look at it again before you decide.",
  )
  if until == edition.promised_until { return }

  db.editions.put(edition.id, Edition { name: edition.name, promised_until: until })
  verb = if until < edition.promised_until { "shortened" } else { "extended" }
  deed = "{verb} {edition.name} from {edition.promised_until.label()} to {until.label()}"
  history.record(edit db, edit tx, deed + proposals.describe_end(db, edition.id))
  offers.take_up(edit db, edit tx, seen.value.take_ups)
  proposals.end(edit db, edition.id)
}

// Its versions stay listed, and so do their pledges.
export mutation remove(
  user: User,
  edit db: State,
  edit tx: Tx,
  seen: Seen<plan.Edition>,
  offer_count: Int = 0,
) {
  access.permit(user, :change_editions)
  edition = plans.read_edition(db, user, seen.value.id)
  seen.check_unchanged(edition)
  proposals.check_offer_count(db, edition.id, offer_count)
  for version_id in db.versions.all_with_key(it => it.edition, edition.id).keys() {
    _ = db.versions.update(
      version_id,
      version => version.edition_ids.retain(id => id != edition.id),
    )
  }

  db.editions.remove(edition.id)
  history.record(edit db, edit tx, "removed {edition.name}{proposals.describe_end(db, edition.id)}")
  proposals.end(edit db, edition.id)
}

fn check_name_is_free(db: State, id: Str, name: Str) {
  (other_id, other) = db.editions.find(it => it.name, state.name_key(name)) else return
  if other_id != id {
    fail calls.invalid("There's already an edition called {other.name}.")
  }
}

fn check_has_not_passed(promised_until: Month, now: Moment) {
  if promised_until < months.at(now) {
    fail calls.invalid("{promised_until.label()} has already passed.", field: "promised_until")
  }
}
