// What a release lead does to the editions.
import calls { Edit, Seen }
import server/backend { Tx, User }
import ../share/months { Month }
import ../share/names { EditionName }
import ../share/offering { TakeUp }
import ../share/plan
import ../share/preview { Preview }
import ./access
import ./history
import ./leftovers
import ./offers
import ./plans
import ./proposals
import ./roles { Role }
import ./specs/extensions
import ./specs/removals
import ./specs/saved_plan
import ./specs/saved_rows
import ./state { Edition, State }

export mutation add(
  user: User,
  edit db: State,
  edit tx: Tx,
  name: EditionName,
  promised_until: Month,
) -> Text {
  access.permit(user, :change_editions)
  id = tx.new_id()
  check_new_name(db, id, name)
  check_has_not_passed(promised_until, tx.now)
  db.editions.insert(id, Edition { name, promised_until })
  history.record(edit db, edit tx, "added {name}, promised through {promised_until.label()}")
  id
}

export mutation rename(
  user: User,
  edit db: State,
  edit tx: Tx,
  id: Text,
  change: Edit<EditionName>,
) -> EditionName {
  access.permit(user, :change_editions)
  saved = access.edition(db, user, id)
  name = change.over(saved.name)
  if name == saved.name { return name }

  check_new_name(db, id, name)
  db.editions.put(id, Edition { ..saved, name })
  history.record(edit db, edit tx, "renamed {saved.name} to {name}")
  name
}

// This takes the preview that the lead saw, so they can't open a gap or take up an offer that they
// weren't shown.
export mutation change_promise(user: User, edit db: State, edit tx: Tx, seen: Seen<Preview>) {
  spec shown = seen.value

  // What they saw is the preview of the plan as it's saved now.
  claim if succeeds {
    saved_plan.is_edition(old db, shown.edition) and any plans.read returned saved {
      saved_plan.is_plan(old db, old tx.now, saved)
        and shown == Preview(saved, shown.edition, shown.until)
    }
  }

  // And the plan changes in just the way that was previewed.
  claim if succeeds {
    extensions.has_new_promise(old db, shown.edition, shown.until, db)
  }

  claim if fails or shown.until == shown.edition.promised_until {
    identical(db, old db)
  } else {
    user.role == Role.lead.rank()
      and extensions.has_settled_offers(old db, shown.edition.id, shown.take_ups, db)
  }

  // So the gaps that are left are those that it foresaw. An absence has only months that have
  // passed, unless the clock has been put back.
  claim if succeeds and shown.until != shown.edition.promised_until {
    any plans.read returned saved {
      saved_plan.is_plan(old db, old tx.now, saved) and every version in saved.versions {
        every month: Month {
          if month >= saved.this_month and not saved_rows.has_absence_in(old db, month) {
            saved_rows.is_gap(db, version.id, month)
              == preview.would_be_gap(version, shown.edition.id, shown.until, month)
          }
        }
      }
    }
  }

  // The harm to rule out is that a lead holds someone to a month that they didn't offer.
  claim every id: Text {
    if succeeds and db.pledges.row(id) != (old db).pledges.row(id) {
      (old db).pledges.row(id) is none
        and db.pledges.row(id) is some(made)
        and extensions.was_offered(
          old db,
          made,
          shown.edition.id,
          shown.until,
          months.at(old tx.now),
        )
    }
  }

  // These follow from the claims above, but the proofs of the store's rules are unsteady without
  // them.
  claim every id: Text {
    if (old db).pledges.row(id) is none and db.pledges.row(id) is some(made) {
      made.span.first >= months.at(old tx.now) and db.carries_alone(made.version_id, made.span)
    }
  }

  claim every id: Text {
    db.proposals.row(id) is none or db.proposals.row(id) == (old db).proposals.row(id)
  }

  access.permit(user, :change_editions)
  (edition, until) = (plans.read_edition(db, user, seen.value.edition.id), seen.value.until)
  check_has_not_passed(until, tx.now)
  current = plans.read(db, user, tx.now)
  change = Preview(current, edition, until)
  seen.check_unchanged(
    change,
    message: "The plan has changed since this preview. Look at it again before you decide.",
  )
  if until == edition.promised_until { return }

  proof extensions.a_preview_takes_up_saved_offers(
    db, current.versions, change.take_ups, edition.id, until, current.this_month,
  )
  save_new_promise(edit db, edit tx, edition, until, change.take_ups)
  proof extensions.the_previewed_gaps_are_saved(
    old db,
    current.versions,
    change.take_ups,
    db,
    edition.id,
    until,
    current.this_month,
  )
  proof extensions.new_pledges_were_offered(
    old db,
    change.take_ups,
    db,
    edition.id,
    until,
    current.this_month,
  )
}

// This also takes up the offers that are listed, and ends the edition's proposal.
fn save_new_promise(
  edit db: State,
  edit tx: Tx,
  edition: plan.Edition,
  until: Month,
  take_ups: [TakeUp],
) {
  proved require extensions.are_offered(db, edition.id, take_ups)
  claim extensions.has_new_promise(old db, edition, until, db)
  claim extensions.has_settled_offers(old db, edition.id, take_ups, db)

  db.editions.put(edition.id, Edition { name: edition.name, promised_until: until })
  verb = if until < edition.promised_until { "shortened" } else { "extended" }
  deed = "{verb} {edition.name} from {edition.promised_until.label()} to {until.label()}"
  history.record(edit db, edit tx, deed + proposals.describe_end(db, edition.id))
  offers.take_up(edit db, edit tx, edition.id, take_ups)
  proposals.end(edit db, edition.id)
}

// This takes the number of offers that the lead was told would end, and the versions that they were
// told would go.
export mutation remove(
  user: User,
  edit db: State,
  edit tx: Tx,
  seen: Seen<plan.Edition>,
  offer_count: Int = 0,
  leftover_ids: List<Text> = [],
) {
  spec removed = seen.value

  // A lead whose question is still true is never refused, and anyone else is.
  claim succeeds
    == (user.role == Role.lead.rank()
      and saved_plan.is_edition(old db, removed)
      and (old db).offers.count_by(it => it.edition, removed.id) == offer_count
      and removals.are_leftovers(old db, removed.id, leftover_ids))

  // The edition and its leftovers go together or not at all, and as many go as the lead was told.
  claim if fails {
    identical(db, old db)
  } else {
    db.editions.row(removed.id) is none
      and db.editions.differs_only_at((old db).editions, removed.id)
      and removals.are_versions_after(old db, removed.id, db)
      and db.versions.size() == (old db).versions.size() - leftover_ids.size
      and proposals.has_ended(old db, removed.id, db)
      and history.is_kept(old db, db)
      and identical(db, State {
        ..old db,
        editions: db.editions,
        versions: db.versions,
        proposals: db.proposals,
        offers: db.offers,
        history: db.history,
      })
  }

  // The harms to rule out are that another edition loses a version, and that one goes unannounced.
  claim every id: Text {
    if (old db).versions.row(id) is some(was) {
      (db.versions.row(id) is not none or leftover_ids.has(id)) and every other in was.edition_ids {
        other == removed.id or (db.versions.row(id) is some(now) and now.edition_ids.has(other))
      }
    }
  }

  // Nor is any pledge or offer left without its version.
  claim if succeeds {
    every id in leftover_ids { removals.has_no_pledge_or_offer(db, id) }
  }

  access.permit(user, :change_editions)
  edition = plans.read_edition(db, user, seen.value.id)
  seen.check_unchanged(edition)
  proposals.check_offer_count(db, edition.id, offer_count)
  leftovers.clear(edit db, edition.id, leftover_ids)
  remove_with_proposal(edit db, edit tx, edition, leftover_ids.size)
  proof removals.nothing_refers_to_leftovers(old db, edition.id, leftover_ids, db)
  prove every id in leftover_ids { removals.has_no_pledge_or_offer(db, id) }
}

// Its versions have to be out of it already. `leftover_count` is how many went, for the history.
fn remove_with_proposal(edit db: State, edit tx: Tx, edition: plan.Edition, leftover_count: Int) {
  claim db.editions.row(edition.id) is none
    and db.editions.differs_only_at((old db).editions, edition.id)
    and identical(db, State {
      ..old db,
      editions: db.editions,
      proposals: db.proposals,
      offers: db.offers,
      history: db.history,
    })

  claim proposals.has_ended(old db, edition.id, db)
  claim history.is_kept(old db, db)

  db.editions.remove(edition.id)
  deed = "removed {edition.name}{leftovers.describe(leftover_count)}"
  history.record(edit db, edit tx, deed + proposals.describe_end(db, edition.id))
  proposals.end(edit db, edition.id)
}

fn check_new_name(db: State, id: Str, name: Str) {
  if names.flaw(name) is some(flaw) { fail calls.invalid(flaw.reason) }
  (other_id, other) = db.editions.find(it => it.name, names.name_key(name)) else return
  if other_id != id {
    fail calls.invalid("There's already an edition called {other.name}.")
  }
}

fn check_has_not_passed(promised_until: Month, now: Moment) {
  if promised_until < months.at(now) {
    fail calls.invalid("{promised_until.label()} has already passed.", field: "promised_until")
  }
}
