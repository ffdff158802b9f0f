// Proposing an extension, so that cover can be lined up before it's promised.
import calls { Edit, Seen }
import server/backend { Tx, User }
import ../share/months { Month }
import ../share/plan
import ./access
import ./history
import ./state { Edition, Proposal, State }

export mutation make(user: User, edit db: State, edit tx: Tx, edition_id: Text, until: Month) {
  claim identical(db, State { ..old db, proposals: db.proposals, history: db.history })

  access.permit(user, :propose)
  edition = access.edition(db, user, edition_id)
  if db.proposals.has(edition_id) { fail calls.invalid("{edition.name} already has a proposal.") }
  check_extends(edition, until, tx.now)
  db.proposals.insert(edition_id, Proposal { until })
  history.record(edit db, edit tx, "proposed extending {edition.name} to {until.label()}")
}

export mutation move(
  user: User,
  edit db: State,
  edit tx: Tx,
  edition_id: Text,
  change: Edit<Month>,
) -> Month {
  claim identical(db, State { ..old db, proposals: db.proposals, history: db.history })

  access.permit(user, :propose)
  (edition, was) = (access.edition(db, user, edition_id), access.proposal(db, user, edition_id))
  until = change.over(was.until)
  if until == was.until { return until }

  check_extends(edition, until, tx.now)
  db.proposals.put(edition_id, Proposal { until })
  deed = "moved the proposal for {edition.name} from {was.until.label()} to {until.label()}"
  history.record(edit db, edit tx, deed)
  until
}

export mutation drop(
  user: User,
  edit db: State,
  edit tx: Tx,
  seen: Seen<plan.Proposal>,
  offer_count: Int,
) {
  claim identical(db, State {
    ..old db,
    proposals: db.proposals,
    offers: db.offers,
    history: db.history,
  })

  access.permit(user, :propose)
  edition_id = seen.value.edition_id
  (edition, saved) = (access.edition(db, user, edition_id), access.proposal(db, user, edition_id))
  seen.check_unchanged(plan.Proposal { edition_id, until: saved.until })
  check_offer_count(db, edition_id, offer_count)
  deed = "dropped the proposal to extend {edition.name} to {saved.until.label()}"
  history.record(edit db, edit tx, "{deed}{describe_offers(db, edition_id)}")
  end(edit db, edition_id)
}

// The edition's proposal and its offers are gone, and all the others are as they were.
pub spec fn has_ended(before: State, edition_id: Str, after: State) -> Bool {
  after.proposals.row(edition_id) is none
    and after.proposals.differs_only_at(before.proposals, edition_id)
    and after.offers.count_by(it => it.edition, edition_id) == 0
    and every id: Text {
      after.offers.row(id)
        == if before.offers.row(id)?.edition_id == edition_id {
          none
        } else {
          before.offers.row(id)
        }
    }
}

// Ends the edition's proposal, if it has one, and all its offers.
pub fn end(edit db: State, edition_id: Str) {
  claim identical(db, State { ..old db, proposals: db.proposals, offers: db.offers })
  claim has_ended(old db, edition_id, db)

  ids = db.offers.all_with_key(it => it.edition, edition_id).keys()
  for done, ended in ids {
    invariant every id: Text {
      db.offers.row(id) == if ids[..done].has(id) { none } else { (old db).offers.row(id) }
    }

    db.offers.remove(ended)
  }

  prove every id in db.offers.rows_with(it => it.edition, edition_id).keys() {
    db.offers.row(id)?.edition_id == edition_id
  }

  db.proposals.remove(edition_id)
}

// Offers end for good, so a lead can't end more of them than they were told.
pub fn check_offer_count(db: State, edition_id: Str, told: Int) {
  if db.offers.count_by(it => it.edition, edition_id) != told {
    fail calls.invalid(
      "The offers have changed since you were asked. Look at them again before you decide."
    )
  }
}

// What the history adds to a deed that's about to end the edition's proposal.
pub fn describe_end(db: State, edition_id: Str) -> Text {
  if not db.proposals.has(edition_id) { return "" }
  ", which ended its proposal{describe_offers(db, edition_id)}"
}

fn describe_offers(db: State, edition_id: Str) -> Text {
  count = db.offers.count_by(it => it.edition, edition_id)
  if count == 0 { "" } else { ", with {count.with_noun("offer", "offers")}" }
}

fn check_extends(edition: Edition, until: Month, now: Moment) {
  if until < months.at(now) { fail calls.invalid("{until.label()} has already passed.") }
  if until <= edition.promised_until {
    fail calls.invalid(
      "{edition.name} is already promised through {edition.promised_until.label()}. Propose a later month."
    )
  }
}
