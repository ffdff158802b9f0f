// Making, withdrawing and taking up offers of the months that a proposal would add.
import calls
import server/backend { Tx, User }
import ../share/months { Month }
import ../share/offering { TakeUp }
import ../share/plan { Note, Proposal }
import ../share/spans
import ./access
import ./account
import ./history
import ./plans
import ./state { Offer, Pledge, State }

// Makes an offer for each version, and returns their ids. If any is refused, none is saved.
export mutation make(
  user: User,
  edit db: State,
  edit tx: Tx,
  edition_id: Text,
  version_ids: List<Text>,
  first: Month,
  last: Month,
  note: Note,
) -> List<Text> {
  access.permit(user, :offer)
  proposal = Proposal { edition_id, until: access.proposal(db, user, edition_id).until }
  condition = "if {access.edition(db, user, edition_id).name} is extended"
  if version_ids.is_empty() {
    fail calls.invalid("Tick the versions that you're offering.")
  }

  span = spans.between(first, last) else fail calls.invalid("An offer can't end before it begins.")

  var ids = List<Text>()
  for version_id in version_ids {
    version = plans.read_version(db, user, version_id)
    if offering.refusal(version, proposal, user.id, span, months.at(tx.now)) is some(reason) {
      fail calls.invalid(reason)
    }

    id = tx.new_id()
    db.offers.insert(id, Offer { edition_id, version_id, maintainer_id: user.id, span, note })
    history.record(edit db, edit tx, "offered {version.title()} for {span.label()}, {condition}")
    ids.push(id)
  }

  ids
}

// An offer has covered nothing, so none of it stays on record.
export mutation withdraw(user: User, edit db: State, edit tx: Tx, id: Text) {
  offer = access.own_offer(db, user, id)
  db.offers.remove(id)
  title = plans.read_version(db, user, offer.version_id).title()
  edition = access.edition(db, user, offer.edition_id)
  deed = "withdrew an offer of {title} for {offer.span.label()}, made for {edition.name}'s proposal"
  history.record(edit db, edit tx, deed)
}

// Makes a pledge of each stretch that a preview lists, in the name of whoever offered it.
pub fn take_up(edit db: State, edit tx: Tx, take_ups: [TakeUp]) {
  for taken in take_ups {
    offer = db.offers.get(taken.offer_id) else panic("a preview lists only saved offers")
    version = db.versions.get(offer.version_id) else panic("an offer's version exists")
    db.offers.remove(taken.offer_id)
    for span in taken.months {
      db.pledges.insert(tx.new_id(), Pledge {
        version_id: offer.version_id,
        maintainer_id: offer.maintainer_id,
        span,
        note: offer.note,
      })
    }

    (maker, stretches) = (account.name_of(db, offer.maintainer_id), spans.label(taken.months))
    deed =
      "took up {maker}'s offer, which pledges {version.package} {version.number} for {stretches}"
    history.record(edit db, edit tx, deed)
  }
}
