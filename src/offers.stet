// Making and withdrawing offers of the months that a proposal would add.
import calls
import server/backend { Tx, User }
import ../share/months { Month }
import ../share/offering
import ../share/plan { Note, Proposal }
import ../share/spans
import ./access
import ./history
import ./plans
import ./state { Offer, State }

// Makes an offer for each version, and returns their ids. If any is refused, none is saved.
export mutation make(
  user: User,
  edit db: State,
  edit tx: Tx,
  edition_id: Text,
  version_ids: List<Text>,
  first: Month,
  last: Month,
  note: Note,
) -> List<Text> {
  access.permit(user, :offer)
  proposal = Proposal { edition_id, until: access.proposal(db, user, edition_id).until }
  condition = "if {access.edition(db, user, edition_id).name} is extended"
  if version_ids.is_empty() {
    fail calls.invalid("Tick the versions that you're offering.")
  }

  span = spans.between(first, last) else fail calls.invalid("An offer can't end before it begins.")

  var ids = List<Text>()
  for version_id in version_ids {
    version = plans.read_version(db, user, version_id)
    if offering.refusal(version, proposal, user.id, span, months.at(tx.now)) is some(reason) {
      fail calls.invalid(reason)
    }

    id = tx.new_id()
    db.offers.insert(id, Offer { edition_id, version_id, maintainer_id: user.id, span, note })
    history.record(edit db, edit tx, "offered {version.title()} for {span.label()}, {condition}")
    ids.push(id)
  }

  ids
}

// An offer has covered nothing, so none of it stays on record.
export mutation withdraw(user: User, edit db: State, edit tx: Tx, id: Text) {
  offer = access.own_offer(db, user, id)
  db.offers.remove(id)
  title = plans.read_version(db, user, offer.version_id).title()
  edition = access.edition(db, user, offer.edition_id)
  deed = "withdrew an offer of {title} for {offer.span.label()}, made for {edition.name}'s proposal"
  history.record(edit db, edit tx, deed)
}
