// Making, withdrawing and taking up offers of the months that a proposal would add.
import calls
import server/backend { Tx, User }
import ../share/months { Month }
import ../share/names
import ../share/offering { TakeUp }
import ../share/plan { Note, Picked, Proposal }
import ../share/spans { Span }
import ./access
import ./account
import ./history
import ./plans
import ./specs/extensions
import ./specs/saved_rows
import ./state { Offer, Pledge, State }

// Makes an offer for each version, and returns their ids. If any is refused, none is saved.
export mutation make(
  user: User,
  edit db: State,
  edit tx: Tx,
  edition_id: Text,
  ticked: List<Picked>,
  first: Month,
  last: Month,
  note: Note,
) -> List<Text> {
  claim identical(db, State { ..old db, offers: db.offers, history: db.history })
  claim if succeeds {
    result.size == ticked.size and every i, id in result {
      db.offers.row(id) == Offer {
        edition_id,
        version_id: ticked[i].id,
        maintainer_id: user.id,
        span: Span { first, last },
        note,
      }
    }
  }

  // The harm to rule out is that someone is held to other software than they read.
  claim if succeeds {
    every picked in ticked { saved_rows.is_as_read(db, picked) }
  }

  access.permit(user, :offer)
  proposal = Proposal { edition_id, until: access.proposal(db, user, edition_id).until }
  condition = "if {access.edition(db, user, edition_id).name} is extended"
  if ticked.is_empty() {
    fail calls.invalid("Tick the versions that you're offering.")
  }

  span = spans.between(first, last) else fail calls.invalid("An offer can't end before it begins.")

  var ids = List<Text>()
  for done, picked in ticked {
    invariant ids.size == done and every i, id in ids {
      db.offers.row(id)
        == Offer { edition_id, version_id: ticked[i].id, maintainer_id: user.id, span, note }
    }

    invariant every id: Text {
      db.offers.row(id) == (old db).offers.row(id)
        or ((old db).offers.row(id) is none
          and db.offers.row(id) is some(made)
          and made.maintainer_id == user.id
          and not db.has_pledged(user.id, made.version_id, made.span)
          and not db.has_offered(id, made))
    }

    version = plans.read_version(db, user, picked.id)
    if names.is_renamed(picked.title, version.title()) {
      fail calls.invalid(
        "{picked.title} has been renamed to {version.title()}. To offer that, untick it and tick it again."
      )
    }

    if offering.refusal(version, proposal, user.id, span, months.at(tx.now)) is some(reason) {
      fail calls.invalid(reason)
    }

    id = tx.new_id()
    db.offers.insert(id, Offer {
      edition_id,
      version_id: picked.id,
      maintainer_id: user.id,
      span,
      note,
    })

    history.record(edit db, edit tx, "offered {version.title()} for {span.label()}, {condition}")
    ids.push(id)
  }

  ids
}

// An offer has covered nothing, so none of it stays on record.
export mutation withdraw(user: User, edit db: State, edit tx: Tx, id: Text) {
  claim identical(db, State { ..old db, offers: db.offers, history: db.history })
  claim if succeeds {
    db.offers.row(id) is none and db.offers.differs_only_at((old db).offers, id)
  }

  offer = access.own_offer(db, user, id)
  db.offers.remove(id)
  title = plans.read_version(db, user, offer.version_id).title()
  edition = access.edition(db, user, offer.edition_id)
  deed = "withdrew an offer of {title} for {offer.span.label()}, made for {edition.name}'s proposal"
  history.record(edit db, edit tx, deed)
}

// Makes a pledge of each stretch that a preview lists, in the name of whoever offered it.
pub fn take_up(edit db: State, edit tx: Tx, edition_id: Str, take_ups: [TakeUp]) {
  proved require extensions.are_offered(db, edition_id, take_ups)
  claim identical(db, State {
    ..old db,
    offers: db.offers,
    pledges: db.pledges,
    history: db.history,
  })

  claim every id: Text {
    db.offers.row(id) == (old db).offers.row(id)
      or (db.offers.row(id) is none and (old db).offers.row(id)?.edition_id == edition_id)
  }

  claim history.is_kept(old db, db)
  claim extensions.are_pledges_after(old db, take_ups, db)
  claim if (old db).are_offers_apart() { extensions.are_new_pledges_apart(old db, db) }

  for done, taken in take_ups {
    invariant every id: Text {
      db.offers.row(id) == (old db).offers.row(id)
        or (db.offers.row(id) is none and (old db).offers.row(id)?.edition_id == edition_id)
    }

    invariant extensions.are_pledges_after(old db, take_ups[..done], db)
    invariant every earlier in take_ups[..done] { db.offers.row(earlier.offer_id) is none }
    invariant if (old db).are_offers_apart() { extensions.are_new_pledges_apart(old db, db) }

    offer = db.offers.get(taken.offer_id) else panic("a preview lists each offer once")
    version = db.versions.get(offer.version_id) else panic("an offer's version exists")
    db.offers.remove(taken.offer_id)
    add_pledges(edit db, edit tx, offer, taken.months)

    (maker, stretches) = (account.name_of(db, offer.maintainer_id), spans.label(taken.months))
    deed = "took up {maker}'s offer, which pledges {version.title()} for {stretches}"
    history.record(edit db, edit tx, deed)
  }
}

fn add_pledges(edit db: State, edit tx: Tx, offer: Offer, stretches: [Span]) {
  proved require spans.are_in_order_and_apart(stretches)
  claim identical(db, State { ..old db, pledges: db.pledges })
  claim every id: Text {
    db.pledges.row(id) == (old db).pledges.row(id)
      or ((old db).pledges.row(id) is none
        and db.pledges.row(id) is some(made)
        and made == extensions.becomes(offer, made.span)
        and stretches.has(made.span))
  }

  claim every span in stretches {
    any id: Text {
      (old db).pledges.row(id) is none and db.pledges.row(id) == extensions.becomes(offer, span)
    }
  }

  claim extensions.are_new_pledges_apart(old db, db)

  for done, span in stretches {
    invariant every id: Text {
      db.pledges.row(id) == (old db).pledges.row(id)
        or ((old db).pledges.row(id) is none
          and db.pledges.row(id) is some(made)
          and made == extensions.becomes(offer, made.span)
          and stretches[..done].has(made.span))
    }

    invariant every earlier in stretches[..done] {
      any id: Text {
        (old db).pledges.row(id) is none
          and db.pledges.row(id) == extensions.becomes(offer, earlier)
      }
    }

    invariant extensions.are_new_pledges_apart(old db, db)

    prove every earlier in stretches[..done] { earlier.last < span.first }
    db.pledges.insert(tx.new_id(), Pledge {
      version_id: offer.version_id,
      maintainer_id: offer.maintainer_id,
      span,
      note: offer.note,
    })
  }
}
