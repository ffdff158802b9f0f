// What extending an edition has to save. The claims in editions.stet and offers.stet say that it
// does.
import ../../share/coverage
import ../../share/months { Month }
import ../../share/offering { TakeUp }
import ../../share/plan { Edition, Offer, Version }
import ../../share/preview
import ../../share/spans { Span }
import ../history
import ../proposals
import ../state { State }
import ./saved_plan { are_all_versions, is_offer_of, is_version }
import ./saved_rows { has_absence_in, is_alone, is_gap, is_pledged }

part proofs/extensions

// The edition has its new last month. No other edition has changed, and nor has any version or
// person.
pub spec fn has_new_promise(before: State, edition: Edition, until: Month, after: State) -> Bool {
  after.editions.row(edition.id) == state.Edition { name: edition.name, promised_until: until }
    and after.editions.differs_only_at(before.editions, edition.id)
    and identical(after, State {
      ..before,
      editions: after.editions,
      proposals: after.proposals,
      offers: after.offers,
      pledges: after.pledges,
      history: after.history,
    })
}

// The listed stretches have become pledges, without repeating a month. The edition's proposal has
// ended with all its offers, and the history has only been added to.
pub spec fn has_settled_offers(
  before: State,
  edition_id: Str,
  take_ups: [TakeUp],
  after: State,
) -> Bool {
  are_pledges_after(before, take_ups, after)
    and proposals.has_ended(before, edition_id, after)
    and history.is_kept(before, after)
    and if before.are_offers_apart() {
      after.are_offers_apart() and are_new_pledges_apart(before, after)
    }
}

// Whether promising the edition through `until` takes up this month of a saved offer.
pub spec fn takes(
  db: State,
  offer: state.Offer,
  edition_id: Str,
  until: Month,
  month: Month,
) -> Bool {
  offer.edition_id == edition_id
    and db.departures.row(offer.maintainer_id) is none
    and offer.span.first <= month <= offer.span.last
    and db.versions.row(offer.version_id) is some(version)
    and version.edition_ids.has(edition_id)
    and version.upstream_until < month <= until
    and db.editions.row(edition_id) is some(edition)
    and edition.promised_until < until
    and not db.has_pledged(offer.maintainer_id, offer.version_id, Span {
      first: month,
      last: month,
    })
}

pub spec fn is_take_up(
  db: State,
  taken: TakeUp,
  edition_id: Str,
  until: Month,
  start: Month,
) -> Bool {
  db.offers.row(taken.offer_id) is some(offer)
    and offer.edition_id == edition_id
    and spans.are_in_order_and_apart(taken.months)
    and every month: Month {
      spans.cover(taken.months, month)
        == (month >= start and takes(db, offer, edition_id, until, month))
    }
}

// Each lists stretches of one of the edition's offers.
pub spec fn are_offered(db: State, edition_id: Str, take_ups: [TakeUp]) -> Bool {
  every taken in take_ups {
    db.offers.row(taken.offer_id) is some(offer)
      and offer.edition_id == edition_id
      and spans.are_in_order_and_apart(taken.months)
      and every span in taken.months {
        offer.span.first <= span.first and span.last <= offer.span.last
      }
  }
}

pub spec fn becomes(offer: state.Offer, span: Span) -> state.Pledge {
  state.Pledge {
    version_id: offer.version_id,
    maintainer_id: offer.maintainer_id,
    span,
    note: offer.note,
  }
}

// The pledges that there were are unchanged, and the new ones are just the stretches that are
// listed.
pub spec fn are_pledges_after(before: State, take_ups: [TakeUp], after: State) -> Bool {
  (every id: Text {
    after.pledges.row(id) == before.pledges.row(id)
      or (before.pledges.row(id) is none
        and after.pledges.row(id) is some(made)
        and any taken in take_ups {
          before.offers.row(taken.offer_id) is some(offer)
            and made == becomes(offer, made.span)
            and taken.months.has(made.span)
        })
  })
    and every taken in take_ups {
      before.offers.row(taken.offer_id) is some(offer) and every span in taken.months {
        any id: Text {
          before.pledges.row(id) is none and after.pledges.row(id) == becomes(offer, span)
        }
      }
    }
}

// Whether the extension takes up every month of this pledge, from one offer that its maker made.
pub spec fn was_offered(
  db: State,
  made: state.Pledge,
  edition_id: Str,
  until: Month,
  start: Month,
) -> Bool {
  made.span.first >= start
    and not db.has_pledged(made.maintainer_id, made.version_id, made.span)
    and any id: Text {
      db.offers.row(id) is some(offer)
        and made == becomes(offer, made.span)
        and takes(db, offer, edition_id, until, made.span.first)
        and takes(db, offer, edition_id, until, made.span.last)
    }
}

pub spec fn are_new_pledges_apart(before: State, after: State) -> Bool {
  every id: Text {
    every other_id: Text {
      if id != other_id
          and before.pledges.row(id) is none
          and after.pledges.row(id) is some(one)
          and before.pledges.row(other_id) is none
          and after.pledges.row(other_id) is some(other)
          and one.version_id == other.version_id
          and one.maintainer_id == other.maintainer_id {
        one.span.last < other.span.first or other.span.last < one.span.first
      }
    }
  }
}
