// What it means for the plan that's sent to the page to be the one that's saved. The claims in
// plans.stet say that it is, and those in share/ go on from there.
import ../share/coverage
import ../share/months { Month }
import ../share/names { name_key }
import ../share/offering { TakeUp }
import ../share/plan { Edition, Offer, Picked, Plan, Pledge, Proposal, Version }
import ../share/preview
import ../share/spans { Span }
import ./proposals
import ./state { State }

part proofs/as_saved

// Each list has all the rows that it should, once each, and no others.
pub spec fn is_plan(db: State, now: Moment, shown: Plan) -> Bool {
  shown.this_month == months.at(now)
    and are_all_editions(db, shown.editions)
    and are_all_versions(db, shown.versions)
    and are_all_proposals(db, shown.proposals)
}

pub spec fn are_all_editions(db: State, shown: [Edition]) -> Bool {
  shown.all_distinct(it => it.id)
    and (every edition in shown { is_edition(db, edition) })
    and every id: Text {
      db.editions.row(id) is none or any it in shown { it.id == id }
    }
}

pub spec fn is_edition(db: State, shown: Edition) -> Bool {
  db.editions.row(shown.id) is some(saved)
    and shown.name == saved.name
    and shown.promised_until == saved.promised_until
}

pub spec fn are_all_proposals(db: State, shown: [Proposal]) -> Bool {
  shown.all_distinct(it => it.edition_id)
    and (every proposal in shown {
      db.proposals.row(proposal.edition_id)?.until == proposal.until
    })
    and every id: Text {
      db.proposals.row(id) is none or any it in shown { it.edition_id == id }
    }
}

pub spec fn are_all_versions(db: State, shown: [Version]) -> Bool {
  shown.all_distinct(it => it.id)
    and (every version in shown { is_version(db, version) })
    and every id: Text {
      db.versions.row(id) is none or any it in shown { it.id == id }
    }
}

// Whether the version has the name that its maintainer read.
pub spec fn is_as_read(db: State, picked: Picked) -> Bool {
  db.versions.row(picked.id) is some(saved)
    and name_key("{saved.package} {saved.number}") == name_key(picked.title)
}

pub spec fn is_version(db: State, shown: Version) -> Bool {
  db.versions.row(shown.id) is some(saved)
    and shown.package == saved.package
    and shown.number == saved.number
    and shown.upstream_until == saved.upstream_until
    and shown.note == saved.note
    and are_editions_with(db, saved.edition_ids, shown.editions)
    and are_pledges_of(db, shown.id, shown.pledges)
    and are_offers_of(db, shown.id, shown.offers)
}

spec fn are_editions_with(db: State, ids: [Text], shown: [Edition]) -> Bool {
  shown.all_distinct(it => it.id)
    and (every edition in shown { ids.has(edition.id) and is_edition(db, edition) })
    and every id in ids {
      db.editions.row(id) is none or any it in shown { it.id == id }
    }
}

pub spec fn are_pledges_of(db: State, version_id: Str, shown: [Pledge]) -> Bool {
  shown.all_distinct(it => it.id)
    and (every pledge in shown { is_pledge_of(db, version_id, pledge) })
    and every id: Text {
      if db.pledges.row(id) is some(saved) and saved.version_id == version_id {
        any it in shown { it.id == id }
      }
    }
}

spec fn is_pledge_of(db: State, version_id: Str, shown: Pledge) -> Bool {
  db.pledges.row(shown.id) is some(saved)
    and saved.version_id == version_id
    and shown.maintainer_id == saved.maintainer_id
    and shown.span == saved.span
    and shown.note == saved.note
    and shown.lapses == db.departures.row(saved.maintainer_id)
    and shown.absences == (db.absences.row(saved.maintainer_id)?.spans else [])
    and if db.names.row(saved.maintainer_id) is some(name) { shown.maintainer == name }
}

pub spec fn are_offers_of(db: State, version_id: Str, shown: [Offer]) -> Bool {
  shown.all_distinct(it => it.id)
    and (every offer in shown { is_offer_of(db, version_id, offer) })
    and every id: Text {
      if db.offers.row(id) is some(saved) and saved.version_id == version_id {
        any it in shown { it.id == id }
      }
    }
}

spec fn is_offer_of(db: State, version_id: Str, shown: Offer) -> Bool {
  db.offers.row(shown.id) is some(saved)
    and saved.version_id == version_id
    and shown.edition_id == saved.edition_id
    and shown.maintainer_id == saved.maintainer_id
    and shown.span == saved.span
    and shown.note == saved.note
    and shown.counts == (db.departures.row(saved.maintainer_id) is none)
    and if db.names.row(saved.maintainer_id) is some(name) { shown.maintainer == name }
}

// ## What follows

pub spec fn is_alone(db: State, version_id: Str, month: Month) -> Bool {
  db.versions.row(version_id) is some(saved)
    and month > saved.upstream_until
    and any id in saved.edition_ids {
      db.editions.row(id) is some(it) and month <= it.promised_until
    }
}

pub spec fn is_away(db: State, user_id: Str, month: Month) -> Bool {
  (db.departures.row(user_id) is some(lapse) and lapse <= month)
    or (db.absences.row(user_id) is some(earlier)
      and any span in earlier.spans { span.first <= month <= span.last })
}

spec fn is_pledged(db: State, version_id: Str, month: Month) -> Bool {
  any id: Text {
    db.pledges.row(id) is some(saved)
      and saved.version_id == version_id
      and saved.span.first <= month <= saved.span.last
      and not is_away(db, saved.maintainer_id, month)
  }
}

pub spec fn is_gap(db: State, version_id: Str, month: Month) -> Bool {
  is_alone(db, version_id, month) and not is_pledged(db, version_id, month)
}

pub spec fn has_absence_in(db: State, month: Month) -> Bool {
  any id: Text {
    db.absences.row(id) is some(earlier)
      and any span in earlier.spans { span.first <= month <= span.last }
  }
}

// The harm to rule out is a gap in the saved rows that the page doesn't find, or one that it makes
// up.
pub proof fn the_page_finds_the_saved_gaps(db: State, shown: Version, month: Month) {
  require is_version(db, shown)
  claim coverage.is_alone(shown, month) == is_alone(db, shown.id, month)
  claim coverage.is_gap(shown, month)
    == (is_alone(db, shown.id, month) and not is_pledged(db, shown.id, month))
}

// The proofs about an edition's own figures, and about previews, ask for this.
pub proof fn copies_of_an_edition_agree(db: State, now: Moment, shown: Plan, edition: Edition) {
  require is_plan(db, now, shown) and is_edition(db, edition)
  claim shown.agrees_with(edition)
}

// ## What an extension takes up

// Whether promising the edition through `until` takes up this month of a saved offer.
pub spec fn takes(
  db: State,
  offer: state.Offer,
  edition_id: Str,
  until: Month,
  month: Month,
) -> Bool {
  offer.edition_id == edition_id
    and db.departures.row(offer.maintainer_id) is none
    and offer.span.first <= month <= offer.span.last
    and db.versions.row(offer.version_id) is some(version)
    and version.edition_ids.has(edition_id)
    and version.upstream_until < month <= until
    and db.editions.row(edition_id) is some(edition)
    and edition.promised_until < until
    and not db.has_pledged(offer.maintainer_id, offer.version_id, Span {
      first: month,
      last: month,
    })
}

pub spec fn is_take_up(
  db: State,
  taken: TakeUp,
  edition_id: Str,
  until: Month,
  start: Month,
) -> Bool {
  db.offers.row(taken.offer_id) is some(offer)
    and offer.edition_id == edition_id
    and spans.are_in_order_and_apart(taken.months)
    and every month: Month {
      spans.cover(taken.months, month)
        == (month >= start and takes(db, offer, edition_id, until, month))
    }
}

// Each lists stretches of one of the edition's offers.
pub spec fn are_offered(db: State, edition_id: Str, take_ups: [TakeUp]) -> Bool {
  every taken in take_ups {
    db.offers.row(taken.offer_id) is some(offer)
      and offer.edition_id == edition_id
      and spans.are_in_order_and_apart(taken.months)
      and every span in taken.months {
        offer.span.first <= span.first and span.last <= offer.span.last
      }
  }
}

pub spec fn becomes(offer: state.Offer, span: Span) -> state.Pledge {
  state.Pledge {
    version_id: offer.version_id,
    maintainer_id: offer.maintainer_id,
    span,
    note: offer.note,
  }
}

// The pledges that there were are unchanged, and the new ones are just the stretches that are
// listed.
pub spec fn are_pledges_after(before: State, take_ups: [TakeUp], after: State) -> Bool {
  (every id: Text {
    after.pledges.row(id) == before.pledges.row(id)
      or (before.pledges.row(id) is none
        and after.pledges.row(id) is some(made)
        and any taken in take_ups {
          before.offers.row(taken.offer_id) is some(offer)
            and made == becomes(offer, made.span)
            and taken.months.has(made.span)
        })
  })
    and every taken in take_ups {
      before.offers.row(taken.offer_id) is some(offer) and every span in taken.months {
        any id: Text {
          before.pledges.row(id) is none and after.pledges.row(id) == becomes(offer, span)
        }
      }
    }
}

// Whether the extension takes up every month of this pledge, from one offer that its maker made.
pub spec fn was_offered(
  db: State,
  made: state.Pledge,
  edition_id: Str,
  until: Month,
  start: Month,
) -> Bool {
  made.span.first >= start
    and not db.has_pledged(made.maintainer_id, made.version_id, made.span)
    and any id: Text {
      db.offers.row(id) is some(offer)
        and made == becomes(offer, made.span)
        and takes(db, offer, edition_id, until, made.span.first)
        and takes(db, offer, edition_id, until, made.span.last)
    }
}

pub spec fn are_new_pledges_apart(before: State, after: State) -> Bool {
  every id: Text {
    every other_id: Text {
      if id != other_id
          and before.pledges.row(id) is none
          and after.pledges.row(id) is some(one)
          and before.pledges.row(other_id) is none
          and after.pledges.row(other_id) is some(other)
          and one.version_id == other.version_id
          and one.maintainer_id == other.maintainer_id {
        one.span.last < other.span.first or other.span.last < one.span.first
      }
    }
  }
}

// ## What goes with an edition

// Whether the version is in this edition and no other, and has no pledge, and no offer that would
// outlast the edition's proposal.
pub spec fn is_leftover(db: State, edition_id: Str, version_id: Str) -> Bool {
  db.versions.row(version_id) is some(saved)
    and saved.edition_ids.has(edition_id)
    and (every id in saved.edition_ids { id == edition_id })
    and (every id: Text { db.pledges.row(id)?.version_id != version_id })
    and every id: Text {
      if db.offers.row(id) is some(offer) and offer.version_id == version_id {
        offer.edition_id == edition_id
      }
    }
}

// The list has each of the edition's leftovers once, and nothing else.
pub spec fn are_leftovers(db: State, edition_id: Str, ids: [Text]) -> Bool {
  ids.all_distinct(it => it) and every id: Text { ids.has(id) == is_leftover(db, edition_id, id) }
}

// The leftovers are gone, and every other version is as it was, but for being out of the edition.
pub spec fn are_versions_after(before: State, edition_id: Str, after: State) -> Bool {
  every id: Text {
    if before.versions.row(id) is some(was) and not is_leftover(before, edition_id, id) {
      after.versions.row(id) is some(now) and is_taken_out(was, edition_id, now)
    } else {
      after.versions.row(id) is none
    }
  }
}

pub spec fn is_taken_out(was: state.Version, edition_id: Str, now: state.Version) -> Bool {
  now == state.Version { ..was, edition_ids: now.edition_ids }
    and now.edition_ids == was.edition_ids.filter(id => id != edition_id)
}

// This counts by the indexes, as the store's rules do.
pub spec fn has_no_pledge_or_offer(db: State, version_id: Str) -> Bool {
  db.pledges.count_by(it => it.version, version_id) == 0
    and db.offers.count_by(it => it.version, version_id) == 0
}

// The page counts just the versions that the server would remove. It can't see an edition that
// doesn't exist, but the store checks that no version has one.
pub proof fn the_page_finds_the_leftovers(db: State, now: Moment, shown: Plan, edition_id: Str) {
  require is_plan(db, now, shown)
  require every id: Text {
    if db.versions.row(id) is some(saved) {
      every it in saved.edition_ids { db.editions.row(it) is not none }
    }
  }

  claim are_leftovers(db, edition_id, shown.leftover_ids(edition_id))

  prove every version in shown.versions {
    version.goes_with(edition_id) == is_leftover(db, edition_id, version.id)
  } by {
    a_version_goes_as_saved(db, version, edition_id)
  }
}
