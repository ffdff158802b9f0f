// What it means for the plan that's sent to the page to be the one that's saved. The claims in
// plans.stet say that it is, and those in share/ go on from there.
import ../../share/coverage
import ../../share/months { Month }
import ../../share/plan { Edition, Offer, Plan, Pledge, Proposal, Version }
import ../state { State }
import ./saved_rows { is_alone, is_pledged }

// Each list has all the rows that it should, once each, and no others.
pub spec fn is_plan(db: State, now: Moment, shown: Plan) -> Bool {
  shown.this_month == months.at(now)
    and are_all_editions(db, shown.editions)
    and are_all_versions(db, shown.versions)
    and are_all_proposals(db, shown.proposals)
}

pub spec fn are_all_editions(db: State, shown: [Edition]) -> Bool {
  shown.all_distinct(it => it.id)
    and (every edition in shown { is_edition(db, edition) })
    and every id: Text {
      db.editions.row(id) is none or any it in shown { it.id == id }
    }
}

pub spec fn is_edition(db: State, shown: Edition) -> Bool {
  db.editions.row(shown.id) is some(saved)
    and shown.name == saved.name
    and shown.promised_until == saved.promised_until
}

pub spec fn are_all_proposals(db: State, shown: [Proposal]) -> Bool {
  shown.all_distinct(it => it.edition_id)
    and (every proposal in shown {
      db.proposals.row(proposal.edition_id)?.until == proposal.until
    })
    and every id: Text {
      db.proposals.row(id) is none or any it in shown { it.edition_id == id }
    }
}

pub spec fn are_all_versions(db: State, shown: [Version]) -> Bool {
  shown.all_distinct(it => it.id)
    and (every version in shown { is_version(db, version) })
    and every id: Text {
      db.versions.row(id) is none or any it in shown { it.id == id }
    }
}

pub spec fn is_version(db: State, shown: Version) -> Bool {
  db.versions.row(shown.id) is some(saved)
    and shown.package == saved.package
    and shown.number == saved.number
    and shown.upstream_until == saved.upstream_until
    and shown.note == saved.note
    and are_editions_with(db, saved.edition_ids, shown.editions)
    and are_pledges_of(db, shown.id, shown.pledges)
    and are_offers_of(db, shown.id, shown.offers)
}

spec fn are_editions_with(db: State, ids: [Text], shown: [Edition]) -> Bool {
  shown.all_distinct(it => it.id)
    and (every edition in shown { ids.has(edition.id) and is_edition(db, edition) })
    and every id in ids {
      db.editions.row(id) is none or any it in shown { it.id == id }
    }
}

pub spec fn are_pledges_of(db: State, version_id: Str, shown: [Pledge]) -> Bool {
  shown.all_distinct(it => it.id)
    and (every pledge in shown { is_pledge_of(db, version_id, pledge) })
    and every id: Text {
      if db.pledges.row(id) is some(saved) and saved.version_id == version_id {
        any it in shown { it.id == id }
      }
    }
}

spec fn is_pledge_of(db: State, version_id: Str, shown: Pledge) -> Bool {
  db.pledges.row(shown.id) is some(saved)
    and saved.version_id == version_id
    and shown.maintainer_id == saved.maintainer_id
    and shown.span == saved.span
    and shown.note == saved.note
    and shown.lapses == db.departures.row(saved.maintainer_id)
    and shown.absences == (db.absences.row(saved.maintainer_id)?.spans else [])
    and if db.names.row(saved.maintainer_id) is some(name) { shown.maintainer == name }
}

pub spec fn are_offers_of(db: State, version_id: Str, shown: [Offer]) -> Bool {
  shown.all_distinct(it => it.id)
    and (every offer in shown { is_offer_of(db, version_id, offer) })
    and every id: Text {
      if db.offers.row(id) is some(saved) and saved.version_id == version_id {
        any it in shown { it.id == id }
      }
    }
}

pub spec fn is_offer_of(db: State, version_id: Str, shown: Offer) -> Bool {
  db.offers.row(shown.id) is some(saved)
    and saved.version_id == version_id
    and shown.edition_id == saved.edition_id
    and shown.maintainer_id == saved.maintainer_id
    and shown.span == saved.span
    and shown.note == saved.note
    and shown.counts == (db.departures.row(saved.maintainer_id) is none)
    and if db.names.row(saved.maintainer_id) is some(name) { shown.maintainer == name }
}

// ## What follows

// The harm to rule out is a gap in the saved rows that the page doesn't find, or one that it makes
// up.
pub proof fn the_page_finds_the_saved_gaps(db: State, shown: Version, month: Month) {
  require is_version(db, shown)
  claim coverage.is_alone(shown, month) == is_alone(db, shown.id, month)
  claim coverage.is_gap(shown, month)
    == (is_alone(db, shown.id, month) and not is_pledged(db, shown.id, month))
}

// The proofs about an edition's own figures, and about previews, ask for this.
pub proof fn copies_of_an_edition_agree(db: State, now: Moment, shown: Plan, edition: Edition) {
  require is_plan(db, now, shown) and is_edition(db, edition)
  claim shown.agrees_with(edition)
}
