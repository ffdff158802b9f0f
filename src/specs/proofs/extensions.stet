// Why an extension saves just the pledges, and leaves just the gaps, that its preview showed.
part of extensions

proof fn a_stretch_was_offered(
  db: State,
  taken: TakeUp,
  span: Span,
  edition_id: Str,
  until: Month,
  start: Month,
) {
  require is_take_up(db, taken, edition_id, until, start) and taken.months.has(span)
  claim db.offers.row(taken.offer_id) is some(offer)
    and was_offered(db, becomes(offer, span), edition_id, until, start)

  prove spans.cover(taken.months, span.first) and spans.cover(taken.months, span.last)
  prove every id: Text {
    if db.pledges.row(id) is some(other) and other.span.overlap(span) is some(shared) {
      spans.cover(taken.months, shared.first)
    }
  }
}

pub proof fn new_pledges_were_offered(
  before: State,
  take_ups: [TakeUp],
  after: State,
  edition_id: Str,
  until: Month,
  start: Month,
) {
  require are_pledges_after(before, take_ups, after)
    and every taken in take_ups { is_take_up(before, taken, edition_id, until, start) }
  claim every id: Text {
    if before.pledges.row(id) is none and after.pledges.row(id) is some(made) {
      was_offered(before, made, edition_id, until, start)
    }
  }

  prove every taken in take_ups {
    every span in taken.months {
      before.offers.row(taken.offer_id) is some(offer)
        and was_offered(before, becomes(offer, span), edition_id, until, start)
    }
  } by {
    a_stretch_was_offered(before, taken, span, edition_id, until, start)
  }
}

proof fn an_offer_is_taken_as_saved(
  db: State,
  version: Version,
  offer: Offer,
  edition_id: Str,
  until: Month,
) {
  require is_version(db, version) and is_offer_of(db, version.id, offer)
  claim db.offers.row(offer.id) is some(saved) and every month: Month {
    offering.takes(offer, version, edition_id, until, month)
      == takes(db, saved, edition_id, until, month)
  }
}

pub proof fn a_preview_takes_up_saved_offers(
  db: State,
  versions: [Version],
  take_ups: [TakeUp],
  edition_id: Str,
  until: Month,
  start: Month,
) {
  require are_all_versions(db, versions)
    and offering.are_all_take_ups(take_ups, versions, edition_id, until, start)
  claim every taken in take_ups { is_take_up(db, taken, edition_id, until, start) }
  claim are_offered(db, edition_id, take_ups)

  prove every version in versions {
    every offer in version.offers {
      db.offers.row(offer.id) is some(saved) and every month: Month {
        offering.takes(offer, version, edition_id, until, month)
          == takes(db, saved, edition_id, until, month)
      }
    }
  } by {
    an_offer_is_taken_as_saved(db, version, offer, edition_id, until)
  }

  prove every taken in take_ups { spans.cover(taken.months, taken.months[0].first) }
  prove every taken in take_ups {
    every span in taken.months {
      spans.cover(taken.months, span.first) and spans.cover(taken.months, span.last)
    }
  }
}

spec fn is_promised_anew(before: State, edition_id: Str, until: Month, after: State) -> Bool {
  before.editions.row(edition_id) is not none
    and after.editions.row(edition_id)?.promised_until == until
    and after.editions.differs_only_at(before.editions, edition_id)
    and identical(after.versions, before.versions)
    and identical(after.departures, before.departures)
    and identical(after.absences, before.absences)
}

proof fn a_taken_month_is_pledged(
  before: State,
  versions: [Version],
  take_ups: [TakeUp],
  after: State,
  edition_id: Str,
  until: Month,
  start: Month,
  version: Version,
  month: Month,
) {
  require is_version(before, version) and versions.has(version)
  require offering.are_all_take_ups(take_ups, versions, edition_id, until, start)
  require are_pledges_after(before, take_ups, after)
    and is_promised_anew(before, edition_id, until, after)
  require month >= start and not has_absence_in(before, month)
  claim if offering.is_taken_up(version, edition_id, until, month) {
    is_pledged(after, version.id, month)
  }

  prove every offer in version.offers {
    if offering.takes(offer, version, edition_id, until, month) {
      any taken in take_ups {
        taken.offer_id == offer.id and spans.cover(taken.months, month)
      }
    }
  }
}

proof fn a_pledged_month_was_foreseen(
  before: State,
  take_ups: [TakeUp],
  after: State,
  edition_id: Str,
  until: Month,
  start: Month,
  version: Version,
  month: Month,
) {
  require is_version(before, version)
    and every taken in take_ups { is_take_up(before, taken, edition_id, until, start) }
  require are_pledges_after(before, take_ups, after)
    and is_promised_anew(before, edition_id, until, after)
  claim if is_pledged(before, version.id, month) { is_pledged(after, version.id, month) }
  claim if is_pledged(after, version.id, month) {
    is_pledged(before, version.id, month) or offering.is_taken_up(version, edition_id, until, month)
  }

  prove every offer in version.offers {
    before.offers.row(offer.id) is some(saved)
      and offering.takes(offer, version, edition_id, until, month)
        == takes(before, saved, edition_id, until, month)
  } by {
    an_offer_is_taken_as_saved(before, version, offer, edition_id, until)
  }

  prove every id: Text {
    if before.pledges.row(id) is none
        and after.pledges.row(id) is some(made)
        and made.version_id == version.id
        and made.span.has(month) {
      any offer_id: Text {
        before.offers.row(offer_id) is some(saved)
          and saved.version_id == version.id
          and takes(before, saved, edition_id, until, month)
      }
    }
  }
}

proof fn a_saved_gap_was_foreseen(
  before: State,
  after: State,
  edition_id: Str,
  until: Month,
  version: Version,
  month: Month,
) {
  require is_version(before, version) and is_promised_anew(before, edition_id, until, after)
  require is_pledged(after, version.id, month)
    == (is_pledged(before, version.id, month)
      or offering.is_taken_up(version, edition_id, until, month))
  claim is_gap(after, version.id, month) == preview.would_be_gap(version, edition_id, until, month)

  prove coverage.is_pledged(version, month) == is_pledged(before, version.id, month)
  prove is_alone(after, version.id, month)
    == coverage.is_alone(preview.with_promise(version, edition_id, until), month)
}

pub proof fn the_previewed_gaps_are_saved(
  before: State,
  versions: [Version],
  take_ups: [TakeUp],
  after: State,
  edition_id: Str,
  until: Month,
  start: Month,
) {
  require are_all_versions(before, versions)
    and offering.are_all_take_ups(take_ups, versions, edition_id, until, start)
  require are_pledges_after(before, take_ups, after)
    and is_promised_anew(before, edition_id, until, after)
  claim every version in versions {
    every month: Month {
      if month >= start and not has_absence_in(before, month) {
        is_gap(after, version.id, month) == preview.would_be_gap(version, edition_id, until, month)
      }
    }
  }

  a_preview_takes_up_saved_offers(before, versions, take_ups, edition_id, until, start)
  prove every version in versions {
    every month: Month {
      if month >= start and not has_absence_in(before, month) {
        is_gap(after, version.id, month) == preview.would_be_gap(version, edition_id, until, month)
      }
    }
  } by {
    a_taken_month_is_pledged(
      before, versions, take_ups, after, edition_id, until, start, version, month,
    )
    a_pledged_month_was_foreseen(before, take_ups, after, edition_id, until, start, version, month)
    a_saved_gap_was_foreseen(before, after, edition_id, until, version, month)
  }
}
