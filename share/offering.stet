// Which offers may be made, and what an extension takes up of them.
import ./coverage
import ./months { Month }
import ./plan { Offer, Pledge, Proposal, Version }
import ./preview { adds }
import ./spans { Span, cover }

// Returns why this maintainer may not offer these months, or none if they may. Several versions may
// be offered at once, so each reason names this one.
pub fn refusal(
  version: Version,
  proposal: Proposal,
  maintainer_id: Str,
  span: Span,
  this_month: Month,
) -> Text? {
  claim (result is none)
    == (span.first >= this_month
      and (every month: Month {
        if span.has(month) { adds(version, proposal.edition_id, proposal.until, month) }
      })
      and (every other in version.pledges {
        other.maintainer_id != maintainer_id
          or other.span.last < span.first
          or span.last < other.span.first
      })
      and every other in version.offers {
        other.maintainer_id != maintainer_id
          or other.edition_id != proposal.edition_id
          or other.span.last < span.first
          or span.last < other.span.first
      })

  added = preview.months_added(version, proposal.edition_id, proposal.until, this_month)
    else return "The proposal adds no month of {version.title()}."
  if not (added.has(span.first) and added.has(span.last)) {
    return "The proposal only adds {version.title()} in {added.label()}."
  }

  if version.pledges.first_where(
    other => other.maintainer_id == maintainer_id and other.span.overlap(span) is not none
  ) is some(earlier) {
    return "You've already pledged {version.title()} for {earlier.span.label()}."
  }

  offered = try version.offers.first_where(
    other => other.maintainer_id == maintainer_id
      and other.edition_id == proposal.edition_id
      and other.span.overlap(span) is not none
  )
  "You've already offered {version.title()} for {offered.span.label()}."
}

// ## Taking offers up

// The months of one offer that an extension would make a pledge of. The id is enough, since an
// offer is never edited.
pub data TakeUp { offer_id: Text, months: List<Span> }

// Whether promising the edition through `until` takes up this month, if it hasn't passed.
pub spec fn takes(
  offer: Offer,
  version: Version,
  edition_id: Str,
  until: Month,
  month: Month,
) -> Bool {
  offer.edition_id == edition_id
    and offer.counts
    and offer.span.first <= month <= offer.span.last
    and version.upstream_until < month <= until
    and (any edition in version.editions {
      edition.id == edition_id and edition.promised_until < until
    })
    and every own in version.pledges {
      own.maintainer_id != offer.maintainer_id or month < own.span.first or own.span.last < month
    }
}

pub spec fn is_taken_up(version: Version, edition_id: Str, until: Month, month: Month) -> Bool {
  any offer in version.offers { takes(offer, version, edition_id, until, month) }
}

spec fn is_used(
  offer: Offer,
  version: Version,
  edition_id: Str,
  until: Month,
  start: Month,
) -> Bool {
  any month: Month {
    month >= start and takes(offer, version, edition_id, until, month)
  }
}

pub spec fn TakeUp.is_exact(
  self,
  offer: Offer,
  version: Version,
  edition_id: Str,
  until: Month,
  start: Month,
) -> Bool {
  @offer_id == offer.id and spans.are_in_order_and_apart(@months) and every month: Month {
    cover(@months, month) == (month >= start and takes(offer, version, edition_id, until, month))
  }
}

// There's one for each offer that's taken up, with exactly its months, and no others.
pub spec fn are_all_take_ups(
  listed: [TakeUp],
  versions: [Version],
  edition_id: Str,
  until: Month,
  start: Month,
) -> Bool {
  listed.size == versions.sum(
    version => version.offers.count(it => is_used(it, version, edition_id, until, start))
  )
    and (every version in versions {
      every offer in version.offers {
        if is_used(offer, version, edition_id, until, start) {
          any it in listed { it.is_exact(offer, version, edition_id, until, start) }
        }
      }
    })
    and every it in listed {
      not it.months.is_empty() and any version in versions {
        any offer in version.offers { it.is_exact(offer, version, edition_id, until, start) }
      }
    }
}

pub fn take_ups(versions: [Version], edition_id: Str, until: Month, start: Month) -> List<TakeUp> {
  claim are_all_take_ups(result, versions, edition_id, until, start)

  versions.flat_map(version => take_ups_in(version, edition_id, until, start))
}

fn take_ups_in(version: Version, edition_id: Str, until: Month, start: Month) -> List<TakeUp> {
  claim are_all_take_ups(result, [version], edition_id, until, start)

  var found = List<TakeUp>()
  for at, offer in version.offers {
    spec used = version.offers[..at].filter(it => is_used(it, version, edition_id, until, start))

    invariant found.size == used.size and every i, it in found {
      not it.months.is_empty() and it.is_exact(used[i], version, edition_id, until, start)
    }

    taken = months_taken(offer, version, edition_id, until, start)
    prove every span in taken { cover(taken, span.first) }
    if not taken.is_empty() { found.push(TakeUp { offer_id: offer.id, months: taken }) }
  }

  found
}

// The pledges that the version would gain. They aren't saved, so their ids are empty.
pub fn new_pledges(version: Version, edition_id: Str, until: Month, start: Month) -> List<Pledge> {
  claim every month: Month {
    (any pledge in result { coverage.stands_for(pledge, month) })
      == (month >= start and is_taken_up(version, edition_id, until, month))
  }

  version.offers.flat_map(
    offer => months_taken(offer, version, edition_id, until, start).map(span => Pledge {
      id: "",
      maintainer_id: offer.maintainer_id,
      maintainer: offer.maintainer,
      span,
      note: offer.note,
    })
  )
}

fn months_taken(
  offer: Offer,
  version: Version,
  edition_id: Str,
  until: Month,
  start: Month,
) -> List<Span> {
  claim spans.are_in_order_and_apart(result)
  claim every month: Month {
    cover(result, month) == (month >= start and takes(offer, version, edition_id, until, month))
  }

  is_extended = version.editions.any(it => it.id == edition_id and it.promised_until < until)
  if not (is_extended and offer.edition_id == edition_id and offer.counts) { return [] }

  after_upstream = version.upstream_until.plus(1) else return []
  needed = spans.between(after_upstream, until)?.since(start)?.overlap(offer.span) else return []
  own = version.pledges.filter(pledge => pledge.maintainer_id == offer.maintainer_id)
  needed.without(own.map(pledge => pledge.span))
}
