// What would happen if an edition were promised through another month.
import ./coverage { is_alone, is_gap, is_pledged, months_in_gaps, stands_for }
import ./months { Month }
import ./offering { TakeUp, is_taken_up }
import ./plan { Edition, Plan, Pledge, Version }
import ./spans { Span, cover }

part proofs/preview

// The gaps that the change would open or close in one version, from the present month on.
pub data Effect { version_id: Text, opened: List<Span>, closed: List<Span> }

fn Effect.is_empty(self) -> Bool { @opened.is_empty() and @closed.is_empty() }

// The spare months of one pledge that the change would call on. The id is enough, since a pledge
// never gets another maker or version.
pub data CallUp { pledge_id: Text, months: List<Span> }

// `edition` is as it's promised now. A version whose gaps would stay the same has no Effect.
// `offers_lost` is how many offers a shortening would end.
pub data Preview {
  edition: Edition,
  until: Month,
  effects: List<Effect>,
  call_ups: List<CallUp>,
  take_ups: List<TakeUp>,
  offers_lost: Int,
}

// ## The rules, as the claims state them

// A month is added just where neither upstream nor a promise that we've already made reaches.
pub spec fn adds(version: Version, edition_id: Str, until: Month, month: Month) -> Bool {
  (any edition in version.editions { edition.id == edition_id })
    and version.upstream_until < month <= until
    and not is_alone(version, month)
}

// It's a new gap unless a pledge reaches it, or an offer that's taken up.
spec fn opens(version: Version, edition_id: Str, until: Month, month: Month) -> Bool {
  adds(version, edition_id, until, month)
    and not is_pledged(version, month)
    and not is_taken_up(version, edition_id, until, month)
}

// A gap closes just where an offer is taken up, or where neither the new promise nor any other
// edition's reaches.
spec fn closes(version: Version, edition_id: Str, until: Month, month: Month) -> Bool {
  is_gap(version, month)
    and (is_taken_up(version, edition_id, until, month)
      or (month > until and every other in version.editions {
        other.id == edition_id or other.promised_until < month
      }))
}

pub spec fn would_be_gap(version: Version, edition_id: Str, until: Month, month: Month) -> Bool {
  is_gap(with_promise(version, edition_id, until), month)
    and not is_taken_up(version, edition_id, until, month)
}

spec fn months_in_gaps_afterward(
  version: Version,
  edition_id: Str,
  until: Month,
  start: Month,
) -> Int {
  months.calendar()
    .count(month => month >= start and would_be_gap(version, edition_id, until, month))
}

spec fn is_affected(version: Version, edition_id: Str, until: Month, start: Month) -> Bool {
  any month: Month {
    month >= start
      and (opens(version, edition_id, until, month) or closes(version, edition_id, until, month))
  }
}

spec fn Effect.is_exact(
  self,
  version: Version,
  edition_id: Str,
  until: Month,
  start: Month,
) -> Bool {
  @version_id == version.id
    and spans.are_in_order_and_apart(@opened)
    and spans.are_in_order_and_apart(@closed)
    and every month: Month {
      cover(@opened, month) == (month >= start and opens(version, edition_id, until, month))
        and cover(@closed, month) == (month >= start and closes(version, edition_id, until, month))
    }
}

spec fn is_called_on(
  pledge: Pledge,
  version: Version,
  edition_id: Str,
  until: Month,
  start: Month,
) -> Bool {
  any month: Month {
    month >= start and adds(version, edition_id, until, month) and stands_for(pledge, month)
  }
}

spec fn CallUp.is_exact(
  self,
  pledge: Pledge,
  version: Version,
  edition_id: Str,
  until: Month,
  start: Month,
) -> Bool {
  @pledge_id == pledge.id and spans.are_in_order_and_apart(@months) and every month: Month {
    cover(@months, month)
      == (month >= start and adds(version, edition_id, until, month) and stands_for(pledge, month))
  }
}

// There's one for each pledge that's called on, with exactly its months, and no others.
spec fn are_all_call_ups(
  listed: [CallUp],
  versions: [Version],
  edition_id: Str,
  until: Month,
  start: Month,
) -> Bool {
  listed.size == versions.sum(
    version => version.pledges.count(it => is_called_on(it, version, edition_id, until, start))
  )
    and (every version in versions {
      every pledge in version.pledges {
        if is_called_on(pledge, version, edition_id, until, start) {
          any it in listed { it.is_exact(pledge, version, edition_id, until, start) }
        }
      }
    })
    and every it in listed {
      not it.months.is_empty() and any version in versions {
        any pledge in version.pledges { it.is_exact(pledge, version, edition_id, until, start) }
      }
    }
}

// ## The same as spans

pub fn Preview.new(current: Plan, edition: Edition, until: Month) -> Preview {
  spec start = current.this_month
  spec affected = current.versions.filter(version => is_affected(version, edition.id, until, start))
  claim result.edition == edition and result.until == until

  // No version is left out, and none is there twice or for nothing.
  claim result.effects.size == affected.size
    and every i, effect in result.effects { effect.is_exact(affected[i], edition.id, until, start) }

  claim are_all_call_ups(result.call_ups, current.versions, edition.id, until, start)
  claim offering.are_all_take_ups(result.take_ups, current.versions, edition.id, until, start)

  var effects = List<Effect>()
  for at, version in current.versions {
    spec found = current.versions[..at].filter(it => is_affected(it, edition.id, until, start))

    invariant effects.size == found.size
      and every i, effect in effects { effect.is_exact(found[i], edition.id, until, start) }

    if not version.is_in(edition.id) { continue }
    effect = effect_on(version, edition.id, until, current.this_month)
    if not effect.is_empty() { effects.push(effect) }
  }

  Preview {
    edition,
    until,
    effects,
    call_ups: call_ups(current.versions, edition.id, until, current.this_month),
    take_ups: offering.take_ups(current.versions, edition.id, until, current.this_month),
    offers_lost: if until < edition.promised_until { current.offer_count(edition.id) } else { 0 },
  }
}

pub fn Preview.is_shortening(self) -> Bool { @until < @edition.promised_until }
pub fn Preview.months_opened(self) -> Int { @effects.sum(it => spans.total_length(it.opened)) }
pub fn Preview.months_closed(self) -> Int { @effects.sum(it => spans.total_length(it.closed)) }

pub fn effect_on(version: Version, edition_id: Str, until: Month, start: Month) -> Effect {
  claim result.is_exact(version, edition_id, until, start)
  claim result.is_empty() == not is_affected(version, edition_id, until, start)

  changed = afterward(version, edition_id, until, start)
  (opened, closed) = (gaps_only_in(changed, version, start), gaps_only_in(version, changed, start))

  // A span's first month shows that the version is affected.
  prove opened.is_empty() or cover(opened, opened[0].first)
  prove closed.is_empty() or cover(closed, closed[0].first)
  Effect { version_id: version.id, opened, closed }
}

// The version as it would be. Its pledges stay as they were made, beside those that its offers
// become.
fn afterward(version: Version, edition_id: Str, until: Month, start: Month) -> Version {
  claim every month: Month {
    if month >= start {
      is_gap(result, month) == would_be_gap(version, edition_id, until, month)
    }
  }

  var changed = with_promise(version, edition_id, until)
  changed.pledges.append(offering.new_pledges(version, edition_id, until, start))
  changed
}

pub fn with_promise(version: Version, edition_id: Str, until: Month) -> Version {
  claim result.pledges == version.pledges and result.upstream_until == version.upstream_until
  claim result.editions.size == version.editions.size and every i, was in version.editions {
    result.editions[i].promised_until
      == if was.id == edition_id { until } else { was.promised_until }
  }

  editions = version.editions.map(edition => if edition.id == edition_id {
    Edition { ..edition, promised_until: until }
  } else {
    edition
  })

  Version { ..version, editions }
}

fn gaps_only_in(version: Version, other: Version, start: Month) -> List<Span> {
  claim every month: Month {
    cover(result, month) == (month >= start and is_gap(version, month) and not is_gap(other, month))
  }

  claim spans.are_in_order_and_apart(result)

  needed = coverage.alone_since(version, start) else return []
  needed.without(coverage.pledged(version) + coverage.gaps(other, start))
}

fn call_ups(versions: [Version], edition_id: Str, until: Month, start: Month) -> List<CallUp> {
  claim are_all_call_ups(result, versions, edition_id, until, start)

  versions.flat_map(version => call_ups_in(version, edition_id, until, start))
}

fn call_ups_in(version: Version, edition_id: Str, until: Month, start: Month) -> List<CallUp> {
  claim are_all_call_ups(result, [version], edition_id, until, start)

  added = months_added(version, edition_id, until, start) else return []
  var found = List<CallUp>()
  for at, pledge in version.pledges {
    spec called =
      version.pledges[..at].filter(it => is_called_on(it, version, edition_id, until, start))

    invariant found.size == called.size and every i, it in found {
      not it.months.is_empty() and it.is_exact(called[i], version, edition_id, until, start)
    }

    needed = coverage.standing(pledge, added)
    prove every span in needed { cover(needed, span.first) }
    if not needed.is_empty() { found.push(CallUp { pledge_id: pledge.id, months: needed }) }
  }

  found
}

// The months that we don't carry it alone now, and would afterward.
pub fn months_added(version: Version, edition_id: Str, until: Month, start: Month) -> Span? {
  claim every month: Month {
    (result is some(span) and span.has(month))
      == (month >= start and adds(version, edition_id, until, month))
  }

  if not version.is_in(edition_id) { return none }
  last_settled = Month(max(version.upstream_until, try coverage.last_promised(version)))
  spans.between(try last_settled.plus(1), until)?.since(start)
}

// The first month in which extending the edition would open a gap, or none if it never would.
pub fn first_new_gap(current: Plan, edition: Edition) -> Month? {
  claim if result is some(first) {
    first >= current.this_month
      and any version in current.versions { opens(version, edition.id, first, first) }
  }

  // However far it's extended, no gap opens any sooner.
  claim every version in current.versions {
    every until: Month {
      every month: Month {
        if month >= current.this_month and opens(version, edition.id, until, month) {
          result is some(first) and first <= month
        }
      }
    }
  }

  current.versions_in(edition.id)
    .filter_map(version => first_opened(version, edition.id, current.this_month))
    .min()
}

fn first_opened(version: Version, edition_id: Str, start: Month) -> Month? {
  claim if result is some(first) { first >= start and opens(version, edition_id, first, first) }
  claim every month: Month {
    if month >= start and opens(version, edition_id, months.latest, month) {
      result is some(first) and first <= month
    }
  }

  spans.first_month(effect_on(version, edition_id, months.latest, start).opened)
}

// ## What a lead relies on

// The screen has no figure for gaps that a shortening opens, and it puts any that an extension
// closes down to offers.
pub proof fn shortening_opens_no_gap_and_extending_closes_only_by_offers(
  current: Plan,
  edition: Edition,
  until: Month,
) {
  require current.agrees_with(edition)
  claim if Preview(current, edition, until) returns shown {
    every effect in shown.effects {
      if shown.is_shortening() {
        effect.opened.is_empty()
      } else {
        every month: Month {
          if cover(effect.closed, month) {
            any it in shown.take_ups { cover(it.months, month) }
          }
        }
      }
    }
  }

  if Preview(current, edition, until) returns shown {
    affected = current.versions.filter(it => is_affected(it, edition.id, until, current.this_month))
    prove every i, effect in shown.effects {
      if until < edition.promised_until {
        effect.opened.is_empty()
      } else {
        every month: Month {
          if cover(effect.closed, month) {
            any it in shown.take_ups { cover(it.months, month) }
          }
        }
      }
    } by {
      goes_one_way(effect, affected[i], edition, until, current.this_month)
    }
  }
}

// The harm to rule out is that a lead promises a month on someone's word without knowing it.
pub proof fn nobody_is_counted_on_unawares(
  current: Plan,
  edition: Edition,
  until: Month,
  month: Month,
) {
  require month >= current.this_month
  claim if Preview(current, edition, until) returns shown {
    every version in current.versions {
      if is_alone(with_promise(version, edition.id, until), month)
          and not is_alone(version, month) {
        every pledge in version.pledges {
          if stands_for(pledge, month) {
            any it in shown.call_ups { it.pledge_id == pledge.id and cover(it.months, month) }
          }
        }
      }
    }
  }
}

// The harm to rule out is that a maintainer is held to a month that they didn't offer, or by
// anything but an extension of the edition that they offered it for.
pub proof fn nobody_is_held_to_more_than_they_offered(
  current: Plan,
  edition: Edition,
  until: Month,
) {
  require current.agrees_with(edition)
  claim if Preview(current, edition, until) returns shown {
    every taken in shown.take_ups {
      until > edition.promised_until and any version in current.versions {
        any offer in version.offers {
          offer.id == taken.offer_id and offer.edition_id == edition.id and every month: Month {
            if cover(taken.months, month) {
              offer.span.has(month) and current.this_month <= month <= until
            }
          }
        }
      }
    }
  }

  if Preview(current, edition, until) returns shown {
    prove every taken in shown.take_ups { cover(taken.months, taken.months[0].first) }
  }
}

// The harm to rule out is that a lead goes ahead, and finds more months in gaps than they were
// told.
pub proof fn its_figures_come_true(current: Plan, edition: Edition, until: Month) {
  spec start = current.this_month
  claim if Preview(current, edition, until) returns shown {
    current.versions.sum(version => months_in_gaps_afterward(version, edition.id, until, start))
      == current.versions.sum(version => months_in_gaps(version, start))
        + shown.months_opened()
        - shown.months_closed()
  }

  if Preview(current, edition, until) returns shown {
    effects_add_up(
      shown.effects,
      current.versions.filter(version => is_affected(version, edition.id, until, start)),
      edition.id,
      until,
      start,
    )
    prove every version in current.versions {
      is_affected(version, edition.id, until, start)
        or change_in_gaps(version, edition.id, until, start) == 0
    } by {
      gaps_after(version, edition.id, until)
    }

    filter_sum(
      current.versions,
      version => is_affected(version, edition.id, until, start),
      version => change_in_gaps(version, edition.id, until, start),
    )
  }
}
