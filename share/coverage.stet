// Which months of a package version the group carries alone, and which of those nobody has pledged.
import ./months { Month }
import ./plan { Edition, Plan, Pledge, Version }
import ./spans { Span, cover }

part proofs/coverage

// ## The rules, as the claims state them

pub spec fn is_alone(version: Version, month: Month) -> Bool {
  month > version.upstream_until
    and any edition in version.editions { month <= edition.promised_until }
}

pub spec fn is_pledged(version: Version, month: Month) -> Bool {
  any pledge in version.pledges { stands_for(pledge, month) }
}

pub spec fn stands_for(pledge: Pledge, month: Month) -> Bool {
  pledge.span.first <= month <= pledge.span.last
    and not (pledge.lapses is some(lapse) and lapse <= month)
    and every away in pledge.absences { month < away.first or away.last < month }
}

pub spec fn is_gap(version: Version, month: Month) -> Bool {
  is_alone(version, month) and not is_pledged(version, month)
}

spec fn months_needed(version: Version, edition: Edition, start: Month) -> Int {
  max(0, Int(edition.promised_until) - max(Int(version.upstream_until), Int(start) - 1))
}

// These go through the calendar a month at a time, so they can't count one twice.
pub spec fn months_alone(version: Version, start: Month) -> Int {
  months.calendar().count(month => month >= start and is_alone(version, month))
}

pub spec fn months_in_gaps(version: Version, start: Month) -> Int {
  months.calendar().count(month => month >= start and is_gap(version, month))
}

// ## The same as spans

pub fn last_promised(version: Version) -> Month? {
  version.editions.max_by(edition => Int(edition.promised_until))?.promised_until
}

// The months that we carry it alone, or none if upstream outlasts all of its editions.
pub fn alone(version: Version) -> Span? {
  claim every month: Month {
    (result is some(span) and span.has(month)) == is_alone(version, month)
  }

  spans.between(try version.upstream_until.plus(1), try last_promised(version))
}

pub fn alone_since(version: Version, start: Month) -> Span? { (try alone(version)).since(start) }

// The months of `period` in which a pledge can be counted on.
pub fn standing(pledge: Pledge, period: Span) -> List<Span> {
  claim every month: Month {
    cover(result, month) == (period.has(month) and stands_for(pledge, month))
  }

  claim spans.are_in_order_and_apart(result)

  held = if pledge.lapses is some(lapse) { pledge.span.before(lapse) } else { some(pledge.span) }
  part = held?.overlap(period) else return []
  if pledge.absences.is_empty() { [part] } else { part.without(pledge.absences) }
}

// The months from `start` on in which it can be counted on, and we need it.
pub fn covered_by(pledge: Pledge, version: Version, start: Month) -> List<Span> {
  claim every month: Month {
    cover(result, month)
      == (month >= start and stands_for(pledge, month) and is_alone(version, month))
  }

  standing(pledge, alone_since(version, start) else return [])
}

pub fn pledged(version: Version) -> List<Span> {
  claim every month: Month { cover(result, month) == is_pledged(version, month) }

  version.pledges.flat_map(pledge => standing(pledge, pledge.span))
}

pub fn gaps(version: Version, start: Month) -> List<Span> {
  claim every month: Month {
    cover(result, month) == (month >= start and is_gap(version, month))
  }

  claim spans.are_in_order_and_apart(result)

  needed = alone_since(version, start) else return []
  needed.without(pledged(version))
}

pub fn next_gap(version: Version, start: Month) -> Month? {
  claim if result is some(found) { found >= start and is_gap(version, found) }
  claim every month: Month {
    if month >= start and is_gap(version, month) { result is some(found) and found <= month }
  }

  spans.first_month(gaps(version, start))
}

pub fn soonest_gap(versions: [Version], start: Month) -> Month? {
  claim if result is some(found) {
    found >= start and any version in versions { is_gap(version, found) }
  }

  claim every version in versions {
    every month: Month {
      if month >= start and is_gap(version, month) { result is some(found) and found <= month }
    }
  }

  versions.filter_map(version => next_gap(version, start)).min()
}

// The harm to rule out is a promised month in which nobody issues fixes, and nobody is told.
pub proof fn no_promised_month_goes_unnoticed(version: Version, start: Month, month: Month) {
  claim every edition in version.editions {
    if start <= month <= edition.promised_until {
      month <= version.upstream_until
        or (any pledge in version.pledges { pledge.span.first <= month <= pledge.span.last })
        or (any gap in gaps(version, start) { gap.first <= month <= gap.last })
    }
  }
}

// ## Totals

// A count of months that are carried alone, with one for each version in each month.
pub data Load { alone: Int = 0, unpledged: Int = 0 }

pub fn Load.pledged(self) -> Int { @alone - @unpledged }

// This rounds down, so it's 100 only if there's no gap at all.
pub fn Load.percent_pledged(self) -> Int {
  claim if 0 <= @unpledged <= @alone {
    (result == 100) == (@unpledged == 0)
      and (@alone == 0 or result * @alone <= (@alone - @unpledged) * 100 < (result + 1) * @alone)
  }

  if @alone == 0 { 100 } else { @pledged() * 100 / @alone }
}

pub fn load(version: Version, start: Month) -> Load {
  claim result.alone == months_alone(version, start)
  claim result.unpledged == months_in_gaps(version, start)
  claim result.pledged() == months.calendar()
    .count(month => month >= start and is_alone(version, month) and is_pledged(version, month))

  // However many editions share it, the count is that of the one that needs the most months.
  claim every edition in version.editions { result.alone >= months_needed(version, edition, start) }
  claim result.alone == 0
    or any edition in version.editions { result.alone == months_needed(version, edition, start) }

  proof alone_months_are_counted(version, start)
  Load {
    alone: alone_since(version, start)?.length() else 0,
    unpledged: spans.total_length(gaps(version, start)),
  }
}

pub fn total_load(versions: [Version], start: Month) -> Load {
  claim result.alone == versions.sum(version => months_alone(version, start))
  claim result.unpledged == versions.sum(version => months_in_gaps(version, start))

  loads = versions.map(version => load(version, start))
  Load { alone: loads.sum(it => it.alone), unpledged: loads.sum(it => it.unpledged) }
}

// Returns the load in each month of `period`, in order.
pub fn load_by_month(versions: [Version], period: Span) -> List<Load> {
  claim result.size == period.length()
  claim every month: Month {
    if period.has(month) {
      found = result[Int(month) - Int(period.first)]
      found.alone == versions.count(version => is_alone(version, month))
        and found.unpledged == versions.count(version => is_gap(version, month))
    }
  }

  carried = spans.count_by_month(versions.filter_map(alone), period)
  open = spans.count_by_month(versions.flat_map(version => gaps(version, period.first)), period)
  prove every month: Month {
    versions.filter_map(alone).count(span => span.has(month))
      == versions.count(version => is_alone(version, month))
  } by {
    each_is_carried_once(versions, month)
  }

  prove every month: Month {
    if period.has(month) {
      versions.flat_map(version => gaps(version, period.first)).count(span => span.has(month))
        == versions.count(version => is_gap(version, month))
    }
  } by {
    each_is_open_once(versions, period.first, month)
  }

  List.filled_by(period.length(), i => Load { alone: carried[i], unpledged: open[i] })
}

// ## An edition's own figures

// No other edition comes into this, however long it needs the version for.
spec fn is_needed_by(edition: Edition, version: Version, month: Month) -> Bool {
  version.is_in(edition.id) and version.upstream_until < month <= edition.promised_until
}

spec fn own_months(edition: Edition, version: Version, start: Month) -> Int {
  months.calendar().count(month => month >= start and is_needed_by(edition, version, month))
}

spec fn own_months_in_gaps(edition: Edition, version: Version, start: Month) -> Int {
  months.calendar().count(
    month => month >= start
      and is_needed_by(edition, version, month)
      and not is_pledged(version, month)
  )
}

// This is how the screens work them out.
pub proof fn an_edition_counts_only_its_own_months(current: Plan, edition: Edition, start: Month) {
  require current.agrees_with(edition)
  claim if current.for_edition(edition) returns scope {
    if total_load(scope.versions, start) returns total {
      total.alone == current.versions.sum(version => own_months(edition, version, start))
        and total.unpledged
          == current.versions.sum(version => own_months_in_gaps(edition, version, start))
    }
  }

  prove every version in current.versions {
    own_months(edition, version, start)
        == if version.is_in(edition.id) {
          months_alone(version.needed_through(edition.promised_until), start)
        } else {
          0
        }
      and own_months_in_gaps(edition, version, start)
        == if version.is_in(edition.id) {
          months_in_gaps(version.needed_through(edition.promised_until), start)
        } else {
          0
        }
  } by {
    own_share(edition, version, start)
  }
}
