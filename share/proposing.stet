// The months that a proposal would add, and how many of them have cover lined up.
import ./coverage { is_pledged }
import ./months { Month }
import ./plan { Offer, Proposal, Version }
import ./preview { adds }
import ./spans { Span, cover }

// ## The rules, as the claims state them

type Standing = pledged | offered | open

// A month has just one standing, so it can't be counted twice. It has none unless it would be
// added.
spec fn standing(version: Version, proposal: Proposal, start: Month, month: Month) -> Standing? {
  if month < start or not adds(version, proposal.edition_id, proposal.until, month) { return none }
  if is_pledged(version, month) { return :pledged }
  is_offered = any offer in version.offers {
    offer.edition_id == proposal.edition_id
      and offer.counts
      and offer.span.first <= month <= offer.span.last
  }

  if is_offered { :offered } else { :open }
}

spec fn months_that_are(
  wanted: Standing,
  version: Version,
  proposal: Proposal,
  start: Month,
) -> Int {
  months.calendar().count(month => standing(version, proposal, start, month) == wanted)
}

// ## The same as spans

// The months of one version that a proposal would add.
pub data Addition { pledged: List<Span> = [], offered: List<Span> = [], open: List<Span> = [] }

pub fn addition(version: Version, proposal: Proposal, start: Month) -> Addition {
  claim every month: Month {
    found = standing(version, proposal, start, month)
    cover(result.pledged, month) == (found == :pledged)
      and cover(result.offered, month) == (found == :offered)
      and cover(result.open, month) == (found == :open)
  }

  claim spans.are_in_order_and_apart(result.pledged)
    and spans.are_in_order_and_apart(result.offered)
    and spans.are_in_order_and_apart(result.open)

  added = preview.months_added(version, proposal.edition_id, proposal.until, start)
    else return Addition {}
  pledged = coverage.pledged(version)
  open = added.without(pledged + offers_that_count(version, proposal).map(offer => offer.span))
  Addition {
    pledged: added.without(added.without(pledged)),
    offered: added.without(pledged + open),
    open,
  }
}

pub fn offers_that_count(version: Version, proposal: Proposal) -> List<Offer> {
  version.offers.filter(offer => offer.edition_id == proposal.edition_id and offer.counts)
}

// Counts of months, with one for each version in each month.
pub data Tally { pledged: Int, offered: Int, open: Int }

pub fn Tally.added(self) -> Int { @pledged + @offered + @open }

pub fn tally(version: Version, proposal: Proposal, start: Month) -> Tally {
  claim result.pledged == months_that_are(:pledged, version, proposal, start)
  claim result.offered == months_that_are(:offered, version, proposal, start)
  claim result.open == months_that_are(:open, version, proposal, start)

  found = addition(version, proposal, start)
  Tally {
    pledged: spans.total_length(found.pledged),
    offered: spans.total_length(found.offered),
    open: spans.total_length(found.open),
  }
}

pub fn total_tally(versions: [Version], proposal: Proposal, start: Month) -> Tally {
  claim result.pledged == versions.sum(it => months_that_are(:pledged, it, proposal, start))
  claim result.offered == versions.sum(it => months_that_are(:offered, it, proposal, start))
  claim result.open == versions.sum(it => months_that_are(:open, it, proposal, start))

  tallies = versions.map(version => tally(version, proposal, start))
  Tally {
    pledged: tallies.sum(it => it.pledged),
    offered: tallies.sum(it => it.offered),
    open: tallies.sum(it => it.open),
  }
}
