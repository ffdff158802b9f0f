// Which offers may be made.
import ./months { Month }
import ./plan { Proposal, Version }
import ./preview { adds }
import ./spans { Span }

// Returns why this maintainer may not offer these months, or none if they may. Several versions may
// be offered at once, so each reason names this one.
pub fn refusal(
  version: Version,
  proposal: Proposal,
  maintainer_id: Str,
  span: Span,
  this_month: Month,
) -> Text? {
  claim (result is none)
    == (span.first >= this_month
      and (every month: Month {
        if span.has(month) { adds(version, proposal.edition_id, proposal.until, month) }
      })
      and (every other in version.pledges {
        other.maintainer_id != maintainer_id
          or other.span.last < span.first
          or span.last < other.span.first
      })
      and every other in version.offers {
        other.maintainer_id != maintainer_id
          or other.edition_id != proposal.edition_id
          or other.span.last < span.first
          or span.last < other.span.first
      })

  added = preview.months_added(version, proposal.edition_id, proposal.until, this_month)
    else return "The proposal adds no month of {version.title()}."
  if not (added.has(span.first) and added.has(span.last)) {
    return "The proposal only adds {version.title()} in {added.label()}."
  }

  pledged = version.pledges.first_where(
    other => other.maintainer_id == maintainer_id and other.span.overlap(span) is not none
  )
  if pledged is some(earlier) {
    return "You've already pledged {version.title()} for {earlier.span.label()}."
  }

  offered = try version.offers.first_where(
    other => other.maintainer_id == maintainer_id
      and other.edition_id == proposal.edition_id
      and other.span.overlap(span) is not none
  )
  "You've already offered {version.title()} for {offered.span.label()}."
}
