// What several screens show of an edition: its promise, and the links to its preview and proposal.
import ../../share/months { Month }
import ../../share/plan { Edition, Plan }
import ./figures { month_count }

pub fn describe_promise(edition: Edition, this_month: Month) -> Text {
  last = edition.promised_until
  if last < this_month { return "Ended after {last.label()}" }
  left = Int(last) - Int(this_month) + 1
  "Through {last.label()} · {month_count(left)} left"
}

// Opens the preview at one more year.
pub view PreviewLink(edition: Edition, this_month: Month, ...a) {
  until = "{extended(edition, this_month, 12)}"
  <a href="/editions/{edition.id}/preview?until={until}" class="button" ...>
    "Preview an extension"
  </a>
}

// An edition that has ended is extended from the present month.
pub fn extended(edition: Edition, this_month: Month, count: i32) -> Month {
  Month(max(edition.promised_until, this_month)).plus(count) else months.latest
}

// This draws nothing unless the edition has a proposal.
pub view ProposalNotice(edition: Edition, current: Plan) {
  if current.proposal_for(edition.id) is some(proposal) {
    <p class="alert proposal-notice">
      <a href="/editions/{edition.id}/proposal">
        "Proposal: {edition.name} through {proposal.until.label()}"
      </a>
    </p>
  }
}
