// Which pledges may be made. The server decides by this, and the page warns by it as one is typed.
import ./coverage { is_alone }
import ./months { Month }
import ./plan { Version }
import ./spans { Span }

// Returns why this maintainer may not pledge these months, or none if they may.
pub fn refusal(version: Version, maintainer_id: Str, span: Span, this_month: Month) -> Text? {
  claim (result is none)
    == (span.first >= this_month
      and (every month: Month {
        if span.has(month) { is_alone(version, month) }
      })
      and every other in version.pledges {
        other.maintainer_id != maintainer_id
          or other.span.last < span.first
          or span.last < other.span.first
      })

  if span.first < this_month { return "{span.first.label()} has already passed." }

  alone = coverage.alone(version) else return "We don't carry {version.title()} alone in any month."
  if not (alone.has(span.first) and alone.has(span.last)) {
    return "We only carry {version.title()} alone in {alone.label()}."
  }

  earlier = try version.pledges.first_where(
    other => other.maintainer_id == maintainer_id and other.span.overlap(span) is not none
  )
  "You've already pledged {earlier.span.label()}."
}
