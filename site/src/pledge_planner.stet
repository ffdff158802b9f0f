// A version's calendar and its gaps, and the form that pledges the months that are picked in them.
import widgets/toasts
import ../../share/coverage
import ../../share/months { Month }
import ../../share/plan { Version }
import ../../share/pledging
import ../../share/spans { Span }
import ../../src/account { Me }
import ../../src/pledges
import ./calendar { Calendar }
import ./figures { month_count }
import ./forms { Field, MonthField }

pub view PledgePlanner(version: Version, alone: Span, this_month: Month, me: Me) {
  var first = ""
  var last = ""
  live chosen = read_span(@first, @last)
  live may_pledge = me.allowed.has(:pledge) and alone.last >= this_month

  fn choose(span: Span) { (@first, @last) = ("{span.first}", "{span.last}") }

  // One click picks a month, a second stretches that to another, and a third starts again.
  fn pick(month: Month) {
    anchor = if @chosen is some(span) and span.length() == 1 { span.first } else { month }
    choose(Span { first: min(anchor, month), last: max(anchor, month) })
  }

  <div class="columns">
    <section class="wide">
      <h2>"Month by month"</h2>
      <Calendar
        version={version}
        alone={alone}
        this_month={this_month}
        me={me}
        chosen={@chosen}
        on.pick={pick(value)}
      />
    </section>
    <section>
      <h2>"Gaps"</h2>
      <GapList
        gaps={coverage.gaps(version, this_month)}
        may_pledge={@may_pledge}
        on.choose={choose(value)}
      />
      if @may_pledge {
        <form
          class="card"
          aria-label="Make a pledge"
          on.submit={
            _ = await Server.pledges.make(version.picked(), form)
            form.reset()
            (@first, @last) = ("", "")
            toasts.show("Your pledge has been saved. Thank you.", kind: :success)
          }
        >
          <div class="field-pair">
            <MonthField label="From" name="first" value={edit @first}/>
            <MonthField label="Through" name="last" value={edit @last}/>
          </div>
          <Field label="Your note" name="note" placeholder="Optional" autocomplete="off"/>
          <p class="muted" role="status">{forecast(version, me.id, @chosen, this_month)}</p>
          <button class="primary">"Pledge these months"</button>
        </form>
      }
    </section>
  </div>
}

view GapList(gaps: [Span], may_pledge: Bool, on.choose: Span) {
  if gaps.is_empty() { <p class="status success">"There are none ahead."</p> }
  <ul class="list gaps">
    for gap in gaps key Int(gap.first) {
      <li>
        <div><span>{gap.label()}</span><small>{month_count(gap.length())}</small></div>
        if may_pledge {
          <button class="small" aria-label="Pick {gap.label()}" on.click={on.choose(gap)}>
            "Pick"
          </button>
        }
      </li>
    }
  </ul>
}

fn read_span(first: Str, last: Str) -> Span? {
  spans.between(try Month.read(first), try Month.read(last))
}

// Says what pledging the chosen months would do.
fn forecast(version: Version, my_id: Str, chosen: Span?, this_month: Month) -> Text {
  span = chosen else return "Pick a gap, or click a first and a last month."
  if pledging.refusal(version, my_id, span, this_month) is some(reason) { return reason }

  filled = spans.total_length(span.without(coverage.pledged(version)))
  length = month_count(span.length())
  if filled == span.length() { return "You'd cover {length} that nobody has pledged." }
  "You'd cover {length}: {filled} in gaps, and {span.length() - filled} beside someone else."
}
