// Pledges, with the button by which their maker withdraws one.
import avatar { Avatar }
import widgets/dialog
import ../../share/coverage
import ../../share/months { Month }
import ../../share/plan { Pledge, Version }
import ../../src/account { Me }
import ../../src/pledges
import ./figures { month_count }

pub view PledgeList(version: Version, this_month: Month, me: Me) {
  if version.pledges.is_empty() { <p class="muted">"Nobody has pledged any of its months."</p> }
  <ul class="list pledges">
    for pledge in version.pledges {
      <li>
        <Avatar name={pledge.maintainer}/>
        <div>
          <span class="pledge">"{pledge.maintainer} · {pledge.span.label()}"</span>
          <small>
            {month_count(pledge.span.length())}
            if not pledge.note.is_blank() { " · {pledge.note}" }
          </small>
        </div>
        if remark(pledge, version, this_month) is some(words) { <span class="badge">{words}</span> }
        <WithdrawButton pledge={pledge} title={version.title()} this_month={this_month} me={me}/>
      </li>
    }
  </ul>
}

// Says why a pledge covers less than its months suggest, if it does.
pub fn remark(pledge: Pledge, version: Version, this_month: Month) -> Text? {
  if pledge.lapses is some(lapse) and lapse <= pledge.span.last {
    return "Lapsed in {lapse.label()}"
  }

  left = pledge.span.since(this_month) else return "Over"
  spare = left.length() - (coverage.alone(version)?.overlap(left)?.length() else 0)
  if spare == 0 { return none }
  "{spare.with_noun("spare month", "spare months")}: still pledged, and will count if needed again"
}

// This draws nothing unless they can withdraw it.
pub view WithdrawButton(pledge: Pledge, title: Str, this_month: Month, me: Me) {
  if pledge.maintainer_id == me.id
      and me.allowed.has(:pledge)
      and pledge.span.since(this_month) is some(left) {
    <button
      class="ghost small"
      aria-label="Withdraw {title}, {pledge.span.label()}"
      on.click={
        if await dialog.confirm(
          "Withdraw your pledge?",
          detail: "You'd no longer cover {title} in {left.label()}.",
          accept: "Withdraw it",
          is_destructive: true,
        ) {
          await Server.pledges.withdraw(pledge.id)
        }
      }
    >
      "Withdraw"
    </button>
  }
}
