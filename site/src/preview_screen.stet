// Previews a new last month for an edition. Anyone can look, and a release lead can go ahead.
import calls
import router
import widgets/dialog
import widgets/toasts
import ../../share/coverage
import ../../share/months { Month }
import ../../share/plan { Edition, Plan }
import ../../share/preview { Preview }
import ../../src/account
import ../../src/editions
import ../../src/plans
import ./cover_lists { CallUps, TakeUps }
import ./edition_parts { extended, ProposalNotice }
import ./figures { describe_ending, Figure, month_count, offer_count, version_count }
import ./forms { MonthField }
import ./layout { Shell }
import ./preview_chart { PreviewChart }

// The month is kept in the address, so a lead can send maintainers a link to the same preview.
view PreviewScreen(id: Text, edit until: Text = "") at "/editions/{id}/preview" in Shell {
  live me = await Server.account.me()
  live found = await Server.plans.edition(id)
  live current = @found.current
  live edition = @found.edition
  live change = if Month.read(@until) is some(month) and month >= @current.this_month {
    some(Preview(@current, @edition, month))
  } else {
    none
  }

  live verb = if @change?.is_shortening() == true { "shorten" } else { "extend" }

  <title>"Preview for {@edition.name}"</title>
  <header>
    <hgroup>
      <h1>"What if we {@verb} {@edition.name}?"</h1>
      <p>
        "It's promised through {@edition.promised_until.label()}. {headroom(@current, @edition)}"
      </p>
    </hgroup>
    if not @me.allowed.has(:change_editions) {
      <span class="muted">"Only a release lead can go ahead."</span>
    } else if @change is some(change) and change.until != @edition.promised_until {
      <PromiseButton change={change} ends_proposal={@current.proposal_for(id) is not none}/>
    }
  </header>
  <ProposalNotice edition={@edition} current={@current}/>
  <MonthChooser until={edit @until} edition={@edition} this_month={@current.this_month}/>
  if @change is some(change) {
    <Summary change={change} current={@current}/>
    if not change.call_ups.is_empty() { <CallUps change={change} current={@current}/> }
    if not change.take_ups.is_empty() { <TakeUps change={change} current={@current}/> }
    <PreviewChart change={change} current={@current} me={@me}/>
  } else {
    <p class="empty">
      "Choose a month from {@current.this_month} on, to see the gaps that it would open."
    </p>
  }
}

fn headroom(current: Plan, edition: Edition) -> Text {
  first_gap = preview.first_new_gap(current, edition) else return "No extension would open a gap."
  last_free = first_gap.plus(-1) else panic("a gap follows upstream's last month")
  if last_free <= edition.promised_until or last_free < current.this_month {
    return "Any extension opens a gap."
  }

  "It could run through {last_free.label()} with no new gap."
}

const steps: List<(i32, Text)> = [
  (6, "+6 months"), (12, "+1 year"), (24, "+2 years"), (60, "+5 years"),
]

view MonthChooser(edit until: Text, edition: Edition, this_month: Month) {
  live chosen = Month.read(@until) else edition.promised_until

  <div class="card chooser">
    <MonthField label="Promise it through" value={edit @until}/>
    <input
      type="range"
      aria-label="Last month"
      aria-valuetext={@chosen.label()}
      min={Int(this_month)}
      max={Int(extended(edition, this_month, 60))}
      value={Int(@chosen)}
      on.input={@until = "{Month(value)}"}
    />
    <div class="segmented">
      for (count, label) in steps key count {
        month = extended(edition, this_month, count)
        <button aria-pressed={month == @chosen} on.click={@until = "{month}"}>{label}</button>
      }
    </div>
  </div>
}

view Summary(change: Preview, current: Plan) {
  live before = coverage.total_load(current.versions, current.this_month).unpledged
  live opened = change.months_opened()
  live closed = change.months_closed()

  <dl class="stats">
    if change.is_shortening() {
      <Figure
        label="Months in closed gaps"
        value={@closed.with_commas()}
        detail="This would shorten the promise"
      />
    } else {
      <Figure
        label="Months in new gaps"
        value={@opened.with_commas()}
        detail="Nobody's pledge gets longer"
        is_bad={@opened > 0}
      />
      if @closed > 0 {
        <Figure
          label="Months in closed gaps"
          value={@closed.with_commas()}
          detail="Another edition needs these, and they're offered"
        />
      }
    }
    <Figure
      label="Versions affected"
      value="{change.effects.size}"
      detail="Of {current.versions_in(change.edition.id).size} in this edition"
    />
    <Figure
      label="Months in gaps, across all editions"
      value={(@before + @opened - @closed).with_commas()}
      detail="{@before.with_commas()} as things stand"
    />
  </dl>
}

view PromiseButton(change: Preview, ends_proposal: Bool) {
  live verb = if change.is_shortening() { "Shorten" } else { "Extend" }

  // The server is sent the preview that the question was about, even if a newer one has been drawn.
  action promise(asked: Preview) {
    skip if running

    question = "{@verb} {asked.edition.name} to {asked.until.label()}?"
    if await dialog.confirm(
      question,
      detail: consequence(asked, ends_proposal),
      accept: "{@verb} it",
    ) {
      // allow(unchecked-edit): The preview follows the slider, and the question has restated it.
      await Server.editions.change_promise(calls.Seen.of(asked))
      toasts.show(
        "{asked.edition.name} is now promised through {asked.until.label()}.",
        kind: :success,
      )
      router.push("/editions/{asked.edition.id}")
    }
  }

  <button class="primary" on.click={promise(change)}>"{@verb} to {change.until.label()}"</button>
}

fn consequence(change: Preview, ends_proposal: Bool) -> Text {
  if change.is_shortening() {
    warning = "This takes back support that has been promised."
    return if ends_proposal { "{warning} {describe_ending(change.offers_lost)}" } else { warning }
  }

  var sentences: List<Text> = [describe_opened(change)]
  if change.months_closed() > 0 {
    sentences.push("It closes {month_count(change.months_closed())} of gaps.")
  }

  if not change.call_ups.is_empty() {
    pledges = change.call_ups.size.with_noun("pledge", "pledges")
    sentences.push("It calls on {pledges} for months that are spare.")
  }

  if ends_proposal {
    sentences.push("It takes up {offer_count(change.take_ups.size)}, and ends the proposal.")
  }

  sentences.join(" ")
}

fn describe_opened(change: Preview) -> Text {
  versions = change.effects.count(effect => not effect.opened.is_empty())
  if versions == 0 { return "This opens no new gaps." }
  "This opens {month_count(change.months_opened())} of gaps in {version_count(versions)}."
}
