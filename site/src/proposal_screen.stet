// An edition's proposal, with the months that it would add and who has offered them.
import calls
import editing { Draft }
import router
import widgets/dialog
import ../../share/plan { Plan, Proposal }
import ../../share/proposing
import ../../src/account
import ../../src/plans
import ../../src/proposals
import ./additions_table { AdditionsTable }
import ./figures { all_clear, describe_ending, Figure }
import ./forms { FormButtons, FormDialog, MonthField }
import ./layout { Shell }
import ./offers_table { offer_rows, OffersTable }

view ProposalScreen(id: Text) at "/editions/{id}/proposal" in Shell {
  live me = await Server.account.me()
  live found = await Server.plans.edition(id)
  live current = @found.current
  live edition = @found.edition
  live offered = offer_rows(@current, offer => offer.edition_id == id)

  <title>"Proposal for {@edition.name}"</title>
  if @current.proposal_for(id) is some(proposal) {
    until: Text = "{proposal.until}"
    <header>
      <hgroup>
        <h1>"Proposal: {@edition.name} through {proposal.until.label()}"</h1>
        <p>
          <a href="/editions/{id}">{@edition.name}</a>
          " is promised through {@edition.promised_until.label()}. An offer becomes a pledge only if it's extended."
        </p>
      </hgroup>
      if @me.allowed.has(:propose) {
        <ProposalButtons proposal={proposal} offers={@offered.size}/>
      }
      <a class="button" href="/editions/{id}/preview?until={until}">"Preview the extension"</a>
    </header>
    if proposal.until < @current.this_month {
      <p class="alert warning">
        "{proposal.until.label()} has passed, so this adds nothing until a release lead moves it."
      </p>
    }
    <Summary proposal={proposal} current={@current}/>
    <section>
      <h2>"The months that it would add"</h2>
      <AdditionsTable proposal={proposal} current={@current} may_offer={@me.allowed.has(:offer)}/>
    </section>
    <section>
      <h2>"Offers"</h2>
      <OffersTable rows={@offered} me={@me}/>
    </section>
  } else {
    <header><h1>"{@edition.name} has no proposal"</h1></header>
    <p class="empty">
      "A proposal ends when it's dropped, or when the promise is changed. "
      <a href="/editions/{id}">"Go to {@edition.name}"</a>
    </p>
  }
}

view Summary(proposal: Proposal, current: Plan) {
  live tally = proposing.total_tally(current.versions, proposal, current.this_month)

  <dl class="stats">
    <Figure
      label="Months it would add"
      value={@tally.added().with_commas()}
      detail="That we don't carry alone now"
    />
    <Figure
      label="Already pledged"
      value={@tally.pledged.with_commas()}
      detail="These are spare for now"
    />
    <Figure label="Offered" value={@tally.offered.with_commas()} detail="By working maintainers"/>
    <Figure
      label="Open"
      value={@tally.open.with_commas()}
      detail={if @tally.open == 0 { all_clear } else { "These would be gaps" }}
      is_bad={@tally.open > 0}
    />
  </dl>
}

view ProposalButtons(proposal: Proposal, offers: Int) {
  live decision = calls.deciding_on(proposal)
  var is_moving = false

  // The server is sent the number that the question gave, even if more offers have come since.
  action drop(told: Int) {
    skip if running

    if await dialog.confirm(
      "Drop the proposal?",
      detail: describe_ending(told),
      accept: "Drop it",
      is_destructive: true,
    ) {
      await Server.proposals.drop(@decision.seen, told)
      router.replace("/editions/{proposal.edition_id}")
    }
  }

  <button class="ghost" on.click={@is_moving = true}>"Move"</button>
  <button class="ghost" on.click={drop(offers)}>"Drop"</button>
  if @is_moving {
    <MoveDialog proposal={proposal} on.close={@is_moving = false}/>
  }
}

view MoveDialog(proposal: Proposal, on.close) {
  var draft = Draft.of(proposal.until)

  <FormDialog title="Move the proposal" on.close={on.close()}>
    <form
      edits={edit @draft}
      key={proposal.edition_id}
      on.submit={
        await Server.proposals.move(proposal.edition_id, form)
        on.close()
      }
    >
      <MonthField label="Proposed last month" value={edit @draft} autofocus/>
      <p class="muted">"Its offers stay as they were made."</p>
      <FormButtons submit="Move it" on.cancel={on.close()}/>
    </form>
  </FormDialog>
}
