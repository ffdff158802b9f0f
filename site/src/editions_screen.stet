// The list of editions, where a release lead adds one.
import icons { Icon }
import ../../share/coverage
import ../../share/plan { Edition, Plan }
import ../../src/account
import ../../src/editions
import ../../src/plans
import ./edition_parts { describe_promise, PreviewLink }
import ./figures { month_count, version_count }
import ./forms { Field, FormButtons, FormDialog, MonthField }
import ./layout { Shell }

view EditionsScreen() at "/editions" in Shell {
  live me = await Server.account.me()
  live current = await Server.plans.current()
  var is_adding = false

  <title>"Editions"</title>
  <header>
    <hgroup><h1>"Editions"</h1><p>"What we've promised to support, and for how long."</p></hgroup>
    if @me.allowed.has(:change_editions) {
      <button class="primary" on.click={@is_adding = true}>
        <Icon name={icons.plus}/>"Add an edition"
      </button>
    }
  </header>
  if @current.editions.is_empty() { <p class="empty">"There are no editions yet."</p> }
  <div class="editions">
    for edition in @current.editions {
      <EditionCard edition={edition} scope={@current.for_edition(edition)}/>
    }
  </div>
  if @is_adding { <NewEditionDialog on.close={@is_adding = false}/> }
}

view EditionCard(edition: Edition, scope: Plan) {
  live load = coverage.total_load(scope.versions, scope.this_month)

  <article class="edition card stack">
    <hgroup>
      <h2><a href="/editions/{edition.id}">{edition.name}</a></h2>
      <p>{describe_promise(edition, scope.this_month)}</p>
    </hgroup>
    if @load.alone == 0 {
      <div class="meter care-upstream"></div>
      <p class="coverage">"{version_count(scope.versions.size)} · Nothing to carry alone"</p>
    } else {
      <div class="meter care-gap">
        <div class="care-pledged" style.width="{@load.percent_pledged()}%"></div>
      </div>
      <p class="coverage">
        "{version_count(scope.versions.size)} · {@load.pledged()} of {month_count(@load.alone)} pledged"
      </p>
    }
    <PreviewLink
      edition={edition}
      this_month={scope.this_month}
      aria-label="Preview an extension of {edition.name}"
    />
  </article>
}

view NewEditionDialog(on.close) {
  <FormDialog title="Add an edition" on.close={on.close()}>
    <form
      on.submit={
        _ = await Server.editions.add(form)
        on.close()
      }
    >
      <Field label="Name" name="name" required autofocus autocomplete="off"/>
      <MonthField label="Promised through" name="promised_until"/>
      <FormButtons submit="Add" on.cancel={on.close()}/>
    </form>
  </FormDialog>
}
