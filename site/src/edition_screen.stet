// One edition, and the package versions in it.
import calls
import editing { Draft }
import icons { Icon }
import router
import widgets/dialog
import widgets/menus
import ../../share/coverage
import ../../share/plan { Edition, Plan }
import ../../src/account
import ../../src/editions
import ../../src/plans
import ../../src/proposals
import ./edition_parts { describe_promise, PreviewLink, ProposalNotice }
import ./figures { describe_ending, LoadFigures, version_count }
import ./forms { Field, FormButtons, FormDialog, MonthField }
import ./layout { Shell }
import ./version_form { PasteDialog }
import ./versions_table { VersionsTable }

view EditionScreen(id: Text) at "/editions/{id}" in Shell {
  live me = await Server.account.me()
  live found = await Server.plans.edition(id)
  live edition = @found.edition
  live scope = @found.current.for_edition(@edition)
  var is_pasting = false

  <title>{@edition.name}</title>
  <header>
    <hgroup><h1>{@edition.name}</h1><p>{describe_promise(@edition, @scope.this_month)}</p></hgroup>
    <a class="button ghost" href="/?edition={id}">"See its timeline"</a>
    if @me.allowed.has(:propose) and @found.current.proposal_for(id) is none {
      <ProposeButton edition={@edition}/>
    }
    <PreviewLink edition={@edition} this_month={@scope.this_month} class="primary"/>
    if @me.allowed.has(:change_editions) {
      <EditionMenu edition={@edition} current={@found.current}/>
    }
  </header>
  <ProposalNotice edition={@edition} current={@found.current}/>
  <dl class="stats">
    <LoadFigures load={coverage.total_load(@scope.versions, @scope.this_month)}/>
  </dl>
  <section>
    <header>
      <h2>"Its package versions, through {@edition.promised_until.label()}"</h2>
      if @me.allowed.has(:list_versions) {
        <button on.click={@is_pasting = true}><Icon name={icons.plus}/>"Add versions"</button>
      }
    </header>
    <VersionsTable versions={@scope.versions} this_month={@scope.this_month}/>
  </section>
  if @is_pasting {
    <PasteDialog edition={@edition} on.close={@is_pasting = false}/>
  }
}

view ProposeButton(edition: Edition) {
  var is_proposing = false

  <button on.click={@is_proposing = true}>"Propose an extension"</button>
  if @is_proposing {
    <FormDialog title="Propose an extension of {edition.name}" on.close={@is_proposing = false}>
      <form
        on.submit={
          await Server.proposals.make(edition.id, form)
          router.push("/editions/{edition.id}/proposal")
        }
      >
        <MonthField label="Proposed last month" name="until" autofocus/>
        <p class="muted">
          "It stays promised through {edition.promised_until.label()}, while maintainers offer the months that this would add."
        </p>
        <FormButtons submit="Propose it" on.cancel={@is_proposing = false}/>
      </form>
    </FormDialog>
  }
}

view EditionMenu(edition: Edition, current: Plan) {
  live decision = calls.deciding_on(edition)
  var is_renaming = false

  // The server is sent the offers and versions that the question counted, even if they've changed.
  action remove() {
    skip if running

    (offers, leftover_ids) = (current.offer_count(edition.id), current.leftover_ids(edition.id))
    unshared = current.versions.count(version => version.is_only_in(edition.id))
    var detail = describe_leftovers(leftover_ids.size, unshared - leftover_ids.size)
    if current.proposal_for(edition.id) is not none { detail.add(" {describe_ending(offers)}") }
    if await dialog.confirm(
      "Remove {edition.name}?",
      detail: detail,
      accept: "Remove it",
      is_destructive: true,
    ) {
      await Server.editions.remove(@decision.seen, offers, leftover_ids)
      router.replace("/editions")
    }
  }

  <menus.Menu class="ghost icon" aria-label="More">
    view label() { <Icon name={icons.ellipsis}/> }
    <menus.MenuItem on.click={@is_renaming = true}>"Rename"</menus.MenuItem>
    <menus.MenuItem on.click={remove()}>"Remove"</menus.MenuItem>
  </menus.Menu>
  if @is_renaming {
    <RenameDialog edition={edition} on.close={@is_renaming = false}/>
  }
}

fn describe_leftovers(going: Int, kept: Int) -> Text {
  count: Text = match going {
    0 => "No version will go with it."
    1 => "1 version will go with it, since no other edition has it."
    else => "{version_count(going)} will go with it, since no other edition has them."
  }

  if kept == 0 { return count }
  verb = if kept == 1 { "has" } else { "have" }
  "{count} {version_count(kept)} that {verb} pledges or offers will stay listed, in no edition."
}

view RenameDialog(edition: Edition, on.close) {
  var draft = Draft.of(edition.name)

  <FormDialog title="Rename the edition" on.close={on.close()}>
    <form
      edits={edit @draft}
      key={edition.id}
      on.submit={
        await Server.editions.rename(edition.id, form)
        on.close()
      }
    >
      <Field label="Name" value={edit @draft} required autofocus autocomplete="off"/>
      <FormButtons submit="Save" on.cancel={on.close()}/>
    </form>
  </FormDialog>
}
