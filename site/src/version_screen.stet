// One package version, where maintainers pledge its months.
import calls
import router
import widgets/dialog
import ../../share/coverage
import ../../share/plan { Edition, Version }
import ../../src/account
import ../../src/plans
import ../../src/versions
import ./figures { Figure, LoadFigures, month_count }
import ./layout { Shell }
import ./pledge_list { PledgeList }
import ./pledge_planner { PledgePlanner }
import ./version_form { EditVersionDialog }

view VersionScreen(id: Text) at "/packages/{id}" in Shell {
  live me = await Server.account.me()
  live found = await Server.plans.version(id)
  live version = @found.version

  <title>{@version.title()}</title>
  <header>
    <hgroup><h1>{@version.title()}</h1><p>{summary(@version)}</p></hgroup>
    if @me.allowed.has(:list_versions) {
      <VersionButtons version={@version} editions={@found.editions}/>
    }
  </header>
  <dl class="stats">
    <Figure
      label="Upstream fixes through"
      value={@version.upstream_until.label()}
      detail={@version.note}
    />
    <LoadFigures load={coverage.load(@version, @found.this_month)}/>
  </dl>
  if coverage.alone(@version) is some(alone) {
    <PledgePlanner version={@version} alone={alone} this_month={@found.this_month} me={@me}/>
  }
  <div class="columns">
    <section class="wide">
      <h2>"Pledges"</h2>
      <PledgeList version={@version} this_month={@found.this_month} me={@me}/>
    </section>
    <section>
      <h2>"In editions"</h2>
      if @version.editions.is_empty() { <p class="muted">"No edition has it."</p> }
      <ul class="list">
        for edition in @version.editions {
          <li>
            <div><a href="/editions/{edition.id}">{edition.name}</a></div>
            <span class="muted">"Through {edition.promised_until.label()}"</span>
          </li>
        }
      </ul>
    </section>
  </div>
}

fn summary(version: Version) -> Text {
  if version.editions.is_empty() { return "It isn't in any edition, so we don't carry it." }
  alone = coverage.alone(version) else return "Upstream fixes it for as long as we've promised it."
  "Ours alone for {month_count(alone.length())} in all: {alone.label()}."
}

view VersionButtons(version: Version, editions: [Edition]) {
  live decision = calls.deciding_on(version.details())
  var is_editing = false

  <button on.click={@is_editing = true}>"Edit"</button>
  if version.pledges.is_empty() and version.offers.is_empty() {
    <button
      class="ghost"
      on.click={
        if await dialog.confirm(
          "Remove {version.title()}?",
          detail: "It goes from every edition.",
          accept: "Remove it",
          is_destructive: true,
        ) {
          await Server.versions.remove(version.id, @decision.seen)
          router.replace("/packages")
        }
      }
    >
      "Remove"
    </button>
  }
  if @is_editing {
    <EditVersionDialog version={version} editions={editions} on.close={@is_editing = false}/>
  }
}
