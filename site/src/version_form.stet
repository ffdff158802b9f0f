// The dialogs that list a package version, edit one, and take a pasted list of them.
import editing { Draft }
import widgets/toasts
import ../../share/plan { Edition, Version, VersionDetails }
import ../../src/pasted_lists
import ../../src/versions
import ./figures { version_count }
import ./forms { Field, FormButtons, FormDialog, MonthField }

pub view NewVersionDialog(editions: [Edition], on.close) {
  var draft = Draft<VersionDetails>.blank()

  <FormDialog title="List a package version" on.close={on.close()}>
    <form
      edits={edit @draft}
      key={1}
      on.submit={
        _ = await Server.versions.add(form)
        toasts.show("The version has been listed.", kind: :success)
        on.close()
      }
    >
      <VersionFields details={edit @draft} editions={editions}/>
      <FormButtons submit="List it" on.cancel={on.close()}/>
    </form>
  </FormDialog>
}

pub view EditVersionDialog(version: Version, editions: [Edition], on.close) {
  var draft = Draft.of(version.details())

  <FormDialog title="Edit {version.title()}" on.close={on.close()}>
    <form
      edits={edit @draft}
      key={version.id}
      on.submit={
        await Server.versions.update(version.id, form)
        on.close()
      }
    >
      <VersionFields details={edit @draft} editions={editions}/>
      <FormButtons submit="Save" on.cancel={on.close()}/>
    </form>
  </FormDialog>
}

view VersionFields(edit details: Draft<VersionDetails>, editions: [Edition]) {
  <div class="field-pair">
    <Field label="Package" value={edit @details.package} required autofocus autocomplete="off"/>
    <Field label="Version" value={edit @details.number} required autocomplete="off"/>
  </div>
  <MonthField label="Last month of upstream fixes" value={edit @details.upstream_until}/>
  <fieldset>
    <legend>"In these editions"</legend>
    if editions.is_empty() { <p class="muted">"A release lead hasn't added any yet."</p> }
    for edition in editions {
      <label>
        <input type="checkbox" value={edition.id} checked={edit @details.edition_ids}/>
        {edition.name}
      </label>
    }
  </fieldset>
  <Field
    label="Note"
    placeholder="Where the date comes from (optional)"
    value={edit @details.note}
    autocomplete="off"
  />
}

pub view PasteDialog(edition: Edition, on.close) {
  <FormDialog title="Add versions to {edition.name}" on.close={on.close()}>
    <form
      on.submit={
        gained = await Server.pasted_lists.add(edition.id, form)
        toasts.show("Added {version_count(gained)} to {edition.name}.", kind: :success)
        on.close()
      }
    >
      <div>
        <label>
          "Package versions, one on each line"
          <textarea
            name="list"
            class="pasted"
            placeholder="openssl 3.0 2026-09"
            required
            autofocus
            spellcheck="false"
          ></textarea>
        </label>
      </div>
      <p class="muted">
        "Give the package, its version and the last month of upstream fixes, or paste those three columns from a spreadsheet. A version that's already listed is shared, and not added twice."
      </p>
      <FormButtons submit="Add them" on.cancel={on.close()}/>
    </form>
  </FormDialog>
}
