// The dialogs that list a package version and edit one.
import editing { Draft }
import widgets/toasts
import ../../share/plan { Edition, Version, VersionDetails }
import ../../src/versions
import ./forms { Field, FormButtons, FormDialog, MonthField }

pub view NewVersionDialog(editions: [Edition], on.close) {
  var draft = Draft<VersionDetails>.blank()

  <FormDialog title="List a package version" on.close={on.close()}>
    <form
      edits={edit @draft}
      key={1}
      on.submit={
        _ = await Server.versions.add(form)
        toasts.show("The version has been listed.", kind: :success)
        on.close()
      }
    >
      <VersionFields details={edit @draft} editions={editions}/>
      <FormButtons submit="List it" on.cancel={on.close()}/>
    </form>
  </FormDialog>
}

pub view EditVersionDialog(version: Version, editions: [Edition], on.close) {
  var draft = Draft.of(version.details())

  <FormDialog title="Edit {version.title()}" on.close={on.close()}>
    <form
      edits={edit @draft}
      key={version.id}
      on.submit={
        await Server.versions.update(version.id, form)
        on.close()
      }
    >
      <VersionFields details={edit @draft} editions={editions}/>
      <FormButtons submit="Save" on.cancel={on.close()}/>
    </form>
  </FormDialog>
}

view VersionFields(edit details: Draft<VersionDetails>, editions: [Edition]) {
  <div class="field-pair">
    <Field label="Package" value={edit @details.package} required autofocus autocomplete="off"/>
    <Field label="Version" value={edit @details.number} required autocomplete="off"/>
  </div>
  <MonthField label="Last month of upstream fixes" value={edit @details.upstream_until}/>
  <fieldset>
    <legend>"In these editions"</legend>
    if editions.is_empty() { <p class="muted">"A release lead hasn't added any yet."</p> }
    for edition in editions {
      <label>
        <input type="checkbox" value={edition.id} checked={edit @details.edition_ids}/>
        {edition.name}
      </label>
    }
  </fieldset>
  <Field
    label="Note"
    placeholder="Where the date comes from (optional)"
    value={edit @details.note}
    autocomplete="off"
  />
}
