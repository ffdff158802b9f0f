// The release leads' list of accounts. For anyone else the query is refused, and they get the error
// page.
import fields
import icons { Icon }
import extra/data_table { DataTable }
import widgets/dialog
import widgets/menus
import ../../src/people { Person }
import ../../src/roles { Role }
import ./forms { Field, FormButtons, FormDialog }
import ./layout { Shell }

data PersonRow { person: Person, role: Text, status: Text }

pub PersonRow is fields.Fields

fn row_for(person: Person) -> PersonRow {
  status = if person.is_disabled {
    "Disabled"
  } else if person.is_invited {
    "Invited"
  } else {
    "Active"
  }

  PersonRow { person, role: person.role.label, status }
}

view PeopleScreen() at "/people" in Shell {
  live everyone = await Server.people.list()
  live columns = [
    data_table.column("person.name", "Name"),
    data_table.column("person.email", "Email"),
    data_table.column("role", "Role", filter: true),
    data_table.column("status", "Status", filter: true),
    data_table.actions_column("Changes"),
  ]
  live table = data_table.table(
    @everyone.map(row_for),
    row => row.person.id,
    @columns,
    default_sort: "person.name",
  )
  var is_inviting = false

  <title>"People"</title>
  <header>
    <hgroup>
      <h1>"People"</h1>
      <p>"Leads keep the editions, maintainers pledge, and observers only look."</p>
    </hgroup>
    <button class="primary" on.click={@is_inviting = true}>
      <Icon name={icons.plus}/>"Invite someone"
    </button>
  </header>
  <DataTable table={@table} label="Accounts">
    view cell(row, field) {
      if field != "actions" {
        {@table.cell_text(row, field)}
      } else if row.person.may_change {
        <PersonMenu person={row.person}/>
      }
    }
  </DataTable>
  if @is_inviting { <InvitationDialog on.close={@is_inviting = false}/> }
}

view PersonMenu(person: Person) {
  <menus.Menu class="ghost icon" aria-label="Change {person.email}">
    view label() { <Icon name={icons.ellipsis}/> }
    for role in Role.all.filter(it => it != person.role) key role {
      <menus.MenuItem
        on.click={if await is_confirmed(person) { await Server.people.set_role(person.id, role) }}
      >
        "Make {role.label.lower_ascii()}"
      </menus.MenuItem>
    }
    <menus.MenuItem
      on.click={
        if await is_confirmed(person) {
          await Server.people.set_disabled(person.id, not person.is_disabled)
        }
      }
    >
      if person.is_disabled { "Enable" } else { "Disable" }
    </menus.MenuItem>
    if person.is_invited {
      <menus.MenuItem on.click={await Server.people.withdraw(person.id)}>
        "Withdraw the invitation"
      </menus.MenuItem>
    }
  </menus.Menu>
}

// Any change to a working maintainer's account may open gaps, so the lead is asked first.
fn is_confirmed(person: Person) -> Bool {
  if person.role != :maintainer or person.is_disabled { return true }
  await dialog.confirm(
    "End {person.name}'s time as a maintainer?",
    detail: "Their pledges stay on record, but cover nothing from this month until they come back. Nor do their offers count.",
    accept: "Go ahead",
    is_destructive: true,
  )
}

view InvitationDialog(on.close) {
  <FormDialog title="Invite someone" on.close={on.close()}>
    <form
      on.submit={
        await Server.people.invite(form)
        on.close()
      }
    >
      <Field label="Their name" name="name" required autofocus autocomplete="off"/>
      <Field label="Their email" name="email" type="email" required autocomplete="off"/>
      <label>
        "Their role"
        <select name="role" value="maintainer">
          for role in Role.all key role { <option value={role}>{role.label}</option> }
        </select>
      </label>
      <p class="muted">"A release lead can demote or disable any other, including you."</p>
      <FormButtons submit="Invite" on.cancel={on.close()}/>
    </form>
  </FormDialog>
}
