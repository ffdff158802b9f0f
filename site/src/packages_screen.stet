// Every package version that's listed.
import icons { Icon }
import ../../src/account
import ../../src/plans
import ./layout { Shell }
import ./version_form { NewVersionDialog }
import ./versions_table { VersionsTable }

view PackagesScreen() at "/packages" in Shell {
  live me = await Server.account.me()
  live current = await Server.plans.current()
  var is_adding = false

  <title>"Packages"</title>
  <header>
    <hgroup>
      <h1>"Packages"</h1>
      <p>"Each version is listed once, however many editions share it."</p>
    </hgroup>
    if @me.allowed.has(:list_versions) {
      <button class="primary" on.click={@is_adding = true}>
        <Icon name={icons.plus}/>"List a version"
      </button>
    }
  </header>
  <VersionsTable versions={@current.versions} this_month={@current.this_month}/>
  if @is_adding {
    <NewVersionDialog editions={@current.editions} on.close={@is_adding = false}/>
  }
}
