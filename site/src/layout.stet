// What the screens share.
import avatar { Avatar }
import icons { Icon }
import router
import widgets/dialog
import widgets/toasts
import widgets/tooltips
import ../../src/account
import ./sign_in { SignInAgain }

// Goes around every screen, including the sign-in form.
pub view Layout(children: view()) {
  <title>"Support After Upstream Ends"</title>
  if Server.session_ended { <SignInAgain/> }

  // An invisible screen keeps its typing and its scroll position.
  <div class.signed-out={Server.session_ended}>children()</div>

  // The last title wins, and the screen's may be private.
  if Server.session_ended { <title>"Sign in again"</title> }
}

// Goes around the screens that don't need an account.
pub view Narrow(children: view()) in Layout { <main class="flow narrow">children()</main> }

// Goes around the screens that do.
pub view Shell(children: view()) in Layout {
  live me = await Server.account.me()

  task live { await Server.follow_changes() }

  <div class="shell">
    <header>
      <a class="brand" href="/"><Icon name={icons.life_buoy}/>"After Upstream"</a>
      <nav>
        <NavLink href="/"><Icon name={icons.chart_gantt}/>"Timeline"</NavLink>
        <NavLink href="/editions"><Icon name={icons.layers}/>"Editions"</NavLink>
        <NavLink href="/packages"><Icon name={icons.package}/>"Packages"</NavLink>
        <NavLink href="/pledges"><Icon name={icons.handshake}/>"Pledges"</NavLink>
        <NavLink href="/history"><Icon name={icons.history}/>"History"</NavLink>
        if @me.allowed.has(:manage_people) {
          <NavLink href="/people"><Icon name={icons.users}/>"People"</NavLink>
        }
      </nav>
      <div class="row">
        <a
          href="/account"
          class="account-link"
          aria-label="Your account"
          data-tip="{@me.name} · {@me.role.label}"
        >
          <Avatar name={@me.name}/>
        </a>
        <button class="ghost small" on.click={Server.sign_out("/")}>"Sign out"</button>
      </div>
    </header>
    <main class="flow">children()</main>
  </div>
  <dialog.ConfirmDialog/>
  <toasts.ToastList/>
  <tooltips.Tooltips/>
}

view NavLink(href: Href, children: view()) {
  live is_current = "/{router.segments().first() else ""}" == "{href}"

  <a href={href} aria-current={if @is_current { "page" }}>
    children()
  </a>
}
