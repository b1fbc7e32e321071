// What the screens share.
import avatar { Avatar }
import drafts
import icons { Icon }
import router
import widgets/dialog
import widgets/menus
import widgets/toasts
import widgets/tooltips
import ../../src/account
import ../../src/clock
import ./device_clock { FollowDeviceClock }
import ./responses { OpenReport }
import ./sign_in { SignInAgain }
import ./sign_out { sign_out }
import ./typed_text { RightToLeftNotices, TypedLabel }

// Goes around every screen, including the sign-in form.
pub view Layout(children: view()) {
  <title>"A Step Ahead"</title>
  if Server.session_ended { <SignInAgain/> }

  // An invisible screen keeps its typing and its scroll position.
  <div class.signed-out={Server.session_ended}>
    children()
    <dialog.ConfirmDialog/>
  </div>

  // The last title wins, and the screen's may be private.
  if Server.session_ended { <title>"Sign in again"</title> }
}

// Goes around the small forms that need no account.
pub view Narrow(children: view()) in Layout { <main class="flow narrow">children()</main> }

// Goes around the screens that need an account.
pub view Shell(children: view()) in Layout {
  live name = await Server.account.my_name()
  live is_staff = await Server.account.is_staff()
  live saved_offset = await Server.clock.utc_offset()

  // This is how a withdrawn entry leaves a timeline that's already open.
  task live { await Server.follow_changes() }

  <div class="shell">
    <header>
      <a class="brand" href="/"><Icon name={icons.footprints}/>"A Step Ahead"</a>
      <nav>
        <NavLink section="" href="/"><Icon name={icons.map_pin}/>"Today"</NavLink>
        <NavLink section="todo" href="/todo"><Icon name={icons.list_checks}/>"To do"</NavLink>
        <NavLink section="timeline" href="/timeline"><Icon name={icons.route}/>"Timeline"</NavLink>
        <NavLink section="movers" href="/movers"><Icon name={icons.users}/>"Movers"</NavLink>
        <NavLink section="diary" href="/diary"><Icon name={icons.notebook_pen}/>"My diary"</NavLink>
        if @is_staff {
          <NavLink section="review" href="/review">
            <Icon name={icons.clipboard_check}/>"Review"
          </NavLink>
        }
      </nav>
      <AccountMenu name={@name} is_staff={@is_staff}/>
    </header>
    <main class="flow">
      children()
      <drafts.UnsavedDrafts/>
      <RightToLeftNotices status/>
    </main>
  </div>
  <FollowDeviceClock saved_offset={@saved_offset}/>
  <OpenReport/>
  <toasts.ToastList/>
  <tooltips.Tooltips/>
}

view NavLink(section: Str, children: view(), ...a) {
  live is_current = (router.segments().first() else "") == section

  <a aria-current={if @is_current { "page" }} ...>
    children()
  </a>
}

view AccountMenu(name: Str, is_staff: Bool) {
  <div class="row">
    <menus.Menu class="ghost" aria-label="Account menu">
      view label() {
        <Avatar name={name}/>
        <TypedLabel class="account-name" text={name}/>
      }
      <menus.MenuLink href="/dates">"Your move and dates"</menus.MenuLink>
      <menus.MenuLink href="/account">"Your account"</menus.MenuLink>
      if is_staff { <menus.MenuLink href="/people">"People"</menus.MenuLink> }
      <menus.MenuItem on.click={await sign_out()}>"Sign out"</menus.MenuItem>
    </menus.Menu>
  </div>
}
