// The frames around the screens.
import avatar { Avatar }
import icons { Icon }
import router
import widgets/dialog
import widgets/menus
import widgets/toasts
import widgets/tooltips
import ../../src/account { Me }
import ./open_form { OpenForm }
import ./sign_in { SignInAgain }

const app_name = "Pick Up Where We Stopped"

pub view Layout(children: view()) {
  <title>{app_name}</title>
  if Server.session_ended { <SignInAgain/> }

  // An invisible screen keeps its typing and its scroll position.
  <div class.signed-out={Server.session_ended}>
    children()
    <dialog.ConfirmDialog/>
    <toasts.ToastList/>
    <tooltips.Tooltips/>
  </div>

  // The last title wins, and the screen's may be private.
  if Server.session_ended { <title>"Sign in again"</title> }
}

// Goes around the screens that need no account.
pub view Lobby(children: view()) {
  <main class="flow narrow lobby">
    <p class="wordmark"><Icon name={icons.book_marked}/>{app_name}</p>
    children()
  </main>
}

pub view LobbyLayout(children: view()) in Layout { <Lobby>children()</Lobby> }

// Goes around the screens of the book.
pub view Shell(children: view()) in Layout {
  live me = await Server.account.me()

  task live { await Server.follow_changes() }

  <div class="shell side">
    <header>
      <a class="brand" href="/"><Icon name={icons.book_marked}/>{app_name}</a>
      <nav>
        <NavLink section="openings"><Icon name={icons.briefcase}/>"Openings"</NavLink>
        <NavLink section="interviews"><Icon name={icons.messages_square}/>"Interviews"</NavLink>
        <NavLink section="candidates"><Icon name={icons.users}/>"Candidates"</NavLink>
        if @me.role is :recruiter {
          <NavLink section="offers"><Icon name={icons.handshake}/>"Offers"</NavLink>
        }
        <NavLink section="assessments"><Icon name={icons.list_checks}/>"Assessments"</NavLink>
      </nav>
      <AccountMenu me={@me}/>
    </header>
    <main class="flow">children()</main>
  </div>
  <OpenForm is_recruiter={@me.role is :recruiter}/>
}

// The first screen belongs to the section "openings".
view NavLink(section: Str, children: view()) {
  live is_current = (router.segments().first() else "openings") == section

  <a
    href={if section == "openings" { "/" } else { "/{section}" }}
    aria-current={if @is_current { "page" }}
  >
    children()
  </a>
}

view AccountMenu(me: Me) {
  <div class="row">
    <menus.Menu class="ghost account-menu" aria-label="Account menu">
      view label() {
        <Avatar name={me.name}/>
        <span class="wide-only">{me.name}</span>
      }
      <menus.MenuLink href="/account">"Your account"</menus.MenuLink>
      if me.role is :recruiter { <menus.MenuLink href="/people">"Team"</menus.MenuLink> }
      <menus.MenuItem on.click={Server.sign_out("/")}>"Sign out"</menus.MenuItem>
    </menus.Menu>
  </div>
}
