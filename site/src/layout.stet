// What the screens share.
import avatar { Avatar }
import icons { Icon }
import router
import widgets/dialog
import widgets/toasts
import widgets/tooltips
import ../../src/account
import ../../src/inbox
import ./sign_in { SignInAgain }

// Goes around every screen.
pub view Layout(children: view()) {
  <title>"Roadmap of Promises"</title>
  if Server.session_ended { <SignInAgain/> }

  // An invisible screen keeps its typing and its scroll position.
  <div class.signed-out={Server.session_ended}>children()</div>

  // The last title wins, and the screen's may be private.
  if Server.session_ended { <title>"Sign in again"</title> }
}

// Goes around the screens that a visitor can reach.
pub view Lobby(children: view()) in Layout { <FrontDoor>children()</FrontDoor> }

// The error page draws this itself, since it doesn't get a layout that the refused screen lacked.
pub view FrontDoor(children: view()) {
  <main class="flow narrow lobby">
    <hgroup>
      <p class="lobby-name"><Icon name={icons.waypoints}/>"Roadmap of Promises"</p>
      <p>"Know which plans still stand, and whose answer the rest are waiting for."</p>
    </hgroup>
    children()
  </main>
}

// Goes around the screens that need an account.
pub view Shell(children: view()) in Layout {
  live name = await Server.account.my_name()
  live is_manager = await Server.account.is_staff()
  live answers_owed = await Server.inbox.count()

  task live { await Server.follow_changes() }

  <div class="shell">
    <header>
      <a class="brand" href="/" aria-label="Roadmap of Promises">
        <Icon name={icons.waypoints}/><span>"Roadmap of Promises"</span>
      </a>
      <nav>
        <a href="/" aria-current={current("")}><Icon name={icons.map}/>"Roadmap"</a>
        <a href="/inbox" aria-current={current("inbox")}>
          <Icon name={icons.inbox}/>
          "Inbox"
          if @answers_owed > 0 { <span class="badge">"{@answers_owed}"</span> }
        </a>
        <a href="/status" aria-current={current("status")}><Icon name={icons.gauge}/>"Status"</a>
        <a href="/teams" aria-current={current("teams")}><Icon name={icons.users}/>"Teams"</a>
        if @is_manager {
          <a href="/people" aria-current={current("people")}>
            <Icon name={icons.contact}/>"People"
          </a>
        }
      </nav>
      <div class="row">
        <a class="person" href="/account" aria-label="Your account">
          <Avatar name={@name}/>
          <span class="wide-only">{@name}</span>
        </a>
        <button class="ghost small" on.click={Server.sign_out("/")}>"Sign out"</button>
      </div>
    </header>
    <main class="flow">children()</main>
  </div>
  <dialog.ConfirmDialog/>
  <toasts.ToastList class="toast-list"/>
  <tooltips.Tooltips/>
}

fn current(section: Str) -> Literal? {
  if (router.segments().first() else "") == section { "page" } else { none }
}

// An input and its label. If what's typed is refused, Stet puts the reason after the label, inside
// the div.
pub view Field(label: Str, ...input) {<div><label>{label} <input .../></label></div>}
