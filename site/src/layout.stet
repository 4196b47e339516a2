// What the screens share.
import avatar { Avatar }
import icons { Icon }
import router
import widgets/dialog
import widgets/toasts
import ../../share/wording { name_for_initials, shown_name }
import ../../src/account
import ./sign_in { SignInAgain }
import ./unsealed_work { discard_and_sign_out }

// Goes around every screen.
pub view Layout(children: view()) {
  <title>"Sealed Graphs"</title>
  if Server.session_ended { <SignInAgain/> }

  // An invisible screen keeps its typing and its scroll position.
  <div class.signed-out={Server.session_ended}>children()</div>

  // The last title wins, and the screen's may be private.
  if Server.session_ended { <title>"Sign in again"</title> }
}

// Goes around the screens that need no account.
pub view Lobby(children: view()) in Layout { <main class="flow narrow">children()</main> }

// Goes around the screens that need an account.
pub view Shell(children: view()) in Layout {
  live id = await Server.account.my_id()
  live name = await Server.account.my_name()
  live is_staff = await Server.account.is_staff()
  live section = router.segments().first() else "challenges"

  task live { await Server.follow_changes() }

  <div class="shell">
    <header>
      <a class="brand" href="/"><Icon name={icons.waypoints}/>"Sealed Graphs"</a>
      <nav>
        <NavLink href="/" is_current={@section == "challenges"}>
          <Icon name={icons.puzzle}/>"Challenges"
        </NavLink>
        <NavLink href="/standings" is_current={@section == "standings"}>
          <Icon name={icons.trophy}/>"Standings"
        </NavLink>
        <NavLink href="/members/{@id}" is_current={router.segments() == ["members", @id]}>
          <Icon name={icons.mail}/>"Your entries"
        </NavLink>
        if @is_staff {
          <NavLink href="/people" is_current={@section == "people"}>
            <Icon name={icons.users}/>"People"
          </NavLink>
        }
      </nav>
      <div class="row">
        <a class="account-link" href="/account" aria-label="Your account">
          <Avatar name={name_for_initials(@name)}/>
          <span class="wide-only">{shown_name(@name)}</span>
        </a>
        <button class="ghost small" on.click={discard_and_sign_out()}>"Sign out"</button>
      </div>
    </header>
    <main class="flow" class.narrow={@section is "account" | "pose" | "standings"}>children()</main>
  </div>
  <dialog.ConfirmDialog/>
  <toasts.ToastList/>
}

view NavLink(href: Href, is_current: Bool, children: view()) {
  <a href={href} aria-current={if is_current { "page" }}>
    children()
  </a>
}

// An input and its label. If what's typed is refused, Stet puts the reason after the label, inside
// the div.
pub view Field(label: Str, ...input) {<div><label>{label} <input .../></label></div>}
