// What the screens share.
import icons { Icon }
import router
import widgets/dialog
import widgets/toasts
import ../../share/branch
import ../../src/account
import ./sign_in { SignInAgain }

// Goes around every screen.
pub view Layout(children: view()) {
  // The roster and the notice follow other people's signatures as they're made.
  task live { await Server.follow_changes() }

  <title>{branch.name}</title>
  if Server.session_ended { <SignInAgain/> }

  // An invisible screen keeps its typing and its scroll position.
  <div class.signed-out={Server.session_ended}>children()</div>
  <dialog.ConfirmDialog/>
  <toasts.ToastList/>

  // The last title wins, and the screen's may be private.
  if Server.session_ended { <title>"Sign in again"</title> }
}

// The bar along the top, which links to whatever this person may use.
pub view Shell(children: view()) in Layout {
  live me = await Server.account.me()

  <div class="shell">
    <header>
      <a class="brand" href="/"><Icon name={icons.library_big}/>{branch.name}</a>
      if @me is some(me) {
        <nav aria-label="Main">
          <NavLink to="/roster"><Icon name={icons.clipboard_pen_line}/>"Roster"</NavLink>
          if me.may_see_roster {
            <NavLink to="/mine"><Icon name={icons.calendar_check}/>"My sessions"</NavLink>
          }
          <NavLink to="/"><Icon name={icons.door_open}/>"Notice"</NavLink>
          if me.is_librarian {
            <NavLink to="/desk"><Icon name={icons.lamp_desk}/>"Desk"</NavLink>
            <NavLink to="/people"><Icon name={icons.users}/>"People"</NavLink>
          }
        </nav>
        <a class="button ghost end" href="/account" aria-label="Your account">
          <Icon name={icons.circle_user}/>
          <span class="own-name">{me.details.name}</span>
        </a>
      } else {
        <a class="button end" href="/roster">"Volunteers"</a>
      }
    </header>
    <main class="flow">children()</main>
  </div>
}

view NavLink(to: Href, children: view()) {
  live is_here = "/{router.segments().join("/")}" == "{to}"

  <a href={to} aria-current={if @is_here { "page" }}>
    children()
  </a>
}

// An input and its label. If what's typed is refused, Stet puts the reason after the label, inside
// the div.
pub view Field(label: Str, ...input) {<div><label>{label} <input .../></label></div>}
