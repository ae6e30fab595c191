// What the screens share.
import icons { Icon }
import ../../share/branch
import ./sign_in { SignInAgain }

// Goes around every screen.
pub view Layout(children: view()) {
  // The roster and the notice follow other people's signatures as they're made.
  task live { await Server.follow_changes() }

  <title>{branch.name}</title>
  if Server.session_ended { <SignInAgain/> }

  // An invisible screen keeps its typing and its scroll position.
  <div class="shell" class.signed-out={Server.session_ended}>
    <header>
      <a class="brand" href="/"><Icon name={icons.library_big}/>{branch.name}</a>
    </header>
    <main class="flow">children()</main>
  </div>

  // The last title wins, and the screen's may be private.
  if Server.session_ended { <title>"Sign in again"</title> }
}

// An input and its label. If what's typed is refused, Stet puts the reason after the label, inside
// the div.
pub view Field(label: Str, ...input) {<div><label>{label} <input .../></label></div>}
