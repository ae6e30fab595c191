// The page. Each screen is a view with an address, in one of the files that are imported here.
import calls { CallError }
import site
import ./layout { Shell }
import ./account_screen
import ./desk_screen
import ./my_sessions_screen
import ./notice_screen
import ./people_screen
import ./reset_screens
import ./roster_screen
import ./sign_in { SignInForm }

// The page's settings, which an ordinary app leaves as they are.
const config = site.Config {}

// This takes a screen's place if there's no such address, or if a query that the screen awaits is
// refused.
view ErrorPage(error: CallError) at else in Shell {
  // If a session has just ended, the layout is already offering a sign-in.
  if error.kind is :signed_out and not Server.session_ended {
    <SignInForm/>
  } else {
    <div class="empty">
      <h2>{error.message}</h2>
      <a class="button" href="/">"See the opening hours"</a>
    </div>
  }
}
