// The page. Each screen is a view with an address.
// Each has a file of its own, which is imported here.
import calls { CallError }
import site
import ./layout { Lobby }
import ./account_screen
import ./brief_screen
import ./contests_screen
import ./cutting_screen
import ./guide_screen
import ./people_screen
import ./reset_screens
import ./screening_screen
import ./standings_screen
import ./sign_in { SignInForm }

// A class may share its computers, so a mentor's unsaved note mustn't outlast a sign-out.
const config = site.Config { erase_unsent_at_sign_out: true }

// This takes a screen's place if there's no such address, or if a query that the screen awaits is
// refused.
view ErrorPage(error: CallError) at else in Lobby {
  // If a session has just ended, the layout is already offering a sign-in.
  if error.kind is :signed_out and not Server.session_ended {
    <SignInForm/>
  } else {
    <h1>{error.message}</h1>
    <a href="/">"Go to the contests"</a>
  }
}
