// The page. Each screen is a view with an address. To add one, write it in a file of its own and
// import that file here.
import calls { CallError }
import site
import ./layout { Layout, Lobby }
import ./account_screen
import ./assessments_screen
import ./candidate_screen
import ./candidates_screen
import ./import_screen
import ./interviews_screen
import ./offers_screen
import ./opening_screen
import ./openings_screen
import ./people_screen
import ./reset_screens
import ./sign_in { SignInForm }

// The page's settings, which an ordinary app leaves as they are.
const config = site.Config {}

// This takes a screen's place if there's no such address, or if a query that the screen awaits is
// refused.
view ErrorPage(error: CallError) at else in Layout {
  // If a session has just ended, the layout is already offering a sign-in.
  if error.kind is :signed_out and not Server.session_ended {
    <Lobby><SignInForm/></Lobby>
  } else {
    <div class="empty refusal">
      <h1>{error.message}</h1>
      <a href="/">"Back to the book"</a>
    </div>
  }
}
