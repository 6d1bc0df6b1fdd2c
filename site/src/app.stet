// The page. Each screen is a view with an address. To add one, write it in a file of its own and
// import that file here.
import calls { CallError }
import site
import widgets/dialog
import ../../src/cases
import ../../src/review
import ./layout { Layout }
import ./account_screen
import ./calendar_screen
import ./case_screen
import ./cases_screen
import ./people_screen
import ./reset_screens
import ./sign_in { SignInForm }

// Neither of these can be undone, so no screen sends one without asking first.
claim before Server.review.approve(_) { dialog.confirm returned true }
claim before Server.cases.delete(_) { dialog.confirm returned true }

// The page's settings, which an ordinary app leaves as they are.
const config = site.Config {}

// This is drawn if there's no such address. It also takes the place of a screen, or of the Shell,
// whose query is refused, so it can't count on any frame around it.
view ErrorPage(error: CallError) at else in Layout {
  // If a session has just ended, the layout is already offering a sign-in.
  if error.kind is :signed_out and not Server.session_ended {
    <main class="flow narrow lobby"><SignInForm/></main>
  } else {
    <div class="empty error-page">
      <h1>{error.message}</h1>
      <a class="button" href="/">"Go to the cases"</a>
    </div>
  }
}
