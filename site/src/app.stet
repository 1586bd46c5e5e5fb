// The page. Each screen is a view with an address. To add one, write it in a file of its own and
// import that file here.
import calls { CallError }
import site
import ./layout { Entrance, Layout }
import ./account_screen
import ./check_screen
import ./jobs_screen
import ./log_screen
import ./marks_screens
import ./parts_screen
import ./people_screen
import ./reset_screens
import ./revisions_screen
import ./shop_screen
import ./sign_in { SignInForm }

// The page's settings, which an ordinary app leaves as they are.
const config = site.Config {}

// This takes a screen's place if there's no such address, or if a query that the screen awaits is
// refused.
view ErrorPage(error: CallError) at else in Layout {
  // If a session has just ended, the layout is already offering a sign-in.
  <Entrance>
    if error.kind is :signed_out and not Server.session_ended {
      <SignInForm/>
    } else {
      <div class="card stack">
        <h1>{error.message}</h1>
        <div class="row">
          <a href="/">"Go to the jobs"</a>
          <button class="ghost end" on.click={Server.sign_out("/")}>"Sign out"</button>
        </div>
      </div>
    }
  </Entrance>
}
