// The page. Each screen is a view with an address. To add one, write it in a file of its own and
// import that file here.
import calls { CallError }
import icons { Icon }
import site
import ./layout { Layout }
import ./account_screen
import ./build_screen
import ./builds_screen
import ./compare_screen
import ./log_screen
import ./machine_screen
import ./machines_screen
import ./people_screen
import ./record_screen
import ./reset_screens
import ./sign_in { SignInForm }

// The page's settings, which an ordinary app leaves as they are.
const config = site.Config {}

// This takes a screen's place if there's no such address, or if a query that the screen awaits is
// refused.
view ErrorPage(error: CallError) at else in Layout {
  // If a session has just ended, the layout is already offering a sign-in.
  if error.kind is :signed_out and not Server.session_ended {
    <Welcome/>
  } else {
    <main class="flow narrow">
      <h1>{error.message}</h1>
      <a href="/">"Back to the lab"</a>
    </main>
  }
}

view Welcome() {
  <main class="welcome columns">
    <div class="pitch stack">
      <Icon name={icons.scale}/>
      <h1>"Comparing Like With Like"</h1>
      <p class="muted">
        "Is the build faster, or is the machine? This is the lab's speed test log, where builds are only compared through timings from the same setup."
      </p>
    </div>
    <SignInForm/>
  </main>
}
