// The page. Each screen is a view with an address, in one of the files that's imported here.
import calls { CallError }
import site
import ./account_screen
import ./briefing_screen
import ./card_screen
import ./check_screen
import ./cover_screen
import ./fact_forms
import ./fact_screen
import ./facts_screen
import ./home_screen
import ./layout { Frontage, Layout }
import ./people_screen
import ./person_screen
import ./posts_screen
import ./readiness_screen
import ./reset_screens
import ./sign_in { SignInForm }

const config = site.Config {}

// This takes a screen's place if there's no such address, or if a query that the screen awaits is
// refused.
view ErrorPage(error: CallError) at else in Layout {
  <Frontage>
    // If a session has just ended, the layout is already offering a sign-in.
    if error.kind is :signed_out and not Server.session_ended {
      <SignInForm/>
    } else {
      <div class="card stack">
        <h1>
          if error.kind is :forbidden {
            "Only a chief marshal can see this."
          } else {
            {error.message}
          }
        </h1>
        <a href="/">"Go to the first screen"</a>
      </div>
    }
  </Frontage>
}
