// The site's own address leads to the screen that each kind of person wants first.
import router
import ../../src/account
import ./layout { Shell }

view HomeScreen() at "/" in Shell {
  live me = await Server.account.me()

  task go_on {
    router.replace(if @me.role is :chief { "/readiness" } else { "/briefing" })
  }

  <title>"Briefing Check"</title>
}
