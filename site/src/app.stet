// The page. Each screen is a view with an address. To add one, write it in a file of its own and
// import that file here.
import calls { CallError }
import router
import site
import ../../src/account
import ./layout { Layout, Shell }
import ./account_screen
import ./answers_screen
import ./course_editor
import ./course_screen
import ./courses_screen
import ./event_forms
import ./event_screen
import ./land_screen
import ./map_screen
import ./people_screen
import ./requests_screen
import ./reset_screens
import ./sign_in { Welcome }

// The page's settings, which an ordinary app leaves as they are.
const config = site.Config {}

// Sends each person on to the screen where their work begins.
view Home() at "/" in Shell {
  live me = await Server.account.me()

  task go_on {
    router.replace(if @me.is_planner { "/courses" } else { "/requests" })
  }
}

// This takes a screen's place if there's no such address, or if a query that the screen awaits is
// refused.
view ErrorPage(error: CallError) at else in Layout {
  // If a session has just ended, the layout is already offering a sign-in.
  if error.kind is :signed_out and not Server.session_ended {
    <Welcome/>
  } else {
    <main class="flow narrow">
      <h1>{error.message}</h1>
      <a href="/">"Go to the first page"</a>
    </main>
  }
}
