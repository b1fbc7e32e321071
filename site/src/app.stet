// The page. Each screen is a view with an address. To add one, write it in a file of its own and
// import that file here.
import calls { CallError }
import site
import ./account_screen
import ./case_screen
import ./dates_screen
import ./diary_screen
import ./entry_screen
import ./layout { Layout }
import ./mover_screen
import ./movers_screen
import ./people_screen
import ./reset_screens
import ./review_screen
import ./sign_out
import ./timeline_screen
import ./today_screen
import ./todo_screen
import ./welcome { Welcome }
import ./write_screens

// A browser may be shared, and a draft can hold a private entry.
const config = site.Config { erase_unsent_at_sign_out: true }

// So every way to sign out has to warn of that.
claim never uses Server.sign_out except [sign_out.sign_out]

// This takes a screen's place if there's no such address, or if a query that the screen awaits is
// refused.
view ErrorPage(error: CallError) at else in Layout {
  // If a session has just ended, the layout is already offering a sign-in.
  if error.kind is :signed_out and not Server.session_ended {
    <Welcome/>
  } else {
    <main class="flow narrow">
      <h1>{error.message}</h1>
      <a href="/">"Go to today"</a>
    </main>
  }
}
