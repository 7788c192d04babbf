// The page. Each screen is a view with an address. Its file has to be imported here.
import calls { CallError }
import router
import site
import ../../src/account
import ./layout { Layout, Lobby, Shell }
import ./account_screen
import ./chargers_screen
import ./claim_screen
import ./correction_screen
import ./day_prices_screen
import ./ledger_screens
import ./new_claim_screen
import ./payroll_screen
import ./people_screen
import ./prices_screen
import ./reset_screens
import ./review_screen
import ./tariffs_screen
import ./sign_in { SignInForm }

const config = site.Config {}

// This takes a screen's place if there's no such address, or if a query that the screen awaits is
// refused.
view ErrorPage(error: CallError) at else in Layout {
  // If a session has just ended, the layout is already offering a sign-in.
  if error.kind is :signed_out and not Server.session_ended {
    <Lobby><SignInForm/></Lobby>
  } else {
    <div class="empty"><h1>{error.message}</h1><a href="/">"Go to the start"</a></div>
  }
}

// A clerk starts at the claims to review, and an employee at their own.
view Home() at "/" in Shell {
  live me = await Server.account.me()

  task start {
    router.replace(if @me.is_clerk { "/review" } else { "/claims" })
  }
}
