// The page. Each screen is a view with an address, in one of the files that's imported here.
import calls { CallError }
import router
import site
import ../../src/account
import ./layout { Doorway, Layout }
import ./account_screen
import ./bottle_screen
import ./flight_screen
import ./home_screen
import ./people_screen
import ./reset_screens
import ./room_screen
import ./seat_key { UseKeyForm }
import ./session
import ./settings_screen
import ./sign_in { SignInForm }
import ./standings_screen
import ./tasters_screen
import ./tree_screen
import ./walk_in { WalkInForm }

// No other code can sign a seated guest out, so none can skip their warning. Signing in ends
// their session too. The server refuses a walk-in, a key or a new account while they have one.
claim never uses Server.sign_out except [session.sign_out]
claim never uses account.sign_in except [session.sign_in]

const config = site.Config {}

// This takes a screen's place if there's no such address, or if a query that the screen awaits is
// refused.
view ErrorPage(error: CallError) at else in Layout {
  // If a session has just ended, the layout is already offering a sign-in.
  if error.kind is :signed_out and not Server.session_ended {
    <Doorway>
      if router.segments().is_empty() { <WalkInForm/> }
      <UseKeyForm/>
      <SignInForm/>
    </Doorway>
  } else {
    <div class="card stack refusal">
      <h1>{error.message}</h1>
      <a href="/">"Go to your evenings"</a>
    </div>
  }
}
