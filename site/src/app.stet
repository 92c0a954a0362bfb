// The page. Each screen is a view with an address. To add one, write it in a file of its own and
// import that file here.
import calls { CallError }
import site
import ./account_screen
import ./desk_screen
import ./for_me_screen
import ./from_me_screen
import ./going_back
import ./guide_screen
import ./home_screen
import ./layout { Foyer, Layout }
import ./note_screen
import ./people_screen
import ./reset_screens
import ./scene_forms
import ./scene_screen
import ./sign_in { SignInForm }
import ./week_screen

// People may share a computer, as in a hostel or a library, so unsent words leave with them.
const config = site.Config { erase_unsent_at_sign_out: true }

// This takes a screen's place if there's no such address, or if a query that the screen awaits is
// refused.
view ErrorPage(error: CallError) at else in Layout {
  <Foyer>
    // If a session has just ended, the layout is already offering a sign-in.
    if error.kind is :signed_out and not Server.session_ended {
      <SignInForm/>
    } else {
      <h1>{error.message}</h1>
      <a href="/">"Back to the scenes"</a>
    }
  </Foyer>
}
