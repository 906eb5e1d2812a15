// The page. Each screen is a view with an address. To add one, write it in a file of its own and
// import that file here.
import calls { CallError }
import messages
import site
import ./layout { LanguageLink, Layout }
import ./account_screen
import ./board_screen
import ./children_screen
import ./compose_screen
import ./desk_screen
import ./door_screen
import ./inbox_screen
import ./people_screen
import ./reset_screens
import ./sign_in { SignInForm }

table Say | text: Literal? {
  back    | `Back to the notices`
}

Say is translated

// The page's settings, which an ordinary app leaves as they are.
const config = site.Config {}

// This takes a screen's place if there's no such address, or if a query that the screen awaits is
// refused.
view ErrorPage(error: CallError) at else in Layout {
  <main class="flow porch">
    // If a session has just ended, the layout is already offering a sign-in.
    if error.kind is :signed_out and not Server.session_ended {
      <SignInForm/>
    } else {
      <h1>{error.message}</h1>
      <a href="/">{say(:back)}</a>
    }
    <LanguageLink/>
  </main>
}
