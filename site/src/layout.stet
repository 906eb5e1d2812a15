// What goes around the screens.
import avatar { Avatar }
import icons { Icon }
import locale
import messages
import router
import widgets/dialog
import widgets/toasts
import ../../src/account
import ./sign_in { SignInAgain }
import ./taps

table Say       | text: Literal? {
  app_name      | `One Reply`
  notices       | `Notices`
  desk          | `Desk`
  children      | `Children`
  people        | `People`
  account       | `Account`
  sign_in_again | `Sign in again`
}

Say is translated

// Goes around every screen.
pub view Layout(children: view()) {
  <title>{say(:app_name)}</title>
  if Server.session_ended { <SignInAgain/> }

  // An invisible screen keeps its typing and its scroll position.
  <div class.signed-out={Server.session_ended}>children()</div>
  <dialog.ConfirmDialog/>
  <toasts.ToastList/>
  <taps.TapGuard/>

  // The last title wins, and the screen's may be private.
  if Server.session_ended { <title>{say(:sign_in_again)}</title> }
}

// Goes around the screens that need no account.
pub view Porch(children: view()) in Layout {
  <main class="flow porch">children() <LanguageLink/></main>
}

// Goes around the screens that need an account.
pub view Shell(children: view()) in Layout {
  live me = await Server.account.me()

  task live { await Server.follow_changes() }

  <div class="shell">
    <header>
      <a class="brand" href="/"><Icon name={icons.backpack}/>{say(:app_name)}</a>
      <nav>
        if @me.is_guardian or not @me.is_reception {
          <a href="/" aria-current={current("")}><Icon name={icons.mail}/>{say(:notices)}</a>
        }
        if @me.is_reception {
          <a href="/desk" aria-current={current("desk")}>
            <Icon name={icons.clipboard_list}/>{say(:desk)}
          </a>
          <a href="/children" aria-current={current("children")}>
            <Icon name={icons.graduation_cap}/>{say(:children)}
          </a>
          <a href="/people" aria-current={current("people")}>
            <Icon name={icons.users}/>{say(:people)}
          </a>
        }
        <a href="/account" aria-current={current("account")}>
          <Icon name={icons.circle_user}/>{say(:account)}
        </a>
      </nav>
      <div class="row">
        <LanguageLink/><Avatar name={@me.name}/><span class="wide-only">{@me.name}</span>
      </div>
    </header>
    <main class="flow">children()</main>
  </div>
}

// Each language's name is written in that language, for someone who can't read the other.
pub view LanguageLink() {
  if locale.language().starts_with("ja") {
    <a class="language" href={in_language("en")} lang="en">
      <Icon name={icons.languages}/>"English"
    </a>
  } else {
    <a class="language" href={in_language("ja")} lang="ja">
      <Icon name={icons.languages}/>"日本語"
    </a>
  }
}

// The address that's showing, in another language. An invitation's code is in the fragment.
fn in_language(language: Str) -> Href {
  fragment = router.fragment()
  to: Href = if fragment.is_empty() { "?lang={language}" } else { "?lang={language}#{fragment}" }
  router.with_current_query(to)
}

fn current(section: Str) -> Literal? {
  if (router.segments().first() else "") == section { "page" } else { none }
}

// An input and its label. If what's typed is refused, Stet puts the reason after the label, inside
// the div.
pub view Field(label: Str, ...input) {<div><label>{label} <input .../></label></div>}

// Put this above the buttons of a form that can't be undone. Enter in a field presses the first
// submit button, and this one does nothing. Chromium passes over a disabled one for a date field.
pub view IgnoreEnter() {
  // allow(a11y): Nobody can see it or reach it.
  <button hidden on.click.prevent={}></button>
}

pub view PhoneLink(number: Str) {
  if not number.is_blank() {
    <a class="phone" href="tel:{number.replace(" ", "")}"><Icon name={icons.phone}/>{number}</a>
  }
}
