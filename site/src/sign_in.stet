// Signing in, which loads the page afresh at the same address.
import icons { Icon }
import messages
import ../../src/account
import ./layout { Field }

table Say       | text: Literal? {
  app_name      | `One Reply for Each Child`
  about         | `Notices from the school, which any of a child's guardians can answer.`
  email         | `Email`
  password      | `Password`
  sign_in       | `Sign in`
  forgot        | `Forgot your password?`
  new_here      | `New here? Ask reception to invite you.`
  sign_in_again | `Sign in again`
  ended         | `Your session has ended.`
  as_visitor    | `Continue as a visitor`
}

Say is translated

pub view SignInForm() {
  <div class="stack sign-in">
    <hgroup>
      <span class="emblem"><Icon name={icons.backpack}/></span>
      <h1>{say(:app_name)}</h1>
      <p>{say(:about)}</p>
    </hgroup>
    <form class="card" on.submit={await Server.account.sign_in(form)}>
      <Field label={say(:email)} name="email" type="email" required autocomplete="username"/>
      <Field
        label={say(:password)}
        name="password"
        type="password"
        required
        autocomplete="current-password"
      />
      <button class="primary">{say(:sign_in)}</button>
      // This loads a new page, so that SignInAgain doesn't stay over it.
      <a href="/forgot-password" rel="external">{say(:forgot)}</a>
    </form>
    <p class="muted">{say(:new_here)}</p>
  </div>
}

// For a session that ends while a screen is open. The same member signs in with no reload.
pub view SignInAgain() {
  // Escape does nothing, since there's no screen to go back to.
  <dialog aria-label={say(:sign_in_again)} class="sign-in-again" on.cancel={}>
    <SignInForm/>

    // This follows the form so that it doesn't get the focus, where a typed space would press it.
    <div class="row">
      <p>{say(:ended)}</p>
      <button class="end" on.click={Nav.reload()}>{say(:as_visitor)}</button>
    </div>
  </dialog>
}
