// A user's own account.
import editing { Draft }
import icons { Icon }
import messages
import widgets/toasts
import ../../src/account
import ../../src/rows { Phone }
import ./layout { Field, Shell }
import ./words

table Say         | text: Literal? {
  title           | `Your account`
  sign_out        | `Sign out`
  phone           | `Your phone number`
  phone_hint      | `Reception calls this if a child is unsettled. Other guardians can't see it.`
  old_password    | `Current password`
  new_password    | `New password`
  change_password | `Change password`
  changed         | `Your password has been changed.`
}

Say is translated

view AccountScreen() at "/account" in Shell {
  live contact = await Server.account.my_contact()

  <title>{say(:title)}</title>
  <header>
    <hgroup><h1>{say(:title)}</h1><p>{@contact.name}</p></hgroup>
    <button on.click={Server.sign_out("/")}><Icon name={icons.log_out}/>{say(:sign_out)}</button>
  </header>
  <PhoneForm saved={@contact.phone}/>
  <PasswordForm/>
}

view PhoneForm(saved: Phone) {
  var draft = Draft.of(saved)

  <form
    class="card"
    edits={edit @draft}
    key={1}
    on.submit={
      await Server.account.set_phone(form)
      toasts.show(words.saved(), kind: :success)
    }
  >
    <Field label={say(:phone)} type="tel" value={edit @draft} autocomplete="tel"/>
    <small class="muted">{say(:phone_hint)}</small>
    <button>{words.save()}</button>
  </form>
}

view PasswordForm() {
  <form
    class="card"
    on.submit={
      await Server.account.change_password(form)
      form.reset()
      toasts.show(say(:changed), kind: :success)
    }
  >
    <Field
      label={say(:old_password)}
      name="old_password"
      type="password"
      required
      autocomplete="current-password"
    />
    <Field
      label={say(:new_password)}
      name="new_password"
      type="password"
      required
      autocomplete="new-password"
    />
    <button>{say(:change_password)}</button>
  </form>
}
