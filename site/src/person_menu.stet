// What reception and admins can do to one account.
import editing { Draft }
import icons { Icon }
import locale
import messages
import widgets/dialog
import widgets/menus { Menu, MenuItem }
import widgets/toasts
import ../../src/people { Invitee, Person }
import ../../src/roles { Role }
import ./layout { Field }
import ./words

table Say                          | text: Literal? {
  actions_for(email: Text)         | `Actions for {email}`
  edit_contact                     | `Edit name and phone`
  name                             | `Name`
  phone                            | `Phone`
  give_role(role: Text)            | `Change role to {role}`
  ask_role(name: Text, role: Text) | `Change the role of {name} to {role}?`
  role_detail                      | `Reception and admins can see every child.`
  change                           | `Change`
  invite_again                     | `Send the invitation again`
  invited_again                    | `A new invitation is on its way.`
  withdraw                         | `Withdraw the invitation`
  ask_withdraw(name: Text)         | `Withdraw the invitation to {name}?`
  withdraw_detail                  | `They'll be removed as a guardian, and their answers to open notices will be withdrawn.`
  disable                          | `Disable`
  enable                           | `Enable`
  ask_disable(name: Text)          | `Disable {name}?`
  disable_detail                   | `They'll be signed out and removed as a guardian, and their answers to open notices will be withdrawn.`
  invitee(name: Text, email: Text) | `{name} ({email})`
  dropped(invitees: Text)          | `These invitations have dropped to the guardian role: {invitees}. You can give each role again.`
}

Say is translated

pub view PersonMenu(person: Person, is_admin: Bool) {
  var is_editing = false

  if not person.may_edit { return }
  <Menu class="ghost icon" aria-label={say(:actions_for(person.email))}>
    view label() { <Icon name={icons.ellipsis}/> }
    <MenuItem on.click={@is_editing = true}>{say(:edit_contact)}</MenuItem>
    if person.may_change {
      for role in Role.all if is_admin and role != person.role {
        <MenuItem on.click={give_role(person, role)}>{say(:give_role(words.role(role)))}</MenuItem>
      }
      if person.is_disabled {
        <MenuItem on.click={Server.people.set_disabled(person.id, false)}>{say(:enable)}</MenuItem>
      } else if person.is_invited {
        <MenuItem on.click={invite_again(person)}>{say(:invite_again)}</MenuItem>
        <MenuItem on.click={withdraw(person)}>{say(:withdraw)}</MenuItem>
      } else {
        <MenuItem on.click={disable(person)}>{say(:disable)}</MenuItem>
      }
    }
  </Menu>
  if @is_editing {
    <ContactDialog person={person} on.close={@is_editing = false}/>
  }
}

action give_role(person: Person, role: Role) {
  overlap if running

  question = say(:ask_role(person.contact.name, words.role(role)))
  if await dialog.confirm(question, say(:role_detail), accept: say(:change)) {
    tell_of_dropped(await Server.people.set_role(person.id, role))
  }
}

action invite_again(person: Person) {
  overlap if running

  await Server.people.invite_again(person.id)
  toasts.show(say(:invited_again), kind: :success)
}

action withdraw(person: Person) {
  overlap if running

  question = say(:ask_withdraw(person.contact.name))
  if await dialog.confirm(
    question,
    say(:withdraw_detail),
    accept: say(:withdraw),
    is_destructive: true,
  ) {
    await Server.people.withdraw(person.id)
  }
}

action disable(person: Person) {
  overlap if running

  question = say(:ask_disable(person.contact.name))
  if await dialog.confirm(
    question,
    say(:disable_detail),
    accept: say(:disable),
    is_destructive: true,
  ) {
    tell_of_dropped(await Server.people.set_disabled(person.id, true))
  }
}

// This stays until it's dismissed, since it lists the roles that may need giving again.
fn tell_of_dropped(invitees: [Invitee]) {
  if invitees.is_empty() { return }
  listed = locale.list(invitees.map(it => say(:invitee(it.name, it.email))))
  toasts.show(say(:dropped(listed)), kind: :warning, duration: 0s)
}

view ContactDialog(person: Person, on.close) {
  var draft = Draft.of(person.contact)

  <dialog.Dialog aria-label={say(:edit_contact)} on.close={on.close()}>
    <form
      edits={edit @draft}
      key={person.id}
      on.submit={
        await Server.people.update_contact(person.id, form)
        on.close()
      }
    >
      <h2>{say(:edit_contact)}</h2>
      <Field label={say(:name)} value={edit @draft.name} required autocomplete="off"/>
      <Field label={say(:phone)} value={edit @draft.phone} type="tel" autocomplete="off"/>
      <footer>
        <button type="button" on.click={on.close()}>{words.cancel()}</button>
        <button class="primary">{words.save()}</button>
      </footer>
    </form>
  </dialog.Dialog>
}
