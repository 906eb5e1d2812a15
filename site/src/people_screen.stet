// Reception's list of accounts. For anyone else the query is refused, and they get the error page.
import icons { Icon }
import messages
import extra/data_table { DataTable, FilterOption }
import widgets/dialog
import ../../src/account
import ../../src/people { Person }
import ../../src/roles { Role }
import ./layout { Field, PhoneLink, Shell }
import ./person_menu { PersonMenu }
import ./words

table Say          | text: Literal? {
  title            | `People`
  hint             | `Guardians are invited from their child's page.`
  invite_colleague | `Invite a colleague`
  name             | `Name`
  email            | `Email`
  phone            | `Phone`
  role             | `Role`
  actions          | `Actions`
  invited          | `Invited`
  disabled         | `Disabled`
  admin_warning    | `An admin can demote or disable any other admin, including you.`
  invite           | `Send invitation`
}

Say is translated

view PeopleScreen() at "/people" in Shell {
  live everyone = await Server.people.list()
  live me = await Server.account.me()
  live role_options =
    Role.all.map(role => FilterOption { value: role.name, label: words.role(role) })
  live columns = [
    data_table.column("contact.name", say(:name)),
    data_table.column("email", say(:email)),
    data_table.column("contact.phone", say(:phone), sortable: false),
    data_table.column("role", say(:role), options: @role_options),
    data_table.actions_column(say(:actions)),
  ]
  live table = data_table.table(@everyone, person => person.id, @columns)
  var is_inviting = false

  <title>{say(:title)}</title>
  <header>
    <hgroup><h1>{say(:title)}</h1><p>{say(:hint)}</p></hgroup>
    if @me.is_admin {
      <button class="primary" on.click={@is_inviting = true}>
        <Icon name={icons.user_plus}/>{say(:invite_colleague)}
      </button>
    }
  </header>
  <DataTable table={@table} label={say(:title)}>
    view cell(person, field) {
      match field {
        "contact.name" => <NameCell person={person}/>
        "contact.phone" => <PhoneLink number={person.contact.phone}/>
        "role" => "{words.role(person.role)}"
        "actions" => <PersonMenu person={person} is_admin={@me.is_admin}/>
        else => "{@table.cell_text(person, field)}"
      }
    }
  </DataTable>
  if @is_inviting { <InviteDialog on.close={@is_inviting = false}/> }
}

view NameCell(person: Person) {
  <span>{person.contact.name}</span>
  if person.is_disabled {
    <span class="badge">{say(:disabled)}</span>
  } else if person.is_invited {
    <span class="badge warning">{say(:invited)}</span>
  }
}

view InviteDialog(on.close) {
  <dialog.Dialog aria-label={say(:invite_colleague)} on.close={on.close()}>
    <form
      on.submit={
        await Server.people.invite(form)
        on.close()
      }
    >
      <h2>{say(:invite_colleague)}</h2>
      <Field label={say(:name)} name="name" required autocomplete="off"/>
      <Field label={say(:email)} name="email" type="email" required autocomplete="off"/>
      <label>
        {say(:role)}
        <select name="role">
          for role in [Role.reception, Role.admin] {
            <option value={role.name}>{words.role(role)}</option>
          }
        </select>
        <small>{say(:admin_warning)}</small>
      </label>
      <footer>
        <button type="button" on.click={on.close()}>{words.cancel()}</button>
        <button class="primary">{say(:invite)}</button>
      </footer>
    </form>
  </dialog.Dialog>
}
