// A child's guardians, whom reception adds and removes.
import avatar { Avatar }
import icons { Icon }
import messages
import text_search
import widgets/combobox
import widgets/dialog
import widgets/tabs
import ../../src/children { ListedChild }
import ../../src/guardians { Guardian }
import ../../src/people
import ../../src/rows { Relation }
import ./layout { Field, PhoneLink }
import ./words

table Say                             | text: Literal? {
  nobody                              | `Nobody can answer for this child yet.`
  invited                             | `Invited`
  remove                              | `Remove`
  remove_named(name: Text)            | `Remove {name}`
  ask_remove(name: Text, child: Text) | `Remove {name} as a guardian of {child}?`
  remove_detail                       | `They'll no longer see this child's notices or messages, and their answers to open notices will be withdrawn.`
  add_guardian                        | `Add a guardian`
  someone_new                         | `Someone new`
  has_account                         | `Has an account`
  name                                | `Their name`
  email                               | `Their email`
  phone                               | `Their phone`
  relation                            | `Relation to the child`
  invite                              | `Send invitation`
  add                                 | `Add`
}

Say is translated

pub view GuardianList(child: ListedChild, listed: List<Guardian>) {
  var is_adding = false

  if listed.is_empty() { <p class="alert warning">{say(:nobody)}</p> }
  <ul class="list">
    for guardian in listed { <GuardianRow child={child} guardian={guardian}/> }
  </ul>
  <div>
    <button class="primary" on.click={@is_adding = true}>
      <Icon name={icons.user_plus}/>{say(:add_guardian)}
    </button>
  </div>
  if @is_adding {
    <AddDialog child_id={child.id} on.close={@is_adding = false}/>
  }
}

view GuardianRow(child: ListedChild, guardian: Guardian) {
  <li>
    <Avatar name={guardian.name}/>
    <div>
      <strong>{guardian.name}</strong>
      <small>"{words.relation(guardian.relation)} · {guardian.email}"</small>
    </div>
    if guardian.is_invited { <span class="badge warning">{say(:invited)}</span> }
    <PhoneLink number={guardian.phone}/>
    <button
      class="ghost small"
      aria-label={say(:remove_named(guardian.name))}
      on.click={
        question = say(:ask_remove(guardian.name, child.details.name))
        if await dialog.confirm(
          question,
          say(:remove_detail),
          accept: say(:remove),
          is_destructive: true,
        ) {
          await Server.guardians.remove(child.id, guardian.id)
        }
      }
    >
      {say(:remove)}
    </button>
  </li>
}

type Source = someone_new | has_account

view AddDialog(child_id: Text, on.close) {
  var source = Source.someone_new

  <dialog.Dialog aria-label={say(:add_guardian)} on.close={on.close()}>
    <div class="stack">
      <h2>{say(:add_guardian)}</h2>
      <tabs.Tabs
        id="source"
        aria-label={say(:add_guardian)}
        items={Source.all}
        selected={@source}
        on.select={@source = value}
      >
        view label(tab) {
          {say(if tab is :someone_new { :someone_new } else { :has_account })}
        }
      </tabs.Tabs>
      <tabs.Panel id="source">
        match @source {
          :someone_new => <InviteForm child_id={child_id} on.close={on.close()}/>
          :has_account => <PickForm child_id={child_id} on.close={on.close()}/>
        }
      </tabs.Panel>
    </div>
  </dialog.Dialog>
}

view InviteForm(child_id: Text, on.close) {
  <form
    on.submit={
      await Server.guardians.invite(child_id, form)
      on.close()
    }
  >
    <Field label={say(:name)} name="name" required autocomplete="off"/>
    <Field label={say(:email)} name="email" type="email" required autocomplete="off"/>
    <Field label={say(:phone)} name="phone" type="tel" autocomplete="off"/>
    <RelationField/>
    <footer>
      <button type="button" on.click={on.close()}>{words.cancel()}</button>
      <button class="primary">{say(:invite)}</button>
    </footer>
  </form>
}

view PickForm(child_id: Text, on.close) {
  var typed = ""
  live everyone = Server.people.list()

  // Two families may share a name, so each option has the address too.
  live options = (@everyone else [])
    .filter(person => not person.is_disabled)
    .map(person => combobox.Option {
      value: person.id,
      label: "{person.contact.name} ({person.email})",
    })
    .filter(option => text_search.contains(option.label, @typed))

  <form
    on.submit={
      // allow(unchecked-edit): The form starts blank, and shows nothing that it replaces.
      await Server.guardians.add(child_id, form)
      on.close()
    }
  >
    <div class="field">
      <label for="person">{say(:name)}</label>
      <combobox.SearchableSelect
        id="person"
        name="person_id"
        required
        options={@options}
        on.search={@typed = value}
      />
    </div>
    <RelationField/>
    <footer>
      <button type="button" on.click={on.close()}>{words.cancel()}</button>
      <button class="primary">{say(:add)}</button>
    </footer>
  </form>
}

view RelationField() {
  <label>
    {say(:relation)}
    <select name="relation">
      for relation in Relation.all {
        <option value={relation.name}>{words.relation(relation)}</option>
      }
    </select>
  </label>
}
