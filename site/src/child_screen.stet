// One child, as reception sees them.
import editing { Draft }
import messages
import widgets/toasts
import ../../src/children { Details, ListedChild }
import ../../src/guardians
import ./classes
import ./guardian_list { GuardianList }
import ./layout { Field, Shell }
import ./words

table Say    | text: Literal? {
  guardians  | `Guardians`
  details    | `Details`
  name       | `Name`
  reading    | `Reading in kana`
  class_name | `Class`
  has_left   | `Has left the school, and gets no new notices`
}

Say is translated

view ChildScreen(id: Text) at "/children/{id}" in Shell {
  live child = await Server.children.one(id)
  live listed = await Server.guardians.of_child(id)

  <title>{@child.details.name}</title>
  <hgroup><h1>{@child.details.name}</h1><p>{@child.details.class_name}</p></hgroup>
  <div class="columns">
    <section class="wide">
      <h2>{say(:guardians)}</h2>
      <GuardianList child={@child} listed={@listed}/>
    </section>
    <section>
      <h2>{say(:details)}</h2>
      <DetailsForm child={@child}/>
    </section>
  </div>
}

view DetailsForm(child: ListedChild) {
  var draft = Draft.of(child.details)

  <form
    edits={edit @draft}
    key={child.id}
    on.submit={
      await Server.children.update(child.id, form)
      toasts.show(words.saved(), kind: :success)
    }
  >
    <ChildFields child={edit @draft}/>
    <label><input type="checkbox" checked={edit @draft.has_left}/>{say(:has_left)}</label>
    <div><button>{words.save()}</button></div>
  </form>
}

pub view ChildFields(edit child: Draft<Details>) {
  live roster = Server.children.list()
  live class_names = classes.names_in(@roster else [])

  <Field label={say(:name)} value={edit @child.name} required autocomplete="off"/>
  <Field label={say(:reading)} value={edit @child.reading} autocomplete="off"/>
  <Field label={say(:class_name)} value={edit @child.class_name} list="classes" required/>
  <datalist id="classes">
    for class_name in @class_names.values() { <option value={class_name}></option> }
  </datalist>
}
