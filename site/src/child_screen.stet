// One child, as reception sees them.
import editing { Draft }
import messages
import widgets/toasts
import ../../src/children { Details, ListedChild }
import ./layout { Field, Shell }

table Say    | text: Literal? {
  details    | `Details`
  name       | `Name`
  reading    | `Reading in kana`
  class_name | `Class`
  has_left   | `Has left the school, and gets no new notices`
  save       | `Save`
  saved      | `Saved.`
}

Say is translated

view ChildScreen(id: Text) at "/children/{id}" in Shell {
  live child = await Server.children.one(id)

  <title>{@child.details.name}</title>
  <hgroup><h1>{@child.details.name}</h1><p>{@child.details.class_name}</p></hgroup>
  <div class="columns">
    <section>
      <h2>{say(:details)}</h2>
      <DetailsForm child={@child}/>
    </section>
  </div>
}

view DetailsForm(child: ListedChild) {
  var draft = Draft.of(child.details)

  <form
    edits={edit @draft}
    key={child.id}
    on.submit={
      await Server.children.update(child.id, form)
      toasts.show(say(:saved), kind: :success)
    }
  >
    <ChildFields child={edit @draft}/>
    <label><input type="checkbox" checked={edit @draft.has_left}/>{say(:has_left)}</label>
    <div><button>{say(:save)}</button></div>
  </form>
}

pub view ChildFields(edit child: Draft<Details>) {
  live roster = Server.children.list()
  live classes = Set.of((@roster else []).map(it => Text(it.details.class_name)))

  <Field label={say(:name)} value={edit @child.name} required autocomplete="off"/>
  <Field label={say(:reading)} value={edit @child.reading} autocomplete="off"/>
  <Field label={say(:class_name)} value={edit @child.class_name} list="classes" required/>
  <datalist id="classes">
    for class_name in @classes { <option value={class_name}></option> }
  </datalist>
}
