// Reception's roster.
import editing { Draft }
import icons { Icon }
import locale
import messages
import router
import extra/data_table { DataTable }
import widgets/dialog
import ../../src/children { Details, ListedChild }
import ./child_screen { ChildFields }
import ./classes
import ./layout { Shell }
import ./words

table Say              | text: Literal? {
  title                | `Children`
  enrolled(count: Int) | `{count, plural, one {# child is} other {# children are}} enrolled.`
  add_child            | `Add a child`
  add                  | `Add`
  guardians            | `Guardians`
  no_guardian          | `No guardian yet`
  name                 | `Name`
  class_name           | `Class`
  has_left             | `Has left`
  nobody               | `Add the first child, and then invite their guardians.`
}

Say is translated

view ChildrenScreen() at "/children" in Shell {
  live roster = await Server.children.list()
  live columns = [
    data_table.column("details.name", say(:name), sortable: false, also_shows: ["details.reading"]),
    data_table.column(
      "class_key",
      say(:class_name),
      options: classes.filter_options(classes.names_in(@roster)),
      also_shows: ["details.class_name"],
    ),
    data_table.column("guardian_names", say(:guardians), sortable: false, cell_class: "wrap"),
  ]
  live table = data_table.table(@roster, child => child.id, @columns)
  var is_adding = false

  <title>{say(:title)}</title>
  <header>
    <hgroup>
      <h1>{say(:title)}</h1>
      <p>{say(:enrolled(@roster.count(child => not child.details.has_left)))}</p>
    </hgroup>
    <button class="primary" on.click={@is_adding = true}>
      <Icon name={icons.plus}/>{say(:add_child)}
    </button>
  </header>
  <DataTable table={@table} label={say(:title)} empty={say(:nobody)}>
    view cell(child, field) {
      match field {
        "details.name" => <NameCell child={child}/>
        "class_key" => "{child.details.class_name}"
        "guardian_names" if child.guardian_names.is_empty() => <span class="badge warning">
          {say(:no_guardian)}
        </span>
        "guardian_names" => "{locale.list(child.guardian_names)}"
        else => "{@table.cell_text(child, field)}"
      }
    }
  </DataTable>
  if @is_adding { <NewChildDialog on.close={@is_adding = false}/> }
}

view NameCell(child: ListedChild) {
  <a class="row-link" href="/children/{child.id}">{child.details.name}</a>
  if child.details.has_left { <span class="badge">{say(:has_left)}</span> }
  <small class="under">{child.details.reading}</small>
}

view NewChildDialog(on.close) {
  var draft = Draft<Details>.blank()

  <dialog.Dialog aria-label={say(:add_child)} on.close={on.close()}>
    <form
      edits={edit @draft}
      key={1}
      on.submit={
        id = await Server.children.add(form)
        form.reset()
        router.push("/children/{id}")
      }
    >
      <h2>{say(:add_child)}</h2>
      <ChildFields child={edit @draft}/>
      <footer>
        <button type="button" on.click={on.close()}>{words.cancel()}</button>
        <button class="primary">{say(:add)}</button>
      </footer>
    </form>
  </dialog.Dialog>
}
