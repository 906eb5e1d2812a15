// The children on a notice with a door, with those who are still here first.
import calls { Seen }
import icons { Icon }
import messages
import extra/data_table
import ../../src/desk { Board }
import ../../src/door
import ../../src/rows { Mark }
import ../../src/shown { Basis, Heading, Row }
import ./classes
import ./lines { lines_of }
import ./notice_parts { is_over, label_of }
import ./row_parts { LatestMessage, NameCell, Outcome }
import ./shown_so_far { basis_of, revision_of }
import ./taps/pause

table Say                                   | text: Literal? {
  children                                  | `Children on this notice`
  child                                     | `Child`
  class_name                                | `Class`
  note(text: Text)                          | `Note: {text}`
  at_door                                   | `At the door`
  check_out(choice: Text)                   | `Check out: {choice}`
  check_out_named(name: Text, choice: Text) | `Check out {name}: {choice}`
  absent                                    | `Absent`
  absent_named(name: Text)                  | `Mark {name} absent`
  undo                                      | `Undo`
  undo_named(name: Text)                    | `Undo the mark for {name}`
  is_closed                                 | `This notice is closed.`
  is_early                                  | `Not until the notice's day.`
  is_unread                                 | `Mark the message as read first.`
  is_not_settled                            | `Needs a decision before checking out.`
}

Say is translated

// Nothing can be sorted or hidden, so the marked children stay last and no message is left out.
pub view DoorTable(board: Board, on.open: Text) {
  live lines =
    lines_of(board.rows, none).sorted_by(line => board.rows[line.position].marked is not none)
  live class_names = classes.names(board.rows.map(row => (row.class_key, row.class_name)))
  live columns = [
    data_table.column("reading", say(:child), sortable: false, cell_class: "wrap", also_shows: [
      "name", "class_name",
    ]),
    data_table.column(
      "class_key",
      say(:class_name),
      sortable: false,
      options: classes.filter_options(@class_names),
      hidden: true,
    ),
    data_table.column("door", say(:at_door), width: 330, cell_class: "wrap", has_data: false),
  ]
  live table = data_table.table(@lines, line => line.id, @columns, is_paged: false)

  <div class="door-tools">
    <data_table.Search table={@table}/>
    <data_table.Filter table={@table} field="class_key"/>
  </div>
  <data_table.Table table={@table} label={say(:children)} class="door-table">
    view cell(line, field) {
      row = board.rows.get(line.position) else return
      if field == "reading" {
        <Details heading={board.heading} row={row} on.open={on.open(line.id)}/>
      } else {
        // Each change makes new buttons, and Stet drops a press on one that has only just come.
        <Buttons key={"{line.id} {revision_of(row)}"} heading={board.heading} row={row}/>
      }
    }
  </data_table.Table>
}

view Details(heading: Heading, row: Row, on.open) {
  <div class="door-child">
    <div><NameCell row={row} on.open={on.open()}/></div>
    <span class="muted">{row.class_name}</span>
    <Outcome heading={heading} row={row}/>
    <LatestMessage row={row}/>
    if row.standing is :decided(_)
        and row.decision?.what is some(:decided(_, _, note))
        and not note.is_blank() {
      <span class="typed note">{say(:note(note))}</span>
    }
  </div>
}

// Makes this mark, or with none undoes the one that stands.
fn press(basis: Basis, given: Mark?) {
  // That moves its row, and so may the news that refuses it.
  on_exit(() => pause.start())

  // allow(unchecked-edit): The row changes as reception watches, and its button names the choice.
  seen = Seen.of(basis)
  match given {
    some(mark) => await Server.door.mark(seen, mark)
    none => await Server.door.undo(seen)
  }
}

view Buttons(heading: Heading, row: Row) {
  live basis = basis_of(heading, row)

  <div class="door-buttons">
    if row.marked is not none {
      if not is_over(heading) {
        <pause.Button aria-label={say(:undo_named(row.name))} on.click={await press(@basis, none)}>
          <Icon name={icons.undo_2}/>{say(:undo)}
        </pause.Button>
      }
    } else if obstacle(heading, row) is some(reason) {
      <span class="why">{say(reason)}</span>
    } else {
      if row.standing is :agreed(choice) | :decided(choice) {
        label = label_of(heading, choice)
        <pause.Button
          class="primary"
          aria-label={say(:check_out_named(row.name, label))}
          on.click={await press(@basis, some(:checked_out(choice)))}
        >
          {say(:check_out(label))}
        </pause.Button>
      } else {
        <span class="why">{say(:is_not_settled)}</span>
      }
      <pause.Button
        aria-label={say(:absent_named(row.name))}
        on.click={await press(@basis, some(:absent))}
      >
        {say(:absent)}
      </pause.Button>
    }
  </div>
}

// What stops either mark for a child who is still here.
fn obstacle(heading: Heading, row: Row) -> Say? {
  if is_over(heading) { return :is_closed }
  if not heading.is_today { return :is_early }
  if row.has_unread { :is_unread } else { none }
}
