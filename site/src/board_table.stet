// The children on a notice, with those who need a call first.
import icons { Icon }
import locale
import messages
import extra/data_table { DataTable }
import ../../src/desk { Board }
import ../../src/shown { Heading, Row }
import ./classes
import ./lines { lines_of }
import ./notice_parts { Kind, label_of }
import ./row_parts { LatestMessage, NameCell, Outcome }

table Say                          | text: Literal? {
  children                         | `Children on this notice`
  child                            | `Child`
  class_name                       | `Class`
  standing                         | `Outcome`
  answers                          | `Guardians' answers`
  answer(name: Text, choice: Text) | `{name}: {choice}`
  by_phone(choice: Text)           | `By phone: {choice}`
  call(name: Text, choice: Text)   | `{name}, by phone: {choice}`
  someone_else                     | `Someone else`
  no_guardian                      | `No guardian here`
  message                          | `Latest message`
  open                             | `Open`
  waiting_for(names: Text)         | `Waiting for {names}`
  nobody                           | `No child is in this group.`
}

Say is translated

pub view BoardTable(board: Board, show: Kind?, on.open: Text) {
  live lines = lines_of(board.rows, show)
  live class_names = classes.names(board.rows.map(row => (row.class_key, row.class_name)))
  live columns = [
    data_table.column("reading", say(:child), width: 190, also_shows: ["name"]),
    data_table.column(
      "class_key",
      say(:class_name),
      options: classes.filter_options(@class_names),
      width: 150,
      cell_class: "wide-only",
      also_shows: ["class_name"],
    ),
    data_table.column(
      "kind",
      say(:standing),
      width: 190,
      cell_class: "card-top",
      searchable: false,
    ),
    data_table.column("answers", say(:answers), cell_class: "wrap", has_data: false),
    data_table.column("has_unread", say(:message), cell_class: "wrap", searchable: false),
    data_table.actions_column(say(:open), width: 48),
  ]
  live table = data_table.table(@lines, line => line.id, @columns, is_paged: false)

  <DataTable table={@table} label={say(:children)} empty={say(:nobody)}>
    view cell(line, field) {
      row = board.rows.get(line.position) else return
      match field {
        "reading" => <NameCell row={row} on.open={on.open(line.id)}/>
        "class_key" => "{line.class_name}"
        "kind" => <Outcome heading={board.heading} row={row}/>
        "answers" => <Answers heading={board.heading} row={row}/>
        "has_unread" => <LatestMessage row={row}/>
        "actions" => <Icon name={icons.chevron_right} class="muted"/>
        else => "{@table.cell_text(line, field)}"
      }
    }
  </DataTable>
}

view Answers(heading: Heading, row: Row) {
  if row.guardians.is_empty() {
    <span class="muted">{say(:no_guardian)}</span>
  } else if row.standing is :silent and row.marked is none {
    <span class="muted">{say(:waiting_for(locale.list(row.guardians.map(it => it.name))))}</span>
  }
  for answer in row.answers {
    <span class="answer">{say(:answer(answer.name, label_of(heading, answer.choice)))}</span>
  }
  if row.standing is :decided(choice) {
    <span class="answer">{say(:by_phone(label_of(heading, choice)))}</span>
  } else if row.standing is :unsettled {
    for call in row.calls {
      :decided(choice, spoke_with, _) = call.what else continue
      name = spoke_with else say(:someone_else)
      <span class="answer">{say(:call(name, label_of(heading, choice)))}</span>
    }
  }
}
