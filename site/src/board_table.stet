// The children on a notice, with those who need a call first.
import fields
import icons { Icon }
import locale
import messages
import extra/data_table { DataTable }
import ../../src/desk { Board }
import ../../src/shown { Heading, Row }
import ./classes
import ./conversation { Writer }
import ./notice_parts { Kind, MarkBadge, StandingBadge, kind_of, label_of }

table Say                          | text: Literal? {
  children                         | `Children on this notice`
  child                            | `Child`
  class_name                       | `Class`
  standing                         | `Outcome`
  answers                          | `Guardians' answers`
  answer(name: Text, choice: Text) | `{name}: {choice}`
  by_phone(choice: Text)           | `By phone: {choice}`
  call(name: Text, choice: Text)   | `{name}, by phone: {choice}`
  someone_else                     | `Someone else`
  no_guardian                      | `No guardian here`
  message                          | `Latest message`
  unread                           | `Unread`
  open                             | `Open`
  waiting_for(names: Text)         | `Waiting for {names}`
  nobody                           | `No child is in this group.`
}

Say is translated

// What the table sorts and searches. `position` leads back to the board's row.
pub data Line {
  position: Int,
  id: Text,
  name: Text,
  reading: Text,
  class_name: Text,
  class_key: Text,
  kind: Kind,
  has_unread: Bool,
}

pub Line is fields.Fields

// The unsettled come first and then the silent. The rest go by what was agreed.
fn rank_of(row: Row) -> Int {
  match row.standing {
    :unsettled => -2
    :silent => -1
    :agreed(choice) | :decided(choice) => choice
  }
}

pub fn lines_of(rows: [Row], show: Kind?) -> List<Line> {
  var lines = List<Line>()
  for position, row in rows {
    if show is some(kind) and kind != kind_of(row.standing) { continue }
    Row { child_id, name, reading, class_name, class_key, .. } = row
    lines.push(Line {
      position,
      id: child_id,
      name,
      reading: if reading.is_empty() { name } else { reading },
      class_name,
      class_key,
      kind: kind_of(row.standing),
      has_unread: row.has_unread,
    })
  }

  lines.sort_by(line => (rank_of(rows[line.position]), line.class_key[..], line.reading[..]))
  lines
}

pub view BoardTable(board: Board, show: Kind?, on.open: Text) {
  live lines = lines_of(board.rows, show)
  live class_names = classes.names(board.rows.map(row => (row.class_key, row.class_name)))
  live columns = [
    data_table.column("reading", say(:child), width: 190, also_shows: ["name"]),
    data_table.column(
      "class_key",
      say(:class_name),
      options: classes.filter_options(@class_names),
      width: 150,
      cell_class: "wide-only",
      also_shows: ["class_name"],
    ),
    data_table.column(
      "kind",
      say(:standing),
      width: 190,
      cell_class: "card-top",
      searchable: false,
    ),
    data_table.column("answers", say(:answers), cell_class: "wrap", has_data: false),
    data_table.column("has_unread", say(:message), cell_class: "wrap", searchable: false),
    data_table.actions_column(say(:open), width: 48),
  ]
  live table = data_table.table(@lines, line => line.id, @columns, is_paged: false)

  <DataTable table={@table} label={say(:children)} empty={say(:nobody)}>
    view cell(line, field) {
      row = board.rows.get(line.position) else return
      match field {
        "reading" => <NameCell row={row} on.open={on.open(line.id)}/>
        "class_key" => "{line.class_name}"
        "kind" => <Outcome heading={board.heading} row={row}/>
        "answers" => <Answers heading={board.heading} row={row}/>
        "has_unread" => <LatestMessage row={row}/>
        "actions" => <Icon name={icons.chevron_right} class="muted"/>
        else => "{@table.cell_text(line, field)}"
      }
    }
  </DataTable>
}

pub view NameCell(row: Row, on.open) {
  <button class="link row-link" on.click={on.open()}>{row.name}</button>
  <small class="under">{row.reading}</small>
}

pub view Outcome(heading: Heading, row: Row) {
  <div class="outcome">
    <StandingBadge heading={heading} standing={row.standing}/>
    if row.marked is some(marked) { <MarkBadge heading={heading} marked={marked}/> }
  </div>
}

view Answers(heading: Heading, row: Row) {
  if row.guardians.is_empty() {
    <span class="muted">{say(:no_guardian)}</span>
  } else if row.standing is :silent and row.marked is none {
    <span class="muted">{say(:waiting_for(locale.list(row.guardians.map(it => it.name))))}</span>
  }
  for answer in row.answers {
    <span class="answer">{say(:answer(answer.name, label_of(heading, answer.choice)))}</span>
  }
  if row.standing is :decided(choice) {
    <span class="answer">{say(:by_phone(label_of(heading, choice)))}</span>
  } else if row.standing is :unsettled {
    for call in row.calls {
      :decided(choice, spoke_with, _) = call.what else continue
      name = spoke_with else say(:someone_else)
      <span class="answer">{say(:call(name, label_of(heading, choice)))}</span>
    }
  }
}

pub view LatestMessage(row: Row) {
  latest = row.history.last_where(event => event.what is :wrote(_)) else return
  :wrote(text) = latest.what else return

  // The board shortens a long message, so its writer is outside that.
  <div class="row-message">
    <Writer message={latest}/>
    <span class="latest" class.muted={not row.has_unread}>
      if row.has_unread {
        <span class="badge primary"><Icon name={icons.message_circle}/>{say(:unread)}</span>" "
      }
      {text}
    </span>
  </div>
}
