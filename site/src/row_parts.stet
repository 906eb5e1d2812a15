// The parts of a child's row that reception's board, door list and sheet share.
import icons { Icon }
import messages
import ../../src/shown { Heading, Row }
import ./conversation { Writer }
import ./layout { PhoneLink }
import ./notice_parts { MarkBadge, StandingBadge, label_of }
import ./words

table Say                | text: Literal? {
  unread                 | `Unread`
  unread_about           | `Unread messages about`
  read_about(name: Text) | `Read the message about {name}`
  no_guardian            | `This child has no guardian here.`
  no_answer              | `Hasn't answered`
  phoned(choice: Text)   | `By phone: {choice}`
}

Say is translated

pub view NameCell(row: Row, on.open) {
  <button class="link row-link" on.click={on.open()}>{row.name}</button>
  <small class="under">{row.reading}</small>
}

pub view Outcome(heading: Heading, row: Row) {
  <div class="outcome">
    <StandingBadge heading={heading} standing={row.standing}/>
    if row.marked is some(marked) { <MarkBadge heading={heading} marked={marked}/> }
  </div>
}

pub view LatestMessage(row: Row) {
  latest = row.history.last_where(event => event.what is :wrote(_)) else return
  :wrote(text) = latest.what else return

  // The board shortens a long message, so its writer is outside that.
  <div class="row-message">
    <Writer message={latest}/>
    <span class="latest" class.muted={not row.has_unread}>
      if row.has_unread {
        <span class="badge primary"><Icon name={icons.message_circle}/>{say(:unread)}</span>" "
      }
      {text}
    </span>
  </div>
}

// An agreed child is far down the table, where a message about them could be missed.
pub view UnreadLinks(rows: List<Row>, on.open: Text) {
  live unread = rows.filter(row => row.has_unread)

  if @unread.is_empty() { return }
  <div class="alert primary unread">
    <Icon name={icons.message_circle}/>{say(:unread_about)}
    for row in @unread {
      <button class="link" aria-label={say(:read_about(row.name))} on.click={on.open(row.child_id)}>
        {row.name}
      </button>
    }
  </div>
}

// Each guardian, with what they last said and their phone number.
pub view Guardians(heading: Heading, row: Row) {
  if row.guardians.is_empty() { <p class="muted">{say(:no_guardian)}</p> }
  <ul class="list">
    for guardian in row.guardians {
      answer = row.answers.first_where(it => it.guardian_id == guardian.id)
      <li>
        <div>
          "{guardian.name} · {words.relation(guardian.relation)}"
          if answer is some(given) { <small>{label_of(heading, given.choice)}</small> }
          if guardian.by_phone is some(choice) {
            <small>{say(:phoned(label_of(heading, choice)))}</small>
          } else if answer is none {
            <small>{say(:no_answer)}</small>
          }
        </div>
        <PhoneLink number={guardian.phone}/>
      </li>
    }
  </ul>
}
