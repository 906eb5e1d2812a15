// What has been said about a child on a notice, oldest first.
import icons { Icon }
import messages
import ../../src/shown { Event, Heading, Row }
import ./notice_parts { label_of, moment_text }

table Say                               | text: Literal? {
  answered(name: Text, choice: Text)    | `{name} answered “{choice}”`
  decided(name: Text, choice: Text)     | `{name} at reception recorded “{choice}”`
  decided_with(name: Text, choice: Text, guardian: Text) | `{name} at reception recorded “{choice}” after speaking with {guardian}`
  withdrew(name: Text)                  | `{name} is no longer a guardian, so their answer was withdrawn`
  wrote(name: Text)                     | `{name} sent a message`
  replied(name: Text)                   | `{name} at reception sent a message`
  read(name: Text)                      | `{name} at reception read the messages`
  checked_out(name: Text, choice: Text) | `{name} at reception checked this child out as “{choice}”`
  absent(name: Text)                    | `{name} at reception marked this child absent`
  unmarked(name: Text)                  | `{name} at reception undid the mark`
}

Say is translated

pub view History(heading: Heading, events: List<Event>) {
  <ol class="history">
    for event in events { <li><EventLine heading={heading} happened={event}/></li> }
  </ol>
}

// The calls that explain how the child stands. An unsettled child's answers may all match each
// other, and differ only from one of these.
fn telling_calls(row: Row) -> List<Event> {
  match row.standing {
    :unsettled => row.calls
    :decided(_) if row.decision is some(decision) => [decision]
    else => []
  }
}

pub view Calls(heading: Heading, row: Row) {
  for call in telling_calls(row) {
    <div class="by-phone">
      <Icon name={icons.phone}/>
      <div><EventLine heading={heading} happened={call}/></div>
    </div>
  }
}

view EventLine(heading: Heading, happened: Event) {
  <p>{sentence(heading, happened)}</p>
  if happened.what is :decided(_, _, note) and not note.is_blank() { <p class="typed">{note}</p> }
  <small class="muted">{moment_text(happened.at)}</small>
}

fn sentence(heading: Heading, event: Event) -> Text {
  say(match event.what {
    :answered(choice) => :answered(event.author, label_of(heading, choice))
    :decided(choice, some(guardian), _) =>
      :decided_with(event.author, label_of(heading, choice), guardian)
    :decided(choice, none, _) => :decided(event.author, label_of(heading, choice))
    :wrote(_) => :wrote(event.author)
    :replied(_) => :replied(event.author)
    :read => :read(event.author)
    :withdrew(name) => :withdrew(name)
    :marked(:checked_out(choice)) => :checked_out(event.author, label_of(heading, choice))
    :marked(:absent) => :absent(event.author)
    :unmarked => :unmarked(event.author)
  })
}
