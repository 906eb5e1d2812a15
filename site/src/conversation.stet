// The messages about a child, which their guardians and reception share.
import icons { Icon }
import messages
import ../../src/rows { Message }
import ../../src/shown { Event, Row }
import ./notice_parts { moment_text }

table Say                  | text: Literal? {
  at_reception(name: Text) | `{name} at reception`
  former                   | `no longer a guardian`
  unread                   | `Reception hasn't read this yet`
  read                     | `Read by reception`
  send                     | `Send`
}

Say is translated

pub view Messages(row: Row) {
  live written = row.history.filter(event => event.what is :wrote(_) | :replied(_))

  last = @written.last() else return

  <ol class="messages">
    for event in @written { <li><Bubble happened={event}/></li> }
  </ol>
  if last.what is :wrote(_) {
    <small class="muted receipt">
      if row.has_unread { {say(:unread)} } else { <Icon name={icons.check_check}/>{say(:read)} }
    </small>
  }
}

view Bubble(happened: Event) {
  (:wrote(text) | :replied(text)) = happened.what else return

  <div class="bubble" class.reply={happened.what is :replied(_)}>
    <small class="muted"><Writer message={happened}/>" {moment_text(happened.at)}"</small>
    <p class="typed">{text}</p>
  </div>
}

// Draw this wherever a message's words are shown.
pub view Writer(message: Event) {
  <span class="writer">
    <b>
      {
        if message.what is :replied(_) {
          say(:at_reception(message.author))
        } else {
          message.author
        }
      }
    </b>
    if message.is_from_former_guardian { " " <span class="badge danger">{say(:former)}</span> }
  </span>
}

pub view MessageForm(label: Str, on.send: Message, ...textarea) {
  <form
    class="message-form"
    on.submit={
      await on.send(form)
      form.reset()
    }
  >
    <div>
      <textarea
        name="value"
        rows="1"
        aria-label={label}
        placeholder={label}
        required
        ...
      ></textarea>
    </div>
    <button>{say(:send)}</button>
  </form>
}
