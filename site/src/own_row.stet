// One child's row on a guardian's notice, where they answer.
import calls
import icons { Icon }
import locale
import messages
import ../../src/inbox { OwnRow }
import ../../src/shown { Heading, Row }
import ./conversation { MessageForm, Messages }
import ./history { Calls, History }
import ./notice_parts { MarkBadge, StandingBadge, is_over, kind_of }
import ./taps/moved_buttons

table Say                              | text: Literal? {
  choice_for(name: Text, choice: Text) | `{name}: {choice}`
  chosen_by(names: Text)               | `Chosen by {names}`
  differ                               | `The answers differ. Please agree on one, or phone reception.`
  must_phone                           | `The deadline has passed. To answer or make a change, please phone reception.`
  is_marked                            | `This can no longer be answered here. To make a change, please phone reception.`
  decided                              | `Settled by phone. Another answer may make it unsettled again.`
  message_about(name: Text)            | `Message about {name}`
  history                              | `History`
}

Say is translated

pub view OwnRowCard(heading: Heading, own: OwnRow) {
  live row = own.row

  <section class="own-row" aria-label={@row.name} data-standing={kind_of(@row.standing).name}>
    <div class="row">
      <h3>{@row.name}<small class="muted">{@row.class_name}</small></h3>
      <div class="end" role="status">
        <StandingBadge heading={heading} standing={@row.standing}/>
      </div>
    </div>
    if @row.marked is some(marked) {
      <p role="status"><MarkBadge heading={heading} marked={marked}/></p>
    }
    <Calls heading={heading} row={@row}/>
    <Choices heading={heading} own={own}/>
    if @row.marked is not none and not is_over(heading) {
      <p class="muted">{say(:is_marked)}</p>
    } else if heading.phase is :past_deadline {
      <p class="muted">{say(:must_phone)}</p>
    } else if heading.phase is :open and @row.standing is :unsettled {
      <p class="alert danger">{say(:differ)}</p>
    } else if heading.phase is :open and @row.standing is :decided(_) {
      <p class="muted">{say(:decided)}</p>
    }
    <Messages row={@row}/>
    if not is_over(heading) {
      <MessageForm
        label={say(:message_about(@row.name))}
        on.send={await Server.inbox.write(heading.id, @row.child_id, value)}
      />
    }
    if not @row.history.is_empty() {
      <details class="quiet">
        <summary>{say(:history)}</summary>
        <History heading={heading} events={@row.history}/>
      </details>
    }
  </section>
}

// These are one form's buttons, so that a second choice can't be pressed while the first is sent.
view Choices(heading: Heading, own: OwnRow) {
  live on_screen = calls.deciding_on(own.basis)

  // An answer changes its row's height, which moves these choices and those of the other children.
  fn answer(choice: Int) {
    await moved_buttons.watch_during(() => await Server.inbox.answer(@on_screen.seen, choice))
  }

  <form class="choices" on.submit={await answer(form)}>
    for i, label in heading.choices key i {
      is_mine = own.my_choice == i
      <button
        name="choice"
        value="{i}"
        aria-label={say(:choice_for(own.row.name, label))}
        aria-pressed={is_mine}
        disabled={heading.phase is not :open or own.row.marked is not none}
      >
        <Icon name={if is_mine { icons.circle_check_big } else { icons.circle }}/>
        <span>{label} <ChosenBy row={own.row} choice={i}/></span>
      </button>
    }
  </form>
}

view ChosenBy(row: Row, choice: Int) {
  live names = row.answers.filter(answer => answer.choice == choice).map(answer => answer.name)

  if not @names.is_empty() {
    <small class="under">{say(:chosen_by(locale.list(@names)))}</small>
  }
}
