// All that reception needs during a call about one child.
import calls
import icons { Icon }
import messages
import widgets/dialog
import widgets/toasts
import ../../src/desk
import ../../src/shown { Basis, Heading, Row }
import ./conversation { MessageForm, Messages }
import ./history { Calls, History }
import ./layout { Field, PhoneLink }
import ./notice_parts { MarkBadge, StandingBadge, is_over, label_of }
import ./words

table Say              | text: Literal? {
  close                | `Close`
  guardians            | `Guardians`
  no_guardian          | `This child has no guardian here.`
  no_answer            | `Hasn't answered`
  phoned(choice: Text) | `By phone: {choice}`
  messages             | `Messages`
  write                | `Message to the guardians`
  mark_read            | `Mark as read`
  history              | `History`
  undo_first           | `To record a decision, first undo the mark on the door list.`
  by_phone             | `Decision by phone`
  outcome              | `What was decided`
  spoke_with           | `Who you spoke with`
  someone_else         | `Someone else`
  note                 | `Note, which the guardians will see`
  record               | `Record decision`
  recorded(name: Text) | `Recorded for {name}.`
}

Say is translated

// Draw this for every child, since it keeps their unsent message while their sheet is closed.
pub view ChildSheet(heading: Heading, row: Row, is_open: Bool, on.close) {
  var unsent = ""

  if is_open {
    <OpenSheet
      heading={heading}
      row={row}
      unsent={edit @unsent}
      on.sent={
        // The sheet may have been reopened since, and another message begun.
        if @unsent == value { @unsent = "" }
      }
      on.close={on.close()}
    />
  }
}

view OpenSheet(heading: Heading, row: Row, edit unsent: Text, on.sent: Text, on.close) {
  live decision = calls.deciding_on(Basis {
    notice_id: heading.id,
    child_id: row.child_id,
    revision: row.history.size,
  })

  <dialog.Sheet side={:right} class="child-sheet" aria-label={row.name} on.close={on.close()}>
    <div class="row">
      <hgroup>
        <h2>{row.name}<small class="muted">{row.reading}</small></h2><p>{row.class_name}</p>
      </hgroup>
      <div class="end"><StandingBadge heading={heading} standing={row.standing}/></div>
      <button class="ghost icon" aria-label={say(:close)} on.click={on.close()}>
        <Icon name={icons.x}/>
      </button>
    </div>
    if row.marked is some(marked) { <p><MarkBadge heading={heading} marked={marked}/></p> }
    <Guardians heading={heading} row={row}/>
    <Calls heading={heading} row={row}/>
    <section>
      <h3>{say(:messages)}</h3>
      <Messages row={row}/>
      if not is_over(heading) {
        if row.has_unread {
          <div>
            <button class="small" on.click={await Server.desk.mark_read(@decision.seen)}>
              <Icon name={icons.check_check}/>{say(:mark_read)}
            </button>
          </div>
        }
        <MessageForm
          label={say(:write)}
          value={edit @unsent}
          on.send={
            await Server.desk.reply(@decision.seen, value)
            await on.sent(value)
          }
        />
      }
    </section>
    if not is_over(heading) and row.marked is not none {
      <p class="muted">{say(:undo_first)}</p>
    } else if not is_over(heading) {
      <form
        class="card"
        on.submit={
          await Server.desk.decide(@decision.seen, form, siblings: calls.Seen.of([]))
          form.reset()
          toasts.show(say(:recorded(row.name)), kind: :success)
          on.close()
        }
      >
        <h3>{say(:by_phone)}</h3>
        <DecisionFields heading={heading} row={row}/>
        <button class="primary"><Icon name={icons.phone}/>{say(:record)}</button>
      </form>
    }
    if not row.history.is_empty() {
      <section><h3>{say(:history)}</h3><History heading={heading} events={row.history}/></section>
    }
  </dialog.Sheet>
}

view Guardians(heading: Heading, row: Row) {
  <section>
    <h3>{say(:guardians)}</h3>
    if row.guardians.is_empty() { <p class="muted">{say(:no_guardian)}</p> }
    <ul class="list">
      for guardian in row.guardians {
        answer = row.answers.first_where(it => it.guardian_id == guardian.id)
        <li>
          <div>
            "{guardian.name} · {words.relation(guardian.relation)}"
            if answer is some(given) { <small>{label_of(heading, given.choice)}</small> }
            if guardian.by_phone is some(choice) {
              <small>{say(:phoned(label_of(heading, choice)))}</small>
            } else if answer is none {
              <small>{say(:no_answer)}</small>
            }
          </div>
          <PhoneLink number={guardian.phone}/>
        </li>
      }
    </ul>
  </section>
}

// Nothing is chosen at first, so that a hurried press can't record a guess.
view DecisionFields(heading: Heading, row: Row) {
  <fieldset name="choice" class="radios">
    <legend>{say(:outcome)}</legend>
    for i, label in heading.choices key i {
      <label><input type="radio" name="choice" value="{i}" required/>{label}</label>
    }
  </fieldset>
  <fieldset name="spoke_with" class="radios">
    <legend>{say(:spoke_with)}</legend>
    for guardian in row.guardians {
      <label>
        <input type="radio" name="spoke_with" value={guardian.id} required/>{guardian.name}
      </label>
    }
    <label><input type="radio" name="spoke_with" value="" required/>{say(:someone_else)}</label>
  </fieldset>
  <Field label={say(:note)} name="note" autocomplete="off"/>
}
