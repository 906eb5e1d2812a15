// The part of a child's sheet where reception records what was decided by phone.
import calls { Seen }
import icons { Icon }
import locale
import messages
import widgets/toasts
import ../../src/desk
import ../../src/shown { Basis, Heading, Row }
import ./conversation { Messages }
import ./history { Calls }
import ./layout { Field }
import ./notice_parts { is_over }
import ./row_parts { Guardians, Outcome }
import ./sibling_ticks { sibling_ticks }

table Say              | text: Literal? {
  undo_first           | `To record a decision, first undo the mark on the door list.`
  by_phone             | `Decision by phone`
  outcome              | `What was decided`
  spoke_with           | `Who you spoke with`
  someone_else         | `Someone else`
  also_for(name: Text) | `Also for {name}`
  note                 | `Note, which the guardians will see`
  record               | `Record decision`
  recorded(name: Text) | `Recorded for {name}.`
}

Say is translated

// `all_rows` has every child on the notice.
pub view DecisionSection(
  heading: Heading,
  row: Row,
  all_rows: List<Row>,
  seen: Seen<Basis>,
  ticks: sibling_ticks,
  on.record,
) {
  if not is_over(heading) and row.marked is not none {
    <p class="muted">{say(:undo_first)}</p>
  }

  // A form with a tick stays whatever happens, so that a press says why it's refused.
  if (not is_over(heading) and row.marked is none) or not ticks.siblings.is_empty() {
    <DecisionForm
      heading={heading}
      row={row}
      all_rows={all_rows}
      seen={seen}
      ticks={ticks}
      on.record={on.record()}
    />
  }
}

// Nothing is chosen at first, so that a hurried press can't record a guess.
view DecisionForm(
  heading: Heading,
  row: Row,
  all_rows: List<Row>,
  seen: Seen<Basis>,
  ticks: sibling_ticks,
  on.record,
) {
  var caller_id: Text? = none

  // A ticked child stays if the caller stops being their guardian, so that the press is refused
  // and doesn't quietly leave them out.
  live offered = all_rows.filter(other => {
    other.child_id != row.child_id
      and (ticks.has(other) or other.guardians.any(it => it.id == @caller_id))
  })

  fn pick(guardian_id: Text?) {
    @caller_id = guardian_id
    ticks.clear()
  }

  <form
    class="card"
    on.submit={
      names = [row.name] + @offered.filter(other => ticks.has(other)).map(other => other.name)
      await Server.desk.decide(seen, form, siblings: ticks.siblings) catch e {
        ticks.note_refusal(e)
        fail e
      }

      form.reset()
      toasts.show(say(:recorded(locale.list(names))), kind: :success)
      on.record()
    }
  >
    <h3>{say(:by_phone)}</h3>
    <fieldset name="choice" class="radios">
      <legend>{say(:outcome)}</legend>
      for i, label in heading.choices key i {
        <label><input type="radio" name="choice" value="{i}" required/>{label}</label>
      }
    </fieldset>
    <fieldset name="spoke_with" class="radios">
      <legend>{say(:spoke_with)}</legend>
      for guardian in row.guardians {
        <label>
          <input
            type="radio"
            name="spoke_with"
            value={guardian.id}
            required
            on.change={pick(guardian.id)}
          />
          {guardian.name}
        </label>
      }
      <label>
        <input type="radio" name="spoke_with" value="" required on.change={pick(none)}/>
        {say(:someone_else)}
      </label>
    </fieldset>
    for other in @offered {
      <AlsoFor
        heading={heading}
        row={other}
        is_on={ticks.has(other)}
        on.tick={ticks.set(other, value)}
      />
    }
    <Field label={say(:note)} name="note" autocomplete="off"/>
    <button class="primary"><Icon name={icons.phone}/>{say(:record)}</button>
  </form>
}

// A decision overrides this child's answers and marks their messages as read, so a tick shows them.
view AlsoFor(heading: Heading, row: Row, is_on: Bool, on.tick: Bool) {
  <div class="also-for">
    <div class="row">
      <label>
        <input type="checkbox" checked={is_on} on.change={on.tick(checked)}/>
        {say(:also_for(row.name))}
      </label>
      <Outcome heading={heading} row={row}/>
    </div>
    if is_on {
      <Guardians heading={heading} row={row}/>
      <Calls heading={heading} row={row}/>
      <Messages row={row}/>
    }
  </div>
}
