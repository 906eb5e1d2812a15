// All that reception needs during a call about one child.
import calls { Seen }
import icons { Icon }
import locale
import messages
import widgets/dialog
import widgets/toasts
import ../../src/desk { Sibling }
import ../../src/shown { Basis, Heading, Row }
import ./conversation { MessageForm, Messages }
import ./history { Calls, History }
import ./layout { Field }
import ./notice_parts { MarkBadge, StandingBadge, is_over }
import ./row_parts { Guardians, Outcome }
import ./shown_so_far { basis_of, revision_of }
import ./taps/pause

table Say              | text: Literal? {
  close                | `Close`
  guardians            | `Guardians`
  messages             | `Messages`
  write                | `Message to the guardians`
  mark_read            | `Mark as read`
  history              | `History`
  undo_first           | `To record a decision, first undo the mark on the door list.`
  by_phone             | `Decision by phone`
  outcome              | `What was decided`
  spoke_with           | `Who you spoke with`
  someone_else         | `Someone else`
  also_for(name: Text) | `Also for {name}`
  note                 | `Note, which the guardians will see`
  record               | `Record decision`
  recorded(name: Text) | `Recorded for {name}.`
}

Say is translated

// Draw this for every child, since it keeps their unsent message while their sheet is closed.
// `all_rows` has every child on the notice.
pub view ChildSheet(heading: Heading, row: Row, all_rows: List<Row>, is_open: Bool, on.close) {
  var unsent = ""

  if is_open {
    <OpenSheet
      heading={heading}
      row={row}
      all_rows={all_rows}
      unsent={edit @unsent}
      on.sent={
        // The sheet may have been reopened since, and another message begun.
        if @unsent == value { @unsent = "" }
      }
      on.close={on.close()}
    />
  }
}

view OpenSheet(
  heading: Heading,
  row: Row,
  all_rows: List<Row>,
  edit unsent: Text,
  on.sent: Text,
  on.close,
) {
  live on_screen = calls.deciding_on(basis_of(heading, row))

  var ticks = List<Sibling>()

  // However the sheet closes, it uncovers buttons for other children.
  task pause_on_close {
    on_exit(() => pause.start())
    await until false
  }

  <dialog.Sheet side={:right} class="child-sheet" aria-label={row.name} on.close={on.close()}>
    <div class="row">
      <div class="row">
        <hgroup>
          <h2>{row.name}<small class="muted">{row.reading}</small></h2><p>{row.class_name}</p>
        </hgroup>
        <div class="end"><StandingBadge heading={heading} standing={row.standing}/></div>
      </div>
      <button class="ghost icon" aria-label={say(:close)} on.click={on.close()}>
        <Icon name={icons.x}/>
      </button>
    </div>
    if row.marked is some(marked) { <p><MarkBadge heading={heading} marked={marked}/></p> }
    <section><h3>{say(:guardians)}</h3><Guardians heading={heading} row={row}/></section>
    <Calls heading={heading} row={row}/>
    <section>
      <h3>{say(:messages)}</h3>
      <Messages row={row}/>
      if not is_over(heading) {
        if row.has_unread {
          <div>
            <button class="small" on.click={await Server.desk.mark_read(@on_screen.seen)}>
              <Icon name={icons.check_check}/>{say(:mark_read)}
            </button>
          </div>
        }
        <MessageForm
          label={say(:write)}
          value={edit @unsent}
          on.send={
            await Server.desk.reply(@on_screen.seen, value)
            await on.sent(value)
          }
        />
      }
    </section>
    if not is_over(heading) and row.marked is not none {
      <p class="muted">{say(:undo_first)}</p>
    }
    // A form with a tick stays whatever happens, so that a press says why it's refused.
    if (not is_over(heading) and row.marked is none) or not @ticks.is_empty() {
      <DecisionForm
        heading={heading}
        row={row}
        all_rows={all_rows}
        seen={@on_screen.seen}
        ticks={edit @ticks}
        on.record={on.close()}
      />
    }
    if not row.history.is_empty() {
      <section><h3>{say(:history)}</h3><History heading={heading} events={row.history}/></section>
    }
  </dialog.Sheet>
}

// Nothing is chosen at first, so that a hurried press can't record a guess.
view DecisionForm(
  heading: Heading,
  row: Row,
  all_rows: List<Row>,
  seen: Seen<Basis>,
  edit ticks: List<Sibling>,
  on.record,
) {
  var caller_id: Text? = none
  var is_warned = false

  // A ticked child stays if the caller stops being their guardian, so that the press is refused
  // and doesn't quietly leave them out.
  live offered = all_rows.filter(other => {
    other.child_id != row.child_id
      and (is_ticked(@ticks, other) or other.guardians.any(it => it.id == @caller_id))
  })

  live ticked = @offered.filter(other => is_ticked(@ticks, other))
  live first_with_news = @ticks
    .filter_map(it => {
      @ticked.first_where(other => other.child_id == it.child_id and as_shown(other) != it)
    })
    .first()

  fn pick(guardian_id: Text?) {
    @caller_id = guardian_id

    // Stet doesn't put a form back after a reload if a field's handler has assigned to a list.
    if not @ticks.is_empty() { @ticks = [] }
  }

  // A tick keeps the revision that it showed, so the server refuses by name if more has come in.
  fn tick(other: Row, is_on: Bool) {
    @is_warned = false
    @ticks.retain(it => it.child_id != other.child_id)
    if is_on { @ticks.push(as_shown(other)) }
  }

  // News that a refusal has named doesn't stop another press. It may be drawn after that refusal.
  task accept_news {
    restart on (@is_warned, @first_with_news)

    if @is_warned and @first_with_news is some(other) { tick(other, true) }
  }

  <form
    class="card"
    on.submit={
      names = [row.name] + @ticked.map(other => other.name)
      await Server.desk.decide(seen, form, siblings: @ticks) catch e {
        @is_warned = e.code == "sibling_changed"
        fail e
      }

      form.reset()
      toasts.show(say(:recorded(locale.list(names))), kind: :success)
      on.record()
    }
  >
    <h3>{say(:by_phone)}</h3>
    <fieldset name="choice" class="radios">
      <legend>{say(:outcome)}</legend>
      for i, label in heading.choices key i {
        <label><input type="radio" name="choice" value="{i}" required/>{label}</label>
      }
    </fieldset>
    <fieldset name="spoke_with" class="radios">
      <legend>{say(:spoke_with)}</legend>
      for guardian in row.guardians {
        <label>
          <input
            type="radio"
            name="spoke_with"
            value={guardian.id}
            required
            on.change={pick(guardian.id)}
          />
          {guardian.name}
        </label>
      }
      <label>
        <input type="radio" name="spoke_with" value="" required on.change={pick(none)}/>
        {say(:someone_else)}
      </label>
    </fieldset>
    for other in @offered {
      <AlsoFor
        heading={heading}
        row={other}
        is_on={is_ticked(@ticks, other)}
        on.tick={tick(other, value)}
      />
    }
    <Field label={say(:note)} name="note" autocomplete="off"/>
    <button class="primary"><Icon name={icons.phone}/>{say(:record)}</button>
  </form>
}

fn is_ticked(ticks: [Sibling], row: Row) -> Bool { ticks.any(it => it.child_id == row.child_id) }

fn as_shown(row: Row) -> Sibling {
  Sibling { child_id: row.child_id, revision: revision_of(row) }
}

// A decision overrides this child's answers and marks their messages as read, so a tick shows them.
view AlsoFor(heading: Heading, row: Row, is_on: Bool, on.tick: Bool) {
  <div class="also-for">
    <div class="row">
      <label>
        <input type="checkbox" checked={is_on} on.change={on.tick(checked)}/>
        {say(:also_for(row.name))}
      </label>
      <Outcome heading={heading} row={row}/>
    </div>
    if is_on {
      <Guardians heading={heading} row={row}/>
      <Calls heading={heading} row={row}/>
      <Messages row={row}/>
    }
  </div>
}
