// All that reception needs during a call about one child.
import calls
import icons { Icon }
import messages
import widgets/dialog
import ../../src/desk
import ../../src/shown { Heading, Row }
import ./conversation { MessageForm, Messages }
import ./decision_form { DecisionSection }
import ./history { Calls, History }
import ./layout
import ./notice_parts { MarkBadge, StandingBadge, is_over }
import ./row_parts { Guardians }
import ./shown_so_far { basis_of }
import ./sibling_ticks { sibling_ticks }
import ./taps/pause

table Say   | text: Literal? {
  close     | `Close`
  guardians | `Guardians`
  messages  | `Messages`
  write     | `Message to the guardians`
  mark_read | `Mark as read`
  history   | `History`
}

Say is translated

// Draw this for every child, since it keeps their unsent message while their sheet is closed.
// `all_rows` has every child on the notice.
pub view ChildSheet(heading: Heading, row: Row, all_rows: List<Row>, is_open: Bool, on.close) {
  var unsent = ""

  if is_open {
    <OpenSheet
      heading={heading}
      row={row}
      all_rows={all_rows}
      unsent={edit @unsent}
      on.sent={
        // The sheet may have been reopened since, and another message begun.
        if @unsent == value { @unsent = "" }
      }
      on.close={on.close()}
    />
  }
}

view OpenSheet(
  heading: Heading,
  row: Row,
  all_rows: List<Row>,
  edit unsent: Text,
  on.sent: Text,
  on.close,
) {
  live on_screen = calls.deciding_on(basis_of(heading, row))
  live ticks = sibling_ticks(all_rows)

  // However the sheet closes, it uncovers buttons for other children.
  task pause_on_close {
    on_exit(() => pause.start())
    await until false
  }

  <dialog.Sheet side={:right} class="child-sheet" aria-label={row.name} on.close={on.close()}>
    <div class="row">
      <div class="row">
        <hgroup>
          <h2>{row.name}<small class="muted">{row.reading}</small></h2><p>{row.class_name}</p>
        </hgroup>
        <div class="end"><StandingBadge heading={heading} standing={row.standing}/></div>
      </div>
      <button class="ghost icon" aria-label={say(:close)} on.click={on.close()}>
        <Icon name={icons.x}/>
      </button>
    </div>
    if row.marked is some(marked) { <p><MarkBadge heading={heading} marked={marked}/></p> }
    <section><h3>{say(:guardians)}</h3><Guardians heading={heading} row={row}/></section>
    <Calls heading={heading} row={row}/>
    <section>
      <h3>{say(:messages)}</h3>
      <Messages row={row}/>
      if not is_over(heading) {
        if row.has_unread {
          <div>
            <button class="small" on.click={await Server.desk.mark_read(@on_screen.seen)}>
              <Icon name={icons.check_check}/>{say(:mark_read)}
            </button>
          </div>
        }
        <MessageForm
          label={say(:write)}
          value={edit @unsent}
          on.send={
            await Server.desk.reply(@on_screen.seen, value)
            await on.sent(value)
          }
        />
      }
    </section>
    <DecisionSection
      heading={heading}
      row={row}
      all_rows={all_rows}
      seen={@on_screen.seen}
      ticks={@ticks}
      on.record={on.close()}
    />
    if not row.history.is_empty() {
      <section><h3>{say(:history)}</h3><History heading={heading} events={row.history}/></section>
    }
  </dialog.Sheet>
}
