// What reception can still change about a notice that has been sent.
import editing { Draft }
import icons { Icon }
import messages
import widgets/dialog
import widgets/menus
import widgets/toasts
import ../../share/school_time
import ../../src/children
import ../../src/desk { Board }
import ../../src/notices { Deadline }
import ../../src/shown { Heading }
import ./child_picker { ChildPicker }
import ./layout { Field, IgnoreEnter }
import ./taps/pause
import ./words

table Say                 | text: Literal? {
  remind                  | `Remind those with no answer`
  reminded(count: Int)    | `{count, plural, =0 {There was no guardian to mail.} one {Reminded # guardian.} other {Reminded # guardians.}}`
  change                  | `Change`
  move_deadline           | `Move the deadline`
  deadline_day            | `Reply by`
  deadline_time           | `Time`
  add_children            | `Add children`
  add                     | `Add`
  cancel_notice           | `Cancel the notice`
  ask_cancel(title: Text) | `Cancel “{title}”?`
  cancel_detail           | `Its guardians will be told by mail. This can't be undone.`
  keep                    | `Keep it`
}

Say is translated

type Change = deadline | children

pub view NoticeMenu(board: Board) {
  var change: Change? = none

  if board.heading.phase is :open
      and board.rows.any(row => row.standing is :silent and row.marked is none) {
    <pause.Button
      on.click={
        count = await Server.notices.remind(board.heading.id)
        toasts.show(say(:reminded(count)))
      }
    >
      <Icon name={icons.bell}/>{say(:remind)}
    </pause.Button>
  }
  <menus.Menu>
    view label() { {say(:change)} <Icon name={icons.chevron_down}/> }
    <menus.MenuItem on.click={@change = :deadline}>{say(:move_deadline)}</menus.MenuItem>
    <menus.MenuItem on.click={@change = :children}>{say(:add_children)}</menus.MenuItem>
    <menus.MenuItem on.click={cancel(board.heading)}>{say(:cancel_notice)}</menus.MenuItem>
  </menus.Menu>
  match @change {
    some(:deadline) => <DeadlineDialog heading={board.heading} on.close={@change = none}/>
    some(:children) => <AddChildrenDialog board={board} on.close={@change = none}/>
    none => {}
  }
}

action cancel(heading: Heading) {
  skip if running

  is_sure = await dialog.confirm(
    say(:ask_cancel(heading.title)),
    say(:cancel_detail),
    accept: say(:cancel_notice),
    decline: say(:keep),
    is_destructive: true,
  )
  if is_sure { await Server.notices.cancel(heading.id) }
}

view DeadlineDialog(heading: Heading, on.close) {
  var draft = Draft.of(Deadline {
    day: school_time.date(heading.deadline),
    of_day: school_time.time_of_day(heading.deadline),
  })

  <dialog.Dialog aria-label={say(:move_deadline)} on.close={on.close()}>
    <form
      edits={edit @draft}
      key={heading.id}
      on.submit={
        await Server.notices.move_deadline(heading.id, form)
        on.close()
      }
    >
      <h2>{say(:move_deadline)}</h2>
      <div class="pair">
        <Field label={say(:deadline_day)} type="date" value={edit @draft.day} required/>
        <Field label={say(:deadline_time)} type="time" value={edit @draft.of_day} required/>
      </div>
      <footer>
        <button type="button" on.click={on.close()}>{words.cancel()}</button>
        <button class="primary">{words.save()}</button>
      </footer>
    </form>
  </dialog.Dialog>
}

view AddChildrenDialog(board: Board, on.close) {
  live roster = Server.children.list()
  live present = Set.of(board.rows.map(row => row.child_id))

  <dialog.Dialog aria-label={say(:add_children)} on.close={on.close()}>
    <form
      on.submit={
        // allow(unchecked-edit): The form starts blank, and only adds children.
        await Server.notices.add_children(board.heading.id, form)
        on.close()
      }
    >
      <h2>{say(:add_children)}</h2>
      <IgnoreEnter/>
      <ChildPicker roster={(@roster else []).filter(child => not @present.has(child.id))}/>
      <footer>
        <button type="button" on.click={on.close()}>{words.cancel()}</button>
        <button class="primary">{say(:add)}</button>
      </footer>
    </form>
  </dialog.Dialog>
}
