// The list that reception holds at the door, to check each child out.
import icons { Icon }
import messages
import ../../src/desk
import ./child_sheet { ChildSheet }
import ./door_table { DoorTable }
import ./layout { Shell }
import ./notice_parts { When }
import ./row_parts { UnreadLinks }

table Say     | text: Literal? {
  title       | `Door list`
  board       | `Board`
  no_door     | `Children aren't checked out on this notice.`
  still_here  | `Still here`
  checked_out | `Checked out`
  absent      | `Absent`
}

Say is translated

// `child` is the one whose sheet is open.
view DoorScreen(id: Text, edit child: Text? = none) at "/desk/notices/{id}/door" in Shell {
  live board = await Server.desk.board(id)
  live heading = @board.heading

  <title>{say(:title)}</title>
  <div class="notice-top">
    <When heading={@heading}/>
    <div class="row">
      <hgroup><h1>{say(:title)}</h1><p>{@heading.title}</p></hgroup>
      <a class="button end" href="/desk/notices/{id}">
        <Icon name={icons.arrow_left}/>{say(:board)}
      </a>
    </div>
  </div>
  if not @heading.has_door {
    <p class="empty">{say(:no_door)}</p>
    return
  }
  <dl class="stats door-counts">
    <div><dt>{say(:still_here)}</dt><dd>{@board.door.still_here}</dd></div>
    <div><dt>{say(:checked_out)}</dt><dd>{@board.door.checked_out}</dd></div>
    <div><dt>{say(:absent)}</dt><dd>{@board.door.absent}</dd></div>
  </dl>
  <UnreadLinks rows={@board.rows} on.open={@child = value}/>
  <DoorTable board={@board} on.open={@child = value}/>
  for row in @board.rows {
    <ChildSheet
      heading={@heading}
      row={row}
      all_rows={@board.rows}
      is_open={row.child_id == @child}
      on.close={@child = none}
    />
  }
}
