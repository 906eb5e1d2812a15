// One notice as reception sees it, with every child on it.
import icons { Icon }
import messages
import ../../src/desk
import ./board_table { BoardTable }
import ./child_sheet { ChildSheet }
import ./layout { Shell }
import ./notice_menu { NoticeMenu }
import ./notice_parts { Kind, When, is_over }
import ./row_parts { UnreadLinks }
import ./tally_parts { TallyTiles }

table Say | text: Literal? {
  door    | `Door list`
}

Say is translated

// `show` is the group that the table is narrowed to, and `child` is the one whose sheet is open.
view BoardScreen(
  id: Text,
  edit show: Kind? = none,
  edit child: Text? = none,
) at "/desk/notices/{id}" in Shell {
  live board = await Server.desk.board(id)
  live heading = @board.heading

  <title>{@heading.title}</title>
  <header>
    <div class="notice-top">
      <When heading={@heading}/>
      <h1>{@heading.title}</h1>
      if not @heading.body.is_blank() { <p class="typed muted">{@heading.body}</p> }
    </div>
    if @heading.has_door or not is_over(@heading) {
      <div class="row end">
        if @heading.has_door {
          <a class="button primary" href="/desk/notices/{id}/door">
            <Icon name={icons.door_open}/>{say(:door)}
          </a>
        }
        if not is_over(@heading) { <NoticeMenu board={@board}/> }
      </div>
    }
  </header>
  <TallyTiles heading={@heading} tally={@board.tally} show={edit @show}/>
  <UnreadLinks rows={@board.rows} on.open={@child = value}/>
  <BoardTable board={@board} show={@show} on.open={@child = value}/>
  for row in @board.rows {
    <ChildSheet
      heading={@heading}
      row={row}
      all_rows={@board.rows}
      is_open={row.child_id == @child}
      on.close={@child = none}
    />
  }
}
