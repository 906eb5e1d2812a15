// Which brothers and sisters a call is also for.
//
// A tick keeps the revision that it showed. So if more comes in about that child, the server
// refuses the press and names them. Reception has then been told, so the tick catches up.
import calls { CallError }
import ../../src/desk { Sibling }
import ../../src/shown { Row }
import ./shown_so_far { revision_of }

// `all_rows` has every child on the notice.
pub helper sibling_ticks(all_rows: List<Row>) {
  var ticks = List<Sibling>()
  var is_news_named = false

  pub live siblings = @ticks

  // The server names the first of these too, since it goes through the ticks in order.
  live first_with_news = @ticks.filter_map(tick => row_with_news(all_rows, tick)).first()

  pub fn has(row: Row) -> Bool { @ticks.any(tick => tick.child_id == row.child_id) }

  pub fn set(row: Row, is_on: Bool) {
    @is_news_named = false
    @ticks.retain(tick => tick.child_id != row.child_id)
    if is_on {
      @ticks.push(Sibling { child_id: row.child_id, revision: revision_of(row) })
    }
  }

  pub fn clear() {
    // Stet doesn't put a form back after a reload if a field's handler has assigned to a list.
    if not @ticks.is_empty() { @ticks = [] }
  }

  pub fn note_refusal(refusal: CallError) { @is_news_named = refusal.code == "sibling_changed" }

  // This is a task, since the news may only be drawn after the refusal that named it.
  task catch_up_with_named_news {
    restart on (@is_news_named, @first_with_news)

    if @is_news_named and @first_with_news is some(row) { set(row, true) }
  }
}

// The ticked child's row, if more has come in since the tick.
fn row_with_news(all_rows: [Row], tick: Sibling) -> Row? {
  all_rows.first_where(row => row.child_id == tick.child_id and revision_of(row) != tick.revision)
}
