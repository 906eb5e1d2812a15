// Reception's list of notices.
import icons { Icon }
import messages
import extra/data_table/pagination { Pagination }
import ../../src/desk { Summary }
import ./layout { Shell }
import ./notice_parts { When, is_over }
import ./tally_parts { TallyBar }

table Say                | text: Literal? {
  title                  | `Reception desk`
  new_notice             | `New notice`
  none_current           | `There are no notices for today or later.`
  unread(count: Int)     | `Unread messages about {count, plural, one {# child} other {# children}}`
  still_here(count: Int) | `{count, plural, one {# child is} other {# children are}} still here`
  earlier                | `Earlier notices`
  none_earlier           | `There are no earlier notices.`
}

Say is translated

view DeskScreen() at "/desk" in Shell {
  live current = await Server.desk.current()

  <title>{say(:title)}</title>
  <header>
    <h1>{say(:title)}</h1>
    <a class="button primary" href="/desk/new"><Icon name={icons.plus}/>{say(:new_notice)}</a>
  </header>
  if @current.is_empty() { <p class="empty">{say(:none_current)}</p> }
  for summary in @current key summary.heading.id { <SummaryCard summary={summary}/> }
  <p><a href="/desk/earlier">{say(:earlier)}</a></p>
}

view EarlierScreen(edit page: Int = 1) at "/desk/earlier" in Shell {
  live found = await Server.desk.earlier(@page)

  <title>{say(:earlier)}</title>
  <h1>{say(:earlier)}</h1>
  if @found.items.is_empty() { <p class="empty">{say(:none_earlier)}</p> }
  for summary in @found.items key summary.heading.id { <SummaryCard summary={summary}/> }
  if @found.count > 1 {
    <Pagination page={@found.number} page_count={@found.count} on.change={@page = value}/>
  }
}

view SummaryCard(summary: Summary) {
  <article class="card summary">
    <div class="notice-top">
      <h2><a href="/desk/notices/{summary.heading.id}">{summary.heading.title}</a></h2>
      <When heading={summary.heading}/>
      if summary.heading.has_door and summary.heading.is_today and not is_over(summary.heading) {
        <p>
          <span class="badge still-here">
            <Icon name={icons.door_open}/>{say(:still_here(summary.door.still_here))}
          </span>
        </p>
      }
      if summary.unread > 0 {
        <p>
          <span class="badge primary">
            <Icon name={icons.message_circle}/>{say(:unread(summary.unread))}
          </span>
        </p>
      }
    </div>
    <TallyBar tally={summary.tally}/>
  </article>
}
