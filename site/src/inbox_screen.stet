// A guardian's notices.
import messages
import router
import extra/data_table/pagination { Pagination }
import ../../src/account
import ../../src/inbox { Letter }
import ./layout { Shell }
import ./notice_parts { When, is_over }
import ./own_row { OwnRowCard }

table Say             | text: Literal? {
  title               | `Notices`
  waiting(count: Int) | `{count, plural, =0 {Nothing is waiting for you.} one {# reply needs you.} other {# replies need you.}}`
  none_current        | `There are no notices for today or later.`
  no_children         | `You aren't listed as anyone's guardian. Please ask reception.`
  earlier             | `Earlier notices`
  none_earlier        | `There are no earlier notices.`
}

Say is translated

view InboxScreen() at "/" in Shell {
  live me = await Server.account.me()
  live letters = await Server.inbox.current()
  live waiting = @letters.sum(letter => waiting_in(letter))

  task go_to_desk {
    if @me.is_reception and not @me.is_guardian { router.replace("/desk") }
  }

  <title>{say(:title)}</title>
  <div class="letters">
    <hgroup><h1>{say(:title)}</h1><p>{say(:waiting(@waiting))}</p></hgroup>
    if @letters.is_empty() {
      <p class="empty">
        {say(if @me.is_guardian { :none_current } else { :no_children })}
      </p>
    }
    for letter in @letters key letter.heading.id { <LetterCard letter={letter}/> }
    if @me.is_guardian { <p><a href="/earlier">{say(:earlier)}</a></p> }
  </div>
}

view EarlierScreen(edit page: Int = 1) at "/earlier" in Shell {
  live found = await Server.inbox.earlier(@page)

  <title>{say(:earlier)}</title>
  <div class="letters">
    <h1>{say(:earlier)}</h1>
    if @found.items.is_empty() { <p class="empty">{say(:none_earlier)}</p> }
    for letter in @found.items key letter.heading.id { <LetterCard letter={letter}/> }
    if @found.count > 1 {
      <Pagination page={@found.number} page_count={@found.count} on.change={@page = value}/>
    }
  </div>
}

fn waiting_in(letter: Letter) -> Int {
  if is_over(letter.heading) { return 0 }
  letter.rows.count(own => own.row.marked is none and own.row.standing is :silent | :unsettled)
}

view LetterCard(letter: Letter) {
  <article class="card letter" aria-label={letter.heading.title}>
    <div class="notice-top">
      <When heading={letter.heading}/>
      <h2>{letter.heading.title}</h2>
      if not letter.heading.body.is_blank() { <p class="typed">{letter.heading.body}</p> }
    </div>
    for own in letter.rows key own.row.child_id {
      <OwnRowCard heading={letter.heading} own={own}/>
    }
  </article>
}
