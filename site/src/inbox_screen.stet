// A guardian's notices.
import messages
import router
import ../../src/account
import ../../src/inbox { Letter }
import ./layout { Shell }
import ./notice_parts { When, is_over }
import ./own_row { OwnRowCard }

table Say             | text: Literal? {
  title               | `Notices`
  waiting(count: Int) | `{count, plural, =0 {Nothing is waiting for you.} one {# reply needs you.} other {# replies need you.}}`
  none_current        | `There are no notices for today or later.`
  no_children         | `You aren't listed as anyone's guardian. Please ask reception.`
}

Say is translated

view InboxScreen() at "/" in Shell {
  live me = await Server.account.me()
  live letters = await Server.inbox.current()
  live waiting = @letters.sum(letter => waiting_in(letter))

  task go_to_desk {
    if @me.is_reception and not @me.is_guardian { router.replace("/desk") }
  }

  <title>{say(:title)}</title>
  <div class="letters">
    <hgroup><h1>{say(:title)}</h1><p>{say(:waiting(@waiting))}</p></hgroup>
    if @letters.is_empty() {
      <p class="empty">
        {say(if @me.is_guardian { :none_current } else { :no_children })}
      </p>
    }
    for letter in @letters key letter.heading.id { <LetterCard letter={letter}/> }
  </div>
}

fn waiting_in(letter: Letter) -> Int {
  if is_over(letter.heading) { return 0 }
  letter.rows.count(own => own.row.standing is :silent | :unsettled)
}

view LetterCard(letter: Letter) {
  <article class="card letter" aria-label={letter.heading.title}>
    <div class="notice-top">
      <When heading={letter.heading}/>
      <h2>{letter.heading.title}</h2>
      if not letter.heading.body.is_blank() { <p class="typed">{letter.heading.body}</p> }
    </div>
    for own in letter.rows key own.row.child_id {
      <OwnRowCard heading={letter.heading} own={own}/>
    }
  </article>
}
