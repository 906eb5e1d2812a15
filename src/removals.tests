// Who is mailed when a guardianship ends.
import server/scenarios { Checkpoint, checkpoint, wait }
import ./guardians
import ./main { play }
import ./notices
import ./people
import ./scenes/accounts { id_of, invite_guardian, invited }
import ./scenes/actions { deciding, desk_row, says }
import ./scenes/mailboxes { let_mail_go }
import ./scenes/school { School, collected, divided_school, march, open_school, walks, with_notice }
import ./standing { Someone, Standing }

with scenarios

// The notice's line in each mail that this person has had, all of which have to be about a change.
fn changes_told(since: Checkpoint, name: Str) -> List<Text> {
  wait(30s)
  since.outgoing_calls("MAIL {name}@example.com")
    .map(mail => {
      lines = mail.body.lines()
      expect lines[1] == "Your child's answer has changed. Please check it."
      Text(lines[3])
    })
    .sorted()
}

const tonight = "Going home (2027-03-01)"
const tomorrow = "Going home (2027-03-02)"

test "a mother is mailed when the father's removal brings back her call" {
  play(() => {
    school = open_school()
    school.office.send(deciding(school, school.hana, collected, school.yuko_id))
    school.office.send(deciding(school, school.hana, walks, school.ken_id))
    since = let_mail_go()
    school.office.send(Server.guardians.remove(school.hana, school.ken_id))
    expect desk_row(school, school.hana).standing == :decided(collected)
    expect changes_told(since, "yuko") == [tonight] and changes_told(since, "ken").is_empty()
  })
}

test "disabling a guardian sends one mail for each notice, however many children changed" {
  play(() => {
    school = open_school()
    school.office.send(Server.guardians.add(school.ren, school.ken_id, :father))
    both = [school.hana, school.ren]
    next = with_notice(school, both, march(2))
    for child_id in both { says(school.ken, child_id, walks) }
    says(school.ken, school.hana, walks, notice: next.notice)
    since = let_mail_go()
    _ = school.office.send(Server.people.set_disabled(school.ken_id, true))
    for child_id in both {
      expect desk_row(school, child_id).standing is :silent
        and desk_row(next, child_id).standing is :silent
    }

    expect changes_told(since, "yuko") == [tonight, tomorrow]
    expect since.outgoing_calls("MAIL").size == 2
    expect since.outgoing_calls("MAIL")[0].body.lines().filter(line => not line.contains("Going"))
      == [
        "お子さまの回答が変わりました。ご確認ください。",
        "Your child's answer has changed. Please check it.",
        "",
        "https://app.example",
      ]
  })
}

test "going from decided to agreed on the same choice mails nobody" {
  play(() => {
    school = open_school()
    says(school.yuko, school.hana, walks)
    school.office.send(deciding(school, school.hana, walks, school.ken_id))
    since = let_mail_go()
    school.office.send(Server.guardians.remove(school.hana, school.ken_id))
    expect desk_row(school, school.hana).standing == :agreed(walks)
    expect changes_told(since, "yuko").is_empty() and since.outgoing_calls("MAIL").is_empty()
  })
}

test "a removal is mailed after the deadline, and changes nothing the next day" {
  play(() => {
    (school, is_next_day) = (divided_school(), each(false, true))
    wait(if is_next_day { 7h } else { 3h })
    since = checkpoint()
    school.office.send(Server.guardians.remove(school.hana, school.ken_id))
    (standing, told) = (desk_row(school, school.hana).standing, changes_told(since, "yuko"))
    if is_next_day {
      expect standing is :unsettled and told.is_empty()
    } else {
      expect standing == :agreed(walks) and told == [tonight]
    }
  })
}

test "a guardian at reception isn't mailed about a removal that they made" {
  play(() => {
    (school, (clerk, clerk_id)) = (divided_school(), invited("clerk", :reception))
    school.office.send(Server.guardians.add(school.hana, clerk_id, :other))
    since = let_mail_go()
    clerk.send(Server.guardians.remove(school.hana, school.ken_id))
    expect changes_told(since, "yuko") == [tonight] and changes_told(since, "clerk").is_empty()
  })
}

type Sibling = hana | ren

data Word { is_for_tomorrow: Bool, child: Sibling, who: Someone, is_call: Bool, is_walking: Bool }

type Words = List<Word> where it.size <= 12
type Ending = removed(Sibling) | account_ended
type When = in_time | past_deadline | next_day | tonight_cancelled

fn outcome_of(school: School, child_id: Str) -> Standing {
  match desk_row(school, child_id).standing {
    :decided(choice) => :agreed(choice)
    other => other
  }
}

// Gran is a guardian of both children, and only phones, since she hasn't accepted her invitation.
// Ken isn't Ren's guardian, so what he says about Ren is a call with someone else.
test "however a guardianship ends, just those whose child's outcome changed are mailed" (
  words: Words,
  leaver: Someone,
  ending: Ending,
  when: When,
) {
  set_time_limit(2m)
  play(() => {
    school = open_school()
    _ = invite_guardian(school.office, school.hana, "Gran", :grandparent)
    people = [school.yuko_id, school.ken_id, id_of(school.office, "gran")]
    school.office.send(Server.guardians.add(school.ren, people[2], :grandparent))
    children = [school.hana, school.ren]
    boards = [copy school, with_notice(school, children, march(2))]
    for word in words {
      (board, child_id) =
        (boards[if word.is_for_tomorrow { 1 } else { 0 }], children[Int(word.child)])
      choice = if word.is_walking { walks } else { collected }
      if (word.who, word.child) is (:dad, :ren) {
        school.office.send(deciding(board, child_id, choice))
      } else if word.is_call or word.who is :gran {
        school.office.send(deciding(board, child_id, choice, people[Int(word.who)]))
      } else {
        says(
          if word.who is :mom { school.yuko } else { school.ken },
          child_id,
          choice,
          notice: board.notice,
        )
      }
    }

    match when {
      :in_time => {}
      :past_deadline => wait(3h)
      :next_day => wait(7h)
      :tonight_cancelled => school.office.send(Server.notices.cancel(school.notice))
    }

    before = boards.map(board => children.map(child_id => outcome_of(board, child_id)))
    (since, leaver_id) = (let_mail_go(), people[Int(leaver)])
    match ending {
      :removed(child) =>
        school.office.send(Server.guardians.remove(children[Int(child)], leaver_id))
      :account_ended if leaver is :gran => school.office.send(Server.people.withdraw(leaver_id))
      :account_ended => _ = school.office.send(Server.people.set_disabled(leaver_id, true))
    }

    for who, name in ["yuko", "ken", "gran"] {
      var expected = List<Text>()
      for i, board in boards {
        has_news = [0, 1].any(child => {
          desk_row(board, children[child]).guardians.any(it => it.id == people[who])
            and outcome_of(board, children[child]) != before[i][child]
        })

        if has_news { expected.push([tonight, tomorrow][i]) }
      }

      expect changes_told(since, name) == expected
    }

    expect changes_told(since, "emi").is_empty()
  })
}
