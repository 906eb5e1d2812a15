// One guardian mustn't be able to bury reception's board, or another guardian's mailbox.
import server/scenarios
import ./desk
import ./inbox
import ./main { play }
import ./notices
import ./scenes/actions { deciding, desk_row, history, says, seen_now }
import ./scenes/mailboxes { let_mail_go, mail_counts }
import ./scenes/school { collected, going_home, march, open_school, school_with_door, walks }

with scenarios

test "a guardian can answer fifty times about a child, and then has to phone" {
  set_time_limit(2m)
  play(() => {
    school = open_school()
    says(school.yuko, school.hana, walks)
    since = let_mail_go()
    for i in 0..50 { says(school.ken, school.hana, i % 2) }
    expect says(school.ken, school.hana, walks) fails e and e.message.contains("phone reception")
    expect mail_counts(since, :unsettled) == [25, 0, 0]

    // That stops nobody else, and nothing else of his.
    says(school.yuko, school.hana, collected)
    school.ken.send(Server.inbox.write(school.notice, school.hana, "I'll phone."))
    school.office.send(deciding(school, school.hana, walks, school.ken_id))
    expect desk_row(school, school.hana).standing == :decided(walks)
  })
}

test "after fifty answers, a press that only repeats the last is still accepted" {
  set_time_limit(2m)
  play(() => {
    school = school_with_door()
    for _ in 0..25 {
      for choice in [walks, collected] { says(school.ken, school.hana, choice) }
    }

    says(school.ken, school.hana, collected)
    expect history(school, school.hana).size == 50
    expect says(school.ken, school.hana, walks) fails e
      and e.message == "You've sent too many of these for this notice. Please phone reception."
  })
}

test "a guardian can write fifty messages about a child, and then has to phone" {
  set_time_limit(2m)
  play(() => {
    school = open_school()
    writing = Server.inbox.write(school.notice, school.hana, "Hello")
    for _ in 0..50 { school.yuko.send(writing) }
    expect school.yuko.send(writing) fails e and e.message.contains("phone reception")

    // That stops nobody else, and nothing else of hers.
    school.ken.send(writing)
    school.office.send(Server.desk.reply(seen_now(school, school.hana), "Hello"))
    says(school.yuko, school.hana, walks)
    school.yuko.send(Server.inbox.write(school.notice, school.ren, "Hello"))
    tomorrow = school.office.send(Server.notices.send(going_home([school.hana], march(2))))
    school.yuko.send(Server.inbox.write(tomorrow, school.hana, "Hello"))
    expect desk_row(school, school.hana).history.size == 53
  })
}
