import test_tabs { css }
import server/scenarios { checkpoint, kill, set_peer, start, wait }
import ./desk
import ./guardians
import ./main { play }
import ./notices
import ./scenes/actions { deciding, says, seen_now }
import ./scenes/mailboxes { let_mail_go, mail_counts, start_outage }
import ./scenes/school {
  collected, going_home, march, open_school, school_with_door, wait_until, walks,
}
import ./scenes/screens { open_board }

with scenarios

test "each guardian gets one mail about a notice, which names no child" {
  play(() => {
    (school, since) = (open_school(), let_mail_go())
    id = school.office.send(Server.notices.send(going_home([school.hana, school.ren], march(2))))
    expect mail_counts(since, :sent) == [1, 1, 0]
    expect since.outgoing_calls("MAIL yuko@")[0].body.lines() == [
      "新しいお知らせがあります。",
      "There's a new notice.",
      "",
      "Going home (2027-03-02)",
      "https://app.example",
    ]

    school.office.send(Server.notices.add_children(id, [school.hana, school.sora]))
    expect mail_counts(since, :sent) == [1, 1, 1]
    school.office.send(Server.notices.cancel(id))
    expect mail_counts(since, :cancelled) == [1, 1, 1]
  })
}

test "a guardian is told when another contradicts them, and when reception decides or replies" {
  play(() => {
    (school, since) = (open_school(), let_mail_go())
    says(school.yuko, school.hana, walks)
    expect mail_counts(since, :unsettled) == [0, 0, 0]
    says(school.ken, school.hana, collected)
    expect mail_counts(since, :unsettled) == [1, 0, 0]
    school.office.send(deciding(school, school.hana, collected))
    expect mail_counts(since, :decided) == [1, 1, 0]
    says(school.yuko, school.hana, walks)
    expect mail_counts(since, :unsettled) == [1, 1, 0]
    school.office.send(Server.desk.reply(seen_now(school, school.sora), "Thank you."))
    expect mail_counts(since, :replied) == [0, 0, 1]
  })
}

test "a reminder goes only to the guardians of silent children, and not twice" with test_tabs {
  play(() => {
    (school, since) = (open_school(), let_mail_go())
    says(school.yuko, school.hana, walks)
    tab = open_board(school)
    tab.click("Remind those with no answer")
    expect tab.is_visible("Reminded 2 guardians.")
    tab.click("Remind those with no answer")
    expect tab.has_text(css("body"), "A reminder was sent less than ten minutes ago.")
    expect mail_counts(since, :reminder) == [1, 0, 1]

    tab.close()
    wait(2h)
    expect school.office.send(Server.notices.remind(school.notice)) fails e
      and e.message.contains("Move the deadline")
  })
}

test "a second reminder waits ten minutes, and leaves out whoever has answered since" {
  play(() => {
    (school, since) = (school_with_door(), checkpoint())
    reminding = Server.notices.remind(school.notice)
    expect school.office.send(reminding) == 3
    wait_until(19, 1)
    says(school.emi, school.sora, walks)
    wait_until(19, 9)
    expect school.office.send(reminding) fails e
      and e.message == "A reminder was sent less than ten minutes ago."

    wait(61s)
    expect school.office.send(reminding) == 2
    expect mail_counts(since, :reminder) == [2, 2, 1]
  })
}

test "mail outlasts an outage and a restart, but not a guardianship" {
  play(() => {
    school = open_school()
    start_outage()
    school.office.send(deciding(school, school.hana, collected))
    wait(1m)
    school.office.send(Server.guardians.remove(school.hana, school.ken_id))
    kill()
    since = checkpoint()
    set_peer("smtp", :ok)
    start([])
    wait(20m)
    expect mail_counts(since, :decided) == [1, 0, 0]
  })
}
