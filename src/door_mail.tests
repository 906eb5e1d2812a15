// What guardians are mailed about marks, and how marks affect reminders.
import tasks
import server/scenarios { checkpoint, set_peer, wait }
import ./desk
import ./guardians
import ./main { play }
import ./notices
import ./scenes/accounts { invited }
import ./scenes/actions { marking, says, undoing }
import ./scenes/mailboxes { end_outage, mail_counts, start_outage }
import ./scenes/school { school_with_door, wait_until, walks }

with scenarios

test "of two check-outs at once each guardian hears once, with no name or choice, and of the undo" {
  play(() => {
    (school, (clerk, _)) = (school_with_door(), invited("clerk", :reception))
    says(school.yuko, school.hana, walks)
    (since, callers) = (checkpoint(), [school.office, clerk])
    press = marking(school, school.hana, :checked_out(walks))
    statuses = tasks.map_index(2, i => callers[i].post_call(press).status())
    expect statuses.count(status => status == 200) == 1
    expect mail_counts(since, :checked_out) == [1, 1, 0]
    expect since.outgoing_calls("MAIL ken@").map(mail => mail.body.lines()) == [
      [
        "お子さまが退出しました。",
        "Your child has been checked out.",
        "",
        "Going home (2027-03-01)",
        "https://app.example",
      ],
    ]

    wait_until(19, 40)
    school.office.send(undoing(school, school.hana))
    expect mail_counts(since, :corrected) == [1, 1, 0]
    expect since.outgoing_calls("MAIL ken@")[1].body.lines()[1]
      == "Reception has corrected its record. Please check it."
    expect since.outgoing_calls("MAIL emi@").is_empty()
  })
}

test "a mark that's refused mails nobody" {
  play(() => {
    school = school_with_door()
    (since, stale) = (checkpoint(), marking(school, school.sora, :absent))
    says(school.emi, school.sora, walks)
    expect school.office.send(stale) fails _
    expect mail_counts(since, :absent) == [0, 0, 0]
  })
}

test "a guardian at reception isn't mailed about their own mark" {
  play(() => {
    (school, (clerk, clerk_id)) = (school_with_door(), invited("clerk", :reception))
    school.office.send(Server.guardians.add(school.sora, clerk_id, :father))
    since = checkpoint()
    clerk.send(marking(school, school.sora, :absent))
    expect mail_counts(since, :absent, names: ["emi", "clerk"]) == [1, 0]
  })
}

test "a held mail about a mark is dropped once that's undone, though the child is marked again" {
  play(() => {
    (school, is_marked_again) = (school_with_door(), each(false, true))
    says(school.yuko, school.hana, walks)
    start_outage()
    school.office.send(marking(school, school.hana, :checked_out(walks)))
    school.office.send(undoing(school, school.hana))
    if is_marked_again {
      school.office.send(marking(school, school.hana, :checked_out(walks)))
    }

    since = end_outage()
    expect mail_counts(since, :checked_out) == if is_marked_again { [1, 1, 0] } else { [0, 0, 0] }
    expect mail_counts(since, :corrected) == [1, 1, 0]
  })
}

test "a marked child causes no reminder" {
  play(() => {
    (school, since) = (school_with_door(), checkpoint())
    for child_id in [school.hana, school.sora] {
      school.office.send(marking(school, child_id, :absent))
    }

    expect school.office.send(Server.notices.remind(school.notice)) == 1
    expect mail_counts(since, :reminder) == [1, 0, 0]
  })
}

test "held reminders go just for the unmarked, however long a mark stood during the outage" {
  play(() => {
    (school, since) = (school_with_door(), checkpoint())
    set_peer("smtp", :down)
    _ = school.office.send(Server.notices.remind(school.notice))
    for child_id in [school.sora, school.hana] {
      school.office.send(marking(school, child_id, :absent))
    }

    wait(each(0s, 5s, 8m))
    school.office.send(undoing(school, school.hana))
    wait_until(19, 10)
    set_peer("smtp", :ok)
    wait(20m)
    expect mail_counts(since, :reminder) == [1, 1, 0]
    expect mail_counts(since, :absent) == [0, 0, 1]
    expect mail_counts(since, :corrected) == [1, 1, 0]

    board = school.office.send(Server.desk.board(school.notice))
    expect board.tally.silent == 3
    expect (board.door.still_here, board.door.checked_out, board.door.absent) == (2, 0, 1)
  })
}

test "a held reminder that a mark stopped goes after the undo, unless the deadline has passed" {
  play(() => {
    (school, is_late) = (school_with_door(), each(false, true))
    start_outage()
    _ = school.office.send(Server.notices.remind(school.notice))
    school.office.send(marking(school, school.sora, :absent))
    since = end_outage()
    expect mail_counts(since, :reminder) == [1, 1, 0]

    if is_late { wait_until(20, 10) }
    school.office.send(undoing(school, school.sora))
    expect mail_counts(since, :corrected) == [0, 0, 1]
    wait(2m)
    expect mail_counts(since, :reminder) == [1, 1, if is_late { 0 } else { 1 }]
  })
}
