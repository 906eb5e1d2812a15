// Which mail still goes once the relay is back.
import server/scenarios { wait }
import ./alerts { Reason }
import ./desk
import ./guardians
import ./main { play }
import ./notices
import ./scenes/actions { deciding, marking, says, seen_now, undoing }
import ./scenes/mailboxes { end_outage, mail_counts, start_outage }
import ./scenes/school { collected, enroll, march, open_school, walks, with_notice }

with scenarios

test "a reminder that was held up doesn't go to a mother who has since answered" {
  play(() => {
    school = open_school()
    start_outage()
    _ = school.office.send(Server.notices.remind(school.notice))
    for child_id in [school.hana, school.ren] { says(school.yuko, child_id, walks) }
    expect mail_counts(end_outage(), :reminder) == [0, 0, 1]
  })
}

test "of two held reminders, only the one that's still true goes" {
  play(() => {
    school = open_school()
    next = with_notice(school, [school.hana, school.ren], march(2))
    start_outage()
    for id in [school.notice, next.notice] { _ = school.office.send(Server.notices.remind(id)) }
    says(school.yuko, school.hana, walks)
    school.office.send(Server.notices.cancel(next.notice))
    since = end_outage()

    // Each mail's reason and notice.
    told = ["yuko", "ken"].map(name => {
      since.outgoing_calls("MAIL {name}@")
        .map(mail => "{mail.body.lines()[1]} {mail.body.lines()[3]}")
        .sorted()
    })

    cancellation = "A notice has been cancelled. Going home (2027-03-02)"
    expect told[0] == [cancellation, "We're still waiting for your answer. Going home (2027-03-01)"]
    expect told[1] == [cancellation]
  })
}

type Meanwhile = nothing | decided | past_deadline | no_longer_hers | another_child | silent_again

// The reminder is for Ren alone, since Hana and Sora have been answered for.
test "a held reminder goes only if its child is still hers and silent, and she can answer" {
  play(() => {
    (school, meanwhile) = (open_school(), Meanwhile.all[each(0..Meanwhile.all.size)])
    says(school.yuko, school.hana, walks)
    says(school.emi, school.sora, walks)
    start_outage()
    expect school.office.send(Server.notices.remind(school.notice)) == 1
    match meanwhile {
      :nothing => {}
      :decided => school.office.send(deciding(school, school.ren, walks))
      :past_deadline => wait(2h)
      :no_longer_hers => school.office.send(Server.guardians.remove(school.ren, school.yuko_id))
      :another_child => {
        says(school.yuko, school.ren, walks)
        mei = enroll(school.office, "Mei", "Grade 4")
        school.office.send(Server.guardians.add(mei, school.yuko_id, :mother))
        school.office.send(Server.notices.add_children(school.notice, [mei]))
      }
      :silent_again => {
        school.office.send(Server.guardians.add(school.ren, school.ken_id, :father))
        says(school.ken, school.ren, walks)
        school.office.send(Server.guardians.remove(school.ren, school.ken_id))
      }
    }

    is_due = meanwhile is :nothing | :silent_again
    expect mail_counts(end_outage(), :reminder) == [if is_due { 1 } else { 0 }, 0, 0]
  })
}

test "a cancellation stops all other held mail, and the deadline stops only a reminder" {
  play(() => {
    (school, is_cancelled) = (open_school(has_door: true), each(true, false))
    start_outage()
    mei = enroll(school.office, "Mei", "Grade 4")
    school.office.send(Server.guardians.add(mei, school.yuko_id, :mother))
    school.office.send(Server.notices.add_children(school.notice, [mei]))
    _ = school.office.send(Server.notices.remind(school.notice))
    says(school.yuko, school.hana, walks)
    says(school.ken, school.hana, collected)
    school.office.send(Server.guardians.remove(school.hana, school.ken_id))
    school.office.send(deciding(school, school.hana, walks))
    school.office.send(Server.desk.reply(seen_now(school, school.hana), "Thank you."))
    school.office.send(marking(school, school.hana, :absent))
    school.office.send(undoing(school, school.hana))
    school.office.send(marking(school, school.hana, :checked_out(walks)))
    school.office.send(marking(school, school.ren, :absent))
    if is_cancelled { school.office.send(Server.notices.cancel(school.notice)) } else { wait(2h) }

    since = end_outage()
    for reason in Reason.all {
      is_due = if is_cancelled {
        reason is :cancelled
      } else {
        reason is not :cancelled | :reminder
      }

      expect mail_counts(since, reason, names: ["yuko"]) == [if is_due { 1 } else { 0 }]
    }
  })
}
