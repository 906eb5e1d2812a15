import calls
import tasks
import server/scenarios { checkpoint, kill, start, wait }
import ./desk
import ./guardians
import ./inbox
import ./main { play }
import ./notices
import ./scenes/accounts { invited }
import ./scenes/actions {
  answering, deciding, desk_row, mark_of, marking, own_row, says, seen_now, undoing,
}
import ./scenes/mailboxes { mail_counts }
import ./scenes/school {
  collected, march, monday, school_with_door, school_without_hana, wait_until, walks, with_notice,
}

with scenarios

test "a check-out is recorded with who and when, and changes no standing or count" {
  play(() => {
    school = school_without_hana()
    for guardian in [school.yuko, school.ken] {
      row = own_row(guardian, school.hana).row
      marked = row.marked else panic("she has no mark")
      expect marked.mark == :checked_out(walks) and row.standing == :agreed(walks)
      expect "{school_time.time_of_day(marked.at)}".starts_with("19:30")
      expect (row.history[1].author, row.history[1].at) == ("Admin", marked.at)
    }

    tally = school.office.send(Server.desk.board(school.notice)).tally
    expect (tally.agreed, tally.unsettled, tally.silent) == (1, 0, 2)
    expect school.office.send(
      marking(school, school.hana, each(Mark.absent, :checked_out(walks)))
    ) fails e and e.message == "This child already has a mark."
  })
}

test "only a settled child is checked out, and only on their choice, even after the deadline" {
  play(() => {
    school = school_with_door()
    says(school.yuko, school.hana, walks)
    says(school.ken, school.hana, collected)
    for child_id in [school.hana, school.ren] {
      for choice in [walks, collected] {
        expect school.office.send(marking(school, child_id, :checked_out(choice))) fails e
          and e.message.contains("Record a decision first")
      }
    }

    wait_until(20, 30)
    school.office.send(deciding(school, school.hana, collected, school.ken_id))
    for choice in [walks, -1, 2] {
      expect school.office.send(marking(school, school.hana, :checked_out(choice))) fails e
        and e.kind is :invalid
    }

    school.office.send(marking(school, school.hana, :checked_out(collected)))
    expect mark_of(school, school.hana) == some(:checked_out(collected))
  })
}

test "a child is marked absent however they stand" {
  play(() => {
    school = school_with_door()
    says(school.yuko, school.hana, walks)
    says(school.ken, school.hana, collected)
    says(school.emi, school.sora, walks)
    for child_id in [school.hana, school.ren, school.sora] {
      was = desk_row(school, child_id).standing
      school.office.send(marking(school, child_id, :absent))
      expect mark_of(school, child_id) == some(:absent)
      expect desk_row(school, child_id).standing == was
    }
  })
}

test "no child is marked over an answer that wasn't shown, or a message that's unread" {
  play(() => {
    school = school_with_door()
    says(school.emi, school.sora, walks)
    earlier = seen_now(school, school.sora)
    says(school.emi, school.sora, collected)
    for given in [Mark.checked_out(walks), :checked_out(collected), :absent] {
      expect school.office.send(Server.door.mark(earlier, given)) fails e
        and e.code == "changed_elsewhere"
    }

    school.emi.send(Server.inbox.write(school.notice, school.sora, "Keep him inside until I come"))
    for given in [Mark.checked_out(collected), :absent] {
      expect school.office.send(marking(school, school.sora, given)) fails e
        and e.message.contains("unread message")
    }

    expect desk_row(school, school.sora).history.size == 3
    school.office.send(Server.desk.mark_read(seen_now(school, school.sora)))
    school.office.send(marking(school, school.sora, :checked_out(collected)))
    expect mark_of(school, school.sora) == some(:checked_out(collected))
  })
}

test "an undo needs a mark and a screen that's up to date, and reads no message" {
  play(() => {
    school = school_without_hana()
    stale = undoing(school, school.hana)
    school.ken.send(Server.inbox.write(school.notice, school.hana, "I'm on my way"))
    expect school.office.send(stale) fails e and e.code == "changed_elsewhere"

    school.office.send(undoing(school, school.hana))
    row = desk_row(school, school.hana)
    expect row.marked is none and row.has_unread
    expect school.office.send(undoing(school, school.hana)) fails e
      and e.message == "This child has no mark to undo."

    school.office.send(Server.desk.mark_read(seen_now(school, school.hana)))
    school.office.send(marking(school, school.hana, :absent))
    expect mark_of(school, school.hana) == some(:absent)
  })
}

test "a mark is refused with no door, before the day, once cancelled, or from a guardian" {
  play(() => {
    (school, given) = (school_with_door(), each(Mark.absent, :checked_out(walks)))
    doorless = with_notice(school, [school.hana], monday)
    tomorrows = with_notice(school, [school.hana], march(2), has_door: true)
    cancelled = with_notice(school, [school.hana], monday, has_door: true)
    for it in [school, doorless, tomorrows, cancelled] {
      says(school.yuko, it.hana, walks, notice: it.notice)
    }

    school.office.send(Server.notices.cancel(cancelled.notice))
    for (it, reason) in [
      (doorless, "Children aren't checked out on this notice."),
      (tomorrows, "Children can only be marked on the notice's day."),
      (cancelled, "Reception has cancelled this notice."),
    ] {
      expect school.office.send(marking(it, it.hana, given)) fails e and e.message == reason
    }

    expect school.yuko.send(marking(school, school.hana, given)) fails e and e.kind is :forbidden
    school.office.send(marking(school, school.hana, given))
    expect school.yuko.send(undoing(school, school.hana)) fails e and e.kind is :forbidden
  })
}

test "the door goes by Japan's day, and each notice's marks are its own" {
  play(() => {
    school = school_with_door()
    tomorrows = with_notice(school, [school.hana], march(2), has_door: true)
    says(school.yuko, school.hana, walks)
    wait_until(23, 50)
    school.office.send(marking(school, school.hana, :checked_out(walks)))
    expect mark_of(tomorrows, school.hana) is none
    expect school.office.send(marking(tomorrows, school.hana, :absent)) fails _

    wait(10m)
    expect school.office.send(undoing(school, school.hana)) fails e and e.message.contains("closed")
    school.office.send(marking(tomorrows, school.hana, :absent))
    expect mark_of(school, school.hana) == some(:checked_out(walks))
  })
}

// ## While a mark stands

test "every answer and decision is refused, even from an earlier page, and a message isn't" {
  play(() => {
    (school, given) = (school_with_door(), each(Mark.checked_out(walks), :absent))
    says(school.yuko, school.hana, walks)
    earlier_press = answering(school.ken, school.hana, collected)
    earlier_decision = deciding(school, school.hana, collected)
    school.office.send(marking(school, school.hana, given))

    told = if given is :absent { "marked absent" } else { "checked out" }
    for (guardian, press) in [
      (school.ken, earlier_press),
      (school.ken, answering(school.ken, school.hana, walks)),
      (school.yuko, answering(school.yuko, school.hana, walks)),
    ] {
      expect guardian.send(press) fails e
        and e.message == "Your child has been {told}. Please phone reception."
    }

    expect school.office.send(earlier_decision) fails e and e.code == "changed_elsewhere"
    expect school.office.send(deciding(school, school.hana, collected)) fails e
      and e.message == "This child has a mark. Undo it on the door list first."
    expect desk_row(school, school.hana).history.size == 2

    says(school.yuko, school.ren, walks)
    school.ken.send(Server.inbox.write(school.notice, school.hana, "I'm on my way"))
    expect desk_row(school, school.hana).has_unread
    school.office.send(Server.desk.reply(seen_now(school, school.hana), "She has left."))
    expect mark_of(school, school.hana) == some(given)
  })
}

test "after an undo a decision is accepted, and so is an answer until the deadline" {
  play(() => {
    (school, is_late) = (school_without_hana(), each(false, true))
    if is_late { wait_until(20, 10) } else { wait_until(19, 40) }
    school.office.send(undoing(school, school.hana))
    press = answering(school.ken, school.hana, collected)
    if is_late {
      expect school.ken.send(press) fails e and e.message.contains("deadline")
    } else {
      school.ken.send(press)
      row = desk_row(school, school.hana)
      expect row.standing is :unsettled
      expect row.history.map(it => it.author) == ["Yuko", "Admin", "Admin", "Ken"]
      expect row.history.map(it => it.what)
        == [:answered(walks), :marked(:checked_out(walks)), :unmarked, :answered(collected)]
    }

    school.office.send(deciding(school, school.hana, collected))
    expect desk_row(school, school.hana).standing == :decided(collected)
  })
}

test "of a check-out and an answer or a colleague's mark that cross, only the first is saved" {
  play(() => {
    (school, (clerk, _)) = (school_with_door(), invited("clerk", :reception))
    says(school.yuko, school.hana, walks)
    callers = [school.office, clerk, school.yuko]
    crossing = [
      marking(school, school.hana, :checked_out(walks)),
      marking(school, school.hana, :checked_out(walks)),
      answering(school.yuko, school.hana, collected),
    ]

    simulate(only: [], () => {
      is_saved = tasks.map_index(3, i => callers[i].post_call(crossing[i]).status() == 200)
      row = desk_row(school, school.hana)
      expect is_saved.count(it => it) == 1 and row.history.size == 2
      expect row.standing == :agreed(if is_saved[2] { collected } else { walks })
      expect (row.marked is none) == is_saved[2]
    })
  })
}

test "a mark stays as it was recorded when its guardian is removed, and after a restart" {
  play(() => {
    school = school_with_door()
    says(school.ken, school.hana, collected)
    school.office.send(marking(school, school.hana, :checked_out(collected)))
    since = checkpoint()
    school.office.send(Server.guardians.remove(school.hana, school.ken_id))
    for _ in 0..2 {
      expect mail_counts(since, :changed) == [1, 0, 0]
      row = own_row(school.yuko, school.hana).row
      expect row.standing is :silent and row.marked?.mark == some(:checked_out(collected))
      expect school.yuko.send(answering(school.yuko, school.hana, walks)) fails e
        and e.message.contains("checked out")
      kill()
      start([])
    }
  })
}
