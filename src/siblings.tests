// One call that's recorded for brothers and sisters.
import calls
import tasks
import server/scenarios { checkpoint, kill, start }
import ./desk { Sibling }
import ./guardians
import ./inbox
import ./main { play }
import ./notices
import ./scenes/accounts { invited }
import ./scenes/actions {
  answering, as_shown, by_car, collecting, history, marking, says, seen_now, standings, undoing,
}
import ./scenes/mailboxes { end_outage, mail_counts, start_outage }
import ./scenes/school { collected, enroll_mio, monday, school_with_door, walks, with_notice }

with scenarios

test "one call is in each child's history, each guardian gets one mail, and it outlasts a restart" {
  play(() => {
    (school, since) = (school_with_door(), checkpoint())
    other = with_notice(school, [school.hana, school.ren], monday)
    school.office.send(collecting(school, school.yuko_id, [school.ren]))
    expect mail_counts(since, :decided) == [1, 1, 0]
    for is_restarted in [false, true] {
      if is_restarted {
        kill()
        start([])
      }

      expect history(school, school.hana) == [by_car()]
      expect history(school, school.ren) == [by_car()]
      expect history(school, school.sora) == [] and history(other, school.ren) == []
      tally = school.office.send(Server.desk.board(school.notice)).tally
      expect (tally.agreed, tally.unsettled, tally.silent) == (2, 0, 1)
        and tally.by_choice == [0, 2]
    }
  })
}

test "an answer about one child after the call leaves the other settled" {
  play(() => {
    school = school_with_door()
    school.office.send(collecting(school, school.yuko_id, [school.ren]))
    says(school.ken, school.hana, walks)
    expect standings(school) == [:unsettled, :decided(collected), :silent]
  })
}

test "removing the caller from one child leaves the other settled" {
  play(() => {
    school = school_with_door()
    school.office.send(collecting(school, school.yuko_id, [school.ren]))
    school.office.send(Server.guardians.remove(school.ren, school.yuko_id))
    expect standings(school) == [:decided(collected), :silent, :silent]
  })
}

test "a guardian of only the ticked child is mailed, and a held mail goes while any child is theirs" {
  play(() => {
    school = school_with_door()
    school.office.send(Server.guardians.add(school.ren, school.emi_id, :other))
    start_outage()
    school.office.send(collecting(school, school.yuko_id, [school.ren]))
    school.office.send(Server.guardians.remove(school.hana, school.yuko_id))
    expect mail_counts(end_outage(), :decided) == [1, 1, 1]
  })
}

type Obstacle = answer | message | mark | removal

test "if the last child can't have the call, nobody does, and nobody is mailed" {
  play(() => {
    school = school_with_door()
    mio = enroll_mio(school)
    school.office.send(Server.notices.add_children(school.notice, [mio]))
    press = collecting(school, school.yuko_id, [mio, school.ren])
    obstacle = each(Obstacle.answer, :message, :mark, :removal)
    match obstacle {
      :answer => says(school.yuko, school.ren, walks)
      :message =>
        school.yuko.send(Server.inbox.write(school.notice, school.ren, "He's staying on."))
      :mark => school.office.send(marking(school, school.ren, :absent))
      :removal => school.office.send(Server.guardians.remove(school.ren, school.yuko_id))
    }

    (since, rens) = (checkpoint(), history(school, school.ren))
    expect school.office.send(press) fails e and e.message.contains(match obstacle {
      :answer | :message => "Something new has come in about Ren."
      :mark => "Ren has a mark."
      :removal => "isn't Ren's guardian."
    })

    expect history(school, school.hana) == [] and history(school, mio) == []
    expect history(school, school.ren) == rens and mail_counts(since, :decided) == [0, 0, 0]
  })
}

test "a press with several things wrong is refused for the sheet's child first, in a fixed order" {
  play(() => {
    school = school_with_door()
    (office, ken) = (school.office, school.ken_id)
    var seen = seen_now(school, school.sora), ren = as_shown(school, school.ren)
    for child_id in [school.sora, school.ren] { office.send(marking(school, child_id, :absent)) }

    // Each refusal's cause is mended in turn, which brings out the next.
    var choice = 2, times = 2
    for turn, refusal in [
      "Something new has come in about this child. Please read it, and try again.",
      "That isn't one of the choices.",
      "This child has a mark. Undo it on the door list first.",
      "They're no longer this child's guardian.",
      "A child is listed twice.",
      "Nothing was recorded, since the person you spoke with isn't Ren's guardian.",
      "Nothing was recorded, since Ren has a mark. Untick them, or undo it on the door list.",
      "Something new has come in about Ren. Please read it, and try again.",
    ] {
      press = Server.desk.decide(seen, choice, ken, "", List.filled(times, ren))
      expect office.send(press) fails e and e.message == refusal
      match turn {
        0 => {}
        1 => choice = walks
        2 => office.send(undoing(school, school.sora))
        3 => office.send(Server.guardians.add(school.sora, ken, :other))
        4 => times = 1
        5 => office.send(Server.guardians.add(school.ren, ken, :other))
        6 => office.send(undoing(school, school.ren))
        else => ren = as_shown(school, school.ren)
      }

      seen = seen_now(school, school.sora)
    }

    office.send(Server.desk.decide(seen, choice, ken, "", [ren]))
    expect standings(school) == [:silent, :decided(walks), :decided(walks)]
  })
}

test "a call is shared only with the caller's other children on the notice, each once" {
  play(() => {
    school = school_with_door()
    (mio, yuko) = (enroll_mio(school), school.yuko_id)
    seen = seen_now(school, school.hana)
    presses: List<(Text?, List<(Text, Int)>)> = [
      (yuko, [(school.sora, 0)]),
      (school.ken_id, [(school.ren, 0)]),
      (none, [(school.ren, 0)]),
      (yuko, [(mio, 0)]),
      (yuko, [("nobody", 0)]),
      (yuko, [(school.hana, 0)]),
      (yuko, [(school.hana, 1)]),
      (yuko, [(school.ren, 0), (school.ren, 0)]),
      (yuko, [(school.ren, 0), (school.ren, 1)]),
    ]

    for (spoke_with, ticked) in presses {
      siblings = ticked.map(((child_id, revision)) => Sibling { child_id, revision })
      expect school.office.send(Server.desk.decide(seen, walks, spoke_with, "", siblings)) fails e
        and e.kind is :invalid | :not_found
    }

    expect standings(school) == [:silent, :silent, :silent]
  })
}

test "of a call for two and an answer about one that cross, only the first is saved" {
  play(() => {
    school = school_with_door()
    callers = [school.office, school.yuko]
    crossing = [
      collecting(school, school.yuko_id, [school.ren]),
      answering(school.yuko, school.ren, walks),
    ]
    simulate(only: [], () => {
      is_saved = tasks.map_index(2, i => callers[i].post_call(crossing[i]).status() == 200)
      expect is_saved[0] != is_saved[1]
      if is_saved[0] {
        expect standings(school) == [:decided(collected), :decided(collected), :silent]
      } else {
        expect standings(school) == [:silent, :agreed(walks), :silent]
      }
    })
  })
}

test "two receptionists who record the same call from each child's sheet record it once" {
  play(() => {
    (school, (clerk, _)) = (school_with_door(), invited("clerk", :reception))
    (since, callers) = (checkpoint(), [school.office, clerk])
    also_hana: List<Sibling> = [as_shown(school, school.hana)]
    presses = [
      collecting(school, school.yuko_id, [school.ren]),
      Server.desk.decide(
        seen_now(school, school.ren),
        collected,
        school.yuko_id,
        "Coming by car",
        also_hana,
      ),
    ]

    statuses = tasks.map_index(2, i => callers[i].post_call(presses[i]).status())
    expect statuses.count(status => status == 200) == 1
    expect history(school, school.hana) == [by_car()] and history(school, school.ren) == [by_car()]
    expect mail_counts(since, :decided) == [1, 1, 0]
  })
}

test "a call is saved for both children or for neither, even if the server crashes or its disk fails" {
  play(() => {
    school = school_with_door()
    call = collecting(school, school.yuko_id, [school.ren])
    same_press = school.office.with_header("idempotency-key", "one-call")
    _ = simulate(() => same_press.post_call(call))
    kill()
    start([])
    expect history(school, school.hana) == history(school, school.ren)
    same_press.send(call)
    expect history(school, school.hana) == [by_car()] and history(school, school.ren) == [by_car()]
  })
}
