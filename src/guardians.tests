import tasks
import test_tabs { css }
import server/scenarios { becomes_true, wait }
import ./main { play }
import ./people
import ./scenes/accounts { id_of, invite_guardian, invited, new_guardian, signed_in }
import ./scenes/actions { answering, deciding, desk_row, says }
import ./scenes/school { School, collected, divided_school, enroll, open_school, walks }

test "reception invites a mother, and then adds her to a sibling" with scenarios, test_tabs {
  play(() => {
    desk = signed_in("admin")
    (hana, ren) = (enroll(desk, "Hana", "Grade 5"), enroll(desk, "Ren", "Grade 6"))
    tab = desk.open_tab("/children/{hana}")
    expect tab.is_visible("Nobody can answer for this child yet.")
    tab.click("Add a guardian")
    tab.type("Their name", "Yuko")
    tab.type("Their email", "yuko@example.com")
    tab.type("Their phone", "090-1234-5678")
    tab.click("Send invitation")
    expect tab.is_visible("Mother · yuko@example.com") and tab.is_visible("Invited")
    expect tab.attribute("090-1234-5678", "href") == "tel:090-1234-5678"

    tab.click("Children")
    expect tab.texts(css("td:last-child")) == ["Yuko", "No guardian yet"]

    tab.visit("/children/{ren}")
    tab.click("Add a guardian")
    tab.click("Has an account")
    tab.type("Their name", "yu")
    tab.click("Yuko (yuko@example.com)")
    tab.click("Add")
    expect tab.texts(css("li strong")) == ["Yuko"]

    tab.click("Remove Yuko")
    tab.click(css("dialog button", text: "Remove"))
    expect tab.is_visible("Nobody can answer for this child yet.")
    expect desk.send(Server.guardians.of_child(hana)).size == 1
  })
}

test "an invitation to an address that's in use links nobody" with scenarios {
  play(() => {
    desk = signed_in("admin")
    (hana, ren) = (enroll(desk, "Hana", "Grade 5"), enroll(desk, "Ren", "Grade 6"))
    newcomer = Newcomer { name: "Yuko", email: "yuko@example.com", phone: "", relation: :mother }
    desk.send(Server.guardians.invite(hana, newcomer))
    same_address = Newcomer { ..newcomer, email: "Yuko@example.com" }
    expect desk.send(Server.guardians.invite(ren, same_address)) fails e and e.field == "email"
    expect desk.send(Server.guardians.of_child(ren)).is_empty()
  })
}

test "nobody can make themselves a guardian" with scenarios {
  play(() => {
    (hana, (mal, mal_id)) = (enroll(signed_in("admin"), "Hana", "Grade 5"), invited("mal"))
    expect mal.send(Server.guardians.add(hana, mal_id, :other)) fails e and e.kind is :forbidden
  })
}

test "someone who is disabled stops being a guardian, and can't be added again" with scenarios {
  play(() => {
    desk = signed_in("admin")
    hana = enroll(desk, "Hana", "Grade 5")
    (_, dad_id) = new_guardian(desk, hana, "Ken", :father)
    _ = desk.send(Server.people.set_disabled(dad_id, true))
    expect desk.send(Server.guardians.of_child(hana)).is_empty()
    expect desk.send(Server.guardians.add(hana, dad_id, :father)) fails e and e.kind is :invalid
  })
}

test "a former guardian's answer is withdrawn, and they see nothing more"
    with scenarios, test_tabs {
  play(() => {
    school = divided_school()
    (fathers, late) = (school.ken.open_tab("/"), answering(school.ken, school.hana, collected))
    expect fathers.has_text(css("main"), "Hana")
    school.office.send(Server.guardians.remove(school.hana, school.ken_id))

    row = desk_row(school, school.hana)
    expect row.standing == :agreed(walks) and row.history[2].what == :withdrew("Ken")
    expect becomes_true(5s, () => not fathers.has_text(css("main"), "Hana"))
    expect school.ken.send(late) fails e and e.message.contains("You aren't listed")

    // Being added again doesn't bring the answer back.
    school.office.send(Server.guardians.add(school.hana, school.ken_id, :father))
    expect desk_row(school, school.hana).standing == :agreed(walks)
  })
}

test "a child isn't collected on what a former guardian said by phone" with scenarios {
  play(() => {
    school = open_school()
    school.office.send(deciding(school, school.hana, collected, school.ken_id))
    school.office.send(Server.guardians.remove(school.hana, school.ken_id))
    row = desk_row(school, school.hana)
    expect row.standing is :silent and row.decision is none
  })
}

test "disabling a guardian withdraws their answers for every child, but not on a closed notice"
    with scenarios {
  play(() => {
    school = open_school()
    for child_id in [school.hana, school.ren] { says(school.yuko, child_id, collected) }
    is_closed = each(false, true)
    wait(if is_closed { 7h } else { 3h })
    _ = school.office.send(Server.people.set_disabled(school.yuko_id, true))
    for child_id in [school.hana, school.ren] {
      expect desk_row(school, child_id).standing.choice()
        == if is_closed { some(collected) } else { none }
    }
  })
}

test "an answer or a call that crosses with its guardian's removal doesn't count" with scenarios {
  play(() => {
    school = open_school()
    says(school.yuko, school.hana, walks)
    is_disabled = each(false, true)
    answer = answering(school.ken, school.hana, collected)
    call = deciding(school, school.hana, collected, school.ken_id)

    simulate(only: [], () => {
      replies = tasks.map_index(3, i => match i {
        0 if is_disabled => school.office.post_call(Server.people.set_disabled(school.ken_id, true))
        0 => school.office.post_call(Server.guardians.remove(school.hana, school.ken_id))
        1 => school.ken.post_call(answer)
        else => school.office.post_call(call)
      })

      statuses = replies.map(reply => reply.status())
      expect statuses[0] == 200 and statuses.all(status => status < 500)

      // Whatever got in first is in the history, followed by its withdrawal.
      row = desk_row(school, school.hana)
      expect row.standing == :agreed(walks)
      expect row.history.size == if statuses[1..].has(200) { 3 } else { 1 }
    })
  })
}

// Gran never accepts her invitation, and phones to say that Hana will be collected. Returns her id.
fn gran_only_phones(school: School) -> Text {
  _ = invite_guardian(school.office, school.hana, "Gran", :grandparent)
  gran_id = id_of(school.office, "gran")
  school.office.send(deciding(school, school.hana, collected, gran_id))
  gran_id
}

test "withdrawing an invitation withdraws a call with that person" with scenarios {
  play(() => {
    school = open_school()
    gran_id = gran_only_phones(school)
    expect desk_row(school, school.hana).standing == :decided(collected)
    school.office.send(Server.people.withdraw(gran_id))
    expect desk_row(school, school.hana).standing is :silent
  })
}

test "the history still says whom a call was with once their invitation is withdrawn"
    with scenarios {
  play(() => {
    school = open_school()
    gran_id = gran_only_phones(school)
    is_closed = each(false, true)
    if is_closed { wait(7h) }
    school.office.send(Server.people.withdraw(gran_id))
    history = desk_row(school, school.hana).history.map(event => event.what)
    expect history[0] == :decided(collected, "Gran", "")
    expect is_closed or history[1] == :withdrew("Gran")
  })
}

test "each way to end a guardianship warns first, and does nothing if that's declined"
    with scenarios, test_tabs {
  play(() => {
    school = open_school()
    _ = gran_only_phones(school)
    ways: List<(Text, List<Text>)> = [
      ("/people", ["Actions for gran@example.com", "Withdraw the invitation"]),
      ("/people", ["Actions for ken@example.com", "Disable"]),
      ("/children/{school.hana}", ["Remove Gran"]),
    ]

    (path, presses) = ways[each(0..ways.size)]
    (before, tab) = (desk_row(school, school.hana), school.office.open_tab(path))
    for press in presses { tab.click(press) }
    expect desk_row(school, school.hana) == before
    expect tab.has_text(css("dialog"), "their answers to open notices will be withdrawn")
    tab.click("Cancel")
    expect desk_row(school, school.hana) == before
  })
}
