import calls
import tasks
import test_tabs { css }
import server/scenarios { becomes_true, wait }
import ./main { play }
import ./notices
import ./scenes/accounts { invited }
import ./scenes/actions { answering, deciding, desk_row, own_row, says }
import ./scenes/school {
  collected, divided_school, enroll, going_home, march, open_school, walks, with_notice,
}
import ./scenes/screens { board_address, door_address, figures, note_field, open_board, pick }
import ./standing { Standing }

with scenarios

test "a decision settles a child, until a guardian answers against it" {
  play(() => {
    school = divided_school()
    school.office.send(deciding(school, school.hana, collected, school.yuko_id))
    expect own_row(school.ken, school.hana).row.standing == :decided(collected)

    says(school.ken, school.hana, collected)
    expect desk_row(school, school.hana).standing == :decided(collected)
    says(school.yuko, school.hana, walks)
    expect desk_row(school, school.hana).standing is :unsettled
  })
}

test "a mother's answer doesn't override what the father said by phone" {
  play(() => {
    school = open_school()
    school.office.send(deciding(school, school.hana, collected, school.ken_id))
    says(school.yuko, school.hana, walks)
    expect desk_row(school, school.hana).standing is :unsettled
    says(school.ken, school.hana, walks)
    expect desk_row(school, school.hana).standing == :agreed(walks)
  })
}

test "of a decision and an answer that cross, only the first is saved" {
  play(() => {
    school = open_school()
    callers = [school.office, school.ken]
    crossing = [deciding(school, school.hana, walks), answering(school.ken, school.hana, collected)]
    simulate(only: [], () => {
      is_saved = tasks.map_index(2, i => callers[i].post_call(crossing[i]).status() == 200)
      expect is_saved[0] != is_saved[1]
      expect desk_row(school, school.hana).standing
        == if is_saved[0] { Standing.decided(walks) } else { :agreed(collected) }
    })
  })
}

test "a receptionist can't decide over a colleague's decision that they haven't seen" {
  play(() => {
    (school, (clerk, _)) = (divided_school(), invited("clerk", :reception))
    stale = deciding(school, school.hana, walks)
    clerk.send(deciding(school, school.hana, collected))
    expect school.office.send(stale) fails e and e.code == "changed_elsewhere"
    expect desk_row(school, school.hana).standing == :decided(collected)
  })
}

test "a guardian can't see the board, or decide" {
  play(() => {
    school = divided_school()
    expect school.ken.send(Server.desk.board(school.notice)) fails e and e.kind is :forbidden
    expect school.ken.send(deciding(school, school.hana, collected)) fails e
      and e.kind is :forbidden
  })
}

test "a decision names one of the choices, and only this child's guardian" {
  play(() => {
    school = open_school()
    expect school.office.send(deciding(school, school.ren, 2)) fails e and e.kind is :invalid
    expect school.office.send(deciding(school, school.ren, walks, school.ken_id)) fails e
      and e.field == "spoke_with"
  })
}

test "reception can decide after the deadline, until the day is over" {
  play(() => {
    school = open_school()
    wait(3h)
    school.office.send(deciding(school, school.sora, walks))
    wait(3h)
    expect school.office.send(deciding(school, school.sora, collected)) fails e
      and e.message.contains("closed")
    expect desk_row(school, school.sora).standing == :decided(walks)
  })
}

// ## Through the page

test "the desk and the board count each group, and list those who need a call first"
    with test_tabs {
  play(() => {
    var school = open_school()
    others = [rows.Name("Aoi"), rows.Name("Mei"), rows.Name("Yui")].map(
      name => enroll(school.office, name, "Grade 6")
    )
    _ = school.office.send(Server.notices.send(going_home([school.sora], march(2))))
    wait(6h)  // Tonight's notice closes.
    tomorrow = notices.NewNotice {
      ..going_home(
        [school.hana, school.ren] + others + [enroll(school.office, "Kai", "Grade 4")],
        march(2),
      ),
      title: "Typhoon",
    }

    school.notice = school.office.send(Server.notices.send(tomorrow))
    says(school.yuko, school.hana, walks)
    says(school.ken, school.hana, collected)
    says(school.yuko, school.ren, collected)
    school.office.send(deciding(school, others[0], collected))
    school.office.send(deciding(school, others[2], walks))

    tab = school.office.open_tab("/desk")
    expect tab.texts(css(".tally li"))
      == ["0 Unsettled", "1 No answer", "0 Agreed", "1 Unsettled", "2 No answer", "3 Agreed"]
    expect tab.attribute(css(".summary:last-of-type .bar > [data-standing=agreed]"), "style")
      == "flex-grow: 3;"

    tab.click("Typhoon")
    expect figures(tab) == ["1", "2", "3"]
    expect tab.texts(css(".by-choice > span")) == ["Walks home 1", "Collected 2"]
    expect tab.texts(css(".row-link")) == ["Hana", "Kai", "Mei", "Yui", "Aoi", "Ren"]
    expect tab.texts(css("td .badge"))
      == ["Unsettled", "No answer", "No answer", "Walks home", "Collected", "Collected"]
    expect tab.texts(css(".answer")) == [
      "Yuko: Walks home",
      "Ken: Collected",
      "By phone: Walks home",
      "By phone: Collected",
      "Yuko: Collected",
    ]

    tab.click(css(".tile[data-standing=silent]"))
    expect tab.texts(css(".row-link")) == ["Kai", "Mei"] and figures(tab) == ["1", "2", "3"]
  })
}

test "reception phones about an unsettled child, and both parents see the decision" with test_tabs {
  play(() => {
    school = divided_school()
    (tab, fathers) = (open_board(school), school.ken.open_tab("/"))
    tab.click("Hana")
    expect tab.texts(css("dialog .list li"))
      == ["Yuko · Mother Walks home 090-1111-1111", "Ken · Father Collected 090-2222-2222"]
    tab.click("Record decision")
    expect figures(tab) == ["1", "2", "0"]

    pick(tab, "Walks home")
    pick(tab, "Ken")
    tab.type(note_field, "Ken is working late.")
    tab.click("Record decision")
    expect figures(tab) == ["0", "2", "1"] and tab.is_visible("Recorded for Hana.")

    expect becomes_true(5s, () => fathers.texts(css(".own-row .badge")) == ["Walks home"])
    expect fathers.texts(css(".by-phone p")) == [
      "Admin at reception recorded “Walks home” after speaking with Ken",
      "Ken is working late.",
    ]
  })
}

test "after the deadline, the board says whom to phone and still takes a decision" with test_tabs {
  play(() => {
    school = open_school()
    wait(3h)
    tab = open_board(school)
    expect tab.texts(css("td > span.muted"))
      == ["Waiting for Yuko and Ken", "Waiting for Emi", "Waiting for Yuko"]
    tab.click("Sora")
    pick(tab, "Collected")
    pick(tab, "Emi")
    tab.click("Record decision")
    expect figures(tab) == ["0", "2", "1"]
  })
}

test "the board shows why a child with only one answer is unsettled" with test_tabs {
  play(() => {
    school = open_school()
    school.office.send(deciding(school, school.hana, collected, school.ken_id))
    says(school.yuko, school.hana, walks)
    tab = open_board(school)
    expect tab.texts(css(".answer")) == ["Yuko: Walks home", "Ken, by phone: Collected"]

    // A press anywhere on the row opens it.
    tab.point_at(css("tbody tr", showing: "Ken, by phone: Collected"), 500.0, 10.0)
    tab.pointer_down()
    tab.pointer_up()
    expect tab.texts(css(".by-phone p"))
      == ["Admin at reception recorded “Collected” after speaking with Ken"]
  })
}

test "an answer that comes during the call stops the decision once" with test_tabs {
  play(() => {
    school = open_school()
    tab = open_board(school)
    tab.click("Hana")
    pick(tab, "Walks home")
    tab.click("Someone else")
    says(school.ken, school.hana, collected)
    expect becomes_true(5s, () => tab.is_visible("Ken answered “Collected”"))
    tab.click("Record decision")
    expect tab.has_text(css("dialog"), "has changed since")
    expect desk_row(school, school.hana).standing == :agreed(collected)
    tab.click("Record decision")
    expect desk_row(school, school.hana).standing == :decided(walks)
  })
}

test "no screen breaks under random presses" with test_tabs {
  set_time_limit(2m)
  play(() => {
    school = divided_school()
    with_door = with_notice(school, [school.hana, school.ren], march(1), has_door: true)
    says(school.yuko, school.ren, walks, notice: with_door.notice)
    (person, path) = each(
      (school.yuko, "/"),
      (school.office, board_address(school)),
      (school.office, door_address(with_door)),
      (school.office, "/desk/new"),
    )
    person.open_tab(path).run_random_steps(40)
  })
}
