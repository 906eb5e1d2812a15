import tasks
import test_tabs { css }
import server/scenarios { anonymous, becomes_true, kill, start, wait }
import ./main { play }
import ./notices
import ./scenes/accounts { invited }
import ./scenes/actions { answering, deciding, own_row, says }
import ./scenes/school { collected, going_home, march, open_school, walks }

with scenarios

test "a guardian gets a notice once, with a row for each of their own children" {
  play(() => {
    school = open_school()
    _ = school.office.send(Server.notices.send(going_home([school.ren, school.ren], march(2))))
    names_for = [school.yuko, school.ken, school.emi].map(guardian => {
      guardian.send(Server.inbox.current()).map(it => it.rows.map(own => own.row.name).join(" "))
    })

    expect names_for == [["Hana Ren", "Ren"], ["Hana"], ["Sora"]]
    expect school.office.send(Server.inbox.current()).is_empty()
  })
}

test "two guardians who answer at once are both heard" {
  play(() => {
    school = open_school()
    guardians = [school.yuko, school.ken]
    answers = [
      answering(school.yuko, school.hana, walks),
      answering(school.ken, school.hana, collected),
    ]
    simulate(only: [], () => {
      replies = tasks.map_index(2, i => guardians[i].post_call(answers[i]))
      expect replies.all(reply => reply.status() == 200)
      expect own_row(school.yuko, school.hana).row.standing is :unsettled
    })
  })
}

test "an answer that arrives late doesn't undo the same guardian's newer one" {
  play(() => {
    school = open_school()
    delayed = answering(school.yuko, school.hana, walks)
    says(school.yuko, school.hana, collected)
    expect school.yuko.send(delayed) fails e and e.code == "changed_elsewhere"
    expect own_row(school.ken, school.hana).row.standing == :agreed(collected)
  })
}

test "an answer is saved once, even if the server crashes or its disk fails" {
  play(() => {
    school = open_school()
    call = answering(school.yuko, school.hana, walks)
    same_press = school.yuko.with_header("idempotency-key", "first-answer")
    _ = simulate(() => same_press.post_call(call))
    same_press.send(call)
    kill()
    start([])
    row = own_row(school.ken, school.hana).row
    expect row.standing == :agreed(walks) and row.history.size == 1
  })
}

test "nobody but a child's guardian can answer for them" {
  play(() => {
    school = open_school()
    for_ren = answering(school.yuko, school.ren, walks)
    for stranger in [school.ken, school.emi, school.office] {
      expect stranger.send(for_ren) fails e and e.kind is :not_found
    }

    expect anonymous().send(for_ren) fails e and e.kind is :signed_out
    expect own_row(school.yuko, school.ren).row.standing is :silent
  })
}

test "an answer has to be one of the choices, for a child on that notice" {
  play(() => {
    school = open_school()
    expect says(school.yuko, school.hana, each(-1, 2)) fails e
      and e.message == "That isn't one of the choices."
    for_ren = school.office.send(Server.notices.send(going_home([school.ren], march(2))))
    basis = Basis { notice_id: for_ren, child_id: school.hana, revision: 0 }
    expect school.yuko.send(Server.inbox.answer(Seen.of(basis), walks)) fails e
      and e.kind is :not_found
  })
}

test "after the deadline a guardian is told to phone, and the next day that it's closed" {
  play(() => {
    school = open_school()
    late = answering(school.yuko, school.hana, walks)
    wait(121m)
    expect school.yuko.send(late) fails e
      and e.message == "The deadline has passed. Please phone reception."
    wait(4h)
    expect school.yuko.send(late) fails e
      and e.message == "This notice is closed, since its day has passed."
  })
}

// ## Through the page

test "a mother answers for each child, and sees the father's different answer arrive"
    with test_tabs {
  play(() => {
    school = open_school()
    tab = school.yuko.open_tab("/")
    expect tab.texts(css("h3")) == ["Hana Grade 5", "Ren Grade 6"]
      and tab.is_visible("2 replies need you.")
    tab.click("Hana: Walks home")
    wait(1s)  // That has moved Ren's choices.
    tab.click("Ren: Collected")
    expect tab.texts(css(".own-row .badge")) == ["Walks home", "Collected"]
    expect tab.is_visible("Nothing is waiting for you.")

    fathers = school.ken.open_tab("/")
    expect fathers.is_visible("Nothing is waiting for you.")
      and not fathers.has_text(css("body"), "Ren")
    fathers.click("Hana: Collected")
    expect becomes_true(5s, () => tab.texts(css(".own-row .badge")) == ["Unsettled", "Collected"])
    expect tab.is_visible("The answers differ. Please agree on one, or phone reception.")
    expect tab.is_visible("1 reply needs you.")
    expect tab.texts(css("[aria-label=Hana] .choices small")) == ["Chosen by Yuko", "Chosen by Ken"]
    expect tab.attribute("Hana: Walks home", "aria-pressed") == "true"
    expect tab.attribute("Hana: Collected", "aria-pressed") == "false"

    tab.click("Hana: Collected")
    expect tab.texts(css("[aria-label=Hana] .choices small")) == ["Chosen by Ken and Yuko"]
    tab.click(css("[aria-label=Hana] summary"))
    expect tab.texts(css("[aria-label=Hana] .history p"))
      == ["Yuko answered “Walks home”", "Ken answered “Collected”", "Yuko answered “Collected”"]
  })
}

test "an answer is given once, whatever the network does" with test_tabs {
  play(() => {
    school = open_school()
    tab = school.ken.open_tab("/")
    tab.set_network(each(:lost_request(1), :lost_reply(1), :repeat(5s)))
    tab.click("Hana: Collected")
    wait(45s)
    expect tab.texts(css(".own-row .badge")) == ["Collected"]
    expect own_row(school.yuko, school.hana).row.history.size == 1
  })
}

test "a page that's left open past the deadline stops offering answers" with test_tabs {
  play(() => {
    school = open_school()
    wait(119m)
    tab = school.ken.open_tab("/")
    expect not tab.is_disabled("Hana: Collected")
    wait(3m)
    expect tab.is_disabled("Hana: Collected")
    expect tab.is_visible(
      "The deadline has passed. To answer or make a change, please phone reception."
    )
  })
}

test "someone with no children is told whom to ask, and reception goes to its desk" with test_tabs {
  play(() => {
    tab = invited("mal").0.open_tab("/")
    expect tab.is_visible("You aren't listed as anyone's guardian. Please ask reception.")
    expect invited("clerk", :reception).0.open_tab("/").address() == "/desk"
  })
}

test "a guardian's choices fit on a phone" with test_tabs {
  play(() => {
    tab = open_school().yuko.open_tab("/")
    tab.resize(360, 740)
    expect not tab.overflows_horizontally(css("html"))
      and not tab.overflows_horizontally(css(".letter"))
  })
}

test "a guardian can answer in Japanese, and is refused in Japanese" with test_tabs {
  play(() => {
    school = open_school()
    tab = school.ken.open_tab("/")
    tab.click("日本語")
    expect tab.texts(css("h1")) == ["お知らせ"] and tab.texts(css(".own-row .badge")) == ["未回答"]

    tab.set_network(:late_request(2s))
    tab.click("Hana：Collected")
    school.office.send(deciding(school, school.hana, walks))
    expect becomes_true(
      10s,
      () => tab.has_text(css("body"), "表示した後に新しい記録がありました。"),
    )
    expect tab.texts(css(".own-row .badge")) == ["Walks home"]
  })
}
