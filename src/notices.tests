import test_tabs { css }
import server/scenarios { becomes_true, checkpoint, move_clock, wait }
import ./children { Details }
import ./desk
import ./guardians
import ./inbox
import ./main { play }
import ./scenes/accounts { invited, new_guardian, signed_in }
import ./scenes/actions { answering, deciding, own_row, says }
import ./scenes/mailboxes { let_mail_go, mail_counts }
import ./scenes/school {
  due, enroll, going_home, march, monday, open_school, school_with_door, walks, with_notice,
}
import ./scenes/screens { figures, open_board }

test "reception sends a notice to a class and one more child" with scenarios, test_tabs {
  play(() => {
    office = signed_in("admin")
    for name in [rows.Name("Hana"), rows.Name("Aoi")] { _ = enroll(office, name, "Grade 5") }
    for name in [rows.Name("Ren"), rows.Name("Sora")] { _ = enroll(office, name, "Grade 6") }
    _ = office.send(Server.children.add(Details {
      name: "Gone",
      reading: "",
      class_name: "Grade 5",
      has_left: true,
    }))

    tab = office.open_tab("/desk")
    expect tab.is_visible("There are no notices for today or later.")
    tab.click("New notice")
    tab.click("Attendance")
    tab.click("Add a choice")
    tab.click("Add a choice")
    tab.type("Choice 3", "Will be late")
    tab.type("Day that it's about", "2027-03-06")
    tab.click("Send notice")
    expect tab.has_text(css("form"), "Choose at least one child.")

    for class_name in ["Grade 6", "Grade 5", "Grade 6"] { tab.click(class_name) }
    expect tab.is_visible("2 children chosen")
    tab.type("Find a child by name", "re")
    tab.click("Ren (Grade 6)")
    expect tab.is_visible("3 children chosen")
    expect tab.is_visible("3 of them have no guardian here, so you'll need to phone.")
    tab.click("Send notice")
    expect tab.texts(css(".when > span")) == ["Sat, Mar 6", "Reply by Sat, Mar 6 8:00 PM"]

    sent = office.send(Server.desk.current())
    expect sent[0].heading.choices == ["Will attend", "Will be absent", "Will be late"]
    expect sent[0].tally.silent == 3
  })
}

test "a template fills in only the fields that haven't been typed in" with scenarios, test_tabs {
  play(() => {
    tab = signed_in("admin").open_tab("/desk/new")
    tab.click("Add a choice")
    fields = ["Details", "Title", "Choice 1", "Choice 2", "Choice 3"]
    typed_in = each(0..fields.size)
    tab.type(fields[typed_in], "My own words")
    for (template, words) in [
      ("Attendance", ["", "Will your child attend?", "Will attend", "Will be absent", ""]),
      ("Blank", ["", "", "", "", ""]),
    ] {
      tab.click(template)
      for i, field in fields {
        expect tab.value(field) == if i == typed_in { "My own words" } else { words[i] }
      }
    }
  })
}

const door_box = "Check children out at the door"

test "only Going home ticks the door's box, until it's set by hand" with scenarios, test_tabs {
  play(() => {
    tab = signed_in("admin").open_tab("/desk/new")
    expect tab.is_checked(door_box)
    for template in ["Attendance", "Going home", "Blank"] {
      tab.click(template)
      expect tab.is_checked(door_box) == (template == "Going home")
    }

    tab.click(door_box)
    for template in ["Going home", "Attendance"] { tab.click(template) }
    expect tab.is_checked(door_box)
  })
}

test "a notice has a door just if its box was ticked" with scenarios, test_tabs {
  play(() => {
    office = signed_in("admin")
    _ = enroll(office, "Hana", "Grade 5")
    tab = office.open_tab("/desk/new")
    (template, is_toggled) = (each("Going home", "Attendance"), each(false, true))
    tab.click(template)
    if is_toggled { tab.click(door_box) }
    tab.click("Grade 5")
    tab.click("Send notice")
    expect office.send(Server.desk.current()).map(it => it.heading.has_door)
      == [(template == "Going home") != is_toggled]
  })
}

test "Enter in a search that finds nobody doesn't send the notice" with scenarios, test_tabs {
  play(() => {
    school = open_school()
    tab = school.office.open_tab("/desk/new")
    tab.click("Grade 5")
    tab.type("Find a child by name", "Renn")
    tab.press("enter")
    expect school.office.send(Server.desk.current()).size == 1
  })
}

test "only its button sends a notice, or adds children to one" with scenarios, test_tabs {
  play(() => {
    school = open_school()
    _ = enroll(school.office, "Mei", "Grade 4")
    is_new = each(true, false)
    tab = if is_new { school.office.open_tab("/desk/new") } else { open_board(school) }
    var fields: List<Text> = ["Find a child by name"]
    if is_new {
      fields += [
        "Title",
        "Choice 1",
        "Choice 2",
        "Day that it's about",
        "Reply by",
        "Time",
        door_box,
      ]
    } else {
      tab.click("Change")
      tab.click("Add children")
    }

    tab.click(css("form button", text: "Grade 4"))
    tab.type("Find a child by name", "nobody")
    expect fields.size == tab.count(css("form input:not([type=hidden])"))
    for field in fields {
      tab.press_in(field, "enter")
      expect school.office.send(Server.desk.current()).map(it => it.tally.silent) == [3]
    }

    tab.press_in(css("form button.primary"), "enter")
    expect school.office.send(Server.desk.current()).sum(it => it.tally.silent) == 4
  })
}

test "a notice that makes no sense is refused, with the reason" with scenarios {
  play(() => {
    office = signed_in("admin")
    good = going_home([enroll(office, "Hana", "Grade 5")])
    gone = office.send(Server.children.add(Details {
      name: "Ren",
      reading: "",
      class_name: "Grade 5",
      has_left: true,
    }))

    mistakes: List<(NewNotice, Text)> = [
      (NewNotice { ..good, choices: ["Walks", " "] }, "Give from two to six choices."),
      (
        NewNotice { ..good, choices: ["1", "2", "3", "4", "5", "6", "7"] },
        "Give from two to six choices.",
      ),
      (NewNotice { ..good, choices: ["Walks", "walks "] }, "Two of the choices are the same."),
      (NewNotice { ..good, day: Date { year: 2027, month: 2, day: 28 } }, "That day has passed."),
      (NewNotice { ..good, deadline: due(monday, 18) }, "That deadline has passed."),
      (
        NewNotice { ..good, deadline: due(march(2), 1) },
        "Replies can't be due after the notice's day.",
      ),
      (NewNotice { ..good, child_ids: good.child_ids + [gone] }, "Ren has left the school."),
    ]

    for (notice, reason) in mistakes {
      expect office.send(Server.notices.send(notice)) fails e and e.message == reason
    }

    expect invited("mom").0.send(Server.notices.send(good)) fails e and e.kind is :forbidden
    expect office.send(Server.desk.current()).is_empty()
  })
}

test "choices read alike if only their width or spacing differs" with scenarios {
  play(() => {
    office = signed_in("admin")
    good = going_home([enroll(office, "Hana", "Grade 5")])
    alike: List<List<ChoiceLabel>> = [
      ["18時", "１８時"],
      ["バス", "ﾊﾞｽ"],
      ["お迎え あり", "お迎え\u{3000}あり"],
      ["Walks home", "Walks  home"],
    ]

    for choices in alike {
      expect office.send(Server.notices.send(NewNotice { ..good, choices })) fails e
        and e.message == "Two of the choices are the same."
    }

    different: List<ChoiceLabel> = ["バス", "パス", "１８時", "19時", "○", "×"]
    _ = office.send(Server.notices.send(NewNotice { ..good, choices: different }))
    expect office.send(Server.desk.current())[0].heading.choices.join(" ") == different.join(" ")
  })
}

test "a notice's deadline and day go by Japan's clock" with scenarios {
  play(() => {
    office = signed_in("admin")
    _ = office.send(Server.notices.send(going_home([enroll(office, "Hana", "Grade 5")])))
    wait(119m)
    expect office.send(Server.desk.current())[0].heading.phase is :open
    wait(2m)
    expect office.send(Server.desk.current())[0].heading.phase is :past_deadline
    wait(238m)
    expect office.send(Server.desk.current()).size == 1
    wait(2m)
    expect office.send(Server.desk.current()).is_empty()
  })
}

test "moving the deadline lets a late guardian answer" with scenarios, test_tabs {
  play(() => {
    school = open_school()
    wait(150m)
    tab = open_board(school)
    expect tab.is_visible("Replies were due 8:00 PM")
    tab.click("Change")
    tab.click("Move the deadline")
    tab.type("Time", "20:15")
    tab.click("Save")
    expect tab.is_visible("That deadline has passed.")
    tab.type("Time", "21:00")
    tab.click("Save")
    expect tab.is_visible("Reply by 9:00 PM")
    says(school.ken, school.hana, walks)

    stale = Server.notices.move_deadline(school.notice, Edit.of(due(monday, 20), due(monday, 22)))
    expect school.office.send(stale) fails e and e.code == "changed_elsewhere"
  })
}

test "a child who was left out is added, and the others keep their answers"
    with scenarios, test_tabs {
  play(() => {
    school = open_school()
    says(school.emi, school.sora, walks)
    mei = enroll(school.office, "Mei", "Grade 5")
    school.office.send(Server.guardians.add(mei, school.emi_id, :mother))
    tab = open_board(school)
    tab.click("Change")
    tab.click("Add children")
    tab.click(css("dialog button", text: "Grade 5"))
    expect tab.is_visible("1 child chosen")
    tab.click("Add")
    expect figures(tab) == ["0", "3", "1"] and own_row(school.emi, mei).row.standing is :silent
  })
}

test "if one child has left, none is added and nobody is mailed" with scenarios {
  play(() => {
    school = school_with_door()
    tomorrow = with_notice(school, [school.hana], march(2))
    sora = Details { name: "Sora", reading: "", class_name: "Grade 5" }
    leaving = Edit.of(sora, Details { ..sora, has_left: true })
    _ = school.office.send(Server.children.update(school.sora, leaving))

    since = let_mail_go()
    adding = Server.notices.add_children(tomorrow.notice, [school.ren, school.sora])
    expect school.office.send(adding) fails e and e.message == "Sora has left the school."
    expect school.office.send(Server.desk.board(tomorrow.notice)).rows.size == 1
    _ = let_mail_go()
    expect since.outgoing_calls("MAIL").is_empty()
    expect school.emi.send(Server.inbox.current()).map(it => it.heading.id) == [school.notice]
  })
}

test "a cancelled notice says so, and takes nothing more" with scenarios, test_tabs {
  play(() => {
    school = open_school()
    (tab, fathers) = (open_board(school), school.ken.open_tab("/"))
    expect school.ken.send(Server.notices.cancel(school.notice)) fails e and e.kind is :forbidden
    tab.click("Change")
    tab.click("Cancel the notice")
    tab.click(css("dialog button", text: "Cancel the notice"))
    expect tab.is_visible("Cancelled") and not tab.is_visible("Change")
    expect becomes_true(5s, () => fathers.is_visible("Cancelled"))
    expect fathers.is_disabled("Hana: Collected")
      and fathers.is_visible("Nothing is waiting for you.")

    reason = "Reception has cancelled this notice."
    expect school.ken.send(answering(school.ken, school.hana, walks)) fails e
      and e.message == reason
    for call in [
      deciding(school, school.hana, walks),
      Server.notices.add_children(school.notice, [school.ren]),
    ] {
      expect school.office.send(call) fails e and e.message == reason
    }
  })
}

test "a mistyped year is refused at the day's field, and nothing is saved or mailed"
    with scenarios, test_tabs {
  play(() => {
    school = open_school()
    (since, tab) = (let_mail_go(), school.office.open_tab("/desk/new"))
    tab.click("Grade 5")
    tab.type("Day that it's about", "2206-03-01")
    tab.click("Send notice")
    expect school.office.send(Server.desk.current()).size == 1
    expect mail_counts(since, :sent) == [0, 0, 0]
    at_the_day = css("div:has(> label > [name=day]) > .field-error")
    expect tab.texts(at_the_day) == ["Choose a day within 366 days of today."]

    tab.click("日本語")
    tab.click(css("form button.primary"))
    expect tab.texts(at_the_day) == ["今日から366日以内の日付を選んでください。"]
  })
}

test "a notice's day can be 366 days after today in Japan, and no more" with scenarios {
  play(() => {
    // In UTC, the first of these is still on the day before.
    now = time.parse(each("2027-01-09T00:01:00+09:00", "2027-01-09T23:50:00+09:00"))
    move_clock((now else panic("it's a time")) - Clock.now())
    office = signed_in("admin")
    hana = enroll(office, "Hana", "Grade 5")
    _ = new_guardian(office, hana, "Yuko", :mother)
    (last_day, since) = (Date { year: 2028, month: 1, day: 10 }, checkpoint())
    expect office.send(Server.notices.send(going_home([hana], last_day.with_day(11)))) fails e
      and e.field == "day"
    expect office.send(Server.desk.current()).is_empty()
    expect mail_counts(since, :sent, names: ["yuko"]) == [0]

    _ = office.send(Server.notices.send(going_home([hana], last_day)))
    expect office.send(Server.desk.current()).map(it => it.heading.day) == [last_day]
    expect mail_counts(since, :sent, names: ["yuko"]) == [1]
  })
}
