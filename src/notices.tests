import test_tabs { css }
import server/scenarios { wait }
import ./account { signed_in }
import ./children { Details, enroll }
import ./desk
import ./main { play }
import ./people { invited }

// A scene starts at 18:00 in Japan on this Monday.
pub const monday = Date { year: 2027, month: 3, day: 1 }

pub fn march(day: Int) -> Date { monday.with_day(day) }
pub fn o_clock(hour: Int) -> TimeOfDay { TimeOfDay.of(hour, 0, 0) else panic("no such hour") }

pub fn going_home(child_ids: List<Text>, day: Date = monday) -> NewNotice {
  NewNotice {
    title: "Going home",
    body: "",
    choices: ["Walks home", "Collected"],
    day,
    deadline_day: day,
    deadline_time: o_clock(20),
    child_ids,
  }
}

test "reception sends a notice to a class and one more child" with scenarios, test_tabs {
  play(() => {
    office = signed_in("admin")
    for name in [rows.Name("Hana"), rows.Name("Aoi")] { _ = enroll(office, name, "Grade 5") }
    for name in [rows.Name("Ren"), rows.Name("Sora")] { _ = enroll(office, name, "Grade 6") }
    _ = office.send(Server.children.add(Details {
      name: "Gone",
      reading: "",
      class_name: "Grade 5",
      has_left: true,
    }))

    tab = office.open_tab("/desk")
    expect tab.is_visible("There are no notices for today or later.")
    tab.click("New notice")
    tab.click("Attendance")
    tab.click("Add a choice")
    tab.click("Add a choice")
    tab.type("Choice 3", "Will be late")
    tab.type("Day that it's about", "2027-03-06")
    tab.click("Send notice")
    expect tab.has_text(css("form"), "Choose at least one child.")

    tab.click("Grade 5")
    tab.type("Find a child by name", "re")
    tab.click("Ren (Grade 6)")
    expect tab.is_visible("3 children chosen")
    expect tab.is_visible("3 of them have no guardian here, so you'll need to phone.")
    tab.click("Send notice")
    expect tab.texts(css(".when > span")) == ["Sat, Mar 6", "Reply by Sat, Mar 6 8:00 PM"]

    sent = office.send(Server.desk.current())
    expect sent[0].heading.choices == ["Will attend", "Will be absent", "Will be late"]
    expect sent[0].tally.silent == 3
  })
}

test "a notice that makes no sense is refused, with the reason" with scenarios {
  play(() => {
    office = signed_in("admin")
    good = going_home([enroll(office, "Hana", "Grade 5")])
    gone = office.send(Server.children.add(Details {
      name: "Ren",
      reading: "",
      class_name: "Grade 5",
      has_left: true,
    }))

    mistakes: List<(NewNotice, Text)> = [
      (NewNotice { ..good, choices: ["Walks", " "] }, "Give from two to six choices."),
      (
        NewNotice { ..good, choices: ["1", "2", "3", "4", "5", "6", "7"] },
        "Give from two to six choices.",
      ),
      (NewNotice { ..good, choices: ["Walks", "walks "] }, "Two of the choices are the same."),
      (NewNotice { ..good, day: Date { year: 2027, month: 2, day: 28 } }, "That day has passed."),
      (NewNotice { ..good, deadline_time: o_clock(18) }, "That time has passed."),
      (
        NewNotice { ..good, deadline_day: march(2) },
        "Replies can't be due after the notice's day.",
      ),
      (NewNotice { ..good, child_ids: good.child_ids + [gone] }, "Ren has left the school."),
    ]

    for (notice, reason) in mistakes {
      expect office.send(Server.notices.send(notice)) fails e and e.message == reason
    }

    expect invited("mom").0.send(Server.notices.send(good)) fails e and e.kind is :forbidden
    expect office.send(Server.desk.current()).is_empty()
  })
}

test "a notice's deadline and day go by Japan's clock" with scenarios {
  play(() => {
    office = signed_in("admin")
    _ = office.send(Server.notices.send(going_home([enroll(office, "Hana", "Grade 5")])))
    wait(119m)
    expect office.send(Server.desk.current())[0].heading.phase is :open
    wait(2m)
    expect office.send(Server.desk.current())[0].heading.phase is :past_deadline
    wait(238m)
    expect office.send(Server.desk.current()).size == 1
    wait(2m)
    expect office.send(Server.desk.current()).is_empty()
  })
}
