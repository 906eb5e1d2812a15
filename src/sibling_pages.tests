// One call for brothers and sisters, through the page.
import test_tabs { BrowserTab, css }
import server/scenarios { becomes_true, checkpoint, wait }
import ./guardians
import ./inbox
import ./main { play }
import ./notices
import ./scenes/actions { by_car, desk_row, history, mark_of, marking, says, standings, undoing }
import ./scenes/mailboxes { mail_counts }
import ./scenes/school {
  School, collected, enroll_mio, monday, school_with_door, wait_until, walks, with_notice,
}
import ./scenes/screens { figures, note_field, open_board, open_door, pick }
import ./shown { Happening }

with scenarios, test_tabs

fn offers(tab: BrowserTab) -> List<Text> { tab.texts(css(".also-for label")) }

// Hana's sheet is filled in with Yuko's call, and Ren is ticked.
fn call_for_both(school: School) -> BrowserTab {
  tab = open_board(school)
  tab.click("Hana")
  for label in ["Collected", "Yuko", "Also for Ren"] { pick(tab, label) }
  tab.type(note_field, "Coming by car")
  tab
}

test "picking a guardian offers just their other children on this notice, unticked" {
  play(() => {
    school = school_with_door()
    tab = open_board(school)
    tab.click("Hana")
    expect offers(tab) == []
    for other in ["Ken", "Someone else"] {
      pick(tab, "Yuko")
      expect offers(tab) == ["Also for Ren"] and not tab.is_checked("Also for Ren")
      pick(tab, other)
      expect offers(tab) == []
    }

    tab.click("Close")
    tab.click("Ren")
    pick(tab, "Yuko")
    expect offers(tab) == ["Also for Hana"]

    without_ren = open_board(with_notice(school, [school.hana, school.sora], monday))
    without_ren.click("Hana")
    pick(without_ren, "Yuko")
    expect offers(without_ren) == []
  })
}

test "one press records the call for both, even if its reply is lost, and names both" {
  play(() => {
    (school, since) = (school_with_door(), checkpoint())
    tab = call_for_both(school)
    if each(false, true) { tab.set_network(:lost_reply(1)) }
    tab.click("Record decision")
    expect becomes_true(10s, () => tab.is_visible("Recorded for Hana and Ren."))
    expect not tab.is_visible("Record decision")
    expect figures(tab) == ["0", "1", "2"]
    expect tab.texts(css(".by-choice > span")) == ["Walks home 0", "Collected 2"]
    expect history(school, school.hana) == [by_car()] and history(school, school.ren) == [by_car()]
    expect mail_counts(since, :decided) == [1, 1, 0]
  })
}

test "nothing is recorded for a child whose tick was cleared" {
  play(() => {
    school = school_with_door()
    tab = call_for_both(school)
    if each(false, true) {
      pick(tab, "Also for Ren")
    } else {
      pick(tab, each("Ken", "Someone else"))
      pick(tab, "Yuko")
    }

    expect not tab.is_checked("Also for Ren")
    tab.click("Record decision")
    expect tab.is_visible("Recorded for Hana.")
    expect history(school, school.hana) == [by_car()] and history(school, school.ren) == []
  })
}

test "at the door on a phone, one of two siblings is ticked, and both can then be checked out" {
  play(() => {
    school = school_with_door()
    mio = enroll_mio(school)
    school.office.send(Server.notices.add_children(school.notice, [mio]))
    wait_until(20, 30)
    (since, tab) = (checkpoint(), open_door(school))
    tab.resize(360, 740)
    tab.click("Hana")
    for label in ["Walks home", "Yuko", "Also for Mio"] { pick(tab, label) }
    expect offers(tab) == ["Also for Ren", "Also for Mio"]
    expect not tab.overflows_horizontally(css("dialog"))
    tab.click("Record decision")
    expect tab.is_visible("Recorded for Hana and Mio.")
    expect mail_counts(since, :decided) == [1, 1, 0]
    for (name, child_id) in [("Hana", school.hana), ("Mio", mio)] {
      tab.click("Check out {name}: Walks home")
      expect mark_of(school, child_id) == some(:checked_out(walks))
      wait(1s)
    }

    expect history(school, school.ren) == []
  })
}

test "a reload puts the form back, unless that would lose a tick" {
  play(() => {
    (tab, is_ticked) = (open_board(school_with_door()), each(false, true))
    tab.click("Hana")
    for label in ["Collected", "Yuko"] { pick(tab, label) }
    if is_ticked { pick(tab, "Also for Ren") }
    tab.type(note_field, "Coming by car")
    tab.reload()
    if is_ticked {
      expect tab.has_text(css("body"), "You had typed: “Coming by car”")
      expect tab.count(css("dialog input:checked")) == 0
    } else {
      expect tab.value(note_field) == "Coming by car" and tab.is_checked("Yuko")
      expect offers(tab) == ["Also for Ren"]
    }
  })
}

// ## What can get in the way

fn is_filled_in(tab: BrowserTab) -> Bool {
  ["Collected", "Yuko", "Also for Ren"].all(label => tab.is_checked(label))
    and tab.value(note_field) == "Coming by car"
}

test "a tick shows the child's answers and messages, which the decision then counts as read" {
  play(() => {
    school = school_with_door()
    says(school.yuko, school.ren, walks)
    school.yuko.send(Server.inbox.write(school.notice, school.ren, "He has his key."))
    tab = call_for_both(school)
    expect tab.texts(css(".also-for .badge")) == ["Walks home"]
    expect tab.texts(css(".also-for .list li")) == ["Yuko · Mother Walks home"]
    expect tab.texts(css(".also-for .bubble p")) == ["He has his key."]
    tab.click("Record decision")
    expect standings(school) == [:decided(collected), :decided(collected), :silent]
    expect not desk_row(school, school.ren).has_unread
  })
}

test "news of each ticked child stops the press once, and names them" {
  play(() => {
    school = school_with_door()
    mio = enroll_mio(school)
    school.office.send(Server.notices.add_children(school.notice, [mio]))
    tab = call_for_both(school)
    pick(tab, "Also for Mio")
    for child_id in [school.ren, mio] { says(school.yuko, child_id, walks) }
    expect becomes_true(
      5s,
      () => tab.texts(css(".also-for .badge")) == ["Walks home", "Walks home"],
    )
    for name in ["Ren", "Mio"] {
      tab.click("Record decision")
      expect tab.has_text(css("dialog"), "Something new has come in about {name}.")
      expect is_filled_in(tab) and standings(school) == [:silent, :agreed(walks), :silent]
    }

    tab.click("Record decision")
    expect tab.is_visible("Recorded for Hana, Ren, and Mio.")
    expect standings(school) == [:decided(collected), :decided(collected), :silent]
  })
}

test "news of a child who isn't ticked stops nothing" {
  play(() => {
    school = school_with_door()
    tab = call_for_both(school)
    says(school.yuko, school.ren, walks)
    expect becomes_true(5s, () => tab.texts(css(".also-for .badge")) == ["Walks home"])
    pick(tab, "Also for Ren")
    tab.click("Record decision")
    expect standings(school) == [:decided(collected), :agreed(walks), :silent]
  })
}

test "a form with a tick keeps what was typed when the sheet's own child is marked" {
  play(() => {
    school = school_with_door()
    tab = call_for_both(school)
    school.office.send(marking(school, school.hana, :absent))
    expect becomes_true(5s, () => tab.has_text(css("dialog"), "first undo the mark"))
    for reason in ["has changed since", "This child has a mark."] {
      tab.click("Record decision")
      expect tab.has_text(css("dialog"), reason) and is_filled_in(tab)
    }

    expect standings(school) == [:silent, :silent, :silent]
  })
}

test "a form with no tick goes when the sheet's child is marked, and comes back blank" {
  play(() => {
    school = school_with_door()
    tab = open_board(school)
    tab.click("Hana")
    for label in ["Collected", "Yuko"] { pick(tab, label) }
    school.office.send(marking(school, school.hana, :absent))
    expect becomes_true(5s, () => not tab.is_visible("Record decision"))
    school.office.send(undoing(school, school.hana))
    expect becomes_true(5s, () => tab.is_visible("Record decision"))
    expect offers(tab) == [] and tab.count(css("dialog input:checked")) == 0
  })
}

test "a press that a message about a ticked child overtakes is refused, and the message shows" {
  play(() => {
    school = school_with_door()
    tab = call_for_both(school)
    tab.set_network(:late_request(2s))
    tab.click("Record decision")
    school.yuko.send(Server.inbox.write(school.notice, school.ren, "He's staying on."))
    expect becomes_true(
      10s,
      () => tab.has_text(css("dialog"), "Something new has come in about Ren."),
    )
    expect becomes_true(10s, () => tab.texts(css(".also-for .bubble p")) == ["He's staying on."])
    expect is_filled_in(tab) and standings(school) == [:silent, :silent, :silent]

    tab.set_network(:ok)
    tab.click("Record decision")
    expect standings(school) == [:decided(collected), :decided(collected), :silent]
  })
}

test "a ticked child's mark refuses the press by name, and unticking them lets it through" {
  play(() => {
    school = school_with_door()
    school.office.send(marking(school, school.ren, :absent))
    (since, tab) = (checkpoint(), call_for_both(school))
    expect tab.texts(css(".also-for .mark")) == ["Marked absent at 7:00 PM"]
    tab.click("Record decision")
    expect tab.has_text(css("dialog"), "Nothing was recorded, since Ren has a mark.")
    expect is_filled_in(tab) and history(school, school.hana) == []
    expect mail_counts(since, :decided) == [0, 0, 0]

    pick(tab, "Also for Ren")
    tab.click("Record decision")
    expect tab.is_visible("Recorded for Hana.") and history(school, school.hana) == [by_car()]
  })
}

test "a ticked child who is no longer the caller's refuses the press, and isn't quietly left out" {
  play(() => {
    school = school_with_door()
    tab = call_for_both(school)
    school.office.send(Server.guardians.remove(school.ren, school.yuko_id))
    expect becomes_true(5s, () => tab.is_visible("This child has no guardian here."))
    tab.click("Record decision")
    expect tab.has_text(css("dialog"), "the person you spoke with isn't Ren's guardian.")
    expect is_filled_in(tab) and standings(school) == [:silent, :silent, :silent]

    pick(tab, "Also for Ren")
    expect offers(tab) == []
    tab.click("Record decision")
    expect standings(school) == [:decided(collected), :silent, :silent]
  })
}

test "a message and a note are limited by characters, and a long note records nothing for either" {
  play(() => {
    school = school_with_door()
    mothers = school.yuko.open_tab("/")
    for length in [1_000, 1_001] {
      mothers.type("Message about Ren", "あ".repeat(length))
      mothers.click(css("[aria-label=Ren] .message-form button"))
    }

    expect mothers.is_visible("Enter a message of up to 1,000 characters.")
    message = Happening.wrote("あ".repeat(1_000))
    expect history(school, school.ren) == [message]

    tab = open_board(school)
    tab.click("Ren")
    for label in ["Collected", "Yuko", "Also for Hana"] { pick(tab, label) }
    tab.type(note_field, "あ".repeat(501))
    tab.click("Record decision")
    expect tab.is_visible("Keep the note to 500 characters.")
    expect history(school, school.ren) == [message] and history(school, school.hana) == []

    tab.type(note_field, "あ".repeat(500))
    tab.click("Record decision")
    call = Happening.decided(collected, "Yuko", "あ".repeat(500))
    expect history(school, school.ren) == [message, call] and history(school, school.hana) == [call]
  })
}

test "the offer, a refusal and the confirmation are in Japanese too" {
  play(() => {
    school = school_with_door()
    school.office.send(marking(school, school.ren, :absent))
    tab = open_board(school)
    tab.click("日本語")
    tab.click("Hana")
    for label in ["Collected", "Yuko", "Renさんにも記録する"] { pick(tab, label) }
    tab.click("決定を記録")
    expect tab.has_text(css("dialog"), "Renさんは退出または欠席と記録されているため")
    school.office.send(undoing(school, school.ren))
    expect becomes_true(5s, () => tab.count(css(".also-for .mark")) == 0)
    tab.click("決定を記録")
    expect tab.has_text(css("dialog"), "Renさんについて新しい回答やメッセージがあります")
    tab.click("決定を記録")
    expect tab.is_visible("Hana、Renさんの決定を記録しました。")
  })
}
