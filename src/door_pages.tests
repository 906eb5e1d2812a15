// What the pages show of marks.
import test_tabs { css }
import server/scenarios { becomes_true, wait }
import ./main { play }
import ./notices { NewNotice }
import ./rows { ChoiceLabel }
import ./scenes/actions { mark_of, marking, says, undoing }
import ./scenes/mailboxes { let_mail_go }
import ./scenes/school {
  enroll, going_home, march, monday, school_with_door, school_without_hana, walks, with_notice,
}
import ./scenes/screens { figures, open_board, pick }

with scenarios, test_tabs

const hanas_mark = "Checked out at 7:30 PM: Walks home"
const must_phone = "This can no longer be answered here. To make a change, please phone reception."

test "guardians see their own child's mark and are told to phone, until it's undone" {
  play(() => {
    school = school_without_hana()
    tabs = [school.yuko, school.ken, school.emi].map(guardian => guardian.open_tab("/"))
    for tab in tabs[..2] {
      expect tab.texts(css(".mark")) == [hanas_mark] and tab.is_visible(must_phone)
      expect tab.is_disabled("Hana: Walks home") and tab.is_disabled("Hana: Collected")
    }

    expect not tabs[0].is_disabled("Ren: Collected")
    expect tabs[2].count(css(".mark")) == 0 and not tabs[2].is_visible(must_phone)

    school.office.send(undoing(school, school.hana))
    fathers = tabs[1]
    expect becomes_true(5s, () => fathers.count(css(".mark")) == 0)
    fathers.click("Hana: Collected")
    fathers.click("History")
    expect fathers.texts(css(".history p")) == [
      "Yuko answered “Walks home”",
      "Admin at reception checked this child out as “Walks home”",
      "Admin at reception undid the mark",
      "Ken answered “Collected”",
    ]
  })
}

test "a press on a page that hasn't heard of the mark is told to phone" {
  play(() => {
    school = school_with_door()
    says(school.yuko, school.hana, walks)
    tab = school.ken.open_tab("/")
    tab.set_network(:late_request(2s))
    tab.click("Hana: Collected")
    school.office.send(marking(school, school.hana, :checked_out(walks)))
    refusal = "Your child has been checked out. Please phone reception."
    expect becomes_true(10s, () => tab.has_text(css("body"), refusal))
    expect tab.texts(css(".own-row .badge")) == ["Walks home", "Checked out at 7:00 PM: Walks home"]
  })
}

test "a marked child isn't among the replies that need a guardian, and the mark outlasts the day" {
  play(() => {
    school = school_with_door()
    for child_id in [school.sora, school.ren] {
      school.office.send(marking(school, child_id, :absent))
    }

    expect school.yuko.open_tab("/").is_visible("1 reply needs you.")
    tab = school.emi.open_tab("/")
    expect tab.is_visible("Nothing is waiting for you.")
    expect tab.texts(css(".mark")) == ["Marked absent at 7:00 PM"]
    tab.click("日本語")
    expect tab.texts(css(".mark")) == ["19:00に欠席と記録"]

    wait(6h)
    expect school.ken.open_tab("/earlier").count(css(".mark")) == 0
    earlier = school.yuko.open_tab("/earlier")
    expect earlier.texts(css(".mark")) == ["Marked absent at 7:00 PM"]
    expect not earlier.is_visible(must_phone)
  })
}

test "the board and the sheet show marks, and offer no reminder or decision for the marked" {
  play(() => {
    school = school_without_hana()
    school.office.send(marking(school, school.sora, :absent))
    board = open_board(school)
    expect figures(board) == ["0", "2", "1"]
    expect board.texts(css("td .badge"))
      == ["No answer", "Marked absent at 7:30 PM", "No answer", "Walks home", hanas_mark]
    expect board.texts(css("td > span.muted")) == ["Waiting for Yuko"]

    expect board.is_visible("Remind those with no answer")
    school.office.send(marking(school, school.ren, :absent))
    expect becomes_true(5s, () => not board.is_visible("Remind those with no answer"))

    board.click("Hana")
    expect board.texts(css("dialog .mark")) == [hanas_mark]
    expect not board.is_visible("Record decision")
  })
}

test "the desk says how many are still here, just for a door that's open today" {
  play(() => {
    school = school_without_hana()
    _ = with_notice(school, [school.hana], monday)
    _ = with_notice(school, [school.hana], march(2), has_door: true)
    cancelled = with_notice(school, [school.hana], monday, has_door: true)
    school.office.send(Server.notices.cancel(cancelled.notice))
    tab = school.office.open_tab("/desk")
    expect tab.texts(css(".still-here")) == ["2 children are still here"]
    school.office.send(marking(school, school.sora, :absent))
    expect becomes_true(5s, () => tab.texts(css(".still-here")) == ["1 child is still here"])
  })
}

test "the board shows the whole of a mark, even with the longest choice" {
  play(() => {
    var school = school_with_door()
    label = ChoiceLabel.of(each(Text("Walks home"), "W".repeat(60))) else panic("it's short enough")
    notice = NewNotice { ..going_home([school.ren], has_door: true), choices: [label, "Collected"] }
    school.notice = school.office.send(Server.notices.send(notice))
    says(school.yuko, school.ren, walks, notice: school.notice)
    school.office.send(marking(school, school.ren, :checked_out(walks)))
    tab = open_board(school)
    for width in [1200, 800, 360] {
      tab.resize(width, 800)
      expect tab.texts(css(".mark")) == ["Checked out at 7:00 PM: {label}"]
      for part in [css("td:has(.mark)"), css(".mark")] {
        expect not tab.overflows_horizontally(part)
      }
    }
  })
}

test "a child with no guardian is decided for and checked out, and nobody is mailed" {
  play(() => {
    tonight = school_with_door()
    kai = enroll(tonight.office, "Kai", "Grade 4")
    since = let_mail_go()
    school = with_notice(tonight, [kai], monday, has_door: true)
    tab = open_board(school)
    expect tab.texts(css("td > span.muted")) == ["No guardian here"]
    tab.click("Remind those with no answer")
    expect tab.is_visible("There was no guardian to mail.")

    tab.click("Kai")
    expect tab.is_visible("This child has no guardian here.")
    expect tab.texts(css("[name=spoke_with] label")) == ["Someone else"]
    for label in ["Walks home", "Someone else"] { pick(tab, label) }
    tab.click("Record decision")
    tab.click("Door list")
    wait(1s)
    tab.click("Check out Kai: Walks home")
    expect mark_of(school, kai) == some(:checked_out(walks))
    _ = let_mail_go()
    expect since.outgoing_calls("MAIL").is_empty()
  })
}
