// The door list, through the page.
import test_tabs { BrowserTab, css }
import server/scenarios { becomes_true, wait }
import ./desk
import ./inbox
import ./main { play }
import ./rows
import ./scenes/actions { mark_of, marking, says, seen_now }
import ./scenes/school {
  collected, march, monday, school_with_door, school_without_hana, wait_until, walks, with_notice,
}
import ./scenes/screens { door_address, figures, note_field, open_board, open_door, pick }

with scenarios, test_tabs

// Still here, checked out and absent.
fn door_figures(tab: BrowserTab) -> List<Text> { tab.texts(css(".door-counts dd")) }
fn names(tab: BrowserTab) -> List<Text> { tab.texts(css(".row-link")) }
fn offers(tab: BrowserTab) -> List<Text> { tab.texts(css(".door-buttons")) }

const not_settled = "Needs a decision before checking out. Absent"

test "one press checks a child out and moves them last, and another undoes it" {
  play(() => {
    school = school_with_door()
    says(school.yuko, school.hana, walks)
    says(school.emi, school.sora, collected)
    tab = open_board(school)
    tab.click("Door list")
    expect door_figures(tab) == ["3", "0", "0"] and names(tab) == ["Ren", "Hana", "Sora"]
    expect offers(tab)
      == [not_settled, "Check out: Walks home Absent", "Check out: Collected Absent"]

    tab.click("Check out Hana: Walks home")
    expect door_figures(tab) == ["2", "1", "0"] and names(tab) == ["Ren", "Sora", "Hana"]
    wait(1s)
    tab.click("Mark Ren absent")
    expect door_figures(tab) == ["1", "1", "1"] and names(tab) == ["Sora", "Ren", "Hana"]
    expect tab.texts(css(".mark"))
      == ["Marked absent at 7:00 PM", "Checked out at 7:00 PM: Walks home"]
    expect offers(tab)[1..] == ["Undo", "Undo"]

    wait(1s)
    tab.click("Undo the mark for Hana")
    expect door_figures(tab) == ["2", "0", "1"] and names(tab) == ["Hana", "Sora", "Ren"]
    tab.click("Board")
    expect figures(tab) == ["0", "1", "2"]
  })
}

test "an unsettled child is first, and shows the note of the decision that settles them" {
  play(() => {
    school = school_with_door()
    says(school.yuko, school.hana, walks)
    says(school.ken, school.hana, collected)
    wait_until(20, 30)
    tab = open_door(school)
    expect names(tab) == ["Hana", "Sora", "Ren"]
    expect offers(tab) == [not_settled, not_settled, not_settled]

    tab.click("Hana")
    pick(tab, "Collected")
    pick(tab, "Ken")
    tab.type(note_field, "Grandmother is coming")
    tab.click("Record decision")
    expect names(tab) == ["Sora", "Ren", "Hana"]
    expect tab.texts(css(".note")) == ["Note: Grandmother is coming"]
    tab.click("Check out Hana: Collected")
    expect mark_of(school, school.hana) == some(:checked_out(collected))
  })
}

test "a note isn't shown once a later answer has ended its decision" {
  play(() => {
    school = school_with_door()
    school.office.send(Server.desk.decide(seen_now(school, school.hana), collected, none, "By car"))
    says(school.yuko, school.hana, each(walks, collected))
    expect open_door(school).count(css(".note")) == 0
  })
}

test "a row shows the latest message in full, and offers no mark until that's read" {
  play(() => {
    school = school_with_door()
    says(school.emi, school.sora, collected)
    tab = open_door(school)
    long = "Keep him inside until I come." + " The train is late.".repeat(40)
    for text in ["On my way", long] {
      message = rows.Message.of(Text(text)) else panic("it's short enough")
      school.emi.send(Server.inbox.write(school.notice, school.sora, message))
    }

    expect becomes_true(5s, () => tab.texts(css(".latest")) == ["Unread {long}"])
    expect offers(tab)[2] == "Mark the message as read first."
    tab.click("Read the message about Sora")
    tab.click("Mark as read")
    tab.click("Close")
    expect tab.texts(css(".latest")) == [long]
    tab.click("Check out Sora: Collected")
    expect mark_of(school, school.sora) == some(:checked_out(collected))
  })
}

test "a press that an answer overtakes is refused, and the row shows the new choice" {
  play(() => {
    school = school_with_door()
    says(school.emi, school.sora, walks)
    tab = open_door(school)
    tab.set_network(:late_request(2s))
    tab.click("Check out Sora: Walks home")
    says(school.emi, school.sora, collected)
    expect becomes_true(10s, () => tab.has_text(css("body"), "Something new has come in"))
    expect mark_of(school, school.sora) is none and offers(tab)[2] == "Check out: Collected Absent"
  })
}

test "a choice that changes under the finger stops the press, and an earlier change doesn't" {
  play(() => {
    school = school_with_door()
    says(school.yuko, school.ren, walks)
    tab = open_door(school)
    tab.point_at("Check out Ren: Walks home", 20.0, 10.0)
    says(school.yuko, school.ren, collected)
    expect becomes_true(5s, () => tab.is_visible("Check out Ren: Collected"))
    is_seen = each(false, true)
    if is_seen { wait(2s) }
    tab.pointer_down()
    tab.pointer_up()
    expect mark_of(school, school.ren) == if is_seen { some(:checked_out(collected)) } else { none }
  })
}

test "a double tap doesn't check out the child who moves up" {
  play(() => {
    school = school_with_door()
    says(school.yuko, school.hana, walks)
    says(school.emi, school.sora, walks)
    tab = open_door(school)
    tab.point_at("Check out Hana: Walks home", 20.0, 10.0)
    for _ in 0..2 {
      tab.pointer_down()
      tab.pointer_up()
    }

    wait(500ms)
    expect tab.is_disabled("Check out Sora: Walks home") and door_figures(tab) == ["2", "1", "0"]
    wait(500ms)
    expect not tab.is_disabled("Check out Sora: Walks home")
  })
}

test "the list can be searched and filtered by class, and its counts stay whole" {
  play(() => {
    tab = open_door(school_without_hana())
    tab.type("Search", "ha")
    expect becomes_true(2s, () => names(tab) == ["Hana"])
    tab.type("Search", "")
    tab.click("Filter by Class")
    tab.click(css("label", showing: "Grade 5"))
    expect becomes_true(2s, () => names(tab) == ["Sora", "Hana"])
    expect door_figures(tab) == ["2", "1", "0"]
  })
}

test "the list can be read before its day and once it's closed, and only a door has one" {
  play(() => {
    school = school_with_door()
    tomorrows = open_door(with_notice(school, [school.hana], march(2), has_door: true))
    expect offers(tomorrows) == ["Not until the notice's day."]
    tomorrows.close()
    doorless = with_notice(school, [school.hana], monday)
    board = open_board(doorless)
    expect not board.is_visible("Door list")
    board.visit(door_address(doorless))
    expect board.is_visible("Children aren't checked out on this notice.") and names(board) == []
    board.close()
    expect names(school.yuko.open_tab(door_address(school))) == []

    says(school.yuko, school.hana, walks)
    wait_until(23, 50)
    school.office.send(marking(school, school.hana, :checked_out(walks)))
    wait(10m)
    tab = open_board(school)
    tab.click("Door list")
    expect door_figures(tab) == ["2", "1", "0"]
    expect tab.texts(css(".mark")) == ["Checked out at 11:50 PM: Walks home"]
    expect offers(tab) == ["This notice is closed.", "This notice is closed.", ""]
  })
}

test "the list fits a phone, either way up" {
  play(() => {
    school = school_without_hana()
    says(school.emi, school.sora, collected)
    unbroken = rows.Message.of("w".repeat(300)) else panic("it's short enough")
    school.yuko.send(Server.inbox.write(school.notice, school.ren, unbroken))
    tab = open_door(school)
    for (width, height) in [(360, 740), (740, 360)] {
      tab.resize(width, height)
      for part in [css("html"), css(".door-table"), css(".latest")] {
        expect not tab.overflows_horizontally(part)
      }
    }
  })
}
