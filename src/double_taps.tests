// A second tap, and what it lands on.
import random
import test_tabs { BrowserTab, css, open_tab }
import server/scenarios { TestClient, becomes_true, checkpoint, wait }
import ./desk
import ./guardians
import ./inbox
import ./main { play }
import ./rows { Name }
import ./scenes/actions { deciding, desk_row, mark_of, says }
import ./scenes/mailboxes { mail_counts }
import ./scenes/school {
  School, collected, enroll, monday, open_school, school_with_door, walks, with_notice,
}
import ./scenes/screens { board_address, door_address, open_door, pick }
import ./standing { Standing }

with scenarios, test_tabs

// A place on the screen.
data Point { x: F64, y: F64 }

fn on_phone(person: TestClient, address: Str, width: Int = 375) -> BrowserTab {
  tab = person.open_tab(address)
  tab.resize(width, 844)
  wait(1s)
  tab
}

// Scrolls to the target, and returns the point that's this far below the middle of its top edge.
fn aim(tab: BrowserTab, target: Str, down: F64) -> Point {
  tab.hover(target)
  box = tab.bounding_box(target)
  Point { x: box.x + box.width / 2.0, y: box.y + down }
}

// Taps whatever is there now.
fn tap_at(tab: BrowserTab, point: Point) {
  top = css(if tab.count(css("dialog")) > 0 { "dialog" } else { "html" })
  box = tab.bounding_box(top)
  tab.finger_down(top, point.x - box.x, point.y - box.y)
  tab.finger_up()
}

// Clicks whatever is there now on a sheet, with a mouse.
fn click_at(tab: BrowserTab, point: Point) {
  box = tab.bounding_box(css("dialog"))
  tab.point_at(css("dialog"), point.x - box.x, point.y - box.y)
  tab.pointer_down()
  tab.pointer_up()
}

// The test's browser holds a finger down for up to 0.1 seconds, on top of this gap.
fn tap_and_wait(tab: BrowserTab, point: Point, gap: Duration) {
  began = Clock.now()
  tap_at(tab, point)
  wait(began + gap - Clock.now())
}

fn tap_twice(tab: BrowserTab, point: Point) {
  tap_and_wait(tab, point, 600ms)
  tap_at(tab, point)
}

// Hana is silent, and the five others on the notice walk home. Returns their ids too.
fn school_of_walkers() -> (School, List<Text>) {
  first = school_with_door()
  names: List<Name> = ["Aoi", "Mei", "Mio", "Taro", "Yui"]
  walkers = names.map(name => enroll(first.office, name, "Grade 5"))
  school = with_notice(first, [first.hana] + walkers, monday, has_door: true)
  for id in walkers {
    school.office.send(Server.guardians.add(id, school.emi_id, :mother))
    says(school.emi, id, walks, notice: school.notice)
  }

  (school, walkers)
}

test "a second tap on Record decision checks nobody out, and a tap a second later does" {
  set_time_limit(2m)
  play(() => {
    (school, walkers) = school_of_walkers()
    tab = on_phone(school.office, door_address(school), width: 390)
    tab.click("Hana")
    pick(tab, "Collected")
    pick(tab, "Yuko")
    since = checkpoint()
    tap_twice(tab, aim(tab, "Record decision", each(2.0, 18.0, 34.0)))
    wait(400ms)
    expect desk_row(school, school.hana).history.size == 1
    expect mark_of(school, school.hana) is none and walkers.all(id => mark_of(school, id) is none)

    tab.tap("Check out Mio: Walks home")
    expect mark_of(school, walkers[2]) == some(:checked_out(walks))
    expect mail_counts(since, :checked_out) == [0, 0, 1]
      and mail_counts(since, :absent) == [0, 0, 0]
  })
}

const grandparent = "Will be collected by a grandparent"

fn school_with_long_choice() -> School {
  open_school(has_door: true, choices: ["Walks home", grandparent])
}

// Stet says it first, in its own words, if it took the answer for someone else's change.
fn says_not_recorded(tab: BrowserTab) -> Bool {
  tab.is_visible("The buttons had just moved, so your last tap wasn't recorded.")
    or tab.has_text(css("body"), "That changed just as you pressed it, so nothing was done.")
}

test "a second tap on a choice doesn't answer with the one that moves under it" {
  play(() => {
    school = school_with_long_choice()
    tab = on_phone(school.yuko, "/")
    tap_twice(tab, aim(tab, "Hana: {grandparent}", 5.0))
    row = desk_row(school, school.hana)
    expect row.history.size == 1 and row.standing == :agreed(collected)

    wait(2s)
    if says_not_recorded(tab) { tab.click("Dismiss") }
    tab.tap("Hana: Walks home")
    expect desk_row(school, school.hana).standing == :agreed(walks)
    wait(500ms)
    tab.tap("Ren: Walks home")
    expect desk_row(school, school.ren).standing
      == if says_not_recorded(tab) { Standing.silent } else { :agreed(walks) }
  })
}

// ## Any double tap

// Taps twice, and fails if the second tap adds to any history.
fn check_double_tap(school: School, tab: BrowserTab, point: Point, apart: Duration = 600ms) {
  tap_and_wait(tab, point, apart)
  after_first = school.office.send(Server.desk.board(school.notice))
  tap_at(tab, point)
  wait(1s)
  expect school.office.send(Server.desk.board(school.notice)) == after_first
}

test "wherever a double tap lands, its second tap records nothing" {
  set_time_limit(3m)
  play(() => {
    school = school_with_long_choice()
    says(school.emi, school.sora, walks)
    (person, address) = each((school.yuko, "/"), (school.office, door_address(school)))
    tab = on_phone(person, address)
    var draws = random.new(each(0..2))
    for _ in 0..12 {
      // News moves the buttons in other ways, and makes some presses out of date.
      child_id = if draws.chance(0.5) { school.hana } else { school.ren }
      _ = match draws.below(4) {
        0 => school.yuko.post_call(Server.inbox.write(school.notice, child_id, "I may be late."))
        1 => school.office.post_call(deciding(school, child_id, draws.below(2)))
        else => school.office.post_call(Server.desk.board(school.notice))
      }

      wait(3s)
      top = if tab.count(css("dialog")) > 0 { "dialog" } else { "main" }
      in_reach = tab.bounding_boxes(css("{top} :is(button, label, summary)"))
        .filter(box => box.y > 60.0 and box.y + box.height < 700.0)
      box = draws.choice(in_reach) else panic("there's nothing to tap")
      point = Point {
        x: box.x + 2.0 + (box.width - 4.0) * draws.float(),
        y: box.y + 2.0 + (box.height - 4.0) * draws.float(),
      }

      check_double_tap(school, tab, point, Duration.from_ms(draws.between(400, 650)))
    }
  })
}

test "a double tap that opens a sheet doesn't mark its message as read" {
  play(() => {
    (school, _) = school_of_walkers()
    school.yuko.send(Server.inbox.write(school.notice, school.hana, "I may be late."))
    tab = on_phone(school.office, "{door_address(school)}?child={school.hana}")
    point = aim(tab, "Mark as read", 12.0)
    tab.click("Close")
    tab.scroll_by(css("h1"), 0.0, tab.bounding_box("Hana").y + 8.0 - point.y)
    wait(1s)
    check_double_tap(school, tab, point)
    tab.tap("Mark as read")
    expect not desk_row(school, school.hana).has_unread
  })
}

test "a double tap doesn't get past the refusal of its first tap" {
  play(() => {
    school = school_with_door()
    tab = on_phone(school.office, "{board_address(school)}?child={school.hana}")
    pick(tab, "Walks home")
    tab.click("Someone else")
    says(school.ken, school.hana, collected)
    wait(3s)
    check_double_tap(school, tab, aim(tab, "Record decision", 18.0))
    expect desk_row(school, school.hana).standing == :agreed(collected)
  })
}

test "a double tap on Sign in doesn't answer for a child" {
  play(() => {
    (school, tab) = (school_with_door(), open_tab("/"))
    tab.resize(375, 844)
    tab.type("Email", "yuko@example.com")
    tab.type("Password", "a-password")
    check_double_tap(school, tab, aim(tab, "Sign in", 18.0))
    expect tab.is_visible("2 replies need you.")
  })
}

test "however a sheet closes, what's behind it records nothing for 0.7 seconds" {
  play(() => {
    school = school_with_door()
    says(school.emi, school.sora, walks)
    (address, behind) = each(
      (door_address(school), "Check out Sora: Walks home"),
      (board_address(school), "Remind those with no answer"),
    )

    tab = school.office.open_tab("{address}?child={school.hana}")
    if each(false, true) { tab.click("Close") } else { tab.press("escape") }
    wait(700ms)
    expect tab.is_disabled(behind)
    wait(200ms)
    expect tab.is_enabled(behind)
  })
}

test "the door list's buttons pause after a mark, even one that's refused" {
  play(() => {
    (school, is_refused) = (school_with_door(), each(false, true))
    tab = open_door(school)
    tab.set_network(:late_request(2s))
    tab.click("Mark Sora absent")
    if is_refused { says(school.emi, school.sora, walks) }
    expect tab.is_enabled("Mark Ren absent")
    expect becomes_true(10s, () => tab.is_disabled("Mark Ren absent"))
    expect (mark_of(school, school.sora) is none) == is_refused
    wait(1s)
    expect tab.is_enabled("Mark Ren absent")
  })
}

test "an answer for a second child is recorded as it was aimed, or the page says that it wasn't" {
  set_time_limit(2m)
  play(() => {
    school = school_with_long_choice()
    tab = on_phone(school.yuko, "/")

    // Each of Hana's answers moves Ren's choices, down and then up.
    for turn, down in [4.0, 4.0, 28.0, 28.0, 52.0, 52.0] {
      (first, second, meant) = if turn % 2 == 0 {
        ("Hana: {grandparent}", "Ren: {grandparent}", collected)
      } else {
        ("Hana: Walks home", "Ren: Walks home", walks)
      }

      (point, was) = (aim(tab, second, down), desk_row(school, school.ren))
      tab.tap(first)
      wait(500ms)
      tap_at(tab, point)
      row = desk_row(school, school.ren)
      expect if says_not_recorded(tab) { row == was } else { row.standing == :agreed(meant) }
      tab.reload()
      wait(2s)
    }
  })
}

test "a quick answer for a second child is recorded if its button is still under the finger" {
  play(() => {
    school = school_with_long_choice()
    says(school.yuko, school.hana, walks)
    tab = school.yuko.open_tab("/")
    if each(false, true) { tab.set_network(:late_request(2s)) }
    tab.tap("Hana: {grandparent}")
    tab.tap("Ren: Walks home")
    wait(10s)
    expect desk_row(school, school.hana).standing == :agreed(collected)
    expect desk_row(school, school.ren).standing == :agreed(walks)
  })
}

test "nor is it lost in silence if she scrolls it to where she last tapped" {
  play(() => {
    school = school_with_long_choice()
    says(school.yuko, school.hana, walks)
    tab = on_phone(school.yuko, "/")
    tab.resize(375, 560)
    point = aim(tab, "Hana: {grandparent}", 28.0)
    tap_at(tab, point)
    tab.scroll_by(css("main"), 0.0, tab.bounding_box("Ren: Walks home").y + 28.0 - point.y)
    wait(each(100ms, 500ms))
    tap_at(tab, point)
    expect says_not_recorded(tab) or desk_row(school, school.ren).standing == :agreed(walks)
  })
}

test "a button that records nothing still takes quick taps" {
  play(() => {
    school = school_with_door()
    for _ in 0..20 { _ = with_notice(school, [school.hana], monday) }
    wait(24h)
    tab = on_phone(school.ken, "/earlier")
    tab.tap("Next page")
    tab.tap("Next page")
    expect tab.address() == "/earlier?page=3"
  })
}

test "a quick click on a brother's box isn't taken for a double tap" {
  play(() => {
    tab = open_door(school_with_door())
    tab.resize(1200, 500)
    tab.click("Hana")
    wait(1s)
    (caller, brother) = (css("label", text: "Yuko"), css("label", text: "Also for Ren"))
    tab.hover(caller)
    (box, began) = (tab.bounding_box(caller), Clock.now())
    point = Point { x: box.x + 30.0, y: box.y + 10.0 }
    click_at(tab, point)

    // Ren's box scrolls to just where the mouse has picked the caller.
    tab.scroll_by(brother, 0.0, tab.bounding_box(brother).y - box.y)
    wait(began + 600ms - Clock.now())
    click_at(tab, point)
    expect tab.is_checked("Also for Ren")
  })
}
