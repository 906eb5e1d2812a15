// A second tap, and what it lands on.
import test_tabs { BrowserTab, css, open_blank_tab }
import server/scenarios { TestClient, checkpoint, wait }
import ./alerts { counts }
import ./children { enroll }
import ./desk { desk_row }
import ./door { mark_of, school_with_door }
import ./guardians { new_guardian }
import ./main { play }
import ./notices { monday }
import ./rows { Name }
import ./school { School, collected, open_school, says_on, walks, with_notice }

with scenarios, test_tabs

// A place on the screen.
data Point { x: F64, y: F64 }

fn on_phone(person: TestClient, address: Str, width: Int = 375) -> BrowserTab {
  tab = person.open_tab(address)
  tab.resize(width, 844)
  wait(1s)
  tab
}

// Scrolls to the target, and returns the point that's this far below the middle of its top edge.
fn aim(tab: BrowserTab, target: Str, down: F64) -> Point {
  tab.hover(target)
  box = tab.bounding_box(target)
  Point { x: box.x + box.width / 2.0, y: box.y + down }
}

// Taps whatever is there now.
fn tap_at(tab: BrowserTab, point: Point) {
  top = css(if tab.count(css("dialog")) > 0 { "dialog" } else { "html" })
  box = tab.bounding_box(top)
  tab.finger_down(top, point.x - box.x, point.y - box.y)
  tab.finger_up()
}

fn tap_twice(tab: BrowserTab, point: Point, apart: Duration = 600ms) {
  tap_at(tab, point)
  wait(apart)
  tap_at(tab, point)
}

// Hana is silent, and the five others on the notice walk home. Returns their ids too.
fn school_of_walkers() -> (School, List<Text>) {
  first = school_with_door()
  names: List<Name> = ["Aoi", "Mei", "Mio", "Taro", "Yui"]
  walkers = names.map(name => enroll(first.office, name, "Grade 5"))
  school = with_notice(first, [first.hana] + walkers, monday, has_door: true)
  for id in walkers {
    school.office.send(Server.guardians.add(id, school.emi_id, :mother))
    says_on(school, school.emi, id, walks)
  }

  (school, walkers)
}

test "a second tap on Record decision checks nobody out, and a tap a second later does" {
  set_time_limit(2m)
  play(() => {
    (school, walkers) = school_of_walkers()
    tab = on_phone(school.office, "/desk/notices/{school.notice}/door", width: 390)
    tab.click("Hana")
    tab.click(css("label", text: "Collected"))
    tab.click(css("label", text: "Yuko"))
    since = checkpoint()
    tap_twice(tab, aim(tab, "Record decision", each(2.0, 18.0, 34.0)))
    wait(400ms)
    expect desk_row(school, school.hana).history.size == 1
    expect mark_of(school, school.hana) is none and walkers.all(id => mark_of(school, id) is none)

    tab.tap("Check out Mio: Walks home")
    expect mark_of(school, walkers[2]) == some(:checked_out(walks))
    expect counts(since, :checked_out) == [0, 0, 1] and counts(since, :absent) == [0, 0, 0]
  })
}

const grandparent = "Will be collected by a grandparent"

fn school_with_long_choice() -> School {
  open_school(has_door: true, choices: ["Walks home", grandparent])
}

test "a second tap on a choice doesn't answer with the one that moves under it" {
  play(() => {
    school = school_with_long_choice()
    tab = on_phone(school.yuko, "/")
    tap_twice(tab, aim(tab, "Hana: {grandparent}", 5.0))
    row = desk_row(school, school.hana)
    expect row.history.size == 1 and row.standing == :agreed(collected)

    wait(2s)
    tab.tap("Hana: Walks home")
    expect desk_row(school, school.hana).standing == :agreed(walks)
    wait(500ms)
    tab.tap("Ren: Walks home")
    expect desk_row(school, school.ren).standing == :agreed(walks)
  })
}
