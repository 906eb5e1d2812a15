// Long choices on narrow screens. Nothing may be cut off, or pushed out of sight.
import random
import test_tabs { BrowserTab, css }
import server/scenarios
import ./guardians { Newcomer }
import ./main { play }
import ./rows { ChoiceLabel, Name, Phone }
import ./scenes/actions { deciding, marking, says }
import ./scenes/school { School, collected, open_school }
import ./scenes/screens { open_board, open_door, pick }

with scenarios, test_tabs

// Fails unless each match is within the screen's width, and shows all that it holds.
fn check_whole(tab: BrowserTab, selector: Str) {
  width = tab.bounding_box(css("html")).width
  for box in tab.bounding_boxes(css(selector)) {
    expect box.x >= -0.5 and box.x + box.width <= width + 0.5
  }

  expect not tab.overflows_horizontally(css(selector))
}

fn open_sheet(school: School, name: Str, width: Int) -> BrowserTab {
  tab = open_door(school)
  tab.resize(width, 800)
  tab.click(name)
  tab
}

const grandmother = "Will be collected by grandmother"
const grandfather = "Will be collected by grandfather"

test "the sheet shows each guardian's whole answer under their name" {
  play(() => {
    school = open_school(has_door: true, choices: [grandmother, grandfather])
    says(school.yuko, school.hana, 0)
    says(school.ken, school.hana, 1)
    tab = open_sheet(school, "Hana", 375)
    expect tab.texts(css("dialog .list li"))
      == ["Yuko · Mother {grandmother} 090-1111-1111", "Ken · Father {grandfather} 090-2222-2222"]

    check_whole(tab, "dialog .list :is(small, .phone)")
  })
}

test "a checked-out child's sheet fits a phone" {
  play(() => {
    choice: ChoiceLabel = each("Will be collected by a grandparent", "Will be collected")
    school = open_school(has_door: true, choices: ["Walks home", choice])
    says(school.yuko, school.ren, 1)
    school.office.send(marking(school, school.ren, :checked_out(1)))
    tab = open_sheet(school, "Ren", each(360, 375))
    expect tab.texts(css("dialog :is(h2, .mark, .phone)"))
      == ["Ren", "Checked out at 6:00 PM: {choice}", "090-1111-1111"]
    expect tab.is_visible("Send") and tab.is_visible("Close")
    check_whole(tab, "dialog, dialog :is(h2, .mark, .phone, button)")
  })
}

test "so does a settled child's, with a brother ticked" {
  play(() => {
    train: ChoiceLabel = "Walks to the station with friends and takes the 21:10 train"
    school = open_school(has_door: true, choices: [train, "Collected"])
    for child_id in [school.hana, school.ren] { says(school.yuko, child_id, 0) }
    tab = open_sheet(school, "Hana", each(360, 375))
    pick(tab, "Yuko")
    tab.click("Also for Ren")
    check_whole(tab, "dialog, dialog :is(h2, .badge, .phone, label, button)")
  })
}

test "60 Ws leave the board's counts and answers on the screen" {
  play(() => {
    ws = choice_of([])
    school = open_school(has_door: true, choices: ["Walks home", ws])
    for child_id in [school.hana, school.ren] { says(school.yuko, child_id, 1) }
    says(school.ken, school.hana, 0)
    tab = open_board(school)
    tab.resize(1200, 800)
    expect tab.texts(css(".by-choice b")) == ["0", "1"]
    expect tab.texts(css(".answer")) == ["Yuko: {ws}", "Ken: Walks home", "Yuko: {ws}"]
    check_whole(tab, "html, .by-choice b, .answer")

    tab.resize(360, 800)
    check_whole(tab, "html, .by-choice b")
    tab.click("Hana")
    check_whole(tab, "dialog")
  })
}

// ## Any choice, at any width

const widths = [360, 375, 480, 639, 640, 768, 1024, 1200]

type Piece = wide_letter | word | space | kanji

// The longest choice that repeats these pieces. With none, it's 60 Ws.
fn choice_of(pieces: [Piece]) -> ChoiceLabel {
  pattern = "W"
    + pieces
      .map(piece => match piece {
        :wide_letter => "W"
        :word => "collected"
        :space => " "
        :kanji => "迎"
      })
      .join("")

  var label = ""
  for letter in pattern.repeat(60).chars {
    if label.char_count() < 60 { label.push_char(letter) }
  }

  ChoiceLabel.of(label) else panic("it's short enough")
}

// Each run takes seconds in Chromium, so this tries the extremes and a few drawn mixtures.
fn any_choice() -> ChoiceLabel {
  match each(0..6) {
    0 => choice_of([])
    1 => choice_of([:space])
    2 => choice_of(List.filled(59, Piece.kanji))
    seed => {
      var draws = random.new(seed)
      choice_of(List.filled_by(12, _ => Piece.all[draws.below(Piece.all.size)]))
    }
  }
}

// Hana is unsettled between an answer and a call, Ren is agreed, and Sora was decided by phone.
fn school_choosing(long: ChoiceLabel) -> School {
  school = open_school(has_door: true, choices: ["Walks home", long])
  school.office.send(deciding(school, school.hana, 1, school.yuko_id))
  says(school.yuko, school.hana, 1)
  school.office.send(deciding(school, school.hana, 1, school.yuko_id))
  says(school.ken, school.hana, 0)
  says(school.yuko, school.ren, 1)
  school.office.send(deciding(school, school.sora, 1, school.emi_id))
  school
}

fn check_at_each_width(tab: BrowserTab, selector: Str) {
  for width in widths {
    tab.resize(width, 800)
    check_whole(tab, selector)
  }
}

test "each answer and call shows whole, on the board, the sheet and a guardian's page" {
  set_time_limit(2m)
  play(() => {
    school = school_choosing(any_choice())
    tab = open_board(school)
    check_at_each_width(tab, "td:has(.answer), .answer")
    tab.click("Hana")
    check_at_each_width(tab, "dialog :is(.list small, .phone, .by-phone p, .history p)")
    check_at_each_width(
      school.yuko.open_tab("/"),
      ".letter, .own-row :is(.badge, button, .by-phone p)",
    )
  })
}

// A field scrolls what's typed in it, an icon's strokes may spill, and the rest is for a screen
// reader.
const anything = "*:not(input, textarea, svg *, .sr-only)"

test "all that's on a sheet, in the counts and on the door list fits the screen" {
  set_time_limit(2m)
  play(() => {
    school = school_choosing(any_choice())
    school.office.send(marking(school, school.ren, :checked_out(1)))
    tab = open_board(school)
    check_at_each_width(tab, "html, .tiles, .tiles {anything}")
    tab.click("Door list")
    check_at_each_width(tab, "html, .door-table :is(.badge, button)")

    tab.click("Ren")
    check_at_each_width(tab, "dialog, dialog {anything}")
    tab.click("Close")
    tab.click("Hana")
    pick(tab, "Yuko")
    tab.click("Also for Ren")
    check_at_each_width(tab, "dialog, dialog {anything}")
  })
}

test "so do the longest names and phone numbers, on a sheet and on a child's page" {
  play(() => {
    school = school_choosing(choice_of([]))
    name = Name.of("W".repeat(100)) else panic("it's short enough")
    phone = Phone.of("０".repeat(30)) else panic("it's short enough")
    gran = Newcomer { name, email: "{"w".repeat(50)}@example.com", phone, relation: :grandparent }
    school.office.send(Server.guardians.invite(school.hana, gran))
    tab = open_sheet(school, "Hana", 360)
    check_at_each_width(tab, "dialog, dialog {anything}")
    tab.visit("/children/{school.hana}")
    check_at_each_width(tab, "html, .list :is(strong, small, .phone, button)")
  })
}
