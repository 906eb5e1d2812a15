// A class is one class, however its name was typed.
import calls
import test_tabs { BrowserTab, css }
import server/scenarios { TestClient }
import ./children { Details }
import ./main { play }
import ./notices
import ./rows { ClassName, Name }
import ./scenes/accounts { signed_in }
import ./scenes/school { enroll, going_home }

with scenarios, test_tabs

const class_button = "button.toggle"
const filter_entry = "label:has([type=checkbox])"

// Sends a notice with the class button at this position, and returns whom it went to.
fn chosen_by(office: TestClient, position: Int) -> List<Text> {
  tab = office.open_tab("/desk/new")
  tab.click(css("{class_button}:nth-of-type({position + 1})"))
  tab.click("Send notice")
  tab.texts(css(".row-link"))
}

fn filter_entries(tab: BrowserTab) -> List<Text> {
  tab.click("Filter by Class")
  tab.texts(css(filter_entry))
}

test "five spellings of three classes have three buttons, and three entries in the filter" {
  play(() => {
    office = signed_in("admin")
    _ = (
      enroll(office, "Hana", "小5"),
      enroll(office, "Taro", "小５"),
      enroll(office, "Mei", "小6"),
    )
    _ = (enroll(office, "Aoi", "Grade 5"), enroll(office, "Ren", "grade  5"))
    expect office.open_tab("/desk/new").texts(css(class_button)) == ["Grade 5", "小5", "小6"]
    expect chosen_by(office, 0) == ["Aoi", "Ren"] and chosen_by(office, 1) == ["Hana", "Taro"]
    expect filter_entries(office.open_tab("/children")) == ["Grade 5 2", "小5 2", "小6 1"]
  })
}

test "reception respells a class, though a child who has left keeps the old spelling" {
  play(() => {
    office = signed_in("admin")
    gone = Details { name: "Aoi", reading: "", class_name: "小5", has_left: true }
    _ = office.send(Server.children.add(gone))
    for id in [enroll(office, "Hana", "小5"), enroll(office, "Taro", "小5")] {
      tab = office.open_tab("/children/{id}")
      tab.type("Class", "小５")
      tab.click("Save")
      expect tab.texts(css("hgroup p")) == ["小５"]
    }

    expect office.open_tab("/desk/new").texts(css(class_button)) == ["小５"]
    roster = office.open_tab("/children")
    expect roster.texts(css("td:nth-child(2)")) == ["小5", "小５", "小５"]
    roster.type("Search", "小５")
    expect roster.texts(css(".row-link")).has("Taro")
    expect filter_entries(office.open_tab("/children")) == ["小５ 3"]
  })
}

// These are in the order that they sort in. The last two differ only by the mark on their first
// kana.
table Form | words: List<Text>                | digits: List<Text> {
  fifth    | ["grade", "GRADE", "Ｇｒａｄｅ"] | ["5", "５"]
  sixth    | ["grade", "Grade", "ｇｒａｄｅ"] | ["6", "６"]
  bus      | ["バス", "ﾊﾞｽ", "ハ\u{3099}ス"]  | ["5", "５"]
  pass     | ["パス", "ﾊﾟｽ", "ハ\u{309a}ス"]  | ["5", "５"]
}

type Way = Int where 0 <= it <= 2

data Pupil { form: Form, word: Way, gap: Way, has_wide_digit: Bool, has_left: Bool }

type Pupils = List<Pupil> where it.size <= 10

fn details_of(pupil: Pupil, number: Int) -> Details {
  gap = [" ", "  ", "\u{3000}"][pupil.gap]
  digit = pupil.form.digits[if pupil.has_wide_digit { 1 } else { 0 }]
  Details {
    name: Name("Child {number}"),
    reading: "",
    class_name: ClassName("{pupil.form.words[pupil.word]}{gap}{digit}"),
    has_left: pupil.has_left,
  }
}

// The names in each class that has anyone, in order.
fn by_class(pupils: [Pupil], with_leavers: Bool) -> List<List<Text>> {
  var classes = Form.all.map(_ => List<Text>())
  for number, pupil in pupils {
    if with_leavers or not pupil.has_left { classes[Int(pupil.form)].push("Child {number}") }
  }

  classes.filter(names => not names.is_empty())
}

// Expects the table to sort each class as one, and to have one entry for it in its filter.
fn expect_grouped(tab: BrowserTab, classes: List<List<Text>>) {
  in_order = classes.flat_map(names => names)
  expect tab.texts(css(".row-link")) == in_order
  tab.click(css("th button", text: "Class"))
  expect tab.texts(css(".row-link")) == in_order

  entries = filter_entries(tab)
  expect entries.size == classes.size
  for position, names in classes {
    entry = css(filter_entry, text: entries[position])
    tab.click(entry)
    expect tab.texts(css(".row-link")) == names
    tab.click(entry)
  }
}

// Returns the ids of those who haven't left.
fn add_all(office: TestClient, pupils: [Pupil]) -> List<Text> {
  var enrolled_ids = List<Text>()
  for number, pupil in pupils {
    id = office.send(Server.children.add(details_of(pupil, number)))
    if not pupil.has_left { enrolled_ids.push(id) }
  }

  enrolled_ids
}

test "the roster keeps each class together, however it's typed" (pupils: Pupils) {
  play(() => {
    office = signed_in("admin")
    _ = add_all(office, pupils)
    (roster, classes) = (office.send(Server.children.list()), by_class(pupils, true))
    expect roster.map(child => Text(child.details.name)) == classes.flat_map(names => names)
    for child in roster {
      classmates = roster.filter(it => it.class_key == child.class_key)
      expect classes.has(classmates.map(it => Text(it.details.name)))
    }
  })
}

// No two children's classes are typed alike.
test "on every screen, a class is chosen, suggested, filtered and sorted as one" {
  set_time_limit(2m)
  play(() => {
    pupils = List.filled_by(10, i => Pupil {
      form: Form.all[i % 4],
      word: i % 3,
      gap: i / 4,
      has_wide_digit: i % 5 < 2,
      has_left: i is 3 | 4 | 7,
    })

    office = signed_in("admin")
    enrolled_ids = add_all(office, pupils)
    (everyone, enrolled) = (by_class(pupils, true), by_class(pupils, false))
    expect office.open_tab("/desk/new").count(css(class_button)) == 3
    for position, names in enrolled { expect chosen_by(office, position) == names }

    expect_grouped(office.open_tab("/children"), everyone)
    notice_id = office.send(Server.notices.send(going_home(enrolled_ids)))
    expect_grouped(office.open_tab("/desk/notices/{notice_id}"), enrolled)

    form = office.open_tab("/children/{enrolled_ids[0]}")
    expect form.count(css("datalist:has(option:nth-child(4):last-child)")) == 1
  })
}
