// The school that most scenes are set in. Yuko is the mother of Hana and Ren, and Ken is the father
// of Hana alone. Sora is from another family, and Emi is his mother. Tonight's notice asks how all
// three are going home.
import time { Date, TimeOfDay }
import server/scenarios { TestClient, wait }
import ../../share/school_time
import ../children { Details }
import ../guardians
import ../notices { Deadline, NewNotice }
import ../rows { ChoiceLabel, ClassName, Name, Reading }
import ./accounts { new_guardian, signed_in }
import ./actions { marking, says }

pub const walks = 0
pub const collected = 1

pub data School {
  office: TestClient,
  yuko: TestClient,
  ken: TestClient,
  emi: TestClient,
  yuko_id: Text,
  ken_id: Text,
  emi_id: Text,
  hana: Text,
  ren: Text,
  sora: Text,
  notice: Text,
}

pub fn open_school(
  has_door: Bool = false,
  choices: [ChoiceLabel] = ["Walks home", "Collected"],
) -> School {
  office = signed_in("admin")
  hana = enroll(office, "Hana", "Grade 5")
  ren = enroll(office, "Ren", "Grade 6")
  sora = enroll(office, "Sora", "Grade 5")
  (yuko, yuko_id) = new_guardian(office, hana, "Yuko", :mother, "090-1111-1111")
  (ken, ken_id) = new_guardian(office, hana, "Ken", :father, "090-2222-2222")
  (emi, emi_id) = new_guardian(office, sora, "Emi", :mother, "090-3333-3333")
  office.send(Server.guardians.add(ren, yuko_id, :mother))
  tonight = NewNotice { ..going_home([hana, ren, sora], has_door: has_door), choices }
  notice = office.send(Server.notices.send(tonight))
  School { office, yuko, ken, emi, yuko_id, ken_id, emi_id, hana, ren, sora, notice }
}

// Hana's parents have given different answers.
pub fn divided_school() -> School {
  school = open_school()
  says(school.yuko, school.hana, walks)
  says(school.ken, school.hana, collected)
  school
}

// Tonight's notice has a door, and it's 19:00.
pub fn school_with_door() -> School {
  school = open_school(has_door: true)
  wait_until(19, 0)
  school
}

// Yuko has answered that Hana walks home, and Hana was checked out at 19:30.
pub fn school_without_hana() -> School {
  school = school_with_door()
  says(school.yuko, school.hana, walks)
  wait_until(19, 30)
  school.office.send(marking(school, school.hana, :checked_out(walks)))
  school
}

// ## More children and notices

pub fn enroll(desk: TestClient, name: Name, class_name: ClassName, reading: Reading = "") -> Text {
  desk.send(Server.children.add(Details { name, reading, class_name }))
}

// Gives Yuko a third child, who isn't on the notice.
pub fn enroll_mio(school: School) -> Text {
  mio = enroll(school.office, "Mio", "Grade 4")
  school.office.send(Server.guardians.add(mio, school.yuko_id, :mother))
  mio
}

pub fn due(day: Date, hour: Int) -> Deadline {
  Deadline { day, of_day: TimeOfDay.of(hour, 0, 0) else panic("no such hour") }
}

pub fn going_home(child_ids: List<Text>, day: Date = monday, has_door: Bool = false) -> NewNotice {
  NewNotice {
    title: "Going home",
    body: "",
    choices: ["Walks home", "Collected"],
    day,
    deadline: due(day, 20),
    child_ids,
    has_door,
  }
}

// Sends another notice, and returns the school with that as its notice.
pub fn with_notice(
  school: School,
  child_ids: List<Text>,
  day: Date,
  has_door: Bool = false,
) -> School {
  notice = going_home(child_ids, day, has_door: has_door)
  School { ..school, notice: school.office.send(Server.notices.send(notice)) }
}

// ## The calendar

// A scene starts at 18:00 in Japan on this Monday.
pub const monday = Date { year: 2027, month: 3, day: 1 }

pub fn march(day: Int) -> Date { monday.with_day(day) }

pub fn wait_until(hour: Int, minute: Int) {
  of_day = TimeOfDay.of(hour, minute, 0) else panic("no such time")
  wait(school_time.moment(monday, of_day) - Clock.now())
}
