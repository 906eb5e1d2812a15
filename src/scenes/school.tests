// The school that most scenes are set in. Yuko is the mother of Hana and Ren, and Ken is the father
// of Hana alone. Sora is from another family, and Emi is his mother. Tonight's notice asks how all
// three are going home.
import calls { ExportCall, Seen }
import time { Date }
import server/scenarios { TestClient }
import ../children { enroll }
import ../guardians
import ../inbox { OwnRow }
import ../notices { NewNotice, going_home }
import ../rows { ChoiceLabel }
import ./accounts { new_guardian, signed_in }

pub const walks = 0
pub const collected = 1

pub data School {
  office: TestClient,
  yuko: TestClient,
  ken: TestClient,
  emi: TestClient,
  yuko_id: Text,
  ken_id: Text,
  emi_id: Text,
  hana: Text,
  ren: Text,
  sora: Text,
  notice: Text,
}

pub fn open_school(
  has_door: Bool = false,
  choices: [ChoiceLabel] = ["Walks home", "Collected"],
) -> School {
  office = signed_in("admin")
  hana = enroll(office, "Hana", "Grade 5")
  ren = enroll(office, "Ren", "Grade 6")
  sora = enroll(office, "Sora", "Grade 5")
  (yuko, yuko_id) = new_guardian(office, hana, "Yuko", :mother, "090-1111-1111")
  (ken, ken_id) = new_guardian(office, hana, "Ken", :father, "090-2222-2222")
  (emi, emi_id) = new_guardian(office, sora, "Emi", :mother, "090-3333-3333")
  office.send(Server.guardians.add(ren, yuko_id, :mother))
  tonight = NewNotice { ..going_home([hana, ren, sora], has_door: has_door), choices }
  notice = office.send(Server.notices.send(tonight))
  School { office, yuko, ken, emi, yuko_id, ken_id, emi_id, hana, ren, sora, notice }
}

// Sends another notice, and returns the school with that as its notice.
pub fn with_notice(
  school: School,
  child_ids: List<Text>,
  day: Date,
  has_door: Bool = false,
) -> School {
  notice = going_home(child_ids, day, has_door: has_door)
  School { ..school, notice: school.office.send(Server.notices.send(notice)) }
}

// A child's row on a guardian's first notice.
pub fn own_row(guardian: TestClient, child_id: Str) -> OwnRow {
  own_rows = guardian.send(Server.inbox.current())[0].rows
  own_rows.first_where(own => own.row.child_id == child_id) else panic("it isn't their child")
}

// The call that their page would make now, which a scene can hold back and send late.
pub fn answering(guardian: TestClient, child_id: Str, choice: Int) -> ExportCall<()> {
  Server.inbox.answer(Seen.of(own_row(guardian, child_id).basis), choice)
}

pub fn says(guardian: TestClient, child_id: Str, choice: Int) {
  guardian.send(answering(guardian, child_id, choice))
}

// Answers the school's notice, where that may not be the guardian's first.
pub fn says_on(school: School, guardian: TestClient, child_id: Str, choice: Int) {
  own = guardian.send(Server.inbox.current())
    .flat_map(letter => letter.rows)
    .first_where(it => it.basis.notice_id == school.notice and it.basis.child_id == child_id)
  guardian.send(Server.inbox.answer(Seen.of((own else panic("it isn't theirs")).basis), choice))
}
