// What guardians and reception see and do, without opening a page. A function that ends in -ing
// returns the call that their page would make now, which a scene can hold back and send late.
import calls { ExportCall, Seen }
import server/scenarios { TestClient }
import ../desk { Sibling }
import ../door
import ../inbox { OwnRow }
import ../rows { Mark }
import ../shown { Basis, Happening, Row }
import ../standing { Standing }
import ./school { School, collected }

// ## Guardians
// Each of these is about the guardian's first notice, unless `notice` names another.

pub fn own_row(guardian: TestClient, child_id: Str, notice: Text? = none) -> OwnRow {
  letters = guardian.send(Server.inbox.current())
  letter = letters.first_where(it => notice is none or it.heading.id == notice)
  letter?.rows.first_where(own => own.row.child_id == child_id) else panic("it isn't theirs")
}

pub fn answering(
  guardian: TestClient,
  child_id: Str,
  choice: Int,
  notice: Text? = none,
) -> ExportCall<()> {
  Server.inbox.answer(Seen.of(own_row(guardian, child_id, notice: notice).basis), choice)
}

pub fn says(guardian: TestClient, child_id: Str, choice: Int, notice: Text? = none) {
  guardian.send(answering(guardian, child_id, choice, notice: notice))
}

// ## What reception sees

pub fn desk_row(school: School, child_id: Str) -> Row {
  listed = school.office.send(Server.desk.board(school.notice)).rows
  listed.first_where(row => row.child_id == child_id) else panic("they aren't on the notice")
}

pub fn mark_of(school: School, child_id: Str) -> Mark? { desk_row(school, child_id).marked?.mark }

pub fn history(school: School, child_id: Str) -> List<Happening> {
  desk_row(school, child_id).history.map(event => event.what)
}

// Hana's, Ren's and Sora's.
pub fn standings(school: School) -> List<Standing> {
  [school.hana, school.ren, school.sora].map(child_id => desk_row(school, child_id).standing)
}

// ## What reception does

pub fn seen_now(school: School, child_id: Str) -> Seen<Basis> {
  revision = desk_row(school, child_id).history.size
  Seen.of(Basis { notice_id: school.notice, child_id, revision })
}

pub fn deciding(
  school: School,
  child_id: Str,
  choice: Int,
  spoke_with: Text? = none,
) -> ExportCall<()> {
  Server.desk.decide(seen_now(school, child_id), choice, spoke_with, "")
}

// A decision from Hana's sheet, with these children ticked.
pub fn collecting(school: School, spoke_with: Text?, ticked: [Text]) -> ExportCall<()> {
  siblings = ticked.map(child_id => as_shown(school, child_id))
  Server.desk.decide(
    seen_now(school, school.hana),
    collected,
    spoke_with,
    "Coming by car",
    siblings,
  )
}

// What that leaves in a history, if the call was with Yuko.
pub fn by_car() -> Happening { :decided(collected, some("Yuko"), "Coming by car") }

pub fn as_shown(school: School, child_id: Str) -> Sibling {
  Sibling { child_id, revision: desk_row(school, child_id).history.size }
}

pub fn marking(school: School, child_id: Str, given: Mark) -> ExportCall<()> {
  Server.door.mark(seen_now(school, child_id), given)
}

pub fn undoing(school: School, child_id: Str) -> ExportCall<()> {
  Server.door.undo(seen_now(school, child_id))
}
