import calls { ExportCall }
import tasks
import server/scenarios { wait }
import ./main { play }
import ./people { invited }
import ./school { School, answering, collected, open_school, own_row, says, walks }
import ./standing { Standing }

with scenarios

pub fn desk_row(school: School, child_id: Str) -> Row {
  listed = school.office.send(Server.desk.board(school.notice)).rows
  listed.first_where(row => row.child_id == child_id) else panic("they aren't on the notice")
}

pub fn seen_now(school: School, child_id: Str) -> Seen<Basis> {
  revision = desk_row(school, child_id).history.size
  Seen.of(Basis { notice_id: school.notice, child_id, revision })
}

// The call that reception's page would make now.
pub fn deciding(
  school: School,
  child_id: Str,
  choice: Int,
  spoke_with: Text? = none,
) -> ExportCall<()> {
  Server.desk.decide(seen_now(school, child_id), choice, spoke_with, "")
}

// Hana's parents have given different answers.
pub fn divided_school() -> School {
  school = open_school()
  says(school.yuko, school.hana, walks)
  says(school.ken, school.hana, collected)
  school
}

test "a decision settles a child, until a guardian answers against it" {
  play(() => {
    school = divided_school()
    school.office.send(deciding(school, school.hana, collected, school.yuko_id))
    expect own_row(school.ken, school.hana).row.standing == :decided(collected)

    says(school.ken, school.hana, collected)
    expect desk_row(school, school.hana).standing == :decided(collected)
    says(school.yuko, school.hana, walks)
    expect desk_row(school, school.hana).standing is :unsettled
  })
}

test "a mother's answer doesn't override what the father said by phone" {
  play(() => {
    school = open_school()
    school.office.send(deciding(school, school.hana, collected, school.ken_id))
    says(school.yuko, school.hana, walks)
    expect desk_row(school, school.hana).standing is :unsettled
    says(school.ken, school.hana, walks)
    expect desk_row(school, school.hana).standing == :agreed(walks)
  })
}

test "of a decision and an answer that cross, only the first is saved" {
  play(() => {
    school = open_school()
    callers = [school.office, school.ken]
    crossing = [deciding(school, school.hana, walks), answering(school.ken, school.hana, collected)]
    simulate(only: [], () => {
      is_saved = tasks.map_index(2, i => callers[i].post_call(crossing[i]).status() == 200)
      expect is_saved[0] != is_saved[1]
      expect desk_row(school, school.hana).standing
        == if is_saved[0] { Standing.decided(walks) } else { :agreed(collected) }
    })
  })
}

test "a receptionist can't decide over a colleague's decision that they haven't seen" {
  play(() => {
    (school, (clerk, _)) = (divided_school(), invited("clerk", :reception))
    stale = deciding(school, school.hana, walks)
    clerk.send(deciding(school, school.hana, collected))
    expect school.office.send(stale) fails e and e.code == "changed_elsewhere"
    expect desk_row(school, school.hana).standing == :decided(collected)
  })
}

test "a guardian can't see the board, or decide" {
  play(() => {
    school = divided_school()
    expect school.ken.send(Server.desk.board(school.notice)) fails e and e.kind is :forbidden
    expect school.ken.send(deciding(school, school.hana, collected)) fails e
      and e.kind is :forbidden
  })
}

test "a decision names one of the choices, and only this child's guardian" {
  play(() => {
    school = open_school()
    expect school.office.send(deciding(school, school.ren, 2)) fails e and e.kind is :invalid
    expect school.office.send(deciding(school, school.ren, walks, school.ken_id)) fails e
      and e.field == "spoke_with"
  })
}

test "reception can decide after the deadline, until the day is over" {
  play(() => {
    school = open_school()
    wait(3h)
    school.office.send(deciding(school, school.sora, walks))
    wait(3h)
    expect school.office.send(deciding(school, school.sora, collected)) fails e
      and e.message.contains("closed")
    expect desk_row(school, school.sora).standing == :decided(walks)
  })
}
