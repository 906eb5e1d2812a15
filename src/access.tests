import calls { Edit, Seen }
import server/access_test { Customer }
import server/scenarios { TestClient, anonymous, wait }
import server/two_worlds
import ../share/school_time
import ./desk { Sibling }
import ./door
import ./guardians { Newcomer }
import ./inbox
import ./main { play }
import ./notices { NewNotice }
import ./people
import ./rows { Name }
import ./scenes/accounts { invited, new_guardian, signed_in }
import ./scenes/actions { answering, collecting, deciding, marking, own_row, says }
import ./scenes/school { School, collected, enroll, going_home, march, open_school, walks }
import ./shown { Basis }

// This fails if a user can see or change what's another's, or use what's only for reception. It
// finds each export by itself.
test "each route keeps users apart" with scenarios {
  set_time_limit(5m)
  access_test.run(play, set_up_users, [:shared("/_calls/reset/*")])
}

// Each of these plays a scene twice, changing only a secret, and fails if any route then sends an
// outsider something different.

test "nobody learns what's said about a child who isn't theirs, even a sibling" with scenarios {
  set_time_limit(5m)
  two_worlds.run(play, worlds => {
    school = open_school(has_door: true)
    outsiders = [school.ken, school.emi, anonymous()]
    for_ren = answering(school.yuko, school.ren, walks)
    _ = worlds.secretly(owner: school.yuko, outsiders: outsiders, () => {
      school.yuko.send(for_ren)
      school.office.send(deciding(school, school.ren, collected))
      school.office.send(marking(school, school.ren, :checked_out(collected)))
      school.yuko.post_call(Server.inbox.write(school.notice, school.ren, "He has a cold."))
    })

    for outsider in outsiders {
      expect outsider.send(for_ren) fails _
      try_desk_calls(outsider, school)
    }
  })
}

test "a father can't tell that a call about his child was for another child too" with scenarios {
  set_time_limit(5m)
  two_worlds.run(play, worlds => {
    school = open_school()
    for_both = collecting(school, school.yuko_id, [school.ren])
    for_hana = collecting(school, school.yuko_id, [])
    _ = worlds.secretly_either(
      owner: school.office,
      outsiders: [school.ken],
      () => school.office.post_call(for_both),
      () => school.office.post_call(for_hana),
    )

    try_desk_calls(school.ken, school)
  })
}

test "nobody learns of a notice for other families" with scenarios {
  set_time_limit(5m)
  two_worlds.run(play, worlds => {
    school = open_school()
    _ = worlds.secretly(owner: school.emi, outsiders: [school.ken], () => {
      school.office.post_call(Server.notices.send(going_home([school.sora], march(2))))
    })

    try_desk_calls(school.ken, school)
  })
}

test "a guardian can't learn the other's phone number or email address" with scenarios {
  set_time_limit(5m)
  two_worlds.run(play, worlds => {
    school = open_school()
    gran = Newcomer {
      name: "Gran",
      email: "gran@example.com",
      phone: "03-1111",
      relation: :grandparent,
    }

    other_gran = Newcomer { ..gran, email: "nana@example.com", phone: "03-2222" }
    _ = worlds.secretly_either(
      owner: school.office,
      outsiders: [school.ken, anonymous()],
      () => school.office.post_call(Server.guardians.invite(school.hana, gran)),
      () => school.office.post_call(Server.guardians.invite(school.hana, other_gran)),
    )

    for outsider in [school.ken, anonymous()] { try_desk_calls(outsider, school) }
  })
}

// two_worlds can't make up the arguments for these.
fn try_desk_calls(outsider: TestClient, school: School) {
  notice = going_home([school.ren])
  expect outsider.send(Server.notices.send(notice)) fails _
  same_deadline = Edit.of(notice.deadline, notice.deadline)
  expect outsider.send(Server.notices.move_deadline(school.notice, same_deadline)) fails _
  expect outsider.send(Server.people.invite_again(school.yuko_id)) fails _
  basis = Basis { notice_id: school.notice, child_id: school.ren, revision: 0 }
  expect outsider.send(Server.desk.decide(Seen.of(basis), walks, none, "")) fails _
  expect outsider.send(Server.door.mark(Seen.of(basis), :absent)) fails _
  expect outsider.send(Server.door.undo(Seen.of(basis))) fails _
}

// List what a lower role may use after `except`, so that a route that's added later is refused too.
const only_for_admins = """
  /_calls/people/* except /_calls/people/list /_calls/people/invite /_calls/people/withdraw
  /_calls/people/invite_again /_calls/people/set_disabled /_calls/people/update_contact
  """

// This is called for each of two users, on one server. If the test can't make an export work, it
// prints a line to add here, and a release waits for that.
fn set_up_users(name: Str) -> Customer {
  (signed_out, admin) = (invited("old-{name}").0, signed_in("admin"))
  expect signed_out.post("/_calls/sign_out", "").status() == 204
  ((clerk, _), (leaver, leaver_id)) =
    (invited("clerk-{name}", :reception), invited("left-{name}", :reception))
  Customer {
    people: set_up_family(admin, name),
    staff: [copy admin, copy clerk],  // They may see every user's data.
    staff_only: [
      "/_calls/people/*", "/_calls/children/*", "/_calls/guardians/*", "/_calls/notices/*",
      "/_calls/desk/*", "/_calls/door/*",
    ],
    refused: [(signed_out, "/_calls/account/me"), (clerk, only_for_admins)],
    leavers: [(leaver, admin.new_call(Server.people.set_disabled(leaver_id, true)))],
  }
}

// Returns the guardians of three children, who are on a closed notice and on an open one.
fn set_up_family(office: TestClient, name: Str) -> List<TestClient> {
  child_ids =
    ["child", "sibling", "twin"].map(kind => enroll(office, named("{kind}-{name}"), "Grade 5"))
  (mother, mother_id) = new_guardian(office, child_ids[0], named(name), :mother)
  office.send(Server.guardians.add(child_ids[2], mother_id, :mother))
  (father, _) = new_guardian(office, child_ids[0], named("father-{name}"), :father)
  for day in [school_time.date(Clock.now()), march(20)] {
    notice = NewNotice { ..going_home(child_ids, day), title: named("for-{name}") }
    id = office.send(Server.notices.send(notice))
    mother.send(Server.inbox.write(id, child_ids[0], named("from-{name}")))
  }

  wait(24h)
  says(mother, child_ids[0], walks)
  seen = Seen.of(Basis { ..own_row(mother, child_ids[0]).basis, revision: 2 })
  twin = Sibling { child_id: child_ids[2], revision: 0 }
  office.send(Server.desk.decide(seen, collected, mother_id, "", [twin]))
  [mother, father]
}

fn named(text: Str) -> Name { Name.of(Text(text)) else panic("it's short enough") }
