import server/access_test { Customer }
import server/scenarios { TestClient, anonymous }
import server/two_worlds
import ./account { signed_in }
import ./children { enroll }
import ./guardians { new_guardian }
import ./main { play }
import ./notices { going_home }
import ./people { invited }
import ./rows { Name }
import ./school { says, walks }

// This fails if a user can see or change what's another's, or use what's only for staff. It finds
// each export by itself.
test "each route keeps users apart" with scenarios {
  set_time_limit(5m)
  access_test.run(play, set_up_users, [:shared("/_calls/reset/*")])
}

// The test above lets a `:shared` route send anything. This one plays a scene twice, changing only
// a secret, and fails if any route then sends an outsider something different. Copy it for each
// thing that your app hides, such as a private title or a bid.
test "only staff can tell what a member's email address is" with scenarios {
  set_time_limit(5m)
  two_worlds.run(play, worlds => {
    (admin, (bo, _)) = (signed_in("admin"), invited("bo"))
    _ = worlds.secretly_either(
      owner: admin,
      outsiders: [bo, anonymous()],
      () => admin.post_call(Server.people.invite("Ann", "ann@example.com", :guardian)),
      () => admin.post_call(Server.people.invite("Ann", "amy@example.com", :guardian)),
    )
  })
}

// List what a lower role may use after `except`, so that a route that's added later is refused too.
const only_for_admins = """
  /_calls/people/* except /_calls/people/list /_calls/people/invite /_calls/people/withdraw
  /_calls/people/set_disabled /_calls/people/update_contact
  """

// This is called for each of two users, on one server. If the test can't make an export work, it
// prints a line to add here, and a release waits for that.
fn set_up_users(name: Str) -> Customer {
  (signed_out, admin) = (invited("old-{name}").0, signed_in("admin"))
  people = set_up_family(admin, name)
  expect signed_out.post("/_calls/sign_out", "").status() == 204
  ((clerk, _), (leaver, leaver_id)) =
    (invited("clerk-{name}", :reception), invited("left-{name}", :reception))
  Customer {
    people,
    staff: [copy admin, copy clerk],  // They may see every user's data.
    staff_only: [
      "/_calls/people/*", "/_calls/children/*", "/_calls/guardians/*", "/_calls/notices/*",
      "/_calls/desk/*",
    ],
    refused: [(signed_out, "/_calls/account/me"), (clerk, only_for_admins)],
    leavers: [(leaver, admin.new_call(Server.people.set_disabled(leaver_id, true)))],
  }
}

// Returns the guardians of a child who is on a notice, which one of them has answered.
fn set_up_family(office: TestClient, name: Str) -> List<TestClient> {
  child_id = enroll(office, named("child-{name}"), "Grade 5")
  (mother, _) = new_guardian(office, child_id, named(name), :mother)
  (father, _) = new_guardian(office, child_id, named("father-{name}"), :father)
  _ = office.send(Server.notices.send(notices.NewNotice {
    ..going_home([child_id]),
    title: named("for-{name}"),
  }))

  says(mother, child_id, walks)
  [mother, father]
}

fn named(text: Str) -> Name { Name.of(Text(text)) else panic("it's short enough") }
