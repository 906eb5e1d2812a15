// What becomes of the invitations that are waiting when an admin is disabled or demoted.
import test_tabs { BrowserTab, css }
import server/scenarios { TestClient, anonymous, checkpoint, kill, start, wait }
import ./account { mailed_code, signed_in }
import ./children { enroll }
import ./guardians { Newcomer }
import ./main { play }
import ./people { id_of, invited }
import ./roles { Role }
import ./desk
import ./reset

with scenarios

// Returns the code in their link.
fn invite(sender: TestClient, name: Str, role: Role) -> Text {
  since = checkpoint()
  sender.send(Server.people.invite(name, "{name.lower_ascii()}@example.com", role))
  mailed_code(name, since)
}

fn accept(name: Str, code: Str) -> TestClient {
  anonymous().send(Server.reset.set_password(code, "a-password"))
  signed_in(name)
}

fn is_at_reception(person: TestClient) -> Bool {
  sees_desk = not (person.send(Server.desk.current()) fails _)
  expect sees_desk == not (person.send(Server.people.list()) fails _)
  sees_desk
}

fn choose(tab: BrowserTab, name: Str, item: Str, confirm: Str) {
  tab.click("Actions for {name}@example.com")
  tab.click(item)
  tab.click(css("dialog button", text: confirm))
}

test "an admin who is disabled or demoted can't come back by an invitation" with test_tabs {
  play(() => {
    (admin, (bo, bo_id), (clerk, _)) =
      (signed_in("admin"), invited("bo", :admin), invited("clerk", :reception))
    var spares_code = invite(bo, "Spare", :admin)
    (ries_code, sora, since) =
      (invite(admin, "Rie", :reception), enroll(admin, "Sora", "Grade 5"), checkpoint())
    mother = Newcomer { name: "Emi", email: "emi@example.com", phone: "", relation: :mother }
    clerk.send(Server.guardians.invite(sora, mother))
    emis_code = mailed_code("emi", since)

    tab = admin.open_tab("/people")
    (item, confirm) = each(("Disable", "Disable"), ("Change role to Reception", "Change"))
    choose(tab, "bo", item, confirm)
    expect tab.texts(css("tbody tr", showing: "Invited")) == [
      "SpareInvited spare@example.com Guardian",
      "RieInvited rie@example.com Guardian",
      "EmiInvited emi@example.com Guardian",
    ]

    wait(1m)
    expect tab.is_visible(
      "These invitations have dropped to the guardian role: Spare (spare@example.com) and Rie (rie@example.com). You can give each role again."
    )

    tab.close()
    if each(false, true) {
      kill()
      start([])
      wait(10m)
      later = checkpoint()
      anonymous().send(Server.reset.send_link("spare@example.com"))
      spares_code = mailed_code("spare", later)
    }

    spare = accept("spare", spares_code)
    expect not is_at_reception(spare)
    _ = admin.post_call(Server.people.set_role(id_of(admin, "rie"), :reception))
    expect is_at_reception(accept("rie", ries_code))
    expect accept("emi", emis_code).send(Server.account.me()).is_guardian
    expect admin.send(Server.guardians.of_child(sora)).map(it => it.name) == ["Emi"]

    expect admin.post_call(Server.people.set_disabled(bo_id, false)).status() == 200
    expect not is_at_reception(spare)
  })
}

test "an invitation keeps its role when anyone but an admin who has joined leaves" {
  play(() => {
    (admin, (_, mom_id), (_, clerk_id)) =
      (signed_in("admin"), invited("mom"), invited("clerk", :reception))
    ries_code = invite(admin, "Rie", :reception)
    _ = invite(admin, "Cy", :admin)
    expect admin.post_call(Server.people.set_disabled(mom_id, true)).status() == 200
    expect admin.post_call(Server.people.set_role(clerk_id, :guardian)).status() == 200
    admin.send(Server.people.withdraw(id_of(admin, "cy")))
    expect is_at_reception(accept("rie", ries_code))
  })
}
