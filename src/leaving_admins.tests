// What becomes of the invitations that are waiting when an admin is disabled or demoted.
import tasks
import test_tabs { BrowserTab, css }
import server/scenarios { TestClient, anonymous, checkpoint, kill, start, wait }
import ./account
import ./desk
import ./guardians
import ./main { play }
import ./people { Person }
import ./reset
import ./roles { Role }
import ./scenes/accounts { accept, id_of, invite, invite_guardian, invited, mailed_code, signed_in }
import ./scenes/school { enroll }

with scenarios

fn is_at_reception(person: TestClient) -> Bool {
  sees_desk = not (person.send(Server.desk.current()) fails _)
  expect sees_desk == not (person.send(Server.people.list()) fails _)
  sees_desk
}

fn choose(tab: BrowserTab, name: Str, item: Str, confirm: Str) {
  tab.click("Actions for {name}@example.com")
  tab.click(item)
  tab.click(css("dialog button", text: confirm))
}

test "an admin who is disabled or demoted can't come back by an invitation" with test_tabs {
  play(() => {
    (admin, (bo, bo_id), (clerk, _)) =
      (signed_in("admin"), invited("bo", :admin), invited("clerk", :reception))
    var spares_link = invite(bo, "Spare", :admin)
    (ries_link, sora) = (invite(admin, "Rie", :reception), enroll(admin, "Sora", "Grade 5"))
    emis_link = invite_guardian(clerk, sora, "Emi", :mother)

    tab = admin.open_tab("/people")
    (item, confirm) = each(("Disable", "Disable"), ("Change role to Reception", "Change"))
    choose(tab, "bo", item, confirm)
    expect tab.texts(css("tbody tr", showing: "Invited")) == [
      "SpareInvited spare@example.com Guardian",
      "RieInvited rie@example.com Guardian",
      "EmiInvited emi@example.com Guardian",
    ]

    wait(1m)
    expect tab.is_visible(
      "These invitations have dropped to the guardian role: Spare (spare@example.com) and Rie (rie@example.com). You can give each role again."
    )

    tab.close()
    if each(false, true) {
      kill()
      start([])
      wait(10m)
      later = checkpoint()
      anonymous().send(Server.reset.send_link("spare@example.com"))
      spares_link.code = mailed_code("spare", later)
    }

    spare = accept(spares_link)
    expect not is_at_reception(spare)
    _ = admin.send(Server.people.set_role(id_of(admin, "rie"), :reception))
    expect is_at_reception(accept(ries_link))
    expect accept(emis_link).send(Server.account.me()).is_guardian
    expect admin.send(Server.guardians.of_child(sora)).map(it => it.name) == ["Emi"]

    expect admin.send(Server.people.set_disabled(bo_id, false)).is_empty()
    expect not is_at_reception(spare)
  })
}

test "an invitation keeps its role when anyone but an admin who has joined leaves" {
  play(() => {
    (admin, (_, mom_id), (_, clerk_id)) =
      (signed_in("admin"), invited("mom"), invited("clerk", :reception))
    ries_link = invite(admin, "Rie", :reception)
    _ = invite(admin, "Cy", :admin)
    expect admin.send(Server.people.set_disabled(mom_id, true)).is_empty()
    expect admin.send(Server.people.set_role(clerk_id, :guardian)).is_empty()
    admin.send(Server.people.withdraw(id_of(admin, "cy")))
    expect is_at_reception(accept(ries_link))
  })
}

// ## Any accounts, and any changes to them

data Account { role: Role, has_joined: Bool }

type Slot = Int where 0 <= it < 4
type Step = set_role(Role) | disable | enable | withdraw | invite_again

test "a waiting invitation drops just when an admin leaves, and nobody else's role changes" (
  accounts: [Account; 3],
  steps: List<(Slot, Step)>,
) {
  set_time_limit(2m)
  play(() => {
    admin = signed_in("admin")
    var ids: List<Text> = [invited("bo", :admin).1]
    for i, account in accounts {
      link = invite(admin, "p{i}", account.role)
      if account.has_joined { _ = accept(link) }
      ids.push(id_of(admin, "p{i}"))
    }

    // Bo is demoted in the end, so that most runs have an admin who leaves.
    for (slot, step) in steps + [(0, :set_role(:reception))] {
      (id, before) = (ids[slot], admin.send(Server.people.list()))
      reply = match step {
        :set_role(role) => admin.post_call(Server.people.set_role(id, role))
        :disable => admin.post_call(Server.people.set_disabled(id, true))
        :enable => admin.post_call(Server.people.set_disabled(id, false))
        :withdraw => admin.post_call(Server.people.withdraw(id))
        :invite_again => admin.post_call(Server.people.invite_again(id))
      }

      was = before.first_where(it => it.id == id) else continue
      if step is :set_role(_) | :disable | :enable { expect reply.status() == 200 }
      has_left = was.role is :admin and not was.is_invited and match step {
        :set_role(role) => role is not :admin
        :disable => not was.is_disabled
        else => false
      }

      expected = before.filter(it => it.id != id).map(it => Person {
        ..it,
        role: if has_left and it.is_invited { Role.guardian } else { it.role },
      })

      expect admin.send(Server.people.list()).filter(it => it.id != id) == expected
    }
  })
}

test "an invitation that an admin sends as he's removed is refused, or drops" {
  play(() => {
    (admin, (bo, bo_id), is_demotion) =
      (signed_in("admin"), invited("bo", :admin), each(false, true))
    simulate(only: [], () => {
      _ = tasks.map_index(2, i => match (i, is_demotion) {
        (0, _) => bo.post_call(Server.people.invite("Spare", "spare@example.com", :admin))
        (_, true) => admin.post_call(Server.people.set_role(bo_id, :reception))
        (_, false) => admin.post_call(Server.people.set_disabled(bo_id, true))
      })

      expect admin.send(Server.people.list()).all(it => not it.is_invited or it.role is :guardian)
    })
  })
}
