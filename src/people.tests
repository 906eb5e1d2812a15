import test_tabs { css }
import server/scenarios { anonymous, checkpoint, wait }
import ./account { Contact }
import ./main { play }
import ./people
import ./reset
import ./scenes/accounts { id_of, invited, mailed_code, signed_in }
import ./scenes/actions { own_row }
import ./scenes/school { open_school }

test "an admin invites someone to reception, demotes them, and disables them"
    with scenarios, test_tabs {
  play(() => {
    (office, since) = (signed_in("admin").open_tab("/children"), checkpoint())
    office.click("People")
    office.click("Invite a colleague")
    office.type(css("[name=name]"), "ann")
    office.type(css("[name=email]"), "ann@example.com")
    office.click("Send invitation")
    anonymous().send(Server.reset.set_password(mailed_code("ann", since), "a-password"))

    ann = signed_in("ann")
    expect ann.send(Server.people.list()).size == 2
    office.click("Actions for ann@example.com")
    office.click("Change role to Guardian")
    office.click("Change")
    expect ann.send(Server.people.list()) fails e and e.kind is :forbidden
    office.click("Actions for ann@example.com")
    office.click("Disable")
    office.click(css("dialog button", text: "Disable"))
    expect ann.send(Server.people.list()) fails e and e.kind is :signed_out
  })
}

test "reception can't give a role, or change its equals or an admin" with scenarios {
  play(() => {
    ((ann, _), _) = (invited("ann", :reception), invited("bo", :reception))
    inviting = Server.people.invite("cy", "cy@example.com", :reception)
    expect ann.send(inviting) fails e and e.kind is :forbidden
    for person in ann.send(Server.people.list()) {
      expect ann.send(Server.people.set_disabled(person.id, true)) fails e and e.kind is :forbidden
    }
  })
}

test "an admin can disable another, even the first, but not themselves" with scenarios {
  play(() => {
    ((ann, ann_id), first) = (invited("ann", :admin), signed_in("admin"))
    _ = ann.send(Server.people.set_disabled(id_of(ann, "admin"), true))
    expect first.send(Server.people.list()) fails e and e.kind is :signed_out
    expect ann.send(Server.people.set_disabled(ann_id, true)) fails e and e.kind is :forbidden
  })
}

test "a guardian and reception both keep a phone number, which other guardians can't see"
    with scenarios, test_tabs {
  play(() => {
    school = open_school()
    fathers = school.ken.open_tab("/account")
    expect fathers.value("Your phone number") == "090-2222-2222"
    fathers.type("Your phone number", "080-4444-4444")
    fathers.click("Save")

    office = school.office.open_tab("/people")
    expect office.texts(css(".phone")) == ["090-1111-1111", "080-4444-4444", "090-3333-3333"]
    office.click("Actions for ken@example.com")
    office.click("Edit name and phone")
    office.type(css("dialog input:not([type=tel])"), "Kenichi")
    office.click("Save")
    seen_by_yuko = own_row(school.yuko, school.hana).row.guardians.map(it => "{it.name}:{it.phone}")
    expect seen_by_yuko.sorted() == ["Kenichi:", "Yuko:090-1111-1111"]
  })
}

test "reception can rename itself, but not a colleague or an admin" with scenarios {
  play(() => {
    ((ann, ann_id), _) = (invited("ann", :reception), invited("bo", :reception))
    for person in ann.send(Server.people.list()) {
      change = Edit.of(person.contact, Contact { name: "Anna", phone: "" })
      is_refused = ann.send(Server.people.update_contact(person.id, change)) fails _
      expect is_refused == (person.id != ann_id) and person.may_edit != is_refused
    }
  })
}

test "an invitation can be sent again or withdrawn" with scenarios, test_tabs {
  play(() => {
    (admin, first) = (signed_in("admin"), checkpoint())
    admin.send(Server.people.invite("Ann", "ann@example.com", :guardian))
    (old_code, office, second) =
      (mailed_code("ann", first), admin.open_tab("/people"), checkpoint())
    office.click("Actions for ann@example.com")
    office.click("Send the invitation again")
    expect mailed_code("ann", second) != old_code
    office.click("Actions for ann@example.com")
    office.click("Withdraw the invitation")
    office.click(css("dialog button", text: "Withdraw the invitation"))
    expect admin.send(Server.people.list()).size == 1
  })
}

test "sending an invitation again undoes nothing that crosses with it" with scenarios, test_tabs {
  play(() => {
    (admin, (bo, _)) = (signed_in("admin"), invited("bo", :admin))
    admin.send(Server.people.invite("Ann", "ann@example.com", :admin))
    (ann_id, office) = (id_of(bo, "ann"), admin.open_tab("/people"))
    office.click("Actions for ann@example.com")
    office.set_network(:late_request(1s))
    office.click("Send the invitation again")

    renaming = Edit.of(Contact { name: "Ann", phone: "" }, Contact { name: "Anna", phone: "" })
    match each(0..3) {
      0 => _ = bo.send(Server.people.set_role(ann_id, :guardian))
      1 => _ = bo.send(Server.people.update_contact(ann_id, renaming))
      else => bo.send(Server.people.withdraw(ann_id))
    }

    everyone = bo.send(Server.people.list())
    wait(5s)
    expect bo.send(Server.people.list()) == everyone
  })
}

test "reception can invite a guardian again, but not a colleague or someone who has accepted"
    with scenarios {
  play(() => {
    (admin, (ann, _), (_, mom_id)) =
      (signed_in("admin"), invited("ann", :reception), invited("mom"))
    admin.send(Server.people.invite("Gran", "gran@example.com", :guardian))
    admin.send(Server.people.invite("Bo", "bo@example.com", :reception))
    ann.send(Server.people.invite_again(id_of(ann, "gran")))
    expect ann.send(Server.people.invite_again(id_of(ann, "bo"))) fails e and e.kind is :forbidden
    expect ann.send(Server.people.invite_again(mom_id)) fails e and e.kind is :invalid
  })
}

test "a new invitation changes nobody who already has the address" with scenarios {
  play(() => {
    admin = signed_in("admin")
    admin.send(Server.people.invite("Gran", "gran@example.com", :guardian))
    everyone = admin.send(Server.people.list())
    email: Text = each("gran@example.com", "Gran@example.com", "admin@example.com")
    expect admin.send(Server.people.invite("Clerk", email, :reception)) fails e
      and e.field == "email"
    expect admin.send(Server.people.list()) == everyone
  })
}
