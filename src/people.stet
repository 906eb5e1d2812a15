// What reception and admins do to other people's accounts. Each can change those of a lower rank,
// and admins can also demote or disable each other. Nobody can change their own, so an admin is
// always left.
//
// Nothing here sets a password or an address, since whoever can do that can sign in as anyone, and
// read what's private to them. People choose their own passwords, by a link that's mailed to them.
import calls { Edit }
import fields
import server/backend { After, Staff, Tx, User }
import server/members { Member }
import server/password_reset
import ./access
import ./account { Contact }
import ./account_mail
import ./guardians
import ./roles { Role, admin_rank, guardian_rank }
import ./rows { Name }
import ./state { database, State }

// If the role went to whoever joined first, a stranger could take over a new server. If no admin
// can sign in, a new ADMIN_EMAIL adds another, who can then disable the old ones.
pub fn add_first_admin() {
  members.add_admin_from_env_with(
    "ADMIN_EMAIL",
    "ADMIN_PASSWORD",
    database,
    Role.admin.rank(),
    (draft, admin) => { draft.state.names.insert(admin.id, "Admin") },
  )
}

pub data Person {
  key id: Text,
  contact: Contact,
  email: Text,
  role: Role,
  is_invited: Bool,
  is_disabled: Bool,
  may_edit: Bool,
  may_change: Bool,
}

pub Person is fields.Fields

export query list(staff: Staff) -> List<Person> {
  (db, user) = (database.state(), User.of_staff(staff))
  database.members().list().items.map(member => Person {
    id: member.id,
    contact: account.contact_of(db, user, member.id),
    email: member.name,
    role: roles.with_rank(member.role),
    is_invited: member.invited,
    is_disabled: member.disabled,
    may_edit: access.may_edit_contact(user, member),
    may_change: access.may_change_account(user, member),
  })
}

export mutation update_contact(
  staff: Staff,
  edit db: State,
  edit tx: Tx,
  id: Text,
  change: Edit<Contact>,
) -> Contact {
  user = User.of_staff(staff)
  member = tx.members.get(id) else fail calls.not_found()
  if not access.may_edit_contact(user, member) {
    fail calls.forbidden("You aren't allowed to do that.")
  }

  contact = change.over(account.contact_of(db, user, id))
  account.save_contact(edit db, id, contact)
  contact
}

// Adds a member, and mails them a link. Checking the mail settings needs a port, which a
// transaction can't use. So this returns `After`, and Invitation's `save` is the transaction.
export mutation invite(_: Staff, name: Name, email: Text, role: Role) -> After<Invitation, ()> {
  account_mail.check_can_send()
  After(Invitation { name, email, role })
}

data Invitation { name: Name, email: Text, role: Role }

Invitation is backend.Change {
  fn save(self, staff: Staff, edit db: State, edit tx: Tx) {
    if @role is not :guardian { roles.check_at_least(staff.role, :admin) }
    if tx.members.by_name(@email) is not none {
      fail calls.invalid("That address already has an account.", field: "email")
    }

    member = password_reset.invite(edit tx, @email, members.as_staff(staff), database)
    give_role(edit tx, staff, member.id, @role)
    db.names.put(member.id, @name)
  }
}

// Mails a new link to someone who hasn't accepted, which ends their old one.
export mutation invite_again(_: Staff, id: Text) -> After<Reinvitation, ()> {
  account_mail.check_can_send()
  After(Reinvitation { id })
}

data Reinvitation { id: Text }

Reinvitation is backend.Change {
  fn save(self, staff: Staff, edit _db: State, edit tx: Tx) {
    member = tx.members.get(@id) else fail calls.not_found()
    _ = password_reset.invite(edit tx, member.name, members.as_staff(staff), database)
  }
}

// Removes someone who hasn't accepted, which ends their link and frees their address. Their name
// stays, since a history may have a call with them.
export mutation withdraw(staff: Staff, edit db: State, edit tx: Tx, id: Text) {
  claim if succeeds {
    every child_id: Text { db.guardians.row((child_id, id)) is none }
  }

  members.withdraw_invitation(edit tx, id, members.as_staff(staff), database)
  guardians.end_guardianships(edit db, edit tx, staff, id, db.children_of(id))
  db.phones.remove(id)
}

// Returns those whose invitations have dropped.
export mutation set_role(
  staff: Staff,
  edit db: State,
  edit tx: Tx,
  id: Text,
  role: Role,
) -> List<Invitee> {
  claim if succeeds and role is not :admin and (old tx).members.get(id) is some(was) {
    if was.role >= admin_rank and not was.invited { are_invitations_dropped(old tx, tx) }
  }

  roles.check_at_least(staff.role, :admin)
  waiting = invitations_to_drop(tx, id, :given_role(role))
  give_role(edit tx, staff, id, role)
  drop_invitations(db, edit tx, staff, waiting)
}

pub fn give_role(edit tx: Tx, staff: Staff, id: Str, role: Role) {
  proved require staff.role >= admin_rank or role is :guardian

  members.set_role(edit tx, id, role.rank(), members.as_staff(staff), database)
}

// For someone who has left. They're signed out, can't sign in, and are no longer anyone's guardian.
// Returns those whose invitations have dropped.
export mutation set_disabled(
  staff: Staff,
  edit db: State,
  edit tx: Tx,
  id: Text,
  is_disabled: Bool,
) -> List<Invitee> {
  claim before members.disable(_, disabled_id, _, _) { is_disabled and disabled_id == id }
  claim if succeeds and is_disabled {
    every child_id: Text { db.guardians.row((child_id, id)) is none }
  }

  claim if succeeds and is_disabled and (old tx).members.get(id) is some(was) {
    if was.role >= admin_rank and not was.invited and not was.disabled {
      are_invitations_dropped(old tx, tx)
    }
  }

  if not is_disabled {
    members.enable(edit tx, id, members.as_staff(staff), database)
    return []
  }

  waiting = invitations_to_drop(tx, id, :disabled)
  members.disable(edit tx, id, members.as_staff(staff), database)
  guardians.end_guardianships(edit db, edit tx, staff, id, db.children_of(id))
  drop_invitations(db, edit tx, staff, waiting)
}

// ## When an admin leaves

type AccountChange = given_role(Role) | disabled

// `member` is the account as it is before the change.
fn is_admin_leaving(member: Member, change: AccountChange) -> Bool {
  member.role >= Role.admin.rank() and not member.invited and match change {
    :given_role(role) => role is not :admin
    :disabled => not member.disabled
  }
}

// The invitations that can't be trusted once this change is made. An admin who leaves may have
// invited another address of their own, and nothing records who sent an invitation or gave its
// role.
fn invitations_to_drop(tx: Tx, id: Str, change: AccountChange) -> List<Member> {
  member = tx.members.get(id) else return []
  if not is_admin_leaving(member, change) { return [] }
  tx.members.list().items.filter(it => it.invited and it.role > Role.guardian.rank())
}

// The address is here too, since whoever sent the invitation chose the name.
pub data Invitee { name: Text, email: Text }

// Their links still work, and nobody's guardianship changes.
fn drop_invitations(db: State, edit tx: Tx, staff: Staff, waiting: [Member]) -> List<Invitee> {
  claim if succeeds {
    every member in waiting { is_made_guardian(tx, member.id) }
  }

  for done, member in waiting {
    invariant every earlier in waiting[..done] { is_made_guardian(tx, earlier.id) }

    give_role(edit tx, staff, member.id, :guardian)
  }

  waiting.map(member => Invitee { name: account.name_of(db, member.id), email: member.name })
}

// Whether each invitation that was waiting with more than a guardian's role has been given that.
spec fn are_invitations_dropped(before: Tx, after: Tx) -> Bool {
  every member in before.members.list().items {
    if member.invited and member.role > guardian_rank { is_made_guardian(after, member.id) }
  }
}

spec fn is_made_guardian(tx: Tx, id: Text) -> Bool {
  tx.members.new_roles().has(members.NewRole { id, role: guardian_rank })
}
