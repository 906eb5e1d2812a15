// Who is whose guardian. Reception decides that, since it's what lets someone see a child's rows.
import calls
import server/backend { After, Staff, Tx, User }
import server/members
import server/password_reset
import ./access
import ./account
import ./account_mail
import ./rows { Name, Phone, Relation }
import ./standing
import ./state { database, State }

pub data Guardian {
  key id: Text,
  name: Text,
  relation: Relation,
  phone: Text,
  email: Text,
  is_invited: Bool,
}

export query of_child(staff: Staff, child_id: Text) -> List<Guardian> {
  (db, user) = (database.state(), User.of_staff(staff))
  access.guardians(db, user, child_id).map(((id, relation)) => {
    member = database.members().get(id)
    Guardian {
      id,
      name: account.name_of(db, id),
      relation,
      phone: access.phone(db, user, id),
      email: member?.name else "",
      is_invited: member?.invited else false,
    }
  })
}

// For someone who already has an account, such as the parent of an older sibling.
export mutation add(
  staff: Staff,
  edit db: State,
  edit tx: Tx,
  child_id: Text,
  person_id: Text,
  relation: Relation,
) {
  _ = access.child(db, User.of_staff(staff), child_id)
  member = tx.members.get(person_id) else fail calls.not_found()
  if member.disabled {
    fail calls.invalid("That account is disabled.", field: "person_id")
  }

  db.guardians.put((child_id, person_id), relation)
}

pub data Newcomer { name: Name, email: Text, phone: Phone, relation: Relation }

// Makes an account for a child's guardian, and mails them a link to choose its password.
export mutation invite(_: Staff, child_id: Text, newcomer: Newcomer) -> After<Invitation, ()> {
  account_mail.check_can_send()
  After(Invitation { child_id, newcomer })
}

data Invitation { child_id: Text, newcomer: Newcomer }

Invitation is backend.Change {
  fn save(self, staff: Staff, edit db: State, edit tx: Tx) {
    Newcomer { name, email, phone, relation } = @newcomer
    _ = access.child(db, User.of_staff(staff), @child_id)

    // A mistyped address could be another family's, so this never falls back on that account.
    if tx.members.by_name(email) is not none {
      fail calls.invalid("That address already has an account. Choose it by name.", field: "email")
    }

    member = password_reset.invite(edit tx, email, members.as_staff(staff), database)
    account.save_contact(edit db, member.id, account.Contact { name, phone })
    db.guardians.put((@child_id, member.id), relation)
  }
}

export mutation remove(staff: Staff, edit db: State, edit tx: Tx, child_id: Text, person_id: Text) {
  end_guardianship(edit db, edit tx, staff, child_id, person_id)
}

// For someone whose account is being disabled or removed.
pub fn remove_from_every_child(edit db: State, edit tx: Tx, staff: Staff, person_id: Str) {
  for child_id in db.children_of(person_id) {
    end_guardianship(edit db, edit tx, staff, child_id, person_id)
  }
}

// A child mustn't be handed over on the word of someone who is no longer their guardian. So this
// withdraws that person's answers too, wherever they still matter.
fn end_guardianship(edit db: State, edit tx: Tx, staff: Staff, child_id: Str, person_id: Str) {
  user = User.of_staff(staff)
  for notice_id in db.notices_about(child_id) {
    if access.notice(db, user, notice_id).phase(tx.now) is :closed | :cancelled { continue }
    answers = standing.current_answers(access.thread(db, user, notice_id, child_id))
    if answers.any(answer => answer.guardian_id == person_id) {
      db.record(edit tx, notice_id, child_id, :withdrew(person_id))
    }
  }

  db.guardians.remove((child_id, person_id))
}
