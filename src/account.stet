// Signing in, and a user's own account. Nobody joins by themselves: reception invites each person.
import calls { Edit }
import fields
import server/backend { Password, Session, User }
import server/private_rows { Private }
import ./access
import ./rows { Name, Phone }
import ./state { database, State }

pub fn name_of(db: State, user_id: Str) -> Text { db.names.get(user_id) else "" }

pub data Contact { name: Name, phone: Phone }

pub Contact is fields.Fields

pub fn contact_of(db: State, user: User, person_id: Str) -> Contact {
  Contact { name: db.names.get(person_id) else "?", phone: access.phone(db, user, person_id) }
}

pub fn save_contact(edit db: State, user_id: Str, contact: Contact) {
  db.names.put(user_id, contact.name)
  db.phones.put(user_id, Private(user_id, contact.phone))
}

pub data Me { name: Text, is_guardian: Bool, is_reception: Bool, is_admin: Bool }

export query me(user: User, db: State) -> Me {
  Me {
    name: name_of(db, user.id),
    is_guardian: not db.children_of(user.id).is_empty(),
    is_reception: access.is_reception(user),
    is_admin: access.is_admin(user),
  }
}

export query my_contact(user: User, db: State) -> Contact { contact_of(db, user, user.id) }

// Only reception changes names, or one guardian could pass for another in a child's history.
export mutation set_phone(user: User, edit db: State, change: Edit<Phone>) -> Phone {
  phone = change.over(access.phone(db, user, user.id))
  db.phones.put(user.id, Private(user.id, phone))
  phone
}

export mutation sign_in(edit session: Session, email: Text, password: Password) by anyone {
  safe to repeat

  backend.sign_in(edit session, email, password, database)
}

export mutation change_password(
  edit session: Session,
  user: User,
  old_password: Password,
  new_password: Password,
) {
  backend.change_password(edit session, user, old_password, new_password, database, (_, _) => {})
}
