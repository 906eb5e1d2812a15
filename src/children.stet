// The school's roster, which only reception sees and keeps.
import calls { Edit }
import fields
import unicode
import server/backend { Staff, Tx, User }
import server/private_rows { Private }
import ./access
import ./account
import ./rows { Child, ClassName, Name, Reading }
import ./spelling
import ./state { State }

pub data Details { name: Name, reading: Reading, class_name: ClassName, has_left: Bool = false }

// Children are in one class if they have the same `class_key`, however its name is spelled.
pub data ListedChild { key id: Text, details: Details, class_key: Text, guardian_names: List<Text> }

pub ListedChild is fields.Fields
pub Details is fields.Fields

// Gives everyone by class, and then in the order of their readings.
export query list(staff: Staff, db: State) -> List<ListedChild> {
  user = User.of_staff(staff)
  var listed = db.children.all().keys().map(id => describe(db, user, id))
  listed.sort_by(it => (it.class_key[..], it.details.reading[..], it.details.name[..]))
  listed
}

export query one(staff: Staff, db: State, id: Text) -> ListedChild {
  describe(db, User.of_staff(staff), id)
}

export mutation add(_: Staff, edit db: State, edit tx: Tx, details: Details) -> Text {
  id = tx.new_id()
  db.children.insert(id, Private(id, tidied(details)))
  id
}

export mutation update(staff: Staff, edit db: State, id: Text, change: Edit<Details>) -> Details {
  child = tidied(change.over(details_of(access.child(db, User.of_staff(staff), id))))
  db.children.put(id, Private(id, child))
  details_of(child)
}

fn describe(db: State, user: User, id: Str) -> ListedChild {
  child = access.child(db, user, id)
  ListedChild {
    id,
    details: details_of(child),
    class_key: spelling.as_read(child.class_name),
    guardian_names: access.guardians(db, user, id).map(it => account.name_of(db, it.0)),
  }
}

fn details_of(child: Child) -> Details {
  Child { name, reading, class_name, has_left } = child
  Details { name, reading, class_name, has_left }
}

// A Japanese keyboard types wide spaces, so this trims those too.
fn tidied(details: Details) -> Child {
  Details { name, reading, class_name, has_left } = details
  Child {
    name: Name.of(Text(unicode.trim(name))) else name,
    reading: Reading.of(Text(unicode.trim(reading))) else reading,
    class_name: ClassName.of(Text(unicode.trim(class_name))) else class_name,
    has_left,
  }
}
