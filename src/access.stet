// Who may see what. Queries and mutations get their rows from these functions, and don't test the
// user themselves.
import calls
import server/backend { User }
import server/members { Member }
import server/private_rows { Private }
import ./marks
import ./roles { Role, reception_rank }
import ./rows { Child, Entry, Notice, Phone, Relation }
import ./standing
import ./state { State }
import ./threads

pub fn is_reception(user: User) -> Bool { user.role >= Role.reception.rank() }
pub fn is_admin(user: User) -> Bool { user.role >= Role.admin.rank() }

// Returns what's in one of a child's rows, or none if `user` may not see that child.
pub fn open<T>(db: State, user: User, stored: Private<T>) -> read T? {
  from stored

  claim (result is not none)
    == (user.role >= reception_rank or db.guardians.row((stored.owner, user.id)) is not none)

  if not (is_reception(user) or db.is_guardian(user.id, stored.owner)) { return none }
  stored.read(private_rows.read_as(stored.owner))
}

// Someone else's child is refused in the same words as one who doesn't exist.
pub fn child(db: State, user: User, id: Str) -> Child {
  if db.children.get(id) is some(stored) and open(db, user, stored) is some(found) { return found }
  fail calls.not_found()
}

// A child's guardians, by their ids. They may know of each other.
pub fn guardians(db: State, user: User, child_id: Str) -> List<(Text, Relation)> {
  _ = child(db, user, child_id)
  db.guardians.all().under(child_id).map(row => (row.key().1, row.value()))
}

// Guardians may not be on speaking terms, so only reception sees another person's number.
pub fn phone(db: State, user: User, person_id: Str) -> Phone {
  claim result.is_empty() or user.role >= reception_rank or user.id == person_id

  if not is_reception(user) and user.id != person_id { return "" }
  stored = db.phones.get(person_id) else return ""
  stored.read(private_rows.read_as(person_id)) else ""
}

// The children on a notice whom `user` may see.
pub fn children_on(db: State, user: User, notice_id: Str) -> List<Text> {
  claim result.all_distinct(child_id => child_id)
  claim every child_id: Text {
    result.has(child_id)
      == (db.recipients.row((notice_id, child_id)) is not none
        and (user.role >= reception_rank or db.guardians.row((child_id, user.id)) is not none))
  }

  if is_reception(user) {
    return db.recipients.all().under(notice_id).keys().map(ids => ids.1)
  }

  own_children_on(db, user, notice_id)
}

// The user's own children on a notice. Someone at reception may have children here too.
pub fn own_children_on(db: State, user: User, notice_id: Str) -> List<Text> {
  claim result.all_distinct(child_id => child_id)
  claim every child_id: Text {
    result.has(child_id)
      == (db.guardians.row((child_id, user.id)) is not none
        and db.recipients.row((notice_id, child_id)) is not none)
  }

  db.children_of(user.id).filter(child_id => db.recipients.has((notice_id, child_id)))
}

// A guardian can't tell a notice for other families from one that doesn't exist.
pub fn notice(db: State, user: User, id: Str) -> Notice {
  claim if succeeds and user.role < reception_rank {
    any child_id: Text {
      db.guardians.row((child_id, user.id)) is not none
        and db.recipients.row((id, child_id)) is not none
    }
  }

  claim if succeeds { db.notices.row(id) == result }
  claim if fails and db.notices.row(id) is not none {
    user.role < reception_rank and every child_id: Text {
      db.guardians.row((child_id, user.id)) is none or db.recipients.row((id, child_id)) is none
    }
  }

  if not is_reception(user) and own_children_on(db, user, id).is_empty() { fail calls.not_found() }
  db.notices.get(id) else fail calls.not_found()
}

// The notices that concern any of the user's own children, each once.
pub fn own_notices(db: State, user: User) -> Set<Text> {
  claim every id: Text { result.has(id) == db.concerns(id, user.id) }

  Set.of(db.children_of(user.id).flat_map(child_id => db.notices_about(child_id)))
}

// Every entry about a child on a notice, oldest first.
pub fn thread(db: State, user: User, notice_id: Str, child_id: Str) -> List<Entry> {
  claim if succeeds { db.recipients.row((notice_id, child_id)) is not none }
  claim if succeeds and threads.are_numbered(db.entries) {
    identical(result, threads.of(db.entries, notice_id, child_id))
  }

  // It opens for just the child's guardians and reception.
  claim if threads.are_numbered(db.entries) and db.children.row(child_id)?.owner == child_id {
    succeeds
      == (db.recipients.row((notice_id, child_id)) is not none
        and (user.role >= reception_rank or db.guardians.row((child_id, user.id)) is not none))
  }

  _ = child(db, user, child_id)
  if not db.recipients.has((notice_id, child_id)) { fail calls.not_found() }
  unopened_thread(db, notice_id, child_id)
    .map(stored => open(db, user, stored) else fail calls.not_found())
}

// For the mail, which goes with nobody signed in. It says nothing of a child who isn't theirs.
pub fn is_own_and_silent(db: State, person_id: Str, notice_id: Str, child_id: Str) -> Bool {
  spec is_own = db.guardians.row((child_id, person_id)) is not none
  claim if result { is_own }
  claim if is_own and threads.are_numbered(db.entries) {
    result == (standing.by_the_rules(threads.of(db.entries, notice_id, child_id)) is :silent)
  }

  db.is_guardian(person_id, child_id)
    and standing.of(thread_for_mail(db, notice_id, child_id)) is :silent
}

// Also for the mail. It gives the place of the mark that stands, and not what that mark is.
pub fn own_mark_position(db: State, person_id: Str, notice_id: Str, child_id: Str) -> Int? {
  spec is_own = db.guardians.row((child_id, person_id)) is not none
  claim if result is not none { is_own }
  claim if is_own and threads.are_numbered(db.entries) {
    result == marks.current(threads.of(db.entries, notice_id, child_id))?.position
  }

  if not db.is_guardian(person_id, child_id) { return none }
  marks.current(thread_for_mail(db, notice_id, child_id))?.position
}

// This tests nobody, so main.stet lets only the two functions above call it.
fn thread_for_mail(db: State, notice_id: Str, child_id: Str) -> List<Entry> {
  claim if threads.are_numbered(db.entries) {
    identical(result, threads.of(db.entries, notice_id, child_id))
  }

  unopened_thread(db, notice_id, child_id).map(stored => {
    stored.read(private_rows.read_as(child_id))
      else panic("an entry belongs to the child in its key")
  })
}

fn unopened_thread(db: State, notice_id: Str, child_id: Str) -> List<Private<Entry>> {
  claim if threads.are_numbered(db.entries) {
    result.size == threads.size(db.entries, notice_id, child_id) and every i in 0..result.size {
      identical(db.entries.row((notice_id, child_id, i)), some(result[i]))
    }
  }

  found = db.entries.all().under((notice_id, child_id)).to_list()
  prove if threads.are_numbered(db.entries) {
    every i in 0..found.size { found[i].0 == (notice_id, child_id, i) }
  } by {
    prove every i in 1..found.size { found[i - 1].0.2 < found[i].0.2 }
    prove found.size == threads.size(db.entries, notice_id, child_id)
    prove every row in found {
      row.0.0 == notice_id and row.0.1 == child_id and db.entries.row(row.0) is not none
    }

    prove every row in found { 0 <= row.0.2 < found.size }
    threads.counts_up(found.map(row => row.0))
  }

  found.map(((_, stored)) => stored)
}

// Reception can see every child, but may answer only for its own.
pub fn check_guardian(db: State, user: User, child_id: Str) {
  if not db.is_guardian(user.id, child_id) {
    fail calls.not_found("You aren't listed as this child's guardian. Please ask reception.")
  }
}

// Admins can change each other's roles, but nobody can change their own.
pub fn may_change_account(user: User, member: Member) -> Bool {
  member.role < user.role or (member.role == user.role and is_admin(user) and member.id != user.id)
}

pub fn may_edit_contact(user: User, member: Member) -> Bool {
  is_reception(user) and (member.id == user.id or may_change_account(user, member))
}
