// Who is whose guardian. Reception decides that, since it's what lets someone see a child's rows.
import calls
import server/backend { After, Staff, Tx, User }
import server/members
import server/password_reset
import server/private_rows { Private }
import ./access
import ./account
import ./account_mail
import ./alerts
import ./rows { Entry, Name, Phone, Relation }
import ./standing
import ./state { database, State }
import ./threads

pub data Guardian {
  key id: Text,
  name: Text,
  relation: Relation,
  phone: Text,
  email: Text,
  is_invited: Bool,
}

export query of_child(staff: Staff, child_id: Text) -> List<Guardian> {
  (db, user) = (database.state(), User.of_staff(staff))
  access.guardians(db, user, child_id).map(((id, relation)) => {
    member = database.members().get(id)
    Guardian {
      id,
      name: account.name_of(db, id),
      relation,
      phone: access.phone(db, user, id),
      email: member?.name else "",
      is_invited: member?.invited else false,
    }
  })
}

// For someone who already has an account, such as the parent of an older sibling.
export mutation add(
  staff: Staff,
  edit db: State,
  edit tx: Tx,
  child_id: Text,
  person_id: Text,
  relation: Relation,
) {
  _ = access.child(db, User.of_staff(staff), child_id)
  make_guardian(edit db, tx, child_id, person_id, relation)
}

fn make_guardian(edit db: State, tx: Tx, child_id: Str, person_id: Str, relation: Relation) {
  member = tx.members.get(person_id) else fail calls.not_found()
  if member.disabled {
    fail calls.invalid("That account is disabled.", field: "person_id")
  }

  db.guardians.put((child_id, person_id), relation)
}

pub data Newcomer { name: Name, email: Text, phone: Phone, relation: Relation }

// Makes an account for a child's guardian, and mails them a link to choose its password.
export mutation invite(_: Staff, child_id: Text, newcomer: Newcomer) -> After<Invitation, ()> {
  account_mail.check_can_send()
  After(Invitation { child_id, newcomer })
}

data Invitation { child_id: Text, newcomer: Newcomer }

Invitation is backend.Change {
  fn save(self, staff: Staff, edit db: State, edit tx: Tx) {
    Newcomer { name, email, phone, relation } = @newcomer
    _ = access.child(db, User.of_staff(staff), @child_id)

    // A mistyped address could be another family's, so this never falls back on that account.
    if tx.members.by_name(email) is not none {
      fail calls.invalid("That address already has an account. Choose it by name.", field: "email")
    }

    member = password_reset.invite(edit tx, email, members.as_staff(staff), database)
    account.save_contact(edit db, member.id, account.Contact { name, phone })
    make_guardian(edit db, tx, @child_id, member.id, relation)
  }
}

export mutation remove(staff: Staff, edit db: State, edit tx: Tx, child_id: Text, person_id: Text) {
  end_guardianships(edit db, edit tx, staff, person_id, [child_id])
}

// A child mustn't be handed over on the word of someone who is no longer their guardian. So this
// withdraws what that person has said too, wherever they still matter, and tells the other
// guardians if that changes the plan.
pub fn end_guardianships(
  edit db: State,
  edit tx: Tx,
  staff: Staff,
  person_id: Str,
  child_ids: [Text],
) {
  spec withdrawal = Entry { author_id: old tx.user_id, at: old tx.now, act: :withdrew(person_id) }

  // It ends just these guardianships, and leaves nothing of theirs that counts.
  claim if succeeds {
    every ids: (Text, Text) {
      is_ended = ids.1 == person_id and child_ids.has(ids.0)
      db.guardians.row(ids) == if is_ended { none } else { (old db).guardians.row(ids) }
    }
  }

  claim if succeeds and threads.are_numbered(old db.entries) {
    threads.are_numbered(db.entries) and every child_id in child_ids {
      every notice_id: Text { not db.still_hears(person_id, notice_id, child_id, tx.now) }
    }
  }

  // All that it records is that withdrawal, for these children, on notices that aren't closed.
  claim if succeeds {
    every key: threads.Key {
      identical(db.entries.row(key), (old db).entries.row(key))
        or ((old db).entries.row(key) is none
          and identical(db.entries.row(key), some(Private(key.1, withdrawal)))
          and child_ids.has(key.1)
          and db.recipients.row((key.0, key.1)) is not none
          and db.notices.row(key.0)?.phase(tx.now) is some(:open | :past_deadline))
    }
  }

  // Every new entry is a withdrawal. The proof about a guardian's allowance needs that in this
  // form.
  claim if succeeds {
    every key: threads.Key {
      if db.entries.row(key) is some(stored)
          and stored.read(private_rows.read_as(key.1)) is some(entry)
          and entry.act is not :withdrew(_) {
        identical(db.entries.row(key), (old db).entries.row(key))
      }
    }
  }

  // Wherever that changes a child's outcome, their remaining guardians are mailed.
  claim if succeeds and threads.are_numbered(old db.entries) {
    every ids: (Text, Text) {
      has_same_outcome(old db, db, ids)
        or alerts.are_told(db, old tx.user_id, :changed, ids.0, ids.1)
    }
  }

  (before, user) = (copy db, User.of_staff(staff))
  heard = where_still_heard(db, user, person_id, child_ids, tx.now)
  for done, (notice_id, child_id) in heard {
    invariant every key: threads.Key {
      identical(db.entries.row(key), (old db).entries.row(key))
        or ((old db).entries.row(key) is none
          and identical(db.entries.row(key), some(Private(key.1, withdrawal)))
          and heard.has((key.0, key.1)))
    }

    invariant if threads.are_numbered(old db.entries) {
      threads.are_numbered(db.entries) and every ids: (Text, Text) {
        if standing.has_say(person_id, threads.of(db.entries, ids.0, ids.1)) {
          standing.has_say(person_id, threads.of(old db.entries, ids.0, ids.1))
            and not heard[..done].has(ids)
        }
      }
    }

    proof standing.say_after(person_id, threads.of(db.entries, notice_id, child_id), withdrawal)
    db.record(tx, notice_id, child_id, :withdrew(person_id))
  }

  for child_id in child_ids { db.guardians.remove((child_id, person_id)) }
  tell_of_changes(before, db, edit tx, user, heard)
}

// Mails the guardians of each of these children whose outcome has changed, once for each notice.
fn tell_of_changes(before: State, after: State, edit tx: Tx, user: User, touched: [(Text, Text)]) {
  claim if succeeds
      and threads.are_numbered(before.entries)
      and threads.are_numbered(after.entries) {
    every ids in touched {
      has_same_outcome(before, after, ids)
        or alerts.are_told(after, old tx.user_id, :changed, ids.0, ids.1)
    }
  }

  changed = touched.filter(((notice_id, child_id)) => {
    was = standing.of(access.thread(before, user, notice_id, child_id))
    not standing.of(access.thread(after, user, notice_id, child_id)).has_outcome_of(was)
  })

  prove if threads.are_numbered(before.entries) and threads.are_numbered(after.entries) {
    every ids in touched { has_same_outcome(before, after, ids) or changed.has(ids) }
  }

  notice_ids = Set.of(changed.map(ids => ids.0))
  for notice_id in notice_ids {
    invariant every ids in changed {
      _rest.has(ids.0) or alerts.are_told(after, old tx.user_id, :changed, ids.0, ids.1)
    }

    child_ids = changed.filter(ids => ids.0 == notice_id).map(ids => ids.1)
    alerts.tell_guardians(after, edit tx, :changed, notice_id, child_ids)
  }
}

// Whether the child is silent, unsettled or settled on a choice on that notice, just as they were.
spec fn has_same_outcome(before: State, after: State, ids: (Text, Text)) -> Bool {
  was = standing.by_the_rules(threads.of(before.entries, ids.0, ids.1))
  now = standing.by_the_rules(threads.of(after.entries, ids.0, ids.1))
  was.choice() == now.choice() and (was is :silent) == (now is :silent)
}

// The notice and the child wherever a guardian has an answer or a call that hasn't been withdrawn,
// unless that notice is closed.
fn where_still_heard(
  db: State,
  user: User,
  person_id: Str,
  child_ids: [Text],
  now: Moment,
) -> List<(Text, Text)> {
  claim if succeeds {
    every ids in result {
      child_ids.has(ids.1)
        and db.recipients.row(ids) is not none
        and db.notices.row(ids.0)?.phase(now) is some(:open | :past_deadline)
    }
  }

  claim if succeeds and threads.are_numbered(db.entries) {
    every child_id in child_ids { lists_all(result, db, person_id, child_id, now) }
  }

  var found = List<(Text, Text)>()
  for done, child_id in child_ids {
    invariant if threads.are_numbered(db.entries) {
      every earlier in child_ids[..done] { lists_all(found, db, person_id, earlier, now) }
    }

    notice_ids = db.notices_about(child_id)
    for read_so_far, notice_id in notice_ids {
      invariant if threads.are_numbered(db.entries) {
        (every earlier in child_ids[..done] { lists_all(found, db, person_id, earlier, now) })
          and every earlier in notice_ids[..read_so_far] {
            if db.still_hears(person_id, earlier, child_id, now) { found.has((earlier, child_id)) }
          }
      }

      if access.notice(db, user, notice_id).phase(now) is :closed | :cancelled { continue }
      if standing.has_spoken(person_id, access.thread(db, user, notice_id, child_id)) {
        found.push((notice_id, child_id))
      }
    }
  }

  found
}

spec fn lists_all(
  found: [(Text, Text)],
  db: State,
  person_id: Str,
  child_id: Text,
  now: Moment,
) -> Bool {
  every notice_id: Text {
    if db.still_hears(person_id, notice_id, child_id, now) { found.has((notice_id, child_id)) }
  }
}
