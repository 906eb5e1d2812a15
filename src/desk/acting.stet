// What all of reception's acts have in common, and its replies to messages.
part of desk

// Each thing that reception does about a child begins here, and is refused if the notice is closed
// or the screen hasn't shown the whole thread. Returns that notice and that thread.
pub fn open_to_act_on(
  db: State,
  staff: Staff,
  seen: Seen<Basis>,
  now: Moment,
) -> (Notice, List<Entry>) {
  user = User.of_staff(staff)
  Basis { notice_id, child_id, .. } = seen.value
  notice = access.notice(db, user, notice_id)
  notice.check_not_closed(now)
  thread = access.thread(db, user, notice_id, child_id)
  seen.check_unchanged(
    brought_up_to_date(seen.value, thread),
    "Something new has come in about this child. Please read it, and try again.",
  )

  (notice, thread)
}

// Reception's revision is the size of the child's thread, so anything that comes in during a call
// stops them until they've been shown it.
fn brought_up_to_date(basis: Basis, thread: [Entry]) -> Basis {
  Basis { ..basis, revision: thread.size }
}

// Whether reception had been shown the whole thread, and `act` has been added at its end.
pub spec fn has_acted(before: State, after: State, tx: Tx, basis: Basis, act: Act) -> Bool {
  Basis { notice_id, child_id, revision } = basis
  entry = Entry { author_id: tx.user_id, at: tx.now, act }
  not threads.are_numbered(before.entries)
    or (revision == threads.size(before.entries, notice_id, child_id)
      and threads.has_added(before.entries, after.entries, notice_id, child_id, entry))
}

export mutation reply(staff: Staff, edit db: State, edit tx: Tx, seen: Seen<Basis>, text: Message) {
  claim if succeeds { has_acted(old db, db, old tx, seen.value, :replied(text)) }

  _ = open_to_act_on(db, staff, seen, tx.now)
  Basis { notice_id, child_id, .. } = seen.value
  db.record(tx, notice_id, child_id, :replied(text))
  alerts.tell_guardians(db, edit tx, :replied, notice_id, [child_id])
}

export mutation mark_read(staff: Staff, edit db: State, edit tx: Tx, seen: Seen<Basis>) {
  claim if succeeds { has_acted(old db, db, old tx, seen.value, :read) }

  _ = open_to_act_on(db, staff, seen, tx.now)
  db.record(tx, seen.value.notice_id, seen.value.child_id, :read)
}
