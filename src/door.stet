// Marking children at the door, as checked out or absent.
import calls { Seen }
import server/backend { Staff, Tx }
import ../share/school_time
import ./access
import ./alerts
import ./conversation
import ./desk
import ./marks
import ./roles { reception_rank }
import ./rows { Mark }
import ./shown { Basis }
import ./standing
import ./state { State }
import ./threads

// A check-out comes with the choice that its button named.
export mutation mark(staff: Staff, edit db: State, edit tx: Tx, seen: Seen<Basis>, given: Mark) {
  spec ids = (seen.value.notice_id, seen.value.child_id)
  spec was = threads.of(old db.entries, ids.0, ids.1)
  claim if succeeds {
    desk.has_acted(old db, db, old tx, seen.value, :marked(given))
  }

  // Just a proper mark is accepted.
  claim if threads.are_numbered(old db.entries)
      and (old db).children.row(ids.1)?.owner == ids.1
      and staff.role >= reception_rank {
    succeeds
      == ((old db).recipients.row(ids) is not none
        and (old db).notices.row(ids.0) is some(notice)
        and notice.wording.has_door
        and not notice.is_cancelled
        and notice.wording.day == school_time.date(old tx.now)
        and seen.value.revision == was.size
        and not marks.is_marked(was)
        and not conversation.has_unread(was)
        and (if given is :checked_out(choice) { standing.by_the_rules(was).choice() == choice }))
  }

  // The harm to avoid is that a child leaves one way when a guardian has asked for another, here or
  // by phone, and reception hasn't decided otherwise since.
  claim if succeeds and threads.are_numbered(old db.entries) and given is :checked_out(choice) {
    every at in 0..was.size {
      if standing.last_word_at(was, at) is some(asked) and asked != choice {
        any later in at + 1..was.size { was[later].act is :decided(it) and it.choice == choice }
      }
    }
  }

  Basis { notice_id, child_id, .. } = seen.value
  (notice, thread) = desk.open_to_act_on(db, staff, seen, tx.now)
  if not notice.wording.has_door {
    fail calls.invalid("Children aren't checked out on this notice.")
  }

  if school_time.date(tx.now) != notice.wording.day {
    fail calls.invalid("Children can only be marked on the notice's day.")
  }

  if marks.current(thread) is not none { fail calls.invalid("This child already has a mark.") }
  if conversation.has_unread(thread) {
    fail calls.invalid("There's an unread message about this child. Please read it first.")
  }

  if given is :checked_out(choice) and standing.of(thread).choice() != choice {
    fail calls.invalid("This child isn't settled on that choice. Record a decision first.")
  }

  db.record(tx, notice_id, child_id, :marked(given))
  reason: alerts.Reason = if given is :absent { :absent } else { :checked_out }
  alerts.tell_guardians(db, edit tx, reason, notice_id, [child_id], mark_position: thread.size)
}

export mutation undo(staff: Staff, edit db: State, edit tx: Tx, seen: Seen<Basis>) {
  spec ids = (seen.value.notice_id, seen.value.child_id)
  claim if succeeds { desk.has_acted(old db, db, old tx, seen.value, :unmarked) }

  // Just a proper undo is accepted.
  claim if threads.are_numbered(old db.entries)
      and (old db).children.row(ids.1)?.owner == ids.1
      and staff.role >= reception_rank {
    succeeds
      == ((old db).recipients.row(ids) is not none
        and (old db).notices.row(ids.0)?.phase(old tx.now) is some(:open | :past_deadline)
        and seen.value.revision == threads.size(old db.entries, ids.0, ids.1)
        and marks.is_marked(threads.of(old db.entries, ids.0, ids.1)))
  }

  Basis { notice_id, child_id, .. } = seen.value
  (_, thread) = desk.open_to_act_on(db, staff, seen, tx.now)
  if marks.current(thread) is none { fail calls.invalid("This child has no mark to undo.") }

  db.record(tx, notice_id, child_id, :unmarked)
  alerts.tell_guardians(db, edit tx, :corrected, notice_id, [child_id])
}
