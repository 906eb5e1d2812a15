// Marking children at the door, as checked out or absent.
import calls { Seen }
import server/backend { Staff, Tx, User }
import ../share/school_time
import ./access
import ./desk
import ./marks
import ./rows { Mark }
import ./shown { Basis }
import ./standing
import ./state { State }

// A check-out comes with the choice that its button named.
export mutation mark(staff: Staff, edit db: State, edit tx: Tx, seen: Seen<Basis>, given: Mark) {
  Basis { notice_id, child_id, .. } = seen.value
  wording = desk.notice_to_act_on(db, staff, seen, tx.now).wording
  if not wording.has_door {
    fail calls.invalid("Children aren't checked out on this notice.")
  }

  if school_time.date(tx.now) != wording.day {
    fail calls.invalid("Children can only be marked on the notice's day.")
  }

  thread = access.thread(db, User.of_staff(staff), notice_id, child_id)
  if marks.current(thread) is not none { fail calls.invalid("This child already has a mark.") }
  if shown.has_unread(thread) {
    fail calls.invalid("There's an unread message about this child. Please read it first.")
  }

  if given is :checked_out(choice) and standing.of(thread).choice() != choice {
    fail calls.invalid("This child isn't settled on that choice. Record a decision first.")
  }

  db.record(tx, notice_id, child_id, :marked(given))
}

export mutation undo(staff: Staff, edit db: State, edit tx: Tx, seen: Seen<Basis>) {
  Basis { notice_id, child_id, .. } = seen.value
  _ = desk.notice_to_act_on(db, staff, seen, tx.now)
  if marks.current(access.thread(db, User.of_staff(staff), notice_id, child_id)) is none {
    fail calls.invalid("This child has no mark to undo.")
  }

  db.record(tx, notice_id, child_id, :unmarked)
}
