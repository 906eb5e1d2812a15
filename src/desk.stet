// What reception sees of the notices that it has sent, and the decisions that it records.
import calls { Seen }
import server/backend { Now, Staff, Tx, User }
import ../share/school_time
import ./access
import ./rows { Decision, Note }
import ./shown { Basis, Heading, Row }
import ./standing
import ./state { State }
import ./tally { Tally }

pub data Summary { heading: Heading, tally: Tally }

// The notices for today and later, with the soonest first.
export query current(staff: Staff, db: State, now: Now) -> List<Summary> {
  ids = db.notices.all_by(it => it.day).from(school_time.date(now)).map(row => row.key())
  ids.map(id => summary(db, User.of_staff(staff), id, now))
}

fn summary(db: State, user: User, id: Str, now: Moment) -> Summary {
  heading = shown.heading(db, user, id, now)
  standings = access.children_on(db, user, id)
    .map(child_id => standing.of(access.thread(db, user, id, child_id)))
  Summary { heading, tally: tally.of(standings, heading.choices.size) }
}

pub data Board { heading: Heading, tally: Tally, rows: List<Row> }

export query board(staff: Staff, db: State, now: Now, id: Text) -> Board {
  user = User.of_staff(staff)
  heading = shown.heading(db, user, id, now)
  all_rows = access.children_on(db, user, id)
    .map(child_id => shown.row(db, user, child_id, access.thread(db, user, id, child_id)))
  Board {
    heading,
    tally: tally.of(all_rows.map(row => row.standing), heading.choices.size),
    rows: all_rows,
  }
}

// Records what was settled by phone. `seen`'s revision is the size of the row's history, so an
// answer that comes during the call stops this until it has been read.
export mutation decide(
  staff: Staff,
  edit db: State,
  edit tx: Tx,
  seen: Seen<Basis>,
  choice: Int,
  spoke_with: Text?,
  note: Note,
) {
  user = User.of_staff(staff)
  Basis { notice_id, child_id, .. } = seen.value
  notice = access.notice(db, user, notice_id)
  notice.check_not_closed(tx.now)
  notice.check_offers(choice)
  check_up_to_date(db, user, seen)
  if spoke_with is some(guardian_id) and not db.is_guardian(guardian_id, child_id) {
    fail calls.invalid("They're no longer this child's guardian.", field: "spoke_with")
  }

  db.record(edit tx, notice_id, child_id, :decided(Decision { choice, spoke_with, note }))
}

fn check_up_to_date(db: State, user: User, seen: Seen<Basis>) {
  Basis { notice_id, child_id, .. } = seen.value
  revision = access.thread(db, user, notice_id, child_id).size
  seen.check_unchanged(
    Basis { notice_id, child_id, revision },
    "Something new has come in about this child. Please read it, and try again.",
  )
}
