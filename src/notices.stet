// Sending a notice, and the few changes that reception can make to it afterward.
import calls { Edit }
import time { Date, TimeOfDay }
import server/backend { Staff, Tx, User }
import ../share/school_time
import ./access
import ./alerts
import ./marks
import ./rows { Body, ChoiceLabel, Notice, Title, Wording }
import ./spelling
import ./standing
import ./state { State }

// A date and a time in Japan.
pub data Deadline { day: Date, of_day: TimeOfDay }

pub data NewNotice {
  title: Title,
  body: Body,
  choices: List<ChoiceLabel>,
  day: Date,
  deadline: Deadline,
  child_ids: List<Text>,
  has_door: Bool = false,
}

export mutation send(staff: Staff, edit db: State, edit tx: Tx, notice: NewNotice) -> Text {
  NewNotice { title, body, choices, day, deadline, child_ids, has_door } = notice
  check_day(day, school_time.date(tx.now))
  wording = Wording { title, body, choices: checked_choices(choices), day, has_door }
  due = checked_deadline(deadline, day, tx.now)

  id = tx.new_id()
  db.notices.insert(id, Notice { wording, deadline: due })
  add_recipients(edit db, edit tx, User.of_staff(staff), id, child_ids)
  id
}

// This also reopens a notice whose deadline has passed.
export mutation move_deadline(
  staff: Staff,
  edit db: State,
  edit tx: Tx,
  id: Text,
  change: Edit<Deadline>,
) -> Deadline {
  notice = unclosed(db, staff, id, tx.now)
  saved = Deadline {
    day: school_time.date(notice.deadline),
    of_day: school_time.time_of_day(notice.deadline),
  }

  deadline = change.over(saved)
  db.notices.put(id, Notice {
    ..notice,
    deadline: checked_deadline(deadline, notice.wording.day, tx.now),
  })

  deadline
}

export mutation add_children(
  staff: Staff,
  edit db: State,
  edit tx: Tx,
  id: Text,
  child_ids: List<Text>,
) {
  _ = unclosed(db, staff, id, tx.now)
  add_recipients(edit db, edit tx, User.of_staff(staff), id, child_ids)
}

export mutation cancel(staff: Staff, edit db: State, edit tx: Tx, id: Text) {
  db.notices.put(id, Notice { ..unclosed(db, staff, id, tx.now), is_cancelled: true })
  alerts.tell_guardians(
    db,
    edit tx,
    :cancelled,
    id,
    access.children_on(db, User.of_staff(staff), id),
  )
}

// Mails the guardians of the children who have no answer and no mark, and returns how many
// guardians that is.
export mutation remind(staff: Staff, edit db: State, edit tx: Tx, id: Text) -> Int {
  notice = unclosed(db, staff, id, tx.now)
  if notice.phase(tx.now) is :past_deadline {
    fail calls.invalid("Guardians can no longer answer. Move the deadline first.")
  }

  // Two receptionists may well have the same idea.
  if notice.reminded_at is some(last) and tx.now - last < 10m {
    fail calls.invalid("A reminder was sent less than ten minutes ago.")
  }

  user = User.of_staff(staff)
  awaited = access.children_on(db, user, id).filter(child_id => {
    thread = access.thread(db, user, id, child_id)
    standing.of(thread) is :silent and marks.current(thread) is none
  })

  db.notices.put(id, Notice { ..notice, reminded_at: tx.now })
  alerts.tell_guardians(db, edit tx, :reminder, id, awaited)
}

fn unclosed(db: State, staff: Staff, id: Str, now: Moment) -> Notice {
  notice = access.notice(db, User.of_staff(staff), id)
  notice.check_not_closed(now)
  notice
}

// A day that's further off is likely to have a mistyped year.
fn check_day(day: Date, today: Date) {
  if day < today { fail calls.invalid("That day has passed.", field: "day") }
  if day.day_number() - today.day_number() > 366 {
    fail calls.invalid("Choose a day within 366 days of today.", field: "day")
  }
}

// Leaves out the form's blank lines. Two choices that read alike would make guardians who agree
// seem to differ.
fn checked_choices(typed: [ChoiceLabel]) -> List<ChoiceLabel> {
  choices = typed.filter(choice => not choice.is_blank())
  if not (2 <= choices.size <= 6) {
    fail calls.invalid("Give from two to six choices.", field: "choices")
  }

  if Set.of(choices.map(choice => spelling.as_read(choice))).size < choices.size {
    fail calls.invalid("Two of the choices are the same.", field: "choices")
  }

  choices
}

fn checked_deadline(deadline: Deadline, notice_day: Date, now: Moment) -> Moment {
  spec in_utc = deadline.day.at(deadline.of_day) - 9h
  claim succeeds == (deadline.day <= notice_day and now < in_utc)
  claim if succeeds { result == in_utc }

  if deadline.day > notice_day {
    fail calls.invalid("Replies can't be due after the notice's day.")
  }

  due = school_time.moment(deadline.day, deadline.of_day)
  if due <= now { fail calls.invalid("That deadline has passed.") }
  due
}

fn add_recipients(edit db: State, edit tx: Tx, user: User, notice_id: Str, child_ids: [Text]) {
  if child_ids.is_empty() {
    fail calls.invalid("Choose at least one child.", field: "child_ids")
  }

  added = child_ids.filter(child_id => not db.recipients.has((notice_id, child_id)))
  for child_id in added {
    // The proofs of `State.rules` need to know that this only adds rows, to this notice.
    invariant every ids: (Text, Text) {
      db.recipients.row(ids) == (old db).recipients.row(ids)
        or ((old db).recipients.row(ids) is none and ids.0 == notice_id)
    }

    child = access.child(db, user, child_id)
    if child.has_left {
      fail calls.invalid(`{name} has left the school.`, field: "child_ids")
        .with_value("name", child.name)
    }

    db.recipients.put((notice_id, child_id), ())
  }

  alerts.tell_guardians(db, edit tx, :sent, notice_id, added)
}
