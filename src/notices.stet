// Sending a notice, which only reception does.
import calls
import time { Date, TimeOfDay }
import unicode
import server/backend { Staff, Tx, User }
import ../share/school_time
import ./access
import ./rows { Body, ChoiceLabel, Notice, Title, Wording }
import ./state { State }

pub data NewNotice {
  title: Title,
  body: Body,
  choices: List<ChoiceLabel>,
  day: Date,
  deadline_day: Date,
  deadline_time: TimeOfDay,
  child_ids: List<Text>,
}

export mutation send(staff: Staff, edit db: State, edit tx: Tx, notice: NewNotice) -> Text {
  NewNotice { title, body, choices, day, deadline_day, deadline_time, child_ids } = notice
  if day < school_time.date(tx.now) { fail calls.invalid("That day has passed.", field: "day") }
  wording = Wording { title, body, choices: checked_choices(choices), day }
  deadline = checked_deadline(deadline_day, deadline_time, day, tx.now)

  id = tx.new_id()
  db.notices.insert(id, Notice { wording, deadline, sent_at: tx.now })
  add_recipients(edit db, User.of_staff(staff), id, child_ids)
  id
}

// Leaves out the form's blank lines. Two choices that read alike would make guardians who agree
// seem to differ.
fn checked_choices(typed: [ChoiceLabel]) -> List<ChoiceLabel> {
  choices = typed.filter(choice => not choice.is_blank())
  if not (2 <= choices.size <= 6) {
    fail calls.invalid("Give from two to six choices.", field: "choices")
  }

  if Set.of(choices.map(choice => unicode.name_key(choice))).size < choices.size {
    fail calls.invalid("Two of the choices are the same.", field: "choices")
  }

  choices
}

fn checked_deadline(day: Date, of_day: TimeOfDay, notice_day: Date, now: Moment) -> Moment {
  if day > notice_day {
    fail calls.invalid("Replies can't be due after the notice's day.", field: "deadline_day")
  }

  deadline = school_time.moment(day, of_day)
  if deadline <= now {
    fail calls.invalid("That time has passed.", field: "deadline_time")
  }

  deadline
}

fn add_recipients(edit db: State, user: User, notice_id: Str, child_ids: [Text]) {
  if child_ids.is_empty() {
    fail calls.invalid("Choose at least one child.", field: "child_ids")
  }

  for child_id in child_ids {
    child = access.child(db, user, child_id)
    if child.has_left {
      fail calls.invalid(`{name} has left the school.`, field: "child_ids")
        .with_value("name", child.name)
    }

    db.recipients.put((notice_id, child_id), ())
  }
}
