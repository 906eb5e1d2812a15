// A notice and its rows, as the page is sent them. Guardians and reception get the same records,
// made from whatever access.stet lets each of them read.
import time { Date }
import server/backend { User }
import ../share/school_time
import ./access
import ./rows { Phase }
import ./state { State }

pub data Heading {
  key id: Text,
  title: Text,
  body: Text,
  choices: List<Text>,
  day: Date,
  is_today: Bool,
  deadline: Moment,
  phase: Phase,
}

pub fn heading(db: State, user: User, id: Str, now: Moment) -> Heading {
  notice = access.notice(db, user, id)
  rows.Wording { title, body, choices, day } = notice.wording
  Heading {
    id,
    title,
    body,
    choices: choices.map(choice => Text(choice)),
    day,
    is_today: day == school_time.date(now),
    deadline: notice.deadline,
    phase: notice.phase(now),
  }
}
