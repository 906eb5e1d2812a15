// What reception sees of the notices that it has sent.
import server/backend { Now, Staff, User }
import ../share/school_time
import ./access
import ./shown { Heading }
import ./state { State }

pub data Summary { heading: Heading, child_count: Int }

// The notices for today and later, with the soonest first.
export query current(staff: Staff, db: State, now: Now) -> List<Summary> {
  ids = db.notices.all_by(it => it.day).from(school_time.date(now)).map(row => row.key())
  ids.map(id => summary(db, User.of_staff(staff), id, now))
}

fn summary(db: State, user: User, id: Str, now: Moment) -> Summary {
  Summary {
    heading: shown.heading(db, user, id, now),
    child_count: access.children_on(db, user, id).size,
  }
}
