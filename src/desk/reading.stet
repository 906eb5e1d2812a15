// What reception sees of the notices that it has sent.
part of desk

// `unread` counts the children about whom there's a message that reception hasn't read.
pub data Summary { heading: Heading, tally: Tally, door: DoorTally, unread: Int }

// The notices for today and later, with the soonest first.
export query current(staff: Staff, db: State, now: Now) -> List<Summary> {
  claim if succeeds and threads.are_numbered(db.entries) and staff.role >= reception_rank {
    every it in result { it.is_counted_right(db) }
  }

  ids = db.notices.all_by(it => it.day).from(school_time.date(now)).map(row => row.key())
  ids.map(id => summary(db, User.of_staff(staff), id, now))
}

// The notices for days that have passed, with the latest first.
export query earlier(staff: Staff, db: State, now: Now, page: Int) -> Page<Summary> {
  claim if succeeds and threads.are_numbered(db.entries) and staff.role >= reception_rank {
    every it in result.items { it.is_counted_right(db) }
  }

  ids = db.notices.all_by(it => it.day).before(school_time.date(now)).map(row => row.key())
  paging.page_of(ids.reversed(), page, id => summary(db, User.of_staff(staff), id, now))
}

fn summary(db: State, user: User, id: Str, now: Moment) -> Summary {
  claim if succeeds and threads.are_numbered(db.entries) and user.role >= reception_rank {
    result.heading.id == id and result.is_counted_right(db)
  }

  heading = shown.heading(db, user, id, now)
  child_ids = access.children_on(db, user, id)
  all_threads = child_ids.map(child_id => access.thread(db, user, id, child_id))
  standings = all_threads.map(thread => standing.of(thread))
  prove if threads.are_numbered(db.entries) {
    identical(standings, standings_of(db, id, child_ids))
  }

  all_marks = all_threads.map(thread => marks.current(thread)?.mark)
  prove if threads.are_numbered(db.entries) { identical(all_marks, marks_of(db, id, child_ids)) }
  prove if user.role >= reception_rank { are_recipients(db, id, child_ids) }
  Summary {
    heading,
    tally: tally.of(standings, heading.choices.size),
    door: tally.at_door(all_marks),
    unread: all_threads.count(thread => conversation.has_unread(thread)),
  }
}

pub data Board { heading: Heading, tally: Tally, door: DoorTally, rows: List<Row> }

export query board(staff: Staff, db: State, now: Now, id: Text) -> Board {
  // Each child on the notice has one row, and is counted once, as their saved thread has them.
  claim if succeeds and threads.are_numbered(db.entries) and staff.role >= reception_rank {
    are_recipients(db, id, result.rows.map(row => row.child_id))
      and (every row in result.rows { row.shows(threads.of(db.entries, id, row.child_id)) })
      and counts(result.tally, db, id, result.rows.map(row => row.child_id))
      and result.door.counts(marks_of(db, id, result.rows.map(row => row.child_id)))
  }

  // A former guardian's message never passes for a current one's.
  claim if succeeds and threads.are_numbered(db.entries) {
    every row in result.rows {
      row.flags_former_guardians(db, threads.of(db.entries, id, row.child_id))
    }
  }

  user = User.of_staff(staff)
  heading = shown.heading(db, user, id, now)
  child_ids = access.children_on(db, user, id)
  all_rows = child_ids.map(
    child_id => shown.row(db, user, :desk, child_id, access.thread(db, user, id, child_id))
  )
  prove identical(all_rows.map(row => row.child_id), child_ids)
  prove if threads.are_numbered(db.entries) {
    identical(all_rows.map(row => row.standing), standings_of(db, id, child_ids))
  }

  prove if threads.are_numbered(db.entries) {
    identical(all_rows.map(row => row.marked?.mark), marks_of(db, id, child_ids))
  }

  Board {
    heading,
    tally: tally.of(all_rows.map(row => row.standing), heading.choices.size),
    door: tally.at_door(all_rows.map(row => row.marked?.mark)),
    rows: all_rows,
  }
}

// ## What the claims above mean

// Whether these are all the children on the notice, each once.
spec fn are_recipients(db: State, notice_id: Str, child_ids: [Text]) -> Bool {
  child_ids.all_distinct(child_id => child_id) and every child_id: Text {
    child_ids.has(child_id) == (db.recipients.row((notice_id, child_id)) is not none)
  }
}

// Whether the figures count these children, each as their saved thread has them stand.
spec fn counts(figures: Tally, db: State, notice_id: Str, child_ids: [Text]) -> Bool {
  db.notices.row(notice_id) is some(notice)
    and figures.counts(standings_of(db, notice_id, child_ids), notice.wording.choices.size)
}

spec fn standings_of(db: State, notice_id: Str, child_ids: [Text]) -> [standing.Standing] {
  child_ids.map(child_id => standing.by_the_rules(threads.of(db.entries, notice_id, child_id)))
}

spec fn marks_of(db: State, notice_id: Str, child_ids: [Text]) -> [rows.Mark?] {
  child_ids.map(child_id => marks.mark_of(threads.of(db.entries, notice_id, child_id)))
}

spec fn Summary.is_counted_right(self, db: State) -> Bool {
  opaque

  any child_ids: List<Text> {
    are_recipients(db, @heading.id, child_ids)
      and counts(@tally, db, @heading.id, child_ids)
      and @door.counts(marks_of(db, @heading.id, child_ids))
  }
}
