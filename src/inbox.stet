// A guardian's notices, and their answers and messages.
import calls { Seen }
import time
import server/backend { Now, Tx, User }
import ../share/school_time
import ./access
import ./alerts
import ./marks
import ./paging { Page }
import ./presses
import ./rows { Act, Entry, Message, Notice, guardian_allowance }
import ./shown { Basis, Heading, Row }
import ./standing
import ./state { State }
import ./threads

pub data OwnRow { row: Row, my_choice: Int?, basis: Basis }

// A notice, with a row for each of the guardian's children that it concerns.
pub data Letter { heading: Heading, rows: List<OwnRow> }

// Whether it has one row for each of this guardian's children on the notice, and no other, and each
// shows that child's saved thread and is answered for that child.
spec fn Letter.is_right_for(self, guardian_id: Str, db: State) -> Bool {
  opaque

  notice_id = @heading.id
  child_ids = @rows.map(own => own.row.child_id)
  child_ids.all_distinct(child_id => child_id)
    and (every child_id: Text {
      child_ids.has(child_id)
        == (db.guardians.row((child_id, guardian_id)) is not none
          and db.recipients.row((notice_id, child_id)) is not none)
    })
    and every own in @rows {
      own.row.shows(threads.of(db.entries, notice_id, own.row.child_id))
        and own.basis.notice_id == notice_id
        and own.basis.child_id == own.row.child_id
    }
}

// The notices for today and later, with the soonest first.
export query current(user: User, db: State, now: Now) -> List<Letter> {
  claim if succeeds and threads.are_numbered(db.entries) {
    every it in result { it.is_right_for(user.id, db) }
  }

  // Each of their notices that isn't for an earlier day is here, once.
  claim if succeeds { result.all_distinct(it => it.heading.id) }
  claim if succeeds {
    every id: Text {
      (any it in result { it.heading.id == id })
        == (db.concerns(id, user.id)
          and db.notices.row(id) is some(notice)
          and notice.wording.day >= school_time.date(now))
    }
  }

  today = school_time.date(now)
  ids_by_day(db, user)
    .filter(((day, _)) => day >= today)
    .map(((_, id)) => letter(db, user, id, now))
}

// The notices for days that have passed, with the latest first.
export query earlier(user: User, db: State, now: Now, page: Int) -> Page<Letter> {
  claim if succeeds and threads.are_numbered(db.entries) {
    every it in result.items { it.is_right_for(user.id, db) }
  }

  today = school_time.date(now)
  ids = ids_by_day(db, user).filter(((day, _)) => day < today).map(((_, id)) => id)
  paging.page_of(ids.reversed(), page, id => letter(db, user, id, now))
}

fn ids_by_day(db: State, user: User) -> List<(time.Date, Text)> {
  claim if succeeds { result.all_distinct(it => it.1) }
  claim if succeeds {
    every it in result {
      db.concerns(it.1, user.id) and db.notices.row(it.1)?.wording.day == it.0
    }
  }

  claim if succeeds {
    every id: Text {
      if db.concerns(id, user.id) {
        any it in result { it.1 == id }
      }
    }
  }

  var ids = List<(time.Date, Text)>()
  for id in access.own_notices(db, user) { ids.push((access.notice(db, user, id).wording.day, id)) }
  ids.sorted()
}

fn letter(db: State, user: User, notice_id: Str, now: Moment) -> Letter {
  claim if succeeds { result.heading.id == notice_id }
  claim if succeeds and threads.are_numbered(db.entries) { result.is_right_for(user.id, db) }

  child_ids = access.own_children_on(db, user, notice_id)
  own_rows = child_ids.map(child_id => {
    thread = access.thread(db, user, notice_id, child_id)
    OwnRow {
      row: shown.row(db, user, :guardian, child_id, thread),
      my_choice: presses.choice_of(user.id, thread),
      basis: Basis { notice_id, child_id, revision: presses.revision_for(user.id, thread) },
    }
  })

  prove identical(own_rows.map(own => own.row.child_id), child_ids)
  Letter { heading: shown.heading(db, user, notice_id, now), rows: own_rows }
}

export mutation answer(user: User, edit db: State, edit tx: Tx, seen: Seen<Basis>, choice: Int) {
  spec ids = (seen.value.notice_id, seen.value.child_id)
  spec press = Entry { author_id: old tx.user_id, at: old tx.now, act: :answered(choice) }

  // A press that's accepted goes at the end of the child's thread, unless it says nothing new.
  claim if succeeds and threads.are_numbered(old db.entries) {
    if presses.says_nothing_new(user.id, threads.of(old db.entries, ids.0, ids.1), choice) {
      identical(db.entries, old db.entries)
    } else {
      threads.has_added(old db.entries, db.entries, ids.0, ids.1, press)
    }
  }

  // Just a guardian's press is accepted, if it's in time, is one of the choices, isn't stale,
  // is for a child with no mark, and is a repeat or within their allowance.
  claim if threads.are_numbered(old db.entries)
      and (old db).children.row(ids.1)?.owner == ids.1
      and access.thread(old db, user, ids.0, ids.1) returns was {
    succeeds
      == ((old db).guardians.row((ids.1, user.id)) is not none
        and (old db).notices.row(ids.0) is some(notice)
        and notice.phase(old tx.now) is :open
        and 0 <= choice < notice.wording.choices.size
        and not marks.is_marked(was)
        and seen.value.revision == presses.revision_for(user.id, was)
        and (presses.says_nothing_new(user.id, was, choice)
          or was.count(entry => entry.shares_allowance(press)) < guardian_allowance))
  }

  Basis { notice_id, child_id, .. } = seen.value
  access.check_guardian(db, user, child_id)
  thread = access.thread(db, user, notice_id, child_id)
  check_answerable(access.notice(db, user, notice_id), choice, tx.now)
  if marks.current(thread) is some(marking) {
    fail match marking.mark {
      :checked_out(_) => calls.invalid("Your child has been checked out. Please phone reception.")
      :absent => calls.invalid("Your child has been marked absent. Please phone reception.")
    }
  }

  seen.check_unchanged(
    Basis { notice_id, child_id, revision: presses.revision_for(user.id, thread) },
    "Something has been recorded for this child since you looked. Please check it, and answer again.",
  )

  if presses.is_repeat(user.id, thread, choice) { return }
  check_allowance(thread, tx, :answered(choice))
  db.record(tx, notice_id, child_id, :answered(choice))

  // The other guardians may think that it's settled, and not look again.
  is_unsettled = standing.of(access.thread(db, user, notice_id, child_id)) is :unsettled
  if is_unsettled and standing.of(thread) is not :unsettled {
    alerts.tell_guardians(db, edit tx, :unsettled, notice_id, [child_id])
  }
}

fn check_answerable(notice: Notice, choice: Int, now: Moment) {
  notice.check_not_closed(now)
  if notice.phase(now) is :past_deadline {
    fail calls.invalid("The deadline has passed. Please phone reception.")
  }

  notice.check_offers(choice)
}

// A message is about one child, since a brother and a sister may not have the same guardians.
export mutation write(
  user: User,
  edit db: State,
  edit tx: Tx,
  notice_id: Text,
  child_id: Text,
  text: Message,
) {
  claim if succeeds and threads.are_numbered(old db.entries) {
    threads.has_added(old db.entries, db.entries, notice_id, child_id, Entry {
      author_id: old tx.user_id,
      at: old tx.now,
      act: :wrote(text),
    })
  }

  access.check_guardian(db, user, child_id)
  thread = access.thread(db, user, notice_id, child_id)
  access.notice(db, user, notice_id).check_not_closed(tx.now)
  check_allowance(thread, tx, :wrote(text))
  db.record(tx, notice_id, child_id, :wrote(text))
}

fn check_allowance(thread: [Entry], tx: Tx, act: Act) {
  added = Entry { author_id: tx.user_id, at: tx.now, act }
  if thread.count(entry => entry.shares_allowance(added)) >= guardian_allowance {
    fail calls.invalid("You've sent too many of these for this notice. Please phone reception.")
  }
}
