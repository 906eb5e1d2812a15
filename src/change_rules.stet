// What each rule in `State.rules` tests. Each function is given the State before a change and after
// it, and returns whether that change is allowed.
import server/private_rows
import server/saved_state { Tx }
import ../share/school_time
import ./conversation
import ./marks
import ./roles { Role }
import ./rows { Decision, Entry, Mark, guardian_allowance }
import ./shown
import ./standing
import ./state { State }
import ./threads

fn is_reception(tx: Tx) -> Bool { tx.role >= Role.reception.rank() }

// ## The roster

// A guardian who could change their own name could pass for another in a child's history.
pub fn reception_keeps_contacts(before: State, after: State, tx: Tx) -> Bool {
  is_reception(tx)
    or (after.names.all_changes(before.names, (_, _, _) => false)
      and after.phones.all_changes(before.phones, (id, _, _) => id == tx.user_id))
}

// An entry has only ids, so a history would lose whom it's about along with the name.
pub fn names_are_kept(before: State, after: State) -> Bool {
  after.names.all_changes(before.names, (_, _, name) => name is not none)
}

pub fn reception_keeps_roster(before: State, after: State, tx: Tx) -> Bool {
  is_reception(tx)
    or (after.children.all_changes(before.children, (_, _, _) => false)
      and after.guardians.all_changes(before.guardians, (_, _, _) => false))
}

pub fn new_guardians_are_enabled(before: State, after: State, tx: Tx) -> Bool {
  after.guardians.all_changes(before.guardians, ((_, person_id), _, relation) => {
    relation is none or tx.members.get(person_id)?.disabled != true
  })
}

// Nothing that a former guardian said may still count on a notice that wasn't closed.
pub fn former_guardians_are_withdrawn(before: State, after: State, tx: Tx) -> Bool {
  after.guardians.all_changes(before.guardians, ((child_id, person_id), _, relation) => {
    relation is not none or is_withdrawn(after, person_id, child_id, tx.now)
  })
}

// This and `has_say` share no code with the mutation that they check.
fn is_withdrawn(db: State, person_id: Str, child_id: Str, now: Moment) -> Bool {
  claim if threads.are_numbered(db.entries) {
    result == every notice_id: Text { not db.still_hears(person_id, notice_id, child_id, now) }
  }

  db.recipients.all_with_key(it => it.child, child_id).keys().all(((notice_id, _)) => {
    db.notices.get(notice_id)?.phase(now) is some(:closed | :cancelled)
      or not has_say(db, person_id, notice_id, child_id)
  })
}

fn has_say(db: State, person_id: Str, notice_id: Str, child_id: Str) -> Bool {
  spec thread = threads.of(db.entries, notice_id, child_id)
  claim if threads.are_numbered(db.entries) { result == standing.has_say(person_id, thread) }

  var is_heard = false
  visit_before(db, end_of_thread(db, notice_id, child_id), (position, entry) => {
    invariant if threads.are_numbered(db.entries) {
      is_heard == standing.has_say(person_id, thread[..position])
    }

    prove if threads.are_numbered(db.entries) {
      identical(thread[..position + 1], thread[..position] + [entry])
    }

    proof if threads.are_numbered(db.entries) {
      standing.say_after(person_id, thread[..position], entry)
    }

    match entry.act {
      :answered(_) if entry.author_id == person_id => is_heard = true
      :decided(decision) if decision.spoke_with == person_id => is_heard = true
      :withdrew(id) if id == person_id => is_heard = false
      else => {}
    }
  })

  is_heard
}

pub fn children_own_their_rows(before: State, after: State) -> Bool {
  after.children.all_changes(before.children, (id, _, child) => child?.owner == id)
}

// ## Notices

pub fn reception_sends_notices(before: State, after: State, tx: Tx) -> Bool {
  is_reception(tx)
    or (after.notices.all_changes(before.notices, (_, _, _) => false)
      and after.recipients.all_changes(before.recipients, (_, _, _) => false))
}

// A notice stays listed until its day is over, even if it's cancelled. An earlier release took any
// day, so this leaves alone the notices that are already there.
pub fn new_notices_are_near(before: State, after: State, tx: Tx) -> Bool {
  after.notices.all_changes(before.notices, (_, old_notice, new_notice) => {
    added = new_notice else return true
    old_notice is not none
      or added.wording.day.day_number() <= school_time.date(tx.now).day_number() + 366
  })
}

pub fn notices_are_fixed(before: State, after: State) -> Bool {
  same_words = after.notices.all_changes(before.notices, (_, old_notice, new_notice) => {
    old_notice is none or old_notice?.wording == new_notice?.wording
  })

  same_words and after.recipients.all_old_rows(before.recipients, _ => false)
}

pub fn closed_notices_stay(before: State, after: State, tx: Tx) -> Bool {
  none_changed = after.notices.all_old_rows(before.notices, notice => {
    notice.phase(tx.now) is :open | :past_deadline
  })

  none_added_to = after.recipients.all_changes(before.recipients, ((id, _), _, _) => {
    before.notices.get(id)?.phase(tx.now) is not some(:closed | :cancelled)
  })

  none_changed and none_added_to
}

// ## Entries

pub fn entries_are_fixed(before: State, after: State) -> Bool {
  after.entries.all_old_rows(before.entries, _ => false)
}

pub fn threads_have_no_gaps(before: State, after: State) -> Bool {
  // At a start `before` is empty, and a proof can only tell from a walk that every row was tested.
  if before.entries.size() == 0 { return are_all_linked(after) }
  after.entries.all_changes(before.entries, (key, _, _) => is_linked(after, key))
}

fn are_all_linked(db: State) -> Bool {
  claim if result { threads.are_numbered(db.entries) }

  proof threads.links_leave_no_gap(db.entries)
  for row in db.entries.all() {
    if not is_linked(db, row.key()) { return false }
  }

  true
}

fn is_linked(db: State, key: (Text, Text, Int)) -> Bool {
  claim result == threads.is_linked(db.entries, key)

  (notice_id, child_id, position) = key
  last = db.entries.count_under((notice_id, child_id)) - 1
  db.entries.get(key)?.owner == child_id
    and 0 <= position <= last
    and (position == 0 or db.entries.has((notice_id, child_id, position - 1)))
    and (position == last or db.entries.has((notice_id, child_id, position + 1)))
}

pub fn entries_are_signed(before: State, after: State, tx: Tx) -> Bool {
  all_new_entries(
    before,
    after,
    (_, _, entry) => entry.author_id == tx.user_id and entry.at == tx.now,
  )
}

pub fn authors_are_entitled(before: State, after: State, tx: Tx) -> Bool {
  all_new_entries(before, after, (_, child_id, entry) => match entry.act {
    :answered(_) | :wrote(_) => before.is_guardian(tx.user_id, child_id)
    :decided(_) | :replied(_) | :read | :withdrew(_) | :marked(_) | :unmarked => is_reception(tx)
  })
}

// A withdrawal for someone who is still a guardian would let another's answer override theirs.
pub fn entries_follow_the_roster(before: State, after: State) -> Bool {
  all_new_entries(before, after, (_, child_id, entry) => match entry.act {
    :decided(Decision { spoke_with: some(id), .. }) =>
      before.is_guardian(id, child_id) and after.is_guardian(id, child_id)
    :answered(_) => after.is_guardian(entry.author_id, child_id)
    :withdrew(id) => not after.is_guardian(id, child_id)
    else => true
  })
}

pub fn entries_fit_their_notice(before: State, after: State) -> Bool {
  all_new_entries(before, after, (notice_id, child_id, entry) => {
    notice = after.notices.get(notice_id) else return false
    after.recipients.has((notice_id, child_id)) and match entry.act {
      :answered(choice) => 0 <= choice < notice.wording.choices.size
      :decided(decision) => 0 <= decision.choice < notice.wording.choices.size
      else => true
    }
  })
}

pub fn entries_are_in_time(before: State, after: State, tx: Tx) -> Bool {
  all_new_entries(before, after, (notice_id, _, entry) => {
    phase = before.notices.get(notice_id)?.phase(tx.now)
    phase == :open or (phase == :past_deadline and entry.act is not :answered(_))
  })
}

pub fn guardians_keep_to_their_allowance(before: State, after: State) -> Bool {
  all_new_entries(before, after, (notice_id, child_id, entry) => match entry.act {
    :answered(_) | :wrote(_) =>
      allowance_used(after, notice_id, child_id, entry) <= guardian_allowance
    :decided(_) | :replied(_) | :read | :withdrew(_) | :marked(_) | :unmarked => true
  })
}

fn allowance_used(db: State, notice_id: Str, child_id: Str, added: Entry) -> Int {
  spec thread = threads.of(db.entries, notice_id, child_id)
  claim if threads.are_numbered(db.entries) {
    result == thread.count(entry => entry.shares_allowance(added))
  }

  var used = 0
  visit_before(db, end_of_thread(db, notice_id, child_id), (_, entry) => {
    if entry.shares_allowance(added) { used += 1 }
  })

  used
}

// ## The door

pub fn marks_are_made_at_a_door(before: State, after: State, tx: Tx) -> Bool {
  all_new_entries(before, after, (notice_id, _, entry) => {
    entry.act is not :marked(_)
      or (before.notices.get(notice_id) is some(notice)
        and notice.wording.has_door
        and notice.wording.day == school_time.date(tx.now))
  })
}

pub fn entries_respect_marks(before: State, after: State) -> Bool {
  claim if threads.are_numbered(after.entries)
      and only_decides_unmarked(before.entries, after.entries) {
    result
  }

  after.entries.all_changes(before.entries, (key, _, stored) => {
    added = stored else return true
    entry = added.read(private_rows.read_as(key.1)) else return false
    match entry.act {
      :answered(_) | :decided(_) => marks.current(entries_before(after, key)) is none
      :marked(mark) => may_mark(entries_before(after, key), mark)
      :unmarked => marks.current(entries_before(after, key)) is not none
      :wrote(_) | :replied(_) | :read | :withdrew(_) => true
    }
  })
}

// Whether each row that has changed is a decision, with no mark standing before it. One press can
// add several, which the prover only follows in this form.
pub spec fn only_decides_unmarked(before: threads.Entries, after: threads.Entries) -> Bool {
  opaque

  every key: threads.Key {
    thread = threads.of(after, key.0, key.1)
    identical(after.row(key), before.row(key))
      or (threads.entry_at(after, key.0, key.1, key.2)?.act is some(:decided(_))
        and 0 <= key.2 <= thread.size
        and not marks.is_marked(thread[..key.2]))
  }
}

fn may_mark(thread: [Entry], mark: Mark) -> Bool {
  marks.current(thread) is none and not conversation.has_unread(thread) and match mark {
    :checked_out(choice) => standing.of(thread).choice() == choice
    :absent => true
  }
}

// ## Reading the saved entries
// The rules don't use access.stet for this, so that a slip there can't fool them too.

// The part of a thread that comes before this key.
fn entries_before(db: State, key: threads.Key) -> List<Entry> {
  spec thread = threads.of(db.entries, key.0, key.1)
  claim if threads.are_numbered(db.entries) and 0 <= key.2 <= thread.size {
    identical(result, thread[..key.2])
  }

  var earlier = List<Entry>()
  visit_before(db, key, (_, entry) => earlier.push(entry))
  earlier
}

// The key that the thread's next entry would have.
fn end_of_thread(db: State, notice_id: Str, child_id: Str) -> threads.Key {
  (notice_id, child_id, db.entries.count_under((notice_id, child_id)))
}

// Gives `visit` each entry of a thread that comes before this key, in order, with its position.
fn visit_before(db: State, key: threads.Key, visit: fn(Int, Entry)) {
  (notice_id, child_id, end) = key
  for position in 0..end {
    stored = db.entries.get((notice_id, child_id, position)) else continue
    visit(position, stored.read(private_rows.read_as(child_id)) else continue)
  }
}

// Whether each entry that has been saved belongs to the child in its key, and passes `rule`. That's
// given the notice's id, the child's id and the entry.
fn all_new_entries(before: State, after: State, rule: fn(Text, Text, Entry) -> Bool) -> Bool {
  after.entries.all_changes(before.entries, ((notice_id, child_id, _), _, stored) => {
    added = stored else return true
    added.read(private_rows.read_as(child_id)) is some(entry) and rule(notice_id, child_id, entry)
  })
}
