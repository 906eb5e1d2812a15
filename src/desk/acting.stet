// Reception's decisions and replies.
part of desk

// A brother or sister whom reception has ticked, and how much of their thread it had been shown.
pub data Sibling { child_id: Text, revision: Int }

// Records what was settled by phone, for the sheet's child and for each ticked sibling.
export mutation decide(
  staff: Staff,
  edit db: State,
  edit tx: Tx,
  seen: Seen<Basis>,
  choice: Int,
  spoke_with: Text?,
  note: Note,
  siblings: List<Sibling> = [],
) {
  spec ids = (seen.value.notice_id, seen.value.child_id)
  spec listed = [ids.1] + siblings.map(sibling => sibling.child_id)
  spec entry = Entry {
    author_id: old tx.user_id,
    at: old tx.now,
    act: :decided(Decision { choice, spoke_with, note }),
  }

  // Each of these children gets the same decision, once, and nothing is recorded for any other.
  claim if succeeds and threads.are_numbered(old db.entries) {
    threads.has_added_to_each(old db.entries, db.entries, ids.0, listed, entry)
  }

  // None of them has a mark. The proof of the rule about marks needs that in this form.
  claim if succeeds and threads.are_numbered(old db.entries) {
    threads.are_numbered(db.entries)
      and change_rules.only_decides_unmarked(old db.entries, db.entries)
  }

  // Nobody decides over anything that they haven't been shown.
  claim if succeeds and threads.are_numbered(old db.entries) {
    seen.value.revision == threads.size(old db.entries, ids.0, ids.1) and every it in siblings {
      it.revision == threads.size(old db.entries, ids.0, it.child_id)
    }
  }

  claim if succeeds {
    every id in listed { alerts.are_told(db, old tx.user_id, :decided, ids.0, id) }
  }

  // Just a proper decision is accepted.
  claim if threads.are_numbered(old db.entries)
      and (every id in listed { (old db).children.row(id)?.owner == id })
      and staff.role >= 1 {
    succeeds
      == ((old db).recipients.row(ids) is not none
        and (old db).notices.row(ids.0) is some(notice)
        and notice.phase(old tx.now) is :open | :past_deadline
        and 0 <= choice < notice.wording.choices.size
        and (if spoke_with is some(id) { (old db).guardians.row((ids.1, id)) is not none })
        and not marks.is_marked(threads.of(old db.entries, ids.0, ids.1))
        and seen.value.revision == threads.size(old db.entries, ids.0, ids.1)
        and listed.all_distinct(id => id)
        and every it in siblings { it.may_share_call(old db, ids.0, spoke_with) })
  }

  Basis { notice_id, child_id, .. } = seen.value
  notice_to_act_on(db, staff, seen, tx.now).check_offers(choice)
  if marks.current(access.thread(db, User.of_staff(staff), notice_id, child_id)) is not none {
    fail calls.invalid("This child has a mark. Undo it on the door list first.")
  }

  if spoke_with is some(guardian_id) and not db.is_guardian(guardian_id, child_id) {
    fail calls.invalid("They're no longer this child's guardian.", field: "spoke_with")
  }

  child_ids = [child_id] + siblings.map(sibling => sibling.child_id)
  if Set.of(child_ids).size != child_ids.size { fail calls.invalid("A child is listed twice.") }
  for sibling in siblings {
    check_sibling(db, User.of_staff(staff), notice_id, spoke_with, sibling)
  }

  prove if threads.are_numbered(db.entries) {
    every id in child_ids { not marks.is_marked(threads.of(db.entries, notice_id, id)) }
  }

  db.record_for_each(tx, notice_id, child_ids, :decided(Decision { choice, spoke_with, note }))
  prove if threads.are_numbered(old db.entries) {
    change_rules.only_decides_unmarked(old db.entries, db.entries)
  }

  alerts.tell_guardians(db, edit tx, :decided, notice_id, child_ids)
}

// Each refusal names the child, since it's shown on another child's sheet.
fn check_sibling(db: State, user: User, notice_id: Str, spoke_with: Text?, sibling: Sibling) {
  claim if succeeds {
    db.recipients.row((notice_id, sibling.child_id)) is not none
      and spoke_with is some(id)
      and db.guardians.row((sibling.child_id, id)) is not none
  }

  claim if succeeds and threads.are_numbered(db.entries) {
    sibling.may_share_call(db, notice_id, spoke_with)
  }

  claim if fails
      and threads.are_numbered(db.entries)
      and db.children.row(sibling.child_id)?.owner == sibling.child_id
      and user.role >= 1 {
    not sibling.may_share_call(db, notice_id, spoke_with)
  }

  name = access.child(db, user, sibling.child_id).name
  thread = access.thread(db, user, notice_id, sibling.child_id)
  if not (spoke_with is some(guardian_id) and db.is_guardian(guardian_id, sibling.child_id)) {
    fail calls.invalid(
      `Nothing was recorded, since the person you spoke with isn't {name}'s guardian.`
    ).with_value("name", name)
  }

  if marks.current(thread) is not none {
    fail calls.invalid(
      `Nothing was recorded, since {name} has a mark. Untick them, or undo it on the door list.`
    ).with_value("name", name)
  }

  if sibling.revision != thread.size {
    fail calls.invalid(`Something new has come in about {name}. Please read it, and try again.`)
      .with_value("name", name)
      .with_code("sibling_changed")
  }
}

// Whether they're the caller's child, are on the notice with no mark, and have been shown in full.
spec fn Sibling.may_share_call(self, db: State, notice_id: Str, spoke_with: Text?) -> Bool {
  spoke_with is some(guardian_id)
    and db.guardians.row((@child_id, guardian_id)) is not none
    and db.recipients.row((notice_id, @child_id)) is not none
    and not marks.is_marked(threads.of(db.entries, notice_id, @child_id))
    and @revision == threads.size(db.entries, notice_id, @child_id)
}

export mutation reply(staff: Staff, edit db: State, edit tx: Tx, seen: Seen<Basis>, text: Message) {
  claim if succeeds { has_acted(old db, db, old tx, seen.value, :replied(text)) }

  _ = notice_to_act_on(db, staff, seen, tx.now)
  Basis { notice_id, child_id, .. } = seen.value
  db.record(tx, notice_id, child_id, :replied(text))
  alerts.tell_guardians(db, edit tx, :replied, notice_id, [child_id])
}

export mutation mark_read(staff: Staff, edit db: State, edit tx: Tx, seen: Seen<Basis>) {
  claim if succeeds { has_acted(old db, db, old tx, seen.value, :read) }

  _ = notice_to_act_on(db, staff, seen, tx.now)
  db.record(tx, seen.value.notice_id, seen.value.child_id, :read)
}

// Reception's revision is the size of the child's history, so anything that comes in during a call
// stops them until they've been shown it.
pub fn notice_to_act_on(db: State, staff: Staff, seen: Seen<Basis>, now: Moment) -> Notice {
  user = User.of_staff(staff)
  Basis { notice_id, child_id, .. } = seen.value
  notice = access.notice(db, user, notice_id)
  notice.check_not_closed(now)
  seen.check_unchanged(
    Basis { notice_id, child_id, revision: access.thread(db, user, notice_id, child_id).size },
    "Something new has come in about this child. Please read it, and try again.",
  )

  notice
}

// Whether reception had been shown the whole thread, and `act` has been added at its end.
pub spec fn has_acted(before: State, after: State, tx: Tx, basis: Basis, act: Act) -> Bool {
  Basis { notice_id, child_id, revision } = basis
  entry = Entry { author_id: tx.user_id, at: tx.now, act }
  not threads.are_numbered(before.entries)
    or (revision == threads.size(before.entries, notice_id, child_id)
      and threads.has_added(before.entries, after.entries, notice_id, child_id, entry))
}
