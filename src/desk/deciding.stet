// Recording what was decided by phone, for one child or for brothers and sisters.
part of desk

// A brother or sister whom reception has ticked, and how much of their thread it had been shown.
pub data Sibling { child_id: Text, revision: Int }

// Records what was settled by phone, for the sheet's child and for each ticked sibling.
export mutation decide(
  staff: Staff,
  edit db: State,
  edit tx: Tx,
  seen: Seen<Basis>,
  choice: Int,
  spoke_with: Text?,
  note: Note,
  siblings: List<Sibling> = [],
) {
  spec ids = (seen.value.notice_id, seen.value.child_id)
  spec listed = [ids.1] + siblings.map(sibling => sibling.child_id)
  spec entry = Entry {
    author_id: old tx.user_id,
    at: old tx.now,
    act: :decided(Decision { choice, spoke_with, note }),
  }

  // Each of these children gets the same decision, once, and nothing is recorded for any other.
  claim if succeeds and threads.are_numbered(old db.entries) {
    threads.has_added_to_each(old db.entries, db.entries, ids.0, listed, entry)
  }

  // None of them has a mark. The proof of the rule about marks needs that in this form.
  claim if succeeds and threads.are_numbered(old db.entries) {
    threads.are_numbered(db.entries)
      and change_rules.only_decides_unmarked(old db.entries, db.entries)
  }

  // Nobody decides over anything that they haven't been shown.
  claim if succeeds and threads.are_numbered(old db.entries) {
    seen.value.revision == threads.size(old db.entries, ids.0, ids.1) and every it in siblings {
      it.revision == threads.size(old db.entries, ids.0, it.child_id)
    }
  }

  claim if succeeds {
    every id in listed { alerts.are_told(db, old tx.user_id, :decided, ids.0, id) }
  }

  // Just a proper decision is accepted.
  claim if threads.are_numbered(old db.entries)
      and (every id in listed { (old db).children.row(id)?.owner == id })
      and staff.role >= reception_rank {
    succeeds
      == ((old db).recipients.row(ids) is not none
        and (old db).notices.row(ids.0) is some(notice)
        and notice.phase(old tx.now) is :open | :past_deadline
        and 0 <= choice < notice.wording.choices.size
        and (if spoke_with is some(id) { (old db).guardians.row((ids.1, id)) is not none })
        and not marks.is_marked(threads.of(old db.entries, ids.0, ids.1))
        and seen.value.revision == threads.size(old db.entries, ids.0, ids.1)
        and listed.all_distinct(id => id)
        and every it in siblings { it.may_share_call(old db, ids.0, spoke_with) })
  }

  Basis { notice_id, child_id, .. } = seen.value
  (notice, thread) = open_to_act_on(db, staff, seen, tx.now)
  notice.check_offers(choice)
  check_sheets_child(obstacles_to_call(db, seen.value, thread, spoke_with), spoke_with)

  child_ids = [child_id] + siblings.map(sibling => sibling.child_id)
  if Set.of(child_ids).size != child_ids.size { fail calls.invalid("A child is listed twice.") }
  for sibling in siblings {
    check_sibling(db, User.of_staff(staff), notice_id, spoke_with, sibling)
  }

  prove if threads.are_numbered(db.entries) {
    every id in child_ids { not marks.is_marked(threads.of(db.entries, notice_id, id)) }
  }

  db.record_for_each(tx, notice_id, child_ids, :decided(Decision { choice, spoke_with, note }))
  prove if threads.are_numbered(old db.entries) {
    change_rules.only_decides_unmarked(old db.entries, db.entries)
  }

  alerts.tell_guardians(db, edit tx, :decided, notice_id, child_ids)
}

// What can stop a call from being recorded for a child. The sheet's child and each sibling are
// tested alike, and only their refusals differ.
data Obstacles { has_news: Bool, has_mark: Bool, is_not_callers: Bool }

fn obstacles_to_call(db: State, basis: Basis, thread: [Entry], spoke_with: Text?) -> Obstacles {
  Obstacles {
    has_news: basis != brought_up_to_date(basis, thread),
    has_mark: marks.current(thread) is not none,
    is_not_callers: not (spoke_with is some(id) and db.is_guardian(id, basis.child_id)),
  }
}

// News of this child has been refused already, by `open_to_act_on`.
fn check_sheets_child(found: Obstacles, spoke_with: Text?) {
  if found.has_mark {
    fail calls.invalid("This child has a mark. Undo it on the door list first.")
  }

  // A call about this child alone may be with someone else.
  if found.is_not_callers and spoke_with is not none {
    fail calls.invalid("They're no longer this child's guardian.", field: "spoke_with")
  }
}

// Each refusal names the child, since it's shown on another child's sheet.
fn check_sibling(db: State, user: User, notice_id: Str, spoke_with: Text?, sibling: Sibling) {
  claim if succeeds {
    db.recipients.row((notice_id, sibling.child_id)) is not none
      and spoke_with is some(id)
      and db.guardians.row((sibling.child_id, id)) is not none
  }

  claim if succeeds and threads.are_numbered(db.entries) {
    sibling.may_share_call(db, notice_id, spoke_with)
  }

  claim if fails
      and threads.are_numbered(db.entries)
      and db.children.row(sibling.child_id)?.owner == sibling.child_id
      and user.role >= reception_rank {
    not sibling.may_share_call(db, notice_id, spoke_with)
  }

  Sibling { child_id, revision } = sibling
  name = access.child(db, user, child_id).name
  thread = access.thread(db, user, notice_id, child_id)
  found = obstacles_to_call(db, Basis { notice_id, child_id, revision }, thread, spoke_with)
  if found.is_not_callers {
    fail calls.invalid(
      `Nothing was recorded, since the person you spoke with isn't {name}'s guardian.`
    ).with_value("name", name)
  }

  if found.has_mark {
    fail calls.invalid(
      `Nothing was recorded, since {name} has a mark. Untick them, or undo it on the door list.`
    ).with_value("name", name)
  }

  if found.has_news {
    fail calls.invalid(`Something new has come in about {name}. Please read it, and try again.`)
      .with_value("name", name)
      .with_code("sibling_changed")
  }
}

// Whether they're the caller's child, are on the notice with no mark, and have been shown in full.
spec fn Sibling.may_share_call(self, db: State, notice_id: Str, spoke_with: Text?) -> Bool {
  spoke_with is some(guardian_id)
    and db.guardians.row((@child_id, guardian_id)) is not none
    and db.recipients.row((notice_id, @child_id)) is not none
    and not marks.is_marked(threads.of(db.entries, notice_id, @child_id))
    and @revision == threads.size(db.entries, notice_id, @child_id)
}
