// Mends data from the first release, which recorded no withdrawal for a former guardian whose call
// had been followed by someone else's. That call would otherwise count.
import server/private_rows { Private }
import server/saved_state { Tx }
import ./rows { Entry }
import ./standing
import ./state { State }

data Missed { notice_id: Text, child_id: Text, person_id: Text }

// The server runs this as it starts. It leaves closed notices alone, since nothing is added to one.
pub fn record(edit db: State, tx: Tx) {
  all_missed = find(db, tx.now)
  for missed in all_missed {
    // The proofs of `State.rules` need to know that this only adds those withdrawals.
    invariant every key: (Text, Text, Int) {
      identical(db.entries.row(key), (old db).entries.row(key))
        or ((old db).entries.row(key) is none and any it in all_missed {
          (it.notice_id, it.child_id) == (key.0, key.1)
            and identical(
              db.entries.row(key),
              some(Private(key.1, Entry {
                author_id: tx.user_id,
                at: tx.now,
                act: :withdrew(it.person_id),
              })),
            )
        })
    }

    db.record(tx, missed.notice_id, missed.child_id, :withdrew(missed.person_id))
  }
}

fn find(db: State, now: Moment) -> List<Missed> {
  claim every it in result {
    db.recipients.row((it.notice_id, it.child_id)) is not none
      and db.notices.row(it.notice_id)?.phase(now) is some(:open | :past_deadline)
      and db.guardians.row((it.child_id, it.person_id)) is none
  }

  var found = List<Missed>()
  for row in db.recipients.all() {
    (notice_id, child_id) = row.key()
    if db.notices.get(notice_id)?.phase(now) is not some(:open | :past_deadline) { continue }
    for call in standing.current_calls(thread_of(db, notice_id, child_id)) {
      if call.decision.spoke_with is some(person_id) and not db.is_guardian(person_id, child_id) {
        found.push(Missed { notice_id, child_id, person_id })
      }
    }
  }

  found
}

// There's no user to pass to `access.thread`. Nothing that's read here leaves this file.
fn thread_of(db: State, notice_id: Str, child_id: Str) -> List<Entry> {
  var entries = List<Entry>()
  for stored in db.entries.all().under((notice_id, child_id)).values() {
    entries.push(stored.read(private_rows.read_as(child_id)) else panic("it's the child's row"))
  }

  entries
}
