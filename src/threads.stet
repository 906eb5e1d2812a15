// What a proof means by a child's thread on a notice, which the documents call their history, in
// terms of the saved rows. None of this runs.
import server/private_rows { Private }
import server/store
import ./rows { Entry }

pub type Key = (Text, Text, Int)  // a notice, a child and a position
pub type Entries = store.Table<Key, Private<Entry>>

// How many rows are saved for this child on this notice. The limit lets a position fit in a key.
pub spec fn size(entries: Entries, notice_id: Str, child_id: Str) -> Int {
  min(entries.count_in(:under((notice_id, child_id))), Int.max_value())
}

pub spec fn entry_at(entries: Entries, notice_id: Str, child_id: Str, position: Int) -> Entry? {
  if not (0 <= position <= Int.max_value()) { return none }
  stored = try entries.row((notice_id, child_id, position))
  stored.read(private_rows.read_as(child_id))
}

// Whether each thread's rows are its child's, and are numbered 0, 1, 2 and so on, with no gap.
// `State.invariants` keeps this true.
pub spec fn are_numbered(entries: Entries) -> Bool {
  opaque

  every key: Key {
    entries.row(key)?.owner
      == if 0 <= key.2 < size(entries, key.0, key.1) { some(key.1) } else { none }
  }
}

// The thread, oldest first.
pub spec fn of(entries: Entries, notice_id: Str, child_id: Str) -> [Entry] {
  opaque

  // It has every saved row, each at its own position, and nothing else.
  claim if are_numbered(entries) {
    result.size == size(entries, notice_id, child_id) and every position: Int {
      identical(result.get(position), entry_at(entries, notice_id, child_id, position))
    }
  }

  prove if are_numbered(entries) {
    every position in 0..size(entries, notice_id, child_id) {
      entry_at(entries, notice_id, child_id, position) is not none
    }
  }

  range_list(0, size(entries, notice_id, child_id))
    .filter_map(position => entry_at(entries, notice_id, child_id, position))
}

// Whether `entry` has been added at the end of this thread, and no other thread has changed.
pub spec fn has_added(
  before: Entries,
  after: Entries,
  notice_id: Str,
  child_id: Str,
  entry: Entry,
) -> Bool {
  opaque

  identical(of(after, notice_id, child_id), of(before, notice_id, child_id) + [entry])
    and every ids: (Text, Text) {
      (ids.0 == notice_id and ids.1 == child_id)
        or identical(of(after, ids.0, ids.1), of(before, ids.0, ids.1))
    }
}

// Whether `entry` has been added once at the end of each of these children's threads on this
// notice, and no other thread has changed.
pub spec fn has_added_to_each(
  before: Entries,
  after: Entries,
  notice_id: Str,
  child_ids: [Text],
  entry: Entry,
) -> Bool {
  opaque

  every ids: (Text, Text) {
    if ids.0 == notice_id and child_ids.has(ids.1) {
      identical(of(after, ids.0, ids.1), of(before, ids.0, ids.1) + [entry])
    } else {
      identical(of(after, ids.0, ids.1), of(before, ids.0, ids.1))
    }
  }
}

// Whether this row is its child's, and has a neighbor on each side unless its thread ends there.
pub spec fn is_linked(entries: Entries, key: Key) -> Bool {
  opaque

  (notice_id, child_id, position) = key
  last = size(entries, notice_id, child_id) - 1
  entries.row(key)?.owner == child_id
    and 0 <= position <= last
    and (position == 0 or entries.row((notice_id, child_id, position - 1)) is not none)
    and (position == last or entries.row((notice_id, child_id, position + 1)) is not none)
}

spec fn are_linked(entries: Entries) -> Bool {
  every key: Key { entries.row(key) is none or is_linked(entries, key) }
}

// ## Lemmas

pub proof fn adding_at_the_size(
  before: Entries,
  after: Entries,
  notice_id: Str,
  child_id: Str,
  entry: Entry,
) {
  require size(before, notice_id, child_id) < Int.max_value()
  require after.differs_only_at(before, (notice_id, child_id, size(before, notice_id, child_id)))
  require after.row((notice_id, child_id, size(before, notice_id, child_id)))?.owner == child_id
  require identical(
    entry_at(after, notice_id, child_id, size(before, notice_id, child_id)),
    some(entry),
  )
  claim if are_numbered(before) {
    are_numbered(after) and has_added(before, after, notice_id, child_id, entry)
  }

  if not are_numbered(before) { return }
  (was, now) = (of(before, notice_id, child_id), of(after, notice_id, child_id))
  prove size(after, notice_id, child_id) == size(before, notice_id, child_id) + 1
  prove are_numbered(after)
  prove every at in 0..was.size {
    identical(entry_at(after, notice_id, child_id, at), entry_at(before, notice_id, child_id, at))
  }

  prove every at in 0..was.size { identical(now.get(at), was.get(at)) }
  prove identical(now.get(was.size), some(entry))
  prove identical(now, was + [entry])
  prove every ids: (Text, Text) {
    if ids.0 != notice_id or ids.1 != child_id {
      identical(of(after, ids.0, ids.1), of(before, ids.0, ids.1))
    }
  } by {
    same_rows_same_thread(before, after, ids.0, ids.1)
  }
}

proof fn same_rows_same_thread(before: Entries, after: Entries, notice_id: Str, child_id: Str) {
  require are_numbered(before), are_numbered(after)
  require size(after, notice_id, child_id) == size(before, notice_id, child_id)
  require every at: Int {
    identical(after.row((notice_id, child_id, at)), before.row((notice_id, child_id, at)))
  }

  claim identical(of(after, notice_id, child_id), of(before, notice_id, child_id))

  (was, now) = (of(before, notice_id, child_id), of(after, notice_id, child_id))
  prove every at in 0..was.size { identical(now.get(at), was.get(at)) }
}

pub proof fn links_leave_no_gap(entries: Entries) {
  claim if are_linked(entries) { are_numbered(entries) }

  if not are_linked(entries) { return }
  prove every key: Key {
    every position in 0..size(entries, key.0, key.1) {
      entries.row(key) is none or entries.row((key.0, key.1, position)) is not none
    }
  } by {
    if entries.row(key) is not none { reaches(entries, key.0, key.1, key.2, position) }
  }
}

proof fn reaches(entries: Entries, notice_id: Str, child_id: Str, from: Int, to: Int) {
  require are_linked(entries), entries.row((notice_id, child_id, from)) is not none
  require 0 <= to < size(entries, notice_id, child_id)
  claim entries.row((notice_id, child_id, to)) is not none
  decreases (to - from).abs()

  if from < to { reaches(entries, notice_id, child_id, from + 1, to) }
  if from > to { reaches(entries, notice_id, child_id, from - 1, to) }
}

// Positions that rise, and are all less than how many there are, can only be 0, 1, 2 and so on.
pub proof fn counts_up(keys: [Key]) {
  require every i in 1..keys.size { keys[i - 1].2 < keys[i].2 }
  require every key in keys { 0 <= key.2 < keys.size }
  claim every i in 0..keys.size { keys[i].2 == i }

  prove every i in 0..keys.size { keys[i].2 >= i }
  prove every i in 0..keys.size { keys[keys.size - 1 - i].2 <= keys.size - 1 - i }
}
