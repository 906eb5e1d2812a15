// What has happened to a child at the door. Like how they stand, it's worked out from their thread.
import ./rows { Entry, Mark }
import ./standing { current_at, current_call_at, last_decision_at }

// A mark, and its place in its thread.
pub data Marking { position: Int, mark: Mark }

// The mark that stands.
pub fn current(thread: [Entry]) -> Marking? {
  claim if result is some(found) { mark_at(thread, found.position) == found.mark }
  claim (result is not none) == is_marked(thread)
  claim result?.mark == mark_of(thread)

  position = try thread.find_last_where(entry => entry.act is :marked(_) | :unmarked)
  :marked(mark) = thread[position].act else return none
  Marking { position, mark }
}

// ## The rules, as NOTES.md gives them

// The mark at `at`, if it hasn't been undone and is the last.
pub spec fn mark_at(thread: [Entry], at: Int) -> Mark? {
  if not (0 <= at < thread.size) { return none }
  :marked(mark) = thread[at].act else return none
  is_last = every later in at + 1..thread.size { thread[later].act is not :marked(_) | :unmarked }
  if is_last { mark } else { none }
}

// The last mark, unless an undo has come since.
pub spec fn mark_of(thread: [Entry]) -> Mark? {
  opaque

  last = try thread.last_where(entry => entry.act is :marked(_) | :unmarked)
  if last.act is :marked(mark) { mark } else { none }
}

// Whether there's a mark that hasn't been undone.
pub spec fn is_marked(thread: [Entry]) -> Bool {
  opaque

  any at in 0..thread.size {
    thread[at].act is :marked(_)
      and every later in at + 1..thread.size { thread[later].act is not :unmarked }
  }
}

// Neither a mark nor an undo changes how a child stands.
pub proof fn marks_change_no_standing(thread: [Entry], entry: Entry, with_entry: [Entry]) {
  require entry.act is :marked(_) | :unmarked
  require identical(with_entry, thread + [entry])

  claim standing.of(with_entry) == standing.of(thread)

  prove every at: Int { current_at(with_entry, at) == current_at(thread, at) }
  prove every at: Int {
    last_decision_at(with_entry, at) == last_decision_at(thread, at)
  }

  prove every at: Int {
    current_call_at(with_entry, at) == current_call_at(thread, at)
  }

  choice = standing.of(thread).choice() else (standing.of(with_entry).choice() else 0)
  standing.follows_the_rules(thread, choice)
  standing.follows_the_rules(with_entry, choice)
}
