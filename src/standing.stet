// How a child stands on a notice. That's never saved, but is worked out from the child's *thread*,
// which is every entry about them on that notice, oldest first. The page and the documents call
// that their history.
import ./rows { Decision, Entry }

// `agreed` is by the guardians' answers and `decided` is by phone. Either one is settled.
pub type Standing = silent | unsettled | agreed(choice: Int) | decided(choice: Int)

pub fn Standing.choice(self) -> Int? {
  match self {
    :agreed(choice) | :decided(choice) => choice
    :silent | :unsettled => none
  }
}

// Whether both are silent, both are unsettled, or both are settled on one choice, by either means.
pub fn Standing.has_outcome_of(self, other: Standing) -> Bool {
  self == other or (@choice() is some(choice) and other.choice() == choice)
}

// `position` is the answer's place in its thread.
pub data Answer { position: Int, guardian_id: Text, choice: Int }

// A decision, and its place in its thread.
pub data Call { position: Int, decision: Decision }

pub fn of(thread: [Entry]) -> Standing {
  claim result == by_the_rules(thread)

  answers = current_answers(thread)
  if latest_decision(thread) is some(call)
      and answers.all(answer => answer.position < call.position) {
    return :decided(call.decision.choice)
  }

  first = answers.first() else return :silent
  all_match = answers.all(answer => answer.choice == first.choice)
    and current_calls(thread).all(call => call.decision.choice == first.choice)
  if all_match { :agreed(first.choice) } else { :unsettled }
}

// Each guardian's latest answer, unless it has been withdrawn.
pub fn current_answers(thread: [Entry]) -> List<Answer> {
  claim every answer in result {
    0 <= answer.position < thread.size
      and current_at(thread, answer.position) == answer.choice
      and thread[answer.position].author_id == answer.guardian_id
  }

  claim every at in 0..thread.size {
    if current_at(thread, at) is not none {
      any answer in result { answer.position == at }
    }
  }

  var answers = List<Answer>()
  for position, entry in thread {
    :answered(choice) = entry.act else continue
    if not thread[position + 1..].any(later => ends_answer_of(later, entry.author_id)) {
      answers.push(Answer { position, guardian_id: entry.author_id, choice })
    }
  }

  answers
}

fn ends_answer_of(entry: Entry, guardian_id: Str) -> Bool {
  match entry.act {
    :answered(_) => entry.author_id == guardian_id
    :withdrew(id) => id == guardian_id
    else => false
  }
}

// The calls that still count, oldest first. What a guardian said by phone is theirs to change, and
// nobody else's. A call with someone else counts only while it's the last decision.
pub fn current_calls(thread: [Entry]) -> List<Call> {
  claim every call in result {
    0 <= call.position < thread.size and current_call_at(thread, call.position) == call.decision
  }

  claim every at in 0..thread.size {
    if current_call_at(thread, at) is not none {
      any call in result { call.position == at }
    }
  }

  latest = latest_decision(thread)
  var calls = List<Call>()
  for position, entry in thread {
    :decided(decision) = entry.act else continue
    is_current = match decision.spoke_with {
      some(id) => not thread[position + 1..].any(later => changes_word_of(later, id))
      none => latest?.position == position
    }

    if is_current { calls.push(Call { position, decision }) }
  }

  calls
}

// Whether this is the guardian's answer, a call with them, or their withdrawal.
fn changes_word_of(entry: Entry, guardian_id: Str) -> Bool {
  ends_answer_of(entry, guardian_id)
    or (entry.act is :decided(decision) and decision.spoke_with == guardian_id)
}

// Whether a guardian has said anything, here or by phone, that hasn't been withdrawn.
pub fn has_spoken(guardian_id: Str, thread: [Entry]) -> Bool {
  // Removing a guardian records a withdrawal only if this is true, so it mustn't miss anything.
  claim result == has_say(guardian_id, thread)

  latest = thread.last_where(entry => changes_word_of(entry, guardian_id))
  latest is some(entry) and entry.act is not :withdrew(_)
}

// The last decision, leaving out those made with someone who has since stopped being a guardian.
pub fn latest_decision(thread: [Entry]) -> Call? {
  claim if result is some(call) { last_decision_at(thread, call.position) == call.decision }
  claim if result is none {
    every at in 0..thread.size { last_decision_at(thread, at) is none }
  }

  for position in reverse 0..thread.size {
    if decision_at(thread, position) is some(decision) { return Call { position, decision } }
  }

  none
}

// The decision at `position`, unless it was made with someone who then stopped being a guardian.
pub fn decision_at(thread: [Entry], position: Size) -> Decision? {
  require position < thread.size

  :decided(decision) = thread[position].act else return none
  is_withdrawn =
    thread[position + 1..].any(later => later.act is :withdrew(id) and decision.spoke_with == id)
  if is_withdrawn { none } else { decision }
}

// ## The rules, as SPEC.md and NOTES.md give them

// The choice at `at`, if that's an answer which its guardian hasn't changed and still stands by.
pub spec fn current_at(thread: [Entry], at: Int) -> Int? {
  if not (0 <= at < thread.size) { return none }
  :answered(choice) = thread[at].act else return none
  guardian_id = thread[at].author_id
  is_current = every later in at + 1..thread.size {
    not (thread[later].act is :answered(_) and thread[later].author_id == guardian_id)
      and not (thread[later].act is :withdrew(id) and id == guardian_id)
  }

  if is_current { choice } else { none }
}

// The guardian whose answer or call this is.
pub spec fn speaker_of(entry: Entry) -> Text? {
  match entry.act {
    :answered(_) => entry.author_id
    :decided(decision) => decision.spoke_with
    else => none
  }
}

// Whether the entry at `at` is an answer or a call from someone who then stopped being a guardian.
pub spec fn is_withdrawn_at(thread: [Entry], at: Int) -> Bool {
  0 <= at < thread.size and any later in at + 1..thread.size {
    thread[later].act is :withdrew(id) and speaker_of(thread[at]) == id
  }
}

// Whether any of this person's answers or calls hasn't been withdrawn.
pub spec fn has_say(person_id: Str, thread: [Entry]) -> Bool {
  opaque

  any at in 0..thread.size {
    speaker_of(thread[at]) == person_id and not is_withdrawn_at(thread, at)
  }
}

// The decision at `at`, if it hasn't been withdrawn and every later one has.
pub spec fn last_decision_at(thread: [Entry], at: Int) -> Decision? {
  if not (0 <= at < thread.size) or is_withdrawn_at(thread, at) { return none }
  :decided(decision) = thread[at].act else return none
  is_last = every later in at + 1..thread.size {
    thread[later].act is not :decided(_) or is_withdrawn_at(thread, later)
  }

  if is_last { decision } else { none }
}

// The choice at `at`, if that's the last thing that a guardian said, whether here or by phone, and
// they haven't stopped being a guardian since.
pub spec fn last_word_at(thread: [Entry], at: Int) -> Int? {
  if not (0 <= at < thread.size) { return none }
  (guardian_id, choice) = match thread[at].act {
    :answered(choice) => (thread[at].author_id, choice)
    :decided(decision) => (try decision.spoke_with, decision.choice)
    else => return none
  }

  is_last = every later in at + 1..thread.size {
    not (thread[later].act is :answered(_) and thread[later].author_id == guardian_id)
      and not (thread[later].act is :decided(call) and call.spoke_with == guardian_id)
      and not (thread[later].act is :withdrew(id) and id == guardian_id)
  }

  if is_last { choice } else { none }
}

// The decision at `at`, if it's its guardian's last word, or is the last one and with someone else.
pub spec fn current_call_at(thread: [Entry], at: Int) -> Decision? {
  if not (0 <= at < thread.size) { return none }
  :decided(decision) = thread[at].act else return none
  if decision.spoke_with is none { return last_decision_at(thread, at) }
  if last_word_at(thread, at) is none { none } else { decision }
}

spec fn is_answered_after(thread: [Entry], at: Int) -> Bool {
  any later in at + 1..thread.size { current_at(thread, later) is not none }
}

spec fn all_answers_are(thread: [Entry], choice: Int) -> Bool {
  (any at in 0..thread.size { current_at(thread, at) == choice }) and every at in 0..thread.size {
    if current_at(thread, at) is some(other) { other == choice }
  }
}

// Whether the last decision is `choice`, and came after the last current answer.
spec fn is_decided(thread: [Entry], choice: Int) -> Bool {
  any at in 0..thread.size {
    last_decision_at(thread, at)?.choice == choice and not is_answered_after(thread, at)
  }
}

// Whether a call that still counts was for something other than `choice`.
spec fn would_override_phone(thread: [Entry], choice: Int) -> Bool {
  any at in 0..thread.size {
    current_call_at(thread, at) is some(decision) and decision.choice != choice
  }
}

spec fn is_agreed(thread: [Entry], choice: Int) -> Bool {
  all_answers_are(thread, choice)
    and not is_decided(thread, choice)
    and not would_override_phone(thread, choice)
}

spec fn is_silent(thread: [Entry]) -> Bool {
  every at in 0..thread.size {
    current_at(thread, at) is none and last_decision_at(thread, at) is none
  }
}

pub spec fn by_the_rules(thread: [Entry]) -> Standing {
  opaque

  decisions = thread.filter(entry => entry.act is :decided(it) and is_decided(thread, it.choice))
  if decisions.size > 0 and decisions[0].act is :decided(it) { return :decided(it.choice) }
  answers = thread.filter(entry => entry.act is :answered(choice) and is_agreed(thread, choice))
  if answers.size > 0 and answers[0].act is :answered(choice) { return :agreed(choice) }
  if is_silent(thread) { :silent } else { :unsettled }
}

// These say exactly when a child has each standing, so `unsettled` is every other case.
pub proof fn follows_the_rules(thread: [Entry], choice: Int) {
  claim (of(thread) == :decided(choice)) == is_decided(thread, choice)
  claim (of(thread) == :agreed(choice)) == is_agreed(thread, choice)
  claim (of(thread) is :silent) == is_silent(thread)

  prove if is_agreed(thread, choice) {
    every other: Int { not is_decided(thread, other) }
  }

  prove if is_agreed(thread, choice) {
    any entry in thread { entry.act == :answered(choice) }
  }

  prove every other: Int {
    if is_agreed(thread, choice) and is_agreed(thread, other) { other == choice }
  }
}

// The harm to avoid is that a child is sent home one way when a guardian has asked for another, in
// their current answer or their last word. That takes a decision since then, and since the last
// answer.
pub proof fn nobody_is_overridden(thread: [Entry], at: Int, asked: Int) {
  claim if (current_at(thread, at) == asked or last_word_at(thread, at) == asked)
      and of(thread).choice() is some(settled)
      and settled != asked {
    any later in at + 1..thread.size {
      thread[later].act is :decided(decision)
        and decision.choice == settled
        and not is_answered_after(thread, later)
    }
  }
}

// A child stands just as if a former guardian had never spoken. `unsaid` is the thread with any of
// their answers and calls blanked out, by an entry that has no bearing on how a child stands.
pub proof fn former_guardians_leave_no_trace(thread: [Entry], unsaid: [Entry]) {
  require unsaid.size == thread.size
  require every at in 0..thread.size {
    identical(unsaid[at], thread[at]) or (is_withdrawn_at(thread, at) and unsaid[at].act is :read)
  }

  claim of(thread) == of(unsaid)

  prove every at in 0..thread.size { current_at(thread, at) == current_at(unsaid, at) }
  prove every at in 0..thread.size { last_decision_at(thread, at) == last_decision_at(unsaid, at) }
  prove every at in 0..thread.size { last_word_at(thread, at) == last_word_at(unsaid, at) }
  prove every at in 0..thread.size { current_call_at(thread, at) == current_call_at(unsaid, at) }

  choice = of(thread).choice() else (of(unsaid).choice() else 0)
  follows_the_rules(thread, choice)
  follows_the_rules(unsaid, choice)
}

// A say begins with a person's own answer or call, and ends with their withdrawal.
pub proof fn say_after(person_id: Str, thread: [Entry], entry: Entry) {
  claim has_say(person_id, thread + [entry])
    == (speaker_of(entry) == person_id
      or (has_say(person_id, thread) and entry.act != :withdrew(person_id)))
}
