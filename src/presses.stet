// What a guardian's press on a choice means, given the child's thread so far.
import ./rows { Entry }
import ./standing { current_at, current_call_at, last_decision_at, last_word_at, speaker_of }

// The guardian's current answer.
pub fn choice_of(guardian_id: Str, thread: [Entry]) -> Int? {
  claim every choice: Int {
    (result == choice) == has_answered(guardian_id, thread, choice)
  }

  answer_of(guardian_id, thread)?.choice
}

fn answer_of(guardian_id: Str, thread: [Entry]) -> standing.Answer? {
  standing.current_answers(thread).first_where(answer => answer.guardian_id == guardian_id)
}

// Pressing one's own answer again mustn't undo a decision that agrees with it. But it's no repeat
// if anything else has been decided since that answer, even if that has been overruled, since a
// withdrawal could bring it back.
pub fn is_repeat(guardian_id: Str, thread: [Entry], choice: Int) -> Bool {
  claim result == says_nothing_new(guardian_id, thread, choice)

  own = answer_of(guardian_id, thread) else return false
  is_disputed =
    standing.latest_decision(thread) is some(latest) and latest.decision.choice != choice
  if own.choice != choice or is_disputed { return false }

  for position in own.position..thread.size {
    if standing.decision_at(thread, position) is some(since) and since.choice != choice {
      return false
    }
  }

  true
}

// An answer undoes a decision and the guardian's own last answer, so they have to have seen those.
// It undoes nobody else's, so two guardians who answer at once are both heard.
pub fn revision_for(guardian_id: Str, thread: [Entry]) -> Int {
  // A withdrawal can bring back an earlier decision, which is as new to them as any other.
  has_come_back = standing.latest_decision(thread) is some(call)
    and thread[call.position + 1..].any(later => later.act is :decided(_))
  latest = thread.find_last_where(entry => match entry.act {
    :decided(_) => true
    :answered(_) => entry.author_id == guardian_id
    :withdrew(_) => has_come_back
    else => false
  })

  (latest else -1) + 1
}

// ## The rules, as NOTES.md gives them

pub spec fn has_answered(guardian_id: Str, thread: [Entry], choice: Int) -> Bool {
  any at in 0..thread.size {
    thread[at].author_id == guardian_id and current_at(thread, at) == choice
  }
}

spec fn has_answered_after(guardian_id: Str, thread: [Entry], at: Int) -> Bool {
  any later in at + 1..thread.size {
    thread[later].author_id == guardian_id and thread[later].act is :answered(_)
  }
}

// Whether `choice` is the guardian's own answer, and differs neither from the last decision nor
// from any since that answer that hasn't been withdrawn.
pub spec fn says_nothing_new(guardian_id: Str, thread: [Entry], choice: Int) -> Bool {
  opaque

  has_answered(guardian_id, thread, choice)
    and (every at in 0..thread.size {
      if last_decision_at(thread, at) is some(last) { last.choice == choice }
    })
    and every at in 0..thread.size {
      if thread[at].act is :decided(since)
          and not standing.is_withdrawn_at(thread, at)
          and not has_answered_after(guardian_id, thread, at) {
        since.choice == choice
      }
    }
}

// The harm to avoid is that a guardian presses a choice and isn't heard. So a press is dropped only
// if it's already their last word, and the child isn't settled on anything else.
pub proof fn a_dropped_press_was_heard(guardian_id: Str, thread: [Entry], choice: Int) {
  require says_nothing_new(guardian_id, thread, choice)

  claim every at in 0..thread.size {
    if speaker_of(thread[at]) == guardian_id and last_word_at(thread, at) is some(said) {
      said == choice
    }
  }

  claim any at in 0..thread.size {
    speaker_of(thread[at]) == guardian_id and last_word_at(thread, at) == choice
  }

  claim standing.of(thread).choice() == choice or standing.of(thread) is :unsettled
}

// It stays heard, whatever others go on to do and whoever is removed. Until the guardian speaks
// again or leaves, only a decision that's recorded after the press can settle the child against it.
pub proof fn a_dropped_press_stays_heard(
  guardian_id: Str,
  thread: [Entry],
  pressed_at: Int,
  choice: Int,
) {
  require 0 <= pressed_at <= thread.size
  require says_nothing_new(guardian_id, thread[..pressed_at], choice)
  require every at in pressed_at..thread.size {
    speaker_of(thread[at]) != guardian_id and thread[at].act != :withdrew(guardian_id)
  }

  claim if standing.of(thread).choice() is some(settled) and settled != choice {
    any at in pressed_at..thread.size {
      thread[at].act is :decided(decision) and decision.choice == settled
    }
  }
}

// Nor would recording it change how the child stands, unless it ended a decision for that choice.
pub proof fn a_dropped_press_would_change_nothing(
  thread: [Entry],
  press: Entry,
  choice: Int,
  with_press: [Entry],
) {
  require press.act == :answered(choice), says_nothing_new(press.author_id, thread, choice)
  require identical(with_press, thread + [press])

  claim standing.of(thread) == :decided(choice) or standing.of(with_press) == standing.of(thread)

  // Only the guardian's own answer and call give way to the press, and both were for `choice`.
  prove current_at(with_press, thread.size) == choice
  prove every at in 0..thread.size {
    current_at(with_press, at)
      == if thread[at].author_id == press.author_id { none } else { current_at(thread, at) }
  }

  prove every at in 0..thread.size {
    last_decision_at(with_press, at) == last_decision_at(thread, at)
  }

  prove every at in 0..thread.size {
    current_call_at(with_press, at)
      == if speaker_of(thread[at]) == press.author_id { none } else { current_call_at(thread, at) }
  }

  (was, now) = (standing.of(thread), standing.of(with_press))
  a_dropped_press_was_heard(press.author_id, thread, choice)
  standing.follows_the_rules(thread, choice)
  standing.follows_the_rules(with_press, choice)
  prove now == :agreed(choice) or now is :unsettled by {
    standing.follows_the_rules(with_press, now.choice() else choice)
  }

  prove if was == :agreed(choice) { now == :agreed(choice) }
  prove if now == :agreed(choice) { was.choice() == choice }
}

// Nobody answers over a decision that they haven't been shown. If the revision is what it was when
// the thread had `shown` entries, then no decision has been recorded or come back since, and nor
// has an answer of the guardian's own.
pub proof fn an_unchanged_revision_hides_nothing(guardian_id: Str, thread: [Entry], shown: Int) {
  require 0 <= shown <= thread.size
  require revision_for(guardian_id, thread[..shown]) == revision_for(guardian_id, thread)

  claim every at in shown..thread.size {
    thread[at].act is not :decided(_)
      and not (thread[at].act is :answered(_) and thread[at].author_id == guardian_id)
  }

  claim every at in 0..thread.size {
    if last_decision_at(thread, at) is some(last) { last_decision_at(thread[..shown], at) == last }
  }
}

// Another guardian's answer never makes a page stale, so two who answer at once are both heard.
pub proof fn other_answers_keep_the_revision(guardian_id: Str, thread: [Entry]) {
  require thread.last() is some(entry)
    and entry.act is :answered(_)
    and entry.author_id != guardian_id

  claim revision_for(guardian_id, thread) == revision_for(guardian_id, thread[..thread.size - 1])
}
