// A notice and its rows, as the page is sent them. Guardians and reception get the same records,
// made from whatever access.stet lets each of them read.
import time { Date }
import server/backend { User }
import ../share/school_time
import ./access
import ./account
import ./conversation
import ./marks
import ./rows { Entry, Mark, Phase, Relation }
import ./spelling
import ./standing { Standing }
import ./state { State }

pub data Heading {
  key id: Text,
  title: Text,
  body: Text,
  choices: List<Text>,
  day: Date,
  is_today: Bool,
  deadline: Moment,
  phase: Phase,
  has_door: Bool,
}

pub fn heading(db: State, user: User, id: Str, now: Moment) -> Heading {
  claim if succeeds {
    db.notices.row(id) is some(saved)
      and result.id == id
      and result.phase == saved.phase(now)
      and result.choices.size == saved.wording.choices.size
  }

  notice = access.notice(db, user, id)
  rows.Wording { title, body, choices, day, has_door } = notice.wording
  Heading {
    id,
    title,
    body,
    choices: choices.map(choice => Text(choice)),
    day,
    is_today: day == school_time.date(now),
    deadline: notice.deadline,
    phase: notice.phase(now),
    has_door,
  }
}

// `by_phone` is the choice in their call that stands.
pub data Guardian { key id: Text, name: Text, relation: Relation, phone: Text, by_phone: Int? }

pub data Answer { key guardian_id: Text, name: Text, choice: Int }

pub type Happening =
  | answered(choice: Int)
  | decided(choice: Int, spoke_with: Text?, note: Text)
  | wrote(text: Text)
  | replied(text: Text)
  | read
  | withdrew(name: Text)
  | marked(Mark)
  | unmarked

// `is_from_former_guardian` is only for a guardian's message, and only on reception's screens.
pub data Event {
  key position: Int,
  author: Text,
  at: Moment,
  what: Happening,
  is_from_former_guardian: Bool = false,
}

pub data Marked { mark: Mark, at: Moment }

// One child on one notice. `answers`, `calls`, `decision` and `marked` are the current ones, and
// `history` has everything.
pub data Row {
  key child_id: Text,
  name: Text,
  reading: Text,
  class_name: Text,
  class_key: Text,  // The same for each spelling of a class.
  standing: Standing,
  guardians: List<Guardian>,
  answers: List<Answer>,
  calls: List<Event>,
  decision: Event?,
  marked: Marked?,
  history: List<Event>,
  has_unread: Bool,
}

// Whose screen a row is for. Someone at reception may have a guardian's screen too.
pub type Screen = guardian | desk

pub fn row(db: State, user: User, screen: Screen, child_id: Str, thread: [Entry]) -> Row {
  claim if succeeds { result.child_id == child_id and result.shows(thread) }
  claim if succeeds and screen is :desk { result.flags_former_guardians(db, thread) }

  child = access.child(db, user, child_id)
  current_calls = standing.current_calls(thread)
  Row {
    child_id,
    name: child.name,
    reading: child.reading,
    class_name: child.class_name,
    class_key: spelling.as_read(child.class_name),
    standing: standing.of(thread),
    guardians: access.guardians(db, user, child_id).map(((id, relation)) => Guardian {
      id,
      name: account.name_of(db, id),
      relation,
      phone: access.phone(db, user, id),
      by_phone: current_calls.first_where(call => call.decision.spoke_with == id)?.decision.choice,
    }),
    answers: standing.current_answers(thread).map(answer => Answer {
      guardian_id: answer.guardian_id,
      name: account.name_of(db, answer.guardian_id),
      choice: answer.choice,
    }),
    calls: current_calls.map(call => event(db, call.position, thread[call.position])),
    decision: standing.latest_decision(thread)
      .map(call => event(db, call.position, thread[call.position])),
    marked: marks.current(thread).map(it => Marked { mark: it.mark, at: thread[it.position].at }),
    history: List.filled_by(thread.size, position => Event {
      ..event(db, position, thread[position]),
      is_from_former_guardian: screen is :desk
        and thread[position].act is :wrote(_)
        and not db.is_guardian(thread[position].author_id, child_id),
    }),
    has_unread: conversation.has_unread(thread),
  }
}

// Whether the row has the standing that the rules give, the mark that stands, and a history as
// long as the thread.
pub spec fn Row.shows(self, thread: [Entry]) -> Bool {
  @standing == standing.by_the_rules(thread)
    and @history.size == thread.size
    and @marked?.mark == marks.mark_of(thread)
}

// Whether the row flags each message from someone who isn't now the child's guardian, and no more.
pub spec fn Row.flags_former_guardians(self, db: State, thread: [Entry]) -> Bool {
  opaque

  @history.size == thread.size and every at in 0..thread.size {
    @history[at].is_from_former_guardian
      == (thread[at].act is :wrote(_)
        and db.guardians.row((@child_id, thread[at].author_id)) is none)
  }
}

fn event(db: State, position: Int, entry: Entry) -> Event {
  what: Happening = match entry.act {
    :answered(choice) => :answered(choice)
    :decided(decision) => :decided(
      decision.choice,
      decision.spoke_with.map(id => account.name_of(db, id)),
      decision.note,
    )
    :wrote(text) => :wrote(text)
    :replied(text) => :replied(text)
    :read => :read
    :withdrew(guardian_id) => :withdrew(account.name_of(db, guardian_id))
    :marked(mark) => :marked(mark)
    :unmarked => :unmarked
  }

  Event { position, author: account.name_of(db, entry.author_id), at: entry.at, what }
}

// What a person had been shown of a thread when they acted on it. The page passes this back in
// place of the ids, and the server refuses if `revision` has moved on.
pub data Basis { notice_id: Text, child_id: Text, revision: Int }
