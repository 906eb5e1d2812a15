// These tests break each rule in `State.rules` on purpose. The mutations never do, so nothing else
// would notice if a rule were weakened or removed.
import ./rows

const hana = Child { name: "Hana", reading: "", class_name: "Grade 5" }

const wording = rows.Wording {
  title: "Going home",
  body: "",
  choices: ["Walks home", "Collected"],
  day: time.date(Moment.epoch()),
  has_door: true,
}

const notice = Notice { wording, deadline: Moment.epoch() + 1h }

fn entry_by(author_id: Str, act: Act, at: Moment = Moment.epoch()) -> Private<Entry> {
  Private("hana", Entry { author_id, at, act })
}

// Hana's mother has answered tonight's notice, and her father hasn't.
fn sample_state() -> State {
  var sample = State {}
  sample.children.insert("hana", Private("hana", hana))
  sample.names.insert("mom", "Mom")
  sample.notices.insert("tonight", notice)
  sample.recipients.insert(("tonight", "hana"), ())
  for id in ["mom", "dad"] { sample.guardians.insert(("hana", id), :other) }
  sample.entries.insert(("tonight", "hana", 0), entry_by("mom", :answered(0)))
  sample
}

// Returns whether the rules let `user_id` make this edit. The user "desk" is at reception.
fn is_allowed(user_id: Str, now: Moment = Moment.epoch(), make_edit: fn(edit State)) -> Bool {
  before = sample_state()
  role = if user_id == "desk" { Role.reception } else { Role.guardian }
  var after = copy before, tx = saved_state.fake_tx(user_id, now, role.rank())
  make_edit(edit after)
  saved_state.run_rules(before, after, edit tx)
  tx.broken_rule is none
}

test "only reception sets a name, or someone else's phone" {
  expect is_allowed("desk", db => db.names.put("mom", "Yuko"))
  expect not is_allowed(each("mom", "dad"), db => db.names.put("mom", "Yuko"))
  expect is_allowed(each("mom", "desk"), db => db.phones.put("mom", Private("mom", "090")))
  expect not is_allowed("dad", db => db.phones.put("mom", Private("mom", "090")))
}

test "a name is never removed" {
  expect not is_allowed(each("mom", "desk"), db => db.names.remove("mom"))
}

test "only reception keeps the roster" {
  expect is_allowed("desk", db => db.children.put("ren", Private("ren", hana)))
  expect not is_allowed("mom", db => db.children.put("ren", Private("ren", hana)))
  expect is_allowed("desk", db => db.guardians.put(("hana", "mal"), :other))
  expect not is_allowed("mal", db => db.guardians.put(("hana", "mal"), :other))
}

test "someone who is disabled isn't made a guardian" {
  before = sample_state()
  var after = copy before, tx = saved_state.fake_tx("desk", Moment.epoch(), Role.reception.rank())
  gran = members.add_account(edit tx, "gran@example.com", members.no_password(), database)
  is_disabled = each(false, true)
  if is_disabled {
    members.disable(edit tx, gran.id, members.allowed_by_app(), database)
  }

  after.guardians.put(("hana", gran.id), :grandparent)
  saved_state.run_rules(before, after, edit tx)
  expect (tx.broken_rule is none) == not is_disabled
}

test "a child's row is their own, and is never removed" {
  expect not is_allowed("desk", db => db.children.put("ren", Private("hana", hana)))
  expect not is_allowed("desk", db => db.children.remove("hana"))
}

test "only reception sends notices" {
  expect is_allowed("desk", db => db.notices.put("other", notice))
  expect not is_allowed("mom", db => db.notices.put("other", notice))
  expect not is_allowed("mom", db => db.recipients.put(("tonight", "ren"), ()))
}

fn notice_in(days: Int) -> Notice {
  day = wording.day.plus_days(days) else panic("it's on the calendar")
  Notice { ..notice, wording: rows.Wording { ..wording, day } }
}

test "a new notice's day is at most 366 days away, and an earlier one can still be changed" {
  expect is_allowed("desk", db => db.notices.put("far", notice_in(366)))
  expect not is_allowed("desk", db => db.notices.put("far", notice_in(367)))

  var before = sample_state()
  before.notices.put("far", notice_in(65_000))
  var after = copy before, tx = saved_state.fake_tx("desk", Moment.epoch(), Role.reception.rank())
  after.notices.put("far", Notice { ..notice_in(65_000), is_cancelled: true })
  saved_state.run_rules(before, after, edit tx)
  expect tx.broken_rule is none
}

test "a notice's words and choices never change, and no child is taken off it" {
  swapped = each(
    rows.Wording { ..wording, choices: ["Collected", "Walks home"] },
    rows.Wording { ..wording, has_door: not wording.has_door },
  )

  expect not is_allowed("desk", db => db.notices.put("tonight", Notice {
    ..notice,
    wording: swapped,
  }))

  expect not is_allowed("desk", db => db.notices.remove("tonight"))
  expect not is_allowed("desk", db => db.recipients.remove(("tonight", "hana")))
}

const next_key: (Text, Text, Int) = ("tonight", "hana", 1)

fn may_record(user_id: Str, act: Act, after: Duration = 0s) -> Bool {
  now = Moment.epoch() + after
  is_allowed(user_id, now, db => db.entries.put(next_key, entry_by(user_id, act, now)))
}

fn decision(choice: Int, spoke_with: Text? = none) -> Act {
  :decided(rows.Decision { choice, spoke_with, note: "" })
}

test "an entry is never edited or removed" {
  key: (Text, Text, Int) = ("tonight", "hana", 0)
  user_id = each("mom", "dad", "desk")
  expect not is_allowed(user_id, db => db.entries.put(key, entry_by(user_id, :answered(1))))
  expect not is_allowed(user_id, db => db.entries.remove(key))
}

test "a new entry goes at the end of its thread" {
  answer = entry_by("dad", :answered(1))
  expect is_allowed("dad", db => db.entries.put(next_key, answer))
  expect not is_allowed("dad", db => db.entries.put(("tonight", "hana", each(-1, 2)), answer))
}

// A start tests all the rows, as a change from an empty State.
fn starts_with_positions(positions: [Int], owner: Str = "hana") -> Bool {
  var db = State {}
  entry = Entry { author_id: "mom", at: Moment.epoch(), act: :answered(0) }
  for position in positions {
    db.entries.put(("tonight", "hana", position), Private(owner, entry))
  }

  change_rules.threads_have_no_gaps(State {}, db)
}

test "a release doesn't start on a thread that has a gap, or another child's entry" {
  expect starts_with_positions([]) and starts_with_positions([0, 1, 2])
  expect not starts_with_positions([1]) and not starts_with_positions([0, 1, 3])
  expect not starts_with_positions([-1, 0]) and not starts_with_positions([0], owner: "ren")
}

test "an entry has its true author and time" {
  expect not is_allowed("dad", db => db.entries.put(next_key, entry_by("mom", :answered(1))))
  postdated = entry_by("dad", :answered(1), Moment.epoch() + 1s)
  expect not is_allowed("dad", db => db.entries.put(next_key, postdated))
}

test "only a child's guardian answers or writes, and only reception does the rest" {
  expect may_record("dad", :answered(1)) and may_record("desk", decision(1))
  expect not may_record(each("mal", "desk"), :answered(1))
  expect may_record("dad", :wrote("Hello")) and not may_record(each("mal", "desk"), :wrote("Hello"))
  expect not may_record("dad", :replied("Hello")) and not may_record("dad", :read)
  expect not may_record("dad", decision(1)) and not may_record("dad", :withdrew("mom"))
}

test "only reception makes or undoes a mark" {
  expect may_record("desk", :marked(:absent))
  user_id = each("", "mom", "mal")
  expect not may_record(user_id, :marked(:absent))

  var before = sample_state()
  before.record(tx_for(:marked(:absent)), "tonight", "hana", :marked(:absent))
  var after = copy before, tx = saved_state.fake_tx(user_id, Moment.epoch())
  after.record(tx, "tonight", "hana", :unmarked)
  saved_state.run_rules(before, after, edit tx)
  expect tx.broken_rule is not none
}

test "only reception records a withdrawal, even for someone who isn't a guardian" {
  expect may_record("desk", :withdrew("mal"))
  person_id = each("mom", "mal")
  expect not may_record(each("", "dad", "mom"), :withdrew(person_id))
  expect not may_record("", decision(1))
}

test "a decision names only a current guardian, and a withdrawal only a former one" {
  expect may_record("desk", decision(1, "dad")) and not may_record("desk", decision(1, "mal"))
  expect not may_record("desk", :withdrew(each("mom", "dad")))
}

// Whether reception may record these about Hana and remove one of her guardians, in one change.
fn may_remove(person_id: Str, acts: [Act], after: Duration = 0s) -> Bool {
  now = Moment.epoch() + after
  is_allowed("desk", now, db => {
    for act in acts {
      db.record(saved_state.fake_tx("desk", now), "tonight", "hana", act)
    }

    db.guardians.remove(("hana", person_id))
  })
}

test "removing a guardian withdraws their answers, before the deadline or after it" {
  since = each(0h, 2h)
  expect may_remove("mom", [:withdrew("mom")], after: since)
  expect not may_remove("mom", [], after: since)
  expect not may_remove("mom", [:withdrew("mal")], after: since)
}

test "a guardian needs no withdrawal if they've said nothing, or the notice is closed" {
  expect may_remove("dad", []) and may_remove("mom", [], after: 15h)
}

test "removing a guardian withdraws their calls on every notice, whoever phoned after them" {
  var before = sample_state()
  var tx = saved_state.fake_tx("desk", Moment.epoch(), Role.reception.rank())
  before.notices.insert("typhoon", notice)
  before.recipients.insert(("typhoon", "hana"), ())
  for notice_id in ["tonight", "typhoon"] {
    for caller in ["dad", "mom"] {
      before.record(tx, notice_id, "hana", decision(1, Text(caller)))
    }
  }

  var after = copy before
  (on_tonight, on_typhoon) = (each(false, true), each(false, true))
  if on_tonight { after.record(tx, "tonight", "hana", :withdrew("dad")) }
  if on_typhoon { after.record(tx, "typhoon", "hana", :withdrew("dad")) }
  after.guardians.remove(("hana", "dad"))
  saved_state.run_rules(before, after, edit tx)
  expect (tx.broken_rule is none) == (on_tonight and on_typhoon)
}

test "an entry is for a child and a choice that the notice has" {
  choice = each(-1, 2)
  expect not may_record("dad", :answered(choice)) and not may_record("desk", decision(choice))
  for_ren = Private("ren", Entry { author_id: "desk", at: Moment.epoch(), act: decision(0) })
  expect not is_allowed("desk", db => db.entries.put(("tonight", "ren", 0), for_ren))
  expect not is_allowed("desk", db => db.entries.put(next_key, for_ren))
}

test "answers stop at the deadline, and everything stops once it's closed" {
  expect may_record("dad", :answered(1), after: 1h)
    and not may_record("dad", :answered(1), after: 61m)

  // The epoch is 09:00 in Japan.
  expect may_record("desk", decision(1), after: 899m)
    and not may_record("desk", decision(1), after: 15h)
}

test "a mark is only made on the day of a notice that has a door" {
  var before = sample_state()
  (days_away, has_door) = (each(0, 1), each(true, false))
  day = notice_in(days_away).wording.day
  before.notices.put("tonight", Notice {
    ..notice,
    wording: rows.Wording { ..wording, day, has_door },
  })

  var after = copy before, tx = saved_state.fake_tx("desk", Moment.epoch(), Role.reception.rank())
  after.record(tx, "tonight", "hana", :marked(:absent))
  saved_state.run_rules(before, after, edit tx)
  expect (tx.broken_rule is none) == (has_door and days_away == 0)
}

// Hana's father makes the answers and messages, and reception the rest.
fn tx_for(act: Act) -> saved_state.Tx {
  if act is :answered(_) | :wrote(_) { return saved_state.fake_tx("dad", Moment.epoch()) }
  saved_state.fake_tx("desk", Moment.epoch(), Role.reception.rank())
}

// Whether `act` may be recorded, once these have followed the answer of Hana's mother.
fn may_come_after(earlier: [Act], act: Act) -> Bool {
  var before = sample_state()
  for it in earlier { before.record(tx_for(it), "tonight", "hana", it) }
  var after = copy before, tx = tx_for(act)
  after.record(tx, "tonight", "hana", act)
  saved_state.run_rules(before, after, edit tx)
  tx.broken_rule is none
}

test "a child is checked out only on the choice that they're settled on" {
  (first, second) = (Act.marked(:checked_out(0)), Act.marked(:checked_out(1)))
  expect may_come_after([], first) and not may_come_after([], second)
  expect may_come_after([decision(1)], second) and not may_come_after([decision(1)], first)
  expect not may_come_after([:answered(1)], each(first, second))
  expect may_come_after([:answered(1)], :marked(:absent))
}

test "no mark is made over an unread message or another mark, and only a mark is undone" {
  mark = Act.marked(each(rows.Mark.absent, :checked_out(0)))
  expect not may_come_after([:wrote("Wait")], mark)
    and may_come_after([:wrote("Wait"), :read], mark)
  expect not may_come_after([mark, :wrote("Wait"), :unmarked], mark)
  expect not may_come_after([mark], mark) and may_come_after([mark, :unmarked], mark)
  expect may_come_after([mark], :unmarked)
  expect not may_come_after([], :unmarked) and not may_come_after([mark, :unmarked], :unmarked)
}

test "while a mark stands, nobody answers or decides" {
  (mark, act) =
    (Act.marked(each(rows.Mark.absent, :checked_out(0))), each(Act.answered(0), decision(0)))
  expect not may_come_after([mark], act) and not may_come_after([mark, :unmarked, mark, :read], act)
  expect may_come_after([mark, :unmarked], act)
  expect may_come_after([mark], :wrote("Hello")) and may_come_after([mark], :withdrew("mal"))
}

// Whether `user_id` may record this, once Hana's father has recorded `earlier` so many times.
fn may_follow(earlier: Act, times: Int, user_id: Str, act: Act) -> Bool {
  var before = sample_state()
  for _ in 0..times {
    before.record(saved_state.fake_tx("dad", Moment.epoch()), "tonight", "hana", earlier)
  }

  var after = copy before, tx = saved_state.fake_tx(user_id, Moment.epoch())
  after.record(tx, "tonight", "hana", act)
  saved_state.run_rules(before, after, edit tx)
  tx.broken_rule is none
}

test "a guardian adds only so many answers and messages" {
  (answer, message) = (Act.answered(1), Act.wrote("Hello"))
  (act, other) = each((answer, message), (message, answer))
  expect may_follow(act, 49, "dad", act) and not may_follow(act, each(50, 60), "dad", act)
  expect may_follow(act, 60, "dad", other) and may_follow(act, 60, "mom", act)
}

test "a closed notice isn't reopened or added to" {
  (today, tomorrow) = (Moment.epoch() + 2h, Moment.epoch() + 24h)
  extended = Notice { ..notice, deadline: tomorrow + 1h }
  expect is_allowed("desk", today, db => db.notices.put("tonight", extended))
  expect not is_allowed("desk", tomorrow, db => db.notices.put("tonight", extended))
  expect is_allowed("desk", today, db => db.recipients.put(("tonight", "ren"), ()))
  expect not is_allowed("desk", tomorrow, db => db.recipients.put(("tonight", "ren"), ()))
}
