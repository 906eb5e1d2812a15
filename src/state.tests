// These tests break each rule in `State.rules` on purpose. The mutations never do, so nothing else
// would notice if a rule were weakened or removed.
import ./rows

const hana = Child { name: "Hana", reading: "", class_name: "Grade 5" }

const wording = rows.Wording {
  title: "Going home",
  body: "",
  choices: ["Walks home", "Collected"],
  day: time.date(Moment.epoch()),
}

const notice = Notice { wording, deadline: Moment.epoch() + 1h, sent_at: Moment.epoch() }

fn sample_state() -> State {
  var sample = State {}
  sample.children.insert("hana", Private("hana", hana))
  sample.notices.insert("tonight", notice)
  sample.recipients.insert(("tonight", "hana"), ())
  sample
}

// Returns whether the rules let `user_id` make this edit. The user "desk" is at reception.
fn is_allowed(user_id: Str, make_edit: fn(edit State)) -> Bool {
  before = sample_state()
  role = if user_id == "desk" { Role.reception } else { Role.guardian }
  var after = copy before, tx = saved_state.fake_tx(user_id, Moment.epoch(), role.rank())
  make_edit(edit after)
  saved_state.run_rules(before, after, edit tx)
  tx.broken_rule is none
}

test "only reception can set someone else's name or phone" {
  expect is_allowed(each("mom", "desk"), db => db.names.put("mom", "Yuko"))
  expect not is_allowed("dad", db => db.names.put("mom", "Yuko"))
  expect not is_allowed("dad", db => db.phones.put("mom", Private("mom", "090")))
}

test "only reception keeps the roster" {
  expect is_allowed("desk", db => db.children.put("ren", Private("ren", hana)))
  expect not is_allowed("mom", db => db.children.put("ren", Private("ren", hana)))
  expect is_allowed("desk", db => db.guardians.put(("hana", "mal"), :other))
  expect not is_allowed("mal", db => db.guardians.put(("hana", "mal"), :other))
}

test "a child's row is their own, and is never removed" {
  expect not is_allowed("desk", db => db.children.put("ren", Private("hana", hana)))
  expect not is_allowed("desk", db => db.children.remove("hana"))
}

test "only reception sends notices" {
  expect is_allowed("desk", db => db.notices.put("other", notice))
  expect not is_allowed("mom", db => db.notices.put("other", notice))
  expect not is_allowed("mom", db => db.recipients.put(("tonight", "ren"), ()))
}

test "a notice's words and choices never change, and no child is taken off it" {
  swapped = rows.Wording { ..wording, choices: ["Collected", "Walks home"] }
  expect not is_allowed("desk", db => db.notices.put("tonight", Notice {
    ..notice,
    wording: swapped,
  }))

  expect not is_allowed("desk", db => db.notices.remove("tonight"))
  expect not is_allowed("desk", db => db.recipients.remove(("tonight", "hana")))
}
