import time
import ./rows { Decision, Notice, Wording }

const walks = 0
const collected = 1

// What the first release saved when Yuko phoned, Ken phoned, and Yuko was then removed.
fn left_by_first_release() -> State {
  wording = Wording {
    title: "Going home",
    body: "",
    choices: ["Walks home", "Collected"],
    day: time.date(Moment.epoch()),
  }

  var db = State {}
  db.notices.insert("tonight", Notice { wording, deadline: Moment.epoch() + 1h })
  db.recipients.insert(("tonight", "hana"), ())
  db.guardians.insert(("hana", "ken"), :father)
  for (caller, choice) in [("yuko", collected), ("ken", walks)] {
    call = Decision { choice, spoke_with: Text(caller), note: "" }
    db.record(saved_state.fake_tx("desk", Moment.epoch()), "tonight", "hana", :decided(call))
  }

  db
}

fn started(before: State, after: Duration) -> State {
  var db = copy before, tx = saved_state.fake_tx("", Moment.epoch() + after)
  record(edit db, tx)
  saved_state.run_rules(before, db, edit tx)
  expect tx.broken_rule is none
  db
}

test "a former guardian's call is withdrawn once, before the deadline or after it" {
  since = each(0h, 2h)
  var db = started(started(left_by_first_release(), since), since)
  expect thread_of(db, "tonight", "hana")[2..].map(entry => entry.act) == [:withdrew("yuko")]

  db.record(saved_state.fake_tx("ken", Moment.epoch()), "tonight", "hana", :answered(walks))
  expect standing.of(thread_of(db, "tonight", "hana")) == :agreed(walks)
}

test "a closed notice is left as it was" {
  expect started(left_by_first_release(), 24h).entries.size() == 2
}
