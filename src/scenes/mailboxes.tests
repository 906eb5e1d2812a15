// The mail that a scene's guardians get, and outages of its relay.
import server/scenarios { Checkpoint, checkpoint, set_peer, wait }
import ../alerts { Reason }

// Lets the mail so far go, and returns a point from which only what comes next is counted.
pub fn let_mail_go() -> Checkpoint {
  wait(1m)
  checkpoint()
}

// How many mails each of these people has had for this reason.
pub fn mail_counts(
  since: Checkpoint,
  reason: Reason,
  names: [Str] = ["yuko", "ken", "emi"],
) -> List<Int> {
  wait(30s)
  names.map(name => {
    since.outgoing_calls("MAIL {name}@example.com").count(it => it.body.contains(reason.english))
  })
}

// Takes the relay down, with no mail waiting.
pub fn start_outage() {
  _ = let_mail_go()
  set_peer("smtp", :down)
}

// Returns the point from which the held mail went.
pub fn end_outage() -> Checkpoint {
  wait(1m)  // so that each mail has been tried, and has failed
  since = checkpoint()
  set_peer("smtp", :ok)
  wait(20m)
  since
}
