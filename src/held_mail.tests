// Which mail still goes once the relay is back.
import server/scenarios { Checkpoint, checkpoint, set_peer, wait }
import ./alerts { counts }
import ./main { play }
import ./school { School, open_school, says, walks }
import ./notices

with scenarios

// Lets the mail so far go, and then takes the relay down.
fn start_outage() {
  wait(1m)
  set_peer("smtp", :down)
}

// Returns the point from which the held mail went.
fn end_outage() -> Checkpoint {
  wait(1m)
  since = checkpoint()
  set_peer("smtp", :ok)
  wait(20m)
  since
}

test "a reminder that was held up doesn't go to a mother who has since answered" {
  play(() => {
    school = open_school()
    start_outage()
    _ = school.office.send(Server.notices.remind(school.notice))
    for child_id in [school.hana, school.ren] { says(school.yuko, child_id, walks) }
    expect counts(end_outage(), :reminder) == [0, 0, 1]
  })
}
