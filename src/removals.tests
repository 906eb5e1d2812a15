// Who is mailed when a guardianship ends.
import server/scenarios { Checkpoint, checkpoint, wait }
import ./desk { deciding, desk_row }
import ./main { play }
import ./school { collected, open_school, walks }
import ./guardians

with scenarios

// Lets the mail so far go, so that only what comes next is counted.
fn after_mail() -> Checkpoint {
  wait(1m)
  checkpoint()
}

// The notice's line in each mail that this person has had, all of which have to be about a change.
fn changes_told(since: Checkpoint, name: Str) -> List<Text> {
  wait(30s)
  since.outgoing_calls("MAIL {name}@example.com")
    .map(mail => {
      lines = mail.body.lines()
      expect lines[1] == "Your child's answer has changed. Please check it."
      Text(lines[3])
    })
    .sorted()
}

const tonight = "Going home (2027-03-01)"

test "a mother is mailed when the father's removal brings back her call" {
  play(() => {
    school = open_school()
    school.office.send(deciding(school, school.hana, collected, school.yuko_id))
    school.office.send(deciding(school, school.hana, walks, school.ken_id))
    since = after_mail()
    school.office.send(Server.guardians.remove(school.hana, school.ken_id))
    expect desk_row(school, school.hana).standing == :decided(collected)
    expect changes_told(since, "yuko") == [tonight] and changes_told(since, "ken").is_empty()
  })
}
