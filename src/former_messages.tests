// Whose message reception is reading, and whether they're still the child's guardian.
import test_tabs { BrowserTab, css }
import server/scenarios { becomes_true, wait }
import ./desk { open_board, seen_now }
import ./door { mark_of, school_with_door }
import ./main { play }
import ./school { School, collected, says }
import ./guardians
import ./inbox

with scenarios, test_tabs

const back_gate = "I'll collect her at the back gate"

// Who wrote each row's message, and then its words.
fn row_messages(tab: BrowserTab) -> List<Text> { tab.texts(css("td :is(.writer, .latest)")) }

// Who wrote each message that's shown in full.
fn writers(tab: BrowserTab) -> List<Text> { tab.texts(css(".bubble .writer")) }

test "a row names who wrote its message, and says so once they're no longer a guardian" {
  play(() => {
    school = school_with_door()
    says(school.yuko, school.hana, collected)
    school.ken.send(Server.inbox.write(school.notice, school.hana, back_gate))
    door = school.office.open_tab("/desk/notices/{school.notice}/door")
    tabs = [door, open_board(school)]
    for tab in tabs { expect row_messages(tab) == ["Ken", "Unread {back_gate}"] }

    school.office.send(Server.desk.mark_read(seen_now(school, school.hana)))
    school.office.send(Server.guardians.remove(school.hana, school.ken_id))
    wait(3s)
    for tab in tabs {
      expect row_messages(tab) == ["Ken no longer a guardian", back_gate]
      tab.click("Hana")
      expect writers(tab) == ["Ken no longer a guardian"]
      tab.click("Close")
    }

    mothers = school.yuko.open_tab("/")
    expect mothers.has_text(css(".bubble"), back_gate)
    expect not mothers.screen().contains("no longer a guardian")
    wait(1s)
    door.click("Check out Hana: Collected")
    expect mark_of(school, school.hana) == some(:checked_out(collected))

    school.office.send(Server.guardians.add(school.hana, school.ken_id, :father))
    for tab in tabs {
      expect becomes_true(5s, () => row_messages(tab) == ["Ken", back_gate])
    }
  })
}
