import test_tabs { css }
import server/scenarios { wait }
import ./inbox
import ./main { play }
import ./notices
import ./scenes/actions { says }
import ./scenes/school { going_home, march, open_school, walks }

expect page_of([], each(-1, 1, 9), id => id) == Page { items: [], number: 1, count: 1 }

test "notices move to the earlier ones when their day is over, latest first"
    with scenarios, test_tabs {
  play(() => {
    school = open_school()
    says(school.ken, school.hana, walks)
    for day in reverse 2..=12 {
      _ = school.office.send(Server.notices.send(going_home([school.hana], march(day))))
    }

    wait(24h * 11)  // It's now March 12.

    for (person, path) in [(school.ken, "/"), (school.office, "/desk")] {
      tab = person.open_tab(path)
      expect tab.texts(css(".when > :nth-last-child(2)")) == ["Fri, Mar 12"]
      tab.click("Earlier notices")
      days = tab.texts(css(".when > :first-child"))
      expect days.size == 10 and days[0] == "Thu, Mar 11" and days[9] == "Tue, Mar 2"
      tab.click("Next page")
      expect tab.texts(css(".when > span")) == ["Mon, Mar 1", "Closed"]
    }

    expect school.ken.send(Server.inbox.earlier(2)).items[0].rows[0].row.standing == :agreed(walks)
    expect school.emi.send(Server.inbox.earlier(1)).items.size == 1
  })
}
