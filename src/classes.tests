// A class is one class, however its name was typed.
import test_tabs { css }
import ./account { signed_in }
import ./children { enroll }
import ./main { play }

import server/scenarios

with scenarios, test_tabs

test "one button chooses a class whose name was typed in two ways" {
  play(() => {
    office = signed_in("admin")
    _ = (enroll(office, "Hana", "小5"), enroll(office, "Taro", "小５"))
    tab = office.open_tab("/desk/new")
    tab.click("小5")
    expect tab.is_visible("2 children chosen") and tab.texts(css("button.toggle")) == ["小5"]
  })
}
