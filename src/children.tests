import test_tabs { css }
import server/scenarios
import ./main { play }
import ./scenes/accounts { invited, signed_in }
import ./scenes/school { enroll }

test "reception adds a child, and then records that they've left" with scenarios, test_tabs {
  play(() => {
    tab = signed_in("admin").open_tab("/children")
    expect tab.is_visible("Add the first child, and then invite their guardians.")
    tab.click("Add a child")
    tab.type("Name", "Hana Sato")
    tab.type("Class", "Grade 5")
    tab.click("Add")
    expect tab.texts(css("h1")) == ["Hana Sato"]
    tab.click("Children")
    expect tab.is_visible("1 child is enrolled.")

    tab.click("Hana Sato")
    tab.click("Has left the school, and gets no new notices")
    tab.click("Save")
    tab.click("Children")
    expect tab.is_visible("0 children are enrolled.") and tab.is_visible("Has left")
  })
}

test "the roster goes by class and then by reading" with scenarios, test_tabs {
  play(() => {
    desk = signed_in("admin")
    _ = enroll(desk, "青木 蓮", "Grade 6", "あおき れん")
    _ = enroll(desk, "佐藤 花", "Grade 5", "さとう はな")
    _ = enroll(desk, "加藤 空", "Grade 5", "かとう そら")
    _ = enroll(desk, "伊藤 葵", "Grade 5\u{3000}", "いとう あおい")
    tab = desk.open_tab("/children")
    expect tab.texts(css("a.row-link")) == ["伊藤 葵", "加藤 空", "佐藤 花", "青木 蓮"]
    tab.type("Search", "さとう")
    expect tab.texts(css("a.row-link")) == ["佐藤 花"]
  })
}

test "a guardian can't read or add to the roster" with scenarios {
  play(() => {
    (mom, _) = invited("mom")
    expect mom.send(Server.children.list()) fails e and e.kind is :forbidden
    expect enroll(mom, "Hana", "Grade 5") fails e and e.kind is :forbidden
  })
}
