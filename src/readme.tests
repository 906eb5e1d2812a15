// The example in README.md, press by press, in one browser.
import test_tabs { BrowserTab, css, open_tab }
import server/scenarios { checkpoint, wait }
import ./main { play }
import ./scenes/accounts { mailed_code }
import ./scenes/mailboxes { mail_counts }
import ./scenes/screens { figures, pick, sign_in_by_form }

fn invite_parent(tab: BrowserTab, name: Str, relation: Str) -> Text {
  since = checkpoint()
  tab.click("Add a guardian")
  tab.type("Their name", name)
  tab.type("Their email", "{name.lower_ascii()}@example.com")
  tab.type("Relation to the child", relation)
  tab.click("Send invitation")
  mailed_code(name, since)
}

fn join_and_answer(tab: BrowserTab, name: Str, code: Str, choice: Str) {
  tab.visit("/reset#{code}")
  tab.type("Password", "a-password")
  tab.click("Set password")
  tab.click("Sign in with it")
  sign_in_by_form(tab, name, "a-password")
  tab.click("Hana: {choice}")
}

test "from an empty start, two guardians differ, and reception settles it and checks Hana out"
    with scenarios, test_tabs {
  set_time_limit(2m)
  play(() => {
    (tab, since) = (open_tab("/"), checkpoint())
    sign_in_by_form(tab, "admin", "a-password")
    for press in ["Children", "Add a child"] { tab.click(press) }
    tab.type("Name", "Hana")
    tab.type("Class", "Grade 5")
    tab.click("Add")
    codes = [invite_parent(tab, "Yuko", "Mother"), invite_parent(tab, "Ken", "Father")]

    for press in ["Desk", "New notice", "Grade 5"] { tab.click(press) }
    tab.type("Time", "23:59")
    tab.click("Send notice")

    join_and_answer(tab, "yuko", codes[0], "Walks home")
    join_and_answer(tab, "ken", codes[1], "Will be collected")
    expect tab.texts(css(".own-row .badge")) == ["Unsettled"]
    expect mail_counts(since, :unsettled, names: ["yuko", "ken"]) == [1, 0]

    for press in ["Account", "Sign out"] { tab.click(press) }
    sign_in_by_form(tab, "admin", "a-password")
    tab.click("How will your child get home?")
    expect figures(tab) == ["1", "0", "0"]
    expect tab.texts(css(".answer")) == ["Yuko: Walks home", "Ken: Will be collected"]

    tab.click("Hana")
    for label in ["Will be collected", "Yuko"] { pick(tab, label) }
    tab.click("Record decision")
    expect figures(tab) == ["0", "0", "1"]

    tab.click("Door list")
    wait(1s)
    tab.click("Check out Hana: Will be collected")
    expect tab.texts(css(".door-counts dd")) == ["0", "1", "0"]
    expect mail_counts(since, :checked_out, names: ["yuko", "ken"]) == [1, 1]
  })
}
