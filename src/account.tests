import test_tabs { open_tab }
import server/scenarios
import ./main { play }
import ./scenes/accounts { invited }
import ./scenes/school { open_school }
import ./scenes/screens { board_address, sign_in_by_form }

test "signing in takes the right password, which its owner can change" with scenarios, test_tabs {
  play(() => {
    (_, tab) = (invited("ann"), open_tab("/"))
    sign_in_by_form(tab, "ann", "a-wrong-one")
    expect tab.is_visible("Those details don't match an account.")
    sign_in_by_form(tab, "ann", "a-password")
    tab.visit("/account")
    tab.type("Current password", "a-password")
    tab.type("New password", "another-password")
    tab.click("Change password")
    expect tab.is_visible("Your password has been changed.")
  })
}

test "signing out clears every tab" with scenarios, test_tabs {
  play(() => {
    (_, tab) = (open_school(), open_tab("/"))
    sign_in_by_form(tab, "ken", "a-password")
    expect tab.is_visible("Going home")
    open_tab("/account").click("Sign out")
    expect tab.is_visible("Sign in") and not tab.is_visible("Going home")
  })
}

test "switching language, and back, keeps the rest of the address" with scenarios, test_tabs {
  play(() => {
    school = open_school()
    (address, kept) = each(
      ("/reset#a-code", "#a-code"),
      ("/desk/earlier?page=2", "page=2"),
      ("{board_address(school)}?show=silent", "show=silent"),
    )

    tab = school.office.open_tab(address)
    for language in ["日本語", "English"] {
      tab.click(language)
      expect tab.address().contains(kept) and not tab.is_visible(language)
    }
  })
}
