import test_tabs { css, open_tab }
import server/scenarios
import ./main { play }
import ./helpers/accounts { joined, sign_in_by_form, signed_in }

test "signing in takes the right password, which its owner can change" with scenarios, test_tabs {
  play(() => {
    (_, tab) = (joined("ann"), open_tab("/"))
    sign_in_by_form(tab, "ann", "a-wrong-one")
    expect tab.is_visible("Those details don't match an account.")
    sign_in_by_form(tab, "ann", "a-password")
    tab.visit("/account")
    tab.type("Current password", "a-password")
    tab.type("New password", "another-password")
    tab.click("Change password")
    expect tab.is_visible("Your password has been changed.")
  })
}

test "the first admin can go by their own name" with scenarios, test_tabs {
  play(() => {
    tab = signed_in("admin").open_tab("/account")
    tab.type("Your name", "Meg Ito")
    tab.click("Change name")
    expect tab.has_text(css(".shell > header"), "Meg Ito")
  })
}
