import test_tabs { css, open_tab }
import server/scenarios
import ./helpers/accounts { registrar, sign_in_by_form, supervisor }
import ./main { play }

test "signing in takes the right password, which its owner can change" with scenarios, test_tabs {
  play(() => {
    (_, tab) = (registrar("ann"), open_tab("/"))
    sign_in_by_form(tab, "ann", "a-wrong-one")
    expect tab.is_visible("Those details don't match an account.")
    sign_in_by_form(tab, "ann", "a-password")
    tab.visit("/account")
    tab.type("Current password", "a-password")
    tab.type("New password", "another-password")
    tab.click("Change password")
    expect tab.is_visible("Your password has been changed.")
  })
}

test "a supervisor can change their name, and a registrar can't" with scenarios, test_tabs {
  play(() => {
    tab = supervisor().open_tab("/account")
    tab.type("Your name", "Sita Rao")
    tab.click("Change name")
    expect tab.has_text(css(".shell > header"), "Sita Rao")
    renaming = Server.account.rename(Edit.of("ann", "Sita Rao"))
    expect registrar("ann").send(renaming) fails e and e.kind is :forbidden
  })
}
