import test_tabs { open_tab }
import server/scenarios
import ./helpers/accounts { researcher, sign_in_by_form }
import ./main { play }

test "signing in takes the right password, which its owner can change" with scenarios, test_tabs {
  play(() => {
    (_, tab) = (researcher("ann"), open_tab("/"))
    sign_in_by_form(tab, "ann", "a-wrong-one")
    expect tab.is_visible("Those details don't match an account.")
    sign_in_by_form(tab, "ann", "a-password")
    tab.visit("/account")
    tab.type("Current password", "a-password")
    tab.type("New password", "another-password")
    tab.click("Change password")
    expect tab.is_visible("Your password has been changed.")
  })
}

test "people can change their name, but not to a colleague's" with scenarios, test_tabs {
  play(() => {
    (ann, _) = (researcher("ann"), researcher("bo"))
    tab = ann.open_tab("/account")
    tab.type("Your name", " BO")
    tab.click("Save name")
    expect tab.is_visible("Someone on the team already has that name. Add an initial.")
    tab.type("Your name", "Ann Li")
    tab.click("Save name")
    expect ann.send(Server.account.my_name()) == "Ann Li"
  })
}

test "a name that only adds a space to a colleague's is still theirs" with scenarios {
  play(() => {
    (ann, bo) = (researcher("ann"), researcher("bo"))
    _ = ann.send(Server.account.rename(Edit.of("ann", "Ann Li")))
    expect bo.send(Server.account.rename(Edit.of("bo", "Ann  Li"))) fails e
      and e.message.contains("already has that name")
  })
}
