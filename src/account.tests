// Scenes get their users from `signed_in`, and from `researcher` and `invited` in people.tests.
import test_tabs { BrowserTab, open_tab }
import server/scenarios {
  Checkpoint, Reply, TestClient, anonymous, as_user, becomes_true, checkpoint, last_as_reply,
}
import ./main { play }
import ./people { researcher }

// Returns the code at the end of the link in the newest mail to them.
pub fn mailed_code(name: Str, since: Checkpoint) -> Text {
  to_them: Text = "MAIL {name.lower_ascii()}@example.com"
  expect becomes_true(20s, () => not since.outgoing_calls(to_them).is_empty())
  line = copy last_as_reply(since.outgoing_calls(to_them)).body.lines()[0]
  Text(line.cut('#').1 else line)
}

// The settings in `play` add a lead, who is `signed_in("lead")`.
pub fn signed_in(name: Str) -> TestClient {
  signing_in = Server.account.sign_in("{name}@example.com", "a-password")
  as_user(name).with_login(anonymous().post_call(signing_in))
}

pub fn sign_in_by_form(tab: BrowserTab, name: Str, password: Str) {
  tab.type("Email", "{name}@example.com")
  tab.type("Password", password)
  tab.click("Sign in")
}

test "signing in takes the right password, which its owner can change" with scenarios, test_tabs {
  play(() => {
    (_, tab) = (researcher("ann"), open_tab("/"))
    sign_in_by_form(tab, "ann", "a-wrong-one")
    expect tab.is_visible("Those details don't match an account.")
    sign_in_by_form(tab, "ann", "a-password")
    tab.visit("/account")
    tab.type("Current password", "a-password")
    tab.type("New password", "another-password")
    tab.click("Change password")
    expect tab.is_visible("Your password has been changed.")
  })
}

test "people can change their name, but not to a colleague's" with scenarios, test_tabs {
  play(() => {
    (ann, _) = (researcher("ann"), researcher("bo"))
    tab = ann.open_tab("/account")
    tab.type("Your name", " BO")
    tab.click("Save name")
    expect tab.is_visible("Someone on the team already has that name. Add an initial.")
    tab.type("Your name", "Ann Li")
    tab.click("Save name")
    expect ann.send(Server.account.my_name()) == "Ann Li"
  })
}

test "a name that only adds a space to a colleague's is still theirs" with scenarios {
  play(() => {
    (ann, bo) = (researcher("ann"), researcher("bo"))
    _ = ann.send(Server.account.rename(Edit.of("ann", "Ann Li")))
    expect bo.send(Server.account.rename(Edit.of("bo", "Ann  Li"))) fails e
      and e.message.contains("already has that name")
  })
}
