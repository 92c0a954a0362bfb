// Signing in, and the helpers that give other tests their users.
import test_tabs { BrowserTab, open_tab }
import server/scenarios { Checkpoint, TestClient, anonymous, as_user, becomes_true, last_as_reply }
import ./main { play }
import ./people { invited }
import ./reset

// Returns a new member, who has accepted an invitation and signed in.
pub fn joined(name: Str) -> TestClient { invited(name).0 }

// The settings in `play` add this facilitator.
pub fn facilitator() -> TestClient { signed_in("admin") }

// Returns the code in the newest mail to them, whose first line is a link that ends in it.
pub fn mailed_code(name: Str, since: Checkpoint) -> Text {
  to_them: Text = "MAIL {name.lower_ascii()}@example.com"
  expect becomes_true(20s, () => not since.outgoing_calls(to_them).is_empty())
  line = copy last_as_reply(since.outgoing_calls(to_them)).body.lines()[0]
  Text(line.cut('#').1 else line)
}

pub fn signed_in(name: Str) -> TestClient {
  signing_in = Server.account.sign_in("{name}@example.com", "a-password")
  as_user(name).with_login(anonymous().post_call(signing_in))
}

pub fn sign_in_by_form(tab: BrowserTab, name: Str, password: Str) {
  tab.type("Email", "{name}@example.com")
  tab.type("Password", password)
  tab.click("Sign in")
}

test "signing in takes the right password, which its owner can change" with scenarios, test_tabs {
  play(() => {
    (_, tab) = (joined("ann"), open_tab("/"))
    sign_in_by_form(tab, "ann", "a-wrong-one")
    expect tab.is_visible("Those details don't match an account.")
    sign_in_by_form(tab, "ann", "a-password")
    tab.visit("/account")
    tab.type("Current password", "a-password")
    tab.type("New password", "another-password")
    tab.click("Change password")
    expect tab.is_visible("Your password has been changed.")
  })
}

test "nobody gets in without an invitation" with scenarios {
  play(() => {
    inviting = Server.people.invite("Mal", "mal@example.com")
    expect anonymous().send(inviting) fails e and e.kind is :signed_out
    expect joined("Ann").send(inviting) fails e and e.kind is :forbidden
    expect anonymous().send(Server.reset.set_password("a-guess", "a-password")) fails _
    expect anonymous().send(Server.account.sign_in("mal@example.com", "a-password")) fails _
  })
}

test "signing out clears every tab" with scenarios, test_tabs {
  play(() => {
    (_, tab) = (joined("ann"), open_tab("/"))
    sign_in_by_form(tab, "ann", "a-password")
    other = open_tab("/")
    other.click("Your menu")
    expect not other.is_visible("People")
    other.click("Sign out")
    expect tab.is_visible("Sign in") and not tab.is_visible("Share a scene")
  })
}
