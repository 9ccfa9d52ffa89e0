// Scenes get their users from `joined`, `signed_in` and `join_by_form`, and from people.tests.
import calls { ExportCall }
import test_tabs { BrowserTab, open_tab }
import server/scenarios {
  Checkpoint, Reply, TestClient, anonymous, as_user, becomes_true, checkpoint, last_as_reply, start,
  wait,
}
import ./main { play }
import ./people { invited }
import ./reset

// `Server.FILE.NAME(…)` makes the call that the page would. A client's `send` sends it and returns
// the result, or fails as it would on the page. `post_call` returns the whole reply.
pub fn joined(name: Str) -> TestClient {
  if not anyone_may_join { return invited(name).0 }
  since = checkpoint()
  _ = post_join(name, none)
  as_user(name).with_login(post_join(name, mailed_code(name, since)))
}

fn post_join(name: Str, code: Text?) -> Reply {
  anonymous().post_call(Server.account.join(name, "{name}@example.com", "a-password", code))
}

pub fn mailed_code(name: Str, since: Checkpoint) -> Text {
  code_mailed_to("{name.lower_ascii()}@example.com", since)
}

// Returns the code in the newest mail to them, which starts with that or with a link that ends in
// it.
fn code_mailed_to(email: Str, since: Checkpoint) -> Text {
  to_them: Text = "MAIL {email}"
  expect becomes_true(20s, () => not since.outgoing_calls(to_them).is_empty())
  line = copy last_as_reply(since.outgoing_calls(to_them)).body.lines()[0]
  Text(line.cut('#').1 else line)
}

// The settings in `play` add an admin, who is `signed_in("admin")`.
pub fn signed_in(name: Str) -> TestClient {
  signing_in = Server.account.sign_in("{name}@example.com", "a-password")
  as_user(name).with_login(anonymous().post_call(signing_in))
}

pub fn join_by_form(tab: BrowserTab, name: Str) {
  if not anyone_may_join {
    _ = invited(name)
    return sign_in_by_form(tab, name, "a-password")
  }

  tab.click("Create an account")
  tab.type("Email", "{name}@example.com")
  tab.type("Name", name)
  tab.type("Password", "a-password")
  since = checkpoint()
  tab.click("Join")
  tab.type("Code", mailed_code(name, since))
  tab.click("Join")
}

pub fn sign_in_by_form(tab: BrowserTab, name: Str, password: Str) {
  tab.type("Email", "{name}@example.com")
  tab.type("Password", password)
  tab.click("Sign in")
}

test "signing in takes the right password, which its owner can change" with scenarios, test_tabs {
  play(() => {
    (_, tab) = (joined("ann"), open_tab("/"))
    sign_in_by_form(tab, "ann", "a-wrong-one")
    expect tab.is_visible("Those details don't match an account.")
    sign_in_by_form(tab, "ann", "a-password")
    tab.visit("/account")
    tab.type("Current password", "a-password")
    tab.type("New password", "another-password")
    tab.click("Change password")
    expect tab.is_visible("Your password has been changed.")
  })
}

test "nobody joins without the code that was mailed to their address" with scenarios {
  play(() => {
    since = checkpoint()
    _ = post_join("ann", none)
    code = if anyone_may_join { mailed_code("ann", since) } else { "" }
    refusal = if anyone_may_join { "That code is wrong" } else { "You need an invitation" }
    expect post_join("bo", code).contains(refusal)
    expect anonymous().send(Server.account.sign_in("bo@example.com", "a-password")) fails _
  })
}

fn is_mailed(since: Checkpoint) -> Bool {
  wait(1m)
  not since.outgoing_calls("MAIL").is_empty()
}

fn join_call(email: Str, code: Text? = none) -> ExportCall<()> {
  Server.account.join("Someone", email, "a-password", code)
}

const needs_invitation = "You need an invitation to join."

test "only an address at one of JOIN_DOMAINS can create its own account" with scenarios, test_tabs {
  play(() => {
    start(["JOIN_DOMAINS=example.com, Example.org"])
    since = checkpoint()
    for email in ["mal@mail.example.com", "mal@notexample.com", "mal@example.com.evil.test"] {
      expect anonymous().send(join_call(email)) fails e and e.message == needs_invitation
    }

    tab = open_tab("/")
    tab.click("Create an account")
    tab.type("Email", "mal@evil.test")
    tab.type("Name", "Mal")
    tab.type("Password", "a-password")
    tab.click("Join")
    expect tab.is_visible(needs_invitation) and not is_mailed(since)

    anonymous().send(join_call("cy@EXAMPLE.org"))
    anonymous().send(join_call("cy@EXAMPLE.org", code_mailed_to("cy@example.org", since)))
    anonymous().send(Server.account.sign_in("cy@example.org", "a-password"))
  })
}

test "JOIN_DOMAINS stops a code that was mailed earlier, but no invitation or account"
    with scenarios {
  play(() => {
    (_, since) = (joined("ann"), checkpoint())
    anonymous().send(join_call("mal@example.com"))
    code = mailed_code("mal", since)
    start(["JOIN_DOMAINS=example.org"])
    expect anonymous().send(join_call("mal@example.com", code)) fails e
      and e.message == needs_invitation

    signed_in("admin").send(Server.people.invite("Di", "di@partner.test", :member))
    anonymous().send(Server.reset.send_link("ann@example.com"))
    for email in ["di@partner.test", "ann@example.com"] {
      anonymous().send(Server.reset.set_password(code_mailed_to(email, since), "a-new-password"))
      anonymous().send(Server.account.sign_in(email, "a-new-password"))
    }
  })
}

test "anyone may join while JOIN_DOMAINS is blank" with scenarios {
  setting: Text = each("JOIN_DOMAINS=", "JOIN_DOMAINS=  ")
  play(() => {
    start([setting])
    expect joined("ann").send(Server.account.my_name()) == "ann"
  })
}

// Each of these is refused under every setting below.
const strangers: List<Text> = [
  "mal@work.kestrel.test", "mal@notkestrel.test", "mal@kestrel.test.evil.test", "mal@kestrel.tes",
  "mal@kestrel.test.", "mal@\u{212a}estrel.test", "kestrel.test@evil.test", "kestrel.test", "mal@",
  "mal@kestrel.test@evil.test", "mal@evil.test@kestrel.test", "mal%evil.test@kestrel.test",
  "evil.test!mal@kestrel.test", "\"mal@evil.test\"@kestrel.test", "mal@evil.test,a@kestrel.test",
  "mal@kestrel.test,osprey.test", "mal@evil.test\n@kestrel.test", "",
]

test "however JOIN_DOMAINS is written, only addresses at its domains are sent a code"
    with scenarios {
  (setting, listed): (Str, List<Text>) = each(
    ("kestrel.test", ["kestrel.test"]),
    (" KESTREL.test ,osprey.test", ["kestrel.test", "osprey.test"]),
    (",\u{a0}Osprey.Test\t,, ", ["osprey.test"]),
    (" , ", []),
  )

  play(() => {
    start(["JOIN_DOMAINS={setting}"])
    since = checkpoint()
    for email in strangers {
      expect anonymous().send(join_call(email)) fails e and e.message == needs_invitation
    }

    expect not is_mailed(since)
    for domain in ["kestrel.test", "osprey.test"] {
      for email in ["ann@{domain}", "Bo.B+tag@{domain.upper_ascii()}"] {
        before = checkpoint()
        _ = anonymous().post_call(join_call(email))
        expect (email, is_mailed(before)) == (email, listed.has(domain))
      }
    }
  })
}
