import test_tabs { open_tab }
import server/scenarios { anonymous, checkpoint, wait }
import ./main { play }
import ./scenes { joined, sign_in_by_form, signed_in }

test "signing in takes the right password, which its owner can change" with scenarios, test_tabs {
  play(() => {
    (_, tab) = (joined("ann"), open_tab("/"))
    sign_in_by_form(tab, "ann", "a-wrong-one")
    expect tab.is_visible("Those details don't match an account.")
    sign_in_by_form(tab, "ann", "a-password")
    tab.visit("/account")
    tab.type("Current password", "a-password")
    tab.type("New password", "another-password")
    tab.click("Change password")
    expect tab.is_visible("Your password has been changed.")
  })
}

test "a stranger who asks to join is refused, and gets no mail and no account" with scenarios {
  play(() => {
    since = checkpoint()

    // This is written out, since `Server.account.join` would follow a change to the parameters.
    fields = `"name": "Bo", "email": "bo@example.com", "password": "a-password"`
    for code in ["null", `""`, `"123456"`] {
      reply = anonymous().post("/_calls/account/join", "\{{fields}, \"code\": {code}}")
      expect reply.status() == 403 and reply.text_at("message") == "You need an invitation to join."
    }

    wait(1m)
    expect since.outgoing_calls("MAIL").is_empty()
    expect anonymous().send(Server.account.sign_in("bo@example.com", "a-password")) fails _
  })
}

test "the first lead can give themselves a name" with scenarios, test_tabs {
  play(() => {
    lead = signed_in("lead")
    tab = lead.open_tab("/account")
    tab.type("Your name", "Priya")
    tab.click("Change name")
    expect lead.send(Server.account.me()).name == "Priya"
  })
}
