import test_tabs { css, open_tab }
import server/scenarios { anonymous, checkpoint, wait }
import ./main { play }
import ./people
import ./testing/screens { sign_in_by_form }
import ./testing/team { address_of, joined, signed_in }

test "signing in takes the right password, which its owner can change" with scenarios, test_tabs {
  play(() => {
    (_, tab) = (joined("ann"), open_tab("/"))
    sign_in_by_form(tab, "ann", "a-wrong-one")
    expect tab.is_visible("Those details don't match an account.")
    sign_in_by_form(tab, "ann", "a-password")
    tab.visit("/account")
    tab.type("Current password", "a-password")
    tab.type("New password", "another-password")
    tab.click("Change password")
    expect tab.is_visible("Your password has been changed.")
  })
}

test "a visitor is offered no way to join, and a request to is refused" with scenarios, test_tabs {
  code: Text? = each(none, "123456")
  play(() => {
    tab = open_tab("/")
    expect tab.texts(css("main :is(button, a)")) == ["Sign in", "Forgot your password?"]
    expect tab.is_visible("New to the team? Ask your manager for an invitation.")

    since = checkpoint()
    reply = anonymous().post_call(Server.account.join("ann", address_of("ann"), "a-password", code))
    expect reply.status() == 403 and reply.contains("You need an invitation to join.")
    wait(1m)
    expect since.outgoing_calls("MAIL {address_of("ann")}").is_empty()
    expect signed_in("admin").send(Server.people.list()).map(person => person.name) == ["Admin"]
    expect anonymous().send(Server.account.sign_in("ann@example.com", "a-password")) fails _
  })
}
