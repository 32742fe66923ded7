import test_tabs { css, open_tab }
import server/scenarios { anonymous, checkpoint }
import ./lab { Lab, fresh_lab, joined, listed, sign_in_by_form, signed_in }
import ./main { play }

test "signing in takes the right password, which its owner can change" with scenarios, test_tabs {
  play(() => {
    (_, tab) = (joined("ann"), open_tab("/"))
    sign_in_by_form(tab, "ann", "a-wrong-one")
    expect tab.is_visible("Those details don't match an account.")
    sign_in_by_form(tab, "ann")
    tab.visit("/account")
    tab.type("Current password", "a-password")
    tab.type("New password", "another-password")
    tab.click("Change password")
    expect tab.is_visible("Your password has been changed.")
  })
}

test "a visitor is only offered a sign-in, and a call to join is refused"
    with scenarios, test_tabs {
  play(() => {
    Lab { keeper, .. } = fresh_lab()
    tab = open_tab("/")
    expect tab.is_visible("No account yet? Ask the lab keeper to invite you.")
    expect tab.texts(css("button")) == ["Sign in"]

    since = checkpoint()
    for code in [none, some(Text("")), some(Text("123456"))] {
      joining = Server.account.join("Cy", "cy@example.com", "a-password", code)
      expect anonymous().send(joining) fails e
        and e.kind is :forbidden
        and e.message == "You need an invitation to join."
    }

    body = `{"name": "Cy", "email": "cy@example.com", "password": "a-password", "code": null}`
    expect anonymous().post("/_calls/account/join", body).status() == 403

    scenarios.wait(1m)
    expect since.outgoing_calls("MAIL").is_empty() and listed(keeper) == ["Lab keeper", "Ann"]
    expect anonymous().send(Server.account.sign_in("cy@example.com", "a-password")) fails _
  })
}

test "someone changes the name that others see" with scenarios, test_tabs {
  play(() => {
    keeper = signed_in("keeper")
    tab = keeper.open_tab("/account")
    tab.type("Your name", "Kim")
    tab.click("Change name")
    expect keeper.send(Server.account.my_name()) == "Kim"
  })
}
