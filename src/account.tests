import test_tabs { css, open_tab }
import server/scenarios { anonymous, checkpoint, wait }
import ./main { play }
import ./helpers/users { buyer, secretary, sign_in_by_form, usual_password }
import ./people

test "signing in takes the right password, which its owner can change" with scenarios, test_tabs {
  play(() => {
    (_, tab) = (buyer("ann"), open_tab("/"))
    sign_in_by_form(tab, "ann", "a-wrong-one")
    expect tab.is_visible("Those details don't match an account.")
    sign_in_by_form(tab, "ann")
    tab.visit("/account")
    tab.type("Current password", "a-password")
    tab.type("New password", "another-password")
    tab.click("Change password")
    expect tab.is_visible("Your password has been changed.")
  })
}

test "nobody joins without an invitation, whether or not they bring a code"
    with scenarios, test_tabs {
  code: Text? = each(none, some(""), some("k7qm-2x9d-ht4b"))
  play(() => {
    tab = open_tab("/")
    expect tab.is_visible("Not a member yet? Ask the secretary for an invitation.")
    expect tab.texts(css("button")) == ["Sign in"]

    (office, since) = (secretary(), checkpoint())
    roll = office.send(Server.people.list())
    reply = anonymous().post_call(Server.account.join("Bo", "bo@example.com", usual_password, code))
    expect reply.status() == 403 and reply.contains("You need an invitation to join.")
    wait(1m)
    expect since.outgoing_calls("MAIL").is_empty() and office.send(Server.people.list()) == roll
    expect anonymous().send(Server.account.sign_in("bo@example.com", usual_password)) fails _
  })
}
