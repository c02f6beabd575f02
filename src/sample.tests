import test_tabs { css, open_tab }
import server/scenarios { TestClient, anonymous, as_user }
import ./account { secretary }
import ./main { play }
import ./people { buyer }
import ./sales { call_sale }

with scenarios

pub fn sample_member(name: Str) -> TestClient {
  signing_in = Server.account.sign_in("{name}@sample.example", "sample-password")
  as_user(name).with_login(anonymous().post_call(signing_in))
}

test "the secretary loads the sample, and its members can sign in" with test_tabs {
  play(() => {
    office = secretary().open_tab("/")
    office.type("A password for the sample members", "sample-password")
    office.click("Load the sample")
    expect office.texts(css(".sale-card h2")) == ["Second picking", "Third picking"]
    expect not office.is_visible("Load the sample")

    tab = open_tab("/", browser: "phone")
    tab.type("Email", "meera@sample.example")
    tab.type("Password", "sample-password")
    tab.click("Sign in")
    tab.click("Your slip")
    expect tab.is_visible("You won 3 lots, 187 kg for ₹4,94,120.")
    expect tab.texts(css(".verdict strong")).join(", ")
      == "Won, Outbid, Lost a tie, Won, Skipped, Below reserve, Skipped, Skipped, Won"
    expect sample_member("thomas").send(Server.account.profile()).role is :grower
  })
}

test "only the secretary loads the sample, and not once there's a sale" {
  play(() => {
    loading = Server.sample.load("sample-password")
    expect buyer("asha").send(loading) fails e and e.kind is :forbidden
    _ = call_sale(secretary())
    expect secretary().send(loading) fails e and e.message.contains("while there are no sales")
  })
}
