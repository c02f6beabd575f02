import tasks
import test_tabs { css, open_tab }
import server/scenarios
import ./account
import ./main { play }
import ./people
import ./roles { Role }
import ./sales
import ./helpers/auction { call_sale }
import ./helpers/sample_sales { fresh_sample }
import ./helpers/screens { column, fill_in }
import ./helpers/users {
  buyer, id_of, invited, secretary, sign_in_by_form, signed_in, usual_password,
}

with scenarios

test "the secretary loads the sample, and its members can sign in" with test_tabs {
  play(() => {
    office = secretary().open_tab("/")
    office.type("A password for the sample members", "sample-password")
    office.click("Load the sample")
    expect office.texts(css(".sale-card h2")) == ["Second picking", "Third picking"]
    expect not office.is_visible("Load the sample")

    tab = open_tab("/", browser: "phone")
    sign_in_by_form(tab, "meera@sample.example", "sample-password")
    tab.click("Your slip")
    expect tab.is_visible("You won 3 lots, 187 kg for ₹4,94,120.")
    expect tab.texts(css(".verdict strong")).join(", ")
      == "Won, Outbid, Lost a tie, Won, Skipped, Below reserve, Skipped, Skipped, Won"
    thomas = signed_in("thomas@sample.example", "sample-password")
    expect thomas.send(Server.account.profile()).role is :grower
  })
}

// README.md walks through this, so keep the two in step.
test "Meera bids in Second picking, the secretary closes it, and her slip explains" with test_tabs {
  play(() => {
    (office, tab) = (fresh_sample().office.open_tab("/"), open_tab("/", browser: "private"))
    sign_in_by_form(tab, "meera@sample.example")
    tab.click("Fill in your form")
    fill_in(tab, "100", "300000", ["2900", "", "2900", "", "", "2900"])
    tab.click("Lodge my form")
    expect tab.is_visible("Lodged and sealed")

    office.click("Go to the tender box")
    office.click("Close bidding")
    expect office.has_text(css("dialog"), "It's early")
    office.click("Close and settle")
    expect office.is_visible("Register of awards")

    expect test_tabs.becomes_true(3s, () => tab.is_visible("You won 2 lots, 90 kg for ₹2,61,000."))
    expect column(tab, 1) == ["1", "3", "6"]
    expect tab.texts(css(".verdict strong")) == ["Won", "Skipped", "Won"]
    expect tab.texts(css(".verdict span"))[1]
      == "It weighs 45 kg, and your weight ceiling had 42 kg left. It sold at ₹2,660."
  })
}

test "only the secretary loads the sample, and not once there's a sale" {
  play(() => {
    loading = Server.sample.load(usual_password)
    _ = call_sale(secretary())
    expect secretary().send(loading) fails e and e.message.contains("while there are no sales")
    expect buyer("asha").send(loading) fails e and e.kind is :forbidden
  })
}

test "an invitation stops the sample until it's withdrawn, unless it's a secretary's"
    with test_tabs {
  play(() => {
    (office, loading) = (secretary(), Server.sample.load(usual_password))
    office.send(Server.people.invite("Ann", "ann@example.com", :secretary))
    tab = office.open_tab("/")
    expect tab.is_visible("Load the sample")

    office.send(Server.people.invite("Bo", "bo@example.com", each(Role.buyer, Role.grower)))

    // The page asks about the offer every 2 seconds, and the reply then has to come.
    expect test_tabs.becomes_true(2.5s, () => not tab.is_visible("Load the sample"))
    expect office.send(loading) fails e and e.message.contains("no sales, buyers or growers")
    expect office.send(Server.people.list()).size == 3 and office.send(Server.sales.list()) == []

    office.send(Server.people.withdraw(id_of(office, "bo")))
    expect test_tabs.becomes_true(2.5s, () => tab.is_visible("Load the sample"))
    office.send(loading)
    expect office.send(Server.sales.list()).size == 3
  })
}

test "a member who has joined stops the sample, even once she's disabled" {
  play(() => {
    (office, _) = (secretary(), invited("asha", each(Role.buyer, Role.grower)))
    office.send(Server.people.set_disabled(id_of(office, "asha"), each(false, true)))
    expect not office.send(Server.sample.may_load())
    expect office.send(Server.sample.load(usual_password)) fails e and e.kind is :invalid
  })
}

test "when two secretaries load the sample at once, it's loaded once" {
  play(() => {
    offices = [secretary(), invited("ann", :secretary)]
    replies = simulate(only: [], () => tasks.map_index(2, turn => {
      offices[turn].post_call(Server.sample.load(usual_password))
    }))

    expect replies.count(reply => reply.status() == 200) == 1
    expect offices[0].send(Server.sales.list()).size == 3
  })
}
