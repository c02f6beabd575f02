import test_tabs { css, open_tab }
import server/scenarios { anonymous, wait }
import ./lots
import ./main { play }
import ./roles
import ./helpers/auction {
  as_called, bid, call_sale, catalog_weights, enter_lot, entry, lodging, open_sale, open_sale_of,
  settled_sale,
}
import ./helpers/users { buyer, give_role, grower, secretary, signed_in }

with scenarios

test "the secretary calls a sale, and members see the newest first" with test_tabs {
  play(() => {
    office = secretary()
    tab = office.open_tab("/")
    expect tab.is_visible("No sale is under way.")
    _ = call_sale(office)
    tab.click("Call a sale")
    tab.type("Title", "April sale")
    tab.type("Bidding is due to close", "2027-02-26T16:00")
    tab.click("Announce it")
    expect tab.is_visible("That time has already passed.")
    tab.type("Bidding is due to close", "2027-04-02T16:00")
    tab.click("Announce it")
    expect tab.is_visible("Growers haven't entered any lots yet.")

    member = buyer("asha").open_tab("/")
    expect member.texts(css(".sale-card h2")) == ["April sale", "March sale"]
    expect not member.is_visible("Call a sale")
  })
}

test "only the secretary calls a sale, and only members see one" {
  play(() => {
    for member in [buyer("asha"), grower("gopi")] {
      expect call_sale(member) fails e and e.kind is :forbidden
    }

    expect anonymous().send(Server.sales.list()) fails e and e.kind is :signed_out
  })
}

test "the secretary retitles an overdue sale, and postpones it" with test_tabs {
  play(() => {
    sale = call_sale(secretary())
    wait(120h)
    tab = secretary().open_tab("/sales/{sale}/desk")
    tab.click("Amend the title or time")
    tab.type("Title", "Late March sale")
    tab.click("Save")
    expect tab.texts(css("h1")) == ["Late March sale"]
    tab.click("Amend the title or time")
    tab.type("Bidding is due to close", "2027-03-05T16:00")
    tab.click("Save")
    expect tab.is_visible("That time has already passed.")
    tab.type("Bidding is due to close", "2027-03-26T16:00")
    tab.click("Save")
    expect tab.has_text(css("hgroup p"), "Due to close Mar 26, 2027")
  })
}

test "a sale can be called off only while it has no lots" with test_tabs {
  play(() => {
    office = secretary()
    (kept, mistake) = (call_sale(office), call_sale(office, "Mistake"))
    _ = enter_lot(grower("gopi"), kept, 50)
    expect office.send(Server.sales.call_off(kept, as_called())) fails e
      and e.message.contains("strike them first")
    tab = office.open_tab("/sales/{mistake}/desk")
    tab.click("Call off the sale")
    tab.click("Call it off")
    expect tab.texts(css(".sale-card h2")) == ["March sale"]
  })
}

test "the first screen tells each member where they stand, with bidding first" with test_tabs {
  play(() => {
    (office, gopi, asha) = (secretary(), grower("gopi"), buyer("asha"))
    (march, april) = (call_sale(office), call_sale(office, "April sale"))
    _ = (enter_lot(gopi, march, 50), enter_lot(gopi, march, 60), enter_lot(gopi, april, 40))
    _ = enter_lot(grower("gita"), march, 70)
    open_sale(office, march)
    bid(asha, march, 100, 250_000, [2_100])
    for (member, news) in [
      (office, ["Buyers are lodging forms.", "Growers are entering lots."]),
      (gopi, ["You have 2 lots on offer.", "You've entered 1 lot."]),
      (asha, ["Your form is lodged and sealed.", "Bidding hasn't opened yet."]),
    ] {
      expect member.open_tab("/").texts(css(".next-step p")) == news.map(line => Text(line))
    }

    tab = buyer("bina").open_tab("/")
    tab.click("Fill in your form")
    expect tab.address() == "/sales/{march}/tender"
  })
}

test "a past sale shows what sold, and its average price by weight" with test_tabs {
  play(() => {
    sale = settled_sale()
    tab = signed_in("asha").open_tab("/")
    expect tab.is_visible("No sale is under way.")
    expect tab.texts(css("td"))
      == ["March sale", "Mar 1, 2027", "3 of 4", "90 kg", "₹2,378", "Your slip"]
    tab.click("Your slip")
    expect tab.is_visible("You won 2 lots, 80 kg for ₹1,91,000.")
    expect sale.gopi.open_tab("/").is_visible("Your statement")
  })
}

test "the rules on ties and on who runs a sale are published, even to a visitor" with test_tabs {
  play(() => {
    tab = open_tab("/")
    tab.click("Read the rules of sale")
    expect tab.has_text(
      css(".rules"),
      "Ties. Of equal prices, the form that was lodged first wins.",
    )
    expect tab.has_text(css(".rules"), "A secretary who has a form or a lot in a sale can't amend")
  })
}

test "whatever their role becomes, a member is offered just what the server accepts"
    with test_tabs {
  role = each(roles.Role.all)
  play(() => {
    (sale, asha) = (open_sale_of([50]), buyer("asha"))
    (office, gopi, next) = (sale.office, sale.gopi, call_sale(sale.office))
    bid(asha, sale.id, 100, 250_000, [2_100])
    _ = enter_lot(gopi, next, 50)
    for who in ["asha", "gopi"] { give_role(office, who, role) }

    may_bid = asha.post_call(lodging(asha, sale.id, 100, 250_000, [2_200])).status() == 200
    form = asha.open_tab("/sales/{sale.id}/tender")
    expect form.has_text(css(".standing"), "you can change it") == may_bid
    for field in [
      "Weight ceiling, in kilos",
      "Spending ceiling, in ₹",
      "Kilos of 7.5 mm",
      "Price for lot 1",
    ] {
      expect form.is_enabled(field) == may_bid
    }

    expect form.is_visible("Write on blank lots shown") == may_bid

    may_enter = gopi.post_call(Server.lots.enter(next, entry(60))).status() == 200
    tab = gopi.open_tab("/")
    expect tab.is_visible("Enter lots") == may_enter
    tab.visit("/sales/{next}/lots")
    expect tab.is_visible("Enter a lot") == may_enter
    tab.click("Change lot 1")
    tab.type("Weight in kilos", "55")
    tab.click("Save")
    expect catalog_weights(gopi, next)[0] == 55
  })
}
