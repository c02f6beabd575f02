import calls { Edit }
import tasks
import test_tabs { css }
import time
import server/scenarios { TestClient, wait }
import ./lots
import ./main { play }
import ./sales
import ./tenders
import ./helpers/auction {
  OpenSale, as_called, bid, call_sale, catalog_weights, close_sale, closing_call, enter_lot, entry,
  open_sale, open_sale_of, standing_prices,
}
import ./helpers/sample_sales { Sample, fresh_sample }
import ./helpers/users { buyer, give_role, grower, invited, secretary, signed_in }

with scenarios

test "a lot can be moved earlier, later or to the end" {
  play(() => {
    (office, gopi) = (secretary(), grower("gopi"))
    sale = call_sale(office)
    (a, b, c) = (enter_lot(gopi, sale, 1), enter_lot(gopi, sale, 2), enter_lot(gopi, sale, 3))
    office.send(Server.desk.move_lot(sale, c, a))
    expect catalog_weights(gopi, sale) == [3, 1, 2]
    office.send(Server.desk.move_lot(sale, c, b))
    expect catalog_weights(gopi, sale) == [1, 3, 2]
    office.send(Server.desk.move_lot(sale, a, none))
    office.send(Server.desk.move_lot(sale, b, b))
    _ = enter_lot(gopi, sale, 4)
    expect catalog_weights(gopi, sale) == [3, 2, 1, 4]
    expect office.send(Server.desk.move_lot(sale, a, "gone")) fails e
      and e.message == "That lot is no longer in the catalog."
  })
}

test "bidding opens once, on the catalog that the secretary saw, and not on an empty one" {
  play(() => {
    (office, gopi) = (secretary(), grower("gopi"))
    sale = call_sale(office)
    expect open_sale(office, sale) fails e and e.message == "There are no lots to bid on yet."
    _ = enter_lot(gopi, sale, 50)
    seen = office.send(Server.catalog.of_sale(sale))
    _ = enter_lot(gopi, sale, 60)
    expect office.send(Server.desk.open_bidding(Seen.of(seen))) fails e
      and e.message.starts_with("The catalog has just changed.")
    expect open_sale(gopi, sale) fails e and e.kind is :forbidden
    open_sale(office, sale)
    expect open_sale(office, sale) fails e and e.message == "Bidding has already been opened."
  })
}

test "bidding can't open once its closing time has come, until that's amended" with test_tabs {
  play(() => {
    (office, gopi, asha) = (secretary(), grower("gopi"), buyer("asha"))
    at_four = sales.Notice { title: "March sale", closes_at: today_at("16:00") }
    (sale, other) =
      (office.send(Server.sales.call(at_four)), office.send(Server.sales.call(at_four)))
    _ = (enter_lot(gopi, sale, 50), enter_lot(gopi, other, 50))
    wait(today_at("15:59") - Clock.now())
    open_sale(office, other)

    wait(today_at("16:00") - Clock.now())
    refusal = "The announced closing time has come. Amend the time, and then open bidding."
    expect open_sale(office, sale) fails e and e.message == refusal
    _ = enter_lot(gopi, sale, 60)

    tab = office.open_tab("/sales/{sale}/desk")
    tab.click("Open bidding")
    tab.click("Open it")
    expect tab.is_visible(refusal)
    tab.click("Amend the title or time")
    tab.type("Bidding is due to close", "2027-03-01T18:00")
    tab.click("Save")
    tab.click("Open bidding")
    tab.click("Open it")
    tab.close()

    wait(today_at("18:05") - Clock.now())
    bid(asha, sale, 50, 100_000, [2_000, 0])
    expect standing_prices(asha, sale) == [2_000, 0]
  })
}

fn today_at(clock: Str) -> Moment {
  time.parse("2027-03-01T{clock}:00Z") else panic("that's a time")
}

test "a lot isn't struck if its grower has corrected it since the secretary looked" {
  play(() => {
    (office, gopi) = (secretary(), grower("gopi"))
    sale = call_sale(office)
    lot = enter_lot(gopi, sale, 5_000)
    seen = Seen.of(office.send(Server.catalog.of_sale(sale)).lots[0])
    _ = gopi.send(Server.lots.change(sale, lot, Edit.of(entry(5_000), entry(50))))
    expect office.send(Server.desk.strike_lot(sale, seen)) fails e and e.code == "changed_elsewhere"
    expect catalog_weights(gopi, sale) == [50]
  })
}

test "once bidding opens, nobody changes the catalog or a reserve" {
  play(() => {
    (office, gopi) = (secretary(), grower("gopi"))
    sale = call_sale(office)
    lot = enter_lot(gopi, sale, 50)
    listed = Seen.of(office.send(Server.catalog.of_sale(sale)).lots[0])
    open_sale(office, sale)
    replies = [
      gopi.post_call(Server.lots.enter(sale, entry(60))),
      gopi.post_call(Server.lots.change(sale, lot, Edit.of(entry(50), entry(50, 9_000)))),
      gopi.post_call(Server.lots.withdraw(sale, lot, Seen.of(entry(50)))),
      office.post_call(Server.desk.move_lot(sale, lot, none)),
      office.post_call(Server.desk.strike_lot(sale, listed)),
    ]

    expect replies.all(reply => reply.contains("the catalog can no longer change"))
  })
}

test "the secretary orders the catalog, strikes a lot and opens bidding" with test_tabs {
  play(() => {
    (office, gopi) = (secretary(), grower("gopi"))
    sale = call_sale(office)
    for kilos in [50, 60, 40] { _ = enter_lot(gopi, sale, kilos) }
    tab = office.open_tab("/sales/{sale}")
    tab.click("Secretary's desk")
    tab.press_in(css(".order li:last-child > button"), "space")
    tab.press("arrowup")
    tab.press("space")
    wait(1s)
    expect tab.texts(css(".order .weight")) == ["50 kg", "40 kg", "60 kg"]

    tab.click("Strike lot 1")
    tab.click("Strike it")
    tab.click("Open bidding")
    tab.click("Open it")
    expect tab.texts(css("[aria-current=step]")) == ["Bidding"]
    expect catalog_weights(gopi, sale) == [40, 60]
    expect buyer("asha")
      .open_tab("/sales/{sale}/desk")
      .is_visible("You don't have permission to do that.")
  })
}

test "an overdue sale isn't closed unwarned just after another secretary has postponed it"
    with test_tabs {
  play(() => {
    sale = open_sale_of([50])
    wait(120h)
    tab = invited("ann", :secretary).open_tab("/sales/{sale.id}/desk")
    tab.click("Close bidding")
    expect not tab.has_text(css("dialog"), "It's early")

    was = sale.office.send(Server.sales.one(sale.id)).notice
    postponed = sales.Notice { ..was, closes_at: was.closes_at + 168h }
    _ = sale.office.send(Server.sales.amend(sale.id, Edit.of(was, postponed)))
    wait(2s)
    tab.click("Close and settle")
    expect sale.office.send(Server.sales.one(sale.id)).stage is :bidding

    tab.click("Close bidding")
    expect tab.has_text(css("dialog"), "It's early: members were told Mar 12, 2027")
    tab.click("Close and settle")
    expect sale.office.send(Server.sales.one(sale.id)).stage is :closed(_)
  })
}

// The secretary's decisions on a sale, none of which can be undone.
table Decision | button: Str         | answer: Str {
  call_off     | "Call off the sale" | "Call it off"
  strike       | "Strike lot 1"      | "Strike it"
  open         | "Open bidding"      | "Open it"
  close        | "Close bidding"     | "Close and settle"
}

test "a decision waits for a second look if what it's about has changed" with test_tabs {
  set_time_limit(3m)
  (decision, page_has_heard) = (each(Decision.all), each(false, true))
  play(() => {
    (office, gopi) = (secretary(), grower("gopi"))
    sale = call_sale(office)
    if decision is not :call_off { _ = enter_lot(gopi, sale, 50) }
    if decision is :close { open_sale(office, sale) }
    tab = office.open_tab("/sales/{sale}/desk")
    tab.click(decision.button)
    if not page_has_heard {
      tab.set_network(:late_request(2s))
      tab.click(decision.answer)
    }

    if decision is :strike | :open {
      lot = copy gopi.send(Server.lots.mine(sale))[0].id
      _ = gopi.send(Server.lots.change(sale, lot, Edit.of(entry(50), entry(60))))
    } else {
      was = office.send(Server.sales.one(sale)).notice
      _ = office.send(Server.sales.amend(sale, Edit.of(was, sales.Notice { ..was, title: "May" })))
    }

    changed = office.send(Server.sales.list())
    wait(10s)
    if page_has_heard { tab.click(decision.answer) }
    expect office.send(Server.sales.list()) == changed

    if not page_has_heard { tab.set_network(:ok) }
    tab.click(decision.button)
    tab.click(decision.answer)
    expect office.send(Server.sales.list()) != changed
  })
}

test "the tender box follows the forms as they're lodged" with test_tabs {
  play(() => {
    sale = open_sale_of([50])
    tab = sale.office.open_tab("/sales/{sale.id}/desk")
    asha = buyer("asha")
    wait(5s)
    expect tab.is_visible("0 sealed forms in the box")
    bid(asha, sale.id, 50, 100_000, [2_000])
    expect test_tabs.becomes_true(2s, () => tab.is_visible("1 sealed form in the box"))
  })
}

test "her own amendment doesn't stop the secretary from closing" with test_tabs {
  play(() => {
    tab = fresh_sample().office.open_tab("/")
    tab.click("Go to the tender box")
    tab.click("Amend the title or time")
    tab.type("Title", "Last picking")
    tab.click("Save")
    tab.click("Close bidding")
    tab.click("Close and settle")
    expect tab.is_visible("Register of awards")
  })
}

// ## A secretary who has a form or a lot in the sale

// Meera bids the reserve for a sale's one lot, and is then made a secretary.
fn bidder_made_secretary() -> (OpenSale, TestClient) {
  (sale, meera) = (open_sale_of([50]), buyer("meera"))
  bid(meera, sale.id, 50, 100_000, [2_000])
  give_role(sale.office, "meera", :secretary)
  (sale, meera)
}

test "a bidder who is made a secretary can't close the sale or amend its time" with test_tabs {
  play(() => {
    (sale, meera) = bidder_made_secretary()
    (form, was) = (meera.send(Server.tenders.mine(sale.id)), as_called().value)
    expect close_sale(meera, sale.id) fails e and e.kind is :forbidden
    sooner = Edit.of(was, sales.Notice { ..was, closes_at: was.closes_at - 24h })
    expect meera.send(Server.sales.amend(sale.id, sooner)) fails e and e.kind is :forbidden
    expect meera.send(Server.sales.one(sale.id)).stage is :bidding
    expect meera.send(Server.tenders.mine(sale.id)) == form

    close_sale(sale.office, sale.id)
    tab = meera.open_tab("/sales/{sale.id}/tender")
    expect tab.is_visible("You won 1 lot, 50 kg for ₹1,00,000.")
  })
}

test "once she has withdrawn her form, she can close the sale" with test_tabs {
  play(() => {
    (sale, meera) = bidder_made_secretary()
    tab = meera.open_tab("/sales/{sale.id}/desk")
    expect tab.has_text(css(".alert"), "You have a form in this sale, so you can't run it.")
    expect tab.has_text(css(".alert"), "Another secretary must")
    expect tab.is_visible("1 sealed form in the box") and tab.count(css("main button")) == 0

    tab.click("Your tender")
    tab.click("Withdraw my form")
    tab.click("Withdraw it")
    tab.click("Secretary's desk")
    expect tab.count(css(".alert")) == 0
    tab.click("Close bidding")
    tab.click("Close and settle")
    expect tab.is_visible("No lot was sold.")
  })
}

test "a grower who is made a secretary runs just the sales that he has no lot in" with test_tabs {
  play(() => {
    Sample { office, second, third, .. } = fresh_sample()
    thomas = signed_in("thomas@sample.example")
    give_role(office, "thomas@sample.example", :secretary)
    listed = thomas.send(Server.catalog.of_sale(third))
    replies = [
      thomas.post_call(Server.desk.move_lot(third, listed.lots[1].id, listed.lots[0].id)),
      thomas.post_call(Server.desk.strike_lot(third, Seen.of(listed.lots[0]))),
      thomas.post_call(Server.desk.strike_lot(third, Seen.of(listed.lots[1]))),
      thomas.post_call(Server.desk.open_bidding(Seen.of(listed))),
      thomas.post_call(closing_call(thomas, second)),
    ]

    expect replies.all(reply => reply.status() == 403 and reply.contains("another secretary must"))
    expect thomas.send(Server.catalog.of_sale(third)) == listed

    tab = thomas.open_tab("/")
    expect not tab.is_visible("Arrange the catalog")
    tab.visit("/sales/{third}/desk")
    expect tab.has_text(css(".alert"), "You have 2 lots in this sale, so you can't run it.")
    expect tab.texts(css(".order .weight")) == ["68 kg", "44 kg", "125 kg", "80 kg"]
    expect tab.count(css("main button")) == 0

    (fourth, was) = (call_sale(thomas), as_called().value)
    retitling = Edit.of(was, sales.Notice { ..was, title: "Fourth picking" })
    expect thomas.send(Server.sales.amend(fourth, retitling)).title == "Fourth picking"

    for lot in thomas.send(Server.lots.mine(third)) {
      expect open_sale(thomas, third) fails e and e.kind is :forbidden
      thomas.send(Server.lots.withdraw(third, lot.id, Seen.of(lot.entry)))
    }

    open_sale(thomas, third)
    expect thomas.send(Server.sales.one(third)).stage is :bidding
  })
}

test "when her withdrawal races her closing, she never wins in a sale that she closed" {
  play(() => {
    (sale, meera) = bidder_made_secretary()
    (form, closer) = (Seen.of(meera.send(Server.tenders.mine(sale.id))), each(0, 1))
    ending = closing_call(meera, sale.id)
    replies = simulate(only: [], () => tasks.map_index(2, turn => {
      if turn == closer { return meera.post_call(ending) }
      meera.post_call(Server.tenders.withdraw(sale.id, form))
    }))

    after = meera.send(Server.sales.one(sale.id))
    expect replies[closer].status() == (if after.stage is :bidding { 403 } else { 200 })
    expect not after.has_lodged and after.sold.lots == 0
  })
}
