import test_tabs { css }
import server/scenarios { kill, start, wait }
import ./lots
import ./main { play }
import ./helpers/auction { OpenSale, bid, call_sale, lodging, open_sale_of, standing_prices }
import ./helpers/sample_sales { tie_for_lot_1 }
import ./helpers/screens { column, fill_in }
import ./helpers/users { buyer, give_role }

with scenarios

test "a form replaces the earlier one, lasts through a restart, and can be withdrawn" {
  play(() => {
    (sale, asha) = (open_sale_of([50, 60]).id, buyer("asha"))
    bid(asha, sale, 100, 250_000, [2_100, 2_200])
    seen = asha.send(Server.tenders.mine(sale))
    bid(asha, sale, 100, 250_000, [0, 2_300])
    kill()
    start([])
    expect standing_prices(asha, sale) == [0, 2_300]
    expect standing_prices(buyer("bina"), sale) == [0, 0]

    expect asha.send(Server.tenders.withdraw(sale, Seen.of(seen))) fails e
      and e.code == "changed_elsewhere"
    asha.send(Server.tenders.withdraw(sale, Seen.of(asha.send(Server.tenders.mine(sale)))))
    expect asha.send(Server.tenders.mine(sale)).lodged_at is none
  })
}

test "a form counts as lodged when it was last changed" {
  play(() => {
    (sale, asha) = (open_sale_of([50]).id, buyer("asha"))
    bid(asha, sale, 100, 250_000, [2_100])
    first = asha.send(Server.tenders.mine(sale)).lodged_at
    wait(1m)
    bid(asha, sale, 100, 250_000, [2_100])
    expect asha.send(Server.tenders.mine(sale)).lodged_at == first
    bid(asha, sale, 101, 250_000, [2_100])
    expect asha.send(Server.tenders.mine(sale)).lodged_at != first
  })
}

test "a faulty form is refused whole, and the earlier one stands" {
  play(() => {
    (sale, asha) = (open_sale_of([50, 60]).id, buyer("asha"))
    bid(asha, sale, 100, 250_000, [2_100, 0])
    was = asha.send(Server.tenders.mine(sale)).entries
    line = Line { ..was.lines[1], price: 2_500 }
    size = SizeLine { size: :mm_7_5, max_kilos: 50 }
    faults = [
      (Entries { ..was, size_lines: [size, size] }, "The form has two ceilings for one pod size."),
      (Entries { ..was, max_kilos: none }, "Set a weight ceiling."),
      (Entries { ..was, max_rupees: none }, "Set a spending ceiling."),
      (Entries { ..was, lines: [] }, "Write a price for at least one lot."),
      (Entries { ..was, lines: [line, line] }, "The form has two prices for one lot."),
      (
        Entries { ..was, lines: [line, Line { ..line, lot_id: "x" }] },
        "That lot isn't in this sale.",
      ),
    ]

    for (entries, message) in faults {
      expect asha.send(Server.tenders.lodge(sale, Edit.of(was, entries))) fails e
        and e.message == message
    }

    expect asha.send(Server.tenders.mine(sale)).entries == was
  })
}

test "only buyers bid, only once bidding opens, and never on their own lots" {
  play(() => {
    (OpenSale { id, office, gopi }, asha) = (open_sale_of([50]), buyer("asha"))
    for member in [copy office, copy gopi] {
      expect bid(member, id, 100, 250_000, [2_100]) fails e and e.message == "Only buyers bid."
    }

    expect bid(asha, call_sale(office), 100, 250_000, []) fails e
      and e.message == "Bidding hasn't opened yet."
    give_role(office, "gopi", :buyer)
    expect bid(gopi, id, 100, 250_000, [2_100]) fails e
      and e.message == "You can't bid on your own lot."
  })
}

test "a form is lodged whole or not at all, even if the server crashes or its disk fails" {
  set_time_limit(2m)
  play(() => {
    (sale, asha) = (open_sale_of([50, 60]).id, buyer("asha"))
    bid(asha, sale, 100, 250_000, [2_100, 0])
    change = lodging(asha, sale, 100, 250_000, [0, 2_200])
    same_call = asha.with_header("idempotency-key", "second-form")
    _ = simulate(() => same_call.post_call(change))
    expect standing_prices(asha, sale) is [2_100, 0] | [0, 2_200]
    _ = same_call.send(change)
    expect standing_prices(asha, sale) == [0, 2_200]
  })
}

// ## Through the page

test "the form shows what each bid costs, and what fits her ceilings" with test_tabs {
  play(() => {
    sale = open_sale_of([50, 60, 10, 40, 101, 90]).id
    tab = buyer("asha").open_tab("/sales/{sale}")
    tab.click("Your tender")
    expect column(tab, 3) == ["50 kg", "60 kg", "10 kg", "40 kg", "101 kg", "90 kg"]
    expect tab.texts(css(".outlook dd")) == ["Nothing yet"]
    fill_in(tab, "100", "300000", ["2500", "2400", "", "2500", "2000", "3400"])
    expect tab.texts(css(".cost > *")) == [
      "₹1,25,000",
      "₹1,44,000", "If there's room",
      "₹1,00,000",
      "₹2,02,000", "Over your ceiling",
      "₹3,06,000", "Over your ceiling",
    ]

    expect tab.texts(css(".outlook dd"))
      == ["5 lots, 341 kg for ₹8,77,000", "2 lots, 90 kg for ₹2,25,000"]
    expect tab.texts(css(".pair small"))
      == ["At most 100 kg, over all lots.", "At most ₹3,00,000, over all lots."]
    expect tab.texts(css(".gauge strong")) == ["90 kg of 100 kg", "₹2,25,000 of ₹3,00,000"]
    for (gauge, width) in [("first", "90%"), ("last", "75%")] {
      expect (tab.attribute(css(".gauge:{gauge}-child .track div"), "style") else "").contains(
        width
      )
    }
  })
}

test "a buyer lodges her form, discards one change, lodges another and withdraws" with test_tabs {
  play(() => {
    (sale, asha) = (open_sale_of([50, 60]).id, buyer("asha"))
    tab = asha.open_tab("/sales/{sale}/tender")
    fill_in(tab, "", "2,50,000", ["2,100"])
    tab.press_in("Price for lot 1", "enter")
    expect tab.is_focused("Price for lot 2") and tab.is_visible("Not lodged yet")
    tab.click("Lodge my form")
    expect tab.is_visible("Set a weight ceiling.")
    tab.type("Weight ceiling, in kilos", "100")
    tab.click("Lodge my form")
    expect tab.is_visible("Lodged and sealed") and standing_prices(asha, sale) == [2_100, 0]
    expect asha.send(Server.tenders.mine(sale)).entries.max_rupees == 250_000

    tab.type("Price for lot 2", "9000")
    expect tab.is_visible("Changes not lodged")
    tab.click("Catalog")
    expect tab.address() == "/sales/{sale}/tender"
    tab.click("Stay")
    tab.click("Discard my changes")
    expect tab.value("Price for lot 2") == "" and tab.is_visible("Lodged and sealed")

    fill_in(tab, "100", "250000", ["", "2200"])
    tab.set_network(:lost_reply(1))
    tab.click("Lodge my changes")
    wait(45s)
    expect tab.is_visible("Lodged and sealed") and standing_prices(asha, sale) == [0, 2_200]
    tab.click("Withdraw my form")
    tab.click("Withdraw it")
    expect tab.is_visible("Not lodged yet") and tab.value("Price for lot 2") == ""
  })
}

test "withdrawing a form loses her a tie, even if she lodges the same one again" with test_tabs {
  play(() => {
    tie = tie_for_lot_1()
    (tab, was) = (tie.tab, tie.farida.send(Server.tenders.mine(tie.sample.second)).entries)
    tab.click("Withdraw my form")
    tab.click("Withdraw it")
    fill_in(tab, "160", "450000", ["2840", "", "2630", "2450", "", "2720", "", "", "2380", "2470"])
    tab.click("Lodge my form")
    expect tie.farida.send(Server.tenders.mine(tie.sample.second)).entries == was
    expect tie.settle() == ([4, 9], "You won 2 lots, 126 kg for ₹3,05,200.")
    tab.reload()
    expect tab.texts(css(".verdict strong"))[0] == "Lost a tie"
  })
}

test "a change from her phone doesn't overwrite one from her laptop unasked" with test_tabs {
  play(() => {
    (sale, asha) = (open_sale_of([50]).id, buyer("asha"))
    bid(asha, sale, 100, 250_000, [2_100])
    phone = asha.open_tab("/sales/{sale}/tender")
    phone.type("Price for lot 1", "2300")
    bid(asha, sale, 100, 250_000, [2_200])
    wait(2s)
    phone.click("Lodge my changes")
    expect standing_prices(asha, sale) == [2_200]
    phone.click("Keep mine")
    phone.click("Lodge my changes")
    expect standing_prices(asha, sale) == [2_300]
  })
}

test "a form for a full sale can be filled in and lodged" with test_tabs {
  set_time_limit(3m)
  play(() => {
    (sale, asha) = (open_sale_of(List.filled(lots.max_lots, 50)).id, buyer("asha"))
    tab = asha.open_tab("/sales/{sale}/tender")
    fill_in(tab, "100", "900000", List.filled(10, "2100"))
    tab.type("Price for lot 400", "2200")
    tab.click("Lodge my form")
    expect tab.is_visible("11 lots, 550 kg for ₹11,60,000")
    expect standing_prices(asha, sale).last() == 2_200
  })
}

test "Enter goes from the ceilings down to the prices" with test_tabs {
  play(() => {
    tab = buyer("asha").open_tab("/sales/{open_sale_of([50, 60]).id}/tender")
    fill_in(tab, "100", "250000", ["2100"])
    tab.press_in("Weight ceiling, in kilos", "enter")
    expect tab.is_visible("Not lodged yet") and tab.is_focused("Spending ceiling, in ₹")
    tab.press("enter")
    expect tab.is_visible("Not lodged yet") and tab.is_focused("Kilos of 7.5 mm")
    tab.press("enter")
    expect tab.is_visible("Not lodged yet") and tab.is_focused("Price for lot 1")
  })
}

test "discarding her changes starts her afresh from the form that stands" with test_tabs {
  play(() => {
    (sale, asha) = (open_sale_of([50, 60]).id, buyer("asha"))
    bid(asha, sale, 100, 250_000, [2_100])
    phone = asha.open_tab("/sales/{sale}/tender")
    phone.type("Price for lot 1", "2150")
    bid(asha, sale, 70, 900_000, [0, 2_500])
    wait(2s)
    phone.click("Discard my changes")
    expect phone.is_visible("Lodged and sealed") and phone.value("Price for lot 2") == "2500"
    phone.type("Price for lot 1", "2300")
    phone.click("Lodge my changes")
    expect standing_prices(asha, sale) == [2_300, 2_500]
  })
}

test "a buyer who is made a grower is told that she can only withdraw her form" with test_tabs {
  play(() => {
    (sale, asha) = (open_sale_of([50]), buyer("asha"))
    bid(asha, sale.id, 100, 250_000, [2_100])
    tab = asha.open_tab("/sales/{sale.id}/tender")
    tab.type("Price for lot 1", "2300")
    give_role(sale.office, "asha", :grower)
    wait(1m)
    offers_lodging = tab.is_visible("Lodge my changes")
    tab.click("Discard my changes")
    expect tab.has_text(css(".standing"), "you can withdraw it, but not change it.")
    expect not offers_lodging and tab.value("Price for lot 1") == "2100"
    tab.click("Withdraw my form")
    tab.click("Withdraw it")
    expect standing_prices(asha, sale.id) == [0]
  })
}
