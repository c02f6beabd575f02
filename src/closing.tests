import calls { Seen }
import tasks
import test_tabs { css }
import server/scenarios { TestClient, kill, move_clock, start, wait }
import ./desk
import ./main { play }
import ./people
import ./sales
import ./tenders
import ./slips
import ./helpers/auction {
  OpenSale, as_called, bid, call_sale, catalog_weights, close_sale, closing_call, enter_lot,
  lodging, open_sale, open_sale_of, results, settled_sale, standing_prices,
}
import ./helpers/screens { column }
import ./helpers/users { buyer, give_role, grower, id_of, secretary, signed_in }

with scenarios

test "a buyer who bids on everything wins only what fits, and the rest goes to the next" {
  play(() => {
    (sale, asha, bina) = (open_sale_of([50, 60, 40, 10]), buyer("asha"), buyer("bina"))
    bid(asha, sale.id, 90, 900_000, [2_500, 2_500, 2_500, 2_500])
    bid(bina, sale.id, 500, 132_000, [2_400, 2_200, 0, 2_100])
    expect results(sale) == ["unsold", "unsold", "unsold", "unsold"]
    close_sale(sale.office, sale.id)
    kill()
    start([])
    expect results(sale) == ["asha 2500", "bina 2200", "asha 2500", "unsold"]
    expect close_sale(sale.office, sale.id) fails e
      and e.message == "Bidding has already been closed."
  })
}

test "lots settle in catalog order, and not in the order that they were entered" {
  play(() => {
    (office, gopi, asha) = (secretary(), grower("gopi"), buyer("asha"))
    sale = OpenSale { id: call_sale(office), office, gopi }
    ids = [50, 60, 40].map(kilos => enter_lot(gopi, sale.id, kilos))
    office.send(Server.desk.move_lot(sale.id, ids[1], ids[0]))
    open_sale(office, sale.id)

    // In the order of entry, she would have room for the 50 kg and then the 40 kg.
    bid(asha, sale.id, 90, 900_000, [2_600, 2_500, 2_400])
    bid(buyer("bina"), sale.id, 900, 900_000, [2_100, 2_200, 2_300])
    close_sale(sale.office, sale.id)
    expect catalog_weights(asha, sale.id) == [60, 50, 40]
    expect results(sale) == ["asha 2600", "bina 2200", "bina 2300"]
    slip = asha.send(Server.slips.mine(sale.id)) else panic("she lodged a form")
    expect slip.lines.map(line => (line.lot.id, line.finding.room.kilos))
      == [(ids[1], 90), (ids[0], 30), (ids[2], 30)]
  })
}

test "a tie goes to the form that has stood longest unchanged, even across a restart" {
  play(() => {
    (sale, asha, bina) = (open_sale_of([50]), buyer("asha"), buyer("bina"))
    bid(asha, sale.id, 100, 250_000, [2_100])
    kill()
    start([])
    bid(bina, sale.id, 100, 250_000, [2_100])
    (ceiling, winner) = each((100, "asha 2100"), (101, "bina 2100"))
    bid(asha, sale.id, ceiling, 250_000, [2_100])
    close_sale(sale.office, sale.id)
    expect results(sale) == [winner]
  })
}

test "a tie goes to the form that was lodged first, even if the clock is then set back" {
  play(() => {
    (sale, asha, bina) = (open_sale_of([50]), buyer("asha"), buyer("bina"))
    (first, second, winner) = each((asha, bina, "asha 2100"), (bina, asha, "bina 2100"))
    wait(2h)
    bid(first, sale.id, 100, 250_000, [2_100])
    restarts = each(false, true)
    if restarts { kill() }
    move_clock(-1h)
    if restarts { start([]) }
    bid(second, sale.id, 100, 250_000, [2_100])

    // By the clock, the second form is the earlier.
    expect lodged_at(second, sale) < lodged_at(first, sale)
    close_sale(sale.office, sale.id)
    expect results(sale) == [winner]
  })
}

fn lodged_at(member: TestClient, sale: OpenSale) -> Moment {
  member.send(Server.tenders.mine(sale.id)).lodged_at else panic("she lodged a form")
}

test "a late form, change or withdrawal is refused, and the earlier form stands" {
  play(() => {
    (sale, asha, bina) = (open_sale_of([50]), buyer("asha"), buyer("bina"))
    bid(asha, sale.id, 100, 250_000, [2_100])
    standing = asha.send(Server.tenders.mine(sale.id))
    close_sale(sale.office, sale.id)
    refusal = "Bidding has closed, so this change was refused. Your earlier form stands."
    expect bid(asha, sale.id, 100, 250_000, [2_000]) fails e and e.message == refusal
    expect asha.send(Server.tenders.withdraw(sale.id, Seen.of(standing))) fails e
      and e.message == refusal
    expect bid(bina, sale.id, 100, 250_000, [2_900]) fails e
      and e.message == "Bidding has closed, so this form was refused."
    expect asha.send(Server.tenders.mine(sale.id)) == standing
    expect results(sale) == ["asha 2100"]
  })
}

test "forms are taken past the announced time, until the secretary closes" {
  play(() => {
    (sale, asha) = (open_sale_of([50]), buyer("asha"))
    wait(120h)
    bid(asha, sale.id, 100, 250_000, [2_100])
    expect close_sale(asha, sale.id) fails e and e.kind is :forbidden
    close_sale(sale.office, sale.id)
    expect results(sale) == ["asha 2100"]
  })
}

test "a sale isn't closed before its bidding has opened" {
  play(() => {
    office = secretary()
    expect close_sale(office, call_sale(office)) fails e
      and e.message == "Bidding hasn't opened yet."
  })
}

test "the secretary can't void a form by disabling its buyer or changing her role" {
  play(() => {
    (sale, asha) = (open_sale_of([50]), buyer("asha"))
    bid(asha, sale.id, 100, 250_000, [2_100])
    give_role(sale.office, "asha", :grower)
    sale.office.send(Server.people.set_disabled(id_of(sale.office, "asha"), each(false, true)))
    close_sale(sale.office, sale.id)
    expect results(sale) == ["asha 2100"]
  })
}

test "a closed sale can't be amended, reopened or called off" {
  play(() => {
    sale = open_sale_of([50])
    close_sale(sale.office, sale.id)
    notice = sale.office.send(Server.sales.one(sale.id)).notice
    expect sale.office.send(Server.sales.amend(sale.id, calls.Edit.of(notice, notice))) fails e
      and e.message == "This sale has closed, so its notice is final."
    expect open_sale(sale.office, sale.id) fails e and e.kind is :invalid
    expect sale.office.send(Server.sales.call_off(sale.id, as_called())) fails e
      and e.kind is :invalid
  })
}

test "when changes race the closing, just those that were accepted count" {
  set_time_limit(2m)
  play(() => {
    sale = open_sale_of([10, 10, 10])
    buyers = ["asha", "bina", "chitra"].map(name => buyer(name))
    var changes = List<calls.ExportCall<tenders.Entries>>()
    for lot, member in buyers {
      bid(member, sale.id, 10, 50_000, only_on(lot, 2_100))
      changes.push(lodging(member, sale.id, 10, 50_000, only_on(lot, 2_200)))
    }

    (closer, ending) = (each(0..=3), closing_call(sale.office, sale.id))
    replies = simulate(only: [], () => tasks.map_index(4, turn => {
      if turn == closer { return sale.office.post_call(ending) }
      lot = if turn < closer { turn } else { turn - 1 }
      buyers[lot].post_call(changes[lot])
    }))

    for lot, member in buyers {
      reply = replies[if lot < closer { lot } else { lot + 1 }]
      expect reply.status() == 200 or reply.contains("Your earlier form stands.")
      price = if reply.status() == 200 { 2_200 } else { 2_100 }
      expect standing_prices(member, sale.id)[lot] == price
      expect results(sale)[lot].ends_with(" {price}")
    }
  })
}

fn only_on(lot: Int, price: Int) -> List<Int> {
  List.filled_by(3, i => if i == lot { price } else { 0 })
}

test "a sale closes whole or not at all, even if the server crashes or its disk fails" {
  set_time_limit(2m)
  play(() => {
    sale = open_sale_of([50, 60])
    bid(buyer("asha"), sale.id, 110, 900_000, [2_100, 2_200])
    ending = closing_call(sale.office, sale.id)
    _ = simulate(() => sale.office.post_call(ending))
    if sale.office.send(Server.sales.one(sale.id)).stage is :bidding {
      expect results(sale) == ["unsold", "unsold"]
      close_sale(sale.office, sale.id)
    }

    expect results(sale) == ["asha 2100", "asha 2200"]
  })
}

// ## What each person sees afterward

test "every member sees the winning prices, and which lots were theirs" with test_tabs {
  play(() => {
    sale = settled_sale()
    tab = signed_in("bina").open_tab("/sales/{sale.id}")
    expect column(tab, 6) == ["₹2,500", "₹2,200", "Unsold", "₹2,300"]
    expect column(tab, 5) == ["", "", "", "You won it"]
    expect not tab.received_text().contains("asha") and not tab.received_text().contains("gita")
  })
}

test "a grower's statement has just his own lots, with their buyers" with test_tabs {
  play(() => {
    sale = settled_sale()
    tab = sale.gopi.open_tab("/sales/{sale.id}")
    tab.click("Your statement")
    expect tab.is_visible("You sold 2 lots, 60 kg for ₹1,48,000.")
    expect column(tab, 1) == ["1", "3", "4"] and column(tab, 3) == ["50 kg", "20 kg", "10 kg"]
    expect column(tab, 4) == ["₹2,000", "₹2,800", "₹2,000"]
    expect column(tab, 5) == ["₹2,500", "Unsold", "₹2,300"]
    expect column(tab, 6) == ["asha", "–", "bina"]
    expect column(tab, 7) == ["₹1,25,000", "–", "₹23,000"]
  })
}

test "the secretary's register says who pays and who is paid" with test_tabs {
  play(() => {
    sale = settled_sale()
    tab = sale.office.open_tab("/sales/{sale.id}")
    tab.click("Register")
    expect tab.is_visible("Sold 3 lots, 90 kg for ₹2,14,000.")
    expect tab.has_text(css(".particulars"), "Settled on 3 forms.")
    expect tab.texts(css(".paper > .ledger td")).chunks(6).map(row => row.join(" | ")) == [
      "1 | gopi | asha | 50 kg | ₹2,500 | ₹1,25,000",
      "2 | gita | asha | 30 kg | ₹2,200 | ₹66,000",
      "3 | gopi | Unsold | 20 kg | – | –",
      "4 | gopi | bina | 10 kg | ₹2,300 | ₹23,000",
    ]

    expect tab.texts(css(".accounts td")).chunks(4).map(row => row.join(" | ")) == [
      "asha | 2 | 80 kg | ₹1,91,000",
      "bina | 1 | 10 kg | ₹23,000",
      "gita | 1 | 30 kg | ₹66,000",
      "gopi | 2 | 60 kg | ₹1,48,000",
    ]
  })
}
