import calls { Seen }
import tasks
import server/scenarios { kill, start, wait }
import ./account { secretary }
import ./catalog
import ./desk
import ./main { play }
import ./people { buyer }
import ./sales
import ./tenders { OpenSale, bid, lodging, open_sale_of, standing_prices }

with scenarios

pub fn close(sale: OpenSale) { sale.office.send(Server.desk.close_bidding(sale.id)) }

// Who won each lot, and at what price, as the secretary sees it.
fn results(sale: OpenSale) -> List<Text> {
  sale.office.send(Server.catalog.of_sale(sale.id)).lots.map(lot => {
    if (lot.buyer, lot.price) is (some(name), some(price)) { "{name} {price}" } else { "unsold" }
  })
}

test "a buyer who bids on everything wins only what fits, and the rest goes to the next" {
  play(() => {
    (sale, asha, bina) = (open_sale_of([50, 60, 40, 10]), buyer("asha"), buyer("bina"))
    bid(asha, sale.id, 90, 900_000, [2_500, 2_500, 2_500, 2_500])
    bid(bina, sale.id, 500, 132_000, [2_400, 2_200, 0, 2_100])
    expect results(sale) == ["unsold", "unsold", "unsold", "unsold"]
    close(sale)
    kill()
    start([])
    expect results(sale) == ["asha 2500", "bina 2200", "asha 2500", "unsold"]
    expect close(sale) fails e and e.message == "Bidding has already been closed."
  })
}

test "a tie goes to the form that has stood longest unchanged, even across a restart" {
  play(() => {
    (sale, asha, bina) = (open_sale_of([50]), buyer("asha"), buyer("bina"))
    bid(asha, sale.id, 100, 250_000, [2_100])
    kill()
    start([])
    bid(bina, sale.id, 100, 250_000, [2_100])
    (ceiling, winner) = each((100, "asha 2100"), (101, "bina 2100"))
    bid(asha, sale.id, ceiling, 250_000, [2_100])
    close(sale)
    expect results(sale) == [winner]
  })
}

test "a late form, change or withdrawal is refused, and the earlier form stands" {
  play(() => {
    (sale, asha, bina) = (open_sale_of([50]), buyer("asha"), buyer("bina"))
    bid(asha, sale.id, 100, 250_000, [2_100])
    standing = asha.send(Server.tenders.mine(sale.id))
    close(sale)
    refusal = "Bidding has closed, so this change was refused. Your earlier form stands."
    expect bid(asha, sale.id, 100, 250_000, [2_000]) fails e and e.message == refusal
    expect asha.send(Server.tenders.withdraw(sale.id, Seen.of(standing))) fails e
      and e.message == refusal
    expect bid(bina, sale.id, 100, 250_000, [2_900]) fails e
      and e.message == "Bidding has closed, so this form was refused."
    expect asha.send(Server.tenders.mine(sale.id)) == standing
    expect results(sale) == ["asha 2100"]
  })
}

test "forms are taken past the announced time, until the secretary closes" {
  play(() => {
    (sale, asha) = (open_sale_of([50]), buyer("asha"))
    wait(120h)
    bid(asha, sale.id, 100, 250_000, [2_100])
    expect asha.send(Server.desk.close_bidding(sale.id)) fails e and e.kind is :forbidden
    close(sale)
    expect results(sale) == ["asha 2100"]
  })
}

test "a sale isn't closed before its bidding has opened" {
  play(() => {
    office = secretary()
    expect office.send(Server.desk.close_bidding(sales.call_sale(office))) fails e
      and e.message == "Bidding hasn't opened yet."
  })
}

test "when changes race the closing, just those that were accepted count" {
  set_time_limit(2m)
  play(() => {
    sale = open_sale_of([10, 10, 10])
    buyers = ["asha", "bina", "chitra"].map(name => buyer(name))
    var changes = List<calls.ExportCall<tenders.Entries>>()
    for lot, member in buyers {
      bid(member, sale.id, 10, 50_000, only_on(lot, 2_100))
      changes.push(lodging(member, sale.id, 10, 50_000, only_on(lot, 2_200)))
    }

    closer = each(0..=3)
    replies = simulate(only: [], () => tasks.map_index(4, turn => {
      if turn == closer {
        return sale.office.post_call(Server.desk.close_bidding(sale.id))
      }

      lot = if turn < closer { turn } else { turn - 1 }
      buyers[lot].post_call(changes[lot])
    }))

    for lot, member in buyers {
      reply = replies[if lot < closer { lot } else { lot + 1 }]
      expect reply.status() == 200 or reply.contains("Your earlier form stands.")
      price = if reply.status() == 200 { 2_200 } else { 2_100 }
      expect standing_prices(member, sale.id)[lot] == price
      expect results(sale)[lot].ends_with(" {price}")
    }
  })
}

fn only_on(lot: Int, price: Int) -> List<Int> {
  List.filled_by(3, i => if i == lot { price } else { 0 })
}

test "a sale closes whole or not at all, even if the server crashes or its disk fails" {
  set_time_limit(2m)
  play(() => {
    sale = open_sale_of([50, 60])
    bid(buyer("asha"), sale.id, 110, 900_000, [2_100, 2_200])
    _ = simulate(() => sale.office.post_call(Server.desk.close_bidding(sale.id)))
    if sale.office.send(Server.sales.one(sale.id)).stage is :bidding {
      expect results(sale) == ["unsold", "unsold"]
      close(sale)
    }

    expect results(sale) == ["asha 2100", "asha 2200"]
  })
}
