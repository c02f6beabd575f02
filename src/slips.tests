import test_tabs { css }
import server/scenarios
import ../share/goods { Goods, PodSize }
import ../share/verdicts { Overrun, Verdict }
import ./desk
import ./lots { Entry }
import ./main { play }
import ./helpers/auction { OpenSale, bid, call_sale, close_sale, open_sale, open_sale_of }
import ./helpers/screens { column, fill_in }
import ./helpers/users { buyer, grower, secretary }

with scenarios

test "a buyer gets a slip once the sale closes, if she had a form in it" {
  play(() => {
    (sale, asha) = (open_sale_of([50]), buyer("asha"))
    bid(asha, sale.id, 100, 250_000, [2_100])
    expect asha.send(Server.slips.mine(sale.id)) is none
    close_sale(sale.office, sale.id)
    expect asha.send(Server.slips.mine(sale.id))?.lines.size == 1
    expect buyer("bina").send(Server.slips.mine(sale.id)) is none
  })
}

test "the slip explains each win, loss and skipped bid" with test_tabs {
  play(() => {
    sale = open_sale_of([50, 20, 10, 10, 5, 60, 45, 70, 40])
    (asha, bina) = (buyer("asha"), buyer("bina"))
    bid(bina, sale.id, 900, 9_000_000, [2_400, 2_650, 2_200, 0, 2_000, 2_050, 0, 0, 0])
    bid(asha, sale.id, 100, 260_000, [2_500, 2_600, 2_200, 1_999, 0, 2_100, 3_100, 2_000, 2_050])
    close_sale(sale.office, sale.id)
    tab = asha.open_tab("/sales/{sale.id}")
    tab.click("Your slip")
    expect tab.is_visible("You won 2 lots, 90 kg for ₹2,07,000.")
    expect tab.texts(css(".gauge strong")) == ["90 kg of 100 kg", "₹2,07,000 of ₹2,60,000"]
    expect tab.has_text(css(".stamp"), "Mar 1, 2027")
    expect column(tab, 1) == ["1", "2", "3", "4", "6", "7", "8", "9"]
    expect column(tab, 3)
      == ["50 kg", "20 kg", "10 kg", "10 kg", "60 kg", "45 kg", "70 kg", "40 kg"]
    expect column(tab, 4)
      == ["₹2,500", "₹2,600", "₹2,200", "₹1,999", "₹2,100", "₹3,100", "₹2,000", "₹2,050"]
    expect column(tab, 6) == ["₹1,25,000", "–", "–", "–", "–", "–", "–", "₹82,000"]
    expect tab.texts(css(".verdict strong"))
      == ["Won", "Outbid", "Lost a tie", "Below reserve", "Skipped", "Skipped", "Skipped", "Won"]
    expect tab.texts(css(".verdict span")) == [
      "Yours, from gopi. That left you room for 50 kg and ₹1,35,000.",
      "It sold at ₹2,650, which is ₹50 a kilo more.",
      "Another buyer wrote the same price, on a form that was lodged before yours.",
      "Your price didn't meet the grower's reserve, and the lot went unsold.",
      "It weighs 60 kg, and your weight ceiling had 50 kg left. It sold at ₹2,050.",
      "It came to ₹1,39,500, and your spending ceiling had ₹1,35,000 left. It went unsold.",
      "It weighs 70 kg, and your weight ceiling had 50 kg left. It came to ₹1,40,000, and your spending ceiling had ₹1,35,000 left. It went unsold.",
      "Yours, from gopi. That left you room for 10 kg and ₹53,000.",
    ]
  })
}

test "a change that's overtaken by the closing is refused, and she gets the earlier form's slip"
    with test_tabs {
  play(() => {
    (sale, asha) = (open_sale_of([50]), buyer("asha"))
    bid(asha, sale.id, 100, 250_000, [1_900])
    (tab, idler) =
      (asha.open_tab("/sales/{sale.id}/tender"), buyer("bina").open_tab("/sales/{sale.id}/tender"))
    office = sale.office.open_tab("/sales/{sale.id}/desk")
    expect office.is_visible("1 sealed form in the box")
    office.click("Close bidding")
    expect office.has_text(css("dialog"), "It's early: members were told Mar 5, 2027")

    fill_in(tab, "100", "250000", ["2500"])
    tab.set_network(:late_request(2s))
    tab.click("Lodge my changes")
    office.click("Close and settle")
    test_tabs.wait(10s)
    expect tab.has_text(css("body"), "this change was refused. Your earlier form stands.")
    expect tab.is_visible("You won no lots, and owe nothing.") and column(tab, 4) == ["₹1,900"]
    expect idler.is_visible("Bidding has closed, and you had no form lodged.")
  })
}

test "a buyer who is still writing when bidding closes is told that it doesn't count"
    with test_tabs {
  play(() => {
    (sale, asha) = (open_sale_of([50, 60]), buyer("asha"))
    bid(asha, sale.id, 200, 500_000, [2_100])
    tab = asha.open_tab("/sales/{sale.id}/tender")
    tab.type("Price for lot 2", "2300")
    close_sale(sale.office, sale.id)
    test_tabs.wait(3s)
    expect tab.has_text(css(".alert"), "Anything that you hadn't lodged by then doesn't count.")
    expect tab.is_visible("You won 1 lot, 50 kg for ₹1,05,000.")
    tab.reload()
    expect tab.count(css(".alert")) == 0
  })
}

// The numbers are close together, so that ties, reserves and each ceiling all come into play.
type Small = Int where 0 <= it <= 4
data Bidder { kilos: Small, rupees: Small, prices: [Small; 4], bold: Small, small: Small }
data DrawnLot { weight: Small, is_bold: Bool, is_deep: Bool }

fn DrawnLot.goods(self) -> Goods {
  Goods {
    kilos: @weight + 1,
    size: if @is_bold { :mm_8 } else { :mm_6 },
    color: if @is_deep { :deep_green } else { :green },
  }
}

// A 0 leaves a size without a ceiling.
fn Bidder.sizes(self, catalog: [Goods]) -> List<(PodSize, Int)> {
  [(PodSize.mm_8, @bold * 2), (PodSize.mm_6, Int(@small))].filter(
    ((size, most)) => most > 0 and catalog.any(lot => lot.size == size)
  )
}

fn Bidder.max_kilos(self) -> Int { 1 + @kilos * 2 }
fn Bidder.max_rupees(self) -> Int { 2_000 + @rupees * 4_001 }

fn Bidder.price(self, lot: Int) -> Int {
  if @prices[lot] == 0 { 0 } else { 1_998 + @prices[lot] }
}

// Runs the sale as a clerk would, by calling down the prices on each lot until someone can take it.
// Returns what each bidder should be told.
fn clerks_verdicts(catalog: [Goods], bidders: [Bidder]) -> List<List<Verdict>> {
  var told = List.filled(bidders.size, List<Verdict>())
  var kilos = bidders.map(it => it.max_kilos()), rupees = bidders.map(it => it.max_rupees())
  var sizes = bidders.map(it => Map.of_pairs(it.sizes(catalog)))
  for lot, goods in catalog {
    weight = Int(goods.kilos)
    var sold_at: Int? = none
    for price in reverse 1_999..=2_002 {
      for who, bidder in bidders {
        if bidder.price(lot) != price { continue }
        (is_heavy, is_dear) = (weight > kilos[who], weight * price > rupees[who])
        is_surplus = sizes[who].get(goods.size) is some(left) and weight > left
        if sold_at is some(higher) and higher > price {
          told[who].push(:outbid(higher))
        } else if is_heavy or is_dear or is_surplus {
          told[who].push(:skipped(Overrun {
            weight: is_heavy,
            spending: is_dear,
            size: is_surplus,
          }))
        } else if sold_at is not none {
          told[who].push(:lost_tie)
        } else if price < 2_000 {
          told[who].push(:below_reserve)
        } else {
          told[who].push(:won)
          sold_at = price
          kilos[who] -= weight
          rupees[who] -= weight * price
          if sizes[who].has(goods.size) { sizes[who][goods.size] -= weight }
        }
      }
    }
  }

  told
}

// The lots are entered in the order of their `turns`, and then moved into the order of `catalog`.
fn open_shuffled_sale(catalog: [Goods], turns: [Small]) -> OpenSale {
  (office, gopi) = (secretary(), grower("gopi"))
  id = call_sale(office)
  var lot_ids = List.filled(catalog.size, Text(""))
  for lot in List.filled_by(catalog.size, lot => lot).sorted_by(lot => turns[lot]) {
    lot_ids[lot] = gopi.send(Server.lots.enter(id, Entry { goods: catalog[lot], reserve: 2_000 }))
  }

  for lot_id in lot_ids { office.send(Server.desk.move_lot(id, lot_id, none)) }
  open_sale(office, id)
  OpenSale { id, office, gopi }
}

test "every slip agrees with a clerk who runs the sale by hand" (
  drawn_lots: [DrawnLot; 4],
  drawn: [Bidder; 3],
  turns: [Small; 4],
) {
  set_time_limit(5m)
  catalog = drawn_lots.map(lot => lot.goods())
  bidders = drawn.filter(bidder => bidder.prices.any(price => price > 0))
  play(() => {
    sale = open_shuffled_sale(catalog, turns)

    // They bid in the opposite order to the one in which they joined.
    members = List.filled_by(bidders.size, who => buyer("buyer{who}")).reversed()
    for who, bidder in bidders {
      prices = List.filled_by(4, lot => bidder.price(lot))
      bid(
        members[who],
        sale.id,
        bidder.max_kilos(),
        bidder.max_rupees(),
        prices,
        sizes: bidder.sizes(catalog),
      )
    }

    close_sale(sale.office, sale.id)
    for who, expected in clerks_verdicts(catalog, bidders) {
      slip = members[who].send(Server.slips.mine(sale.id)) else panic("she lodged a form")
      expect slip.lines.map(line => line.finding.verdict) == expected
    }
  })
}
