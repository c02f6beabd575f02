import server/scenarios
import ../share/verdicts { Verdict }
import ./closing { close }
import ./main { play }
import ./people { buyer }
import ./tenders { bid, open_sale_of }

with scenarios

test "a buyer gets a slip once the sale closes, if she had a form in it" {
  play(() => {
    (sale, asha) = (open_sale_of([50]), buyer("asha"))
    bid(asha, sale.id, 100, 250_000, [2_100])
    expect asha.send(Server.slips.mine(sale.id)) is none
    close(sale)
    expect asha.send(Server.slips.mine(sale.id))?.lines.size == 1
    expect buyer("bina").send(Server.slips.mine(sale.id)) is none
  })
}

// The numbers are close together, so that ties, reserves and both ceilings all come into play.
type Small = Int where 0 <= it <= 4
data Bidder { kilos: Small, rupees: Small, prices: [Small; 4] }

fn Bidder.max_kilos(self) -> Int { 1 + @kilos * 2 }
fn Bidder.max_rupees(self) -> Int { 2_000 + @rupees * 4_001 }

fn Bidder.price(self, lot: Int) -> Int {
  if @prices[lot] == 0 { 0 } else { 1_998 + @prices[lot] }
}

// Runs the sale as a clerk would, by calling down the prices on each lot until someone can take it.
// Returns what each bidder should be told.
fn clerks_verdicts(weights: [Int], bidders: [Bidder]) -> List<List<Verdict>> {
  var told = List.filled(bidders.size, List<Verdict>())
  var kilos = bidders.map(it => it.max_kilos()), rupees = bidders.map(it => it.max_rupees())
  for lot, weight in weights {
    var sold_at: Int? = none
    for price in reverse 1_999..=2_002 {
      for who, bidder in bidders {
        if bidder.price(lot) != price { continue }
        (is_heavy, is_dear) = (weight > kilos[who], weight * price > rupees[who])
        if sold_at is some(higher) and higher > price {
          told[who].push(:outbid(higher))
        } else if is_heavy or is_dear {
          told[who].push(
            :skipped(if not is_dear { :weight } else if is_heavy { :both } else { :spending })
          )
        } else if sold_at is not none {
          told[who].push(:lost_tie)
        } else if price < 2_000 {
          told[who].push(:below_reserve)
        } else {
          told[who].push(:won)
          sold_at = price
          kilos[who] -= weight
          rupees[who] -= weight * price
        }
      }
    }
  }

  told
}

test "every slip agrees with a clerk who runs the sale by hand" (
  sizes: [Small; 4],
  drawn: [Bidder; 3],
) {
  set_time_limit(5m)
  weights = sizes.map(size => size + 1)
  bidders = drawn.filter(bidder => bidder.prices.any(price => price > 0))
  play(() => {
    sale = open_sale_of(weights)

    // They bid in the opposite order to the one in which they joined.
    members = List.filled_by(bidders.size, who => buyer("buyer{who}")).reversed()
    for who, bidder in bidders {
      prices = List.filled_by(4, lot => bidder.price(lot))
      bid(members[who], sale.id, bidder.max_kilos(), bidder.max_rupees(), prices)
    }

    close(sale)
    for who, expected in clerks_verdicts(weights, bidders) {
      slip = members[who].send(Server.slips.mine(sale.id)) else panic("she lodged a form")
      expect slip.lines.map(line => line.finding.verdict) == expected
    }
  })
}
