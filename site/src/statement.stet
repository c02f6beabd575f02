// A grower's stamped statement of what his lots fetched.
import ../../share/totals { Total }
import ../../src/lots { OwnLot }
import ../../src/sales { Sale }
import ./figures { kilos, rupees }
import ./ledger { Ledger }
import ./lot_dialogs { OfferAgainDialog }
import ./pod { Pods }
import ./stationery { StampedPaper }

// The sales are those that took lots when he pressed the button. If they followed the server, one
// could take the place of the one that he had chosen.
data Offering { lot: OwnLot, choices: List<Sale> }

pub view Statement(grower: Str, sale: Sale, closed_at: Moment, own_lots: List<OwnLot>) {
  live sold = Total.of(own_lots.map(lot => (lot.entry.goods.kilos, lot.price)))
  live columns = [
    ledger.lot_column(),
    ledger.column("pods", "Pod size and color"),
    ledger.column("weight", "Weight", numeric: true),
    ledger.column("reserve", "Your reserve", numeric: true),
    ledger.column("price", "Sold at", numeric: true),
    ledger.column("buyer", "Buyer"),
    ledger.column("amount", "You get", numeric: true),
  ]
  var offering: Offering? = none

  fn begin_offering(lot: OwnLot) {
    listed = await Server.sales.list()
    @offering = Offering { lot, choices: listed.filter(it => it.stage is :entries) }
  }

  <StampedPaper title="Grower's statement" closed_at={closed_at}>
    view particulars() {
      <p class="muted">"{grower} · {sale.notice.title}"</p>
      <p class="headline">
        if @sold.lots == 0 { "None of your lots sold." } else { "You sold {figures.total(@sold)}." }
      </p>
      if @sold.lots < own_lots.size {
        <p class="muted">
          "A lot is unsold if no bid both met your reserve and fitted its buyer's ceilings."
        </p>
      }
    }
    <Ledger label="Your lots" ids={own_lots.map(lot => lot.id)} columns={@columns}>
      view cell(position, field) {
        lot = own_lots.get(position) else return
        match field {
          "lot" => <span class="lot-number">"{lot.number}"</span>
          "pods" => {
            <Pods goods={lot.entry.goods}/>
            if lot.offered_again_in is some(title) {
              <p class="again muted screen-only">"Offered again in {title}"</p>
            } else if lot.last_unsold_in is some(title) {
              <p class="again muted screen-only">"Last unsold in {title}"</p>
            } else if lot.price is none and sale.may_enter_lots {
              <p class="again screen-only">
                <button
                  class="small"
                  aria-label="Offer again: lot {lot.number}"
                  on.click={await begin_offering(lot)}
                >
                  "Offer again"
                </button>
              </p>
            }
          }
          "weight" => "{kilos(lot.entry.goods.kilos)}"
          "reserve" => "{rupees(lot.entry.reserve)}"
          "price" => "{lot.price.map(price => rupees(price)) else "Unsold"}"
          "buyer" => <span class="name">{lot.buyer else "–"}</span>
          else => <strong>
            {lot.price.map(price => rupees(Int(lot.entry.goods.kilos) * price)) else "–"}
          </strong>
        }
      }
    </Ledger>
  </StampedPaper>

  if @offering is some(begun) {
    <OfferAgainDialog
      sale_id={sale.id}
      lot={begun.lot}
      choices={begun.choices}
      on.close={@offering = none}
    />
  }
}
