// A grower's stamped statement of what his lots fetched.
import ../../src/lots { OwnLot }
import ./figures { kilos, rupees }
import ./ledger { Ledger }
import ./outlook
import ./pod { Pods }
import ./stationery { Letterhead, PrintButton, Stamp }

pub view Statement(grower: Str, sale_title: Str, closed_at: Moment, own_lots: List<OwnLot>) {
  live sold = outlook.total(
    own_lots.filter_map(lot => lot.price.map(price => (Int(lot.entry.goods.kilos), Int(price))))
  )
  live columns = [
    ledger.lot_column(),
    ledger.column("pods", "Pod size and color"),
    ledger.column("weight", "Weight", numeric: true),
    ledger.column("reserve", "Your reserve", numeric: true),
    ledger.column("price", "Sold at", numeric: true),
    ledger.column("buyer", "Buyer"),
    ledger.column("amount", "You get", numeric: true),
  ]

  <article class="paper">
    <PrintButton/>
    <Letterhead title="Grower's statement"/>
    <div class="particulars">
      <div>
        <p class="muted">"{grower} · {sale_title}"</p>
        <p class="headline">
          if @sold.lots == 0 { "None of your lots sold." } else { "You sold {@sold.text()}." }
        </p>
        if @sold.lots < own_lots.size {
          <p class="muted">
            "A lot is unsold if no bid both met your reserve and fitted its buyer's ceilings."
          </p>
        }
      </div>
      <Stamp closed_at={closed_at}/>
    </div>
    <Ledger label="Your lots" ids={own_lots.map(lot => lot.id)} columns={@columns}>
      view cell(position, field) {
        lot = own_lots.get(position) else return
        match field {
          "lot" => <span class="lot-number">"{lot.number}"</span>
          "pods" => <Pods goods={lot.entry.goods}/>
          "weight" => "{kilos(lot.entry.goods.kilos)}"
          "reserve" => "{rupees(lot.entry.reserve)}"
          "price" => "{lot.price.map(price => rupees(price)) else "Unsold"}"
          "buyer" => <span class="name">{lot.buyer else "–"}</span>
          else => <strong>
            {lot.price.map(price => rupees(Int(lot.entry.goods.kilos) * price)) else "–"}
          </strong>
        }
      }
    </Ledger>
  </article>
}
