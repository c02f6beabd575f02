// The sales that have closed, and what they fetched.
import fields
import locale
import extra/data_table { column }
import ../../src/sales { Sale }
import ./figures
import ./sale_layout { Part }

// `part` is where this member's own dealings are.
data PastSale {
  id: Text,
  title: Text,
  closed_at: Moment,
  lots_sold: Int,
  lot_count: Int,
  kilos_sold: Int,
  average: Int?,
  part: Part,
}

PastSale is fields.Fields

fn PastSale.of(sale: Sale) -> PastSale? {
  :closed(closed_at) = sale.stage else return none
  sold = sale.sold
  PastSale {
    id: sale.id,
    title: sale.notice.title,
    closed_at,
    lots_sold: sold.lots,
    lot_count: sale.lot_count,
    kilos_sold: sold.kilos,
    average: if sold.kilos > 0 { (sold.rupees + sold.kilos / 2) / sold.kilos } else { none },
    part: own_part(sale),
  }
}

fn own_part(sale: Sale) -> Part {
  if sale.has_lodged { return :tender }
  if sale.own_lot_count > 0 { return :lots }
  if sale.is_secretary { :desk } else { :catalog }
}

pub view PastSales(closed: List<Sale>) {
  live columns = [
    column("title", "Sale", cell_class: "wrap"),
    column("closed_at", "Closed"),
    column("lots_sold", "Lots sold"),
    column("kilos_sold", "Weight sold"),
    column("average", "Average a kilo"),
    column("part", "", sortable: false, numeric: true),
  ]
  live table = data_table.table(
    closed.filter_map(sale => PastSale.of(sale)),
    sale => sale.id,
    @columns,
    default_sort: "-closed_at",
  )

  <section>
    <h2>"Past sales"</h2>
    <data_table.Table table={@table} label="Past sales">
      view cell(sale, field) {
        match field {
          "title" => <a href="/sales/{sale.id}">{sale.title}</a>
          "closed_at" => "{locale.moment_date(sale.closed_at)}"
          "lots_sold" => "{sale.lots_sold} of {sale.lot_count}"
          "kilos_sold" => "{figures.kilos(sale.kilos_sold)}"
          "average" => "{sale.average.map(price => figures.rupees(price)) else "–"}"
          else => <a class="button small" href={sale_layout.address_of(sale.id, sale.part)}>
            {sale.part.label_once_closed}
          </a>
        }
      }
    </data_table.Table>
    if @table.page_count > 1 { <data_table.Footer table={@table}/> }
  </section>
}
