// A sale's catalog, to search, filter and sort. Once the sale has closed, it has the winning
// prices.
import fields
import extra/data_table { Column, DataTable, FilterOption, Query, column }
import ../../share/goods { Color, PodSize }
import ../../src/catalog { ListedLot }
import ../../src/sales { Sale }
import ./figures
import ./pod { Pod }
import ./sale_layout { SaleLayout }

data CatalogRow { lot: ListedLot }

CatalogRow is fields.Fields

fn columns_for(sale: Sale) -> List<Column> {
  sizes = PodSize.all.map(size => FilterOption { value: size.name, label: size.label })
  colors = Color.all.map(color => FilterOption { value: color.name, label: color.label })
  [
    column("lot.number", "Lot", width: 80),
    column("lot.goods.kilos", "Weight"),
    column("lot.goods.size", "Pod size", options: sizes),
    column("lot.goods.color", "Color", options: colors),
    column("lot.goods.remarks", "Remarks", sortable: false, cell_class: "wrap"),
    column("lot.grower", "Grower", hidden: not sale.is_secretary),
    column("lot.price", "Sold at, a kilo", hidden: sale.stage is not :closed(_)),
  ].filter(it => not it.hidden)
}

view CatalogScreen(id: Text) at "/sales/{id}" in SaleLayout {
  live sale = await Server.sales.one(id)
  live listed = await Server.catalog.of_sale(id)
  live table = data_table.table(
    @listed.lots.map(lot => CatalogRow { lot }),
    row => row.lot.id,
    columns_for(@sale),
    default_sort: "lot.number",
  )

  <DataTable table={@table} label="Catalog" empty="No lots have been entered yet.">
    view cell(row, field) { <CatalogCell lot={row.lot} field={field}/> }
  </DataTable>
}

view CatalogCell(lot: ListedLot, field: Str) {
  match field {
    "lot.number" => <span class="lot-number">"{lot.number}"</span>
    "lot.goods.kilos" => "{figures.kilos(lot.goods.kilos)}"
    "lot.goods.size" => "{lot.goods.size.label}"
    "lot.goods.color" => <span class="pods">
      <Pod size={lot.goods.size} color={lot.goods.color}/>
      {lot.goods.color.label}
    </span>
    "lot.goods.remarks" => {
      if lot.is_mine { <span class="badge">"Yours"</span> " " }
      if lot.is_won { <span class="badge success">"You won it"</span> " " }
      "{lot.goods.remarks}"
    }
    "lot.grower" => "{lot.grower else ""}"
    else => if lot.price is some(price) {
      <strong>{figures.rupees(price)}</strong>
    } else {
      <span class="muted">"Unsold"</span>
    }
  }
}
