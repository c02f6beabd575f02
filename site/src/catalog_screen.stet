// A sale's catalog, to search, filter and sort.
import fields
import extra/data_table { Column, DataTable, FilterOption, Query, column }
import ../../share/goods { Color, PodSize }
import ../../src/catalog { ListedLot }
import ./figures
import ./pod { Pod }
import ./sale_layout { SaleLayout }

data CatalogRow { lot: ListedLot }

CatalogRow is fields.Fields

fn columns_for(lots: [ListedLot]) -> List<Column> {
  sizes = PodSize.all.map(size => FilterOption { value: size.name, label: size.label })
  colors = Color.all.map(color => FilterOption { value: color.name, label: color.label })
  [
    column("lot.number", "Lot", width: 80),
    column("lot.goods.kilos", "Weight"),
    column("lot.goods.size", "Pod size", options: sizes),
    column("lot.goods.color", "Color", options: colors),
    column("lot.goods.remarks", "Remarks", sortable: false, cell_class: "wrap"),
    column("lot.grower", "Grower", hidden: lots.all(lot => lot.grower is none)),
  ].filter(it => not it.hidden)
}

view CatalogScreen(id: Text) at "/sales/{id}" in SaleLayout {
  live listed = await Server.catalog.of_sale(id)
  live table = data_table.table(
    @listed.lots.map(lot => CatalogRow { lot }),
    row => row.lot.id,
    columns_for(@listed.lots),
    default_sort: "lot.number",
  )

  <DataTable table={@table} label="Catalog" empty="No lots have been entered yet.">
    view cell(row, field) { <CatalogCell lot={row.lot} field={field}/> }
  </DataTable>
}

view CatalogCell(lot: ListedLot, field: Str) {
  match field {
    "lot.number" => <span class="lot-number">"{lot.number}"</span>
    "lot.goods.kilos" => "{figures.kilos(lot.goods.kilos)}"
    "lot.goods.size" => "{lot.goods.size.label}"
    "lot.goods.color" => <span class="pods">
      <Pod size={lot.goods.size} color={lot.goods.color}/>
      {lot.goods.color.label}
    </span>
    "lot.goods.remarks" => {
      if lot.is_mine { <span class="badge">"Yours"</span> " " }
      "{lot.goods.remarks}"
    }
    else => "{lot.grower else ""}"
  }
}
