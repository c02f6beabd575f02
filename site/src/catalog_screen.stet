// A sale's catalog, to search, filter and sort. Once the sale has closed, it has the winning
// prices.
import fields
import extra/data_table { Column, DataTable, FilterOption, Query, column }
import ../../share/goods { Color, PodSize }
import ../../src/catalog { ListedLot }
import ../../src/sales { Sale }
import ./figures
import ./lot_search { RowText }
import ./pod { Pod }
import ./sale_layout { SaleLayout }

// The table has a search of its own, which can't be turned off. So it's given just the lots that
// were found, each with what was typed, for it to find again.
data CatalogRow { lot: ListedLot, found_by: Text }

CatalogRow is fields.Fields

fn columns_for(sale: Sale) -> List<Column> {
  sizes = PodSize.all.map(size => FilterOption { value: size.name, label: size.label })
  colors = Color.all.map(color => FilterOption { value: color.name, label: color.label })
  [
    column("lot.number", "Lot", width: 80, also_shows: ["found_by"]),
    column("lot.goods.kilos", "Weight"),
    column("lot.goods.size", "Pod size", options: sizes),
    column("lot.goods.color", "Color", options: colors),
    column("lot.goods.remarks", "Remarks", sortable: false, cell_class: "wrap"),
    column("lot.grower", "Grower", hidden: not sale.is_secretary),
    column("lot.price", "Sold at, a kilo", hidden: sale.stage is not :closed(_)),
  ].filter(it => not it.hidden)
}

view CatalogScreen(id: Text) at "/sales/{id}" in SaleLayout {
  live sale = await Server.sales.one(id)
  live listed = await Server.catalog.of_sale(id)
  var query = Query {}
  live choices = data_table.column_choices()
  live columns = columns_for(@sale)
  live shown = @choices.arrange(@columns).filter(it => not it.hidden).map(it => copy it.field)
  live searchable = @listed.lots.map(lot => (copy lot, text_of(lot, @shown)))
  live terms = lot_search.terms_of(@query.search)
  live table = data_table.table(
    @searchable
      .filter(((_, text)) => text.has_all(@terms))
      .map(((lot, _)) => CatalogRow { lot, found_by: @query.search }),
    row => row.lot.id,
    @columns,
    @query,
    default_sort: "lot.number",
    choices: @choices,
    on.query: @query = value,
  )

  <DataTable table={@table} label="Catalog" empty="No lots have been entered yet.">
    view cell(row, field) { <CatalogCell lot={row.lot} field={field}/> }
  </DataTable>
}

fn text_of(lot: ListedLot, fields: [Text]) -> RowText {
  measures = fields.filter(field => field is "lot.goods.kilos" | "lot.goods.size")
  RowText(fields.map(field => cell_text(lot, field)), measures.map(field => cell_text(lot, field)))
}

// What a cell says, and so what the search reads.
fn cell_text(lot: ListedLot, field: Str) -> Text {
  match field {
    "lot.number" => "{lot.number}"
    "lot.goods.kilos" => figures.kilos(lot.goods.kilos)
    "lot.goods.size" => lot.goods.size.label
    "lot.goods.color" => lot.goods.color.label
    "lot.goods.remarks" => "{badge(lot) else ""} {lot.goods.remarks}"
    "lot.grower" => lot.grower else ""
    else => lot.price.map(price => figures.rupees(price)) else "Unsold"
  }
}

// Nobody wins their own lot.
fn badge(lot: ListedLot) -> Text? {
  if lot.is_mine { "Yours" } else if lot.is_won { "You won it" } else { none }
}

view CatalogCell(lot: ListedLot, field: Str) {
  live text = cell_text(lot, field)

  match field {
    "lot.number" => <span class="lot-number">{@text}</span>
    "lot.goods.color" => <span class="pods">
      <Pod size={lot.goods.size} color={lot.goods.color}/>
      {@text}
    </span>
    "lot.goods.remarks" => {
      if badge(lot) is some(label) {
        <span class="badge" class.success={lot.is_won}>{label}</span> " "
      }
      "{lot.goods.remarks}"
    }
    "lot.price" if lot.price is none => <span class="muted">{@text}</span>
    "lot.price" => <strong>{@text}</strong>
    else => "{@text}"
  }
}
