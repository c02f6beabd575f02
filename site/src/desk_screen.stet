// Where the secretary runs a sale. For anyone else the query is refused.
import ../../src/desk
import ../../src/sales
import ./catalog_order { CatalogOrder }
import ./sale_layout { SaleLayout }

view DeskScreen(id: Text) at "/sales/{id}/desk" in SaleLayout {
  live sale = await Server.sales.one(id)
  live papers = await Server.desk.of_sale(id)

  if @sale.stage is :entries { <CatalogOrder listed={@papers.catalog}/> }
}
