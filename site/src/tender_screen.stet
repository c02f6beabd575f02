// A buyer's own part in a sale.
import ../../src/catalog
import ../../src/sales
import ../../src/tenders
import ./sale_layout { SaleLayout }
import ./tender_form { TenderForm }

view TenderScreen(id: Text) at "/sales/{id}/tender" in SaleLayout {
  live sale = await Server.sales.one(id)
  live listed = await Server.catalog.of_sale(id)
  live sheet = await Server.tenders.mine(id)

  match @sale.stage {
    _ if not @sale.is_buyer => <p class="empty">"Only buyers bid."</p>
    :entries => <p class="empty">
      "Growers are still entering lots. Your form will be here when bidding opens."
    </p>
    :bidding => <TenderForm sale_id={id} lots={@listed.lots} sheet={@sheet}/>
    :closed(_) => <p class="empty">"Bidding has closed."</p>
  }
}
