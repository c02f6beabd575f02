// Where the secretary runs a sale. For anyone else the query is refused.
import calls
import router
import widgets/dialog
import ../../src/desk
import ../../src/sales { Sale }
import ./catalog_order { CatalogOrder }
import ./notice_dialogs { AmendNoticeDialog }
import ./register { Register }
import ./sale_layout { SaleLayout }
import ./tender_box { TenderBox }

view DeskScreen(id: Text) at "/sales/{id}/desk" in SaleLayout {
  live sale = await Server.sales.one(id)
  live papers = await Server.desk.of_sale(id)

  match @sale.stage {
    :entries => <CatalogOrder listed={@papers.catalog}/>
    :bidding => <TenderBox sale={@sale} form_count={@papers.form_count}/>
    :closed(at) => <Register sale_title={@sale.notice.title} closed_at={at} papers={@papers}/>
  }
  if @sale.stage is not :closed(_) { <NoticeButtons sale={@sale}/> }
}

view NoticeButtons(sale: Sale) {
  live decision = calls.deciding_on(sale.notice)
  var is_amending = false

  fn call_off() {
    question = "Call off {sale.notice.title}?"
    if await dialog.confirm(
      question,
      accept: "Call it off",
      decline: "Keep it",
      is_destructive: true,
    ) {
      await Server.sales.call_off(sale.id, @decision.seen)
      router.replace("/")
    }
  }

  <div class="row">
    <button on.click={@is_amending = true}>"Amend the title or time"</button>
    if sale.lot_count == 0 {
      <button on.click={await call_off()}>"Call off the sale"</button>
    }
  </div>
  if @is_amending {
    <AmendNoticeDialog sale={sale} on.close={@is_amending = false}/>
  }
}
