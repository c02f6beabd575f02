// Where the secretary runs a sale. For anyone else the query is refused.
import calls
import router
import widgets/dialog
import ../../src/desk
import ../../src/sales { Sale }
import ./catalog_order { CatalogOrder, FixedOrder }
import ./notice_dialogs { AmendNoticeDialog }
import ./register { Register }
import ./sale_layout { SaleLayout }
import ./tender_box { TenderBox }

view DeskScreen(id: Text) at "/sales/{id}/desk" in SaleLayout {
  live sale = await Server.sales.one(id)
  live papers = await Server.desk.of_sale(id)

  if @sale.stage is not :closed(_) and not @papers.may_run { <WhyNotHers sale={@sale}/> }
  match @sale.stage {
    :entries if @papers.may_run => <CatalogOrder listed={@papers.catalog}/>
    :entries => <FixedOrder listed={@papers.catalog}/>
    :bidding => <TenderBox
      sale={@sale}
      form_count={@papers.form_count}
      may_close={@papers.may_run}
    />
    :closed(at) => <Register sale_title={@sale.notice.title} closed_at={at} papers={@papers}/>
  }
  if @sale.stage is not :closed(_) and @papers.may_run { <NoticeButtons sale={@sale}/> }
}

view WhyNotHers(sale: Sale) {
  live has_lots = sale.own_lot_count > 0
  live stake = if @has_lots { sale.own_lot_count.with_noun("lot", "lots") } else { "a form" }

  <p class="alert warning" role="status">
    "You have {@stake} in this sale, so you can't run it. Another secretary must amend its notice, move or strike its lots, and open or close its bidding."
    if sale.stage is :entries {
      " You can run it if you withdraw your lots."
    } else if not @has_lots {
      " You can run it if you withdraw your form."
    }
  </p>
}

view NoticeButtons(sale: Sale) {
  live decision = calls.deciding_on(sale.notice)
  var is_amending = false

  fn call_off() {
    question = "Call off {sale.notice.title}?"
    if await dialog.confirm(
      question,
      accept: "Call it off",
      decline: "Keep it",
      is_destructive: true,
    ) {
      await Server.sales.call_off(sale.id, @decision.seen)
      router.replace("/")
    }
  }

  <div class="row">
    <button on.click={@is_amending = true}>"Amend the title or time"</button>
    if sale.lot_count == 0 {
      <button on.click={await call_off()}>"Call off the sale"</button>
    }
  </div>
  if @is_amending {
    <AmendNoticeDialog sale={sale} on.close={@is_amending = false}/>
  }
}
