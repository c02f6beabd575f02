// A buyer's own part in a sale: her form while bidding is open, and then her slip.
import drafts
import ../../src/catalog
import ../../src/sales
import ../../src/slips
import ../../src/tenders
import ./sale_layout { SaleLayout }
import ./sending
import ./slip { StampedSlip }
import ./tender_form { TenderForm }

view TenderScreen(id: Text) at "/sales/{id}/tender" in SaleLayout {
  live sale = await Server.sales.one(id)
  live listed = await Server.catalog.of_sale(id)
  live sheet = await Server.tenders.mine(id)
  live own_slip = await Server.slips.mine(id)
  var was_closed_on_arrival = @sale.stage is :closed(_)

  // What she hadn't lodged by the closing never can be, so it needn't stay on her device.
  task erase_late_drafts {
    run while @sale.stage is :closed(_)
    restart on drafts.all.map(it => it.status)  // One that's being sent can't be erased yet.

    for draft in sending.drafts_of(id) { drafts.discard(draft) }
  }

  if @sale.stage is :closed(_) and not @was_closed_on_arrival {
    <p class="alert warning screen-only" role="status">
      "The secretary has just closed bidding. Anything that you hadn't lodged by then doesn't count."
    </p>
  }
  match @sale.stage {
    _ if not @sale.is_buyer => <p class="empty">"Only buyers bid."</p>
    :entries => <p class="empty">
      "Growers are still entering lots. Your form will be here when bidding opens."
    </p>
    :bidding => <TenderForm
      sale_id={id}
      lots={@listed.lots}
      sheet={@sheet}
      may_bid={@sale.may_bid}
    />
    :closed(_) => if @own_slip is some(found) {
      <StampedSlip sale_title={@sale.notice.title} slip={found}/>
    } else {
      <p class="empty">"Bidding has closed, and you had no form lodged."</p>
    }
  }
}
