// The first screen: what each sale needs from this member, and the sales that have closed.
import icons { Icon }
import ../../src/account
import ../../src/sales { Sale }
import ./layout { Shell }
import ./notice_dialogs { CallSaleDialog }
import ./past_sales { PastSales }
import ./sale_layout { Part, Progress }
import ./sample_offer { SampleOffer }
import ./sending
import ./wording

view SalesScreen() at "/" in Shell {
  live profile = await Server.account.profile()
  live all_sales = await Server.sales.list()
  live current = @all_sales
    .filter(sale => sale.stage is not :closed(_))
    .sorted_by(sale => sale.stage is :entries)
  live closed = @all_sales.filter(sale => sale.stage is :closed(_))
  var is_calling = false

  <title>"Sales"</title>
  <header>
    <h1>"Sales"</h1>
    if @profile.role is :secretary {
      <button on.click={@is_calling = true}><Icon name={icons.plus}/>"Call a sale"</button>
    }
  </header>
  if @current.is_empty() { <p class="empty">"No sale is under way."</p> }
  <div class="sale-cards">
    for sale in @current { <SaleCard sale={sale}/> }
  </div>
  if @all_sales.is_empty() and @profile.role is :secretary { <SampleOffer/> }
  if not @closed.is_empty() { <PastSales closed={@closed}/> }
  if @is_calling { <CallSaleDialog on.close={@is_calling = false}/> }
}

data NextStep { news: Text, action: Text, part: Part, is_due: Bool = false }

fn next_step(sale: Sale) -> NextStep {
  own_lots = sale.own_lot_count.with_noun("lot", "lots")
  match sale.stage {
    :entries if sale.is_secretary and sale.own_lot_count == 0 => NextStep {
      news: "Growers are entering lots.",
      action: "Arrange the catalog",
      part: :desk,
    }
    :entries if sale.is_grower => NextStep {
      news: "You've entered {own_lots}.",
      action: if sale.may_enter_lots { "Enter lots" } else { "See your lots" },
      part: :lots,
      is_due: sale.may_enter_lots,
    }
    :entries => NextStep {
      news: "Bidding hasn't opened yet.",
      action: "See the lots so far",
      part: :catalog,
    }
    _ if sale.is_secretary => NextStep {
      news: "Buyers are lodging forms.",
      action: "Go to the tender box",
      part: :desk,
    }
    _ if sending.is_in_doubt(sale.id) => NextStep {
      news: wording.form_was_sent,
      action: "Check your form",
      part: :tender,
      is_due: true,
    }
    _ if sale.has_lodged => NextStep {
      news: "Your form is lodged and sealed.",
      action: "Review your form",
      part: :tender,
    }
    _ if sale.is_buyer => NextStep {
      news: "You haven't lodged a form.",
      action: "Fill in your form",
      part: :tender,
      is_due: true,
    }
    else => NextStep { news: "You have {own_lots} on offer.", action: "See your lots", part: :lots }
  }
}

view SaleCard(sale: Sale) {
  live step = next_step(sale)

  <article class="card sale-card">
    <hgroup>
      <h2><a href="/sales/{sale.id}">{sale.notice.title}</a></h2>
      <p>{sale_layout.summary(sale)}</p>
    </hgroup>
    <Progress sale={sale}/>
    <div class="row next-step">
      <p>{@step.news}</p>
      <a
        class="button end"
        class.primary={@step.is_due}
        href={sale_layout.address_of(sale.id, @step.part)}
      >
        {@step.action}
      </a>
    </div>
  </article>
}
