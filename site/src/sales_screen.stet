// The first screen, which lists the sales.
import icons { Icon }
import ../../src/account
import ../../src/sales { Sale }
import ./layout { Shell }
import ./notice_dialogs { CallSaleDialog }
import ./sale_layout { Progress }

view SalesScreen() at "/" in Shell {
  live profile = await Server.account.profile()
  live all_sales = await Server.sales.list()
  var is_calling = false

  <title>"Sales"</title>
  <header>
    <h1>"Sales"</h1>
    if @profile.role is :secretary {
      <button on.click={@is_calling = true}><Icon name={icons.plus}/>"Call a sale"</button>
    }
  </header>
  if @all_sales.is_empty() { <p class="empty">"No sale is under way."</p> }
  for sale in @all_sales { <SaleCard sale={sale}/> }
  if @is_calling { <CallSaleDialog on.close={@is_calling = false}/> }
}

view SaleCard(sale: Sale) {
  <article class="card sale-card">
    <hgroup>
      <h2><a href="/sales/{sale.id}">{sale.notice.title}</a></h2>
      <p>{sale_layout.summary(sale)}</p>
    </hgroup>
    <Progress sale={sale}/>
  </article>
}
