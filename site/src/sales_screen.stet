// The first screen, which lists the sales.
import icons { Icon }
import widgets/dialog
import ../../src/account
import ../../src/sales { Sale }
import ./layout { Field, Shell }
import ./sale_layout { Progress }

view SalesScreen() at "/" in Shell {
  live profile = await Server.account.profile()
  live all_sales = await Server.sales.list()
  var is_calling = false

  <title>"Sales"</title>
  <header>
    <h1>"Sales"</h1>
    if @profile.role is :secretary {
      <button on.click={@is_calling = true}><Icon name={icons.plus}/>"Call a sale"</button>
    }
  </header>
  if @all_sales.is_empty() { <p class="empty">"No sale is under way."</p> }
  for sale in @all_sales { <SaleCard sale={sale}/> }
  if @is_calling { <CallSaleDialog on.close={@is_calling = false}/> }
}

view SaleCard(sale: Sale) {
  <article class="card sale-card">
    <hgroup>
      <h2><a href="/sales/{sale.id}">{sale.notice.title}</a></h2>
      <p>{sale_layout.summary(sale)}</p>
    </hgroup>
    <Progress sale={sale}/>
  </article>
}

view CallSaleDialog(on.close) {
  <dialog.Dialog aria-label="Call a sale" on.close={on.close()}>
    <form
      on.submit={
        _ = await Server.sales.call(form)
        on.close()
      }
    >
      <h2>"Call a sale"</h2>
      <Field label="Title" name="title" required autocomplete="off" autofocus/>
      <Field
        label="Bidding is due to close"
        hint="Members are told this time, but bidding stays open until you close it."
        name="closes_at"
        type="datetime-local"
        required
      />
      <footer>
        <button type="button" on.click={on.close()}>"Cancel"</button>
        <button class="primary">"Announce it"</button>
      </footer>
    </form>
  </dialog.Dialog>
}
