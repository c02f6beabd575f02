// A grower's own lots in a sale.
import calls
import icons { Icon }
import widgets/dialog
import ../../src/account
import ../../src/lots { OwnLot }
import ../../src/sales
import ./figures
import ./ledger { Ledger }
import ./lot_dialogs { ChangeLotDialog, EnterLotDialog }
import ./pod { Pods }
import ./sale_layout { SaleLayout }
import ./statement { Statement }

view LotsScreen(id: Text) at "/sales/{id}/lots" in SaleLayout {
  live profile = await Server.account.profile()
  live sale = await Server.sales.one(id)
  live own_lots = await Server.lots.mine(id)

  match @sale.stage {
    _ if not @sale.is_grower => <p class="empty">"Only growers enter lots."</p>
    :closed(_) if @own_lots.is_empty() => <p class="empty">"You had no lots in this sale."</p>
    :closed(at) => <Statement
      grower={@profile.name}
      sale={@sale}
      closed_at={at}
      own_lots={@own_lots}
    />
    else => <EnteredLots
      id={id}
      own_lots={@own_lots}
      is_open={@sale.stage is :entries}
      may_enter={@sale.may_enter_lots}
    />
  }
}

view EnteredLots(id: Text, own_lots: List<OwnLot>, is_open: Bool, may_enter: Bool) {
  live columns = [
    ledger.lot_column(),
    ledger.column("pods", "Pod size and color"),
    ledger.column("weight", "Weight", numeric: true),
    ledger.column("reserve", "Reserve a kilo", numeric: true),
    ledger.column("buttons", "", numeric: true),
  ]
  var is_entering = false
  var changing_id: Text? = none

  <div class="row">
    <p class="muted">
      if is_open {
        "Only you can see your reserves. You can change a lot until bidding opens."
      } else {
        "Bidding has opened, so these lots and their reserves are fixed."
      }
    </p>
    if is_open and may_enter {
      <button class="primary end" on.click={@is_entering = true}>
        <Icon name={icons.plus}/>
        "Enter a lot"
      </button>
    }
  </div>
  <div class="paper">
    <Ledger
      label="Your lots"
      ids={own_lots.map(lot => lot.id)}
      columns={@columns}
      empty="You have no lots in this sale."
    >
      view cell(position, field) {
        lot = own_lots.get(position) else return
        match field {
          "lot" => <span class="lot-number">"{lot.number}"</span>
          "pods" => <Pods goods={lot.entry.goods}/>
          "weight" => "{figures.kilos(lot.entry.goods.kilos)}"
          "reserve" => "{figures.rupees(lot.entry.reserve)}"
          else => if is_open {
            <LotButtons sale_id={id} lot={lot} on.change={@changing_id = lot.id}/>
          }
        }
      }
    </Ledger>
  </div>

  if @is_entering {
    <EnterLotDialog sale_id={id} on.close={@is_entering = false}/>
  }
  if own_lots.first_where(lot => lot.id == @changing_id) is some(lot) {
    <ChangeLotDialog sale_id={id} lot={lot} on.close={@changing_id = none}/>
  }
}

view LotButtons(sale_id: Text, lot: OwnLot, on.change) {
  live decision = calls.deciding_on(lot.entry)

  <button class="ghost small" aria-label="Change lot {lot.number}" on.click={on.change()}>
    "Change"
  </button>
  <button
    class="ghost small"
    aria-label="Withdraw lot {lot.number}"
    on.click={
      if await dialog.confirm(
        "Withdraw lot {lot.number}?",
        accept: "Withdraw it",
        is_destructive: true,
      ) {
        await Server.lots.withdraw(sale_id, lot.id, @decision.seen)
      }
    }
  >
    "Withdraw"
  </button>
}
