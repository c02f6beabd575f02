// The secretary's desk while lots are being taken: she puts them in order, and then opens bidding.
import calls
import extra/sortable { Sortable }
import widgets/dialog
import ../../src/catalog { Catalog, ListedLot }
import ../../src/desk
import ./figures
import ./pod { Pods }

pub view CatalogOrder(listed: Catalog) {
  live decision = calls.deciding_on(listed)

  // A lot stays where it was dropped while the server is being told.
  live moves = Server.desk.move_lot.pending.map(call => (call.args.lot_id, call.args.before_id))
  live lots = with_moves(listed.lots, @moves)

  fn open_bidding() {
    detail = "This fixes the lots, their reserves and their order. It can't be undone."
    if await dialog.confirm("Open bidding?", detail, accept: "Open it") {
      await Server.desk.open_bidding(@decision.seen)
    }
  }

  <div class="row">
    <p class="muted">"Lots settle in this order. Drag one to move it."</p>
    <button class="primary end" disabled={listed.lots.is_empty()} on.click={await open_bidding()}>
      "Open bidding"
    </button>
  </div>
  if listed.lots.is_empty() { <p class="empty">"Growers haven't entered any lots yet."</p> }
  <Sortable
    class="order"
    label="Catalog order"
    items={@lots}
    id={lot => lot.id}
    name={lot => "lot {lot.number}"}
    on.move={Server.desk.move_lot(listed.sale_id, value.id, value.before)}
  >
    view row(lot) {
      <OrderedLot lot={lot}><StrikeButton sale_id={listed.sale_id} lot={lot}/></OrderedLot>
    }
  </Sortable>
}

// For a secretary who may only read it.
pub view FixedOrder(listed: Catalog) {
  <p class="muted">"Lots settle in this order."</p>
  <ol class="order fixed" aria-label="Catalog order">
    for lot in listed.lots { <li><OrderedLot lot={lot}/></li> }
  </ol>
}

fn with_moves(take lots: List<ListedLot>, moves: [(Text, Text?)]) -> List<ListedLot> {
  for (lot_id, before_id) in moves {
    from = lots.find_where(lot => lot.id == lot_id) else continue
    moved = lots.remove(from)
    lots.insert(lots.find_where(lot => lot.id == before_id) else lots.size, moved)
  }

  lots
}

view OrderedLot(lot: ListedLot, children: view()) {
  <div class="ordered-lot">
    <span class="lot-number">"{lot.number}"</span>
    <Pods goods={lot.goods}/>
    <span class="grower muted">{lot.grower else ""}</span>
    <span class="weight number">{figures.kilos(lot.goods.kilos)}</span>
    children()
  </div>
}

view StrikeButton(sale_id: Text, lot: ListedLot) {
  live decision = calls.deciding_on(lot)

  fn strike() {
    detail = "It leaves this sale. Please tell {lot.grower else "its grower"} why."
    if await dialog.confirm(
      "Strike lot {lot.number}?",
      detail,
      accept: "Strike it",
      is_destructive: true,
    ) {
      await Server.desk.strike_lot(sale_id, @decision.seen)
    }
  }

  <button class="ghost small" aria-label="Strike lot {lot.number}" on.click={await strike()}>
    "Strike"
  </button>
}
