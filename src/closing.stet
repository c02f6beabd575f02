// Opens a sale's sealed forms and reserves, and saves who won each lot. A claim in main.stet lets
// only desk.close_bidding and the sample call this.
import ../share/settlement { Lot }
import ./state { Award, State, unsealed }

pub fn award_lots(edit db: State, sale_id: Str) {
  claim only_awarded_in(sale_id, old db, db)

  lots = db.catalog(sale_id).map(((id, lot)) => {
    reserve = db.reserves.get((sale_id, id)) else panic("every lot has a reserve")
    Lot { id, kilos: lot.goods.kilos, reserve: unsealed(reserve) }
  })

  tenders = db.tenders.all().under(sale_id).values().map(stored => (stored.owner, unsealed(stored)))
  in_order = tenders.sorted_by(((_, tender)) => copy tender.ticket)
  forms = in_order.map(((_, tender)) => copy tender.form)
  for position, outcome in settlement.settle(lots, forms) {
    invariant only_awarded_in(sale_id, old db, db)

    win = outcome else continue
    award = Award { buyer_id: in_order[win.form].0, price: win.price }
    db.awards.put((sale_id, lots[position].id), award)
  }
}

spec fn only_awarded_in(sale_id: Str, before: State, after: State) -> Bool {
  identical(after, State { ..before, awards: after.awards }) and every key: (Text, Text) {
    (key.0 == sale_id and before.lots.row(key) is not none)
      or after.awards.row(key) == before.awards.row(key)
  }
}
