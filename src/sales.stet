// The association's sales.
import calls
import server/backend { Staff, Tx, User }
import ./access
import ./state { State }

pub type Notice = state.Notice
pub type Stage = state.Stage

// A sale, as one member sees it.
pub data Sale {
  key id: Text,
  notice: Notice,
  stage: Stage,
  lot_count: Int,
  kilos: Int,
  own_lot_count: Int,
  is_grower: Bool,  // Someone whose role has changed is still a grower where they have lots.
  is_secretary: Bool,
}

export query list(user: User, db: State) -> List<Sale> {
  access.sales(db, user).map(((id, saved)) => shown(db, user, id, saved))
}

export query one(user: User, db: State, sale_id: Text) -> Sale {
  shown(db, user, sale_id, access.sale(db, user, sale_id))
}

fn shown(db: State, user: User, id: Str, saved: state.Sale) -> Sale {
  lots = db.lots.all().under(id).values()
  own_lot_count = lots.count(lot => lot.grower_id == user.id)
  Sale {
    id,
    notice: saved.notice,
    stage: saved.stage,
    lot_count: lots.size,
    kilos: lots.sum(lot => Int(lot.goods.kilos)),
    own_lot_count,
    is_grower: access.role_of(user) is :grower or own_lot_count > 0,
    is_secretary: access.role_of(user) is :secretary,
  }
}

// Refuses a change to a sale's lots, unless it's still taking entries.
pub fn check_takes_entries(db: State, sale_id: Str) {
  sale = db.sales.get(sale_id) else fail calls.not_found("There's no such sale.")
  if sale.stage is not :entries {
    fail calls.invalid("Bidding has opened, so the catalog can no longer change.")
  }
}

// Announces a sale, which growers can then enter lots in. Returns its id.
export mutation call(_: Staff, edit db: State, edit tx: Tx, notice: Notice) -> Text {
  if notice.closes_at <= tx.now {
    fail calls.invalid("That time has already passed.", field: "closes_at")
  }

  id = tx.new_id()
  db.sales.insert(id, state.Sale { notice })
  id
}
