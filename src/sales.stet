// The association's sales.
import calls { Edit, Seen }
import server/backend { Staff, Tx, User }
import ../share/totals { Total }
import ./access
import ./state { State }

pub type Notice = state.Notice
pub type Stage = state.Stage

// A sale, as one member sees it.
pub data Sale {
  key id: Text,
  notice: Notice,
  stage: Stage,
  lot_count: Int,
  kilos: Int,
  sold: Total,
  own_lot_count: Int,
  has_lodged: Bool,
  may_bid: Bool,
  may_enter_lots: Bool,

  // Someone whose role has changed keeps the old one's screen, where they have a form or lots.
  is_buyer: Bool,
  is_grower: Bool,
  is_secretary: Bool,
}

export query list(user: User, db: State) -> List<Sale> {
  access.sales(db, user).map(((id, saved)) => shown(db, user, id, saved))
}

export query one(user: User, db: State, sale_id: Text) -> Sale {
  shown(db, user, sale_id, access.sale(db, user, sale_id))
}

fn shown(db: State, user: User, id: Str, saved: state.Sale) -> Sale {
  lots = db.lots.all().under(id).to_list()
  own_lot_count = lots.count(((_, lot)) => lot.grower_id == user.id)
  has_lodged = access.has_lodged(db, user, id)
  Sale {
    id,
    notice: saved.notice,
    stage: saved.stage,
    lot_count: lots.size,
    kilos: lots.sum(((_, lot)) => Int(lot.goods.kilos)),
    sold: Total.of(lots.map(((key, lot)) => (lot.goods.kilos, db.awards.get(key)?.price))),
    own_lot_count,
    has_lodged,
    may_bid: access.may_bid(user),
    may_enter_lots: access.may_enter_lots(user),
    is_buyer: access.role_of(user) is :buyer or has_lodged,
    is_grower: access.role_of(user) is :grower or own_lot_count > 0,
    is_secretary: access.role_of(user) is :secretary,
  }
}

// Refuses a change to a sale's lots, unless it's still taking entries.
pub fn check_takes_entries(db: State, sale_id: Str) {
  sale = db.sales.get(sale_id) else fail calls.not_found("There's no such sale.")
  if sale.stage is not :entries {
    fail calls.invalid("Bidding has opened, so the catalog can no longer change.")
  }
}

// Announces a sale, which growers can then enter lots in. Returns its id.
export mutation call(_: Staff, edit db: State, edit tx: Tx, notice: Notice) -> Text {
  check_is_ahead(notice, tx.now)
  id = tx.new_id()
  db.sales.insert(id, state.Sale { notice })
  id
}

export mutation amend(
  staff: Staff,
  edit db: State,
  edit tx: Tx,
  sale_id: Text,
  change: Edit<Notice>,
) -> Notice {
  var sale = access.sale_to_run(db, staff, tx, sale_id)
  if sale.stage is :closed(_) {
    fail calls.invalid("This sale has closed, so its notice is final.")
  }

  notice = change.over(sale.notice)
  if notice.closes_at != sale.notice.closes_at { check_is_ahead(notice, tx.now) }
  sale.notice = notice
  db.sales.put(sale_id, sale)
  notice
}

fn check_is_ahead(notice: Notice, now: Moment) {
  if notice.closes_at <= now {
    fail calls.invalid("That time has already passed.", field: "closes_at")
  }
}

pub fn check_notice_unchanged(seen: Seen<Notice>, current: Notice) {
  seen.check_unchanged(current, "The title or time has just been amended. Look it over first.")
}

// For a sale that was called by mistake.
export mutation call_off(
  staff: Staff,
  edit db: State,
  edit tx: Tx,
  sale_id: Text,
  seen: Seen<Notice>,
) {
  check_takes_entries(db, sale_id)
  check_notice_unchanged(seen, access.sale_to_run(db, staff, tx, sale_id).notice)
  if db.lots.count_under(sale_id) > 0 {
    fail calls.invalid("Lots have been entered. To call off the sale, strike them first.")
  }

  db.sales.remove(sale_id)
}
