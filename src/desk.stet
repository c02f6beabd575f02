// What the secretary does to run a sale.
import calls { Seen }
import server/backend { Staff, Tx, User }
import server/members { Members }
import server/store
import ../share/totals { Total }
import ./access
import ./account
import ./catalog { Catalog, ListedLot }
import ./closing
import ./invariants { has_closed }
import ./namesakes
import ./sales { Notice }
import ./state { database, Lot, Sale, State }

// What one member bought or sold in a sale. Only a namesake has an `email`, here and in `Emails`.
pub data Account {
  key id: Text,
  name: Text,
  email: Text?,

  // A Total, spelled out, since a tab that was opened before a release reads it so.
  lots: Int = 0,
  kilos: Int = 0,
  rupees: Int = 0,
}

pub data Emails { grower: Text?, buyer: Text? }

// What the secretary knows of a sale. There are no accounts or addresses until it has closed.
pub data Desk {
  may_run: Bool,
  catalog: Catalog,
  form_count: Int,
  emails: List<Emails>,  // for each lot, in catalog order
  buyers: List<Account>,
  growers: List<Account>,
}

// A query that takes the State can't read the members' addresses. Keep all of the work in `papers`,
// which secrecy.stet covers.
export query of_sale(staff: Staff, sale_id: Text) -> Desk {
  papers(staff, database.state(), database.members(), sale_id)
}

pub fn papers(staff: Staff, db: State, roll: Members, sale_id: Str) -> Desk {
  is_closed = has_closed(db.sales.get(sale_id)?.stage)
  addresses = if is_closed { namesakes.addresses(db, roll, sale_id) } else { Map() }
  Desk {
    may_run: access.may_run(db, staff.id, sale_id),
    catalog: catalog.shown(db, User.of_staff(staff), sale_id),
    form_count: db.tenders.count_under(sale_id),
    emails: db.catalog(sale_id).map(((lot_id, lot)) => Emails {
      grower: addresses.get(lot.grower_id),
      buyer: if db.awards.get((sale_id, lot_id)) is some(won) {
        addresses.get(won.buyer_id)
      } else {
        none
      },
    }),
    buyers: accounts(db, sale_id, :buyer, addresses),
    growers: accounts(db, sale_id, :grower, addresses),
  }
}

type Side = buyer | grower

// Adds up the sold lots by id, since two members may have the same name.
fn accounts(db: State, sale_id: Str, side: Side, addresses: Map<Text, Text>) -> List<Account> {
  var by_id = Map<Text, Total>()
  for (lot_id, lot) in db.catalog(sale_id) {
    award = db.awards.get((sale_id, lot_id)) else continue
    id = if side is :buyer { copy award.buyer_id } else { copy lot.grower_id }
    by_id.get_or_insert(id, Total {}).add(lot.goods.kilos, award.price)
  }

  listed = by_id.map((id, total) => Account {
    id,
    name: account.name_of(db, id),
    email: addresses.get(id),
    lots: total.lots,
    kilos: total.kilos,
    rupees: total.rupees,
  })

  listed.sorted_by(it => copy it.name)
}

// Puts a lot just before another in the catalog, or at the end.
export mutation move_lot(
  staff: Staff,
  edit db: State,
  edit tx: Tx,
  sale_id: Text,
  lot_id: Text,
  before_id: Text?,
) {
  _ = access.sale_to_run(db, staff, tx, sale_id)
  sales.check_takes_entries(db, sale_id)
  var order = db.catalog(sale_id).map(((id, _)) => copy id)
  from = order.find(lot_id) else fail lot_has_gone()
  var to = order.size
  if before_id is some(id) { to = order.find(id) else fail lot_has_gone() }
  moved = order.remove(from)
  order.insert(if to > from { to - 1 } else { to }, moved)
  give_places(edit db.lots, sale_id, order)
}

// This takes just the one table, so that a proof knows that it depends on no other.
fn give_places(edit lots: store.Table<(Text, Text), Lot>, sale_id: Str, order: [Text]) {
  for place, id in order {
    invariant every key: (Text, Text) { key.0 == sale_id or lots.row(key) == (old lots).row(key) }

    lot = lots.get((sale_id, id)) else panic("it's in the catalog")
    if lot.place != place { lots.put((sale_id, id), Lot { ..lot, place }) }
  }
}

// For a lot that was entered by mistake, or that isn't what it says.
export mutation strike_lot(
  staff: Staff,
  edit db: State,
  edit tx: Tx,
  sale_id: Text,
  seen: Seen<ListedLot>,
) {
  // This covers her own lot too, which `State.rules` would take for a withdrawal.
  claim if (old db).has_stake(tx.user_id, sale_id) { fails }

  _ = access.sale_to_run(db, staff, tx, sale_id)
  sales.check_takes_entries(db, sale_id)
  key = (sale_id, seen.value.id)
  lot = db.lots.get(key) else fail lot_has_gone()

  // Its number may have moved, which doesn't make it another lot.
  seen.check_unchanged(ListedLot { ..seen.value, goods: lot.goods })
  db.remove_lot(sale_id, seen.value.id, lot.grower_id)
}

fn lot_has_gone() -> calls.CallError { calls.invalid("That lot is no longer in the catalog.") }

// This fixes the catalog, so it has to be the one that the secretary has looked over.
export mutation open_bidding(staff: Staff, edit db: State, edit tx: Tx, seen: Seen<Catalog>) {
  (user, sale_id) = (User.of_staff(staff), seen.value.sale_id)
  var sale = access.sale_to_run(db, staff, tx, sale_id)
  if sale.stage is not :entries { fail calls.invalid("Bidding has already been opened.") }
  if sale.notice.closes_at <= tx.now {
    fail calls.invalid(
      "The announced closing time has come. Amend the time, and then open bidding."
    )
  }

  current = catalog.shown(db, user, sale_id)
  seen.check_unchanged(
    current,
    "The catalog has just changed. Look it over, and then open bidding.",
  )
  if current.lots.is_empty() { fail calls.invalid("There are no lots to bid on yet.") }
  sale.stage = :bidding
  db.sales.put(sale_id, sale)
}

// The sale closes and its lots are awarded in one change, so no form can come between the two.
// Her warning that it's early depends on the notice, so that has to be the one that she has seen.
export mutation close_bidding(
  staff: Staff,
  edit db: State,
  edit tx: Tx,
  sale_id: Text,
  seen: Seen<Notice>,
) {
  claim succeeds
    == ((old db).sales.row(sale_id) == Sale { notice: seen.value, stage: :bidding }
      and not (old db).has_stake(tx.user_id, sale_id))
  claim if succeeds {
    db.sales.row(sale_id) == Sale { notice: seen.value, stage: :closed(tx.now) }
  }

  // It opens the forms, so it saves nothing else that could carry what's on them.
  claim identical(db, State { ..old db, sales: db.sales, awards: db.awards })
  claim every id: Text { id == sale_id or db.sales.row(id) == (old db).sales.row(id) }

  var sale = access.sale_to_run(db, staff, tx, sale_id)
  match sale.stage {
    :bidding => sale.stage = :closed(tx.now)
    :entries => fail calls.invalid("Bidding hasn't opened yet.")
    :closed(_) => fail calls.invalid("Bidding has already been closed.")
  }

  sales.check_notice_unchanged(seen, sale.notice)
  closing.award_lots(edit db, sale_id)
  db.sales.put(sale_id, sale)
}
