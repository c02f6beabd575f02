// A grower's own lots, with their reserves.
import calls { Edit, Seen }
import server/backend { Tx, User }
import server/private_rows { Private }
import ../share/goods { Goods }
import ../share/measures { Price }
import ./access
import ./catalog
import ./invariants { has_closed }
import ./offers
import ./roles
import ./sales
import ./state { Lot, State, unsealed }

// A tender form lists every lot, and has to stay short enough to fill in.
pub const max_lots = 400

// What a grower fills in.
pub data Entry { goods: Goods, reserve: Price }

// `number` is the lot's number in the catalog. It has a price and a buyer once it has been sold.
// One that went unsold can be offered again unless one of the last two names a later sale.
pub data OwnLot {
  key id: Text,
  number: Int,
  entry: Entry,
  price: Price?,
  buyer: Text?,
  offered_again_in: Text?,
  last_unsold_in: Text?,
}

export query mine(user: User, db: State, sale_id: Text) -> List<OwnLot> {
  catalog.shown(db, user, sale_id).lots.filter(lot => lot.is_mine).map(lot => {
    reserve = access.own_reserve(db, user, sale_id, lot.id) else panic("every lot has a reserve")
    entry = Entry { goods: lot.goods, reserve }
    sequel = offers.sequel_to(db, user.id, (sale_id, lot.id))
    OwnLot {
      id: lot.id,
      number: lot.number,
      entry,
      price: lot.price,
      buyer: lot.buyer,
      offered_again_in: if sequel is some(:held_by(later)) { title_of(db, later) } else { none },
      last_unsold_in: if sequel is some(:last_unsold_in(later)) {
        title_of(db, later)
      } else {
        none
      },
    }
  })
}

// Adds a lot at the end of the catalog, and returns its id.
export mutation enter(
  user: User,
  edit db: State,
  edit tx: Tx,
  sale_id: Text,
  entry: Entry,
) -> Text {
  claim if succeeds { is_saved(db, user.id, (sale_id, result), entry) }

  access.check_is_grower(user)
  sales.check_takes_entries(db, sale_id)
  listed = db.catalog(sale_id)
  if listed.size >= max_lots {
    fail calls.invalid("This sale is full, with {max_lots} lots. Please enter yours in the next.")
  }

  id = tx.new_id()
  place = listed.last().map(((_, lot)) => lot.place + 1) else 0
  db.lots.insert((sale_id, id), Lot { grower_id: user.id, place, goods: entry.goods })
  db.reserves.insert((sale_id, id), Private(user.id, entry.reserve))
  id
}

// Where a lot that's offered again has gone in its new sale's catalog.
pub data Placing { lot_id: Text, number: Int }

// Enters a lot that went unsold in another sale. It gets a new id, as one that's typed in does,
// since every member can read those.
export mutation offer_again(
  user: User,
  edit db: State,
  edit tx: Tx,
  sale_id: Text,
  lot_id: Text,
  new_sale_id: Text,
  reserve: Price,
) -> Placing {
  spec offer = (sale_id, lot_id)
  spec first_offer = offers.first_of(old db, user.id, offer)
  claim succeeds
    == (roles.with_rank(user.role) is :grower
      and (old db).lots.row(offer)?.grower_id == user.id
      and offers.went_unsold(old db, offer)
      and offers.sale_holding(old db, user.id, first_offer) is none
      and offers.last_standing_of(old db, user.id, first_offer) == offer
      and (old db).sales.row(new_sale_id)?.stage == :entries
      and (old db).catalog(new_sale_id).size < 400)
  claim if succeeds {
    (old db).lots.row(offer) is some(unsold)
      and is_saved(db, user.id, (new_sale_id, result.lot_id), Entry {
        goods: unsold.goods,
        reserve,
      })
  }

  claim if succeeds {
    listed = db.catalog(new_sale_id)
    result.number == listed.size and listed.last()?.0 == result.lot_id
  }

  // It's known for the same lot from now on, which is what `offers.sells_once` goes by.
  claim if succeeds {
    offers.first_of(db, user.id, (new_sale_id, result.lot_id))
      == offers.first_of(db, user.id, offer)
  }

  // Every sale, lot, reserve, form and award that there was stays as it was.
  claim identical((db.sales, db.tenders, db.awards), old (db.sales, db.tenders, db.awards))
  claim if succeeds {
    every key: (Text, Text) {
      if key == (new_sale_id, result.lot_id) {
        (old db).lots.row(key) is none
      } else {
        identical(db.lots.row(key), (old db).lots.row(key))
          and identical(db.reserves.row(key), (old db).reserves.row(key))
      }
    }
  }

  access.check_is_grower(user)
  lot = access.own_lot(db, user, sale_id, lot_id)
  if not has_closed(db.sales.get(sale_id)?.stage) {
    fail calls.invalid("This lot's sale hasn't closed, so it can't be offered again yet.")
  }

  if db.awards.has((sale_id, lot_id)) {
    fail calls.invalid("This lot was sold, so it can't be offered again.")
  }

  match offers.sequel_to(db, user.id, (sale_id, lot_id)) {
    none => {}
    some(:held_by(later)) => fail calls.invalid(
      "You've already offered this lot again in {title_of(db, later)}, and it can only sell once."
    )
    some(:last_unsold_in(later)) => fail calls.invalid(
      "This lot last went unsold in {title_of(db, later)}, so offer it from your statement for that sale."
    )
  }

  first = offers.first_of(db, user.id, (sale_id, lot_id))
  id = enter(user, edit db, edit tx, new_sale_id, Entry { goods: lot.goods, reserve })
  db.first_offers.insert((user.id, new_sale_id, id), first)
  db.last_made_offers.put((user.id, first.0, first.1), (new_sale_id, id))
  Placing { lot_id: id, number: db.catalog(new_sale_id).size }
}

export mutation change(
  user: User,
  edit db: State,
  sale_id: Text,
  lot_id: Text,
  change: Edit<Entry>,
) -> Entry {
  claim if succeeds {
    result == change.over(saved_entry(old db, user, sale_id, lot_id))
      and is_saved(db, user.id, (sale_id, lot_id), result)
  }

  lot = access.own_lot(db, user, sale_id, lot_id)
  sales.check_takes_entries(db, sale_id)
  entry = change.over(saved_entry(db, user, sale_id, lot_id))
  db.lots.put((sale_id, lot_id), Lot { ..lot, goods: entry.goods })
  db.reserves.put((sale_id, lot_id), Private(user.id, entry.reserve))
  entry
}

export mutation withdraw(
  user: User,
  edit db: State,
  sale_id: Text,
  lot_id: Text,
  seen: Seen<Entry>,
) {
  seen.check_unchanged(saved_entry(db, user, sale_id, lot_id))
  sales.check_takes_entries(db, sale_id)
  db.remove_lot(sale_id, lot_id, user.id)
}

fn title_of(db: State, sale_id: Str) -> Text {
  sale = db.sales.get(sale_id) else panic("every lot is in a sale")
  sale.notice.title
}

fn saved_entry(db: State, user: User, sale_id: Str, lot_id: Str) -> Entry {
  lot = access.own_lot(db, user, sale_id, lot_id)
  reserve = access.own_reserve(db, user, sale_id, lot_id) else panic("every lot has a reserve")
  Entry { goods: lot.goods, reserve }
}

// The lot is his, with the goods and the reserve that he entered.
spec fn is_saved(db: State, grower_id: Str, key: (Text, Text), entry: Entry) -> Bool {
  db.lots.row(key) is some(lot)
    and lot.grower_id == grower_id
    and lot.goods == entry.goods
    and db.reserves.row(key) is some(reserve)
    and unsealed(reserve) == entry.reserve
}
