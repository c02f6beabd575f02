// Opens a sale's sealed forms and reserves, and saves who won each lot. A claim in main.stet lets
// only desk.close_bidding and the sample call this.
part proofs/closing

import ../share/goods { PodSize }
import ../share/settlement { Form, Lot, Win }
import ./fairness { Listing }
import ./state { Award, State, Tender, unsealed }

pub fn award_lots(edit db: State, sale_id: Str) {
  claim only_awarded_in(sale_id, old db, db)
  claim if has_no_awards(old db, sale_id) { fairness.is_settled(db, sale_id, db.catalog(sale_id)) }

  catalog = db.catalog(sale_id)
  (lots, queue) = (with_reserves(db, sale_id, catalog), in_order_lodged(db, sale_id))
  forms = queue.map(((_, tender)) => copy tender.form)
  wins = settlement.settle(lots, forms)
  for position, outcome in wins {
    invariant only_awarded_in(sale_id, old db, db)
    invariant if has_no_awards(old db, sale_id) {
      every i, lot in catalog {
        db.awards.row((sale_id, lot.0))
          == (if i < position { award_of(wins[i], queue) } else { none })
      }
    }

    award = award_of(outcome, queue) else continue
    db.awards.put((sale_id, catalog[position].0), award)
  }

  prove if has_no_awards(old db, sale_id) { fairness.is_settled(db, sale_id, catalog) } by {
    saved_wins_are_settled(db, sale_id, catalog, lots, queue, forms, wins)
  }
}

fn with_reserves(db: State, sale_id: Str, catalog: [Listing]) -> List<Lot> {
  claim are_lots_of(db, sale_id, catalog, result)

  catalog.map(((id, lot)) => {
    reserve = db.reserves.get((sale_id, id)) else panic("every lot has a reserve")
    Lot { id, kilos: lot.goods.kilos, size: lot.goods.size, reserve: unsealed(reserve) }
  })
}

// Each buyer's id and form.
fn in_order_lodged(db: State, sale_id: Str) -> List<(Text, Tender)> {
  claim is_queue_of(db, sale_id, result)

  rows = db.tenders.all().under(sale_id).to_list()
  tenders = rows.map(((key, stored)) => (copy key.1, copy unsealed(stored)))
  tenders.sorted_by(((_, tender)) => copy tender.ticket)
}

fn award_of(outcome: Win?, queue: [(Text, Tender)]) -> Award? {
  win = try outcome
  Award { buyer_id: queue[win.form].0, price: win.price }
}

spec fn has_no_awards(db: State, sale_id: Str) -> Bool {
  every lot_id: Text { db.awards.row((sale_id, lot_id)) is none }
}

spec fn only_awarded_in(sale_id: Str, before: State, after: State) -> Bool {
  identical(after, State { ..before, awards: after.awards }) and every key: (Text, Text) {
    (key.0 == sale_id and before.lots.row(key) is not none)
      or after.awards.row(key) == before.awards.row(key)
  }
}
