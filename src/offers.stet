// Follows a lot that's offered again from sale to sale, so that it sells once at most. An offer is
// the lot's row in one of those sales, and it stands unless it has been withdrawn or struck.
//
// Two offers can each be called a lot's last, and they differ once it's withdrawn or struck:
// - The last made is saved in `last_made_offers`. It's the only one that could still sell, so one
//   lookup says whether the lot is taken, and `sells_once` needn't trust the order of ids.
// - The last standing is found by the index on `first_offers`. It says where the lot last went
//   unsold, which the other can't once its offer has gone.
import server/store
import ./invariants { has_closed }
import ./state { State }

// A sale id and a lot id.
pub type Offer = (Text, Text)

pub fn went_unsold(db: State, offer: Offer) -> Bool {
  has_closed(db.sales.get(offer.0)?.stage) and not db.awards.has(offer)
}

// Where its grower typed the lot in, which is this offer itself unless it's a later one.
pub fn first_of(db: State, grower_id: Str, offer: Offer) -> Offer {
  db.first_offers.get((grower_id, offer.0, offer.1)) else offer
}

// This goes by the lots' ids, which sort in the order that they were made. Sales needn't close in
// the order that they were called, and the clock may have been set back between two closings.
pub fn last_standing_of(db: State, grower_id: Str, first: Offer) -> Offer {
  claim is_last_standing(db, grower_id, first, result)

  later = db.first_offers.all_with_key(it => it.first, (grower_id, first.0, first.1)).keys()
  key = later.max_by(it => (it.2, it.1)) else return first
  (key.1, key.2)
}

spec fn is_last_standing(db: State, grower_id: Str, first: Offer, offer: Offer) -> Bool {
  is_later = db.first_offers.row((grower_id, offer.0, offer.1)) == first
  (is_later or offer == first) and every sale_id: Text, lot_id: Text {
    if db.first_offers.row((grower_id, sale_id, lot_id)) == first {
      is_later and (lot_id, sale_id) <= (offer.1, offer.0)
    }
  }
}

// The sale in which the lot that has this first offer has since sold, or still could.
pub fn sale_holding(db: State, grower_id: Str, first: Offer) -> Text? {
  last_made = try db.last_made_offers.get((grower_id, first.0, first.1))
  if db.lots.has(last_made) and not went_unsold(db, last_made) { last_made.0 } else { none }
}

// What has become of a lot since it went unsold. Each case has the id of a later sale.
pub type Sequel = held_by(Text) | last_unsold_in(Text)

// A statement may offer an unsold lot only if it has none. Its grower may have corrected the lot in
// a later sale, so only the last in which it went unsold will do.
pub fn sequel_to(db: State, grower_id: Str, offer: Offer) -> Sequel? {
  if not went_unsold(db, offer) { return none }
  first = first_of(db, grower_id, offer)
  if sale_holding(db, grower_id, first) is some(sale_id) { return :held_by(sale_id) }
  last_standing = last_standing_of(db, grower_id, first)
  if last_standing == offer { none } else { :last_unsold_in(last_standing.0) }
}

// Each later offer is of its grower's lot, whose first went unsold. So did it, unless it's the
// last that was made.
pub spec fn only_last_can_sell(db: State) -> Bool {
  every key: (Text, Text, Text) {
    offer = (key.1, key.2)
    if db.first_offers.row(key) is some(first) {
      db.lots.row(offer)?.grower_id == key.0
        and went_unsold(db, first)
        and (went_unsold(db, offer) or db.last_made_offers.row((key.0, first.0, first.1)) == offer)
    }
  }
}

// Data from before lots could be offered again opens with no such rows, as a new State has.
pub proof fn holds_without_offers(db: State) {
  claim only_last_can_sell(State { ..db, first_offers: store.Table() })
}

// Of any two offers of one lot, one is in a sale that closed without selling it.
pub proof fn sells_once(db: State, grower_id: Text, one: Offer, other: Offer) {
  require only_last_can_sell(db)
  require one != other and first_of(db, grower_id, one) == first_of(db, grower_id, other)
  claim [one, other].any(offer => {
    db.sales.row(offer.0)?.stage is some(:closed(_)) and db.awards.row(offer) is none
  })
}
