// Follows a lot that's offered again from sale to sale, so that it sells once at most. An offer is
// the lot's row in one of those sales.
import ./invariants { has_closed }
import ./state { State }

// A sale id and a lot id.
pub type Offer = (Text, Text)

pub fn went_unsold(db: State, offer: Offer) -> Bool {
  has_closed(db.sales.get(offer.0)?.stage) and not db.awards.has(offer)
}

// Where its grower typed the lot in, which is this offer itself unless it's a later one.
pub fn first_of(db: State, grower_id: Str, offer: Offer) -> Offer {
  db.first_offers.get((grower_id, offer.0, offer.1)) else offer
}

// The sale in which the lot that has this first offer has since sold, or still could.
pub fn sale_holding(db: State, grower_id: Str, first: Offer) -> Text? {
  last = try db.last_offers.get((grower_id, first.0, first.1))
  if db.lots.has(last) and not went_unsold(db, last) { last.0 } else { none }
}
