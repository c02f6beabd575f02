// The published rule, stated of the saved rows and from each buyer's side. It shares no code with
// share/settlement.stet, whose results it judges.
import ../share/goods { PodSize }
import ../share/measures { Price }
import ./state { Lot, State, Tender, unsealed }

// A lot's id and its row, as `State.catalog` lists them.
pub type Listing = (Text, Lot)

pub spec fn is_settled(db: State, sale_id: Str, catalog: [Listing]) -> Bool {
  every buyer_id: Text { is_settled_for(db, sale_id, buyer_id, catalog) }
}

pub spec fn is_settled_for(db: State, sale_id: Str, buyer_id: Str, catalog: [Listing]) -> Bool {
  every i, lot in catalog {
    has_her_due(db, sale_id, buyer_id, lot.0, live_bid(db, sale_id, buyer_id, catalog[..i], lot))
  }
}

// She only wins with a live bid, and at that price. A live bid only loses to a higher one, or to an
// equal one on an earlier form.
pub fn has_her_due(db: State, sale_id: Str, buyer_id: Str, lot_id: Str, live: Price?) -> Bool {
  award = db.awards.get((sale_id, lot_id)) else return live is none
  if award.buyer_id == buyer_id { return live == award.price }
  price = live else return true
  award.price > price
    or (award.price == price
      and ticket_of(db, sale_id, award.buyer_id) <= ticket_of(db, sale_id, buyer_id))
}

pub fn ticket_of(db: State, sale_id: Str, buyer_id: Str) -> Text {
  db.tenders.read((sale_id, buyer_id), stored => copy unsealed(stored).ticket) else ""
}

// Her price for the lot, if it meets the reserve and fits beside the `earlier` lots that she won.
pub spec fn live_bid(
  db: State,
  sale_id: Str,
  buyer_id: Str,
  earlier: [Listing],
  lot: Listing,
) -> Price? {
  form = unsealed(try db.tenders.row((sale_id, buyer_id))).form
  (price, kilos) = (try form.prices.get(lot.0), lot.1.goods.kilos)
  is_live = price >= unsealed(try db.reserves.row((sale_id, lot.0)))
    and kilos_bought(db, sale_id, buyer_id, earlier) + kilos <= form.ceilings.kilos
    and rupees_spent(db, sale_id, buyer_id, earlier) + kilos * price <= form.ceilings.rupees
    and if form.ceilings.sizes.get(lot.1.goods.size) is some(most) {
      size_bought(db, sale_id, buyer_id, earlier, lot.1.goods.size) + kilos <= most
    }

  if is_live { price } else { none }
}

pub spec fn kilos_bought(db: State, sale_id: Str, buyer_id: Str, lots: [Listing]) -> Int {
  lots.sum(lot => if db.awards.row((sale_id, lot.0)) is some(award) and award.buyer_id == buyer_id {
    lot.1.goods.kilos
  } else {
    0
  })
}

pub spec fn size_bought(
  db: State,
  sale_id: Str,
  buyer_id: Str,
  lots: [Listing],
  size: PodSize,
) -> Int {
  lots.sum(lot => {
    is_hers = db.awards.row((sale_id, lot.0))?.buyer_id == buyer_id
    if is_hers and lot.1.goods.size == size { lot.1.goods.kilos } else { 0 }
  })
}

pub spec fn rupees_spent(db: State, sale_id: Str, buyer_id: Str, lots: [Listing]) -> Int {
  lots.sum(lot => if db.awards.row((sale_id, lot.0)) is some(award) and award.buyer_id == buyer_id {
    lot.1.goods.kilos * award.price
  } else {
    0
  })
}

// Whatever the rule says of each lot, it must never leave a buyer beyond any of her ceilings.
pub proof fn nobody_wins_beyond_a_ceiling(
  db: State,
  sale_id: Str,
  buyer_id: Str,
  catalog: [Listing],
  size: PodSize,
) {
  require is_settled_for(db, sale_id, buyer_id, catalog)

  spec ceilings = db.tenders.row((sale_id, buyer_id)).map(stored => unsealed(stored).form.ceilings)
  claim kilos_bought(db, sale_id, buyer_id, catalog) <= (ceilings?.kilos else 0)
  claim rupees_spent(db, sale_id, buyer_id, catalog) <= (ceilings?.rupees else 0)
  claim if ceilings is some(hers) and hers.sizes.get(size) is some(most) {
    size_bought(db, sale_id, buyer_id, catalog, size) <= most
  }
}

// ## The same rule, as it's checked at each closing

pub fn audit(db: State, sale_id: Str) -> Bool {
  claim result == is_settled(db, sale_id, db.catalog(sale_id))

  catalog = db.catalog(sale_id)
  winners_have_forms = catalog.all(lot => {
    award = db.awards.get((sale_id, lot.0)) else return true
    db.tenders.has((sale_id, award.buyer_id))
  })

  winners_have_forms
    and db.tenders.all().under(sale_id).keys().all(key => audit_form(db, sale_id, key.1, catalog))
}

fn audit_form(db: State, sale_id: Str, buyer_id: Str, catalog: [Listing]) -> Bool {
  claim result == is_settled_for(db, sale_id, buyer_id, catalog)

  stored = db.tenders.get((sale_id, buyer_id)) else panic("she has a form")
  form = unsealed(stored).form
  var kilos: Int = form.ceilings.kilos, rupees: Int = form.ceilings.rupees
  var bought = Map<PodSize, Int>()
  for at, (lot_id, lot) in catalog {
    invariant kilos == form.ceilings.kilos - kilos_bought(db, sale_id, buyer_id, catalog[..at])
    invariant rupees == form.ceilings.rupees - rupees_spent(db, sale_id, buyer_id, catalog[..at])
    invariant every size: PodSize {
      (bought.get(size) else 0) == size_bought(db, sale_id, buyer_id, catalog[..at], size)
    }

    invariant is_settled_for(db, sale_id, buyer_id, catalog[..at])

    size_if_won = (bought.get(lot.goods.size) else 0) + lot.goods.kilos
    var live: Price? = none
    if form.prices.get(lot_id) is some(price)
        and db.reserves.get((sale_id, lot_id)) is some(reserve) {
      fits = lot.goods.kilos <= kilos and lot.goods.kilos * price <= rupees
      overfills_size = form.ceilings.sizes.get(lot.goods.size) is some(most) and size_if_won > most
      if fits and not overfills_size and price >= unsealed(reserve) { live = price }
    }

    if not has_her_due(db, sale_id, buyer_id, lot_id, live) { return false }
    if db.awards.get((sale_id, lot_id)) is some(award) and award.buyer_id == buyer_id {
      kilos -= lot.goods.kilos
      rupees -= lot.goods.kilos * award.price
      bought[lot.goods.size] = size_if_won
    }
  }

  true
}
