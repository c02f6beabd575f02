// Carries what's proved of `settle`, which knows forms by their positions, over to the saved rows.
part of closing

spec fn are_lots_of(db: State, sale_id: Str, catalog: [Listing], lots: [Lot]) -> Bool {
  lots.size == catalog.size and every i, lot in lots {
    lot.id == catalog[i].0
      and lot.kilos == catalog[i].1.goods.kilos
      and lot.size == catalog[i].1.goods.size
      and db.reserves.row((sale_id, catalog[i].0)) is some(reserve)
      and lot.reserve == unsealed(reserve)
  }
}

// It has each of the sale's forms once, in the order of their tickets.
spec fn is_queue_of(db: State, sale_id: Str, queue: [(Text, Tender)]) -> Bool {
  (every (buyer_id, tender) in queue {
    db.tenders.row((sale_id, buyer_id)) is some(stored) and identical(unsealed(stored), tender)
  })
    and (every id: Text {
      db.tenders.row((sale_id, id)) is none or queue.any(it => it.0 == id)
    })
    and every j, later in queue {
      every i in 0..j {
        queue[i].0 != later.0 and queue[i].1.ticket <= later.1.ticket
      }
    }
}

spec fn are_saved(
  db: State,
  sale_id: Str,
  catalog: [Listing],
  queue: [(Text, Tender)],
  wins: [Win?],
) -> Bool {
  wins.size == catalog.size and every i, lot in catalog {
    match wins[i] {
      none => db.awards.row((sale_id, lot.0)) is none
      some(win) => win.form < queue.size
        and win.kilos == lot.1.goods.kilos
        and win.size == lot.1.goods.size
        and db.awards.row((sale_id, lot.0)) is some(award)
        and award.buyer_id == queue[win.form].0
        and award.price == win.price
    }
  }
}

proof fn totals_agree(
  db: State,
  sale_id: Str,
  catalog: [Listing],
  queue: [(Text, Tender)],
  wins: [Win?],
  f: Int,
  size: PodSize,
  count: Int,
) {
  require are_saved(db, sale_id, catalog, queue, wins), is_queue_of(db, sale_id, queue)
  require 0 <= f < queue.size, 0 <= count <= catalog.size

  claim settlement.kilos_won(wins[..count], f)
    == fairness.kilos_bought(db, sale_id, queue[f].0, catalog[..count])
  claim settlement.rupees_owed(wins[..count], f)
    == fairness.rupees_spent(db, sale_id, queue[f].0, catalog[..count])
  claim settlement.size_won(wins[..count], f, size)
    == fairness.size_bought(db, sale_id, queue[f].0, catalog[..count], size)

  if count > 0 {
    totals_agree(db, sale_id, catalog, queue, wins, f, size, count - 1)
  }
}

proof fn saved_wins_are_settled(
  db: State,
  sale_id: Str,
  catalog: [Listing],
  lots: [Lot],
  queue: [(Text, Tender)],
  forms: [Form],
  wins: [Win?],
) {
  require are_lots_of(db, sale_id, catalog, lots), is_queue_of(db, sale_id, queue)
  require are_saved(db, sale_id, catalog, queue, wins)
  require forms.size == queue.size and every f, form in forms { identical(form, queue[f].1.form) }
  require every i, lot in lots { settlement.follows_rule(lot, forms, wins[..i], wins[i]) }

  claim fairness.is_settled(db, sale_id, catalog)

  prove every f in 0..queue.size { fairness.is_settled_for(db, sale_id, queue[f].0, catalog) } by {
    prove every i, lot in catalog {
      fairness.has_her_due(
        db,
        sale_id,
        queue[f].0,
        lot.0,
        fairness.live_bid(db, sale_id, queue[f].0, catalog[..i], lot),
      )
    } by {
      totals_agree(db, sale_id, catalog, queue, wins, f, lot.1.goods.size, i)
      prove settlement.follows_rule(lots[i], forms, wins[..i], wins[i])
      prove fairness.live_bid(db, sale_id, queue[f].0, catalog[..i], lot)
        == (if settlement.is_in_the_running(lots[i], forms[f], f, wins[..i]) {
          forms[f].prices.get(lot.0)
        } else {
          none
        })
    }
  }
}
