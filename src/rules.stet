// What each rule in `State.rules` tests. Each compares the rows before and after one change.
import server/members { Members }
import server/saved_state { Tx }
import ../share/goods { PodSize }
import ./fairness
import ./invariants { has_closed }
import ./offers
import ./roles { Role }
import ./trial
import ./state { Stage, State, unsealed }

fn stage_of(db: State, sale_id: Str) -> Stage? { db.sales.get(sale_id)?.stage }

pub fn is_by_secretary(tx: Tx) -> Bool { tx.role >= Role.secretary.rank() }

pub fn names_are_own(before: State, after: State, user_id: Str) -> Bool {
  after.names.all_changes(before.names, (member_id, _, _) => member_id == user_id)
}

// ## The sample

// The sample is loaded in one change, on its members' behalf, so it's let off the rules about who
// and when. It marks that change with `skip_proof`, which a claim in main.stet keeps for it.
pub fn is_loading_sample(before: State, tx: Tx) -> Bool {
  // There's nobody's lot, reserve, form or award for it to harm.
  claim if result and invariants.is_valid(before) {
    every key: (Text, Text) {
      before.lots.row(key) is none
        and before.reserves.row(key) is none
        and before.tenders.row(key) is none
        and before.awards.row(key) is none
    }
  }

  tx.skips_proof and is_by_secretary(tx) and before.sales.size() == 0
}

// Data from the first release may have the sample without the mark, which it's then given.
pub fn trial_is_for_good(before: State, after: State, roll: Members) -> Bool {
  after.is_trial == before.is_trial or (after.is_trial and trial.has_sample(after, roll))
}

// ## Sales

pub fn sales_are_unchanged(before: State, after: State) -> Bool {
  after.sales.all_changes(before.sales, (_, _, _) => false)
}

pub fn sales_move_forward(before: State, after: State) -> Bool {
  after.sales.all_changes(before.sales, (_, was, now) => may_follow(was?.stage, now?.stage))
}

// How a sale that has changed may have moved. It's none before it's called, and after it's called
// off. A closed one never changes at all.
table may_follow(was: Stage?, now: Stage?) -> Bool {
  some(:entries) | none                               => true
  none           | some(:entries)                     => true
  some(:entries) | some(:entries) or some(:bidding)   => true
  some(:bidding) | some(:bidding) or some(:closed(_)) => true
  _              | _                                  => false
}

pub fn bidding_opens_before_due(before: State, after: State, now: Moment) -> Bool {
  after.sales.all_changes(before.sales, (_, was, new_sale) => {
    sale = new_sale else return true
    is_opening = sale.stage is :bidding and was?.stage != :bidding
    not is_opening or now < sale.notice.closes_at
  })
}

// Someone with a stake in a sale leaves its notice, its stage and its catalog's order as they are,
// and everyone else's lots in it.
pub fn sales_are_run_impartially(before: State, after: State, user_id: Str) -> Bool {
  after.sales.all_changes(before.sales, (id, was, _) => {
    was is none or not before.has_stake(user_id, id)
  })
    and after.lots.all_changes(before.lots, (key, old_lot, new_lot) => {
      was = old_lot else return true
      is_growers_act = was.grower_id == user_id and (new_lot is none or new_lot?.place == was.place)
      is_growers_act or not before.has_stake(user_id, key.0)
    })
}

// ## Lots

pub fn lots_change_during_entries(before: State, after: State) -> Bool {
  after.lots.all_changes(before.lots, (key, _, _) => stage_of(before, key.0) == :entries)
    and after.reserves.all_changes(
      before.reserves,
      (key, _, _) => stage_of(before, key.0) == :entries,
    )
}

// The secretary may move a lot or strike it, and everything else is for its grower.
pub fn lots_are_own(before: State, after: State, user_id: Str, is_secretary: Bool) -> Bool {
  after.lots.all_changes(before.lots, (_, old_lot, new_lot) => match (old_lot, new_lot) {
    (none, _) => new_lot?.grower_id == user_id
    (some(was), none) => was.grower_id == user_id or is_secretary
    (some(was), some(now)) => now.grower_id == was.grower_id
      and (now.goods == was.goods or was.grower_id == user_id)
      and (now.place == was.place or is_secretary)
  })
}

// Someone whose role has changed may still change or withdraw the lots that he has.
pub fn lots_are_by_growers(before: State, after: State, rank: Int) -> Bool {
  after.lots.all_changes(
    before.lots,
    (_, was, _) => was is not none or roles.with_rank(rank) is :grower,
  )
}

pub fn reserves_are_own(before: State, after: State, user_id: Str) -> Bool {
  after.reserves.all_changes(before.reserves, (key, _, reserve) => match reserve {
    some(saved) => saved.owner == user_id and after.lots.get(key)?.grower_id == user_id
    none => not after.lots.has(key)
  })
}

// ## Offering a lot again

// A new offer is tied to the lot's first both ways, and stays so for as long as it's in its sale.
pub fn offers_come_one_at_a_time(before: State, after: State, user_id: Str) -> Bool {
  after.first_offers.all_changes(before.first_offers, (key, was, now) => {
    offer = (key.1, key.2)
    first = now else return not after.lots.has(offer)
    was is none
      and key.0 == user_id
      and after.last_made_offers.get((key.0, first.0, first.1)) == offer
  })
    and after.last_made_offers.all_changes(before.last_made_offers, (key, _, _) => {
      first = (key.1, key.2)
      key.0 == user_id
        and offers.went_unsold(before, first)
        and offers.sale_holding(before, user_id, first) is none
    })
}

pub fn offers_arrive_as_last_unsold(before: State, after: State) -> Bool {
  after.first_offers.all_changes(before.first_offers, (key, _, now) => {
    first = now else return true
    last = offers.last_standing_of(before, key.0, first)
    offers.went_unsold(before, last)
      and after.lots.get((key.1, key.2))?.goods == before.lots.get(last)?.goods
  })
}

pub fn offers_join_the_back(before: State, after: State) -> Bool {
  after.first_offers.all_changes(before.first_offers, (key, _, now) => {
    first = now else return true
    offers.last_standing_of(after, key.0, first) == (key.1, key.2)
  })
}

// ## Tender forms

pub fn forms_are_own(before: State, after: State, user_id: Str) -> Bool {
  after.tenders.all_changes(before.tenders, (key, _, tender) => {
    key.1 == user_id and (tender is none or tender?.owner == user_id)
  })
}

// Someone whose role has changed may still withdraw her form.
pub fn forms_are_by_buyers(before: State, after: State, rank: Int) -> Bool {
  after.tenders.all_changes(
    before.tenders,
    (_, _, now) => now is none or roles.with_rank(rank) is :buyer,
  )
}

// Ties go by tickets, so a form's has to sort after every one that stood, including her own.
pub fn forms_join_the_back(before: State, after: State) -> Bool {
  after.tenders.all_changes(before.tenders, (key, _, stored) => {
    sealed = stored else return true
    before.tenders.all().under(key.0).keys().all(other => {
      fairness.ticket_of(before, other.0, other.1) < unsealed(sealed).ticket
    })
  })
}

pub fn forms_change_during_bidding(before: State, after: State) -> Bool {
  after.tenders.all_changes(before.tenders, (key, _, _) => stage_of(before, key.0) == :bidding)
}

pub fn bids_are_on_others_lots(before: State, after: State) -> Bool {
  after.tenders.all_changes(before.tenders, (key, _, stored) => {
    sealed = stored else return true
    prices = unsealed(sealed).form.prices
    prices.all((lot_id, _) => after.is_anothers_lot(sealed.owner, key.0, lot_id))
  })
}

// ## Awards

pub fn awards_come_at_closing(before: State, after: State) -> Bool {
  after.awards.all_changes(before.awards, (key, _, _) => {
    stage_of(before, key.0) == :bidding and stage_of(after, key.0) is some(:closed(_))
  })
}

pub fn closings_follow_rule(before: State, after: State) -> Bool {
  after.sales.all_changes(before.sales, (id, was, now) => {
    is_closing = has_closed(now?.stage) and not has_closed(was?.stage)
    not is_closing or fairness.audit(after, id)
  })
}

pub fn awards_are_as_bid(before: State, after: State) -> Bool {
  after.awards.all_changes(before.awards, (key, _, new_award) => {
    award = new_award else return true
    reserve = after.reserves.get(key) else return false
    tender = after.tenders.get((key.0, award.buyer_id)) else return false
    unsealed(tender).form.prices.get(key.1) == award.price and award.price >= unsealed(reserve)
  })
}

// Lots are only awarded in a change to their sale, so this looks at just the sales that changed.
pub fn awards_are_within_ceilings(before: State, after: State) -> Bool {
  after.sales.all_changes(before.sales, (id, _, _) => is_within_ceilings(after, id))
}

fn is_within_ceilings(db: State, sale_id: Str) -> Bool {
  var kilos = Map<Text, Int>(), rupees = Map<Text, Int>(), sizes = Map<(Text, PodSize), Int>()
  for row in db.awards.all().under(sale_id) {
    award = row.value()
    lot = db.lots.get(row.key()) else return false
    kilos.get_or_insert(award.buyer_id, 0) += lot.goods.kilos
    rupees.get_or_insert(award.buyer_id, 0) += Int(lot.goods.kilos) * award.price
    sizes.get_or_insert((award.buyer_id, lot.goods.size), 0) += lot.goods.kilos
  }

  db.tenders.all().under(sale_id).values().all(tender => {
    ceilings = unsealed(tender).form.ceilings
    (kilos.get(tender.owner) else 0) <= ceilings.kilos
      and (rupees.get(tender.owner) else 0) <= ceilings.rupees
      and ceilings.sizes.all((size, most) => (sizes.get((tender.owner, size)) else 0) <= most)
  })
}
