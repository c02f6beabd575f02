// Carries what's proved of `explain`, which sees only what a buyer may know, over to the saved
// rows.
part of slips

// The outcomes are those of a settled sale, and the form is her saved one.
spec fn are_her_outcomes(
  db: State,
  sale_id: Str,
  buyer_id: Str,
  listed: [Listing],
  form: Form,
  outcomes: [Outcome],
) -> Bool {
  db.tenders.row((sale_id, buyer_id)) is some(stored)
    and identical(unsealed(stored).form, form)
    and fairness.is_settled_for(db, sale_id, buyer_id, listed)
    and outcomes.size == listed.size
    and every i, lot in listed {
      award = db.awards.row((sale_id, lot.0))
      outcomes[i].lot_id == lot.0
        and outcomes[i].kilos == lot.1.goods.kilos
        and outcomes[i].size == lot.1.goods.size
        and outcomes[i].price == award?.price
        and outcomes[i].is_won == (award?.buyer_id == buyer_id)
    }
}

proof fn rooms_agree(
  db: State,
  sale_id: Str,
  buyer_id: Str,
  listed: [Listing],
  form: Form,
  outcomes: [Outcome],
  size: PodSize,
  count: Int,
) {
  require are_her_outcomes(db, sale_id, buyer_id, listed, form, outcomes), 0 <= count <= listed.size

  claim outcomes[..count].sum(it => verdicts.kilos_used(form, it))
    == kilos_bought(db, sale_id, buyer_id, listed[..count])
  claim outcomes[..count].sum(it => verdicts.rupees_used(form, it))
    == rupees_spent(db, sale_id, buyer_id, listed[..count])
  claim outcomes[..count].sum(it => verdicts.size_used(form, it, size))
    == size_bought(db, sale_id, buyer_id, listed[..count], size)

  if count > 0 {
    rooms_agree(db, sale_id, buyer_id, listed, form, outcomes, size, count - 1)
  }
}

proof fn slip_is_true(
  db: State,
  sale_id: Str,
  buyer_id: Str,
  listed: [Listing],
  form: Form,
  lots: [ListedLot],
  outcomes: [Outcome],
  findings: [Finding],
  slip: Slip,
) {
  require are_her_outcomes(db, sale_id, buyer_id, listed, form, outcomes)
  require every lot in listed { db.reserves.row((sale_id, lot.0)) is not none }
  require fairness.is_settled(db, sale_id, listed)
  require catalog.lists(db, buyer_id, sale_id, listed, lots),
    verdicts.explains(form, outcomes, findings)
  require slip.ceilings == form.ceilings, slip.lines.size == findings.size
  require every i, line in slip.lines {
    identical(line.finding, findings[i]) and identical(line.lot, lots[findings[i].position])
  }

  claim is_true(db, sale_id, buyer_id, listed, slip)

  prove every line in slip.lines { is_true_line(db, sale_id, buyer_id, listed, form, line) } by {
    spec at = line.finding.position
    rooms_agree(db, sale_id, buyer_id, listed, form, outcomes, listed[at].1.goods.size, at)
    spec bid = fairness.live_bid(db, sale_id, buyer_id, listed[..at], listed[at])
    prove fairness.has_her_due(db, sale_id, buyer_id, listed[at].0, bid)
    prove if db.awards.row((sale_id, listed[at].0)) is some(award) {
      fairness.is_settled_for(db, sale_id, award.buyer_id, listed)
        and fairness.live_bid(db, sale_id, award.buyer_id, listed[..at], listed[at]) == award.price
    }

    prove is_true_verdict(db, sale_id, buyer_id, listed[at], line.finding)
  }
}
