// The slip that tells a buyer how each of her bids ended.
part proofs/slips

import server/backend { User }
import ../share/goods { PodSize }
import ../share/settlement { Ceilings, Form }
import ../share/verdicts { Finding, Outcome }
import ./access
import ./account
import ./catalog { ListedLot }
import ./fairness { Listing, kilos_bought, rupees_spent, size_bought, ticket_of }
import ./invariants { has_closed, is_valid }
import ./state { State, unsealed }

pub data SlipLine { lot: ListedLot, finding: Finding }

pub data Slip {
  buyer: Text,
  lodged_at: Moment,
  closed_at: Moment,
  ceilings: Ceilings,
  lines: List<SlipLine>,
}

// Returns none until the sale has closed, and if she had no form in it.
export query mine(user: User, db: State, sale_id: Text) -> Slip? {
  claim if is_valid(db) and has_closed(db.sales.row(sale_id)?.stage) {
    succeeds and (result is none) == (db.tenders.row((sale_id, user.id)) is none)
  }

  // `State.rules` proves that a sale is settled as it closes, and that its rows then never change.
  claim if succeeds and result is some(slip) and is_valid(db) {
    if fairness.is_settled(db, sale_id, db.catalog(sale_id)) {
      is_true(db, sale_id, user.id, db.catalog(sale_id), slip)
    }
  }

  :closed(closed_at) = access.sale(db, user, sale_id).stage else return none
  tender = try access.own_tender(db, user, sale_id)
  lots = catalog.shown(db, user, sale_id).lots
  outcomes = lots.map(lot => {
    Outcome {
      lot_id: lot.id,
      kilos: lot.goods.kilos,
      size: lot.goods.size,
      price: lot.price,
      is_won: lot.is_won,
    }
  })

  findings = verdicts.explain(tender.form, outcomes)
  slip = Slip {
    buyer: account.name_of(db, user.id),
    lodged_at: tender.lodged_at,
    closed_at,
    ceilings: copy tender.form.ceilings,
    lines: findings.map(finding => SlipLine { lot: lots[finding.position], finding }),
  }

  prove if is_valid(db) and fairness.is_settled(db, sale_id, db.catalog(sale_id)) {
    is_true(db, sale_id, user.id, db.catalog(sale_id), slip)
  } by {
    slip_is_true(
      db,
      sale_id,
      user.id,
      db.catalog(sale_id),
      tender.form,
      lots,
      outcomes,
      findings,
      slip,
    )
  }

  slip
}

// ## What a slip promises, for the claims

// It has one true line for each price on her form, in catalog order, and no others.
spec fn is_true(db: State, sale_id: Str, buyer_id: Str, listed: [Listing], slip: Slip) -> Bool {
  stored = db.tenders.row((sale_id, buyer_id)) else return false
  (form, lines) = (unsealed(stored).form, slip.lines)
  slip.ceilings == form.ceilings
    and (every lot in listed {
      if form.prices.has(lot.0) { lines.any(it => it.lot.id == lot.0) }
    })
    and (every j, later in lines {
      every i in 0..j { lines[i].lot.number < later.lot.number }
    })
    and every line in lines { is_true_line(db, sale_id, buyer_id, listed, form, line) }
}

spec fn is_true_line(
  db: State,
  sale_id: Str,
  buyer_id: Str,
  listed: [Listing],
  form: Form,
  line: SlipLine,
) -> Bool {
  (at, room, size) = (line.finding.position, line.finding.room, line.lot.goods.size)
  at < listed.size
    and line.lot.number == at + 1
    and line.lot.id == listed[at].0
    and line.lot.goods == listed[at].1.goods
    and line.lot.price == db.awards.row((sale_id, listed[at].0))?.price
    and form.prices.get(listed[at].0) == line.finding.bid
    and room.kilos == form.ceilings.kilos - kilos_bought(db, sale_id, buyer_id, listed[..at])
    and room.rupees == form.ceilings.rupees - rupees_spent(db, sale_id, buyer_id, listed[..at])
    and match form.ceilings.sizes.get(size) {
      none => room.size_kilos is none
      some(most) => room.size_kilos is some(left)
        and left == most - size_bought(db, sale_id, buyer_id, listed[..at], size)
    }
    and is_true_verdict(db, sale_id, buyer_id, listed[at], line.finding)
}

spec fn is_true_verdict(
  db: State,
  sale_id: Str,
  buyer_id: Str,
  lot: Listing,
  finding: Finding,
) -> Bool {
  (award, kilos, bid) = (db.awards.row((sale_id, lot.0)), lot.1.goods.kilos, finding.bid)
  match finding.verdict {
    :won => award?.buyer_id == buyer_id and award?.price == bid
    :outbid(by) => award?.buyer_id != buyer_id and award?.price == by and by > bid
    :lost_tie => award is some(other)
      and other.buyer_id != buyer_id
      and other.price == bid
      and ticket_of(db, sale_id, other.buyer_id) <= ticket_of(db, sale_id, buyer_id)
    :below_reserve => award is none
      and db.reserves.row((sale_id, lot.0)) is some(reserve)
      and bid < unsealed(reserve)
    :skipped(over) => award?.buyer_id != buyer_id
      and (over.weight or over.spending or over.size)
      and over.weight == (kilos > finding.room.kilos)
      and over.spending == (kilos * bid > finding.room.rupees)
      and over.size == (finding.room.size_kilos is some(left) and kilos > left)
  }
}
