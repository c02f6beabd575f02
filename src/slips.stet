// The slip that tells a buyer how each of her bids ended.
import server/backend { User }
import ../share/settlement { Ceilings }
import ../share/verdicts { Finding, Outcome }
import ./access
import ./account
import ./catalog { ListedLot }
import ./state { State }

pub data SlipLine { lot: ListedLot, finding: Finding }

pub data Slip {
  buyer: Text,
  lodged_at: Moment,
  closed_at: Moment,
  ceilings: Ceilings,
  lines: List<SlipLine>,
}

// Returns none until the sale has closed, and if she had no form in it.
export query mine(user: User, db: State, sale_id: Text) -> Slip? {
  :closed(closed_at) = access.sale(db, user, sale_id).stage else return none
  tender = try access.own_tender(db, user, sale_id)
  lots = catalog.shown(db, user, sale_id).lots
  outcomes = lots.map(lot => {
    Outcome { lot_id: lot.id, kilos: lot.goods.kilos, price: lot.price, is_won: lot.is_won }
  })

  Slip {
    buyer: account.name_of(db, user.id),
    lodged_at: tender.lodged_at,
    closed_at,
    ceilings: tender.form.ceilings,
    lines: verdicts.explain(tender.form, outcomes)
      .map(finding => SlipLine { lot: lots[finding.position], finding }),
  }
}
