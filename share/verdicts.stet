// Explains what became of each of a buyer's bids. It's given only her own form, her own wins and
// the winning prices, so an explanation can't give away anyone else's bid.
import ./measures { Kilos, Price }
import ./settlement { Form, Lot, Room, Win, follows_rule, kilos_won, rupees_owed }

// What a buyer knows of a lot once it has settled. `price` is none if it wasn't sold.
pub data Outcome { lot_id: Text, kilos: Kilos, price: Price?, is_won: Bool }

pub type Ceiling = weight | spending | both
pub type Verdict = won | outbid(by: Price) | lost_tie | below_reserve | skipped(over: Ceiling)

// `position` is the lot's in the catalog, and `room` is what she had left when its turn came.
pub data Finding { position: Size, bid: Price, room: Room, verdict: Verdict }

// Takes every lot's outcome in catalog order, and returns a finding for each lot that she bid on.
pub fn explain(form: Form, outcomes: [Outcome]) -> List<Finding> {
  claim explains(form, outcomes, result)

  var findings = List<Finding>()
  var room = Room { kilos: form.ceilings.kilos, rupees: form.ceilings.rupees }
  for position, outcome in outcomes {
    invariant explains(form, outcomes[..position], findings)
    invariant is_room_after(form, outcomes[..position], room)

    bid = form.prices.get(outcome.lot_id) else continue
    findings.push(Finding { position, bid, room, verdict: verdict_on(bid, room, outcome) })
    if outcome.is_won {
      room.kilos -= outcome.kilos
      room.rupees -= outcome.kilos * bid
    }
  }

  findings
}

// Each of her bids has one finding, in catalog order, and it's judged by the room that she had.
pub spec fn explains(form: Form, outcomes: [Outcome], findings: [Finding]) -> Bool {
  (every position, outcome in outcomes {
    if form.prices.has(outcome.lot_id) { findings.any(it => it.position == position) }
  })
    and (every j, later in findings {
      every i in 0..j { findings[i].position < later.position }
    })
    and every finding in findings {
      finding.position < outcomes.size
        and form.prices.get(outcomes[finding.position].lot_id) == finding.bid
        and is_room_after(form, outcomes[..finding.position], finding.room)
        and finding.verdict == verdict_on(finding.bid, finding.room, outcomes[finding.position])
    }
}

// Her room is her ceilings, less the lots that she has won so far.
pub spec fn is_room_after(form: Form, earlier: [Outcome], room: Room) -> Bool {
  room.kilos == form.ceilings.kilos - earlier.sum(it => kilos_used(form, it))
    and room.rupees == form.ceilings.rupees - earlier.sum(it => rupees_used(form, it))
}

pub spec fn kilos_used(form: Form, outcome: Outcome) -> Int {
  if outcome.is_won and form.prices.has(outcome.lot_id) { outcome.kilos } else { 0 }
}

pub spec fn rupees_used(form: Form, outcome: Outcome) -> Int {
  if outcome.is_won and form.prices.get(outcome.lot_id) is some(bid) {
    outcome.kilos * bid
  } else {
    0
  }
}

// A bid can fail for several reasons, and this gives the one that says least about a reserve.
fn verdict_on(bid: Price, room: Room, outcome: Outcome) -> Verdict {
  if outcome.is_won { return :won }
  if outcome.price is some(price) and price > bid { return :outbid(price) }
  match (outcome.kilos > room.kilos, outcome.kilos * bid > room.rupees) {
    (true, true) => :skipped(:both)
    (true, false) => :skipped(:weight)
    (false, true) => :skipped(:spending)
    (false, false) => if outcome.price is none { :below_reserve } else { :lost_tie }
  }
}

// If a lot was settled by the published rule, the verdict on a bid for it is true, even of the
// reserve and the order of the forms, which it never sees.
pub proof fn verdict_is_true(
  lot: Lot,
  forms: [Form],
  earlier: [Win?],
  win: Win?,
  f: Size,
  bid: Price,
  room: Room,
) {
  require follows_rule(lot, forms, earlier, win)
  require f < forms.size and forms[f].prices.get(lot.id) == bid
  require room.kilos == forms[f].ceilings.kilos - kilos_won(earlier, f)
  require room.rupees == forms[f].ceilings.rupees - rupees_owed(earlier, f)

  spec outcome = Outcome {
    lot_id: lot.id,
    kilos: lot.kilos,
    price: win?.price,
    is_won: win?.form == f,
  }

  claim match verdict_on(bid, room, outcome) {
    :won => win?.form == f and win?.price == bid
    :outbid(by) => win?.price == by and by > bid
    :lost_tie => win is some(other) and other.price == bid and other.form < f
    :below_reserve => win is none and bid < lot.reserve
    :skipped(over) => win?.form != f
      and (lot.kilos > room.kilos) == (over is :weight | :both)
      and (lot.kilos * bid > room.rupees) == (over is :spending | :both)
  }
}

// What the form would come to if nobody outbid it and it met every reserve.
pub fn explain_unopposed(form: Form, lots: [(Text, Kilos)]) -> List<Finding> {
  wins = settlement.settle(lots.map(((id, kilos)) => Lot { id, kilos, reserve: 1 }), [copy form])
  explain(form, List.filled_by(lots.size, i => {
    Outcome {
      lot_id: lots[i].0,
      kilos: lots[i].1,
      price: wins[i]?.price,
      is_won: wins[i] is not none,
    }
  }))
}
