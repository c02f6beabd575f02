// Explains what became of each of a buyer's bids. It's given only her own form, her own wins and
// the winning prices, so an explanation can't give away anyone else's bid.
import ./goods { PodSize }
import ./measures { Kilos, Price }
import ./settlement { Form, Lot, Room, Win, follows_rule, kilos_won, rupees_owed, size_won }

// What a buyer knows of a lot once it has settled. `price` is none if it wasn't sold.
pub data Outcome { lot_id: Text, kilos: Kilos, size: PodSize, price: Price?, is_won: Bool }

// Which ceilings a bid didn't fit. `size` is the one for its lot's pod size.
pub data Overrun { weight: Bool = false, spending: Bool = false, size: Bool = false }

pub type Verdict = won | outbid(by: Price) | lost_tie | below_reserve | skipped(over: Overrun)

// `position` is the lot's in the catalog, and `room` is what she had left when its turn came.
pub data Finding { position: Size, bid: Price, room: Room, verdict: Verdict }

// Takes every lot's outcome in catalog order, and returns a finding for each lot that she bid on.
pub fn explain(form: Form, outcomes: [Outcome]) -> List<Finding> {
  claim explains(form, outcomes, result)

  var findings = List<Finding>()
  var kilos = 0, rupees = 0, by_size = Map<PodSize, Int>()  // what she has won so far
  for position, outcome in outcomes {
    invariant explains(form, outcomes[..position], findings)
    invariant kilos == outcomes[..position].sum(it => kilos_used(form, it))
    invariant rupees == outcomes[..position].sum(it => rupees_used(form, it))
    invariant every size: PodSize {
      (by_size.get(size) else 0) == outcomes[..position].sum(it => size_used(form, it, size))
    }

    bid = form.prices.get(outcome.lot_id) else continue
    of_size = by_size.get(outcome.size) else 0
    room = Room {
      kilos: form.ceilings.kilos - kilos,
      rupees: form.ceilings.rupees - rupees,
      size_kilos: form.ceilings.sizes.get(outcome.size).map(most => most - of_size),
    }

    findings.push(Finding { position, bid, room, verdict: verdict_on(bid, room, outcome) })
    if outcome.is_won {
      kilos += outcome.kilos
      rupees += outcome.kilos * bid
      by_size[outcome.size] = of_size + outcome.kilos
    }
  }

  findings
}

// Each of her bids has one finding, in catalog order, and it's judged by the room that she had.
pub spec fn explains(form: Form, outcomes: [Outcome], findings: [Finding]) -> Bool {
  (every position, outcome in outcomes {
    if form.prices.has(outcome.lot_id) { findings.any(it => it.position == position) }
  })
    and (every j, later in findings {
      every i in 0..j { findings[i].position < later.position }
    })
    and every finding in findings {
      finding.position < outcomes.size
        and form.prices.get(outcomes[finding.position].lot_id) == finding.bid
        and is_room_after(
          form,
          outcomes[..finding.position],
          outcomes[finding.position].size,
          finding.room,
        )
        and finding.verdict == verdict_on(finding.bid, finding.room, outcomes[finding.position])
    }
}

// Her room is her ceilings, less the lots that she has won so far.
pub spec fn is_room_after(form: Form, earlier: [Outcome], size: PodSize, room: Room) -> Bool {
  room.kilos == form.ceilings.kilos - earlier.sum(it => kilos_used(form, it))
    and room.rupees == form.ceilings.rupees - earlier.sum(it => rupees_used(form, it))
    and room.size_kilos == form.ceilings.sizes.get(size)
      .map(most => most - earlier.sum(it => size_used(form, it, size)))
}

pub spec fn kilos_used(form: Form, outcome: Outcome) -> Int {
  if outcome.is_won and form.prices.has(outcome.lot_id) { outcome.kilos } else { 0 }
}

pub spec fn size_used(form: Form, outcome: Outcome, size: PodSize) -> Int {
  if outcome.size == size { kilos_used(form, outcome) } else { 0 }
}

pub spec fn rupees_used(form: Form, outcome: Outcome) -> Int {
  if outcome.is_won and form.prices.get(outcome.lot_id) is some(bid) {
    outcome.kilos * bid
  } else {
    0
  }
}

// A bid can fail for several reasons, and this gives the one that says least about a reserve.
fn verdict_on(bid: Price, room: Room, outcome: Outcome) -> Verdict {
  if outcome.is_won { return :won }
  if outcome.price is some(price) and price > bid { return :outbid(price) }
  over = Overrun {
    weight: outcome.kilos > room.kilos,
    spending: outcome.kilos * bid > room.rupees,
    size: room.size_kilos is some(left) and outcome.kilos > left,
  }

  if over.weight or over.spending or over.size { return :skipped(over) }
  if outcome.price is none { :below_reserve } else { :lost_tie }
}

// If a lot was settled by the published rule, the verdict on a bid for it is true, even of the
// reserve and the order of the forms, which it never sees.
pub proof fn verdict_is_true(
  lot: Lot,
  forms: [Form],
  earlier: [Win?],
  win: Win?,
  f: Size,
  bid: Price,
  room: Room,
) {
  require follows_rule(lot, forms, earlier, win)
  require f < forms.size and forms[f].prices.get(lot.id) == bid
  require room.kilos == forms[f].ceilings.kilos - kilos_won(earlier, f)
  require room.rupees == forms[f].ceilings.rupees - rupees_owed(earlier, f)
  require room.size_kilos
    == forms[f].ceilings.sizes.get(lot.size).map(most => most - size_won(earlier, f, lot.size))

  spec outcome = Outcome {
    lot_id: lot.id,
    kilos: lot.kilos,
    size: lot.size,
    price: win?.price,
    is_won: win?.form == f,
  }

  claim match verdict_on(bid, room, outcome) {
    :won => win?.form == f and win?.price == bid
    :outbid(by) => win?.price == by and by > bid
    :lost_tie => win is some(other) and other.price == bid and other.form < f
    :below_reserve => win is none and bid < lot.reserve
    :skipped(over) => win?.form != f
      and (over.weight or over.spending or over.size)
      and over.weight == (lot.kilos > room.kilos)
      and over.spending == (lot.kilos * bid > room.rupees)
      and over.size == (room.size_kilos is some(left) and lot.kilos > left)
  }
}

// What the form would come to if nobody outbid it and it met every reserve.
pub fn explain_unopposed(form: Form, lots: [(Text, Kilos, PodSize)]) -> List<Finding> {
  wins = settlement.settle(lots.map(((id, kilos, size)) => Lot { id, kilos, size, reserve: 1 }), [
    copy form,
  ])
  explain(form, List.filled_by(lots.size, i => {
    Outcome {
      lot_id: lots[i].0,
      kilos: lots[i].1,
      size: lots[i].2,
      price: wins[i]?.price,
      is_won: wins[i] is not none,
    }
  }))
}
