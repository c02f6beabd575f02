// Decides who wins each lot. The server settles a sale with this, and the tender form uses it to
// show a buyer what her own bids could come to.
import ./goods { PodSize }
import ./measures { Kilos, Price, SpendingCeiling, WeightCeiling }

pub data Lot { id: Text, kilos: Kilos, size: PodSize, reserve: Price }

// `sizes` has only the pod sizes that have a weight ceiling of their own.
pub data Ceilings {
  kilos: WeightCeiling,
  rupees: SpendingCeiling,
  sizes: Map<PodSize, WeightCeiling> = Map(),
}

// `prices` is by lot id, and has only the lots that the buyer bid on.
pub data Form { ceilings: Ceilings, prices: Map<Text, Price> }

// `form` is the winner's position among the forms.
pub data Win { form: Size, kilos: Kilos, size: PodSize, price: Price }

// What a buyer's ceilings still have room for, as one lot's turn comes. `size_kilos` is the room in
// that lot's pod size, and is none if that has no ceiling.
pub data Room { kilos: Int, rupees: Int, size_kilos: Int? = none }

// Takes the lots in catalog order and the forms in the order that they were lodged. Returns what
// became of each lot, which is none if it wasn't sold.
pub fn settle(lots: [Lot], forms: [Form]) -> List<Win?> {
  // Each lot has one result, and it's the one that the published rule gives.
  claim result.size == lots.size
  claim every i, lot in lots { follows_rule(lot, forms, result[..i], result[i]) }

  // Nobody wins beyond either total ceiling, or more of a pod size than her ceiling for it.
  claim every f, form in forms {
    kilos_won(result, f) <= form.ceilings.kilos and rupees_owed(result, f) <= form.ceilings.rupees
  }

  claim every f, form in forms {
    every size, most in form.ceilings.sizes { size_won(result, f, size) <= most }
  }

  // A lot sells whole, for no less than its reserve, and at a price that its buyer wrote for it.
  claim every i, lot in lots {
    if result[i] is some(win) {
      win.kilos == lot.kilos
        and win.size == lot.size
        and win.price >= lot.reserve
        and win.form < forms.size
        and forms[win.form].prices.get(lot.id) == win.price
    }
  }

  var wins = List<Win?>()
  for at, lot in lots {
    invariant wins.size == at
    invariant every i in 0..at { follows_rule(lots[i], forms, wins[..i], wins[i]) }
    invariant every f, form in forms {
      kilos_won(wins, f) <= form.ceilings.kilos and rupees_owed(wins, f) <= form.ceilings.rupees
    }

    invariant every f, form in forms {
      every size, most in form.ceilings.sizes { size_won(wins, f, size) <= most }
    }

    wins.push(best_bid(lot, forms, wins))
  }

  wins
}

fn best_bid(lot: Lot, forms: [Form], earlier: [Win?]) -> Win? {
  claim follows_rule(lot, forms, earlier, result)

  var best: Win? = none
  for f, form in forms {
    invariant follows_rule(lot, forms[..f], earlier, best)

    price = form.prices.get(lot.id) else continue

    // An equal price doesn't displace one from an earlier form.
    if price < lot.reserve or price <= (best?.price else 0) { continue }
    room = room_left(form.ceilings, f, earlier, lot.size)
    fits_size = if room.size_kilos is some(left) { lot.kilos <= left } else { true }
    if lot.kilos <= room.kilos and lot.kilos * price <= room.rupees and fits_size {
      best = Win { form: f, kilos: lot.kilos, size: lot.size, price }
    }
  }

  best
}

fn room_left(ceilings: Ceilings, f: Size, earlier: [Win?], size: PodSize) -> Room {
  claim result.kilos == ceilings.kilos - kilos_won(earlier, f)
  claim result.rupees == ceilings.rupees - rupees_owed(earlier, f)
  claim result.size_kilos == ceilings.sizes.get(size).map(most => most - size_won(earlier, f, size))

  var kilos = 0, rupees = 0, size_kilos = 0
  for outcome in earlier {
    if outcome is some(win) and win.form == f {
      kilos += win.kilos
      rupees += win.kilos * win.price
      if win.size == size { size_kilos += win.kilos }
    }
  }

  Room {
    kilos: ceilings.kilos - kilos,
    rupees: ceilings.rupees - rupees,
    size_kilos: ceilings.sizes.get(size).map(most => most - size_kilos),
  }
}

// ## The published rule, for the claims
// `earlier` is what became of the lots before this one.

pub spec fn follows_rule(lot: Lot, forms: [Form], earlier: [Win?], outcome: Win?) -> Bool {
  match outcome {
    none => every f, form in forms { not is_in_the_running(lot, form, f, earlier) }
    some(win) => win.form < forms.size
      and win.kilos == lot.kilos
      and win.size == lot.size
      and forms[win.form].prices.get(lot.id) == win.price
      and is_in_the_running(lot, forms[win.form], win.form, earlier)
      and every f, form in forms {
        if is_in_the_running(lot, form, f, earlier) and form.prices.get(lot.id) is some(price) {
          price < win.price or (price == win.price and f >= win.form)
        }
      }
  }
}

// Whether the form at position `f` has a bid that meets the reserve and still fits its ceilings.
pub spec fn is_in_the_running(lot: Lot, form: Form, f: Int, earlier: [Win?]) -> Bool {
  form.prices.get(lot.id) is some(price)
    and price >= lot.reserve
    and kilos_won(earlier, f) + lot.kilos <= form.ceilings.kilos
    and rupees_owed(earlier, f) + lot.kilos * price <= form.ceilings.rupees
    and if form.ceilings.sizes.get(lot.size) is some(most) {
      size_won(earlier, f, lot.size) + lot.kilos <= most
    }
}

pub spec fn kilos_won(wins: [Win?], f: Int) -> Int {
  wins.sum(outcome => if outcome is some(win) and win.form == f { win.kilos } else { 0 })
}

pub spec fn size_won(wins: [Win?], f: Int, size: PodSize) -> Int {
  wins.sum(outcome => if outcome is some(win) and win.form == f and win.size == size {
    win.kilos
  } else {
    0
  })
}

pub spec fn rupees_owed(wins: [Win?], f: Int) -> Int {
  wins.sum(outcome => if outcome is some(win) and win.form == f {
    win.kilos * win.price
  } else {
    0
  })
}
