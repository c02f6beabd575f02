// Proves that no reply depends on another member's form or reserve, or on which of his lots were
// offered before. Each function makes one call on two states, which may differ in any number of
// those, and compares the replies and refusals. Nothing calls this code. Add a function for each
// new export that reads the State.
import calls { Edit, Seen }
import server/backend { Staff, Tx, User }
import server/members { Members }
import ../share/measures { Price }
import ./account
import ./catalog
import ./desk
import ./lots
import ./sales
import ./sample
import ./slips
import ./tenders
import ./trial
import ./state { State }

// Whether two states differ only in forms, reserves and ties between offers that aren't this
// member's, including in who has lodged a form at all.
spec fn look_alike(user_id: Str, one: State, two: State) -> Bool {
  identical(two, State {
    ..one,
    tenders: two.tenders,
    reserves: two.reserves,
    first_offers: two.first_offers,
    last_made_offers: two.last_made_offers,
  })
    and (every sale_id: Text, lot_id: Text {
      key = (user_id, sale_id, lot_id)
      identical(one.first_offers.row(key), two.first_offers.row(key))
        and identical(one.last_made_offers.row(key), two.last_made_offers.row(key))
    })
    and (every sale_id: Text {
      identical(one.tenders.row((sale_id, user_id)), two.tenders.row((sale_id, user_id)))
    })
    and every key: (Text, Text) {
      if one.reserves.row(key)?.owner == user_id or two.reserves.row(key)?.owner == user_id {
        identical(one.reserves.row(key), two.reserves.row(key))
      }
    }
}

pub type Outcome<T, E> = replied(T) | refused(E)

pub fn outcome<T, E>(call: fn() -> T fails E) -> Outcome<T, E> {
  :replied(call() catch refusal { return :refused(refusal) })
}

// ## Queries

pub fn reading_profile(user: User, one: State, two: State) -> ProofOnly<Bool> fails nothing {
  claim result

  first = outcome(() => account.profile(user, one))
  second = outcome(() => account.profile(user, two))
  proof_only(if look_alike(user.id, one, two) { identical(first, second) })
}

pub fn reading_sales(user: User, one: State, two: State) -> ProofOnly<Bool> fails nothing {
  claim result

  first = outcome(() => sales.list(user, one))
  second = outcome(() => sales.list(user, two))
  proof_only(if look_alike(user.id, one, two) { identical(first, second) })
}

pub fn reading_sale(user: User, one: State, two: State, sale_id: Text) -> ProofOnly<Bool>
    fails nothing {
  claim result

  first = outcome(() => sales.one(user, one, sale_id))
  second = outcome(() => sales.one(user, two, sale_id))
  proof_only(if look_alike(user.id, one, two) { identical(first, second) })
}

pub fn reading_catalog(user: User, one: State, two: State, sale_id: Text) -> ProofOnly<Bool>
    fails nothing {
  claim result

  first = outcome(() => catalog.of_sale(user, one, sale_id))
  second = outcome(() => catalog.of_sale(user, two, sale_id))
  proof_only(if look_alike(user.id, one, two) { identical(first, second) })
}

pub fn reading_own_lots(user: User, one: State, two: State, sale_id: Text) -> ProofOnly<Bool>
    fails nothing {
  claim result

  first = outcome(() => lots.mine(user, one, sale_id))
  second = outcome(() => lots.mine(user, two, sale_id))
  proof_only(if look_alike(user.id, one, two) { identical(first, second) })
}

pub fn reading_own_form(user: User, one: State, two: State, sale_id: Text) -> ProofOnly<Bool>
    fails nothing {
  claim result

  first = outcome(() => tenders.mine(user, one, sale_id))
  second = outcome(() => tenders.mine(user, two, sale_id))
  proof_only(if look_alike(user.id, one, two) { identical(first, second) })
}

pub fn reading_slip(user: User, one: State, two: State, sale_id: Text) -> ProofOnly<Bool>
    fails nothing {
  claim result

  first = outcome(() => slips.mine(user, one, sale_id))
  second = outcome(() => slips.mine(user, two, sale_id))
  proof_only(if look_alike(user.id, one, two) { identical(first, second) })
}

// The secretary is told how many forms are in.
pub fn reading_desk(
  staff: Staff,
  one: State,
  two: State,
  roll: Members,
  sale_id: Text,
) -> ProofOnly<Bool> fails nothing {
  claim result

  if one.tenders.count_under(sale_id) != two.tenders.count_under(sale_id) {
    return proof_only(true)
  }

  first = outcome(() => desk.papers(staff, one, roll, sale_id))
  second = outcome(() => desk.papers(staff, two, roll, sale_id))
  proof_only(if look_alike(staff.id, one, two) { identical(first, second) })
}

pub fn reading_offer(user_id: Text, one: State, two: State, roll: Members) -> ProofOnly<Bool>
    fails nothing {
  claim result

  (first, second) = (sample.is_unused(one, roll), sample.is_unused(two, roll))
  proof_only(if look_alike(user_id, one, two) { first == second })
}

pub fn reading_trial(user: User?, one: State, two: State) -> ProofOnly<Bool> fails nothing {
  claim result

  first = outcome(() => trial.is_shown(user, one))
  second = outcome(() => trial.is_shown(user, two))
  proof_only(if look_alike(user?.id else "", one, two) { identical(first, second) })
}

// ## Mutations
// Each gets the same answer in both states, and leaves them alike, so that no later call can tell
// them apart either.

pub fn lodging(
  user: User,
  edit one: State,
  edit two: State,
  edit tx: Tx,
  edit same_tx: Tx,
  sale_id: Text,
  change: Edit<tenders.Entries>,
) -> ProofOnly<Bool> fails nothing {
  claim result

  spec were_alike = look_alike(user.id, one, two) and identical(tx, same_tx)
  first = outcome(() => tenders.lodge(user, edit one, edit tx, sale_id, change))
  second = outcome(() => tenders.lodge(user, edit two, edit same_tx, sale_id, change))
  proof_only(if were_alike { identical(first, second) and look_alike(user.id, one, two) })
}

pub fn withdrawing_form(
  user: User,
  edit one: State,
  edit two: State,
  sale_id: Text,
  seen: Seen<tenders.Sheet>,
) -> ProofOnly<Bool> fails nothing {
  claim result

  spec were_alike = look_alike(user.id, one, two)
  first = outcome(() => tenders.withdraw(user, edit one, sale_id, seen))
  second = outcome(() => tenders.withdraw(user, edit two, sale_id, seen))
  proof_only(if were_alike { identical(first, second) and look_alike(user.id, one, two) })
}

pub fn entering_lot(
  user: User,
  edit one: State,
  edit two: State,
  edit tx: Tx,
  edit same_tx: Tx,
  sale_id: Text,
  entry: lots.Entry,
) -> ProofOnly<Bool> fails nothing {
  claim result

  spec were_alike = look_alike(user.id, one, two) and identical(tx, same_tx)
  first = outcome(() => lots.enter(user, edit one, edit tx, sale_id, entry))
  second = outcome(() => lots.enter(user, edit two, edit same_tx, sale_id, entry))
  proof_only(if were_alike { identical(first, second) and look_alike(user.id, one, two) })
}

pub fn offering_again(
  user: User,
  edit one: State,
  edit two: State,
  edit tx: Tx,
  edit same_tx: Tx,
  sale_id: Text,
  lot_id: Text,
  new_sale_id: Text,
  reserve: Price,
) -> ProofOnly<Bool> fails nothing {
  claim result

  spec were_alike = look_alike(user.id, one, two) and identical(tx, same_tx)
  first =
    outcome(() => lots.offer_again(user, edit one, edit tx, sale_id, lot_id, new_sale_id, reserve))
  second = outcome(
    () => lots.offer_again(user, edit two, edit same_tx, sale_id, lot_id, new_sale_id, reserve)
  )
  proof_only(if were_alike { identical(first, second) and look_alike(user.id, one, two) })
}

pub fn changing_lot(
  user: User,
  edit one: State,
  edit two: State,
  sale_id: Text,
  lot_id: Text,
  change: Edit<lots.Entry>,
) -> ProofOnly<Bool> fails nothing {
  claim result

  spec were_alike = look_alike(user.id, one, two)
  first = outcome(() => lots.change(user, edit one, sale_id, lot_id, change))
  second = outcome(() => lots.change(user, edit two, sale_id, lot_id, change))
  proof_only(if were_alike { identical(first, second) and look_alike(user.id, one, two) })
}

pub fn withdrawing_lot(
  user: User,
  edit one: State,
  edit two: State,
  sale_id: Text,
  lot_id: Text,
  seen: Seen<lots.Entry>,
) -> ProofOnly<Bool> fails nothing {
  claim result

  spec were_alike = look_alike(user.id, one, two)
  first = outcome(() => lots.withdraw(user, edit one, sale_id, lot_id, seen))
  second = outcome(() => lots.withdraw(user, edit two, sale_id, lot_id, seen))
  proof_only(if were_alike { identical(first, second) and look_alike(user.id, one, two) })
}

pub fn moving_lot(
  staff: Staff,
  edit one: State,
  edit two: State,
  edit tx: Tx,
  edit same_tx: Tx,
  sale_id: Text,
  lot_id: Text,
  before_id: Text?,
) -> ProofOnly<Bool> fails nothing {
  claim result

  spec were_alike = look_alike(tx.user_id, one, two) and identical(tx, same_tx)
  first = outcome(() => desk.move_lot(staff, edit one, edit tx, sale_id, lot_id, before_id))
  second = outcome(() => desk.move_lot(staff, edit two, edit same_tx, sale_id, lot_id, before_id))
  proof_only(
    if were_alike {
      identical(first, second) and look_alike(tx.user_id, one, two)
    }
  )
}

pub fn striking_lot(
  staff: Staff,
  edit one: State,
  edit two: State,
  edit tx: Tx,
  edit same_tx: Tx,
  sale_id: Text,
  seen: Seen<catalog.ListedLot>,
) -> ProofOnly<Bool> fails nothing {
  claim result

  spec were_alike = look_alike(tx.user_id, one, two) and identical(tx, same_tx)
  first = outcome(() => desk.strike_lot(staff, edit one, edit tx, sale_id, seen))
  second = outcome(() => desk.strike_lot(staff, edit two, edit same_tx, sale_id, seen))
  proof_only(
    if were_alike {
      identical(first, second) and look_alike(tx.user_id, one, two)
    }
  )
}

pub fn opening_bidding(
  staff: Staff,
  edit one: State,
  edit two: State,
  edit tx: Tx,
  edit same_tx: Tx,
  seen: Seen<catalog.Catalog>,
) -> ProofOnly<Bool> fails nothing {
  claim result

  spec were_alike = look_alike(tx.user_id, one, two) and identical(tx, same_tx)
  first = outcome(() => desk.open_bidding(staff, edit one, edit tx, seen))
  second = outcome(() => desk.open_bidding(staff, edit two, edit same_tx, seen))
  proof_only(
    if were_alike {
      identical(first, second) and look_alike(tx.user_id, one, two)
    }
  )
}

pub fn calling_sale(
  staff: Staff,
  edit one: State,
  edit two: State,
  edit tx: Tx,
  edit same_tx: Tx,
  notice: sales.Notice,
) -> ProofOnly<Bool> fails nothing {
  claim result

  spec were_alike = look_alike(staff.id, one, two) and identical(tx, same_tx)
  first = outcome(() => sales.call(staff, edit one, edit tx, notice))
  second = outcome(() => sales.call(staff, edit two, edit same_tx, notice))
  proof_only(if were_alike { identical(first, second) and look_alike(staff.id, one, two) })
}

pub fn amending_sale(
  staff: Staff,
  edit one: State,
  edit two: State,
  edit tx: Tx,
  edit same_tx: Tx,
  sale_id: Text,
  change: Edit<sales.Notice>,
) -> ProofOnly<Bool> fails nothing {
  claim result

  spec were_alike = look_alike(tx.user_id, one, two) and identical(tx, same_tx)
  first = outcome(() => sales.amend(staff, edit one, edit tx, sale_id, change))
  second = outcome(() => sales.amend(staff, edit two, edit same_tx, sale_id, change))
  proof_only(
    if were_alike {
      identical(first, second) and look_alike(tx.user_id, one, two)
    }
  )
}

pub fn calling_off_sale(
  staff: Staff,
  edit one: State,
  edit two: State,
  edit tx: Tx,
  edit same_tx: Tx,
  sale_id: Text,
  seen: Seen<sales.Notice>,
) -> ProofOnly<Bool> fails nothing {
  claim result

  spec were_alike = look_alike(tx.user_id, one, two) and identical(tx, same_tx)
  first = outcome(() => sales.call_off(staff, edit one, edit tx, sale_id, seen))
  second = outcome(() => sales.call_off(staff, edit two, edit same_tx, sale_id, seen))
  proof_only(
    if were_alike {
      identical(first, second) and look_alike(tx.user_id, one, two)
    }
  )
}

// The awards are meant to depend on the bids, so this compares just the answers.
pub fn closing_bidding(
  staff: Staff,
  edit one: State,
  edit two: State,
  edit tx: Tx,
  edit same_tx: Tx,
  sale_id: Text,
  seen: Seen<sales.Notice>,
) -> ProofOnly<Bool> fails nothing {
  claim result

  spec were_alike = look_alike(tx.user_id, one, two) and identical(tx, same_tx)
  first = outcome(() => desk.close_bidding(staff, edit one, edit tx, sale_id, seen))
  second = outcome(() => desk.close_bidding(staff, edit two, edit same_tx, sale_id, seen))
  proof_only(if were_alike { identical(first, second) })
}

// ## Saving a secret
// None of these copies it to where another member's call could find it.

pub fn lodging_tells_nobody(
  user: User,
  other_id: Text,
  edit db: State,
  edit tx: Tx,
  sale_id: Text,
  change: Edit<tenders.Entries>,
) -> ProofOnly<Bool> fails nothing {
  claim result

  spec before = db
  _ = outcome(() => tenders.lodge(user, edit db, edit tx, sale_id, change))
  proof_only(other_id == user.id or look_alike(other_id, before, db))
}

pub fn withdrawing_form_tells_nobody(
  user: User,
  other_id: Text,
  edit db: State,
  sale_id: Text,
  seen: Seen<tenders.Sheet>,
) -> ProofOnly<Bool> fails nothing {
  claim result

  spec before = db
  _ = outcome(() => tenders.withdraw(user, edit db, sale_id, seen))
  proof_only(other_id == user.id or look_alike(other_id, before, db))
}

pub fn entering_hides_reserve(
  user: User,
  other_id: Text,
  edit one: State,
  edit two: State,
  edit tx: Tx,
  edit same_tx: Tx,
  sale_id: Text,
  entry: lots.Entry,
  reserve: Price,
) -> ProofOnly<Bool> fails nothing {
  claim result

  spec were_same = identical(one, two) and identical(tx, same_tx)
  other_entry = lots.Entry { goods: entry.goods, reserve }
  first = outcome(() => lots.enter(user, edit one, edit tx, sale_id, entry))
  second = outcome(() => lots.enter(user, edit two, edit same_tx, sale_id, other_entry))
  prove if were_same { identical(first, second) }
  prove if were_same { identical(one.lots, two.lots) }
  proof_only(if were_same and other_id != user.id { look_alike(other_id, one, two) })
}

// To anyone else, it's as if he had typed the same goods in, with any reserve.
pub fn offering_again_looks_like_entering(
  user: User,
  other_id: Text,
  edit one: State,
  edit two: State,
  edit tx: Tx,
  edit same_tx: Tx,
  sale_id: Text,
  lot_id: Text,
  new_sale_id: Text,
  reserve: Price,
  entry: lots.Entry,
) -> ProofOnly<Bool> fails nothing {
  claim result

  spec were_same = identical(one, two)
    and identical(tx, same_tx)
    and identical(one.lots.row((sale_id, lot_id))?.goods, some(entry.goods))
  _ = lots.offer_again(user, edit one, edit tx, sale_id, lot_id, new_sale_id, reserve) catch _ {
    return proof_only(true)
  }

  _ = outcome(() => lots.enter(user, edit two, edit same_tx, new_sale_id, entry))
  proof_only(if were_same and other_id != user.id { look_alike(other_id, one, two) })
}

// He may be refused one and not the other, if it was made from an old screen.
pub fn changing_hides_reserve(
  user: User,
  other_id: Text,
  edit one: State,
  edit two: State,
  sale_id: Text,
  lot_id: Text,
  change: Edit<lots.Entry>,
  other_change: Edit<lots.Entry>,
) -> ProofOnly<Bool> fails nothing {
  claim result

  spec were_same = identical(one, two)
  first = lots.change(user, edit one, sale_id, lot_id, change) catch _ { return proof_only(true) }
  second = lots.change(user, edit two, sale_id, lot_id, other_change) catch _ {
    return proof_only(true)
  }

  proof_only(
    if were_same and other_id != user.id and identical(first.goods, second.goods) {
      look_alike(other_id, one, two)
    }
  )
}
