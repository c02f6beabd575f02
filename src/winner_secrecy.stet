// Proves that a buyer or a grower learns the price of a lot that others dealt in, but not who won
// it. It works as secrecy.stet does, and nothing calls it.
import server/backend { User }
import ./catalog
import ./lots
import ./roles { Role }
import ./sales
import ./secrecy { outcome }
import ./slips
import ./tenders
import ./trial
import ./state { State }

// Whether two states differ only in who won lots that this member neither grew nor won. The
// secretary is told every winner.
spec fn look_alike(user: User, one: State, two: State) -> Bool {
  identical(two, State { ..one, awards: two.awards }) and every key: (Text, Text) {
    (first, second) = (one.awards.row(key), two.awards.row(key))
    has_dealt = one.lots.row(key)?.grower_id == user.id
      or first?.buyer_id == user.id
      or second?.buyer_id == user.id
    if has_dealt or user.role >= Role.secretary.rank() {
      identical(first, second)
    } else {
      first?.price == second?.price
    }
  }
}

pub fn reading_sales(user: User, one: State, two: State) -> ProofOnly<Bool> fails nothing {
  claim result

  first = outcome(() => sales.list(user, one))
  second = outcome(() => sales.list(user, two))
  proof_only(if look_alike(user, one, two) { identical(first, second) })
}

pub fn reading_sale(user: User, one: State, two: State, sale_id: Text) -> ProofOnly<Bool>
    fails nothing {
  claim result

  first = outcome(() => sales.one(user, one, sale_id))
  second = outcome(() => sales.one(user, two, sale_id))
  proof_only(if look_alike(user, one, two) { identical(first, second) })
}

pub fn reading_catalog(user: User, one: State, two: State, sale_id: Text) -> ProofOnly<Bool>
    fails nothing {
  claim result

  first = outcome(() => catalog.of_sale(user, one, sale_id))
  second = outcome(() => catalog.of_sale(user, two, sale_id))
  proof_only(if look_alike(user, one, two) { identical(first, second) })
}

pub fn reading_own_lots(user: User, one: State, two: State, sale_id: Text) -> ProofOnly<Bool>
    fails nothing {
  claim result

  first = outcome(() => lots.mine(user, one, sale_id))
  second = outcome(() => lots.mine(user, two, sale_id))
  proof_only(if look_alike(user, one, two) { identical(first, second) })
}

pub fn reading_own_form(user: User, one: State, two: State, sale_id: Text) -> ProofOnly<Bool>
    fails nothing {
  claim result

  first = outcome(() => tenders.mine(user, one, sale_id))
  second = outcome(() => tenders.mine(user, two, sale_id))
  proof_only(if look_alike(user, one, two) { identical(first, second) })
}

pub fn reading_slip(user: User, one: State, two: State, sale_id: Text) -> ProofOnly<Bool>
    fails nothing {
  claim result

  first = outcome(() => slips.mine(user, one, sale_id))
  second = outcome(() => slips.mine(user, two, sale_id))
  proof_only(if look_alike(user, one, two) { identical(first, second) })
}

pub fn reading_trial(user: User, one: State, two: State) -> ProofOnly<Bool> fails nothing {
  claim result

  first = outcome(() => trial.is_shown(user, one))
  second = outcome(() => trial.is_shown(user, two))
  proof_only(if look_alike(user, one, two) { identical(first, second) })
}
