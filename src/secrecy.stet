// Proves that no reply depends on another member's form or reserve. Each function makes one call on
// two states, which may differ in any number of those, and compares the replies and refusals.
// Nothing calls this code. Add a function for each new export that reads the State.
import server/backend { Staff, User }
import ./account
import ./catalog
import ./desk
import ./lots
import ./sales
import ./slips
import ./tenders
import ./state { State }

// Whether two states differ only in forms and reserves that aren't this member's, including in who
// has lodged a form at all.
spec fn look_alike(user_id: Str, one: State, two: State) -> Bool {
  identical(two, State { ..one, tenders: two.tenders, reserves: two.reserves })
    and (every sale_id: Text {
      identical(one.tenders.row((sale_id, user_id)), two.tenders.row((sale_id, user_id)))
    })
    and every key: (Text, Text) {
      if one.reserves.row(key)?.owner == user_id or two.reserves.row(key)?.owner == user_id {
        identical(one.reserves.row(key), two.reserves.row(key))
      }
    }
}

type Outcome<T, E> = replied(T) | refused(E)

fn outcome<T, E>(call: fn() -> T fails E) -> Outcome<T, E> {
  :replied(call() catch refusal { return :refused(refusal) })
}

pub fn reading_profile(user: User, one: State, two: State) -> ProofOnly<Bool> fails nothing {
  claim result

  first = outcome(() => account.profile(user, one))
  second = outcome(() => account.profile(user, two))
  proof_only(if look_alike(user.id, one, two) { identical(first, second) })
}

pub fn reading_sales(user: User, one: State, two: State) -> ProofOnly<Bool> fails nothing {
  claim result

  first = outcome(() => sales.list(user, one))
  second = outcome(() => sales.list(user, two))
  proof_only(if look_alike(user.id, one, two) { identical(first, second) })
}

pub fn reading_sale(user: User, one: State, two: State, sale_id: Text) -> ProofOnly<Bool>
    fails nothing {
  claim result

  first = outcome(() => sales.one(user, one, sale_id))
  second = outcome(() => sales.one(user, two, sale_id))
  proof_only(if look_alike(user.id, one, two) { identical(first, second) })
}

pub fn reading_catalog(user: User, one: State, two: State, sale_id: Text) -> ProofOnly<Bool>
    fails nothing {
  claim result

  first = outcome(() => catalog.of_sale(user, one, sale_id))
  second = outcome(() => catalog.of_sale(user, two, sale_id))
  proof_only(if look_alike(user.id, one, two) { identical(first, second) })
}

pub fn reading_own_lots(user: User, one: State, two: State, sale_id: Text) -> ProofOnly<Bool>
    fails nothing {
  claim result

  first = outcome(() => lots.mine(user, one, sale_id))
  second = outcome(() => lots.mine(user, two, sale_id))
  proof_only(if look_alike(user.id, one, two) { identical(first, second) })
}

pub fn reading_own_form(user: User, one: State, two: State, sale_id: Text) -> ProofOnly<Bool>
    fails nothing {
  claim result

  first = outcome(() => tenders.mine(user, one, sale_id))
  second = outcome(() => tenders.mine(user, two, sale_id))
  proof_only(if look_alike(user.id, one, two) { identical(first, second) })
}

pub fn reading_slip(user: User, one: State, two: State, sale_id: Text) -> ProofOnly<Bool>
    fails nothing {
  claim result

  first = outcome(() => slips.mine(user, one, sale_id))
  second = outcome(() => slips.mine(user, two, sale_id))
  proof_only(if look_alike(user.id, one, two) { identical(first, second) })
}

// The secretary is told how many forms are in.
pub fn reading_desk(staff: Staff, one: State, two: State, sale_id: Text) -> ProofOnly<Bool>
    fails nothing {
  claim result

  if one.tenders.count_under(sale_id) != two.tenders.count_under(sale_id) {
    return proof_only(true)
  }

  first = outcome(() => desk.of_sale(staff, one, sale_id))
  second = outcome(() => desk.of_sale(staff, two, sale_id))
  proof_only(if look_alike(staff.id, one, two) { identical(first, second) })
}
