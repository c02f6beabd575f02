// Who may see and do what. Queries and mutations get their rows from these functions, and don't
// test the user themselves. An export that takes `Staff` is only for the secretary.
import calls
import server/backend { Staff, Tx, User }
import server/private_rows { Private }
import ../share/measures { Price }
import ./account
import ./roles { Role }
import ./state { Lot, Sale, State, Tender }

pub fn role_of(user: User) -> Role { roles.with_rank(user.role) }

// Returns none if the row is someone else's, even for the secretary.
pub fn own<T>(user: User, stored: Private<T>) -> read T? {
  from stored

  claim if result is not none { stored.owner == user.id }

  stored.read(private_rows.read_as(user.id))
}

// A visitor isn't told that there are sample members to sign in as.
pub fn is_told_of_trial(user: User?) -> Bool { user is not none }

// ## Sales

// Every member may see every sale. The newest is first.
pub fn sales(db: State, _member: User) -> List<(Text, Sale)> { db.sales.all().reversed().to_list() }

pub fn sale(db: State, _member: User, id: Str) -> Sale {
  db.sales.get(id) else fail calls.not_found("There's no such sale.")
}

// Roles change without a look at the forms, so a secretary may have one, or lots, from before.
pub fn may_run(db: State, secretary_id: Str, sale_id: Str) -> Bool {
  not db.has_stake(secretary_id, sale_id)
}

// This goes by `tx.user_id`, since a proof doesn't know that a `Staff` caller's id is the same.
pub fn sale_to_run(db: State, staff: Staff, tx: Tx, id: Str) -> Sale {
  if not may_run(db, tx.user_id, id) {
    fail calls.forbidden("You have a form or a lot in this sale, so another secretary must run it.")
  }

  sale(db, User.of_staff(staff), id)
}

// ## Lots

pub fn may_enter_lots(user: User) -> Bool { role_of(user) is :grower }

pub fn check_is_grower(user: User) {
  if not may_enter_lots(user) { fail calls.forbidden("Only growers enter lots.") }
}

// Someone else's lot gets the same answer as one that has gone, so nobody can tell whose it is.
pub fn own_lot(db: State, user: User, sale_id: Str, lot_id: Str) -> Lot {
  if db.lots.get((sale_id, lot_id)) is some(lot) and lot.grower_id == user.id { return lot }
  fail calls.not_found("You have no such lot. It may have been withdrawn or struck.")
}

pub fn own_reserve(db: State, user: User, sale_id: Str, lot_id: Str) -> Price? {
  stored = try db.reserves.get((sale_id, lot_id))
  try own(user, stored)
}

// What a member may know of who dealt in a lot, and at what price.
pub data Dealing { price: Price?, grower: Text?, buyer: Text?, is_grower: Bool, is_winner: Bool }

// Every member sees the winning price. The names are only for the secretary and the two who dealt,
// or else the prices would tell everyone what each grower earned and each buyer spent.
pub fn dealing(db: State, user: User, sale_id: Str, lot_id: Str, lot: Lot) -> Dealing {
  claim if result.grower is not none or result.buyer is not none {
    user.role >= Role.secretary.rank()
      or lot.grower_id == user.id
      or db.awards.row((sale_id, lot_id))?.buyer_id == user.id
  }

  // A name that's given is the right member's.
  claim result.grower is none or result.grower == account.name_of(db, lot.grower_id)
  claim if result.buyer is some(name) {
    db.awards.row((sale_id, lot_id)) is some(won) and name == account.name_of(db, won.buyer_id)
  }

  award = db.awards.get((sale_id, lot_id))
  (is_grower, is_winner) = (lot.grower_id == user.id, award?.buyer_id == user.id)
  sees_names = is_grower or is_winner or user.role >= Role.secretary.rank()
  Dealing {
    price: award?.price,
    grower: if sees_names { account.name_of(db, lot.grower_id) } else { none },
    buyer: if sees_names { award.map(won => account.name_of(db, won.buyer_id)) } else { none },
    is_grower,
    is_winner,
  }
}

// ## Tender forms

pub fn may_bid(user: User) -> Bool { role_of(user) is :buyer }

pub fn check_is_buyer(user: User) {
  if not may_bid(user) { fail calls.forbidden("Only buyers bid.") }
}

// A buyer can have lots of her own if she was a grower when the sale took entries.
pub fn check_may_bid_on(db: State, user: User, sale_id: Str, lot_id: Str) {
  lot = db.lots.get((sale_id, lot_id)) else fail calls.invalid("That lot isn't in this sale.")
  if lot.grower_id == user.id { fail calls.forbidden("You can't bid on your own lot.") }
}

pub fn has_lodged(db: State, user: User, sale_id: Str) -> Bool {
  db.tenders.has((sale_id, user.id))
}

pub fn own_tender(db: State, user: User, sale_id: Str) -> Tender? {
  stored = try db.tenders.get((sale_id, user.id))
  try own(user, stored)
}
