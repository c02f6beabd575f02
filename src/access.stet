// Who may see and do what. Queries and mutations get their rows from these functions, and don't
// test the user themselves. An export that takes `Staff` is only for the secretary.
import calls
import server/backend { User }
import server/private_rows { Private }
import ../share/measures { Price }
import ./account
import ./roles { Role }
import ./state { Lot, Sale, State, Tender }

pub fn role_of(user: User) -> Role { roles.with_rank(user.role) }

// Returns none if the row is someone else's, even for the secretary.
pub fn own<T>(user: User, stored: Private<T>) -> read T? {
  from stored

  claim if result is not none { stored.owner == user.id }

  stored.read(private_rows.read_as(user.id))
}

// ## Sales

// Every member may see every sale. The newest is first.
pub fn sales(db: State, _member: User) -> List<(Text, Sale)> { db.sales.all().reversed().to_list() }

pub fn sale(db: State, _member: User, id: Str) -> Sale {
  db.sales.get(id) else fail calls.not_found("There's no such sale.")
}

// ## Lots

pub fn check_is_grower(user: User) {
  if role_of(user) is not :grower { fail calls.forbidden("Only growers enter lots.") }
}

// Someone else's lot gets the same answer as one that has gone, so nobody can tell whose it is.
pub fn own_lot(db: State, user: User, sale_id: Str, lot_id: Str) -> Lot {
  if db.lots.get((sale_id, lot_id)) is some(lot) and lot.grower_id == user.id { return lot }
  fail calls.not_found("You have no such lot. It may have been withdrawn or struck.")
}

pub fn own_reserve(db: State, user: User, sale_id: Str, lot_id: Str) -> Price? {
  stored = try db.reserves.get((sale_id, lot_id))
  try own(user, stored)
}

// The catalog names growers only to the secretary. Otherwise the winning prices would tell every
// member what each grower had earned.
pub fn grower_name(db: State, user: User, lot: Lot) -> Text? {
  if role_of(user) is :secretary { account.name_of(db, lot.grower_id) } else { none }
}

// ## Tender forms

pub fn check_is_buyer(user: User) {
  if role_of(user) is not :buyer { fail calls.forbidden("Only buyers bid.") }
}

// A buyer can have lots of her own if she was a grower when the sale took entries.
pub fn check_may_bid_on(db: State, user: User, sale_id: Str, lot_id: Str) {
  lot = db.lots.get((sale_id, lot_id)) else fail calls.invalid("That lot isn't in this sale.")
  if lot.grower_id == user.id { fail calls.forbidden("You can't bid on your own lot.") }
}

pub fn has_lodged(db: State, user: User, sale_id: Str) -> Bool {
  db.tenders.has((sale_id, user.id))
}

pub fn own_tender(db: State, user: User, sale_id: Str) -> Tender? {
  stored = try db.tenders.get((sale_id, user.id))
  try own(user, stored)
}
