// A sale's catalog, which every member may read.
import server/backend { User }
import ../share/goods { Goods }
import ../share/measures { Price }
import ./access { Dealing }
import ./fairness { Listing }
import ./state { State }

// `price` is none unless the lot has been sold. A name is none for a member who may not see it.
pub data ListedLot {
  key id: Text,
  number: Int,
  goods: Goods,
  price: Price?,
  grower: Text?,
  buyer: Text?,
  is_mine: Bool,
  is_won: Bool,
}

pub data Catalog { sale_id: Text, lots: List<ListedLot> }

export query of_sale(user: User, db: State, sale_id: Text) -> Catalog { shown(db, user, sale_id) }

pub fn shown(db: State, user: User, sale_id: Str) -> Catalog {
  claim if succeeds {
    lists(db, user.id, sale_id, db.catalog(sale_id), result.lots)
  }

  _ = access.sale(db, user, sale_id)
  catalog = db.catalog(sale_id)

  // winner_secrecy.stet's proofs can follow awards that are read in a `map`, but not in a loop.
  dealings = catalog.map(((id, lot)) => access.dealing(db, user, sale_id, id, lot))
  Catalog { sale_id, lots: numbered(catalog, dealings) }
}

fn numbered(catalog: [Listing], dealings: [Dealing]) -> List<ListedLot> {
  List.filled_by(catalog.size, at => ListedLot {
    id: catalog[at].0,
    number: at + 1,
    goods: catalog[at].1.goods,
    price: dealings[at].price,
    grower: dealings[at].grower,
    buyer: dealings[at].buyer,
    is_mine: dealings[at].is_grower,
    is_won: dealings[at].is_winner,
  })
}

// Each lot is shown in its place, with its saved goods and the price that it sold at.
pub spec fn lists(
  db: State,
  user_id: Str,
  sale_id: Str,
  catalog: [Listing],
  lots: [ListedLot],
) -> Bool {
  lots.size == catalog.size and every i, lot in lots {
    award = db.awards.row((sale_id, catalog[i].0))
    lot.id == catalog[i].0
      and lot.number == i + 1
      and lot.goods == catalog[i].1.goods
      and lot.price == award?.price
      and lot.is_mine == (catalog[i].1.grower_id == user_id)
      and lot.is_won == (award?.buyer_id == user_id)
  }
}
