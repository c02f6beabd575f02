// A sale's catalog, which every member may read.
import server/backend { User }
import ../share/goods { Goods }
import ../share/measures { Price }
import ./access
import ./state { State }

// `price` is none unless the lot has been sold. A name is none for a member who may not see it.
pub data ListedLot {
  key id: Text,
  number: Int,
  goods: Goods,
  price: Price?,
  grower: Text?,
  buyer: Text?,
  is_mine: Bool,
  is_won: Bool,
}

pub data Catalog { sale_id: Text, lots: List<ListedLot> }

export query of_sale(user: User, db: State, sale_id: Text) -> Catalog { shown(db, user, sale_id) }

pub fn shown(db: State, user: User, sale_id: Str) -> Catalog {
  _ = access.sale(db, user, sale_id)
  var lots = List<ListedLot>()
  for position, (id, lot) in db.catalog(sale_id) {
    dealing = access.dealing(db, user, sale_id, id, lot)
    lots.push(ListedLot {
      id,
      number: position + 1,
      goods: lot.goods,
      price: dealing.price,
      grower: dealing.grower,
      buyer: dealing.buyer,
      is_mine: dealing.is_grower,
      is_won: dealing.is_winner,
    })
  }

  Catalog { sale_id, lots }
}
