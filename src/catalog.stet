// A sale's catalog, which every member may read.
import server/backend { User }
import ../share/goods { Goods }
import ./access
import ./state { State }

// `grower` is none for all but the secretary.
pub data ListedLot { key id: Text, number: Int, goods: Goods, grower: Text?, is_mine: Bool }

pub data Catalog { sale_id: Text, lots: List<ListedLot> }

export query of_sale(user: User, db: State, sale_id: Text) -> Catalog { shown(db, user, sale_id) }

pub fn shown(db: State, user: User, sale_id: Str) -> Catalog {
  _ = access.sale(db, user, sale_id)
  var lots = List<ListedLot>()
  for position, (id, lot) in db.catalog(sale_id) {
    lots.push(ListedLot {
      id,
      number: position + 1,
      goods: lot.goods,
      grower: access.grower_name(db, user, lot),
      is_mine: lot.grower_id == user.id,
    })
  }

  Catalog { sale_id, lots }
}
