// Who may see and do what. Queries and mutations get their rows from these functions, and don't
// test the user themselves. An export that takes `Staff` is only for the secretary.
import server/backend { User }
import ./state { Sale, State }

// Every member may see every sale. The newest is first.
pub fn sales(db: State, _member: User) -> List<(Text, Sale)> { db.sales.all().reversed().to_list() }
