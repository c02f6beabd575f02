// A server that has loaded the sample is a trial for good.
import server/backend { User }
import server/members { Members }
import server/rules
import ./access
import ./sample_data { Member }
import ./state { database, State }

// The page asks this on every screen, including those that a visitor may open.
export query is_shown(user: User?, db: State) -> Bool by anyone {
  claim if user is not none { succeeds and result == db.is_trial }

  access.is_told_of_trial(user) and db.is_trial
}

// The first release loaded the sample without setting `is_trial`.
pub fn mark_earlier_sample() {
  database.change(rules.no_caller(), (db, tx) => {
    if has_sample(db, tx.members) { db.is_trial = true }
  })
}

// The sample leaves two marks that can't be removed: its members' accounts, and a sale that closed
// at the very moment that was announced.
pub fn has_sample(db: State, roll: Members) -> Bool {
  Member.all.all(member => roll.by_name(member.email()) is not none)
    and db.sales.all().values().any(sale => sale.stage == :closed(sale.notice.closes_at))
}
