// A server that has loaded the sample is a trial for good.
import server/backend { User }
import ./access
import ./state { State }

// The page asks this on every screen, including those that a visitor may open.
export query is_shown(user: User?, db: State) -> Bool by anyone {
  claim if user is not none { succeeds and result == db.is_trial }

  access.is_told_of_trial(user) and db.is_trial
}
