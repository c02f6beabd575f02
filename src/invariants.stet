// How the saved rows agree with one another, for the proofs. `State.invariants` tests the same.
import ./state { Stage, State }

pub spec fn is_valid(db: State) -> Bool {
  every key: (Text, Text) {
    (stage, lot, tender) = (db.sales.row(key.0)?.stage, db.lots.row(key), db.tenders.row(key))
    (lot is none or stage is not none)
      and db.reserves.row(key)?.owner == lot?.grower_id
      and (tender is none or (tender?.owner == key.1 and has_opened(stage)))
      and (db.awards.row(key) is none or (lot is not none and has_closed(stage)))
  }
}

pub proof fn new_state_is_valid() { claim is_valid(State {}) }

pub fn has_opened(stage: Stage?) -> Bool { stage is some(:bidding) | some(:closed(_)) }
pub fn has_closed(stage: Stage?) -> Bool { stage is some(:closed(_)) }
