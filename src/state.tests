// These tests break each rule in `State.rules` on purpose. The mutations never do, so nothing else
// would notice if a rule were weakened or removed.

fn sale_at(stage: Stage) -> Sale {
  Sale { notice: Notice { title: "March sale", closes_at: Moment.epoch() }, stage }
}

fn state_at(stage: Stage) -> State {
  var db = State {}
  db.sales.insert("march", sale_at(stage))
  db
}

table role_of(user_id: Str) -> Role {
  "secretary"      => :secretary
  "gopi" or "gita" => :grower
  else             => :buyer
}

// Returns the name of the rule that stops this user from making this edit, or none if they may.
fn broken_rule(user_id: Str, stage: Stage, make_edit: fn(edit State)) -> Text? {
  before = state_at(stage)
  var after = copy before
  var tx = saved_state.fake_tx(user_id, Moment.epoch(), role_of(user_id).rank())
  make_edit(edit after)
  saved_state.run_rules(before, after, edit tx)
  tx.broken_rule.map(rule => "{rule.text()}")
}

test "only the secretary names someone else" {
  expect broken_rule(each("asha", "secretary"), :entries, db => db.names.put("asha", "Asha"))
    is none
  expect broken_rule("gopi", :entries, db => db.names.put("asha", "Asha"))
    == "only the secretary names someone else"
}

test "only the secretary runs a sale" {
  expect broken_rule("secretary", :entries, db => db.sales.put("may", sale_at(:entries))) is none
  expect broken_rule(each("asha", "gopi"), :entries, db => db.sales.put("may", sale_at(:entries)))
    == "only the secretary runs a sale"
}
