// These tests break each rule in `State.rules` on purpose. The mutations never do, so nothing else
// would notice if a rule were weakened or removed.
import ../share/goods { PodSize }
import ../share/measures { WeightCeiling }

// Each change here is made at the epoch.
fn sale_at(stage: Stage, closes_in: Duration = 1h) -> Sale {
  Sale { notice: Notice { title: "March sale", closes_at: Moment.epoch() + closes_in }, stage }
}

// Gopi has one lot in the March sale.
const key: (Text, Text) = ("march", "a")

fn lot_of(grower_id: Str, kilos: Int = 50, place: Int = 0) -> Lot {
  Lot { grower_id, place, goods: Goods { kilos, size: :mm_8, color: :green } }
}

fn enter(edit db: State, lot_id: Str, grower_id: Str) {
  db.lots.put(("march", lot_id), lot_of(grower_id))
  db.reserves.put(("march", lot_id), Private(grower_id, 2_000))
}

fn strike(edit db: State) {
  db.lots.remove(key)
  db.reserves.remove(key)
}

// A form that bids 2,500 a kilo for Gopi's lot.
fn tender_of(
  buyer_id: Str,
  kilos: Int = 50,
  rupees: Int = 125_000,
  ticket: Str = "6",
) -> Private<Tender> {
  form = settlement.form(kilos, rupees, [("a", 2_500)])
  Private(buyer_id, Tender { form, lodged_at: Moment.epoch(), ticket })
}

fn lodge(edit db: State, buyer_id: Str) { db.tenders.put(("march", buyer_id), tender_of(buyer_id)) }

// Asha has lodged a form with ticket 5, if bidding has opened.
fn state_at(stage: Stage) -> State {
  var db = State {}
  db.sales.insert("march", sale_at(stage))
  enter(edit db, "a", "gopi")
  if stage is not :entries {
    db.tenders.put(("march", "asha"), tender_of("asha", ticket: "5"))
  }

  db
}

table role_of(user_id: Str) -> Role {
  "secretary"      => :secretary
  "gopi" or "gita" => :grower
  else             => :buyer
}

// Returns the name of the rule that stops this user from making this edit, or none if they may.
fn broken_rule(user_id: Str, stage: Stage, make_edit: fn(edit State)) -> Text? {
  broken_rule_in(state_at(stage), user_id, make_edit)
}

fn broken_rule_in(before: State, user_id: Str, make_edit: fn(edit State)) -> Text? {
  var after = copy before
  var tx = saved_state.fake_tx(user_id, Moment.epoch(), role_of(user_id).rank())
  make_edit(edit after)
  saved_state.run_rules(before, after, edit tx)
  tx.broken_rule.map(rule => "{rule.text()}")
}

test "only the secretary names someone else" {
  expect broken_rule(each("asha", "secretary"), :entries, db => db.names.put("asha", "Asha"))
    is none
  expect broken_rule("gopi", :entries, db => db.names.put("asha", "Asha"))
    == "only the secretary names someone else"
}

test "only the secretary runs a sale" {
  expect broken_rule("secretary", :entries, db => db.sales.put("may", sale_at(:entries))) is none
  expect broken_rule(each("asha", "gopi"), :entries, db => db.sales.put("may", sale_at(:entries)))
    == "only the secretary runs a sale"
}

test "lots are fixed once bidding opens" {
  (stage, rule) =
    (each(Stage.bidding, Stage.closed(Moment.epoch())), "lots are fixed once bidding opens")
  expect broken_rule("gopi", stage, db => enter(edit db, "b", "gopi")) == rule
  expect broken_rule("gopi", stage, db => db.reserves.put(key, Private("gopi", 1))) == rule
  expect broken_rule("secretary", stage, db => db.lots.put(key, lot_of("gopi", place: 3))) == rule
  expect broken_rule("secretary", stage, db => strike(edit db)) == rule
}

test "only its grower changes a lot, and the secretary only moves or strikes it" {
  rule = "only its grower changes a lot"
  expect broken_rule("gopi", :entries, db => db.lots.put(key, lot_of("gopi", kilos: 9))) is none
  expect broken_rule("secretary", :entries, db => db.lots.put(key, lot_of("gopi", place: 3)))
    is none
  expect broken_rule(each("gopi", "secretary"), :entries, db => strike(edit db)) is none

  other = each("gita", "secretary")
  expect broken_rule(other, :entries, db => db.lots.put(key, lot_of("gopi", kilos: 9))) == rule
  expect broken_rule(other, :entries, db => db.lots.put(key, lot_of(other))) == rule
  expect broken_rule(other, :entries, db => enter(edit db, "b", "gopi")) == rule
  expect broken_rule("gita", :entries, db => strike(edit db)) == rule
  expect broken_rule("gopi", :entries, db => db.lots.put(key, lot_of("gopi", place: 3))) == rule
}

// Puts Gopi's lot of the March sale in the May sale, under this id.
fn offer_again(edit db: State, lot_id: Str, grower_id: Str = "gopi") {
  db.lots.put(("may", lot_id), lot_of(grower_id))
  db.reserves.put(("may", lot_id), Private(grower_id, 2_000))
  db.first_offers.put(("gopi", "may", lot_id), key)
  db.last_made_offers.put(("gopi", "march", "a"), ("may", lot_id))
}

test "only its grower offers a lot again, and only while it can't sell elsewhere" {
  rule = "only its grower offers a lot again, and only while it can't sell elsewhere"
  var before = state_at(:closed(Moment.epoch()))
  before.sales.insert("may", sale_at(:entries))
  expect broken_rule_in(before, "gopi", db => offer_again(edit db, "b")) is none
  expect broken_rule_in(before, "gita", db => offer_again(edit db, "b", "gita")) == rule
  expect broken_rule_in(before, "gopi", db => {
    offer_again(edit db, "b")
    offer_again(edit db, "c")
  }) == rule

  var sold = copy before, still_open = copy before, offered = copy before
  sold.awards.put(key, Award { buyer_id: "asha", price: 2_500 })
  still_open.sales.put("march", sale_at(:bidding))
  offer_again(edit offered, "b")
  for state in [sold, still_open, copy offered] {
    expect broken_rule_in(state, "gopi", db => offer_again(edit db, "c")) == rule
  }

  expect broken_rule_in(offered, "secretary", db => db.remove_lot("may", "b", "gopi")) is none
  expect broken_rule_in(offered, "gopi", db => db.first_offers.remove(("gopi", "may", "b"))) == rule
  expect broken_rule_in(offered, "gopi", db => db.last_made_offers.remove(("gopi", "march", "a")))
    == rule
}

// Gopi's lot of 50 kg went unsold in March, and then as "m", at 30 kg, in April.
fn twice_unsold() -> State {
  var db = state_at(:closed(Moment.epoch()))
  db.sales.insert("april", sale_at(:closed(Moment.epoch())))
  db.sales.insert("may", sale_at(:entries))
  db.lots.insert(("april", "m"), lot_of("gopi", kilos: 30))
  db.first_offers.insert(("gopi", "april", "m"), key)
  db.last_made_offers.insert(("gopi", "march", "a"), ("april", "m"))
  db
}

test "a lot that's offered again arrives as it last went unsold, and sorts after its other offers" {
  (lot_id, kilos, rule) = each(
    ("n", 30, none),
    ("n", 50, some("a lot that's offered again arrives as it last went unsold")),
    ("b", 30, some("a new offer sorts after the lot's others")),
  )
  expect broken_rule_in(twice_unsold(), "gopi", db => {
    offer_again(edit db, lot_id)
    db.lots.put(("may", lot_id), lot_of("gopi", kilos: kilos))
  }) == rule
}

test "only its grower changes a reserve" {
  (other, rule) = (each("gita", "secretary"), "only its grower changes a reserve")
  expect broken_rule("gopi", :entries, db => db.reserves.put(key, Private("gopi", 1))) is none
  expect broken_rule(other, :entries, db => db.reserves.put(key, Private("gopi", 1))) == rule
  expect broken_rule(other, :entries, db => db.reserves.put(key, Private(other, 1))) == rule
  expect broken_rule(other, :entries, db => db.reserves.remove(key)) == rule
}

test "a sale only moves forward" {
  (closed, rule) = (Stage.closed(Moment.epoch()), "a sale only moves forward")
  expect broken_rule("secretary", :entries, db => db.sales.put("march", sale_at(:bidding))) is none
  (was, now) = each(
    (Stage.entries, closed),
    (Stage.bidding, Stage.entries),
    (closed, Stage.bidding),
    (closed, Stage.closed(Moment.epoch() + 1s)),
  )

  expect broken_rule("secretary", was, db => db.sales.put("march", sale_at(now))) == rule
  expect broken_rule("secretary", each(Stage.bidding, closed), db => db.sales.remove("march"))
    == rule
}

test "bidding opens before its announced closing time" {
  (closes_in, is_ahead) = each((1ms, true), (0ms, false), (-1h, false))
  sale = sale_at(:bidding, closes_in: closes_in)
  expect broken_rule("secretary", :entries, db => db.sales.put("march", sale))
    == (if is_ahead { none } else { "bidding opens before its announced closing time" })
  expect broken_rule("secretary", :bidding, db => db.sales.put("march", sale)) is none
}

test "only its buyer changes a form" {
  (other, rule) = (each("bina", "secretary"), "only its buyer changes a form")
  ashas: (Text, Text) = ("march", "asha")
  expect broken_rule("asha", :bidding, db => db.tenders.put(ashas, tender_of("asha", 99))) is none
  expect broken_rule("asha", :bidding, db => db.tenders.put(ashas, tender_of(other))) == rule
  expect broken_rule(other, :bidding, db => db.tenders.put(ashas, tender_of(other))) == rule
  expect broken_rule(other, :bidding, db => db.tenders.remove(ashas)) == rule
}

test "a form changes only while bidding is open" {
  (closed, rule) = (Stage.closed(Moment.epoch()), "a form changes only while bidding is open")
  expect broken_rule("bina", each(Stage.entries, closed), db => lodge(edit db, "bina")) == rule
  expect broken_rule("asha", closed, db => db.tenders.remove(("march", "asha"))) == rule
}

test "nobody bids on their own lot" {
  expect broken_rule("bina", :bidding, db => lodge(edit db, "bina")) is none
  expect broken_rule("gopi", :bidding, db => lodge(edit db, "gopi"))
    == "nobody bids on their own lot"
}

test "only buyers bid, and only growers enter lots" {
  bidder = each("gita", "secretary")
  expect broken_rule(bidder, :bidding, db => lodge(edit db, bidder)) == "only buyers bid"
  planter = each("asha", "secretary")
  expect broken_rule(planter, :entries, db => enter(edit db, "b", planter))
    == "only growers enter lots"
  expect broken_rule("gita", :entries, db => enter(edit db, "b", "gita")) is none
}

const partial: Text? = "nobody runs a sale that she has a form or a lot in"

test "a secretary with a lot in a sale can't run it, but can change or withdraw her lot" {
  var before = state_at(:entries)
  enter(edit before, "b", "secretary")
  hers: (Text, Text) = ("march", "b")
  amended = Sale { notice: Notice { ..sale_at(:entries).notice, title: "May sale" } }
  sale = each(amended, sale_at(:bidding))
  expect broken_rule_in(before, "secretary", db => db.sales.put("march", sale)) == partial
  expect broken_rule_in(before, "secretary", db => strike(edit db)) == partial
  (moved, lot) = each((key, lot_of("gopi", place: 3)), (hers, lot_of("secretary", place: 3)))
  expect broken_rule_in(before, "secretary", db => db.lots.put(moved, lot)) == partial

  expect broken_rule_in(before, "secretary", db => db.lots.put(hers, lot_of("secretary", 9)))
    is none
  expect broken_rule_in(before, "secretary", db => {
    db.lots.remove(hers)
    db.reserves.remove(hers)
  }) is none
}

test "a secretary with a form in a sale can't close it, but can run another" {
  var before = state_at(:bidding)
  lodge(edit before, "secretary")
  before.sales.put("may", sale_at(:entries))
  expect broken_rule_in(before, "secretary", db => close_with(edit db, "asha", 2_500)) == partial
  expect broken_rule_in(before, "secretary", db => db.sales.put("may", sale_at(:bidding))) is none
}

test "a new or changed form goes behind the others" {
  (buyer_id, ticket) = (each("asha", "bina"), each("4", "5", "6"))
  tender = tender_of(buyer_id, 99, ticket: ticket)
  expect broken_rule(buyer_id, :bidding, db => db.tenders.put(("march", buyer_id), tender))
    == (if ticket == "6" { none } else { "a new or changed form goes behind the others" })
}

fn close_with(edit db: State, buyer_id: Str, price: Price) {
  db.sales.put("march", sale_at(:closed(Moment.epoch())))
  db.awards.put(key, Award { buyer_id, price })
}

test "lots are awarded once, as their sale closes" {
  expect broken_rule("secretary", :bidding, db => close_with(edit db, "asha", 2_500)) is none
  award = Award { buyer_id: "asha", price: 2_500 }
  stage = each(Stage.bidding, Stage.closed(Moment.epoch()))
  expect broken_rule("secretary", stage, db => db.awards.put(key, award))
    == "lots are awarded once, as their sale closes"
}

test "a lot sells at its buyer's price, and meets its reserve" {
  rule = "a lot sells at its buyer's price, and meets its reserve"
  expect broken_rule("secretary", :bidding, db => close_with(edit db, "asha", 2_501)) == rule
  expect broken_rule("secretary", :bidding, db => close_with(edit db, "bina", 2_500)) == rule

  var before = state_at(:bidding)
  before.reserves.put(key, Private("gopi", 2_501))
  expect broken_rule_in(before, "secretary", db => close_with(edit db, "asha", 2_500)) == rule
}

test "nobody wins beyond any ceiling, counting all of her lots" {
  (kilos, rupees, sizes, is_within) = each<(Int, Int, List<(PodSize, WeightCeiling)>, Bool)>(
    (100, 250_000, [], true),
    (99, 250_000, [], false),
    (100, 249_999, [], false),
    (100, 250_000, [(PodSize.mm_8, 100), (:mm_7, 1)], true),
    (100, 250_000, [(PodSize.mm_8, 99)], false),
  )

  form = settlement.form(kilos, rupees, [("a", 2_500), ("b", 2_500)], sizes: sizes)
  var before = state_at(:bidding)
  enter(edit before, "b", "gopi")
  before.tenders.put(("march", "asha"), Private("asha", Tender {
    form,
    lodged_at: Moment.epoch(),
    ticket: "1",
  }))

  broken = broken_rule_in(before, "secretary", db => {
    close_with(edit db, "asha", 2_500)
    db.awards.put(("march", "b"), Award { buyer_id: "asha", price: 2_500 })
  })

  expect broken == (if is_within { none } else { "nobody wins beyond any ceiling" })
}

// Closes a sale of lots "a" and "b", with "b" moved to the front. Each form bids its one price on
// both, and has room for one of them. They're lodged in this order.
fn broken_by_closing(forms: [(Str, Price)], winner_of_b: Str?, winner_of_a: Str?) -> Text? {
  var before = state_at(:bidding)
  enter(edit before, "b", "gopi")
  before.lots.put(key, lot_of("gopi", place: 1))
  before.tenders.remove(("march", "asha"))
  for turn, (buyer_id, price) in forms {
    form = settlement.form(50, 900_000, [("a", price), ("b", price)])
    tender = Tender { form, lodged_at: Moment.epoch(), ticket: "{turn}" }
    before.tenders.put(("march", buyer_id), Private(buyer_id, tender))
  }

  broken_rule_in(before, "secretary", db => {
    db.sales.put("march", sale_at(:closed(Moment.epoch())))
    for (buyer_id, price) in forms {
      if winner_of_a == buyer_id { db.awards.put(key, Award { buyer_id, price }) }
      if winner_of_b == buyer_id { db.awards.put(("march", "b"), Award { buyer_id, price }) }
    }
  })
}

const unfair: Text? = "lots are awarded by the published rule"

test "a lot isn't awarded to a lower bid, or out of catalog order" {
  forms: [(Str, Price)] = [("asha", 2_100), ("bina", 2_300), ("chitra", 2_200)]
  expect broken_by_closing(forms, "bina", "chitra") is none
  expect broken_by_closing(forms, "bina", "asha") == unfair
  expect broken_by_closing(forms, "chitra", "bina") == unfair
}

test "a lot isn't awarded to the later of two equal bids" {
  (first, second) = each(("asha", "bina"), ("bina", "asha"))
  expect broken_by_closing([(first, 2_100), (second, 2_100)], first, second) is none
  expect broken_by_closing([(first, 2_100), (second, 2_100)], second, first) == unfair
}

test "a lot goes unsold only if no bid meets its reserve and fits" {
  expect broken_by_closing([("asha", 1_999)], none, none) is none
  expect broken_by_closing([("asha", 2_000)], "asha", none) is none
  expect broken_by_closing([("asha", 2_000)], none, none) == unfair
  expect broken_by_closing([("asha", 2_000)], none, "asha") == unfair
}

test "a lot goes unsold for a size's ceiling only if it doesn't fit that" {
  (size, most, fits) =
    each((PodSize.mm_8, 49, false), (PodSize.mm_8, 50, true), (PodSize.mm_7, 49, true))
  form = settlement.form(50, 900_000, [("a", 2_500)], sizes: [(size, most)])
  var before = state_at(:bidding)
  before.tenders.put(("march", "asha"), Private("asha", Tender {
    form,
    lodged_at: Moment.epoch(),
    ticket: "1",
  }))

  closed = sale_at(:closed(Moment.epoch()))
  expect broken_rule_in(before, "secretary", db => db.sales.put("march", closed))
    == (if fits { unfair } else { none })
}

test "only the sample is let off, and only for the secretary while there are no sales" {
  (user_id, before, is_marked, is_let_off) = each(
    ("secretary", State {}, true, true),
    ("secretary", State {}, false, false),
    ("secretary", state_at(:entries), true, false),
    ("gopi", State {}, true, false),
  )

  var tx = saved_state.fake_tx(user_id, Moment.epoch(), role_of(user_id).rank())
  if is_marked { tx.skip_proof() }
  expect rules.is_loading_sample(before, tx) == is_let_off
}

test "only the sample begins a trial, and nothing ends one" {
  expect broken_by_sample(:entries, db => { db.is_trial = false })
    == "the sample makes the server a trial"
  var before = state_at(:entries)
  before.is_trial = each(false, true)
  expect broken_rule_in(before, "secretary", db => { db.is_trial = not db.is_trial })
    == "only the sample begins a trial, and nothing ends one"
}

// ## Invariants

// Loads a sale as the sample would, with this edit. Only the invariants can then refuse most edits.
fn broken_by_sample(stage: Stage, make_edit: fn(edit State)) -> Text? {
  broken_rule_in(State {}, "secretary", db => {
    db.is_trial = true
    db.sales.insert("march", sale_at(stage))
    enter(edit db, "a", "gopi")
    make_edit(edit db)
  })
}

test "every lot is in a sale" {
  rule = "every lot is in a sale"
  expect broken_by_sample(:entries, _ => {}) is none
  expect broken_by_sample(:entries, db => db.sales.remove("march")) == rule
  expect broken_rule("secretary", :entries, db => db.sales.remove("march")) == rule
}

test "every lot has a reserve, which is its grower's" {
  rule = "every lot has a reserve, which is its grower's"
  expect broken_rule("gopi", :entries, db => db.lots.put(("march", "b"), lot_of("gopi"))) == rule
  expect broken_rule("gopi", :entries, db => db.lots.remove(key)) == rule
  expect broken_by_sample(:entries, db => db.reserves.remove(key)) == rule
  expect broken_by_sample(:entries, db => db.lots.remove(key)) == rule
  expect broken_by_sample(:entries, db => db.reserves.put(key, Private("gita", 1))) == rule
}

test "every form is saved under its buyer, in a sale whose bidding has opened" {
  expect broken_by_sample(:bidding, db => lodge(edit db, "asha")) is none
  expect broken_by_sample(:bidding, db => db.tenders.put(("march", "bina"), tender_of("asha")))
    == "every form is saved under its buyer"

  sale_id = each("march", "may")
  expect broken_by_sample(:entries, db => db.tenders.put((sale_id, "asha"), tender_of("asha")))
    == "every form is in a sale whose bidding has opened"
}

test "every award is of a lot in a closed sale" {
  stage = each(Stage.closed(Moment.epoch()), Stage.bidding)
  broken = broken_by_sample(stage, db => {
    lodge(edit db, "asha")
    db.awards.put(key, Award { buyer_id: "asha", price: 2_500 })
  })

  expect broken
    == (if stage is :bidding { "every award is of a lot in a closed sale" } else { none })
}
