// What the server saves, and the rules on how it may change. access.stet says who may see it.
import server/members
import server/private_rows { Private }
import server/saved_state { Tx }
import server/store
import ../share/goods { Goods }
import ../share/measures { Price }
import ../share/settlement { Form }
import ./invariants { has_closed, has_opened }
import ./offers { Offer }
import ./roles { Role }
import ./rules

// A form shows the message that follows each `where`.
pub type UserName = Text
  where not it.is_blank() and it.char_count() <= 100, "Enter a name of up to 100 characters."

pub type Title = Text
  where not it.is_blank() and it.char_count() <= 80, "Enter a title of up to 80 characters."

// What the secretary announces. Nothing happens by itself at `closes_at`: she closes the bidding.
pub data Notice { title: Title, closes_at: Moment }

pub type Stage = entries | bidding | closed(at: Moment)

pub data Sale { notice: Notice, stage: Stage = :entries }

// The catalog lists a sale's lots in the order of their places, which may have gaps.
pub data Lot { grower_id: Text, place: Int, goods: Goods }

// A buyer's lodged form. Tickets sort in the order that forms were lodged, even within a
// millisecond, and that order breaks ties.
pub data Tender { form: Form, lodged_at: Moment, ticket: Text }

// A lot that has been sold. It has no weight of its own, since a lot only sells whole.
pub data Award { buyer_id: Text, price: Price }

pub type State {
  // By user id. Members are shown these, and not each other's email addresses.
  pub names: store.Table<Text, UserName> = store.Table(),
  pub sales: store.Table<Text, Sale> = store.Table(),  // by id, which puts the oldest first

  // These are by sale id and lot id.
  pub lots: store.Table<(Text, Text), Lot> = store.Table(),
  pub reserves: store.Table<(Text, Text), Private<Price>> = store.Table(),
  pub awards: store.Table<(Text, Text), Award> = store.Table(),

  // By sale id and buyer id.
  pub tenders: store.Table<(Text, Text), Private<Tender>> = store.Table(),

  pub is_trial: Bool = false,  // once the sample has been loaded

  // For the lots that have been offered again, by grower id, sale id and lot id. Each later offer
  // that stands leads to the lot's first, and that to the last that was made. See offers.stet.
  pub first_offers: store.Table<(Text, Text, Text), Offer, store.InMemory, OfferIndexes> =
    store.Table(),
  pub last_made_offers: store.Table<(Text, Text, Text), Offer> = store.Table(),
}

pub State is store.Tables { last_made_offers as "last_offers" }

// Finds a lot's later offers that stand, by its grower's id and its first offer.
pub data OfferIndexes { first: store.Index<(Text, Text, Text)> }

pub OfferIndexes is store.Indexes<(Text, Text, Text), Offer> {
  fn add_keys(edit self, key: (Text, Text, Text), first: Offer) {
    @first.add((key.0, first.0, first.1))
  }
}

pub fn State.remove_lot(edit self, sale_id: Str, lot_id: Str, grower_id: Str) {
  @lots.remove((sale_id, lot_id))
  @reserves.remove((sale_id, lot_id))
  @first_offers.remove((grower_id, sale_id, lot_id))
}

// A sale's lots and their ids, in catalog order.
pub fn State.catalog(self, sale_id: Str) -> List<(Text, Lot)> { catalog_in(@lots, sale_id) }

// This takes just the one table, so that a proof knows that it depends on no other.
fn catalog_in(lots: store.Table<(Text, Text), Lot>, sale_id: Str) -> List<(Text, Lot)> {
  // The code and the rules all rely on this. It has each of the sale's lots once, and no others.
  claim every (id, lot) in result { identical(lots.row((sale_id, id)), some(lot)) }
  claim every id: Text {
    lots.row((sale_id, id)) is none or result.any(it => it.0 == id)
  }

  claim every j, later in result {
    every i in 0..j {
      result[i].0 != later.0 and result[i].1.place <= later.1.place
    }
  }

  listed = lots.all().under(sale_id).to_list().map(((key, lot)) => (copy key.1, copy lot))
  listed.sorted_by(((_, lot)) => lot.place)
}

pub fn State.is_anothers_lot(self, user_id: Str, sale_id: Str, lot_id: Str) -> Bool {
  @lots.get((sale_id, lot_id)) is some(lot) and lot.grower_id != user_id
}

// Whether this member has a form or a lot in the sale.
pub fn State.has_stake(self, user_id: Str, sale_id: Str) -> Bool {
  @tenders.has((sale_id, user_id)) or has_lot_in(@lots, user_id, sale_id)
}

fn has_lot_in(lots: store.Table<(Text, Text), Lot>, user_id: Str, sale_id: Str) -> Bool {
  claim result == any key: (Text, Text) { key.0 == sale_id and lots.row(key)?.grower_id == user_id }

  // The rules call this for each lot that moves, so it makes no list.
  for row in lots.all().under(sale_id) {
    if row.value().grower_id == user_id { return true }
  }

  false
}

// Whether there's neither a lot nor a reserve under this key, or else both, and one grower's.
fn State.reserve_matches_lot(self, key: (Text, Text)) -> Bool {
  @reserves.get(key)?.owner == @lots.get(key)?.grower_id
}

pub const database = saved_state.Database<State>.new()

// Users sign in with an email address that they've shown is theirs. Their session is in a cookie.
pub const store_options: saved_state.Options = saved_state.Options {
  members: members.Options {
    token_transport: :cookie,
    names: :confirmed_emails,
    top_role: Role.secretary.rank(),  // so that a secretary who leaves can be removed by the next
  },
}

pub State is saved_state.Stored {
  keeps_members = true
  keeps_jobs = true
  staff_role = Role.secretary.rank()

  // This runs after every change, whatever made it. If a rule is broken, nothing is saved.
  fn rules(before: State, after: State, edit tx: Tx) {
    // A new table won't compile until it's listed here, as a reminder to give it rules.
    State {
      names: _,
      sales: _,
      lots: _,
      reserves: _,
      awards: _,
      tenders: _,
      is_trial: _,
      first_offers: _,
      last_made_offers: _,
    } = after

    is_sample = rules.is_loading_sample(before, tx)
    name_rules(before, after, edit tx)
    lot_rules(before, after, edit tx, is_sample)
    offer_rules(before, after, edit tx)
    sale_rules(before, after, edit tx, is_sample)
    form_rules(before, after, edit tx, is_sample)
    award_rules(before, after, edit tx, is_sample)
    trial_rules(before, after, edit tx, is_sample)

    // No mutation but the sample's even tries to break one of the invariants below.
    proved require if invariants.is_valid(before) and not tx.skips_proof {
      invariants.is_valid(after)
    }
  }

  // These are true of all the rows, including the sample's. A new release tests them as it starts.
  fn invariants(before: State, after: State, edit checks: saved_state.Checks) {
    State {
      names: _,
      sales,
      lots,
      reserves,
      awards,
      tenders,
      is_trial: _,
      first_offers: _,
      last_made_offers: _,
    } = after

    in_sales = lots.all_changes(before.lots, (key, _, lot) => lot is none or sales.has(key.0))
      and sales.all_changes(before.sales, (id, _, _) => sales.has(id) or lots.count_under(id) == 0)
    checks.guard_rule("every lot is in a sale", in_sales)

    have_reserves = lots.all_changes(before.lots, (key, _, _) => after.reserve_matches_lot(key))
      and reserves.all_changes(before.reserves, (key, _, _) => after.reserve_matches_lot(key))
    checks.guard_rule("every lot has a reserve, which is its grower's", have_reserves)

    under_buyers = tenders.all_changes(before.tenders, (key, _, tender) => {
      tender is none or tender?.owner == key.1
    })

    checks.guard_rule("every form is saved under its buyer", under_buyers)

    in_opened_sales = tenders.all_changes(before.tenders, (key, _, tender) => {
      tender is none or has_opened(sales.get(key.0)?.stage)
    })
      and sales.all_changes(before.sales, (id, _, sale) => {
        has_opened(sale?.stage) or tenders.count_under(id) == 0
      })

    checks.guard_rule("every form is in a sale whose bidding has opened", in_opened_sales)

    of_closed_lots = awards.all_changes(before.awards, (key, _, award) => {
      award is none or (lots.has(key) and has_closed(sales.get(key.0)?.stage))
    })
      and lots.all_changes(before.lots, (key, _, _) => lots.has(key) or not awards.has(key))
      and sales.all_changes(before.sales, (id, _, sale) => {
        has_closed(sale?.stage) or awards.count_under(id) == 0
      })

    checks.guard_rule("every award is of a lot in a closed sale", of_closed_lots)

    proved require if invariants.is_valid(before) and checks.have_passed() {
      invariants.is_valid(after)
    }
  }
}

// ## The rules, by subject
// Each is checked on every change, and rules.stet has what it tests.
// - A `guard_rule` is only checked.
// - A `keeps_rule` is also proved, by the `proved require` under it. No mutation can even try to
//   break it, apart from the sample's, which is left out of every proof.
// - A rule whose test begins with `is_sample or` lets the sample off. Any other binds it too.

fn name_rules(before: State, after: State, edit tx: Tx) {
  tx.guard_rule(
    "only the secretary names someone else",
    rules.is_by_secretary(tx) or rules.names_are_own(before, after, tx.user_id),
  )
}

fn lot_rules(before: State, after: State, edit tx: Tx, is_sample: Bool) {
  fixed_once_open = tx.keeps_rule(
    "lots are fixed once bidding opens",
    is_sample or rules.lots_change_during_entries(before, after),
  )
  proved require fixed_once_open

  own_lots = tx.keeps_rule(
    "only its grower changes a lot",
    is_sample or rules.lots_are_own(before, after, tx.user_id, rules.is_by_secretary(tx)),
  )
  proved require own_lots

  own_reserves = tx.keeps_rule(
    "only its grower changes a reserve",
    is_sample or rules.reserves_are_own(before, after, tx.user_id),
  )
  proved require own_reserves

  entered_by_growers = tx.keeps_rule(
    "only growers enter lots",
    is_sample or rules.lots_are_by_growers(before, after, tx.role),
  )
  proved require entered_by_growers
}

// The proofs here start from rows that a change could have saved, and end with such rows.
fn offer_rules(before: State, after: State, edit tx: Tx) {
  spec was_sound = invariants.is_valid(before) and offers.only_last_can_sell(before)

  one_at_a_time = keeps_rule(
    edit tx,
    "only its grower offers a lot again, and only while it can't sell elsewhere",
    rules.offers_come_one_at_a_time(before, after, tx.user_id),
  )
  proved require if was_sound { one_at_a_time }

  as_last_unsold = keeps_rule(
    edit tx,
    "a lot that's offered again arrives as it last went unsold",
    rules.offers_arrive_as_last_unsold(before, after),
  )
  proved require if was_sound { as_last_unsold }

  // This rests on the order of the library's ids, which no claim gives.
  tx.guard_rule(
    "a new offer sorts after the lot's others",
    rules.offers_join_the_back(before, after),
  )

  proved require if was_sound and not tx.skips_proof { offers.only_last_can_sell(after) }
}

fn sale_rules(before: State, after: State, edit tx: Tx, is_sample: Bool) {
  run_by_secretary = tx.keeps_rule(
    "only the secretary runs a sale",
    rules.is_by_secretary(tx) or rules.sales_are_unchanged(before, after),
  )
  proved require run_by_secretary

  never_goes_back =
    tx.keeps_rule("a sale only moves forward", is_sample or rules.sales_move_forward(before, after))
  proved require never_goes_back

  opens_before_due = tx.keeps_rule(
    "bidding opens before its announced closing time",
    is_sample or rules.bidding_opens_before_due(before, after, tx.now),
  )
  proved require opens_before_due

  run_impartially = tx.keeps_rule(
    "nobody runs a sale that she has a form or a lot in",
    is_sample or rules.sales_are_run_impartially(before, after, tx.user_id),
  )
  proved require run_impartially
}

fn form_rules(before: State, after: State, edit tx: Tx, is_sample: Bool) {
  own_forms = tx.keeps_rule(
    "only its buyer changes a form",
    is_sample or rules.forms_are_own(before, after, tx.user_id),
  )
  proved require own_forms

  only_during_bidding = tx.keeps_rule(
    "a form changes only while bidding is open",
    is_sample or rules.forms_change_during_bidding(before, after),
  )
  proved require only_during_bidding

  on_others_lots = tx.keeps_rule(
    "nobody bids on their own lot",
    is_sample or rules.bids_are_on_others_lots(before, after),
  )
  proved require on_others_lots

  lodged_by_buyers =
    tx.keeps_rule("only buyers bid", is_sample or rules.forms_are_by_buyers(before, after, tx.role))
  proved require lodged_by_buyers

  // This rests on the order of the library's ids, which no claim gives.
  tx.guard_rule(
    "a new or changed form goes behind the others",
    is_sample or rules.forms_join_the_back(before, after),
  )
}

fn award_rules(before: State, after: State, edit tx: Tx, is_sample: Bool) {
  // Both of these follow from the published rule, but say more plainly what went wrong.
  tx.guard_rule(
    "a lot sells at its buyer's price, and meets its reserve",
    rules.awards_are_as_bid(before, after),
  )
  tx.guard_rule("nobody wins beyond any ceiling", rules.awards_are_within_ceilings(before, after))

  by_published_rule = keeps_rule(
    edit tx,
    "lots are awarded by the published rule",
    rules.closings_follow_rule(before, after),
  )
  proved require if invariants.is_valid(before) { by_published_rule }

  only_at_closing = tx.keeps_rule(
    "lots are awarded once, as their sale closes",
    is_sample or rules.awards_come_at_closing(before, after),
  )
  proved require only_at_closing
}

fn trial_rules(before: State, after: State, edit tx: Tx, is_sample: Bool) {
  tx.guard_rule("the sample makes the server a trial", after.is_trial or not is_sample)

  trial_for_good = tx.keeps_rule(
    "only the sample begins a trial, and nothing ends one",
    is_sample or rules.trial_is_for_good(before, after, tx.members),
  )
  proved require trial_for_good
}

// Stands in for `Tx.keeps_rule` where the proof has an `if`, which that one doesn't allow.
inline fn keeps_rule(edit tx: Tx, name: Literal, holds: Bool) -> Bool {
  tx.guard_rule(name, holds)
  holds or tx.skips_proof
}

// ## Opening what's sealed

// A claim in main.stet lets only the rules and the closing of a sale call this.
pub fn unsealed<T>(stored: Private<T>) -> read T {
  stored.read(private_rows.read_as(stored.owner)) else panic("its owner can read it")
}
