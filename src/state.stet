// What the server saves. rules.stet says how it may change, and access.stet who may see it.
import server/members
import server/private_rows { Private }
import server/saved_state
import server/store
import ../share/goods { Goods }
import ../share/measures { Price }
import ../share/settlement { Form }
import ./invariants { has_closed, has_opened }
import ./offers { Offer }
import ./roles { Role }
import ./rules
import ./trial

// A form shows the message that follows each `where`.
pub type UserName = Text
  where not it.is_blank() and it.char_count() <= 100, "Enter a name of up to 100 characters."

pub type Title = Text
  where not it.is_blank() and it.char_count() <= 80, "Enter a title of up to 80 characters."

// What the secretary announces. Nothing happens by itself at `closes_at`: she closes the bidding.
pub data Notice { title: Title, closes_at: Moment }

pub type Stage = entries | bidding | closed(at: Moment)

pub data Sale { notice: Notice, stage: Stage = :entries }

// The catalog lists a sale's lots in the order of their places, which may have gaps.
pub data Lot { grower_id: Text, place: Int, goods: Goods }

// A buyer's lodged form. Tickets sort in the order that forms were lodged, even within a
// millisecond, and that order breaks ties.
pub data Tender { form: Form, lodged_at: Moment, ticket: Text }

// A lot that has been sold. It has no weight of its own, since a lot only sells whole.
pub data Award { buyer_id: Text, price: Price }

pub type State {
  // By user id. Members are shown these, and not each other's email addresses.
  pub names: store.Table<Text, UserName> = store.Table(),
  pub sales: store.Table<Text, Sale> = store.Table(),  // by id, which puts the oldest first

  // These are by sale id and lot id.
  pub lots: store.Table<(Text, Text), Lot> = store.Table(),
  pub reserves: store.Table<(Text, Text), Private<Price>> = store.Table(),
  pub awards: store.Table<(Text, Text), Award> = store.Table(),

  // By sale id and buyer id.
  pub tenders: store.Table<(Text, Text), Private<Tender>> = store.Table(),

  pub is_trial: Bool = false,  // once the sample has been loaded

  // For the lots that have been offered again, by grower id, sale id and lot id. Each later offer
  // that stands leads to the lot's first, and that to the last that was made. See offers.stet.
  pub first_offers: store.Table<(Text, Text, Text), Offer, store.InMemory, OfferIndexes> =
    store.Table(),
  pub last_made_offers: store.Table<(Text, Text, Text), Offer> = store.Table(),
}

pub State is store.Tables { last_made_offers as "last_offers" }

// Finds a lot's later offers that stand, by its grower's id and its first offer.
pub data OfferIndexes { first: store.Index<(Text, Text, Text)> }

pub OfferIndexes is store.Indexes<(Text, Text, Text), Offer> {
  fn add_keys(edit self, key: (Text, Text, Text), first: Offer) {
    @first.add((key.0, first.0, first.1))
  }
}

pub fn State.remove_lot(edit self, sale_id: Str, lot_id: Str, grower_id: Str) {
  @lots.remove((sale_id, lot_id))
  @reserves.remove((sale_id, lot_id))
  @first_offers.remove((grower_id, sale_id, lot_id))
}

// A sale's lots and their ids, in catalog order.
pub fn State.catalog(self, sale_id: Str) -> List<(Text, Lot)> { catalog_in(@lots, sale_id) }

// This takes just the one table, so that a proof knows that it depends on no other.
fn catalog_in(lots: store.Table<(Text, Text), Lot>, sale_id: Str) -> List<(Text, Lot)> {
  // The code and the rules all rely on this. It has each of the sale's lots once, and no others.
  claim every (id, lot) in result { identical(lots.row((sale_id, id)), some(lot)) }
  claim every id: Text {
    lots.row((sale_id, id)) is none or result.any(it => it.0 == id)
  }

  claim every j, later in result {
    every i in 0..j {
      result[i].0 != later.0 and result[i].1.place <= later.1.place
    }
  }

  listed = lots.all().under(sale_id).to_list().map(((key, lot)) => (copy key.1, copy lot))
  listed.sorted_by(((_, lot)) => lot.place)
}

pub fn State.is_anothers_lot(self, user_id: Str, sale_id: Str, lot_id: Str) -> Bool {
  @lots.get((sale_id, lot_id)) is some(lot) and lot.grower_id != user_id
}

// Whether this member has a form or a lot in the sale.
pub fn State.has_stake(self, user_id: Str, sale_id: Str) -> Bool {
  @tenders.has((sale_id, user_id)) or has_lot_in(@lots, user_id, sale_id)
}

fn has_lot_in(lots: store.Table<(Text, Text), Lot>, user_id: Str, sale_id: Str) -> Bool {
  claim result == any key: (Text, Text) { key.0 == sale_id and lots.row(key)?.grower_id == user_id }

  // The rules call this for each lot that moves, so it makes no list.
  for row in lots.all().under(sale_id) {
    if row.value().grower_id == user_id { return true }
  }

  false
}

// Whether there's neither a lot nor a reserve under this key, or else both, and one grower's.
fn State.reserve_matches_lot(self, key: (Text, Text)) -> Bool {
  @reserves.get(key)?.owner == @lots.get(key)?.grower_id
}

pub const database = saved_state.Database<State>.new()

// Users sign in with an email address that they've shown is theirs. Their session is in a cookie.
pub const store_options: saved_state.Options = saved_state.Options {
  members: members.Options {
    token_transport: :cookie,
    names: :confirmed_emails,
    top_role: Role.secretary.rank(),  // so that a secretary who leaves can be removed by the next
  },
}

pub State is saved_state.Stored {
  keeps_members = true
  keeps_jobs = true
  staff_role = Role.secretary.rank()

  // This runs after every change, whatever made it. If a rule is broken, nothing is saved. Where
  // one ends with `proved require`, no mutation can even try to break it.
  fn rules(before: State, after: State, edit tx: saved_state.Tx) {
    // A new table won't compile until it's listed here, as a reminder to give it rules.
    State {
      names,
      sales,
      lots: _,
      reserves: _,
      awards: _,
      tenders: _,
      is_trial,
      first_offers: _,
      last_made_offers: _,
    } = after

    (user_id, is_secretary) = (copy tx.user_id, tx.role >= Role.secretary.rank())

    only_own_name = names.all_changes(before.names, (member_id, _, _) => member_id == user_id)
    tx.guard_rule("only the secretary names someone else", only_own_name or is_secretary)

    by_secretary = tx.keeps_rule(
      "only the secretary runs a sale",
      sales.all_changes(before.sales, (_, _, _) => is_secretary),
    )
    proved require by_secretary

    // These two follow from the third, but say more plainly what went wrong.
    tx.guard_rule(
      "a lot sells at its buyer's price, and meets its reserve",
      rules.awards_are_as_bid(before, after),
    )
    tx.guard_rule("nobody wins beyond any ceiling", rules.awards_are_within_ceilings(before, after))

    by_the_rule = rules.closings_follow_rule(before, after)
    tx.guard_rule("lots are awarded by the published rule", by_the_rule)

    in_turn = rules.offers_come_in_turn(before, after, user_id)
    tx.guard_rule(
      "only its grower offers a lot again, and only while it can't sell elsewhere",
      in_turn,
    )

    as_it_was = rules.offers_arrive_as_last_unsold(before, after)
    tx.guard_rule("a lot that's offered again arrives as it last went unsold", as_it_was)

    // This rests on the order of the library's ids, which no claim gives, so it's only checked.
    tx.guard_rule(
      "a new offer sorts after the lot's others",
      rules.offers_join_the_back(before, after),
    )

    if not tx.skips_proof {
      // No mutation even tries to break those two rules, or one of the invariants below.
      proved require if invariants.is_valid(before) { invariants.is_valid(after) }
      proved require if invariants.is_valid(before) { by_the_rule }
      proved require if invariants.is_valid(before) and offers.are_in_turn(before) {
        in_turn and as_it_was and offers.are_in_turn(after)
      }
    }

    if rules.is_loading_sample(before, tx) {
      tx.guard_rule("the sample makes the server a trial", is_trial)
      return
    }

    for_good = tx.keeps_rule(
      "only the sample begins a trial, and nothing ends one",
      is_trial == before.is_trial or (is_trial and trial.has_sample(after, tx.members)),
    )
    proved require for_good

    in_order = tx.keeps_rule("a sale only moves forward", rules.sales_move_forward(before, after))
    proved require in_order

    opens_in_time = tx.keeps_rule(
      "bidding opens before its announced closing time",
      rules.bidding_opens_in_time(before, after, tx.now),
    )
    proved require opens_in_time

    fixed_lots = tx.keeps_rule(
      "lots are fixed once bidding opens",
      rules.lots_change_during_entries(before, after),
    )
    proved require fixed_lots

    own_lots = tx.keeps_rule(
      "only its grower changes a lot",
      rules.lots_are_own(before, after, user_id, is_secretary),
    )
    proved require own_lots

    own_reserves = tx.keeps_rule(
      "only its grower changes a reserve",
      rules.reserves_are_own(before, after, user_id),
    )
    proved require own_reserves

    own_forms =
      tx.keeps_rule("only its buyer changes a form", rules.forms_are_own(before, after, user_id))
    proved require own_forms

    in_time = tx.keeps_rule(
      "a form changes only while bidding is open",
      rules.forms_change_during_bidding(before, after),
    )
    proved require in_time

    others_lots =
      tx.keeps_rule("nobody bids on their own lot", rules.bids_are_on_others_lots(before, after))
    proved require others_lots

    by_buyers = tx.keeps_rule("only buyers bid", rules.forms_are_by_buyers(before, after, tx.role))
    proved require by_buyers

    by_growers =
      tx.keeps_rule("only growers enter lots", rules.lots_are_by_growers(before, after, tx.role))
    proved require by_growers

    impartial = tx.keeps_rule(
      "nobody runs a sale that she has a form or a lot in",
      rules.sales_are_run_impartially(before, after, user_id),
    )
    proved require impartial

    // This rests on the order of the library's ids, which no claim gives, so it's only checked.
    tx.guard_rule(
      "a new or changed form goes behind the others",
      rules.forms_join_the_back(before, after),
    )

    once = tx.keeps_rule(
      "lots are awarded once, as their sale closes",
      rules.awards_come_at_closing(before, after),
    )
    proved require once
  }

  // These are true of all the rows, including the sample's. A new release tests them as it starts.
  fn invariants(before: State, after: State, edit checks: saved_state.Checks) {
    State {
      names: _,
      sales,
      lots,
      reserves,
      awards,
      tenders,
      is_trial: _,
      first_offers: _,
      last_made_offers: _,
    } = after

    in_sales = lots.all_changes(before.lots, (key, _, lot) => lot is none or sales.has(key.0))
      and sales.all_changes(before.sales, (id, _, _) => sales.has(id) or lots.count_under(id) == 0)
    checks.guard_rule("every lot is in a sale", in_sales)

    have_reserves = lots.all_changes(before.lots, (key, _, _) => after.reserve_matches_lot(key))
      and reserves.all_changes(before.reserves, (key, _, _) => after.reserve_matches_lot(key))
    checks.guard_rule("every lot has a reserve, which is its grower's", have_reserves)

    under_buyers = tenders.all_changes(before.tenders, (key, _, tender) => {
      tender is none or tender?.owner == key.1
    })

    checks.guard_rule("every form is saved under its buyer", under_buyers)

    in_opened_sales = tenders.all_changes(before.tenders, (key, _, tender) => {
      tender is none or has_opened(sales.get(key.0)?.stage)
    })
      and sales.all_changes(before.sales, (id, _, sale) => {
        has_opened(sale?.stage) or tenders.count_under(id) == 0
      })

    checks.guard_rule("every form is in a sale whose bidding has opened", in_opened_sales)

    of_closed_lots = awards.all_changes(before.awards, (key, _, award) => {
      award is none or (lots.has(key) and has_closed(sales.get(key.0)?.stage))
    })
      and lots.all_changes(before.lots, (key, _, _) => lots.has(key) or not awards.has(key))
      and sales.all_changes(before.sales, (id, _, sale) => {
        has_closed(sale?.stage) or awards.count_under(id) == 0
      })

    checks.guard_rule("every award is of a lot in a closed sale", of_closed_lots)

    proved require if invariants.is_valid(before) and checks.have_passed() {
      invariants.is_valid(after)
    }
  }
}

// A claim in main.stet lets only the rules and the closing of a sale call this.
pub fn unsealed<T>(stored: Private<T>) -> read T {
  stored.read(private_rows.read_as(stored.owner)) else panic("its owner can read it")
}
