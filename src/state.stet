// What the server saves, and the rules that every change to it has to follow.
import server/members
import server/private_rows { Private }
import server/saved_state
import server/store
import ../share/goods { Goods }
import ../share/measures { Price }
import ../share/settlement { Form }
import ./roles { Role }

// A form shows the message that follows each `where`.
pub type UserName = Text
  where not it.is_blank() and it.char_count() <= 100, "Enter a name of up to 100 characters."

pub type Title = Text
  where not it.is_blank() and it.char_count() <= 80, "Enter a title of up to 80 characters."

// What the secretary announces. Nothing happens by itself at `closes_at`: she closes the bidding.
pub data Notice { title: Title, closes_at: Moment }

pub type Stage = entries | bidding | closed(at: Moment)

pub data Sale { notice: Notice, stage: Stage = :entries }

// The catalog lists a sale's lots in the order of their places, which may have gaps.
pub data Lot { grower_id: Text, place: Int, goods: Goods }

// A buyer's lodged form. Tickets sort in the order that forms were lodged, even within a
// millisecond, and that order breaks ties.
pub data Tender { form: Form, lodged_at: Moment, ticket: Text }

// A lot that has been sold. It has no weight of its own, since a lot only sells whole.
pub data Award { buyer_id: Text, price: Price }

pub type State {
  // By user id. Members are shown these, and not each other's email addresses.
  pub names: store.Table<Text, UserName> = store.Table(),
  pub sales: store.Table<Text, Sale> = store.Table(),  // by id, which puts the oldest first

  // These are by sale id and lot id.
  pub lots: store.Table<(Text, Text), Lot> = store.Table(),
  pub reserves: store.Table<(Text, Text), Private<Price>> = store.Table(),
  pub awards: store.Table<(Text, Text), Award> = store.Table(),

  // By sale id and buyer id.
  pub tenders: store.Table<(Text, Text), Private<Tender>> = store.Table(),
}

pub State is store.Tables

// A sale's lots and their ids, in catalog order.
pub fn State.catalog(self, sale_id: Str) -> List<(Text, Lot)> {
  lots = @lots.all().under(sale_id).map(row => (row.key().1, row.value()))
  lots.sorted_by(((_, lot)) => lot.place)
}

pub fn State.is_anothers_lot(self, user_id: Str, sale_id: Str, lot_id: Str) -> Bool {
  @lots.get((sale_id, lot_id)) is some(lot) and lot.grower_id != user_id
}

fn State.stage_of(self, sale_id: Str) -> Stage? { @sales.get(sale_id)?.stage }

pub const database = saved_state.Database<State>.new()

// Users sign in with an email address that they've shown is theirs. Their session is in a cookie.
pub const store_options: saved_state.Options = saved_state.Options {
  members: members.Options {
    token_transport: :cookie,
    names: :confirmed_emails,
    top_role: Role.secretary.rank(),  // so that a secretary who leaves can be removed by the next
  },
}

pub State is saved_state.Stored {
  keeps_members = true
  keeps_jobs = true
  staff_role = Role.secretary.rank()

  // This runs after every change, whatever made it. If a rule is broken, nothing is saved.
  fn rules(before: State, after: State, edit tx: saved_state.Tx) {
    State { names, sales, lots, reserves, awards, tenders } = after
    is_secretary = tx.role >= Role.secretary.rank()

    only_own_name = names.all_changes(before.names, (member_id, _, _) => member_id == tx.user_id)
    tx.guard_rule("only the secretary names someone else", only_own_name or is_secretary)

    by_secretary = sales.all_changes(before.sales, (_, _, _) => is_secretary)
    kept_by_secretary = tx.keeps_rule("only the secretary runs a sale", by_secretary)
    proved require kept_by_secretary

    in_order = sales.all_changes(before.sales, (_, was, now) => may_follow(was?.stage, now?.stage))
    kept_in_order = tx.keeps_rule("a sale only moves forward", in_order)
    proved require kept_in_order

    during_entries = lots.all_changes(
      before.lots,
      (key, _, _) => before.stage_of(key.0) == :entries,
    ) and reserves.all_changes(before.reserves, (key, _, _) => before.stage_of(key.0) == :entries)
    kept_during_entries = tx.keeps_rule("lots are fixed once bidding opens", during_entries)
    proved require kept_during_entries

    own_lots = lots.all_changes(before.lots, (_, old_lot, new_lot) => {
      may_change_lot(tx.user_id, is_secretary, old_lot, new_lot)
    })

    kept_own_lots = tx.keeps_rule("only its grower changes a lot", own_lots)
    proved require kept_own_lots

    own_reserves = reserves.all_changes(before.reserves, (key, _, reserve) => match reserve {
      some(saved) => saved.owner == tx.user_id and lots.get(key)?.grower_id == tx.user_id
      none => not lots.has(key)
    })

    kept_own_reserves = tx.keeps_rule("only its grower changes a reserve", own_reserves)
    proved require kept_own_reserves

    own_forms = tenders.all_changes(before.tenders, (key, _, tender) => {
      key.1 == tx.user_id and (tender is none or tender?.owner == tx.user_id)
    })

    kept_own_forms = tx.keeps_rule("only its buyer changes a form", own_forms)
    proved require kept_own_forms

    in_time = tenders.all_changes(before.tenders, (key, _, _) => before.stage_of(key.0) == :bidding)
    kept_in_time = tx.keeps_rule("a form changes only while bidding is open", in_time)
    proved require kept_in_time

    on_others_lots = tenders.all_changes(before.tenders, (key, _, stored) => {
      sealed = stored else return true
      prices = unsealed(sealed).form.prices
      prices.all((lot_id, _) => after.is_anothers_lot(sealed.owner, key.0, lot_id))
    })

    kept_on_others_lots = tx.keeps_rule("nobody bids on their own lot", on_others_lots)
    proved require kept_on_others_lots

    at_closing = awards.all_changes(before.awards, (key, _, _) => {
      before.stage_of(key.0) == :bidding and after.stage_of(key.0) is some(:closed(_))
    })

    kept_at_closing = tx.keeps_rule("lots are awarded once, as their sale closes", at_closing)
    proved require kept_at_closing

    // These two are proved of `settle`. Here they're checked again, on the rows that are saved.
    as_bid = awards.all_changes(before.awards, (key, _, _) => after.is_sold_as_bid(key.0, key.1))
    tx.guard_rule("a lot sells at its buyer's price, and meets its reserve", as_bid)

    within_ceilings = sales.all_changes(before.sales, (id, _, _) => after.is_within_ceilings(id))
    tx.guard_rule("nobody wins beyond either ceiling", within_ceilings)
  }
}

// How a sale that has changed may have moved. It's none before it's called, and after it's called
// off. A closed one never changes at all.
table may_follow(was: Stage?, now: Stage?) -> Bool {
  some(:entries) | none                               => true
  none           | some(:entries)                     => true
  some(:entries) | some(:entries) or some(:bidding)   => true
  some(:bidding) | some(:bidding) or some(:closed(_)) => true
  _              | _                                  => false
}

// The secretary may move a lot or strike it, and everything else is for its grower.
fn may_change_lot(user_id: Str, is_secretary: Bool, old_lot: Lot?, new_lot: Lot?) -> Bool {
  match (old_lot, new_lot) {
    (none, _) => new_lot?.grower_id == user_id
    (some(was), none) => was.grower_id == user_id or is_secretary
    (some(was), some(now)) => now.grower_id == was.grower_id
      and (now.goods == was.goods or was.grower_id == user_id)
      and (now.place == was.place or is_secretary)
  }
}

fn State.is_sold_as_bid(self, sale_id: Str, lot_id: Str) -> Bool {
  award = @awards.get((sale_id, lot_id)) else return true
  reserve = @reserves.get((sale_id, lot_id)) else return false
  tender = @tenders.get((sale_id, award.buyer_id)) else return false
  unsealed(tender).form.prices.get(lot_id) == award.price and award.price >= unsealed(reserve)
}

fn State.is_within_ceilings(self, sale_id: Str) -> Bool {
  var kilos = Map<Text, Int>(), rupees = Map<Text, Int>()
  for row in @awards.all().under(sale_id) {
    award = row.value()
    lot = @lots.get(row.key()) else return false
    kilos.get_or_insert(award.buyer_id, 0) += lot.goods.kilos
    rupees.get_or_insert(award.buyer_id, 0) += Int(lot.goods.kilos) * award.price
  }

  @tenders.all().under(sale_id).values().all(tender => {
    ceilings = unsealed(tender).form.ceilings
    (kilos.get(tender.owner) else 0) <= ceilings.kilos
      and (rupees.get(tender.owner) else 0) <= ceilings.rupees
  })
}

// A claim in main.stet lets only the rules and the closing of a sale call this.
pub fn unsealed<T: Copy + Owned>(stored: Private<T>) -> T {
  stored.read(private_rows.read_as(stored.owner)) else panic("its owner can read it")
}
