// A buyer's tender form, which she may lodge, change and withdraw while bidding is open.
import calls { Edit, Seen }
import server/backend { Tx, User }
import server/private_rows { Private }
import ../share/goods { PodSize }
import ../share/measures { Price, SpendingCeiling, WeightCeiling }
import ../share/settlement { Ceilings, Form }
import ./access
import ./fairness { Listing }
import ./invariants { is_valid }
import ./roles { Role }
import ./state { State, Tender, unsealed }

// A blank price means no bid.
pub data Line { key lot_id: Text, price: Price? }

// A blank means that the size has no limit of its own.
pub data SizeLine { key size: PodSize, max_kilos: WeightCeiling? }

// What's written on the form. The ceilings are blank until it's first lodged.
pub data Entries {
  max_kilos: WeightCeiling?,
  max_rupees: SpendingCeiling?,
  lines: List<Line>,

  // The default is what a page from before there were size ceilings is taken to have sent.
  size_lines: List<SizeLine> = PodSize.all.map(size => SizeLine { size, max_kilos: none }),
}

// The form that stands, or a blank one. It has a line for each lot, in catalog order, and one for
// every pod size, even those that aren't in the catalog.
pub data Sheet { entries: Entries, lodged_at: Moment? }

export query mine(user: User, db: State, sale_id: Text) -> Sheet {
  claim succeeds == (db.sales.row(sale_id) is not none)

  // She's shown the ceilings and the prices that she'll be held to.
  claim if succeeds and db.tenders.row((sale_id, user.id)) is some(stored) and is_valid(db) {
    shows(result.entries, unsealed(stored).form, db.catalog(sale_id))
  }

  sheet_of(db, user, sale_id)
}

fn sheet_of(db: State, user: User, sale_id: Str) -> Sheet {
  sale = access.sale(db, user, sale_id)
  tender = access.own_tender(db, user, sale_id)
  lots = if sale.stage is :entries { [] } else { db.catalog(sale_id) }
  entries = Entries {
    max_kilos: tender?.form.ceilings.kilos,
    max_rupees: tender?.form.ceilings.rupees,
    lines: lots.map(((lot_id, _)) => Line { lot_id, price: tender?.form.prices.get(lot_id) }),
    size_lines: PodSize.all.map(size => SizeLine {
      size,
      max_kilos: tender?.form.ceilings.sizes.get(size),
    }),
  }

  Sheet { entries, lodged_at: tender?.lodged_at }
}

// The whole form replaces the earlier one, or else none of it does.
export mutation lodge(
  user: User,
  edit db: State,
  edit tx: Tx,
  sale_id: Text,
  change: Edit<Entries>,
) -> Entries {
  // Unless her screen is out of date, just a buyer's sound form is accepted, and only during
  // bidding. It then stands as she wrote it.
  claim if sheet_of(old db, user, sale_id) returns sheet
      and change.over(sheet.entries) returns written {
    is_allowed = (old db).sales.row(sale_id)?.stage == :bidding and user.role < Role.grower.rank()
    succeeds == (is_allowed and is_sound(old db, user.id, sale_id, written))
      and if succeeds { stands_as_written(db, user.id, sale_id, written) }
  }

  claim leaves_other_forms(old db, db, user.id, sale_id)

  check_takes_forms(db, user, sale_id)
  access.check_is_buyer(user)
  entries = change.over(sheet_of(db, user, sale_id).entries)
  form = Form {
    ceilings: ceilings_in(db.catalog(sale_id), entries),
    prices: prices_in(db, user, sale_id, entries),
  }

  // Lodging the same form again mustn't cost her her place in a tie.
  if access.own_tender(db, user, sale_id)?.form != form {
    tender = Tender { form, lodged_at: tx.now, ticket: tx.new_id() }
    db.tenders.put((sale_id, user.id), Private(user.id, tender))
  }

  prove stands_as_written(db, user.id, sale_id, entries)
  sheet_of(db, user, sale_id).entries
}

export mutation withdraw(user: User, edit db: State, sale_id: Text, seen: Seen<Sheet>) {
  // Unless her screen is out of date, she can withdraw until bidding closes, and then has no bids.
  claim if sheet_of(old db, user, sale_id) returns sheet and seen.value == sheet {
    succeeds == ((old db).sales.row(sale_id)?.stage == :bidding)
  }

  claim if succeeds { db.tenders.row((sale_id, user.id)) is none }
  claim leaves_other_forms(old db, db, user.id, sale_id)

  check_takes_forms(db, user, sale_id)
  seen.check_unchanged(sheet_of(db, user, sale_id))
  db.tenders.remove((sale_id, user.id))
}

fn check_takes_forms(db: State, user: User, sale_id: Str) {
  match access.sale(db, user, sale_id).stage {
    :bidding => {}
    :entries => fail calls.invalid("Bidding hasn't opened yet.")
    :closed(_) if access.has_lodged(db, user, sale_id) => fail calls.invalid(
      "Bidding has closed, so this change was refused. Your earlier form stands."
    )
    :closed(_) => fail calls.invalid("Bidding has closed, so this form was refused.")
  }
}

fn ceilings_in(catalog: [Listing], entries: Entries) -> Ceilings {
  kilos = entries.max_kilos else fail calls.invalid("Set a weight ceiling.", field: "max_kilos")
  rupees =
    entries.max_rupees else fail calls.invalid("Set a spending ceiling.", field: "max_rupees")
  Ceilings { kilos, rupees, sizes: sizes_in(catalog, entries.size_lines) }
}

fn sizes_in(catalog: [Listing], lines: [SizeLine]) -> Map<PodSize, WeightCeiling> {
  claim succeeds == are_size_ceilings(catalog, lines)
  claim if succeeds { are_sizes_of(lines, result) }

  var sizes = Map<PodSize, WeightCeiling>()
  for at, line in lines {
    invariant are_size_ceilings(catalog, lines[..at]) and are_sizes_of(lines[..at], sizes)

    kilos = line.max_kilos else continue
    if not catalog.any(((_, lot)) => lot.goods.size == line.size) {
      fail calls.invalid(
        "This sale has no {line.size.label} lots, so that size can't have a ceiling."
      )
    }

    if sizes.has(line.size) {
      fail calls.invalid("The form has two ceilings for one pod size.")
    }

    sizes[line.size] = kilos
  }

  sizes
}

fn prices_in(db: State, user: User, sale_id: Str, entries: Entries) -> Map<Text, Price> {
  claim if succeeds {
    every lot_id, _ in result { db.is_anothers_lot(user.id, sale_id, lot_id) }
  }

  claim succeeds
    == (are_bids(db, user.id, sale_id, entries.lines)
      and entries.lines.any(it => it.price is not none))
  claim if succeeds { are_prices_of(entries.lines, result) }

  var prices = Map<Text, Price>()
  for at, line in entries.lines {
    invariant are_bids(db, user.id, sale_id, entries.lines[..at])
      and are_prices_of(entries.lines[..at], prices)
    invariant every lot_id, _ in prices { db.is_anothers_lot(user.id, sale_id, lot_id) }

    price = line.price else continue
    access.check_may_bid_on(db, user, sale_id, line.lot_id)
    if prices.has(line.lot_id) { fail calls.invalid("The form has two prices for one lot.") }
    prices[line.lot_id] = price
  }

  if prices.is_empty() { fail calls.invalid("Write a price for at least one lot.") }
  prices
}

// ## For the claims

spec fn shows(entries: Entries, form: Form, catalog: [Listing]) -> Bool {
  entries.max_kilos == form.ceilings.kilos
    and entries.max_rupees == form.ceilings.rupees
    and are_sizes_of(entries.size_lines, form.ceilings.sizes)
    and entries.lines.size == catalog.size
    and every i, line in entries.lines {
      line.lot_id == catalog[i].0 and line.price == form.prices.get(catalog[i].0)
    }
}

// No other form changes, even hers in another sale, which `State.rules` would allow.
spec fn leaves_other_forms(before: State, after: State, user_id: Str, sale_id: Str) -> Bool {
  every key: (Text, Text) {
    (key.0 == sale_id and key.1 == user_id)
      or identical(after.tenders.row(key), before.tenders.row(key))
  }
}

// It has both total ceilings, and at least one price.
spec fn is_sound(db: State, user_id: Str, sale_id: Str, entries: Entries) -> Bool {
  entries.max_kilos is not none
    and entries.max_rupees is not none
    and are_size_ceilings(db.catalog(sale_id), entries.size_lines)
    and entries.lines.any(line => line.price is not none)
    and are_bids(db, user_id, sale_id, entries.lines)
}

// Each is for a pod size in the catalog, and no size has two.
spec fn are_size_ceilings(catalog: [Listing], lines: [SizeLine]) -> Bool {
  every j, line in lines {
    if line.max_kilos is not none {
      catalog.any(lot => lot.1.goods.size == line.size)
        and every i in 0..j { lines[i].max_kilos is none or lines[i].size != line.size }
    }
  }
}

// Each price is for someone else's lot in this sale, and no lot has two.
spec fn are_bids(db: State, user_id: Str, sale_id: Str, lines: [Line]) -> Bool {
  every j, line in lines {
    if line.price is not none {
      db.is_anothers_lot(user_id, sale_id, line.lot_id)
        and every i in 0..j { lines[i].price is none or lines[i].lot_id != line.lot_id }
    }
  }
}

spec fn stands_as_written(db: State, user_id: Str, sale_id: Str, entries: Entries) -> Bool {
  stored = db.tenders.row((sale_id, user_id)) else return false
  form = unsealed(stored).form
  entries.max_kilos == form.ceilings.kilos
    and entries.max_rupees == form.ceilings.rupees
    and are_sizes_of(entries.size_lines, form.ceilings.sizes)
    and are_prices_of(entries.lines, form.prices)
}

spec fn are_sizes_of(lines: [SizeLine], sizes: Map<PodSize, WeightCeiling>) -> Bool {
  (every line in lines {
    line.max_kilos is none or sizes.get(line.size) == line.max_kilos
  }) and every size, kilos in sizes { lines.any(it => it.size == size and it.max_kilos == kilos) }
}

spec fn are_prices_of(lines: [Line], prices: Map<Text, Price>) -> Bool {
  (every line in lines { line.price is none or prices.get(line.lot_id) == line.price })
    and every lot_id, price in prices { lines.any(it => it.lot_id == lot_id and it.price == price) }
}
