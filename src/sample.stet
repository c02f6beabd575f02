// Loads the sample into an association that has no sales, buyers or growers yet.
import calls
import server/backend { After, Password, Staff, Tx }
import server/members { Members, PasswordHash }
import server/private_rows { Private }
import ../share/measures { Price }
import ../share/settlement { Form }
import ./closing
import ./roles
import ./sample_data { Member, SampleForm, SampleLot }
import ./state { database, Lot, Notice, Sale, State, Stage, Tender, Title }

export query may_load(_: Staff) -> Bool { is_unused(database.state(), database.members()) }

// Someone who is only invited counts, and so does someone who is disabled.
pub fn is_unused(db: State, roll: Members) -> Bool {
  db.sales.size() == 0 and roll.list().items.all(it => roles.with_rank(it.role) is :secretary)
}

// The secretary chooses the sample members' password, so no server has one that's published.
export mutation load(_: Staff, password: Password) -> After<Sample, ()> {
  After(Sample { password: backend.hash_password(password, database) })
}

pub data Sample { password: PasswordHash }

pub Sample is backend.Change {
  fn save(self, staff: Staff, edit db: State, edit tx: Tx) {
    claim if succeeds { db.is_trial }

    if not is_unused(db, tx.members) {
      fail calls.invalid(
        "The sample can only be loaded while there are no sales, buyers or growers."
      )
    }

    tx.skip_proof()  // See rules.is_loading_sample.
    db.is_trial = true
    ids = Member.all.map(member => add_member(staff, edit db, edit tx, member, @password))
    week_ago = tx.now - 168h
    first = add_sale(edit db, edit tx, "First picking", week_ago, :closed(week_ago))
    fill(edit db, edit tx, ids, first, sample_data.closed_lots, sample_data.closed_forms, week_ago)
    closing.award_lots(edit db, first)

    second = add_sale(edit db, edit tx, "Second picking", tx.now + 48h, :bidding)
    fill(edit db, edit tx, ids, second, sample_data.bidding_lots, sample_data.bidding_forms, tx.now)

    third = add_sale(edit db, edit tx, "Third picking", tx.now + 216h, :entries)
    fill(edit db, edit tx, ids, third, sample_data.entered_lots, [], tx.now)
  }
}

fn add_member(
  staff: Staff,
  edit db: State,
  edit tx: Tx,
  member: Member,
  password: PasswordHash,
) -> Text {
  id = copy members.add_account(edit tx, member.email(), password, database).id
  members.confirm_address(edit tx, id, member.email(), members.as_staff(staff), database)
  members.set_role(edit tx, id, member.role.rank(), members.as_staff(staff), database)
  db.names.insert(id, member.full_name)
  id
}

fn add_sale(edit db: State, edit tx: Tx, title: Title, closes_at: Moment, stage: Stage) -> Text {
  id = tx.new_id()
  db.sales.insert(id, Sale { notice: Notice { title, closes_at }, stage })
  id
}

// `member_ids` is in the order of `Member.all`. The forms are dated an hour apart, before `until`.
fn fill(
  edit db: State,
  edit tx: Tx,
  member_ids: [Text],
  sale_id: Str,
  lots: [SampleLot],
  forms: [SampleForm],
  until: Moment,
) {
  lot_ids = lots.map(_ => tx.new_id())
  for place, lot in lots {
    grower_id = member_ids[Int(lot.grower)]
    db.lots.insert((sale_id, lot_ids[place]), Lot { grower_id, place, goods: lot.goods })
    db.reserves.insert((sale_id, lot_ids[place]), Private(grower_id, lot.reserve))
  }

  for turn, sample in forms {
    var form = Form { ceilings: sample.ceilings, prices: Map() }
    for place, written in sample.prices {
      if Price.of(written) is some(price) { form.prices[lot_ids[place]] = price }
    }

    buyer_id = member_ids[Int(sample.buyer)]
    tender = Tender { form, lodged_at: until - 1h * (forms.size - turn), ticket: tx.new_id() }
    db.tenders.insert((sale_id, buyer_id), Private(buyer_id, tender))
  }
}
