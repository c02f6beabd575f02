// Whether a buyer has sent a form that could still be lodged. No screen may then say that her form
// is lodged, or that it isn't.
import drafts
import json { Json }
import storage
import ../../src/tenders
import ./sale_layout

// The sales in which the page gave up on a form without hearing what became of it, each with the
// time of the form that stood.
data Unanswered { by_sale: Map<Text, Moment> = Map() }

Unanswered is Json

// It's noted if no form stood, so that the first to be lodged counts as a later one.
const before_any_form = Moment.epoch()

// It's kept on the device, since the page may load again at any link.
live unanswered = storage.slot("unanswered forms", Unanswered {})

// Another page is another tab, or this one before it was reloaded.
pub type Sender = this_page | another_page

// It's none unless a form is in doubt.
pub fn sender_of(sale_id: Str) -> Sender? {
  is_from_another = drafts_of(sale_id).any(draft => match draft.status {
    :sending | :checking | :may_be_saved | :sending_elsewhere => true
    :editing | :restored | :not_saved | :elsewhere => false
  })

  if is_from_another { return :another_page }
  is_on_its_way = Server.tenders.lodge.pending.any(call => call.args.sale_id == sale_id)
  if is_on_its_way or @unanswered.value.by_sale.has(sale_id) { :this_page } else { none }
}

pub fn is_in_doubt(sale_id: Str) -> Bool { sender_of(sale_id) is not none }

// What's kept on the device of her form for this sale, by this tab or any other.
pub fn drafts_of(sale_id: Str) -> List<drafts.Summary> {
  path = "{sale_layout.address_of(sale_id, :tender)}"
  drafts.all.filter(it => it.path == path)
}

pub fn note_unanswered(sale_id: Text, lodged_at: Moment?) {
  @unanswered.change(it => it.by_sale[sale_id] = lodged_at else before_any_form)
}

pub fn note_answered(sale_id: Text) {
  if not @unanswered.value.by_sale.has(sale_id) { return }
  @unanswered.change(it => _ = it.by_sale.swap_remove(sale_id))
}

// Goes beside a form that's in doubt, and notices when one that went unanswered no longer is.
pub view AwaitingOutcome(sale_id: Text, lodged_at: Moment?) {
  // Once a later form stands, an unanswered one has either been lodged or would be refused.
  task see_later_form {
    run while (lodged_at, @unanswered.value.by_sale.get(sale_id)) is (some(at), some(earlier))
      and at > earlier

    note_answered(sale_id)
  }

  // A draft keeps this status while it's sent again, so only its coming is news.
  task hear_of_cancellation {
    run while drafts_of(sale_id).any(draft => draft.status is :not_saved)

    note_answered(sale_id)
  }
}
