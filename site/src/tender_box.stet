// The secretary's desk while bidding is open. All that she can see is how many forms are in.
import calls
import icons { Icon }
import locale
import widgets/dialog
import ../../src/desk
import ../../src/sales { Sale }

pub view TenderBox(sale: Sale, form_count: Int, may_close: Bool) {
  live decision = calls.deciding_on(sale.notice)

  fn close_bidding() {
    var detail =
      "Every lot settles at once, and no form can change afterward. This can't be undone."
    if Clock.now() < sale.notice.closes_at {
      detail = "It's early: members were told {locale.date_time(sale.notice.closes_at)}. {detail}"
    }

    if await dialog.confirm(
      "Close bidding?",
      detail,
      accept: "Close and settle",
      is_destructive: true,
    ) {
      await Server.desk.close_bidding(sale.id, @decision.seen)
    }
  }

  <div class="card tender-box">
    <div class="seal"><Icon name={icons.lock}/></div>
    <h2>"{form_count.with_noun("sealed form", "sealed forms")} in the box"</h2>
    <p class="muted">
      "Only its buyer can read a form. When bidding is closed, the lots settle in catalog order, and each buyer gets a stamped slip."
    </p>
    if may_close {
      <button class="primary" on.click={await close_bidding()}>"Close bidding"</button>
    }
  </div>
}
