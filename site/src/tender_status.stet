// What's beside the tender form: whether it's lodged, and what it could come to.
import browser
import calls
import icons { Icon }
import locale
import widgets/dialog
import ../../share/measures { Price }
import ../../share/settlement { Ceilings }
import ../../share/totals { Total }
import ../../share/verdicts { Finding }
import ../../src/catalog { ListedLot }
import ../../src/tenders { Sheet }
import ./figures
import ./gauges { Gauges }
import ./standing { Standing }
import ./wording

pub view StandingNotice(standing: Standing) {
  <div class="standing" role="status">
    match standing.status {
      :sent(_) => {
        <h2 class="warning"><Icon name={icons.send}/>"Sent, not yet answered"</h2>
        <p>"{wording.form_was_sent} If no answer comes, lodge it again to be sure."</p>
      }
      :blank | :begun => {
        <h2 class="warning"><Icon name={icons.pen_line}/>"Not lodged yet"</h2>
        <p>"Your bids count only once you lodge the form."</p>
      }
      :lodged(at) | :changed(at) if not standing.may_bid => {
        <h2 class="warning"><Icon name={icons.lock}/>"You're no longer a buyer"</h2>
        <p>
          "Your form of {locale.date_time(at)} still stands. Until bidding closes you can withdraw it, but not change it."
        </p>
      }
      :changed(at) => {
        <h2 class="warning"><Icon name={icons.pen_line}/>"Changes not lodged"</h2>
        <p>
          "Your form of {locale.date_time(at)} still stands. If you lodge these, forms that are already in will win any tie with yours."
        </p>
      }
      :lodged(at) => {
        <h2 class="success"><Icon name={icons.lock}/>"Lodged and sealed"</h2>
        <p>
          "Lodged {locale.date_time(at)}. Only you can read it, and you can change it until bidding closes."
        </p>
      }
    }
  </div>
}

// `findings` are those of a sale in which nobody outbids her.
pub view Outlook(
  lots: List<ListedLot>,
  prices: Map<Text, Price>,
  ceilings: Ceilings?,
  findings: List<Finding>,
) {
  live asked = Total.of(lots.map(lot => (lot.goods.kilos, prices.get(lot.id))))
  live wins = findings.filter(it => it.verdict is :won)
  live won = winnings(lots, findings)

  <dl class="outlook">
    <dt>"You're bidding on"</dt>
    <dd>
      if @asked.lots == 0 { "Nothing yet" } else { "{figures.total(@asked)}" }
    </dd>
    if ceilings is not none and @asked.lots > 0 {
      <dt>"If every bid is the best, you win"</dt>
      <dd>
        if @won.lots == 0 { "Nothing" } else { "{figures.total(@won)}" }
      </dd>
    }
  </dl>
  if ceilings is some(limits) {
    <Gauges used={@won} won={@wins.map(it => copy lots[it.position].goods)} ceilings={limits}/>
  }
  if @won.lots > 0 and @won.lots < @asked.lots {
    <p class="muted">
      "Lots settle in catalog order. If you lose an early one, its room goes to your later bids."
    </p>
  }
}

fn winnings(lots: [ListedLot], findings: [Finding]) -> Total {
  wins = findings.filter(it => it.verdict is :won)
  Total.of(wins.map(it => (lots[it.position].goods.kilos, some(it.bid))))
}

// On a narrow screen the views above are below the form, so this stays in sight in their place. It
// says only whether the figures on the screen are lodged, which doesn't depend on her role.
pub view Glance(
  standing: Standing,
  lots: List<ListedLot>,
  has_ceilings: Bool,
  findings: List<Finding>,
) {
  var pan = 0.0
  live won = winnings(lots, findings)

  // A phone makes room for its keyboard by panning the page, even what's stuck to the top.
  task follow_pan {
    if not Window.matches_media("(any-pointer: coarse)") { return }
    viewport = window.visual_viewport else return
    loop {
      @pan = viewport.offset_top
      _ = await viewport.next_scroll()
    }
  }

  <div class="glance screen-only" style.--pan="{@pan}px">
    match standing.status {
      :sent(_) => <strong class="warning">"Sent, and may still be lodged"</strong>
      :blank | :begun => <strong class="warning">"Not lodged"</strong>
      :changed(_) => <strong class="warning">"Changes not lodged"</strong>
      :lodged(_) => <strong class="success">"Lodged"</strong>
    }
    <span>
      if not has_ceilings {
        "Set valid ceilings to see what you'd win"
      } else if @won.lots == 0 {
        "You'd win nothing"
      } else {
        "Unopposed, you'd win {figures.total(@won)}"
      }
    </span>
  </div>
}

pub view TenderButtons(standing: Standing, sale_id: Text, sheet: Sheet, on.discard) {
  match standing.lodging {
    :first_form => <button class="primary">"Lodge my form"</button>
    :changes => <button class="primary">"Lodge my changes"</button>
    :nothing => {}
  }
  match standing.status {
    :changed(_) => <button
      type="button"
      on.click={
        form.reset()
        on.discard()
      }
    >
      "Discard my changes"
    </button>
    :lodged(_) => <WithdrawButton sale_id={sale_id} sheet={sheet}/>
    :blank | :begun | :sent(_) => {}
  }
}

view WithdrawButton(sale_id: Text, sheet: Sheet) {
  live decision = calls.deciding_on(sheet)

  fn withdraw() {
    detail =
      "All of your bids in this sale are erased. You can lodge a new form until bidding closes."
    if await dialog.confirm(
      "Withdraw your form?",
      detail,
      accept: "Withdraw it",
      is_destructive: true,
    ) {
      await Server.tenders.withdraw(sale_id, @decision.seen)
    }
  }

  <button type="button" on.click={await withdraw()}>"Withdraw my form"</button>
}
