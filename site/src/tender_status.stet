// What the tender form says of where it stands, and the buttons that go with that.
import browser
import calls
import icons { Icon }
import locale
import widgets/dialog
import ../../src/tenders { Sheet }
import ./figures
import ./outlook
import ./standing { Standing }
import ./wording

pub view StandingNotice(standing: Standing) {
  <div class="standing" role="status">
    match standing.status {
      :sent(_) => {
        <h2 class="warning"><Icon name={icons.send}/>"Sent, not yet answered"</h2>
        <p>"{wording.form_was_sent} If no answer comes, lodge it again to be sure."</p>
      }
      :blank | :begun => {
        <h2 class="warning"><Icon name={icons.pen_line}/>"Not lodged yet"</h2>
        <p>"Your bids count only once you lodge the form."</p>
      }
      :lodged(at) | :changed(at) if not standing.may_bid => {
        <h2 class="warning"><Icon name={icons.lock}/>"You're no longer a buyer"</h2>
        <p>
          "Your form of {locale.date_time(at)} still stands. Until bidding closes you can withdraw it, but not change it."
        </p>
      }
      :changed(at) => {
        <h2 class="warning"><Icon name={icons.pen_line}/>"Changes not lodged"</h2>
        <p>
          "Your form of {locale.date_time(at)} still stands. If you lodge these, forms that are already in will win any tie with yours."
        </p>
      }
      :lodged(at) => {
        <h2 class="success"><Icon name={icons.lock}/>"Lodged and sealed"</h2>
        <p>
          "Lodged {locale.date_time(at)}. Only you can read it, and you can change it until bidding closes."
        </p>
      }
    }
  </div>
}

// On a narrow screen the notice and the outlook are below the form, so this stays in sight in their
// place. It says only whether the figures on the screen are lodged, which doesn't depend on her
// role.
pub view Glance(standing: Standing, preview: outlook.preview) {
  var pan = 0.0

  // A phone makes room for its keyboard by panning the page, even what's stuck to the top.
  task follow_pan {
    if not Window.matches_media("(any-pointer: coarse)") { return }
    viewport = window.visual_viewport else return
    loop {
      @pan = viewport.offset_top
      _ = await viewport.next_scroll()
    }
  }

  <div class="glance screen-only" style.--pan="{@pan}px">
    match standing.status {
      :sent(_) => <strong class="warning">"Sent, and may still be lodged"</strong>
      :blank | :begun => <strong class="warning">"Not lodged"</strong>
      :changed(_) => <strong class="warning">"Changes not lodged"</strong>
      :lodged(_) => <strong class="success">"Lodged"</strong>
    }
    <span>
      if preview.ceilings is none {
        "Set valid ceilings to see what you'd win"
      } else if preview.won.lots == 0 {
        "You'd win nothing"
      } else {
        "Unopposed, you'd win {figures.total(preview.won)}"
      }
    </span>
  </div>
}

pub view TenderButtons(standing: Standing, sale_id: Text, sheet: Sheet, on.discard) {
  match standing.lodging {
    :first_form => <button class="primary">"Lodge my form"</button>
    :changes => <button class="primary">"Lodge my changes"</button>
    :nothing => {}
  }
  match standing.status {
    :changed(_) => <button
      type="button"
      on.click={
        form.reset()
        on.discard()
      }
    >
      "Discard my changes"
    </button>
    :lodged(_) => <WithdrawButton sale_id={sale_id} sheet={sheet}/>
    :blank | :begun | :sent(_) => {}
  }
}

view WithdrawButton(sale_id: Text, sheet: Sheet) {
  live decision = calls.deciding_on(sheet)

  fn withdraw() {
    detail =
      "All of your bids in this sale are erased. You can lodge a new form until bidding closes."
    if await dialog.confirm(
      "Withdraw your form?",
      detail,
      accept: "Withdraw it",
      is_destructive: true,
    ) {
      await Server.tenders.withdraw(sale_id, @decision.seen)
    }
  }

  <button type="button" on.click={await withdraw()}>"Withdraw my form"</button>
}
