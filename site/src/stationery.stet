// The association's letterhead and rubber stamp.
import icons { Icon }
import locale
import ./wording

pub view Letterhead(title: Str) {
  <hgroup class="letterhead"><p>{wording.association}</p><h2>{title}</h2></hgroup>
}

pub view Stamp(closed_at: Moment) {
  <p class="stamp">
    <span>"Cardamom Hills"</span>
    <strong>"Settled"</strong>
    <span>{locale.date_time(closed_at)}</span>
  </p>
}

pub view PrintButton() {
  <button class="print screen-only" on.click={Window.print()}>
    <Icon name={icons.printer}/>"Print"
  </button>
}
