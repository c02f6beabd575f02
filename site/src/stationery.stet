// The association's letterhead, and the stamped paper that a closed sale gives each member.
import icons { Icon }
import locale
import ./wording

pub view Letterhead(title: Str) {
  <hgroup class="letterhead"><p>{wording.association}</p><h2>{title}</h2></hgroup>
}

// A slip, a statement or a register. `particulars` go beside the stamp, and the rest under both.
pub view StampedPaper(title: Str, closed_at: Moment, particulars: view(), children: view()) {
  <article class="paper">
    <button class="print screen-only" on.click={Window.print()}>
      <Icon name={icons.printer}/>"Print"
    </button>
    <Letterhead title={title}/>
    <div class="particulars">
      <div>particulars()</div>
      <p class="stamp">
        <span>"Cardamom Hills"</span>
        <strong>"Settled"</strong>
        <span>{locale.date_time(closed_at)}</span>
      </p>
    </div>
    children()
  </article>
}
