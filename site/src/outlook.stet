// What the tender form would come to, as it's typed, if nobody outbid her.
import editing { Draft }
import ../../share/goods { PodSize }
import ../../share/measures { Price, WeightCeiling }
import ../../share/settlement { Ceilings, Form }
import ../../share/totals { Total }
import ../../share/verdicts
import ../../src/catalog { ListedLot }
import ../../src/tenders { Entries, Line }
import ./figures
import ./gauges { Gauges }

pub helper preview(lots: List<ListedLot>, entries: Draft<Entries>) {
  pub live prices = prices_in(entries)
  pub live ceilings = ceilings_in(entries)

  live findings = @ceilings.map(limits => {
    weights = lots.map(lot => (lot.id, lot.goods.kilos, lot.goods.size))
    verdicts.explain_unopposed(Form { ceilings: limits, prices: @prices }, weights)
  }) else []

  live wins = @findings.filter(it => it.verdict is :won)
  pub live asked = Total.of(lots.map(lot => (lot.goods.kilos, @prices.get(lot.id))))
  pub live won = Total.of(@wins.map(it => (lots[it.position].goods.kilos, some(it.bid))))
  pub live won_goods = @wins.map(it => copy lots[it.position].goods)

  // These are positions in the catalog.
  pub live skipped =
    Set.of(@findings.filter(it => it.verdict is :skipped(_)).map(it => Int(it.position)))
}

fn prices_in(entries: Draft<Entries>) -> Map<Text, Price> {
  var prices = Map<Text, Price>()
  for line in entries.lines {
    if line.value() is some(Line { lot_id, price: some(price) }) { prices[lot_id] = price }
  }

  prices
}

// It's none while a size's ceiling is invalid too, since a preview that ignored one would mislead.
fn ceilings_in(entries: Draft<Entries>) -> Ceilings? {
  var sizes = Map<PodSize, WeightCeiling>()
  for line in try entries.size_lines.value() {
    if line.max_kilos is some(kilos) { sizes[line.size] = kilos }
  }

  Ceilings { kilos: try entries.max_kilos.value(), rupees: try entries.max_rupees.value(), sizes }
}

pub view Outlook(preview: preview) {
  <dl class="outlook">
    <dt>"You're bidding on"</dt>
    <dd>
      if preview.asked.lots == 0 { "Nothing yet" } else { "{figures.total(preview.asked)}" }
    </dd>
    if preview.ceilings is not none and preview.asked.lots > 0 {
      <dt>"If every bid is the best, you win"</dt>
      <dd>
        if preview.won.lots == 0 { "Nothing" } else { "{figures.total(preview.won)}" }
      </dd>
    }
  </dl>
  if preview.ceilings is some(limits) {
    <Gauges used={preview.won} won={preview.won_goods} ceilings={limits}/>
  }
  if preview.won.lots > 0 and preview.won.lots < preview.asked.lots {
    <p class="muted">
      "Lots settle in catalog order. If you lose an early one, its room goes to your later bids."
    </p>
  }
}

// What one bid comes to, and whether it fits.
pub view Cost(lot: ListedLot, price: Price, ceilings: Ceilings?, is_skipped: Bool) {
  live cost = Int(lot.goods.kilos) * price
  live is_over = ceilings is some(limits)
    and (lot.goods.kilos > limits.kilos
      or @cost > limits.rupees
      or (limits.sizes.get(lot.goods.size) is some(most) and lot.goods.kilos > most))

  <span class="cost">
    <span>{figures.rupees(@cost)}</span>
    if @is_over {
      <small class="danger">"Over your ceiling"</small>
    } else if is_skipped {
      <small class="muted">"If there's room"</small>
    }
  </span>
}
