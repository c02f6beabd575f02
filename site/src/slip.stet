// A buyer's stamped slip, which explains each win, loss and skipped bid.
import locale
import ../../share/totals { Total }
import ../../share/verdicts { Overrun, Verdict }
import ../../src/slips { Slip, SlipLine }
import ./figures { kilos, rupees }
import ./gauges { Gauges }
import ./ledger { Ledger }
import ./pod { Pods }
import ./stationery { StampedPaper }

pub view StampedSlip(sale_title: Str, slip: Slip) {
  live wins = slip.lines.filter(line => line.finding.verdict is :won)
  live won = Total.of(@wins.map(line => (line.lot.goods.kilos, some(line.finding.bid))))
  live columns = [
    ledger.lot_column(),
    ledger.column("pods", "Pod size and color"),
    ledger.column("weight", "Weight", numeric: true),
    ledger.column("bid", "Your price", numeric: true),
    ledger.column("verdict", "What happened"),
    ledger.column("cost", "You pay", numeric: true),
  ]

  <StampedPaper title="Buyer's slip" closed_at={slip.closed_at}>
    view particulars() {
      <p class="muted">"{slip.buyer} · {sale_title}"</p>
      <p class="headline">
        if @won.lots == 0 {
          "You won no lots, and owe nothing."
        } else {
          "You won {figures.total(@won)}."
        }
      </p>
      <p class="muted">"Settled on the form that you lodged {locale.date_time(slip.lodged_at)}."</p>
    }
    <Gauges used={@won} won={@wins.map(line => copy line.lot.goods)} ceilings={slip.ceilings}/>
    <Ledger label="Your bids" ids={slip.lines.map(line => line.lot.id)} columns={@columns}>
      view cell(position, field) {
        line = slip.lines.get(position) else return
        match field {
          "lot" => <span class="lot-number">"{line.lot.number}"</span>
          "pods" => <Pods goods={line.lot.goods}/>
          "weight" => "{kilos(line.lot.goods.kilos)}"
          "bid" => <span class="ink">{rupees(line.finding.bid)}</span>
          "verdict" => <div class="verdict">
            <strong class={tone(line.finding.verdict)}>{heading(line.finding.verdict)}</strong>
            <span>{reason(line)}</span>
          </div>
          else => if line.finding.verdict is :won {
            <strong>{rupees(cost(line))}</strong>
          } else {
            "–"
          }
        }
      }
    </Ledger>
  </StampedPaper>
}

table heading(verdict: Verdict) -> Str {
  :won           => "Won"
  :outbid(_)     => "Outbid"
  :lost_tie      => "Lost a tie"
  :below_reserve => "Below reserve"
  :skipped(_)    => "Skipped"
}

table tone(verdict: Verdict) -> Literal {
  :won        => "success"
  :skipped(_) => "warning"
  else        => "lost"
}

fn cost(line: SlipLine) -> Int { Int(line.lot.goods.kilos) * line.finding.bid }

fn reason(line: SlipLine) -> Text {
  (room, weight) = (line.finding.room, line.lot.goods.kilos)
  match line.finding.verdict {
    :won => {
      (in_weight, in_money) = (kilos(room.kilos - weight), rupees(room.rupees - cost(line)))
      left = match room.size_kilos {
        none => "{in_weight} and {in_money}"
        some(of_size) =>
          "{in_weight}, {in_money} and {kilos(of_size - weight)} of {line.lot.goods.size.label}"
      }

      "Yours, from {line.lot.grower else "its grower"}. That left you room for {left}."
    }
    :outbid(by) => "It sold at {rupees(by)}, which is {rupees(by - line.finding.bid)} a kilo more."
    :lost_tie => "Another buyer wrote the same price, on a form that was lodged before yours."
    :below_reserve => "Your price didn't meet the grower's reserve, and the lot went unsold."
    :skipped(over) => {
      fate = line.lot.price.map(price => "It sold at {rupees(price)}.") else "It went unsold."
      "{overruns(line, over).join(" ")} {fate}"
    }
  }
}

// A sentence for each ceiling that the bid didn't fit.
fn overruns(line: SlipLine, over: Overrun) -> List<Text> {
  (room, weighs) = (line.finding.room, "It weighs {kilos(line.lot.goods.kilos)}")
  var sentences = List<Text>()
  if over.weight {
    sentences.push("{weighs}, and your weight ceiling had {kilos(room.kilos)} left.")
  }

  if over.size and room.size_kilos is some(left) {
    opening = if over.weight { "Your" } else { "{weighs}, and your" }
    sentences.push("{opening} {line.lot.goods.size.label} ceiling had {kilos(left)} left.")
  }

  if over.spending {
    sentences.push(
      "It came to {rupees(cost(line))}, and your spending ceiling had {rupees(room.rupees)} left."
    )
  }

  sentences
}
