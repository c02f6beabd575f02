// What goes around each of a sale's screens: its title, how far it has got, and its tabs.
import locale
import router
import ../../src/sales { Sale }
import ./figures
import ./layout { Shell }

// A part's name is the end of its address.
pub table Part | label: Str         | label_once_closed: Str {
  catalog      | "Catalog"          | "Winning prices"
  tender       | "Your tender"      | "Your slip"
  lots         | "Your lots"        | "Your statement"
  desk         | "Secretary's desk" | "Register"
}

fn parts_of(sale: Sale) -> List<Part> {
  Part.all.filter(part => match part {
    :catalog => true
    :tender => sale.is_buyer
    :lots => sale.is_grower
    :desk => sale.is_secretary
  })
}

pub fn address_of(sale_id: Str, part: Part) -> Href {
  if part is :catalog { "/sales/{sale_id}" } else { "/sales/{sale_id}/{part.name}" }
}

pub view SaleLayout(id: Text, children: view()) at "/sales/{id}" in Shell {
  live sale = await Server.sales.one(id)
  live current = Part.from_name(router.segments().get(2) else "") else :catalog

  <title>{@sale.notice.title}</title>
  <header class="screen-only">
    <hgroup>
      <h1>{@sale.notice.title}</h1>
      <p>{summary(@sale)}</p>
    </hgroup>
    <Progress sale={@sale}/>
  </header>

  // These are links, since only a link asks before it leaves a form that hasn't been lodged.
  <nav class="parts screen-only" aria-label="Parts of the sale">
    for part in parts_of(@sale) {
      <a href={address_of(id, part)} aria-current={if part == @current { "page" }}>
        if @sale.stage is :closed(_) { {part.label_once_closed} } else { {part.label} }
      </a>
    }
  </nav>
  <div class="stack">children()</div>
}

pub fn summary(sale: Sale) -> Text {
  closing = match sale.stage {
    :closed(at) => "Closed {locale.date_time(at)}"
    else => "Due to close {locale.date_time(sale.notice.closes_at)}"
  }

  "{sale.lot_count.with_noun("lot", "lots")} · {figures.kilos(sale.kilos)} · {closing}"
}

pub view Progress(sale: Sale) {
  <ol class="progress" aria-label="Stage">
    <li aria-current={if sale.stage is :entries { "step" }}>
      "Taking lots"
    </li>
    <li aria-current={if sale.stage is :bidding { "step" }}>
      "Bidding"
    </li>
    <li aria-current={if sale.stage is :closed(_) { "step" }}>
      "Closed"
    </li>
  </ol>
}
