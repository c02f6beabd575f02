// What goes around each of a sale's screens: its title, how far it has got, and its tabs.
import locale
import router
import widgets/tabs
import ../../src/sales { Sale }
import ./figures
import ./layout { Shell }

// A part's name is the end of its address.
table Part | label: Str {
  catalog  | "Catalog"
  lots     | "Your lots"
  desk     | "Secretary's desk"
}

fn parts_of(sale: Sale) -> List<Part> {
  Part.all.filter(part => match part {
    :catalog => true
    :lots => sale.is_grower
    :desk => sale.is_secretary
  })
}

pub view SaleLayout(id: Text, children: view()) at "/sales/{id}" in Shell {
  live sale = await Server.sales.one(id)
  live current = Part.from_name(router.segments().get(2) else "") else :catalog

  fn open(part: Part) {
    if part is :catalog {
      router.push("/sales/{id}")
    } else {
      router.push("/sales/{id}/{part.name}")
    }
  }

  <title>{@sale.notice.title}</title>
  <header class="screen-only">
    <hgroup>
      <h1>{@sale.notice.title}</h1>
      <p>{summary(@sale)}</p>
    </hgroup>
    <Progress sale={@sale}/>
  </header>
  <tabs.Tabs
    id="parts"
    class="screen-only"
    aria-label="Parts of the sale"
    items={parts_of(@sale)}
    selected={@current}
    on.select={open(value)}
  >
    view label(part) { {part.label} }
  </tabs.Tabs>
  <tabs.Panel id="parts" class="stack">children()</tabs.Panel>
}

pub fn summary(sale: Sale) -> Text {
  closing = match sale.stage {
    :closed(at) => "Closed {locale.date_time(at)}"
    else => "Due to close {locale.date_time(sale.notice.closes_at)}"
  }

  "{sale.lot_count.with_noun("lot", "lots")} · {figures.kilos(sale.kilos)} · {closing}"
}

pub view Progress(sale: Sale) {
  <ol class="progress" aria-label="Stage">
    <li aria-current={if sale.stage is :entries { "step" }}>
      "Taking lots"
    </li>
    <li aria-current={if sale.stage is :bidding { "step" }}>
      "Bidding"
    </li>
    <li aria-current={if sale.stage is :closed(_) { "step" }}>
      "Closed"
    </li>
  </ol>
}
