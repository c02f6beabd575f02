import random
import test_tabs { BrowserTab, css, role }
import server/scenarios
import ../share/goods { Color, PodSize }
import ./lots
import ./main { play }
import ./helpers/auction { bid, call_sale, close_sale, open_sale }
import ./helpers/sample_sales { fresh_sample }
import ./helpers/users { buyer, grower, secretary, signed_in }

with scenarios

// The numbers of the lots that the search leaves on the screen.
fn found(tab: BrowserTab, typed: Str) -> List<Int> {
  tab.type("Search", typed)
  tab.texts(css("tbody .lot-number")).map(number => number.to_int() else panic("it's a number"))
}

test "the search finds the lots that have what was typed, and no others" with test_tabs {
  play(() => {
    office = fresh_sample().office
    tab = signed_in("senthil@sample.example").open_tab("/")
    tab.click("First picking")
    for typed in ["8 mm", "8mm"] { expect found(tab, typed) == [1, 6] }
    expect found(tab, "7 mm") == [3, 5, 10]
    for typed in ["62 kg", "2860", "2,860"] { expect found(tab, typed) == [1] }
    for typed in ["UNSOLD", "organic 8 mm"] { expect found(tab, typed) == [6] }
    for typed in ["8 kg", "Thomas"] { expect found(tab, typed) == [] }

    desk = office.open_tab(tab.address())
    expect found(desk, "Thomas") == [1, 4, 10]
  })
}

test "the search works with the filters, the order and the choice of columns" with test_tabs {
  play(() => {
    tab = fresh_sample().office.open_tab("/")
    tab.click("First picking")
    tab.click(role(:button, "Weight"))
    expect found(tab, "Thomas") == [10, 1, 4]
    tab.click("Filter by Color")
    tab.click(role(:checkbox, "Deep green"))
    expect found(tab, "Thomas") == [1, 4] and found(tab, "7 mm") == []
    expect tab.is_visible("Try other words, or fewer filters.")
    expect found(tab, "8 kg") == [] and tab.is_visible("Try other words, or fewer filters.")
    tab.click("Clear filters")
    expect tab.value("Search") == "" and tab.count(css("tbody .lot-number")) == 10

    tab.click("Columns")
    tab.click(role(:checkbox, "Grower"))
    expect found(tab, "Thomas") == [] and found(tab, "8 mm") == [6, 1]
  })
}

// ## Drawn searches, against a reader who goes by the cells on the screen

type Wanted = word(Str) | number(Str) | weight(Str) | pod_size(Str)

// Many of these are part of another, or are both a weight and a pod size.
const figures: [Str] = [
  "1", "2", "5", "6", "6.5", "7", "7.5", "8", "12", "48", "200", "1,200", "2,000", "2,048",
]

// Some are shown only to some members, or only after closing. The last are never shown.
const words: [Str] = [
  "green", "deep", "Pale", "organ", "sacks", "unsold", "yours", "won", "gopi", "gita", "asha",
  "mm_", "deep_green",
]

fn draw_wanted(edit rng: random.Rng) -> Wanted {
  figure = figures[rng.below(figures.size)]
  match rng.below(5) {
    0 => :number(figure)
    1 => :weight(figure)
    2 => :pod_size(figure)
    else => :word(words[rng.below(words.size)])
  }
}

fn as_typed(wanted: Wanted, edit rng: random.Rng) -> Text {
  gap = if rng.chance(0.5) { " " } else { "" }
  var text = match wanted {
    :word(plain) | :number(plain) => Text(plain)
    :weight(figure) => "{figure}{gap}kg"
    :pod_size(figure) => "{figure}{gap}mm"
  }

  if rng.chance(0.5) { text = text.replace(",", "") }
  if rng.chance(0.5) { text.upper_ascii() } else { text }
}

fn is_in_row(wanted: Wanted, cells: [Text]) -> Bool {
  match wanted {
    :word(word) => cells.any(cell => cell.lower_ascii().contains(word.lower_ascii()))
    :number(figure) => cells.any(cell => cell.replace("₹", "").words().list().has(figure))
    :weight(figure) => cells[1] == "{figure} kg"
    :pod_size(figure) => cells[2] == "{figure} mm"
  }
}

test "any search finds just the rows that show it, for each member and stage" with test_tabs {
  set_time_limit(3m)
  (reader, is_closed) = (each(0..3), each(false, true))
  play(() => {
    var rng = random.new(reader * 2 + Int(is_closed))
    (office, growers, asha) = (secretary(), [grower("gopi"), grower("gita")], buyer("asha"))
    sale = call_sale(office)
    remarks: [Str] = ["", "Organic", "2 sacks of 48 kg", "Some are 8 mm", "Grown at 1,200 m"]
    for kilos in [1, 2, 6, 7, 8, 12, 48, 48, 200, 1_200, 2_000, 2_048] {
      goods = Goods {
        kilos,
        size: PodSize.all[rng.below(PodSize.all.size)],
        color: Color.all[rng.below(Color.all.size)],
        remarks: remarks[rng.below(remarks.size)],
      }

      _ = growers[rng.below(2)].send(Server.lots.enter(sale, lots.Entry { goods, reserve: 100 }))
    }

    open_sale(office, sale)
    prices = List.filled_by(12, i => [0, 200, 1_200, 2_048][i % 4])
    bid(asha, sale, 10_000, 100_000_000, prices)
    if is_closed { close_sale(office, sale) }

    tab = [office, copy growers[0], asha][reader].open_tab("/sales/{sale}")
    rows = List.filled_by(12, i => tab.texts(css("tbody tr:nth-child({i + 1}) > *")))
    for _ in 0..150 {
      search = List.filled_by(rng.between(1, 2), _ => draw_wanted(edit rng))
      typed = search.map(wanted => as_typed(wanted, edit rng)).join(" ")
      shown = rows.filter(cells => search.all(wanted => is_in_row(wanted, cells)))
      expect (typed, found(tab, typed).map(n => "{n}"))
        == (typed, shown.map(cells => copy cells[0]))
    }
  })
}
