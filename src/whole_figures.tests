// No figure on a statement, a slip or a register is cut off, or has to be scrolled to.
import test_tabs { BrowserTab, css }
import server/scenarios
import ../share/goods { Goods }
import ./lots { Entry }
import ./main { play }
import ./helpers/auction { bid, call_sale, close_sale, open_sale }
import ./helpers/sample_sales { fresh_sample }
import ./helpers/users { invited, secretary, signed_in }

with scenarios
with test_tabs

const widths: List<Int> = [360, 390, 600, 768, 820, 1_024, 1_100, 1_280]

// The amounts that lie wholly inside their table and the window.
fn amounts_in_view(tab: BrowserTab, within: Str) -> List<Text> {
  (table, page) = (tab.bounding_box(css("{within} .ledger")), tab.bounding_box(css("html")))
  right_edge = min(table.x + table.width, page.width)
  amounts = css("{within} .ledger td > strong")
  (texts, boxes) = (tab.texts(amounts), tab.bounding_boxes(amounts))
  var found = List<Text>()
  for at, box in boxes {
    if box.x + box.width <= right_edge { found.push(texts[at]) }
  }

  found
}

test "a tablet shows what a grower gets, and what the secretary collects and pays out" {
  play(() => {
    sample = fresh_sample()
    statement = sample.lakshmi.open_tab("/sales/{sample.first}/lots")
    register = sample.office.open_tab("/sales/{sample.first}/desk")
    for width in widths {
      statement.resize(width, 900)
      expect amounts_in_view(statement, ".paper") == ["₹2,97,600", "–", "₹1,04,300"]
      register.resize(width, 900)
      expect amounts_in_view(register, ".accounts:first-child")
        == ["₹4,24,480", "₹2,86,130", "₹4,94,120", "₹3,95,500"]
      expect amounts_in_view(register, ".accounts:last-child")
        == ["₹4,18,080", "₹4,01,900", "₹2,86,130", "₹4,94,120"]
    }
  })
}

// ## At every width, and on paper

// These are about the width of the print on A4 and on Letter.
const paper_widths: List<Int> = [680, 718, 740]

// Nothing is wider than what holds it, and no amount has been broken over two lines to fit.
fn check_is_whole(tab: BrowserTab) {
  for part in ["html", ".paper :is(.ledger, td, .verdict, .particulars, .gauge)"] {
    expect not tab.overflows_horizontally(css(part))
  }

  paper = tab.bounding_box(css(".paper"))
  expect tab.bounding_boxes(css("table")).all(box => box.x + box.width <= paper.x + paper.width)
  expect tab.bounding_boxes(css(".ledger td > strong")).all(box => box.height < 24.0)

  // A verdict's words may break anywhere, so it needs room for the longest amount.
  if tab.count(css(".verdict")) > 0 {
    longest = tab.bounding_boxes(css(".ledger td > strong")).map(box => box.width).max() else 0.0
    expect tab.bounding_boxes(css(".verdict span")).all(box => box.width > longest * 1.1)
  }
}

fn check_every_width(tab: BrowserTab) {
  // The layout changes at 640, 768 and 992 px.
  for width in widths
      + [639, 640, 767, 769, 991, 992, 1_920]
      + List.filled_by(27, step => 368 + step * 32) {
    tab.resize(width, 900)
    check_is_whole(tab)
  }

  tab.set_printing(true)
  for width in paper_widths {
    tab.resize(width, 900)
    check_is_whole(tab)
  }
}

test "the sample's statement, slip and register are whole at every width" {
  set_time_limit(3m)
  play(() => {
    sample = fresh_sample()
    (reader, part) = each(
      (sample.lakshmi, "lots"),
      (signed_in("meera@sample.example"), "tender"),
      (sample.office, "desk"),
    )
    check_every_width(reader.open_tab("/sales/{sample.first}/{part}"))
  })
}

// Two growers and two buyers all have the longest name, so the register gives their addresses. Each
// buyer wins all that the highest spending ceiling allows, so the last two lots go unsold.
fn largest_papers() -> List<BrowserTab> {
  (office, name) = (secretary(), "W".repeat(100))
  members = List.filled_by(4, turn => {
    email = "{"w".repeat(60)}{turn}@farm.example"
    invited(name, if turn < 2 { :grower } else { :buyer }, email: email)
  })

  sale = call_sale(office, "W".repeat(80))
  goods = Goods { kilos: 10_000, size: :mm_7_5, color: :pale_yellow, remarks: "W".repeat(120) }
  for lot in 0..22 {
    _ = members[lot / 21].send(Server.lots.enter(sale, Entry { goods, reserve: 100_000 }))
  }

  open_sale(office, sale)
  for buyer in members[2..] {
    prices = List.filled(22, 100_000)
    bid(buyer, sale, 10_000_000, 10_000_000_000, prices, sizes: [(:mm_7_5, 10_000_000)])
  }

  close_sale(office, sale)
  readers = [(members[0], "lots"), (members[2], "tender"), (office, "desk")]
  readers.map(((reader, part)) => reader.open_tab("/sales/{sale}/{part}"))
}

test "so are the largest amounts, beside the longest names, addresses and remarks" {
  set_time_limit(3m)
  play(() => check_every_width(largest_papers()[each(0..3)]))
}
