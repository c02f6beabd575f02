// No figure on a statement, a slip or a register is cut off, or has to be scrolled to.
import test_tabs { BrowserTab, css }
import server/scenarios
import ./main { play }
import ./offering_again { fresh_sample }

with scenarios
with test_tabs

const widths: List<Int> = [360, 390, 600, 768, 820, 1_024, 1_100, 1_280]

// The amounts that lie wholly inside their table and the window.
fn amounts_in_view(tab: BrowserTab, within: Str) -> List<Text> {
  (table, page) = (tab.bounding_box(css("{within} .ledger")), tab.bounding_box(css("html")))
  right_edge = min(table.x + table.width, page.width)
  amounts = css("{within} .ledger td > strong")
  (texts, boxes) = (tab.texts(amounts), tab.bounding_boxes(amounts))
  var found = List<Text>()
  for at, box in boxes {
    if box.x + box.width <= right_edge { found.push(texts[at]) }
  }

  found
}

test "a tablet shows what a grower gets, and what the secretary collects and pays out" {
  play(() => {
    sample = fresh_sample()
    statement = sample.lakshmi.open_tab("/sales/{sample.first}/lots")
    register = sample.office.open_tab("/sales/{sample.first}/desk")
    for width in widths {
      statement.resize(width, 900)
      expect amounts_in_view(statement, ".paper") == ["₹2,97,600", "–", "₹1,04,300"]
      register.resize(width, 900)
      expect amounts_in_view(register, ".accounts:first-child")
        == ["₹4,24,480", "₹2,86,130", "₹4,94,120", "₹3,95,500"]
      expect amounts_in_view(register, ".accounts:last-child")
        == ["₹4,18,080", "₹4,01,900", "₹2,86,130", "₹4,94,120"]
    }
  })
}
