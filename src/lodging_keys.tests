// Only its button lodges the tender form.
import test_tabs { css }
import server/scenarios
import ./main { play }
import ./sent_forms { as_first_lodged, tie_for_lot_1 }

with scenarios
with test_tabs

// Enter, alone and with each mix of the four keys that can be held.
fn enters() -> List<Text> {
  var keys: List<Text> = ["enter"]
  for held in ["meta", "alt", "ctrl", "shift"] { keys += keys.map(key => "{held}+{key}") }
  keys
}

test "Shift+Enter doesn't lodge a mistyped price, or cost her a tie" {
  play(() => {
    tie = tie_for_lot_1()
    tab = tie.tab
    tab.type("Price for lot 3", "26300")
    fields: List<Text> = [
      "Price for lot 3",
      "Weight ceiling, in kilos",
      "Spending ceiling, in ₹",
      "Kilos of 8 mm",
      "Show pod size",
      "Show color",
    ]

    for field in fields {
      for key in enters() {
        tab.press_in(field, key)
        expect tab.texts(css(".standing h2")) == ["Changes not lodged"]
      }
    }

    tab.type("Price for lot 3", "2630")
    expect tab.is_visible("Lodged and sealed") and tie.settle() == as_first_lodged
  })
}
