// Only its button lodges the tender form.
import test_tabs { css }
import server/scenarios
import ./main { play }
import ./tenders
import ./helpers/auction { bid, open_sale_of, standing_prices }
import ./helpers/sample_sales { as_first_lodged, tie_for_lot_1 }
import ./helpers/screens { fill_in }
import ./helpers/users { buyer }

with scenarios
with test_tabs

// The key, alone and with each mix of the four that can be held.
fn mixes_of(plain: Text) -> List<Text> {
  var keys: List<Text> = [plain]
  for held in ["meta", "alt", "ctrl", "shift"] { keys += keys.map(key => "{held}+{key}") }
  keys
}

test "Shift+Enter doesn't lodge a mistyped price, or cost her a tie" {
  play(() => {
    tie = tie_for_lot_1()
    tab = tie.tab
    tab.type("Price for lot 3", "26300")
    fields: List<Text> = [
      "Price for lot 3",
      "Weight ceiling, in kilos",
      "Spending ceiling, in ₹",
      "Kilos of 8 mm",
      "Show pod size",
      "Show color",
    ]

    for field in fields {
      for key in mixes_of("enter") {
        tab.press_in(field, key)
        expect tab.texts(css(".standing h2")) == ["Changes not lodged"]
      }
    }

    tab.type("Price for lot 3", "2630")
    expect tab.is_visible("Lodged and sealed") and tie.settle() == as_first_lodged
  })
}

test "no key lodges the form from anywhere but its button, where Enter and Space do" {
  set_time_limit(5m)
  (has_form, plain) = (each(false, true), each("enter", "space"))
  play(() => {
    (sale, asha) = (open_sale_of([50, 60]).id, buyer("asha"))
    if has_form { bid(asha, sale, 60, 200_000, [2_000]) }
    standing = asha.send(Server.tenders.mine(sale))
    tab = asha.open_tab("/sales/{sale}/tender")

    // Tab finds every field on the way to the button, including any that's added later.
    for stops in 0..20 {
      fill_in(tab, "100", "250000", ["2100"])  // One of the stops clears the prices.
      tab.focus("Weight ceiling, in kilos")
      for _ in 0..stops { tab.press("tab") }
      if tab.is_focused(css(".tender button.primary")) { break }

      // Plain Enter moves on, so that comes last.
      for key in reverse mixes_of(plain) { tab.press(key) }
      expect asha.send(Server.tenders.mine(sale)) == standing
    }

    tab.press(plain)
    expect standing_prices(asha, sale) == [2_100, 0]
  })
}
