// Narrowing the tender form, and pricing many lots at once.
import test_tabs { BrowserTab, css }
import server/scenarios { wait }
import ./lots
import ./main { play }
import ./tenders
import ./helpers/auction {
  bid, call_sale, close_sale, enter_lot, open_graded_sale, open_sale, open_sale_of, standing_prices,
  standing_sizes,
}
import ./helpers/screens { column, fill_in, kept_drafts }
import ./helpers/users { buyer, give_role, grower, secretary }

with scenarios
with test_tabs

fn narrow(tab: BrowserTab, size: Str, color: Str = "Any color") {
  tab.type("Show pod size", size)
  tab.type("Show color", color)
}

fn write(tab: BrowserTab, price: Str) {
  tab.type("One price, in ₹ a kilo", price)
  tab.click("Write on blank lots shown")
}

fn typed_prices(tab: BrowserTab) -> List<Text> {
  column(tab, 1).map(number => tab.value("Price for lot {number}"))
}

test "narrowing only hides lots, whose prices still count and are lodged" {
  play(() => {
    (sale, meera) = (open_graded_sale().id, buyer("meera"))
    tab = meera.open_tab("/sales/{sale}/tender")
    narrow(tab, "Any size", color: "Green")
    expect column(tab, 1) == ["2", "3", "4"]
    expect tab.is_visible("Showing 3 of 6 lots. No priced lots are hidden.")
    narrow(tab, "Any size")
    fill_in(tab, "100", "700000", ["2900", "2950"])

    narrow(tab, "7 mm", color: "Green")
    expect column(tab, 1) == ["3"] and tab.value("Price for lot 3") == ""
    tab.type("Price for lot 3", "2200")
    expect tab.is_visible("Showing 1 of 6 lots. 2 priced lots are hidden, and still count.")
    expect tab.texts(css(".cost > *")) == ["₹1,76,000", "If there's room"]
    expect tab.texts(css(".outlook dd"))
      == ["3 lots, 190 kg for ₹4,97,500", "1 lot, 60 kg for ₹1,74,000"]

    narrow(tab, "6 mm", color: "Green")
    expect tab.is_visible("No lot has that size and color.")
    tab.click("Lodge my form")
    expect standing_prices(meera, sale) == [2_900, 2_950, 2_200, 0, 0, 0]
    narrow(tab, "8 mm")
    expect tab.is_visible("Lodged and sealed") and tab.value("Price for lot 2") == "2950"
    expect tab.is_visible("Showing 3 of 6 lots. 1 priced lot is hidden, and still counts.")
  })
}

test "Enter moves to the next lot shown" {
  play(() => {
    tab = buyer("meera").open_tab("/sales/{open_graded_sale().id}/tender")
    narrow(tab, "7 mm")
    tab.press_in("Kilos of 6 mm", "enter")
    expect tab.is_focused("Price for lot 3")
    narrow(tab, "8 mm")
    tab.press_in("Price for lot 2", "enter")
    expect tab.is_focused("Price for lot 4")
    tab.press("enter")
    expect tab.is_focused("Price for lot 4") and tab.is_visible("Not lodged yet")
  })
}

test "a hidden lot whose price stops the lodging is brought into view, with the reason" {
  play(() => {
    (sale, meera) = (open_graded_sale().id, buyer("meera"))
    bid(meera, sale, 60, 200_000, [2_800])
    tab = meera.open_tab("/sales/{sale}/tender")
    tab.type("Price for lot 6", "0")
    narrow(tab, "8 mm")
    tab.click("Lodge my changes")
    wait(1s)
    expect tab.is_focused("Price for lot 6")
    expect tab.texts(css("tr:has(#price-6) .field-error"))
      == ["Enter whole rupees a kilo, from 1 to 1,00,000."]
    expect standing_prices(meera, sale) == [2_800, 0, 0, 0, 0, 0]
  })
}

test "so is one whose price she has also changed on another device" {
  play(() => {
    (sale, meera) = (open_graded_sale().id, buyer("meera"))
    bid(meera, sale, 60, 200_000, [2_800, 0, 0, 0, 0, 1_500])
    tab = meera.open_tab("/sales/{sale}/tender")
    tab.type("Price for lot 6", "1600")
    narrow(tab, "8 mm")

    // The page hears of the other change before she presses, or else from the refusal.
    is_overtaken = each(false, true)
    if is_overtaken {
      tab.set_network(:late_request(1s))
      tab.click("Lodge my changes")
    }

    bid(meera, sale, 60, 200_000, [2_800, 0, 0, 0, 0, 1_700])
    wait(5s)
    tab.set_network(:ok)
    if not is_overtaken { tab.click("Lodge my changes") }
    wait(1s)
    expect standing_prices(meera, sale)[5] == 1_700 and tab.value("Price for lot 6") == "1600"
    expect tab.has_text(css("tr:has(#price-6)"), "This changed to “1700” while you were editing.")
    tab.click("Keep mine")
    tab.click("Lodge my changes")
    expect standing_prices(meera, sale)[5] == 1_600
  })
}

test "she prices a size at a time, lodges, and clears one size without lodging" {
  play(() => {
    (sale, meera) = (open_graded_sale().id, buyer("meera"))
    tab = meera.open_tab("/sales/{sale}/tender")
    fill_in(tab, "250", "7,00,000", ["", "2950"])
    narrow(tab, "8 mm")
    write(tab, "2,900")
    expect tab.is_visible("Priced 2 lots at ₹2,900.") and column(tab, 1) == ["1", "2", "4"]
    expect typed_prices(tab) == ["2900", "2950", "2900"]

    narrow(tab, "7 mm", color: "Green")
    expect not tab.is_visible("Priced 2 lots at ₹2,900.") and column(tab, 1) == ["3"]
    tab.type("One price, in ₹ a kilo", "2200")
    tab.press("enter")
    expect tab.texts(css(".shown-note p")) == [
      "Priced 1 lot at ₹2,200.",
      "Showing 1 of 6 lots. 3 priced lots are hidden, and still count.",
    ]

    expect tab.texts(css(".outlook dd"))[0] == "4 lots, 230 kg for ₹6,13,500"
    expect meera.send(Server.tenders.mine(sale)).lodged_at is none
    tab.click("Lodge my form")
    expect standing_prices(meera, sale) == [2_900, 2_950, 2_200, 2_900, 0, 0]

    narrow(tab, "8 mm")
    tab.click("Clear prices shown")
    expect tab.is_visible("Cleared 3 prices.") and tab.is_visible("Changes not lodged")
    narrow(tab, "Any size")
    expect typed_prices(tab) == ["", "", "2200", "", "", ""]
    expect standing_prices(meera, sale) == [2_900, 2_950, 2_200, 2_900, 0, 0]

    write(tab, "2000")
    tab.click("Lodge my changes")
    expect standing_prices(meera, sale) == [2_000, 2_000, 2_200, 2_000, 2_000, 2_000]
  })
}

test "an invalid price writes nothing, says why, and doesn't stop her from lodging" {
  play(() => {
    (sale, meera) = (open_graded_sale().id, buyer("meera"))
    tab = meera.open_tab("/sales/{sale}/tender")
    fill_in(tab, "250", "700000", ["2900"])
    range = "Enter whole rupees a kilo, from 1 to 1,00,000."
    (price, reason) = each(
      ("0", range),
      ("1,00,001", range),
      ("2.5", "Enter a whole number."),
      ("", "This is required."),
    )
    write(tab, price)
    expect tab.texts(css(".tools .field-error")) == [reason]
    expect typed_prices(tab) == ["2900", "", "", "", "", ""]
    tab.click("Lodge my form")
    expect standing_prices(meera, sale) == [2_900, 0, 0, 0, 0, 0]
  })
}

test "writing passes over her own lots and a mistyped price, which clearing removes" {
  play(() => {
    (office, gopi, gita) = (secretary(), grower("gopi"), grower("gita"))
    sale = call_sale(office)
    for member in [copy gopi, copy gita, copy gopi, gopi] { _ = enter_lot(member, sale, 50) }
    open_sale(office, sale)
    give_role(office, "gita", :buyer)
    tab = gita.open_tab("/sales/{sale}/tender")
    tab.press_in("Price for lot 1", "enter")
    expect tab.is_focused("Price for lot 3")
    tab.type("Price for lot 3", "21oo")
    write(tab, "2200")
    expect tab.is_visible("Priced 2 lots at ₹2,200.")
    expect typed_prices(tab) == ["2200", "", "21oo", "2200"]
    tab.click("Clear prices shown")
    expect tab.is_visible("Cleared 3 prices.") and typed_prices(tab) == ["", "", "", ""]
  })
}

test "a full sale can be priced at once, reloaded and lodged" {
  set_time_limit(3m)
  play(() => {
    (sale, asha) = (open_sale_of(List.filled(lots.max_lots, 50)).id, buyer("asha"))
    tab = asha.open_tab("/sales/{sale}/tender")
    fill_in(tab, "900", "9000000", ["2200"])
    tab.type("Kilos of 7.5 mm", "149")
    write(tab, "2100")
    expect tab.is_visible("Priced 399 lots at ₹2,100.")
    wait(2s)
    tab.reload()
    expect tab.texts(css(".outlook dd"))
      == ["400 lots, 20,000 kg for ₹4,20,05,000", "2 lots, 100 kg for ₹2,15,000"]
    tab.click("Lodge my form")
    expect standing_prices(asha, sale) == [2_200] + List.filled(399, 2_100)
  })
}

// ## What's kept on her device

fn begin_form(tab: BrowserTab) {
  fill_in(tab, "250", "700000", ["", "2950"])
  tab.type("Kilos of 8 mm", "100")
  narrow(tab, "7 mm")
  write(tab, "2200")
  wait(2s)
}

test "a reload brings back her size ceilings, and prices that were hidden or written at once" {
  play(() => {
    (sale, meera) = (open_graded_sale().id, buyer("meera"))
    tab = meera.open_tab("/sales/{sale}/tender")
    begin_form(tab)
    tab.reload()
    expect typed_prices(tab) == ["", "2950", "2200", "", "2200", ""]
    tab.click("Lodge my form")
    expect standing_sizes(meera, sale) == ["100 kg of 8 mm"] and kept_drafts(tab) == 0

    narrow(tab, "7 mm")
    tab.click("Clear prices shown")
    wait(2s)
    tab.reload()
    expect typed_prices(tab) == ["", "2950", "", "", "", ""]
      and tab.is_visible("Changes not lodged")
    expect standing_prices(meera, sale) == [0, 2_950, 2_200, 0, 2_200, 0]
  })
}

test "leaving without her changes, signing out or the closing erases them" {
  play(() => {
    sale = open_graded_sale()
    tab = buyer("meera").open_tab("/sales/{sale.id}/tender")
    begin_form(tab)
    expect kept_drafts(tab) == 1
    match each("leave", "sign out", "close", "close unseen") {
      "leave" => {
        tab.click("Catalog")
        tab.click("Leave")
        expect tab.address() == "/sales/{sale.id}"
        tab.click("Your tender")
        expect typed_prices(tab) == ["", "", "", "", "", ""] and tab.value("Kilos of 8 mm") == ""
      }
      "sign out" => {
        tab.set_allowed(:dialogs, true)
        tab.click("Sign out")
      }
      "close" => close_sale(sale.office, sale.id)
      else => {
        tab.set_network(:offline)
        close_sale(sale.office, sale.id)
        tab.set_network(:ok)
        tab.reload()
      }
    }

    wait(3s)
    expect kept_drafts(tab) == 0
  })
}
