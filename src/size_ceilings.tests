// A buyer's ceiling for each pod size, from the form to the slip.
import calls { Seen }
import test_tabs { BrowserTab, css }
import server/scenarios { anonymous, kill, start, wait }
import ../share/goods { PodSize }
import ./main { play }
import ./slips
import ./tenders
import ./helpers/auction {
  bid, close_sale, open_graded_sale, results, standing_prices, standing_sizes,
}
import ./helpers/screens { fill_in }
import ./helpers/users { buyer }

with scenarios

test "size ceilings keep room for the sizes that she wants" {
  play(() => {
    (sale, meera) = (open_graded_sale(), buyer("meera"))
    prices = [2_900, 2_900, 2_200, 2_900, 2_200]
    has_sizes = each(true, false)
    sizes: List<(PodSize, Int)> = if has_sizes { [(:mm_8, 100), (:mm_7, 150)] } else { [] }
    bid(meera, sale.id, 250, 700_000, prices, sizes: sizes)
    bid(buyer("farida"), sale.id, 50, 200_000, [0, 2_800])
    kill()
    start([])
    close_sale(sale.office, sale.id)
    expect results(sale).join(", ")
      == if has_sizes {
        "meera 2900, farida 2800, meera 2200, meera 2900, meera 2200, unsold"
      } else {
        "meera 2900, meera 2900, meera 2200, meera 2900, unsold, unsold"
      }
  })
}

test "adding, changing or removing a size ceiling costs her place in a tie" {
  play(() => {
    (sale, meera, farida) = (open_graded_sale(), buyer("meera"), buyer("farida"))
    bid(meera, sale.id, 60, 200_000, [2_800], sizes: [(:mm_8, 60)])
    bid(farida, sale.id, 60, 200_000, [2_800])
    (sizes, keeps_place) = each<(List<(PodSize, Int)>, Bool)>(
      ([(:mm_8, 60)], true),
      ([(:mm_8, 60), (:mm_6, 30)], false),
      ([(:mm_8, 61)], false),
      ([], false),
    )

    bid(meera, sale.id, 60, 200_000, [2_800], sizes: sizes)
    close_sale(sale.office, sale.id)
    expect results(sale)[0] == (if keeps_place { "meera 2800" } else { "farida 2800" })
    slip = meera.send(Server.slips.mine(sale.id)) else panic("she lodged a form")
    expect slip.lines[0].finding.verdict == (if keeps_place { :won } else { :lost_tie })
  })
}

test "the same size ceilings in another order are the same form" {
  play(() => {
    (sale, meera) = (open_graded_sale().id, buyer("meera"))
    bid(meera, sale, 60, 200_000, [2_800], sizes: [(:mm_8, 60), (:mm_6, 30)])
    sheet = meera.send(Server.tenders.mine(sale))
    wait(1m)
    reversed = tenders.Entries { ..sheet.entries, size_lines: sheet.entries.size_lines.reversed() }
    _ = meera.send(Server.tenders.lodge(sale, calls.Edit.of(sheet.entries, reversed)))
    expect meera.send(Server.tenders.mine(sale)) == sheet
  })
}

test "a late size ceiling is refused, and her slip has just the earlier one" {
  play(() => {
    (sale, meera) = (open_graded_sale(), buyer("meera"))
    bid(meera, sale.id, 60, 200_000, [2_800], sizes: [(:mm_8, 60)])
    close_sale(sale.office, sale.id)
    expect bid(meera, sale.id, 60, 200_000, [2_800], sizes: [(:mm_8, 60), (:mm_6, 30)]) fails e
      and e.message.contains("Your earlier form stands.")
    slip = meera.send(Server.slips.mine(sale.id)) else panic("she lodged a form")
    expect slip.ceilings.sizes.map((size, most) => "{most} kg of {size.label}") == ["60 kg of 8 mm"]
  })
}

test "a ceiling for a size that isn't in the catalog is refused, and her form stands" {
  play(() => {
    (sale, meera) = (open_graded_sale().id, buyer("meera"))
    bid(meera, sale, 60, 200_000, [2_800], sizes: [(:mm_8, 10_000_000), (:mm_6, 1)])
    sheet = meera.send(Server.tenders.mine(sale))
    expect bid(meera, sale, 70, 200_000, [2_900], sizes: [(:mm_7_5, 60)]) fails e
      and e.message == "This sale has no 7.5 mm lots, so that size can't have a ceiling."
    expect meera.send(Server.tenders.mine(sale)) == sheet
    expect standing_sizes(meera, sale) == ["10000000 kg of 8 mm", "1 kg of 6 mm"]

    meera.send(Server.tenders.withdraw(sale, Seen.of(sheet)))
    expect standing_sizes(meera, sale).is_empty()
  })
}

// ## The form

fn gauges(tab: BrowserTab) -> List<Text> {
  tab.texts(css(".gauge > :is(span, strong)")).chunks(2).map(pair => pair.join(": "))
}

test "the preview obeys her size ceilings, and shows how much of each she'd use" with test_tabs {
  play(() => {
    (sale, meera) = (open_graded_sale().id, buyer("meera"))
    tab = meera.open_tab("/sales/{sale}/tender")
    expect tab.texts(css(".size-ceilings label"))
      == ["Kilos of 8 mm", "Kilos of 7 mm", "Kilos of 6 mm"]
    fill_in(tab, "250", "7,00,000", ["2900", "2900", "2200", "2900", "2200"])
    expect tab.texts(css(".outlook dd"))[1] == "4 lots, 230 kg for ₹6,11,000"

    tab.type("Kilos of 8 mm", "100")
    tab.press("enter")
    expect tab.is_focused("Kilos of 7 mm")
    tab.type("Kilos of 7 mm", "150")
    expect tab.texts(css(".outlook dd"))[1] == "4 lots, 250 kg for ₹6,20,000"
    expect tab.texts(css(".cost > *"))
      == ["₹1,74,000", "₹1,45,000", "If there's room", "₹1,76,000", "₹1,16,000", "₹1,54,000"]
    expect gauges(tab)[2..] == ["8 mm: 100 kg of 100 kg", "7 mm: 150 kg of 150 kg"]

    tab.click("Lodge my form")
    expect standing_sizes(meera, sale) == ["100 kg of 8 mm", "150 kg of 7 mm"]
    tab.reload()
    tab.type("Kilos of 8 mm", "")
    tab.click("Lodge my changes")
    expect tab.is_visible("Lodged and sealed") and standing_sizes(meera, sale) == ["150 kg of 7 mm"]
  })
}

test "a lot that's heavier than its size's ceiling is marked, and the form is accepted"
    with test_tabs {
  play(() => {
    (sale, meera) = (open_graded_sale().id, buyer("meera"))
    tab = meera.open_tab("/sales/{sale}/tender")
    fill_in(tab, "200", "600000", ["2800", "2600"])
    tab.type("Kilos of 8 mm", "50")
    expect tab.texts(css(".cost > *")) == ["₹1,68,000", "Over your ceiling", "₹1,30,000"]
    tab.type("Kilos of 8 mm", "30")
    expect tab.texts(css(".cost small")) == ["Over your ceiling", "Over your ceiling"]
    tab.click("Lodge my form")
    expect standing_sizes(meera, sale) == ["30 kg of 8 mm"]
  })
}

test "an invalid size ceiling is refused, and her form stands" with test_tabs {
  play(() => {
    (sale, meera) = (open_graded_sale().id, buyer("meera"))
    bid(meera, sale, 60, 200_000, [2_800], sizes: [(:mm_8, 60)])
    tab = meera.open_tab("/sales/{sale}/tender")
    expect tab.count(css(".gauge")) == 3
    tab.type("Price for lot 1", "2900")
    range = "Enter whole kilos, from 1 to 1,00,00,000."
    (typed, reason) = each(("0", range), ("2.5", "Enter a whole number."), ("1,00,00,001", range))
    tab.type("Kilos of 8 mm", typed)
    expect tab.count(css(".gauge")) == 0
    tab.click("Lodge my changes")
    expect tab.texts(css(".size-ceilings .field-error")) == [reason]
    expect standing_sizes(meera, sale) == ["60 kg of 8 mm"]
      and standing_prices(meera, sale)[0] == 2_800
  })
}

// Neither the field nor the line that stays in sight is off the screen or under anything.
fn both_are_clear(tab: BrowserTab, height: F64) -> Bool {
  (field, glance) = (tab.bounding_box(css("input:focus")), tab.bounding_box(css(".glance")))
  bars = tab.bounding_boxes(css(".shell > header, .shell > header nav, .tender button.primary"))
  not field.overlaps(glance) and [field, glance].all(box => {
    box.y >= 0.0 and box.y + box.height <= height and not bars.any(bar => bar.overlaps(box))
  })
}

test "on a phone, her standing and what she'd win stay in sight, clear of her field"
    with test_tabs {
  (width, height) = each((390, 800), (320, 420), (800, 360))
  play(() => {
    (sale, meera) = (open_graded_sale().id, buyer("meera"))
    meera.open_tab("/", browser: "phone").close()  // This signs the phone in.
    tab = test_tabs.open_blank_tab(browser: "phone")
    tab.add_touch_screen()
    tab.resize(width, height)
    tab.visit("/sales/{sale}/tender")
    expect tab.texts(css(".glance > *"))
      == ["Not lodged", "Set valid ceilings to see what you'd win"]
    bid(meera, sale, 100, 300_000, [2_900, 2_900], sizes: [(:mm_8, 70)])
    test_tabs.wait(3s)
    expect tab.texts(css(".glance > *"))
      == ["Lodged", "Unopposed, you'd win 1 lot, 60 kg for ₹1,74,000"]

    tab.type("Price for lot 1", "2950")
    for key in List.filled(5, "enter") + List.filled(5, "shift+tab") {
      tab.press(key)
      expect both_are_clear(tab, F64(height))
    }

    // She scrolls the field under the line, and goes on typing.
    tab.type("Price for lot 6", "150")
    tab.scroll_by(css("html"), 0.0, tab.bounding_box("Price for lot 6").y - 10.0)
    tab.press("0")
    expect both_are_clear(tab, F64(height)) and not tab.overflows_horizontally(css("html"))
    expect tab.texts(css(".glance > *"))
      == ["Changes not lodged", "Unopposed, you'd win 2 lots, 90 kg for ₹2,22,000"]
  })
}

// ## The slip

test "the slip shows how much of each size she used, also in print" with test_tabs {
  play(() => {
    (sale, meera) = (open_graded_sale(), buyer("meera"))
    prices = [2_900, 2_900, 2_200, 2_900, 2_200]
    bid(meera, sale.id, 250, 700_000, prices, sizes: [(:mm_8, 100), (:mm_7, 150), (:mm_6, 30)])
    bid(buyer("farida"), sale.id, 50, 200_000, [0, 2_800])
    close_sale(sale.office, sale.id)
    tab = meera.open_tab("/sales/{sale.id}/tender")
    tab.set_printing(each(false, true))
    expect tab.is_visible("You won 4 lots, 250 kg for ₹6,20,000.")
    expect gauges(tab) == [
      "Weight: 250 kg of 250 kg",
      "Spending: ₹6,20,000 of ₹7,00,000",
      "8 mm: 100 kg of 100 kg",
      "7 mm: 150 kg of 150 kg",
      "6 mm: 0 kg of 30 kg",
    ]

    expect tab.texts(css(".verdict span")) == [
      "Yours, from gopi. That left you room for 190 kg, ₹5,26,000 and 40 kg of 8 mm.",
      "It weighs 50 kg, and your 8 mm ceiling had 40 kg left. It sold at ₹2,800.",
      "Yours, from gopi. That left you room for 110 kg, ₹3,50,000 and 70 kg of 7 mm.",
      "Yours, from gopi. That left you room for 70 kg, ₹2,34,000 and 0 kg of 8 mm.",
      "Yours, from gopi. That left you room for 0 kg, ₹80,000 and 0 kg of 7 mm.",
    ]
  })
}

test "a skipped bid names every ceiling that it didn't fit, and no other" with test_tabs {
  play(() => {
    (sale, meera) = (open_graded_sale(), buyer("meera"))
    bid(meera, sale.id, 100, 300_000, [2_900, 2_900, 2_200, 2_900, 0, 1_500], sizes: [(:mm_8, 70)])
    close_sale(sale.office, sale.id)
    tab = meera.open_tab("/sales/{sale.id}/tender")
    expect tab.is_visible("You won 2 lots, 90 kg for ₹2,19,000.")
    expect tab.texts(css(".verdict span")) == [
      "Yours, from gopi. That left you room for 40 kg, ₹1,26,000 and 10 kg of 8 mm.",
      "It weighs 50 kg, and your weight ceiling had 40 kg left. Your 8 mm ceiling had 10 kg left. It came to ₹1,45,000, and your spending ceiling had ₹1,26,000 left. It went unsold.",
      "It weighs 80 kg, and your weight ceiling had 40 kg left. It came to ₹1,76,000, and your spending ceiling had ₹1,26,000 left. It went unsold.",
      "It weighs 40 kg, and your 8 mm ceiling had 10 kg left. It went unsold.",
      "Yours, from gopi. That left you room for 10 kg and ₹81,000.",
    ]
  })
}

test "a bid over its size's ceiling is shown as outbid if it was, and never as under the reserve"
    with test_tabs {
  play(() => {
    (sale, meera) = (open_graded_sale(), buyer("meera"))
    bid(meera, sale.id, 200, 600_000, [2_800, 2_600], sizes: [(:mm_8, 30)])
    bid(buyer("farida"), sale.id, 60, 200_000, [2_900])
    close_sale(sale.office, sale.id)
    tab = meera.open_tab("/sales/{sale.id}/tender")
    expect tab.texts(css(".verdict > *")) == [
      "Outbid",
      "It sold at ₹2,900, which is ₹100 a kilo more.",
      "Skipped",
      "It weighs 50 kg, and your 8 mm ceiling had 30 kg left. It went unsold.",
    ]
  })
}

test "the published rules explain size ceilings, with an example" with test_tabs {
  play(() => {
    tab = anonymous().open_tab("/rules")
    expect tab.is_visible("Size ceilings.") and tab.is_visible("An example with size ceilings")
  })
}
