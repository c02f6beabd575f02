import test_tabs { css }
import server/scenarios
import ./catalog
import ./main { play }
import ./helpers/auction { call_sale, catalog_weights, enter_lot, entry }
import ./helpers/screens { column }
import ./helpers/users { buyer, grower, secretary }

with scenarios

test "lots are numbered as they're entered, and close up when one is withdrawn" {
  play(() => {
    (gopi, gita, sale) = (grower("gopi"), grower("gita"), call_sale(secretary()))
    first = enter_lot(gopi, sale, 50)
    _ = (enter_lot(gita, sale, 60), enter_lot(gopi, sale, 40))
    expect gopi.send(Server.lots.mine(sale)).map(lot => lot.number) == [1, 3]

    gopi.send(Server.lots.withdraw(sale, first, Seen.of(entry(50))))
    _ = enter_lot(gita, sale, 70)
    expect catalog_weights(gopi, sale) == [60, 40, 70]
    expect gita.send(Server.lots.mine(sale)).map(lot => lot.number) == [1, 3]
  })
}

test "only growers enter lots, and only its own grower changes or withdraws one" {
  play(() => {
    (office, gopi, asha) = (secretary(), grower("gopi"), buyer("asha"))
    sale = call_sale(office)
    lot = enter_lot(gopi, sale, 50)
    for member in [copy office, copy asha] {
      expect enter_lot(member, sale, 60) fails e and e.message == "Only growers enter lots."
    }

    for member in [office, asha, grower("gita")] {
      changing = Server.lots.change(sale, lot, Edit.of(entry(50), entry(5)))
      expect member.send(changing) fails e and e.kind is :not_found
      withdrawing = Server.lots.withdraw(sale, lot, Seen.of(entry(50)))
      expect member.send(withdrawing) fails e and e.kind is :not_found
    }
  })
}

test "a lot isn't changed or withdrawn from a screen that's out of date" {
  play(() => {
    (gopi, sale) = (grower("gopi"), call_sale(secretary()))
    lot = enter_lot(gopi, sale, 50)
    _ = gopi.send(Server.lots.change(sale, lot, Edit.of(entry(50), entry(50, reserve: 2_400))))
    expect gopi.send(Server.lots.change(sale, lot, Edit.of(entry(50), entry(55)))) fails e
      and e.code == "changed_elsewhere"
    expect gopi.send(Server.lots.withdraw(sale, lot, Seen.of(entry(50)))) fails e
      and e.code == "changed_elsewhere"
    expect gopi.send(Server.lots.mine(sale))[0].entry == entry(50, reserve: 2_400)
  })
}

test "the catalog names a lot's grower to the secretary, and not to other members" {
  play(() => {
    office = secretary()
    sale = call_sale(office)
    _ = enter_lot(grower("gopi"), sale, 50)
    expect office.send(Server.catalog.of_sale(sale)).lots[0].grower == "gopi"
    for member in [buyer("asha"), grower("gita")] {
      expect member.send(Server.catalog.of_sale(sale)).lots[0].grower is none
    }
  })
}

// ## Through the page

test "a grower enters a lot, corrects it and withdraws it" with test_tabs {
  play(() => {
    sale = call_sale(secretary())
    _ = enter_lot(grower("gita"), sale, 30)
    tab = grower("gopi").open_tab("/sales/{sale}")
    tab.click("Your lots")
    expect tab.is_visible("You have no lots in this sale.")
    tab.click("Enter a lot")
    tab.type("Weight in kilos", "0")
    tab.type("Reserve in ₹ a kilo", "2450")
    tab.type("Pod size", "8 mm")
    tab.type("Color", "Deep green")
    tab.click("Enter it")
    expect tab.is_visible("Enter whole kilos, from 1 to 10,000.")
    tab.type("Weight in kilos", "60")
    expect tab.is_visible("If it sells, you'll get at least ₹1,47,000.")
    tab.click("Enter it")
    expect tab.texts(css("tbody td"))[..4] == ["2", "8 mm, deep green", "60 kg", "₹2,450"]

    tab.click("Change lot 2")
    tab.type("Reserve in ₹ a kilo", "2300")
    tab.click("Save")
    expect column(tab, 4) == ["₹2,300"]
    tab.click("Withdraw lot 2")
    tab.click("Withdraw it")
    expect tab.is_visible("You have no lots in this sale.")
  })
}

test "the catalog lists each lot, and follows the growers' entries" with test_tabs {
  play(() => {
    (gopi, sale) = (grower("gopi"), call_sale(secretary()))
    tab = buyer("asha").open_tab("/sales/{sale}")
    expect tab.is_visible("No lots have been entered yet.") and not tab.is_visible("Your lots")
    _ = enter_lot(gopi, sale, 1_200)
    goods = Goods { kilos: 45, size: :mm_6, color: :pale_yellow, remarks: "For oil" }
    _ = gopi.send(Server.lots.enter(sale, Entry { goods, reserve: 1_500 }))
    expect test_tabs.becomes_true(2s, () => column(tab, 1) == ["1", "2"])
    expect tab.texts(css("tbody td"))
      == ["1", "1,200 kg", "7.5 mm", "Green", "", "2", "45 kg", "6 mm", "Pale yellow", "For oil"]
    expect tab.attribute(css("tbody tr:last-child .pod path:first-child"), "fill") == "#d8cd8a"
    expect tab.attribute(css("tbody tr:last-child .pod g"), "transform") == "rotate(35) scale(0.6)"
    expect column(secretary().open_tab("/sales/{sale}"), 6) == ["gopi", "gopi"]
    expect tab.has_text(css("hgroup p"), "2 lots · 1,245 kg · Due to close Mar 5, 2027")
  })
}
