import server/scenarios { TestClient }
import ../share/measures { Kilos }
import ./account { secretary }
import ./catalog
import ./main { play }
import ./people { buyer, grower }
import ./sales { call_sale }

with scenarios

pub fn entry(kilos: Kilos, reserve: Price = 2_000) -> Entry {
  Entry { goods: Goods { kilos, size: :mm_7_5, color: :green }, reserve }
}

pub fn enter_lot(member: TestClient, sale: Str, kilos: Kilos, reserve: Price = 2_000) -> Text {
  member.send(Server.lots.enter(sale, entry(kilos, reserve)))
}

pub fn catalog_weights(member: TestClient, sale: Str) -> List<Int> {
  member.send(Server.catalog.of_sale(sale)).lots.map(lot => Int(lot.goods.kilos))
}

test "lots are numbered as they're entered, and close up when one is withdrawn" {
  play(() => {
    (gopi, gita, sale) = (grower("gopi"), grower("gita"), call_sale(secretary()))
    first = enter_lot(gopi, sale, 50)
    _ = (enter_lot(gita, sale, 60), enter_lot(gopi, sale, 40))
    expect gopi.send(Server.lots.mine(sale)).map(lot => lot.number) == [1, 3]

    gopi.send(Server.lots.withdraw(sale, first, Seen.of(entry(50))))
    _ = enter_lot(gita, sale, 70)
    expect catalog_weights(gopi, sale) == [60, 40, 70]
    expect gita.send(Server.lots.mine(sale)).map(lot => lot.number) == [1, 3]
  })
}

test "only growers enter lots, and only its own grower changes or withdraws one" {
  play(() => {
    (office, gopi, asha) = (secretary(), grower("gopi"), buyer("asha"))
    sale = call_sale(office)
    lot = enter_lot(gopi, sale, 50)
    for member in [copy office, copy asha] {
      expect enter_lot(member, sale, 60) fails e and e.message == "Only growers enter lots."
    }

    for member in [office, asha, grower("gita")] {
      changing = Server.lots.change(sale, lot, Edit.of(entry(50), entry(5)))
      expect member.send(changing) fails e and e.kind is :not_found
      withdrawing = Server.lots.withdraw(sale, lot, Seen.of(entry(50)))
      expect member.send(withdrawing) fails e and e.kind is :not_found
    }
  })
}

test "a lot isn't changed or withdrawn from a screen that's out of date" {
  play(() => {
    (gopi, sale) = (grower("gopi"), call_sale(secretary()))
    lot = enter_lot(gopi, sale, 50)
    _ = gopi.send(Server.lots.change(sale, lot, Edit.of(entry(50), entry(50, reserve: 2_400))))
    expect gopi.send(Server.lots.change(sale, lot, Edit.of(entry(50), entry(55)))) fails e
      and e.code == "changed_elsewhere"
    expect gopi.send(Server.lots.withdraw(sale, lot, Seen.of(entry(50)))) fails e
      and e.code == "changed_elsewhere"
    expect gopi.send(Server.lots.mine(sale))[0].entry == entry(50, reserve: 2_400)
  })
}

test "the catalog names a lot's grower only to the secretary" {
  play(() => {
    office = secretary()
    sale = call_sale(office)
    _ = enter_lot(grower("gopi"), sale, 50)
    expect office.send(Server.catalog.of_sale(sale)).lots[0].grower == "gopi"
    for member in [buyer("asha"), grower("gita")] {
      expect member.send(Server.catalog.of_sale(sale)).lots[0].grower is none
    }
  })
}
