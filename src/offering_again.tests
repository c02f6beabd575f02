// A grower offers an unsold lot again.
import calls { Edit, Seen }
import tasks
import test_tabs { BrowserTab, becomes_true, css, wait }
import server/scenarios { kill, move_clock, start }
import ../share/goods { Color, Goods, PodSize }
import ./catalog
import ./desk

import ./lots { Entry }
import ./main { play }
import ./sales
import ./slips
import ./tenders
import ./helpers/auction {
  as_called, bid, call_sale, catalog_weights, close_sale, open_sale, own_lot,
}
import ./helpers/sample_sales { Sample, fresh_sample, lot_6 }
import ./helpers/screens { column }
import ./helpers/users { give_role, signed_in }

with scenarios

const third_weights: List<Int> = [68, 44, 125, 80]

test "a lot that's offered again brings no bid, sells like any other, and leaves its old sale be"
    with test_tabs {
  play(() => {
    (sample, meera) = (fresh_sample(), signed_in("meera@sample.example"))
    (office, lakshmi, first, third) = (sample.office, sample.lakshmi, sample.first, sample.third)
    (slip, register) =
      (meera.send(Server.slips.mine(first)), office.send(Server.desk.of_sale(first)))
    expect lakshmi.send(sample.offering(third, 2_750)).number == 5
    expect own_lot(lakshmi, third, 5).entry == Entry { goods: lot_6, reserve: 2_750 }

    open_sale(office, third)
    expect meera.send(Server.tenders.mine(third)).entries.lines.map(line => line.price is none)
      == [true; 5]
    bid(meera, third, 36, 100_800, [0, 0, 0, 0, 2_800])
    close_sale(sample.office, third)
    expect meera.open_tab("/sales/{third}/tender").is_visible("You won 1 lot, 36 kg for ₹1,00,800.")
    sold = own_lot(lakshmi, third, 5)
    expect sold.buyer == "Meera Nair" and sold.price == 2_800

    unsold = own_lot(lakshmi, first, 6)
    expect unsold.price is none and unsold.entry == Entry { goods: lot_6, reserve: 2_900 }
    expect meera.send(Server.slips.mine(first)) == slip
    expect office.send(Server.desk.of_sale(first)) == register
    expect meera.open_tab("/sales/{first}/tender").texts(css(".verdict strong"))[5]
      == "Below reserve"
  })
}

test "it goes to the sale that she chose, and a change to it there stays there" {
  play(() => {
    sample = fresh_sample()
    (lakshmi, fourth) = (sample.lakshmi, call_sale(sample.office, "Fourth picking"))
    placing = lakshmi.send(sample.offering(fourth))
    expect placing.number == 1 and catalog_weights(lakshmi, sample.third) == third_weights

    was = Entry { goods: lot_6, reserve: 2_900 }
    lighter = Entry { ..was, goods: Goods { ..lot_6, kilos: 35 } }
    _ = lakshmi.send(Server.lots.change(fourth, placing.lot_id, Edit.of(was, lighter)))
    expect catalog_weights(lakshmi, fourth) == [35]
    expect catalog_weights(lakshmi, sample.first)[5] == 36
  })
}

test "its number is its place at the end, after other lots have been moved and struck" {
  play(() => {
    sample = fresh_sample()
    (office, third) = (sample.office, sample.third)
    listed = office.send(Server.catalog.of_sale(third)).lots
    office.send(Server.desk.move_lot(third, listed[0].id, none))
    office.send(Server.desk.strike_lot(third, Seen.of(listed[2])))
    expect sample.lakshmi.send(sample.offering(third)).number == 4
    expect catalog_weights(office, third) == [44, 80, 68, 36]
  })
}

test "a lot can be offered again only once its sale has closed" {
  play(() => {
    (sample, murugan) = (fresh_sample(), signed_in("murugan@sample.example"))
    (second, third) = (sample.second, sample.third)
    offering = Server.lots.offer_again(second, own_lot(murugan, second, 10).id, third, 2_400)
    too_early = "This lot's sale hasn't closed, so it can't be offered again yet."
    expect murugan.send(offering) fails e and e.message == too_early
    expect murugan.send(
      Server.lots.offer_again(third, own_lot(murugan, third, 3).id, third, 1_760)
    ) fails e and e.message == too_early

    close_sale(sample.office, second)
    expect murugan.send(offering).number == 5
    goods = Goods { kilos: 82, size: :mm_7_5, color: :green, remarks: "Shade-grown" }
    expect own_lot(murugan, third, 5).entry == Entry { goods, reserve: 2_400 }
  })
}

test "it's refused for a sold lot, for anyone else, and wherever entering a lot would be" {
  play(() => {
    sample = fresh_sample()
    (office, lakshmi, first, third) = (sample.office, sample.lakshmi, sample.first, sample.third)
    for reserve in [0, 100_001] {
      lot = "\"sale_id\": \"{first}\", \"lot_id\": \"{sample.lot_6_id}\""
      body = "\{{lot}, \"new_sale_id\": \"{third}\", \"reserve\": {reserve}}"
      reply = lakshmi.post("/_calls/lots/offer_again", body)
      expect reply.status() == 400 and reply.body.contains("Enter whole rupees a kilo")
    }

    expect lakshmi.send(
      Server.lots.offer_again(first, own_lot(lakshmi, first, 2).id, third, 2_350)
    ) fails e and e.message == "This lot was sold, so it can't be offered again."
    expect signed_in("thomas@sample.example").send(sample.offering(third)) fails e
      and e.kind is :not_found
    for sale in [copy first, copy sample.second] {
      expect lakshmi.send(sample.offering(sale)) fails e
        and e.message.contains("Bidding has opened")
    }

    expect lakshmi.send(sample.offering("gone")) fails e and e.message == "There's no such sale."
    give_role(office, "lakshmi@sample.example", :buyer)
    for member in [signed_in("meera@sample.example"), copy office, lakshmi] {
      expect member.send(sample.offering(third)) fails e and e.message == "Only growers enter lots."
    }

    expect catalog_weights(office, third) == third_weights
  })
}

// ## Selling once at most

fn already_in(title: Str) -> Text {
  "You've already offered this lot again in {title}, and it can only sell once."
}

test "it isn't offered twice over while it could sell, or once it has sold" {
  play(() => {
    sample = fresh_sample()
    (office, lakshmi, third) = (sample.office, sample.lakshmi, sample.third)
    (fourth, refusal) = (call_sale(office, "Fourth picking"), already_in("Third picking"))
    placing = lakshmi.send(sample.offering(third))
    kill()
    start([])
    for sale in [copy third, copy fourth] {
      expect lakshmi.send(sample.offering(sale)) fails e and e.message == refusal
    }

    was = Entry { goods: lot_6, reserve: 2_900 }
    lighter = Entry { ..was, goods: Goods { ..lot_6, kilos: 35 } }
    _ = lakshmi.send(Server.lots.change(third, placing.lot_id, Edit.of(was, lighter)))
    open_sale(office, third)
    expect lakshmi.send(sample.offering(fourth)) fails e and e.message == refusal

    bid(signed_in("meera@sample.example"), third, 36, 200_000, [0, 0, 0, 0, 2_900])
    close_sale(sample.office, third)
    expect lakshmi.send(sample.offering(fourth)) fails e and e.message == refusal
    expect own_lot(lakshmi, third, 5).offered_again_in is none
    expect catalog_weights(office, fourth) == []
  })
}

test "once it's withdrawn or struck, it can be offered again" {
  is_struck = each(false, true)
  play(() => {
    sample = fresh_sample()
    (office, lakshmi, fourth) = (sample.office, sample.lakshmi, call_sale(sample.office))
    id = lakshmi.send(sample.offering(fourth)).lot_id
    if is_struck {
      listed = office.send(Server.catalog.of_sale(fourth)).lots[0]
      office.send(Server.desk.strike_lot(fourth, Seen.of(listed)))
      office.send(Server.sales.call_off(fourth, as_called()))
    } else {
      lakshmi.send(Server.lots.withdraw(fourth, id, Seen.of(own_lot(lakshmi, fourth, 1).entry)))
    }

    expect own_lot(lakshmi, sample.first, 6).offered_again_in is none
    expect lakshmi.send(sample.offering(sample.third)).number == 5
  })
}

test "once a lot that was unsold twice is offered again, both statements say where it has gone" {
  play(() => {
    sample = fresh_sample()
    (lakshmi, third) = (sample.lakshmi, sample.third)
    id = lakshmi.send(sample.offering(third)).lot_id
    open_sale(sample.office, third)
    close_sale(sample.office, third)

    fourth = call_sale(sample.office, "Fourth picking")
    offerings = [sample.offering(fourth), Server.lots.offer_again(third, id, fourth, 2_700)]
    expect lakshmi.send(offerings[1]).number == 1
    for offering in offerings {
      expect lakshmi.send(offering) fails e and e.message == already_in("Fourth picking")
    }

    expect own_lot(lakshmi, sample.first, 6).offered_again_in == "Fourth picking"
    expect own_lot(lakshmi, third, 5).offered_again_in == "Fourth picking"
  })
}

test "when she offers it from two devices at once, it goes in one sale" {
  play(() => {
    sample = fresh_sample()
    devices = [copy sample.lakshmi, signed_in("lakshmi@sample.example")]
    targets = [copy sample.third, call_sale(sample.office)]
    replies = simulate(only: [], () => tasks.map_index(2, turn => {
      devices[turn].post_call(sample.offering(targets[turn]))
    }))

    expect replies.map(reply => reply.status()).sorted() == [200, 400]
    expect targets.sum(sale => sample.lakshmi.send(Server.lots.mine(sale)).size) == 1
  })
}

// ## Only from the last sale in which it went unsold

const lighter_lot_6: Goods = Goods { ..lot_6, kilos: 30 }

// Offers lot 6 in Third picking with a reserve of 3,200, and corrects it there to 30 kg.
fn Sample.offer_and_correct(self) -> Text {
  id = @lakshmi.send(@offering(@third, 3_200)).lot_id
  was = Entry { goods: lot_6, reserve: 3_200 }
  change = Edit.of(was, Entry { ..was, goods: lighter_lot_6 })
  _ = @lakshmi.send(Server.lots.change(@third, id, change))
  id
}

fn Sample.withdraw(self, sale: Str, number: Int) {
  lot = own_lot(@lakshmi, sale, number)
  @lakshmi.send(Server.lots.withdraw(sale, lot.id, Seen.of(lot.entry)))
}

fn last_unsold_in(title: Str) -> Text {
  "This lot last went unsold in {title}, so offer it from your statement for that sale."
}

test "a lot that was corrected to 30 kg and went unsold again sells as 30 kg" with test_tabs {
  play(() => {
    sample = fresh_sample()
    (office, lakshmi, third) = (sample.office, sample.lakshmi, sample.third)
    earlier = sample.statement()
    before = printed(earlier)
    _ = sample.offer_and_correct()
    open_sale(office, third)
    close_sale(sample.office, third)
    fourth = call_sale(office, "Fourth picking")

    expect lakshmi.send(sample.offering(fourth)) fails e
      and e.message == last_unsold_in("Third picking")
    expect catalog_weights(office, fourth) == []
    earlier.reload()
    expect earlier.texts(css(".again")) == ["Last unsold in Third picking"]
    expect printed(earlier) == before

    tab = lakshmi.open_tab("/sales/{third}/lots")
    tab.click("Offer again: lot 5")
    expect tab.texts(css(".offered-goods strong")) == ["30 kg"]
    expect tab.value(reserve_field) == "3200"
    tab.type(reserve_field, "2900")
    tab.click("Offer it")
    open_sale(office, fourth)
    meera = signed_in("meera@sample.example")
    bid(meera, fourth, 100, 200_000, [2_900])
    close_sale(sample.office, fourth)
    expect meera.open_tab("/sales/{fourth}/tender").is_visible("You won 1 lot, 30 kg for ₹87,000.")
  })
}

test "withdrawing it gives the button back to the last sale in which it went unsold"
    with test_tabs {
  play(() => {
    sample = fresh_sample()
    (lakshmi, third) = (sample.lakshmi, sample.third)
    _ = sample.offer_and_correct()
    sample.withdraw(third, 5)
    tab = sample.statement()
    tab.click(button)
    expect tab.texts(css(".offered-goods strong")) == ["36 kg"]
    tab.click("Cancel")

    id = sample.offer_and_correct()
    open_sale(sample.office, third)
    close_sale(sample.office, third)
    fourth = call_sale(sample.office, "Fourth picking")
    _ = lakshmi.send(Server.lots.offer_again(third, id, fourth, 2_900))
    sample.withdraw(fourth, 1)
    tab.reload()
    expect tab.texts(css(".again")) == ["Last unsold in Third picking"]
    tab.visit("/sales/{third}/lots")
    expect tab.texts(css(".again")) == ["Offer again"]
  })
}

// What becomes of the lot in each sale that it's offered in, after she has corrected it there.
type Fate = unsold | unsold_with_clock_set_back | withdrawn | struck | sold
type Fates = List<Fate> where it.size <= 5

test "whatever becomes of it, one statement at most offers it, as it last went unsold" (
  fates: Fates,
  are_called_in_order: Bool,
) {
  play(() => {
    sample = fresh_sample()
    (office, lakshmi, meera) = (sample.office, sample.lakshmi, signed_in("meera@sample.example"))
    var sales = List.filled_by(fates.size + 1, turn => call_sale(office, "Sale {turn}"))
    if not are_called_in_order { sales.reverse() }

    // The model is the sales and lot ids in which it went unsold, and what it last was there.
    var unsold: List<(Text, Text)> = [(sample.first, sample.lot_6_id)], goods = copy lot_6
    for turn, sale in sales {
      (last_sale, last_id) = copy unsold[unsold.size - 1]
      title = office.send(Server.sales.one(last_sale)).notice.title
      for (earlier, id) in unsold[..unsold.size - 1] {
        expect lakshmi.send(Server.lots.offer_again(earlier, id, sale, 2_900)) fails e
          and e.message == last_unsold_in(title)
      }

      id = lakshmi.send(Server.lots.offer_again(last_sale, last_id, sale, 2_900)).lot_id
      was = own_lot(lakshmi, sale, 1).entry
      expect was.goods == goods
      fate = fates.get(turn) else return

      (size, color) = (PodSize.all[turn], Color.all[turn % 4])
      corrected = Goods { kilos: 30 - turn, size, color, remarks: "Graded {turn}" }
      change = Edit.of(was, Entry { ..was, goods: corrected })
      _ = lakshmi.send(Server.lots.change(sale, id, change))
      match fate {
        :withdrawn => sample.withdraw(sale, 1)
        :struck => {
          listed = office.send(Server.catalog.of_sale(sale)).lots[0]
          office.send(Server.desk.strike_lot(sale, Seen.of(listed)))
        }
        :unsold | :unsold_with_clock_set_back => {
          open_sale(office, sale)
          if fate is :unsold_with_clock_set_back { move_clock(-1m) }
          close_sale(sample.office, sale)
          unsold.push((sale, id))
          goods = corrected
        }
        :sold => {
          open_sale(office, sale)
          bid(meera, sale, 100, 200_000, [2_900])
          close_sale(sample.office, sale)
          refusal = already_in(office.send(Server.sales.one(sale)).notice.title)
          for (earlier, lot_id) in unsold {
            expect lakshmi.send(
              Server.lots.offer_again(earlier, lot_id, sample.third, 2_900)
            ) fails e and e.message == refusal
          }

          return
        }
      }
    }
  })
}

// ## Through the page

const button = "Offer again: lot 6"
const reserve_field = "Reserve in ₹ a kilo"

fn Sample.statement(self) -> BrowserTab { @lakshmi.open_tab("/sales/{@first}/lots") }

fn printed(tab: BrowserTab) -> Text {
  tab.set_printing(true)
  text = tab.screen()
  tab.set_printing(false)
  text
}

fn choice(sale: Str) -> Text { css("input[value='{sale}']") }

test "her statement offers just the unsold lot, filled in, and canceling changes nothing"
    with test_tabs {
  play(() => {
    sample = fresh_sample()
    tab = sample.statement()
    expect column(tab, 1) == ["2", "6", "9"] and tab.texts(css(".again")) == ["Offer again"]
    tab.click(button)
    expect tab.count(css("[type=radio]")) == 1 and tab.is_checked(choice(sample.third))
    expect tab.has_text(css(".sale-choices"), "Third picking")
    expect tab.texts(css(".offered-goods strong")) == ["36 kg"]
    expect tab.has_text(css(".offered-goods"), "8 mm, deep green")
    expect tab.texts(css(".offered-goods small")) == ["Certified organic"]
    expect tab.value(reserve_field) == "2900"

    for reserve in ["0", "1,00,001"] {
      tab.type(reserve_field, reserve)
      tab.click("Offer it")
      expect tab.is_visible("Enter whole rupees a kilo, from 1 to 1,00,000.")
    }

    tab.type(reserve_field, "2750")
    wait(5s)
    expect tab.stored_keys(:unsent) == []
    tab.click("Cancel")
    expect catalog_weights(sample.lakshmi, sample.third) == third_weights
    tab.click(button)
    expect tab.value(reserve_field) == "2900"
  })
}

test "she offers it on a phone, is told its number, and prints the same statement" with test_tabs {
  play(() => {
    sample = fresh_sample()
    tab = sample.statement()
    before = printed(tab)
    expect before.contains("Unsold") and not before.contains("Offer")

    tab.resize(390, 800)
    tab.click(button)
    expect not tab.overflows_horizontally(css("dialog"))
    tab.click("Offer it")
    expect tab.is_visible("It's now lot 5 of Third picking.")
    expect tab.texts(css(".again")) == ["Offered again in Third picking"]
    expect not tab.overflows_horizontally(css(".paper"))

    expect printed(tab) == before

    tab.visit("/sales/{sample.third}/lots")
    expect tab.has_text(css("hgroup p"), "5 lots · 353 kg")
    expect own_lot(sample.lakshmi, sample.third, 5).entry == Entry { goods: lot_6, reserve: 2_900 }
  })
}

test "of two sales she has to choose one, and a lost reply doesn't refuse her" with test_tabs {
  play(() => {
    sample = fresh_sample()
    (fourth, tab) = (call_sale(sample.office, "Fourth picking"), sample.statement())
    tab.click(button)
    tab.click("Offer it")
    expect tab.count(css(".field-error")) == 1

    tab.click(choice(fourth))
    tab.type(reserve_field, "2,750")
    tab.set_network(:lost_reply(1), only: "offer_again")
    tab.click("Offer it")
    expect becomes_true(30s, () => tab.is_visible("It's now lot 1 of Fourth picking."))
    expect own_lot(sample.lakshmi, fourth, 1).entry == Entry { goods: lot_6, reserve: 2_750 }
    expect catalog_weights(sample.lakshmi, sample.third) == third_weights
  })
}

test "if bidding opens before she confirms she's refused, and then told that no sale takes lots"
    with test_tabs {
  play(() => {
    sample = fresh_sample()
    tab = sample.statement()
    tab.click(button)
    open_sale(sample.office, sample.third)
    wait(each(0s, 1m))
    tab.click("Offer it")
    expect tab.is_visible("Bidding has opened, so the catalog can no longer change.")
    expect catalog_weights(sample.lakshmi, sample.third) == third_weights

    tab.click("Cancel")
    tab.click(button)
    expect tab.has_text(css("dialog"), "No sale is taking lots.") and not tab.is_visible("Offer it")
    tab.click("Close")
    expect tab.count(css("dialog")) == 0
  })
}

test "once she's made a buyer she's told why not, and has no button" with test_tabs {
  play(() => {
    sample = fresh_sample()
    (office, tab) = (sample.office, sample.statement())
    tab.click(button)
    give_role(office, "lakshmi@sample.example", :buyer)
    tab.click("Offer it")
    expect tab.is_visible("Only growers enter lots.")
    tab.reload()
    expect column(tab, 5)[1] == "Unsold" and not tab.is_visible(button)
  })
}

test "her statement names a sale by its new title, even once she's a buyer" with test_tabs {
  play(() => {
    sample = fresh_sample()
    (office, third) = (sample.office, sample.third)
    _ = sample.lakshmi.send(sample.offering(third))
    was = office.send(Server.sales.one(third)).notice
    retitling = Edit.of(was, sales.Notice { ..was, title: "Late picking" })
    _ = office.send(Server.sales.amend(third, retitling))
    tab = sample.statement()
    expect tab.texts(css(".again")) == ["Offered again in Late picking"]

    open_sale(office, third)
    close_sale(office, third)
    give_role(office, "lakshmi@sample.example", :buyer)
    tab.reload()
    expect tab.texts(css(".again")) == ["Last unsold in Late picking"]
    tab.visit("/sales/{third}/lots")
    expect tab.is_visible("None of your lots sold.") and column(tab, 1) == ["5"]
    expect tab.count(css(".again")) == 0
  })
}
