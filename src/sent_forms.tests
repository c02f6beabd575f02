// What a buyer is told between pressing the button and the page's hearing what came of it.
import test_server { every_time }
import test_tabs { BrowserTab, becomes_true, css }
import server/scenarios { kill, start, wait }
import ./main { play }
import ./helpers/auction { bid, close_sale, open_sale_of, standing_prices }
import ./helpers/sample_sales { Tie, as_first_lodged, fresh_sample, tie_for_lot_1 }
import ./helpers/screens { fill_in, kept_drafts }
import ./helpers/users { buyer, signed_in }

with scenarios
with test_tabs

const spending = "Spending ceiling, in ₹"
const was_sent = "was sent and may still be lodged"

fn mistype(tab: BrowserTab) {
  tab.type("Price for lot 3", "26300")
  tab.type(spending, "4500000")
}

// It says that her form was sent, and nothing that goes against that.
fn says_sent(tab: BrowserTab) -> Bool {
  screen = tab.screen().lower_ascii()
  denials = ["not lodged", "haven't been lodged", "haven't lodged", "lodged and sealed", "discard"]
  screen.contains(was_sent) and not denials.any(words => screen.contains(words))
}

test "with no connection she's told that her changes were sent, and then that they're lodged" {
  play(() => {
    tie = tie_for_lot_1()
    tab = tie.tab
    mistype(tab)
    tab.set_network(:offline)
    tab.click("Lodge my changes")
    expect says_sent(tab)
    tab.click("Catalog")
    expect tab.has_text(css("dialog"), was_sent) and says_sent(tab)
    tab.click("Stay")

    tab.set_network(:ok)
    expect becomes_true(20s, () => tab.is_visible("Lodged and sealed"))
    expect tab.value("Price for lot 3") == "26300" and tab.value(spending) == "4500000"
    tab.type("Price for lot 3", "2630")
    tab.type(spending, "450000")
    tab.click("Lodge my changes")
    expect tie.settle() == ([4, 9], "You won 2 lots, 126 kg for ₹3,05,200.")
  })
}

test "leaving after she has sent her changes doesn't bring back her earlier figures" {
  trouble = each("offline", "slow", "lost reply", "restart", "phone")
  play(() => {
    Tie { sample, farida, tab } = tie_for_lot_1()
    if trouble == "phone" { tab.resize(390, 800) }
    mistype(tab)
    match trouble {
      "slow" => tab.set_network(:late_request(10s))
      "lost reply" => tab.set_network(:lost_reply(1))
      "restart" => kill()
      else => tab.set_network(:offline)
    }

    tab.click("Lodge my changes")
    tab.click(if trouble == "phone" { "Sales" } else { "Catalog" })
    expect tab.has_text(css("dialog"), was_sent) and says_sent(tab)
    tab.click("Leave")
    expect says_sent(tab) and tab.value("Price for lot 3") == "26300"

    if trouble == "restart" { start([]) }
    tab.set_network(:ok)
    expect becomes_true(20s, () => tab.is_visible("Your form is lodged and sealed."))
    wait(15s)
    expect standing_prices(farida, sample.second)[2] == 26_300
    expect not tab.address().ends_with("/tender")
  })
}

test "a first form gets the same warning, which goes once it's lodged" {
  play(() => {
    tab = sample_tender()
    fill_in(tab, "58", "200000", ["2840"])
    tab.set_network(:offline)
    tab.click("Lodge my form")
    tab.click("Catalog")
    expect tab.has_text(css("dialog"), was_sent) and says_sent(tab)
    tab.set_network(:ok)
    expect becomes_true(20s, () => tab.is_visible("Lodged and sealed"))
    expect tab.count(css("dialog")) == 0 and tab.value("Price for lot 1") == "2840"
  })
}

// Meera's, which is blank.
fn sample_tender() -> BrowserTab {
  sale = fresh_sample().second
  signed_in("meera@sample.example").open_tab("/sales/{sale}/tender")
}

test "changes that arrive after the closing are refused, and her earlier form wins" {
  play(() => {
    Tie { sample, tab, .. } = tie_for_lot_1()
    mistype(tab)
    tab.set_network(:offline)
    tab.click("Lodge my changes")
    expect says_sent(tab)
    close_sale(sample.office, sample.second)
    tab.set_network(:ok)
    expect becomes_true(20s, () => tab.is_visible(as_first_lodged.1))
    expect tab.screen().contains("this change was refused. Your earlier form stands.")
    wait(3s)
    expect kept_drafts(tab) == 0
  })
}

test "changes that she never sent, or that can no longer arrive, are left behind" {
  was_tried = each(false, true)
  play(() => {
    tie = tie_for_lot_1()
    tab = tie.tab
    mistype(tab)
    if was_tried {
      tab.set_network(:offline)
      tab.click("Lodge my changes")
      wait(40s)
      tab.set_network(:ok)
    }

    tab.click("Catalog")
    expect tab.is_visible("Your changes haven't been lodged. Leave without them?")
    tab.click("Leave")
    wait(1m)
    expect tie.settle() == as_first_lodged
  })
}

test "a draft that a reload brought back can't be discarded once it's sent, nor by signing out" {
  play(() => {
    tab = tie_for_lot_1().tab
    mistype(tab)
    wait(2s)
    tab.reload()
    tab.set_network(:offline)
    tab.click("Lodge my changes")
    expect says_sent(tab)
    tab.click("Sign out")
    expect (tab.browser_messages().last() else "").contains(was_sent)
  })
}

test "if the page gives up on an answer it still says so, until it finds out what stands" {
  (way, standing) = each(("wait", 26_300), ("lodge again", 2_630), ("reload", 2_630))
  play(() => {
    Tie { sample, farida, tab } = tie_for_lot_1()
    tab.type("Price for lot 3", "26300")
    press_in_trouble(tab, :straggler)
    wait(1m)
    expect says_sent(tab) and tab.count(css("form[aria-busy]")) == 0

    tab.set_network(:ok)
    if way == "reload" {
      tab.reload()
      expect becomes_true(10s, () => tab.is_visible("Changes not lodged"))
      tab.click("Discard my changes")
    } else if way == "lodge again" {
      tab.type("Price for lot 3", "2630")
      expect says_sent(tab)
      tab.click("Lodge my changes")
    }

    wait(1m)
    expect tab.is_visible("Lodged and sealed") and tab.value("Price for lot 3") == "{standing}"
    expect standing_prices(farida, sample.second)[2] == standing
  })
}

// ## Whatever the network does, and whatever she does meanwhile

// A straggler arrives after a minute and a half, when the page has given up on its other tries.
type Trouble = offline | restart | slow_request | slow_reply | lost_replies | straggler
type Move = pause | long_pause | retype | discard | leave | come_back | reload | open_another_tab
type Moves = List<Move> where it.size <= 5

fn press_in_trouble(tab: BrowserTab, trouble: Trouble) {
  match trouble {
    :offline => tab.set_network(:offline)
    :restart => kill()
    :slow_request => tab.set_network(:late_request(10s))
    :slow_reply => tab.set_network(:late_reply(10s))
    :lost_replies => tab.set_network(:lost_reply(every_time))
    :straggler => tab.set_network(:late_request(90s))
  }

  tab.click(css(".tender button.primary"))
  if trouble is :straggler { tab.set_network(:lost_request(every_time), optional: true) }
}

// The price for lot 1 that the tab tells her stands, or doesn't. A 0 is for no form.
type Assurance = stands(Int) | does_not_stand(Int)

fn assurances(tab: BrowserTab) -> List<Assurance> {
  screen = tab.screen().lower_ascii()
  if tab.count(css("#price-1")) == 0 {
    if screen.contains("haven't lodged") { return [:stands(0)] }
    return if screen.contains("lodged and sealed") { [:does_not_stand(0)] } else { [] }
  }

  shown = tab.value("Price for lot 1").to_int() else 0
  if tab.is_visible("Lodged and sealed") { return [:stands(shown)] }
  if tab.is_visible("Not lodged yet") { return [:stands(0)] }
  is_denied = ["not lodged", "haven't been lodged", "discard my"].any(it => screen.contains(it))
  if is_denied { [:does_not_stand(shown)] } else { [] }
}

fn check_assurances(has_form: Bool, trouble: Trouble, moves: [Move]) {
  play(() => {
    (sale, asha) = (open_sale_of([50]).id, buyer("asha"))
    if has_form { bid(asha, sale, 100, 900_000, [2_100]) }
    address = "/sales/{sale}/tender"
    var tab = asha.open_tab(address), told = List<Assurance>()
    fill_in(tab, "100", "900000", ["9000"])
    press_in_trouble(tab, trouble)
    for move in moves {
      told.append(assurances(tab))
      can_load = trouble is not (:offline | :restart)
      can_press = tab.count(css("form[aria-busy]")) == 0 and tab.count(css("#price-1")) == 1
      match move {
        :pause => wait(3s)
        :long_pause => wait(40s)
        :retype => if can_press { tab.type("Price for lot 1", "2100") }
        :discard => if tab.is_visible("Discard my changes") { tab.click("Discard my changes") }
        :leave => {
          tab.click("Sales")
          told.append(assurances(tab))
          if tab.count(css("dialog")) == 1 { tab.click("Leave") }
        }
        :come_back => if tab.count(css(".sale-card")) == 1 { tab.back() }
        :reload => if can_load { tab.reload() }
        :open_another_tab => if can_load { tab = asha.open_tab(address) }
      }
    }

    told.append(assurances(tab))
    if trouble is :restart { start([]) }
    tab.set_network(:ok)
    wait(3m)
    standing = standing_prices(asha, sale)[0]
    for assurance in told {
      match assurance {
        :stands(price) => expect standing == price
        :does_not_stand(price) => expect standing != price
      }
    }
  })
}

test "a form that once failed to arrive is in doubt like any other when it's sent again" {
  play(() => {
    tab = tie_for_lot_1().tab
    mistype(tab)
    press_in_trouble(tab, :straggler)
    tab.set_network(:ok)
    tab.reload()
    expect becomes_true(10s, () => tab.is_visible("Changes not lodged"))
    press_in_trouble(tab, :straggler)
    wait(1m)
    expect says_sent(tab)
    wait(1m)
  })
}

test "she isn't misled by her earlier figures, on any screen or in any tab" {
  set_time_limit(2m)
  moves: List<Move> = each(
    [:reload, :long_pause],
    [:open_another_tab],
    [:long_pause, :retype, :reload],
    [:long_pause, :leave, :come_back],
  )
  check_assurances(each(false, true), :straggler, moves)
}

test "what she's told about her form after one press is still true once the network is back" (
  has_form: Bool,
  trouble: Trouble,
  moves: Moves,
) {
  set_time_limit(2m)
  check_assurances(has_form, trouble, moves)
}
