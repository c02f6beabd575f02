import test_tabs { BrowserTab, css }
import server/scenarios
import ./account { secretary }
import ./main { play }
import ./sample { sample_member }

with scenarios

// The numbers of the lots that the search leaves on the screen.
fn found(tab: BrowserTab, typed: Str) -> List<Int> {
  tab.type("Search", typed)
  tab.texts(css("tbody .lot-number")).map(number => number.to_int() else panic("it's a number"))
}

test "the search finds the lots that have what was typed, and no others" with test_tabs {
  play(() => {
    office = secretary()
    office.send(Server.sample.load("sample-password"))
    tab = sample_member("senthil").open_tab("/")
    tab.click("First picking")
    for typed in ["8 mm", "8mm"] { expect found(tab, typed) == [1, 6] }
    expect found(tab, "7 mm") == [3, 5, 10]
    for typed in ["62 kg", "2860", "2,860"] { expect found(tab, typed) == [1] }
    for typed in ["UNSOLD", "organic 8 mm"] { expect found(tab, typed) == [6] }
    for typed in ["8 kg", "Thomas"] { expect found(tab, typed) == [] }

    desk = office.open_tab(tab.address())
    expect found(desk, "Thomas") == [1, 4, 10]
  })
}
