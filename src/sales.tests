import test_tabs { css }
import time
import server/scenarios { TestClient, anonymous }
import ./account { secretary }
import ./main { play }
import ./people { buyer, grower }

with scenarios

// A scene starts on the Monday before this.
pub fn friday() -> Moment {
  time.parse("2027-03-05T10:30:00Z") else panic("that's a time")
}

pub fn call_sale(office: TestClient, title: state.Title = "March sale") -> Text {
  office.send(Server.sales.call(Notice { title, closes_at: friday() }))
}

test "the secretary calls a sale, and members see the newest first" with test_tabs {
  play(() => {
    office = secretary()
    tab = office.open_tab("/")
    expect tab.is_visible("No sale is under way.")
    _ = call_sale(office)
    tab.click("Call a sale")
    tab.type("Title", "April sale")
    tab.type("Bidding is due to close", "2027-02-26T16:00")
    tab.click("Announce it")
    expect tab.is_visible("That time has already passed.")
    tab.type("Bidding is due to close", "2027-04-02T16:00")
    tab.click("Announce it")

    member = buyer("asha").open_tab("/")
    expect member.texts(css(".sale-card h2")) == ["April sale", "March sale"]
    expect not member.is_visible("Call a sale")
  })
}

test "only the secretary calls a sale, and only members see one" {
  play(() => {
    for member in [buyer("asha"), grower("gopi")] {
      expect call_sale(member) fails e and e.kind is :forbidden
    }

    expect anonymous().send(Server.sales.list()) fails e and e.kind is :signed_out
  })
}
