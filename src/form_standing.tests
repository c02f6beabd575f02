// What each part of the tender form says of where it stands, on a phone.
import test_tabs { BrowserTab, becomes_true, css }
import server/scenarios { TestClient, wait }
import ./main { play }
import ./helpers/auction { open_sale, standing_prices }
import ./helpers/sample_sales { Tie, as_first_lodged, fresh_sample }
import ./helpers/screens { fill_in }
import ./helpers/users { give_role, signed_in }

with scenarios
with test_tabs

fn on_phone(member: TestClient, sale: Str) -> BrowserTab {
  tab = member.open_tab("/sales/{sale}/tender")
  tab.resize(390, 800)
  tab
}

// The line that stays in sight, the form's own heading, and the buttons under that.
fn standing(tab: BrowserTab) -> Text {
  parts = [".glance strong", ".standing h2", ".tender aside button"]
  parts.map(part => tab.texts(css(part)).join(", ")).join(" | ")
}

// The form is longer than the screen, so only a button that's pinned there is in view at its top.
fn has_pinned_button(tab: BrowserTab) -> Bool {
  tab.scroll_by(css("html"), 0.0, -10_000.0)
  tab.bounding_boxes(css(".tender button.primary")).any(box => box.y + box.height <= 800.0)
}

const sent = "Sent, and may still be lodged | Sent, not yet answered"

test "the line, the heading and the buttons follow a first form, and then a change to it" {
  play(() => {
    sale = fresh_sample().second
    tab = on_phone(signed_in("meera@sample.example"), sale)
    expect standing(tab) == "Not lodged | Not lodged yet | Lodge my form"
    expect not has_pinned_button(tab)
    fill_in(tab, "58", "200000", ["2840"])
    expect standing(tab) == "Not lodged | Not lodged yet | Lodge my form" and has_pinned_button(tab)

    tab.set_network(:late_request(5s))
    tab.click("Lodge my form")
    expect standing(tab) == "{sent} | Lodge my form" and has_pinned_button(tab)
    wait(20s)
    expect standing(tab) == "Lodged | Lodged and sealed | Withdraw my form"

    tab.type("Price for lot 1", "2850")
    expect standing(tab)
      == "Changes not lodged | Changes not lodged | Lodge my changes, Discard my changes"
    expect has_pinned_button(tab)
    tab.set_network(:late_request(5s))
    tab.click("Lodge my changes")
    expect standing(tab) == "{sent} | Lodge my changes" and has_pinned_button(tab)
    wait(20s)
  })
}

test "a slow form is in doubt in each of her tabs, and only in its own sale" {
  play(() => {
    (sample, farida) = (fresh_sample(), signed_in("farida@sample.example"))
    open_sale(sample.office, sample.third)
    tab = on_phone(farida, sample.second)
    tab.type("Price for lot 3", "2700")
    tab.set_network(:late_request(20s))
    tab.click("Lodge my changes")
    expect standing(tab) == "{sent} | Lodge my changes"

    other = farida.open_tab("/")
    expect other.texts(css(".sale-card h2")) == ["Third picking", "Second picking"]
    expect other.texts(css(".next-step > *")) == [
      "You haven't lodged a form.",
      "Fill in your form",
      "Your form was sent and may still be lodged.",
      "Check your form",
    ]

    other.click("Fill in your form")
    expect other.is_visible("Not lodged yet")

    // This tab has nothing of its own to lodge.
    expect standing(on_phone(farida, sample.second)) == "{sent} | "

    expect becomes_true(30s, () => standing(tab) == "Lodged | Lodged and sealed | Withdraw my form")
    wait(20s)  // The page may have tried again, and been answered before the slow request came.
    expect tab.value("Price for lot 3") == "2700"
    expect standing_prices(farida, sample.second)[2] == 2_700
  })
}

test "a buyer who is made a grower can discard her changes, and her form still wins" {
  play(() => {
    (sample, farida) = (fresh_sample(), signed_in("farida@sample.example"))
    tab = on_phone(farida, sample.second)
    tab.type("Price for lot 3", "2700")
    give_role(sample.office, "farida@sample.example", :grower)
    wait(1m)
    expect standing(tab) == "Changes not lodged | You're no longer a buyer | Discard my changes"
    tab.click("Discard my changes")
    expect standing(tab) == "Lodged | You're no longer a buyer | Withdraw my form"
    expect Tie { sample, farida, tab }.settle() == as_first_lodged
  })
}
