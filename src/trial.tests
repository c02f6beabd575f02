import test_tabs { BrowserTab, css, open_tab }
import server/scenarios { kill, start }
import ./main { play }
import ./people
import ./sales
import ./helpers/auction { bid, call_sale, close_sale, enter_lot, open_sale, settled_sale }
import ./helpers/sample_sales { fresh_sample }
import ./helpers/users { buyer, id_of, secretary, sign_in_by_form, signed_in }

with scenarios

fn says_trial(tab: BrowserTab) -> Bool { tab.is_visible("Trial: nothing here binds anyone") }

// Each kind of screen, including those that need no account, and a refusal.
fn screens_of(sale: Str) -> List<Text> {
  of_sale = ["", "/tender", "/lots", "/desk"].map(part => "/sales/{sale}{part}")
  of_sale + ["/", "/account", "/people", "/rules", "/forgot-password", "/reset", "/nowhere"]
}

test "the offer warns of a trial, which every signed-in screen then announces" with test_tabs {
  play(() => {
    office = secretary()
    tab = office.open_tab("/")
    expect tab.has_text(css(".sample-offer"), "makes this server a trial for good")
    expect not says_trial(tab)
    tab.type("A password for the sample members", "sample-password")
    tab.click("Load the sample")
    expect says_trial(tab)

    sale = copy office.send(Server.sales.list())[each(0..3)].id
    for own in [tab, buyer("asha").open_tab("/")] {
      for address in screens_of(sale) {
        own.visit(address)
        expect (address, says_trial(own)) == (address, true)
      }
    }

    expect not says_trial(open_tab("/", browser: "visitor"))
  })
}

test "a server that never loads the sample says so nowhere" with test_tabs {
  set_time_limit(120s)
  play(() => {
    sale = settled_sale()
    kill()
    start([])
    for member in [sale.office, sale.gopi, signed_in("asha")] {
      tab = member.open_tab("/")
      for address in screens_of(sale.id) {
        tab.visit(address)
        expect not tab.screen().contains("Trial")
      }
    }
  })
}

test "inviting the sample's addresses doesn't make a real server a trial" {
  play(() => {
    office = settled_sale().office
    for member in Member.all {
      office.send(Server.people.invite(member.full_name, member.email(), member.role))
    }

    kill()
    start([])
    expect not office.send(Server.trial.is_shown())
  })
}

test "a later sale's papers are printed as a trial's, after a restart" with test_tabs {
  play(() => {
    office = fresh_sample().office
    (thomas, meera, sale) =
      (signed_in("thomas@sample.example"), signed_in("meera@sample.example"), call_sale(office))
    _ = enter_lot(thomas, sale, 50)
    open_sale(office, sale)
    bid(meera, sale, 50, 100_000, [2_000])
    close_sale(office, sale)
    kill()
    start([])

    for (member, part, title) in [
      (copy meera, "tender", "Buyer's slip"),
      (thomas, "lots", "Grower's statement"),
      (office, "desk", "Register of awards"),
    ] {
      paper = member.open_tab("/sales/{sale}/{part}")
      paper.set_printing(true)
      expect paper.is_visible(title) and says_trial(paper) and not paper.is_visible("Print")
      expect not paper.bounding_box(css(".trial")).overlaps(paper.bounding_box(css(".paper")))
    }

    phone = meera.open_tab("/")
    phone.resize(390, 800)
    expect says_trial(phone) and not phone.overflows_horizontally(css(".trial"))
  })
}

test "a trial's slip still says so when she signs in again over it" with test_tabs {
  play(() => {
    office = fresh_sample().office
    (tab, id) =
      (signed_in("meera@sample.example").open_tab("/"), id_of(office, "meera@sample.example"))
    tab.click("Your slip")
    for is_disabled in [true, false] { office.send(Server.people.set_disabled(id, is_disabled)) }
    expect test_tabs.becomes_true(2m, () => tab.is_visible("Your session has ended."))
    sign_in_by_form(tab, "meera@sample.example")
    expect tab.is_visible("Buyer's slip") and says_trial(tab)
  })
}
