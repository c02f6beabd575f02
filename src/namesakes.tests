import test_tabs { BrowserTab, css }
import server/scenarios { checkpoint }
import server/two_worlds
import ./main { play }
import ./people
import ./helpers/auction { bid, call_sale, close_sale, enter_lot, open_sale, open_sale_of }
import ./helpers/users {
  buyer, follow_invitation, give_role, grower, invited, secretary, signed_in,
}

with scenarios

// The register's awards, and then its accounts.
fn rows(tab: BrowserTab) -> List<Text> {
  awards = tab.texts(css(".paper > .ledger td")).chunks(6).map(row => row[..3].join(" | "))
  awards + tab.texts(css(".accounts td")).chunks(4).map(row => "{row[0]} | {row[3]}")
}

test "the register tells two buyers of one name apart, and only to the secretary" with test_tabs {
  play(() => {
    (office, thomas) = (secretary(), invited("Thomas Varkey", :grower, email: "tv@farm.example"))
    first = invited("Joseph Kurian", :buyer, email: "jk@one.example")
    second = invited("Joseph Kurian", :buyer, email: "jk@two.example")
    sale = call_sale(office)
    _ = (enter_lot(thomas, sale, 50), enter_lot(thomas, sale, 60))
    open_sale(office, sale)
    bid(first, sale, 50, 100_000, [2_000, 0])
    bid(second, sale, 60, 126_000, [0, 2_100])
    close_sale(office, sale)

    tab = office.open_tab("/sales/{sale}/desk")
    tab.set_printing(each(false, true))
    expect rows(tab) == [
      "1 | Thomas Varkey | Joseph Kurian jk@one.example",
      "2 | Thomas Varkey | Joseph Kurian jk@two.example",
      "Joseph Kurian jk@one.example | ₹1,00,000",
      "Joseph Kurian jk@two.example | ₹1,26,000",
      "Thomas Varkey | ₹2,26,000",
    ]

    for (other, part) in [(thomas, "lots"), (first, "tender")] {
      own = other.open_tab("/sales/{sale}")
      for address in ["/sales/{sale}/{part}", "/sales/{sale}/desk", "/people", "/"] {
        own.visit(address)
        expect not own.received_text().contains("jk@")
      }
    }
  })
}

test "namesakes count whatever their roles, but only if the register names both" with test_tabs {
  play(() => {
    (office, gopi) = (secretary(), grower("gopi"))
    (sale, gita) = (call_sale(office), grower("gita"))
    _ = enter_lot(invited("mary  JOHN", :grower, email: "mj@farm.example"), sale, 10)
    _ = (enter_lot(gopi, sale, 20), enter_lot(gita, sale, 30))
    open_sale(office, sale)

    // Gopi both sells and buys. His namesake only loses, and Gita's takes no part.
    give_role(office, "gopi", :buyer)
    bid(gopi, sale, 100, 900_000, [0, 0, 2_200])
    bid(invited("gopi", :buyer, email: "gopi@shop.example"), sale, 100, 900_000, [0, 0, 2_100])
    _ = invited("gita", :buyer, email: "gita@shop.example")
    bid(invited("Mary John", :buyer, email: "mj@shop.example"), sale, 100, 900_000, [0, 2_000, 0])
    close_sale(office, sale)
    expect rows(office.open_tab("/sales/{sale}/desk")) == [
      "1 | mary JOHN mj@farm.example | Unsold",
      "2 | gopi | Mary John mj@shop.example",
      "3 | gita | gopi",
      "Mary John mj@shop.example | ₹40,000",
      "gopi | ₹66,000",
      "gita | ₹66,000",
      "gopi | ₹40,000",
    ]
  })
}

test "growers whose names differ only in spaces or invisible characters get addresses"
    with test_tabs {
  (one, other, are_alike) = each(
    ("K. M. Joseph", "K.M. Joseph", true),
    ("Senthil Kumar", "Senthilkumar", true),
    ("Anu Roy", "Anu\u{200b} Roy", true),
    ("Joseph Kurian", "Joseph Kurien", false),
  )
  play(() => {
    (office, asha) = (secretary(), buyer("asha"))
    growers = [
      invited(one, :grower, email: "one@farm.example"),
      invited(other, :grower, email: "two@farm.example"),
    ]
    sale = call_sale(office)
    _ = (enter_lot(growers[0], sale, 50), enter_lot(growers[1], sale, 60))
    open_sale(office, sale)
    bid(asha, sale, 110, 220_000, [2_000, 2_000])
    close_sale(office, sale)

    (first, second) = if are_alike { (" one@farm.example", " two@farm.example") } else { ("", "") }
    listed = rows(office.open_tab("/sales/{sale}/desk"))
    expect listed[..2] == ["1 | {one}{first} | asha", "2 | {other}{second} | asha"]
    expect listed.has("{one}{first} | ₹1,00,000") and listed.has("{other}{second} | ₹1,20,000")

    for (reader, part) in [(asha, "tender"), (growers[0], "lots"), (growers[1], "lots")] {
      expect not reader.open_tab("/sales/{sale}/{part}").received_text().contains("@farm.example")
    }
  })
}

// Unicode's spaces and invisible characters, and two symbols that are drawn as nothing.
fn blanks() -> List<Char> {
  var found: List<Char> = ['\u{2800}', '\u{fffc}']
  for property in ["White_Space", "Default_Ignorable_Code_Point", "Cc", "Cf"] {
    ranges = unicode.property_ranges(property) else panic("it's one of Unicode's")
    for range in ranges.chunks(2) {
      for code in range[0]..=range[1] { found.push(Char.of(code) else continue) }
    }
  }

  found
}

test "no blank, wherever it is, makes a name another or hides a difference" {
  for blank in blanks() {
    expect as_read("{blank}Re{blank}\u{301}my{blank}{blank}K{blank}") == as_read("RÉMY k")
    expect as_read("Kuri{blank}an") != as_read("Kuri{blank}en")
  }
}

test "any name reads the same with a blank put in it" (before: Text, after: Text, pick: u16) {
  all = blanks()
  expect as_read("{before}{all[Int(pick) % all.size]}{after}") == as_read("{before}{after}")
}

// This leaves out signing in, which is meant to work for whoever has his address and his password.
test "after closing, no buyer or grower can tell a namesake's address" {
  set_time_limit(5m)
  two_worlds.run(
    play,
    worlds => {
      (sale, first) = (open_sale_of([50, 60]), invited("Joseph", :buyer, email: "jk@one.example"))
      (office, since) = (sale.office, checkpoint())
      _ = worlds.secretly_either(
        owner: office,
        outsiders: [sale.gopi, first],
        () => office.post_call(Server.people.invite("Joseph", "jk@two.example", :buyer)),
        () => office.post_call(Server.people.invite("Joseph", "jk@six.example", :buyer)),
      )

      invitee = office.send(Server.people.list()).first_where(it => it.is_invited)
      email = invitee?.email else panic("he was invited")
      follow_invitation(email, since)
      second = signed_in(email)
      bid(first, sale.id, 50, 100_000, [2_000, 0])
      bid(second, sale.id, 60, 126_000, [0, 2_100])
      close_sale(office, sale.id)
    },
    except: ["POST /_calls/account/sign_in"],
  )
}
