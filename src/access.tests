import calls { Edit, Seen }
import server/access_test { Customer }
import server/request_search
import server/scenarios { TestClient, anonymous }
import server/two_worlds
import ../share/goods { PodSize }
import ./desk
import ./lots
import ./main { play }
import ./people
import ./sales
import ./tenders
import ./catalog
import ./slips
import ./helpers/auction {
  as_called, bid, call_sale, close_sale, closing_call, enter_lot, entry, lodging, open_graded_sale,
  open_sale, open_sale_of,
}
import ./helpers/sample_sales { fresh_sample, lot_6 }
import ./helpers/users { buyer, give_role, grower, id_of, invited, secretary, signed_in }

with scenarios

// This fails if a member can see or change what's another's, or use what's only for the secretary.
// It finds each export by itself.
test "each route keeps members apart" {
  set_time_limit(5m)
  access_test.run(play, set_up_members, [
    :shared("/_calls/account/join"),
    :shared("/_calls/reset/*"),
    :shared("/_calls/sales/list"),
    :shared("/_calls/sales/one"),
    :shared("/_calls/catalog/of_sale"),
    :shared("/_calls/trial/is_shown"),
    :shared_input("/_calls/*", "sale_id"),
    :shared_input("/_calls/lots/offer_again", "new_sale_id"),
  ])
}

test "no buyer's or grower's request breaks a rule or gets a 500" (seed: request_search.Seed) {
  set_time_limit(10m)
  request_search.run(play, seed, set_up_members, requests: 300)
}

// This is called twice, on one server.
fn set_up_members(name: Str) -> Customer {
  (bidder, planter, office) = (buyer(name), grower("farm-{name}"), secretary())
  signed_out = buyer("old-{name}")
  expect signed_out.post("/_calls/sign_out", "").status() == 204
  (leaver, leaver_id) = (invited("left-{name}", :secretary), id_of(office, "left-{name}"))
  office.send(Server.people.invite("new-{name}", "new-{name}@example.com", :buyer))
  newcomer_id = id_of(office, "new-{name}")
  office.send(Server.people.set_role(newcomer_id, :grower))
  office.send(Server.people.withdraw(newcomer_id))
  office.send(Server.sales.call_off(call_sale(office), as_called()))

  sale = call_sale(office)
  var marked = entry(50)
  marked.goods.remarks = "From {name}'s estate"
  (kept, withdrawn) = (enter_lot(planter, sale, 50), enter_lot(planter, sale, 60))
  _ = planter.send(Server.lots.change(sale, kept, Edit.of(entry(50), marked)))
  planter.send(Server.lots.withdraw(sale, withdrawn, Seen.of(entry(60))))

  struck = enter_lot(planter, sale, 70)
  office.send(Server.desk.move_lot(sale, struck, kept))
  listed = office.send(Server.catalog.of_sale(sale)).lots[0]
  office.send(Server.desk.strike_lot(sale, Seen.of(listed)))
  _ = enter_lot(planter, sale, 80)

  (closed, bidding) = (call_sale(office), call_sale(office))
  for id in [copy closed, bidding] {
    _ = planter.send(Server.lots.enter(id, marked))
    _ = (enter_lot(planter, id, 30), enter_lot(planter, id, 20))  // Nobody bids on these.
    open_sale(office, id)
    bid(bidder, id, 100, 250_000, [2_100], sizes: [(:mm_7_5, 77)])
  }

  sheet = bidder.send(Server.tenders.mine(bidding))
  bidder.send(Server.tenders.withdraw(bidding, Seen.of(sheet)))
  bid(bidder, bidding, 100, 250_000, [2_200])
  close_sale(office, closed)
  unsold = copy planter.send(Server.lots.mine(closed))[1].id
  _ = planter.send(Server.lots.offer_again(closed, unsold, sale, 1_900))

  // Each of these names the other party to the dealing, which no other member may learn.
  expect planter.send(Server.lots.mine(closed))[0].buyer == name
  expect bidder.send(Server.slips.mine(closed))?.lines[0].lot.grower == "farm-{name}"
  Customer {
    people: [bidder, planter],
    staff: [copy office],
    staff_only: [
      "/_calls/people/*",
      "/_calls/desk/*",
      "/_calls/sample/*",
      "/_calls/sales/* except /_calls/sales/list /_calls/sales/one",
    ],
    refused: [(signed_out, "/_calls/account/profile")],
    leavers: [(leaver, office.new_call(Server.people.set_disabled(leaver_id, true)))],
  }
}

// The test above lets a `:shared` route send anything. Each of those below plays a scene twice,
// changing only a secret, and fails if any route then sends an outsider something different.

// Sends the writes that compare a guess with a saved row, which `two_worlds` can't make up.
fn try_guesses(outsiders: [TestClient], sale: Str, guess: lots.Entry, sheet: tenders.Sheet) {
  for outsider in outsiders {
    lot = copy outsider.send(Server.catalog.of_sale(sale)).lots[0].id
    _ = outsider.post_call(Server.lots.change(sale, lot, Edit.of(guess, guess)))
    _ = outsider.post_call(Server.lots.withdraw(sale, lot, Seen.of(guess)))
    _ = outsider.post_call(Server.lots.offer_again(sale, lot, sale, guess.reserve))
    _ = outsider.post_call(Server.tenders.lodge(sale, Edit.of(sheet.entries, sheet.entries)))
    _ = outsider.post_call(Server.tenders.withdraw(sale, Seen.of(sheet)))
  }
}

test "only the secretary can tell what a member's email address is" {
  set_time_limit(5m)
  two_worlds.run(play, worlds => {
    (office, bo) = (secretary(), buyer("bo"))
    _ = worlds.secretly_either(
      owner: office,
      outsiders: [bo, anonymous()],
      () => office.post_call(Server.people.invite("Ann", "ann@example.com", :buyer)),
      () => office.post_call(Server.people.invite("Ann", "amy@example.com", :buyer)),
    )
  })
}

test "nobody else, even the secretary, can tell what a reserve is" {
  set_time_limit(5m)
  two_worlds.run(play, worlds => {
    (office, gopi) = (secretary(), grower("gopi"))
    outsiders = [copy office, grower("gita"), buyer("asha")]
    (sale, guess) = (call_sale(office), entry(50, reserve: 2_000))
    lot = gopi.send(Server.lots.enter(sale, guess))
    _ = worlds.secretly_either(
      owner: gopi,
      outsiders: outsiders,
      () => gopi.post_call(Server.lots.change(sale, lot, Edit.of(guess, guess))),
      () => gopi.post_call(Server.lots.change(sale, lot, Edit.of(guess, entry(50, 2_600)))),
    )

    // These would work only if the guess were right.
    for outsider in outsiders {
      _ = outsider.post_call(Server.lots.change(sale, lot, Edit.of(guess, guess)))
      _ = outsider.post_call(Server.lots.withdraw(sale, lot, Seen.of(guess)))
      _ = outsider.post_call(Server.desk.move_lot(sale, lot, none))
      _ = outsider.post_call(closing_call(office, sale))
    }
  })
}

test "before closing, nobody else, even the secretary, can tell what's on a form" {
  set_time_limit(5m)
  two_worlds.run(
    play,
    worlds => {
      (sale, asha, bina) = (open_sale_of([50, 60]), buyer("asha"), buyer("bina"))
      bid(bina, sale.id, 100, 250_000, [2_100, 2_100])
      _ = worlds.secretly_either(
        owner: asha,
        outsiders: [sale.office, sale.gopi, bina, anonymous()],
        () => asha.post_call(lodging(asha, sale.id, 100, 250_000, [2_500, 0])),
        () => asha.post_call(lodging(asha, sale.id, 60, 900_000, [1_900, 2_200])),
      )
    },
    except: ["POST /_calls/desk/close_bidding"],
  )
}

test "nobody can tell whether a buyer who is made a secretary had lodged a form" {
  set_time_limit(5m)
  two_worlds.run(
    play,
    worlds => {
      (sale, asha, bina) = (open_sale_of([50]), buyer("asha"), buyer("bina"))

      // Either way there's one form, since the secretary is told how many are in.
      _ = worlds.secretly_either(
        owner: asha,
        outsiders: [sale.office, sale.gopi],
        () => asha.post_call(lodging(asha, sale.id, 100, 250_000, [2_500])),
        () => bina.post_call(lodging(bina, sale.id, 100, 250_000, [2_500])),
      )

      give_role(sale.office, "asha", :secretary)
    },
    except: ["POST /_calls/desk/close_bidding"],
  )
}

test "after closing, nobody else can tell a losing bid, a skipped bid or a ceiling" {
  set_time_limit(5m)
  two_worlds.run(play, worlds => {
    (sale, asha, bina) = (open_sale_of([50, 60, 40]), buyer("asha"), buyer("bina"))
    bid(bina, sale.id, 200, 500_000, [2_100, 2_100, 0])
    outsiders = [copy sale.office, copy sale.gopi, copy bina]
    _ = worlds.secretly_either(
      owner: asha,
      outsiders: outsiders,
      () => asha.post_call(lodging(asha, sale.id, 50, 250_000, [2_500, 2_900, 2_900])),
      () => asha.post_call(lodging(asha, sale.id, 900, 900_000, [2_500, 2_050, 0])),
    )

    close_sale(sale.office, sale.id)
    try_guesses(outsiders, sale.id, entry(50), bina.send(Server.tenders.mine(sale.id)))
  })
}

test "nobody else can tell a size ceiling, or whether she set any, before or after closing" {
  set_time_limit(5m)
  (is_closed, other) = (each(false, true), each<List<(PodSize, Int)>>([(:mm_8, 49)], []))

  // Without her ceiling she wins lot 1 if Farida first withdraws, and a closing shows what was
  // sold.
  tells: List<Text> = if other.is_empty() and not is_closed {
    ["POST /_calls/desk/close_bidding"]
  } else {
    []
  }

  two_worlds.run(play, worlds => {
    (sale, meera, farida) = (open_graded_sale(), buyer("meera"), buyer("farida"))
    bid(farida, sale.id, 60, 200_000, [2_900])
    (outsiders, prices) = ([copy sale.office, copy sale.gopi, copy farida], [2_800, 2_600])
    _ = worlds.secretly_either(
      owner: meera,
      outsiders: outsiders,
      () => meera.post_call(lodging(meera, sale.id, 200, 600_000, prices, sizes: [(:mm_8, 30)])),
      () => meera.post_call(lodging(meera, sale.id, 200, 600_000, prices, sizes: other)),
    )

    if is_closed { close_sale(sale.office, sale.id) }
    try_guesses(outsiders, sale.id, entry(60), farida.send(Server.tenders.mine(sale.id)))
  }, except: tells)
}

test "after closing, other members can't tell who won a lot" {
  set_time_limit(5m)
  two_worlds.run(play, worlds => {
    (sale, asha, bina, chitra) = (open_sale_of([50]), buyer("asha"), buyer("bina"), buyer("chitra"))
    bid(chitra, sale.id, 50, 250_000, [2_100])
    outsiders = [copy chitra, grower("gita")]
    _ = worlds.secretly_either(
      owner: asha,
      outsiders: outsiders,
      () => asha.post_call(lodging(asha, sale.id, 50, 250_000, [2_500])),
      () => bina.post_call(lodging(bina, sale.id, 50, 250_000, [2_500])),
    )

    close_sale(sale.office, sale.id)
    try_guesses(outsiders, sale.id, entry(50), chitra.send(Server.tenders.mine(sale.id)))
  })
}

test "other members can't tell who grew a lot, at any stage" {
  set_time_limit(5m)
  steps = each(0..=2)
  two_worlds.run(play, worlds => {
    (office, gopi, gita, asha) = (secretary(), grower("gopi"), grower("gita"), buyer("asha"))
    (sale, outsiders) = (call_sale(office), [copy asha, grower("guna")])
    _ = worlds.secretly_either(
      owner: gopi,
      outsiders: outsiders,
      () => gopi.post_call(Server.lots.enter(sale, entry(50))),
      () => gita.post_call(Server.lots.enter(sale, entry(50))),
    )

    if steps >= 1 {
      open_sale(office, sale)
      bid(asha, sale, 100, 250_000, [2_100])
      bid(buyer("bina"), sale, 100, 250_000, [2_200])
    }

    if steps == 2 { close_sale(office, sale) }
    try_guesses(outsiders, sale, entry(50), asha.send(Server.tenders.mine(sale)))
  })
}

test "after closing, nobody else can tell what a reserve was, even if a bid fell short of it" {
  set_time_limit(5m)
  two_worlds.run(play, worlds => {
    (office, gopi, asha) = (secretary(), grower("gopi"), buyer("asha"))
    sale = call_sale(office)
    _ = worlds.secretly_either(
      owner: gopi,
      outsiders: [office, asha],
      () => gopi.post_call(Server.lots.enter(sale, entry(50, reserve: 2_200))),
      () => gopi.post_call(Server.lots.enter(sale, entry(50, reserve: 2_900))),
    )

    open_sale(office, sale)
    bid(asha, sale, 100, 250_000, [2_100])
    close_sale(office, sale)
    try_guesses([office, asha], sale, entry(50, 2_200), asha.send(Server.tenders.mine(sale)))
  })
}

test "nobody else can tell that a lot was offered before, or what its reserve now is" {
  set_time_limit(5m)
  is_by_hand = each(false, true)
  two_worlds.run(play, worlds => {
    sample = fresh_sample()
    outsiders = [
      signed_in("meera@sample.example"),
      signed_in("thomas@sample.example"),
      copy sample.office,
    ]
    typed = lots.Entry { goods: lot_6, reserve: 2_900 }
    _ = worlds.secretly_either(
      owner: sample.lakshmi,
      outsiders: outsiders,
      () => sample.lakshmi.post_call(sample.offering(sample.third, 2_900)),
      () => if is_by_hand {
        sample.lakshmi.post_call(Server.lots.enter(sample.third, typed))
      } else {
        sample.lakshmi.post_call(sample.offering(sample.third, 2_750))
      },
    )

    _ = sample.lakshmi.send(Server.lots.mine(sample.first))  // Only this says where lot 6 has gone.
    for outsider in outsiders { _ = outsider.post_call(sample.offering(sample.third)) }
  })
}
