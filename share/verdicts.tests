fn sold(kilos: Kilos, price: Price?, is_won: Bool = false) -> Outcome {
  Outcome { lot_id: "a", kilos, size: :mm_8, price, is_won }
}

test "each way that a bid can end" {
  room = Room { kilos: 50, rupees: 100_000 }
  expect verdict_on(2_000, room, sold(50, 2_000, is_won: true)) is :won
  expect verdict_on(2_000, room, sold(50, 2_001)) == :outbid(2_001)
  expect verdict_on(2_000, room, sold(50, 2_000)) is :lost_tie
  expect verdict_on(2_000, room, sold(50, none)) is :below_reserve
  expect verdict_on(1_000, room, sold(51, 900)) == :skipped(Overrun { weight: true })
  expect verdict_on(2_001, room, sold(50, none)) == :skipped(Overrun { spending: true })
  expect verdict_on(2_000, room, sold(51, 2_000))
    == :skipped(Overrun { weight: true, spending: true })

  // More room wouldn't have won this one, so the slip mustn't suggest that it would.
  expect verdict_on(2_000, room, sold(51, 2_001)) == :outbid(2_001)
}

test "a bid that doesn't fit its size is skipped, unless it was also outbid" {
  room = Room { kilos: 50, rupees: 100_000, size_kilos: 40 }
  expect verdict_on(2_000, room, sold(40, none)) is :below_reserve
  expect verdict_on(2_000, room, sold(41, each(none, some(1_900), some(2_000))))
    == :skipped(Overrun { size: true })
  expect verdict_on(2_000, room, sold(51, none))
    == :skipped(Overrun { weight: true, spending: true, size: true })
  expect verdict_on(2_000, room, sold(41, 2_001)) == :outbid(2_001)
}

test "only a win uses up room, and a lot with no bid has no finding" {
  form = settlement.form(90, 300_000, [("a", 2_500), ("c", 2_000), ("d", 3_000), ("e", 2_000)])
  weights: [(Text, Kilos)] = [("a", 50), ("b", 10), ("c", 41), ("d", 40), ("e", 30)]
  findings = explain_unopposed(form, weights.map(((id, kilos)) => (id, kilos, PodSize.mm_8)))
  expect findings.map(it => (Int(it.position), it.room.kilos, it.room.rupees, it.verdict)) == [
    (0, 90, 300_000, Verdict.won),
    (2, 40, 175_000, Verdict.skipped(Overrun { weight: true })),
    (3, 40, 175_000, Verdict.won),
    (4, 0, 55_000, Verdict.skipped(Overrun { weight: true, spending: true })),
  ]
}
