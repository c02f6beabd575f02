fn sold(kilos: Kilos, price: Price?, is_won: Bool = false) -> Outcome {
  Outcome { lot_id: "a", kilos, price, is_won }
}

test "each way that a bid can end" {
  room = Room { kilos: 50, rupees: 100_000 }
  expect verdict_on(2_000, room, sold(50, 2_000, is_won: true)) is :won
  expect verdict_on(2_000, room, sold(50, 2_001)) == :outbid(2_001)
  expect verdict_on(2_000, room, sold(50, 2_000)) is :lost_tie
  expect verdict_on(2_000, room, sold(50, none)) is :below_reserve
  expect verdict_on(1_000, room, sold(51, 900)) == :skipped(:weight)
  expect verdict_on(2_001, room, sold(50, none)) == :skipped(:spending)
  expect verdict_on(2_000, room, sold(51, 2_000)) == :skipped(:both)

  // More room wouldn't have won this one, so the slip mustn't suggest that it would.
  expect verdict_on(2_000, room, sold(51, 2_001)) == :outbid(2_001)
}

test "only a win uses up room, and a lot with no bid has no finding" {
  form = settlement.form(90, 300_000, [("a", 2_500), ("c", 2_000), ("d", 3_000), ("e", 2_000)])
  findings = explain_unopposed(form, [("a", 50), ("b", 10), ("c", 41), ("d", 40), ("e", 30)])
  expect findings.map(it => (Int(it.position), it.room.kilos, it.room.rupees, it.verdict)) == [
    (0, 90, 300_000, Verdict.won),
    (2, 40, 175_000, Verdict.skipped(:weight)),
    (3, 40, 175_000, Verdict.won),
    (4, 0, 55_000, Verdict.skipped(:both)),
  ]
}
