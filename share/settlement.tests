pub fn form(
  kilos: WeightCeiling,
  rupees: SpendingCeiling,
  prices: [(Str, Price)],
  sizes: List<(PodSize, WeightCeiling)> = [],
) -> Form {
  ceilings = Ceilings { kilos, rupees, sizes: Map.of_pairs(sizes) }
  Form { ceilings, prices: Map.of(prices, bid => (Text(bid.0), bid.1)) }
}

// Lots "a", "b" and "c" weigh 50, 60 and 40 kilos, and each has a reserve of 2,000. The second
// is of 7 mm, and the others of 8 mm.
fn winners(forms: [Form]) -> List<Text> {
  lots = [("a", 50, PodSize.mm_8), ("b", 60, PodSize.mm_7), ("c", 40, PodSize.mm_8)].map(
    ((id, kilos, size)) => Lot { id, kilos, size, reserve: 2_000 }
  )
  settle(lots, forms).map(outcome => outcome.map(win => "{win.form} at {win.price}") else "unsold")
}

const plenty = 10_000_000

test "the highest price wins, if it meets the reserve" {
  low = form(plenty, plenty, [("a", 2_100), ("b", 2_000), ("c", 1_999)])
  high = form(plenty, plenty, [("a", 2_101)])
  expect winners([low, high]) == ["1 at 2101", "0 at 2000", "unsold"]
}

test "of equal prices, the earlier form wins while it has room" {
  first = form(50, plenty, [("a", 2_100), ("b", 2_100)])
  second = form(plenty, plenty, [("a", 2_100), ("b", 2_100)])
  expect winners([first, second]) == ["0 at 2100", "1 at 2100", "unsold"]
}

test "a bid that doesn't fit is skipped, and a later one that fits exactly still wins" {
  prices: [(Str, Price)] = [("a", 2_500), ("b", 2_500), ("c", 2_500)]
  rival = form(plenty, plenty, [("b", 2_200)])
  for exact in [form(90, plenty, prices), form(plenty, 225_000, prices)] {
    expect winners([exact, copy rival]) == ["0 at 2500", "1 at 2200", "0 at 2500"]
  }

  for just_short in [form(89, plenty, prices), form(plenty, 224_999, prices)] {
    expect winners([just_short, copy rival]) == ["0 at 2500", "1 at 2200", "unsold"]
  }
}

test "a lost bid uses none of a ceiling" {
  loser = form(60, 126_000, [("a", 2_100), ("b", 2_100)])
  expect winners([loser, form(plenty, plenty, [("a", 2_200)])])
    == ["1 at 2200", "0 at 2100", "unsold"]
}

test "a size's ceiling counts only her wins of that size, and exactly meeting it fits" {
  prices: [(Str, Price)] = [("a", 2_500), ("b", 2_500), ("c", 2_500)]
  rival = form(plenty, plenty, [("a", 2_200), ("c", 2_200)])
  (most, first, last) = each(
    (90, "0 at 2500", "0 at 2500"),
    (89, "0 at 2500", "1 at 2200"),
    (49, "1 at 2200", "0 at 2500"),
    (39, "1 at 2200", "1 at 2200"),
  )

  expect winners([form(plenty, plenty, prices, sizes: [(:mm_8, most), (:mm_6, 1)]), rival])
    == [first, "0 at 2500", last]
}

test "room in a size doesn't stretch the totals" {
  prices: [(Str, Price)] = [("a", 2_500), ("b", 2_500), ("c", 2_500)]
  (kilos, rupees) = each((149, plenty), (plenty, 374_999))
  expect winners([form(kilos, rupees, prices, sizes: [(:mm_8, 500), (:mm_7, 500)])])
    == ["0 at 2500", "0 at 2500", "unsold"]
}

expect winners([]) == ["unsold", "unsold", "unsold"]
expect settle([], [form(1, 1, [("a", 1)])]).is_empty()
