fn finds(typed: Str, remarks: Str = "") -> Bool {
  measures: List<Text> = ["1,200 kg", "7.5 mm"]
  RowText(measures + [Text(remarks), "₹1,00,000"], measures).has_all(terms_of(typed))
}

test "a figure is found whole, with or without its commas or its sign" {
  expect finds(each("100000", "1,00,000", "₹1,00,000", "₹100000", "1200", "7.5", "", " "))
  expect not finds(each("1", "00", "000", "1,00", "10000", "₹1", "₹1200", "200", "7", "5", ".5"))
}

test "a measure is only the weight or the pod size, whatever the remarks say" {
  remarks = "48 kg of 8mm"
  expect finds(each("1200kg", "1,200 KG", "7.5  mm", "7.5\u{a0}mm", "7.5 mm, 1200 kg"), remarks)
  expect finds(each("48", "8", "kg 48", "mm"), remarks)
  expect not finds(each("48 kg", "8mm", "8 mm", "1200 mm", "7.5 kg", "5 mm", "200 kg"), remarks)
}

test "a comma or a full stop in the remarks doesn't join two figures" {
  remarks = "Grades 6,8,9 and 10,20. Picked in 2026."
  expect finds(each("6", "8", "9", "10", "20", "2026", "2026."), remarks)
  expect not finds(each("68", "689", "1020", "202"), remarks)
}

test "a word is found in any case or script, and within a longer one" {
  expect finds(each("CAFE", "café", "shade", "grown shade", "ഏലം"), "Shade-grown by the Café. ഏലം")
  expect not finds("shade sun", "Shade-grown")
}

test "whatever the remarks are, typing them finds the lot, unless they give a measure" (
  remarks: Text,
) {
  expect finds(remarks, remarks) or terms_of(remarks).any(term => term is :measure(_))
}
