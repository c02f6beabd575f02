// Amounts as the association writes them, with commas at lakhs and crores.
import ../../share/totals { Total }

pub fn rupees(amount: Int) -> Text { "₹{grouped(amount)}" }
pub fn kilos(weight: Int) -> Text { "{grouped(weight)} kg" }

pub fn total(sum: Total) -> Text {
  "{sum.lots.with_noun("lot", "lots")}, {kilos(sum.kilos)} for {rupees(sum.rupees)}"
}

// The last three digits are one group, and those before them go in twos.
fn grouped(number: Int) -> Text {
  require number >= 0

  if number < 1_000 { return "{number}" }
  var text = (number % 1_000).zero_pad(3), rest = number / 1_000
  while rest >= 100 {
    text = "{(rest % 100).zero_pad(2)},{text}"
    rest /= 100
  }

  "{rest},{text}"
}

expect rupees(0) == "₹0" and rupees(999) == "₹999" and rupees(1_000) == "₹1,000"
expect rupees(99_999) == "₹99,999" and rupees(100_000) == "₹1,00,000"
expect rupees(120_304_005) == "₹12,03,04,005"
expect kilos(1_050) == "1,050 kg"
