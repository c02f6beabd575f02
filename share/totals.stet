// Adds up lots, kilos and rupees, for a sale, a member's account or a form.
import ./measures { Kilos, Price }

pub data Total { lots: Int = 0, kilos: Int = 0, rupees: Int = 0 }

pub fn Total.add(edit self, kilos: Kilos, price: Price) {
  @lots += 1
  @kilos += kilos
  @rupees += Int(kilos) * price
}

// Takes each lot's weight and its price for a kilo. One that has no price is left out.
pub fn Total.of(lots: [(Kilos, Price?)]) -> Total {
  var total = Total {}
  for (kilos, price) in lots { total.add(kilos, price else continue) }
  total
}

expect Total.of([]) == Total { lots: 0, kilos: 0, rupees: 0 }
expect Total.of([(50, 2_000), (40, none), (3, 7)]) == Total { lots: 2, kilos: 53, rupees: 100_021 }
