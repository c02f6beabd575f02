// Weights are whole kilos and money is whole rupees, so no cost is ever rounded. The limits are far
// beyond any real lot, and are there to catch a slip of the finger. A form shows the message that
// follows each `where`.

pub type Kilos = Int where 1 <= it <= 10_000, "Enter whole kilos, from 1 to 10,000."

// In rupees for a kilo.
pub type Price = Int where 1 <= it <= 100_000, "Enter whole rupees a kilo, from 1 to 1,00,000."

pub type WeightCeiling = Int
  where 1 <= it <= 10_000_000, "Enter whole kilos, from 1 to 1,00,00,000."

pub type SpendingCeiling = Int
  where 1 <= it <= 10_000_000_000, "Enter whole rupees, from 1 to 1,000 crore."
