// Writes or clears the prices of all the lots that the form shows. Neither lodges anything.
import editing { Draft }
import ../../share/measures { Price }
import ../../src/catalog { ListedLot }
import ../../src/tenders { Entries, Line }
import ./figures

// Whether she has typed anything for the lot, even if that isn't a valid price.
pub fn is_written(line: Draft<Line>) -> Bool { not line.price.text().is_blank() }

// This and `clear` return what to tell her.
pub fn write(edit entries: Draft<Entries>, shown: [ListedLot], price: Price) -> Text {
  blanks = shown.filter(lot => not lot.is_mine and not is_written(entries.lines[lot.number - 1]))
  for lot in blanks { entries.lines[lot.number - 1].price.set(price) }
  "Priced {blanks.size.with_noun("lot", "lots")} at {figures.rupees(price)}."
}

pub fn clear(edit entries: Draft<Entries>, shown: [ListedLot]) -> Text {
  priced = shown.filter(lot => is_written(entries.lines[lot.number - 1]))
  for lot in priced { entries.lines[lot.number - 1].price.set(none) }
  "Cleared {priced.size.with_noun("price", "prices")}."
}
