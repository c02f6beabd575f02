// Fills in and reads the screens, for the page tests.
import test_tabs { BrowserTab, css }

// The text of each cell in one column of the screen's table, counting from 1.
pub fn column(tab: BrowserTab, number: Int) -> List<Text> {
  tab.texts(css("tbody tr > :nth-child({number})"))
}

// Types on the tender form. The prices are in catalog order.
pub fn fill_in(tab: BrowserTab, kilos: Str, rupees: Str, prices: [Str]) {
  tab.type("Weight ceiling, in kilos", kilos)
  tab.type("Spending ceiling, in ₹", rupees)
  for lot, price in prices { tab.type("Price for lot {lot + 1}", price) }
}

// How much that she has typed or sent is still on her device.
pub fn kept_drafts(tab: BrowserTab) -> Int {
  (tab.stored_keys(:unsent) + tab.stored_keys(:local)).size
}
