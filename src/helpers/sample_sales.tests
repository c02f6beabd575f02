// Loads the sample, whose members, lots and forms are in src/sample_data.stet.
import calls { ExportCall }
import test_tabs { BrowserTab, css }
import server/scenarios { TestClient }
import ../../share/goods { Goods }
import ../../share/measures { Price }
import ../catalog
import ../lots { Placing }
import ../sales
import ../sample
import ./auction { bid, close_sale, own_lot }
import ./users { secretary, signed_in, usual_password }

// `first` has closed, `second` is open for bids, and `third` is taking lots.
pub data Sample {
  office: TestClient,
  lakshmi: TestClient,
  first: Text,
  second: Text,
  third: Text,
  lot_6_id: Text,
}

pub fn fresh_sample() -> Sample {
  office = secretary()
  office.send(Server.sample.load(usual_password))
  [third, second, first] = office.send(Server.sales.list()).map(sale => copy sale.id) else {
    panic("the sample has three sales")
  }

  lakshmi = signed_in("lakshmi@sample.example")
  Sample { office, lakshmi, first, second, third, lot_6_id: own_lot(lakshmi, first, 6).id }
}

// ## The lot that went unsold

// Lakshmi's, which is the one unsold lot of First picking.
pub const lot_6: Goods = Goods {
  kilos: 36,
  size: :mm_8,
  color: :deep_green,
  remarks: "Certified organic",
}

// The call that offers lot 6 of First picking again.
pub fn Sample.offering(self, sale: Str, reserve: Price = 2_900) -> ExportCall<Placing> {
  Server.lots.offer_again(@first, @lot_6_id, sale, reserve)
}

// ## A tie that Farida wins unless she loses her place

// Farida has her form for Second picking open. Meera has since lodged the same price for lot 1.
pub data Tie { sample: Sample, farida: TestClient, tab: BrowserTab }

pub fn tie_for_lot_1() -> Tie {
  (sample, farida) = (fresh_sample(), signed_in("farida@sample.example"))
  bid(signed_in("meera@sample.example"), sample.second, 58, 200_000, [2_840])
  Tie { sample, farida, tab: farida.open_tab("/sales/{sample.second}/tender") }
}

// Closes bidding, and gives the lots that Farida won and her slip's headline.
pub fn Tie.settle(self) -> (List<Int>, Text) {
  sale = @sample.second
  close_sale(@sample.office, sale)
  won = @farida.send(Server.catalog.of_sale(sale)).lots.filter(lot => lot.is_won)
  slip = @farida.open_tab("/sales/{sale}/tender")
  (won.map(lot => Int(lot.number)), slip.texts(css(".headline")).join(""))
}

pub const as_first_lodged: (List<Int>, Text) = ([1, 4], "You won 2 lots, 134 kg for ₹3,50,920.")
