// Runs a sale by requests, without the page, and reads back what stands.
import calls { Edit, ExportCall, Seen }
import time
import server/scenarios { TestClient }
import ../../share/goods { Color, Goods, PodSize }
import ../../share/measures { Kilos, Price, WeightCeiling }
import ../catalog
import ../desk
import ../lots { Entry, OwnLot }
import ../sales { Notice }
import ../state { Title }
import ../tenders { Entries, Line, SizeLine }
import ./users { buyer, grower, secretary }

// ## The secretary

// A scene starts on the Monday before this.
fn friday() -> Moment {
  time.parse("2027-03-05T10:30:00Z") else panic("that's a time")
}

pub fn call_sale(office: TestClient, title: Title = "March sale") -> Text {
  office.send(Server.sales.call(Notice { title, closes_at: friday() }))
}

// The notice that `call_sale` announces, for a decision on that sale.
pub fn as_called() -> Seen<Notice> { Seen.of(Notice { title: "March sale", closes_at: friday() }) }

pub fn open_sale(office: TestClient, sale: Str) {
  office.send(Server.desk.open_bidding(Seen.of(office.send(Server.catalog.of_sale(sale)))))
}

pub fn close_sale(office: TestClient, sale: Str) { office.send(closing_call(office, sale)) }

// What `close_sale` sends, for a test that races it or looks at the whole reply.
pub fn closing_call(office: TestClient, sale: Str) -> ExportCall<()> {
  Server.desk.close_bidding(sale, Seen.of(office.send(Server.sales.one(sale)).notice))
}

// ## A grower

pub fn entry(kilos: Kilos, reserve: Price = 2_000) -> Entry {
  Entry { goods: Goods { kilos, size: :mm_7_5, color: :green }, reserve }
}

pub fn enter_lot(member: TestClient, sale: Str, kilos: Kilos, reserve: Price = 2_000) -> Text {
  member.send(Server.lots.enter(sale, entry(kilos, reserve)))
}

// ## A buyer

// Lodges these prices, in catalog order, over whatever stands. A 0 is no bid.
pub fn bid(
  member: TestClient,
  sale: Str,
  kilos: Int,
  rupees: Int,
  prices: [Int],
  sizes: [(PodSize, Int)] = [],
) {
  _ = member.send(lodging(member, sale, kilos, rupees, prices, sizes: sizes))
}

// What `bid` sends, for a test that races it or looks at the whole reply.
pub fn lodging(
  member: TestClient,
  sale: Str,
  kilos: Int,
  rupees: Int,
  prices: [Int],
  sizes: [(PodSize, Int)] = [],
) -> ExportCall<Entries> {
  was = member.send(Server.tenders.mine(sale)).entries
  lines = List.filled_by(prices.size, i => Line {
    lot_id: was.lines[i].lot_id,
    price: Price.of(prices[i]),
  })

  size_lines = PodSize.all.map(size => {
    SizeLine { size, max_kilos: WeightCeiling.of(sizes.first_where(it => it.0 == size)?.1 else 0) }
  })

  now = Entries { max_kilos: kilos, max_rupees: rupees, lines, size_lines }
  Server.tenders.lodge(sale, Edit.of(was, now))
}

// ## Sales to start from

// A sale whose bidding has opened. Its lots are Gopi's, unless it says otherwise.
pub data OpenSale { id: Text, office: TestClient, gopi: TestClient }

fn open_sale_with(entries: [Entry]) -> OpenSale {
  (office, gopi) = (secretary(), grower("gopi"))
  id = call_sale(office)
  for lot in entries { _ = gopi.send(Server.lots.enter(id, lot)) }
  open_sale(office, id)
  OpenSale { id, office, gopi }
}

// Each lot has a reserve of 2,000.
pub fn open_sale_of(weights: [Int]) -> OpenSale {
  open_sale_with(weights.map(kilos => entry(kilos)))
}

const graded_lots: List<(Kilos, PodSize, Color, Price)> = [
  (60, :mm_8, :deep_green, 2_700),
  (50, :mm_8, :green, 2_700),
  (80, :mm_7, :green, 2_100),
  (40, :mm_8, :green, 2_700),
  (70, :mm_7, :light_green, 2_100),
  (30, :mm_6, :pale_yellow, 1_400),
]

pub fn open_graded_sale() -> OpenSale {
  open_sale_with(graded_lots.map(((kilos, size, color, reserve)) => Entry {
    goods: Goods { kilos, size, color },
    reserve,
  }))
}

// Asha wins lots 1 and 2, Bina lot 4, and Chitra none. Lot 2 is Gita's, and the rest are Gopi's.
pub fn settled_sale() -> OpenSale {
  (office, gopi, gita) = (secretary(), grower("gopi"), grower("gita"))
  id = call_sale(office)
  _ = (enter_lot(gopi, id, 50), enter_lot(gita, id, 30))
  _ = (enter_lot(gopi, id, 20, reserve: 2_800), enter_lot(gopi, id, 10))
  open_sale(office, id)
  bid(buyer("bina"), id, 900, 900_000, [2_100, 0, 2_700, 2_300])
  bid(buyer("asha"), id, 900, 900_000, [2_500, 2_200, 0, 0])
  bid(buyer("chitra"), id, 900, 900_000, [2_400, 0, 0, 0])
  close_sale(office, id)
  OpenSale { id, office, gopi }
}

// ## Reading back

pub fn catalog_weights(member: TestClient, sale: Str) -> List<Int> {
  member.send(Server.catalog.of_sale(sale)).lots.map(lot => Int(lot.goods.kilos))
}

pub fn own_lot(member: TestClient, sale: Str, number: Int) -> OwnLot {
  listed = member.send(Server.lots.mine(sale))
  copy (listed.first_where(lot => lot.number == number) else panic("it isn't one of his"))
}

pub fn standing_prices(member: TestClient, sale: Str) -> List<Int> {
  member.send(Server.tenders.mine(sale)).entries.lines.map(line => Int(line.price else 0))
}

pub fn standing_sizes(member: TestClient, sale: Str) -> List<Text> {
  member.send(Server.tenders.mine(sale)).entries.size_lines.filter_map(line => {
    line.max_kilos.map(kilos => "{kilos} kg of {line.size.label}")
  })
}

// Who won each lot, and at what price, as the secretary sees it.
pub fn results(sale: OpenSale) -> List<Text> {
  sale.office.send(Server.catalog.of_sale(sale.id)).lots.map(lot => {
    if (lot.buyer, lot.price) is (some(name), some(price)) { "{name} {price}" } else { "unsold" }
  })
}
