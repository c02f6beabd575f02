// Invented members, lots and forms, for trying the app out.
import ../share/goods { Color, Goods, PodSize }
import ../share/measures { Kilos, Price }
import ../share/settlement { Ceilings }
import ./roles { Role }

pub table Member | full_name: Str    | role: Role {
  meera          | "Meera Nair"      | :buyer
  farida         | "Farida Haneef"   | :buyer
  joseph         | "Joseph Kurian"   | :buyer
  senthil        | "Senthil Kumar"   | :buyer
  devika         | "Devika Menon"    | :buyer
  thomas         | "Thomas Varkey"   | :grower
  lakshmi        | "Lakshmi Pandian" | :grower
  murugan        | "Murugan Selvam"  | :grower
  annamma        | "Annamma Chacko"  | :grower
}

// Mail to this domain can't be delivered to anyone.
pub fn Member.email(self) -> Text { "{@name}@sample.example" }

pub data SampleLot { grower: Member, goods: Goods, reserve: Price }

// The prices are in catalog order, and 0 is no bid.
pub data SampleForm { buyer: Member, ceilings: Ceilings, prices: List<Int> }

fn lot(
  grower: Member,
  kilos: Kilos,
  size: PodSize,
  color: Color,
  reserve: Price,
  remarks: goods.Remarks = "",
) -> SampleLot {
  SampleLot { grower, goods: Goods { kilos, size, color, remarks }, reserve }
}

fn form(buyer: Member, kilos: Int, rupees: Int, prices: List<Int>) -> SampleForm {
  SampleForm { buyer, ceilings: Ceilings { kilos, rupees }, prices }
}

pub const closed_lots: List<SampleLot> = [
  lot(:thomas, 62, :mm_8, :deep_green, 2_700, "Extra bold, hand-sorted"),
  lot(:lakshmi, 120, :mm_7_5, :green, 2_350),
  lot(:murugan, 48, :mm_7, :green, 2_150, "Shade-grown"),
  lot(:thomas, 85, :mm_7_5, :deep_green, 2_500),
  lot(:annamma, 140, :mm_7, :light_green, 2_000, "A few split pods"),
  lot(:lakshmi, 36, :mm_8, :deep_green, 2_900, "Certified organic"),
  lot(:murugan, 95, :mm_6_5, :light_green, 1_800),
  lot(:annamma, 52, :mm_7_5, :green, 2_400),
  lot(:lakshmi, 70, :mm_6, :pale_yellow, 1_450, "Suits oil or grinding"),
  lot(:thomas, 40, :mm_7, :green, 2_200),
]

// These are in the order that they were lodged. Meera's slip has every kind of verdict.
pub const closed_forms: List<SampleForm> = [
  form(:farida, 300, 750_000, [2_810, 2_480, 0, 2_590, 0, 2_800, 0, 2_440, 0, 0]),
  form(:joseph, 150, 320_000, [0, 2_380, 2_260, 0, 2_040, 0, 1_870, 0, 1_500, 2_240]),
  form(:meera, 200, 520_000, [2_860, 2_400, 2_260, 2_640, 2_150, 2_850, 0, 2_500, 1_550, 2_310]),
  form(:senthil, 400, 700_000, [0, 0, 2_170, 0, 2_080, 0, 1_850, 0, 1_490, 0]),
]

pub const bidding_lots: List<SampleLot> = [
  lot(:lakshmi, 58, :mm_8, :deep_green, 2_750, "Extra bold, hand-sorted"),
  lot(:murugan, 110, :mm_7, :green, 2_150),
  lot(:thomas, 45, :mm_7_5, :deep_green, 2_550, "Slow-cured over wood"),
  lot(:annamma, 76, :mm_7_5, :green, 2_380),
  lot(:murugan, 150, :mm_6_5, :light_green, 1_780, "Three sacks"),
  lot(:thomas, 32, :mm_8, :green, 2_680),
  lot(:lakshmi, 90, :mm_7, :light_green, 2_020, "Certified organic"),
  lot(:annamma, 64, :mm_6, :pale_yellow, 1_420, "Suits oil or grinding"),
  lot(:thomas, 50, :mm_7, :deep_green, 2_300),
  lot(:murugan, 82, :mm_7_5, :green, 2_400, "Shade-grown"),
]

// Meera hasn't lodged one, so there's a blank form to try.
pub const bidding_forms: List<SampleForm> = [
  form(:joseph, 180, 400_000, [0, 2_210, 0, 2_420, 1_830, 0, 2_080, 1_460, 2_350, 0]),
  form(:farida, 160, 450_000, [2_840, 0, 2_630, 2_450, 0, 2_720, 0, 0, 2_380, 2_470]),
  form(:devika, 100, 280_000, [2_790, 0, 2_660, 0, 0, 2_750, 0, 0, 2_350, 2_430]),
  form(:senthil, 350, 650_000, [0, 2_180, 0, 0, 1_860, 0, 2_050, 1_480, 0, 0]),
]

pub const entered_lots: List<SampleLot> = [
  lot(:annamma, 68, :mm_7_5, :green, 2_360),
  lot(:thomas, 44, :mm_8, :deep_green, 2_780, "Extra bold, hand-sorted"),
  lot(:murugan, 125, :mm_6_5, :light_green, 1_760),
  lot(:thomas, 80, :mm_7, :green, 2_180, "Slow-cured over wood"),
]
