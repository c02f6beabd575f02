// A lot of cardamom, as the catalog describes it.
import ./measures { Kilos }

// Pods are graded by the sieve that holds them back.
pub table PodSize | label: Str | mm: F64 {
  mm_8            | "8 mm"     | 8.0
  mm_7_5          | "7.5 mm"   | 7.5
  mm_7            | "7 mm"     | 7.0
  mm_6_5          | "6.5 mm"   | 6.5
  mm_6            | "6 mm"     | 6.0
}

pub table Color | label: Str    | paint: Literal {
  deep_green    | "Deep green"  | "#3f7d32"
  green         | "Green"       | "#6da043"
  light_green   | "Light green" | "#a3bf6c"
  pale_yellow   | "Pale yellow" | "#d8cd8a"
}

pub type Remarks = Text where it.char_count() <= 120, "Keep the remarks to 120 characters."

pub data Goods { kilos: Kilos, size: PodSize, color: Color, remarks: Remarks = "" }
