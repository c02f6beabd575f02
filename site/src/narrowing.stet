// Narrows the tender form to a pod size, a color or both. That only hides lots.
import ../../share/goods { Color, Goods, PodSize }

// A none stands for any.
pub data Narrowing { size: PodSize? = none, color: Color? = none }

pub fn Narrowing.shows(self, goods: Goods) -> Bool {
  (@size is none or @size == goods.size) and (@color is none or @color == goods.color)
}

pub view NarrowingFields(sizes: List<PodSize>, colors: List<Color>, edit choice: Narrowing) {
  <label>
    "Show pod size"
    <select value={edit @choice.size}>
      <option value="">"Any size"</option>
      for size in sizes { <option value={size.name}>{size.label}</option> }
    </select>
  </label>
  <label>
    "Show color"
    <select value={edit @choice.color}>
      <option value="">"Any color"</option>
      for color in colors { <option value={color.name}>{color.label}</option> }
    </select>
  </label>
}
