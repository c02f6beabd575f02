// Narrows the tender form to a pod size, a color or both. That only hides lots.
import editing { Draft }
import ../../share/goods { Color, Goods, PodSize }
import ../../src/catalog { ListedLot }
import ../../src/tenders { Entries, Line }
import ./many_prices { is_written }

// A none stands for any.
pub data Narrowing { size: PodSize? = none, color: Color? = none }

fn Narrowing.shows(self, goods: Goods) -> Bool {
  (@size is none or @size == goods.size) and (@color is none or @color == goods.color)
}

// The lots that a choice shows, and what's on those that it hides. `lodged` is the form that
// stands.
pub helper narrowed(
  lots: List<ListedLot>,
  choice: Narrowing,
  entries: Draft<Entries>,
  lodged: Entries,
  is_changed: Bool,
) {
  var begun_from = lodged.lines  // what stood when she last had no changes
  live hidden = lots.filter(lot => not choice.shows(lot.goods)).map(lot => lot.number - 1)
  live hidden_prices = @hidden.count(at => is_written(entries.lines[at]))
  pub live shown = lots.filter(lot => choice.shows(lot.goods))

  pub live hides_obstacle =
    @hidden.any(at => stops_lodging(entries.lines[at], @begun_from[at], lodged.lines[at]))

  // It's none if every lot is shown.
  pub live note: Text? = if @hidden.is_empty() {
    none
  } else {
    "Showing {@shown.size} of {lots.size.with_noun("lot", "lots")}. {hidden_note(@hidden_prices)}"
  }

  task note_beginning {
    run while not is_changed
    restart on lodged

    @begun_from = lodged.lines
  }
}

// The price is invalid, or she has changed it both here and on another device.
fn stops_lodging(line: Draft<Line>, begun_from: Line, lodged: Line) -> Bool {
  typed = line.value() else return true
  typed != lodged and lodged != begun_from
}

fn hidden_note(priced: Int) -> Text {
  match priced {
    0 => "No priced lots are hidden."
    1 => "1 priced lot is hidden, and still counts."
    else => "{priced} priced lots are hidden, and still count."
  }
}

pub view NarrowingFields(sizes: List<PodSize>, colors: List<Color>, edit choice: Narrowing) {
  <label>
    "Show pod size"
    <select value={edit @choice.size}>
      <option value="">"Any size"</option>
      for size in sizes { <option value={size.name}>{size.label}</option> }
    </select>
  </label>
  <label>
    "Show color"
    <select value={edit @choice.color}>
      <option value="">"Any color"</option>
      for color in colors { <option value={color.name}>{color.label}</option> }
    </select>
  </label>
}
