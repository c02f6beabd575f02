// The ceilings and prices on the tender form. Enter goes on to the next field, as in a ledger.
import editing { Draft }
import extra/data_table { Column }
import ../../share/goods { PodSize }
import ../../src/catalog { ListedLot }
import ../../src/tenders { Entries, Line, SizeLine }
import ./figures
import ./layout { Field }
import ./ledger

// `sizes` are those in the catalog, and `shown` the lots whose prices come after the last of them.
pub view CeilingFields(
  edit entries: Draft<Entries>,
  sizes: List<PodSize>,
  shown: List<ListedLot>,
  may_bid: Bool,
) {
  fn focus_size(turn: Int) {
    if sizes.get(turn) is some(size) {
      Window.focus("ceiling-{size.name}")
    } else {
      focus_price_after(0, shown)
    }
  }

  <TotalFields entries={edit @entries} may_bid={may_bid} on.next={focus_size(0)}/>
  <fieldset class="size-ceilings">
    <legend>"A ceiling for each pod size, if you want one"</legend>
    for turn, size in sizes key turn {
      <SizeField
        size={size}
        may_bid={may_bid}
        line={edit @entries.size_lines[Int(size)]}
        on.next={focus_size(turn + 1)}
      />
    }
  </fieldset>
}

pub fn price_columns() -> List<Column> {
  [
    ledger.lot_column(),
    ledger.column("pods", "Pod size and color"),
    ledger.column("weight", "Weight", numeric: true),
    ledger.column("price", "Your ₹ a kilo", numeric: true),
    ledger.column("cost", "Comes to", numeric: true),
  ]
}

pub fn focus_price_after(number: Int, shown: [ListedLot]) {
  next = shown.first_where(lot => lot.number > number and not lot.is_mine) else return
  Window.focus("price-{next.number}")
}

view TotalFields(edit entries: Draft<Entries>, may_bid: Bool, on.next) {
  <div class="pair">
    <Field
      label="Weight ceiling, in kilos"
      hint={
        @entries.max_kilos.value().map(kilos => "At most {figures.kilos(kilos)}, over all lots.")
          else "The most that you'll take, in all."
      }
      inputmode="numeric"
      enterkeyhint="next"
      autocomplete="off"
      disabled={not may_bid}
      value={edit @entries.max_kilos}
      on.keydown.enter={
        event.prevent_default()
        Window.focus("spending-ceiling")
      }
    />
    <Field
      id="spending-ceiling"
      label="Spending ceiling, in ₹"
      hint={
        @entries.max_rupees.value()
            .map(rupees => "At most {figures.rupees(rupees)}, over all lots.")
          else "The most that you'll pay, in all."
      }
      inputmode="numeric"
      enterkeyhint="next"
      autocomplete="off"
      disabled={not may_bid}
      value={edit @entries.max_rupees}
      on.keydown.enter={
        event.prevent_default()
        on.next()
      }
    />
  </div>
}

view SizeField(size: PodSize, may_bid: Bool, edit line: Draft<SizeLine>, on.next) {
  <Field
    id="ceiling-{size.name}"
    label="Kilos of {size.label}"
    placeholder="No limit"
    inputmode="numeric"
    enterkeyhint="next"
    autocomplete="off"
    disabled={not may_bid}
    value={edit @line.max_kilos}
    on.keydown.enter={
      event.prevent_default()
      on.next()
    }
  />
}

// A browser takes a field that's under a bar to be in view, so this scrolls itself clear.
pub view PriceField(lot: ListedLot, may_bid: Bool, edit line: Draft<Line>, on.next) {
  <input
    id="price-{lot.number}"
    aria-label="Price for lot {lot.number}"
    inputmode="numeric"
    enterkeyhint="next"
    autocomplete="off"
    placeholder={if lot.is_mine { "Your lot" } else { "" }}
    disabled={lot.is_mine or not may_bid}
    value={edit @line.price}
    on.focus={Window.scroll_into_view("price-{lot.number}")}
    on.input={Window.scroll_into_view("price-{lot.number}")}
    on.keydown.enter={
      event.prevent_default()
      on.next()
    }
  />
}
