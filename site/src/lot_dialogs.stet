// The forms in which a grower enters a lot and changes one.
import editing { Draft }
import widgets/dialog
import ../../share/goods { Color, PodSize }
import ../../src/lots { Entry, OwnLot }
import ./figures
import ./layout { Field }

pub view EnterLotDialog(sale_id: Text, on.close) {
  var draft = Draft<Entry>.blank().preset((edit new) => {
    new.goods.size.set(:mm_7_5)
    new.goods.color.set(:green)
  })

  <dialog.Dialog aria-label="Enter a lot" on.close={on.close()}>
    <form
      edits={edit @draft}
      key={sale_id}
      data-never-store=""
      on.submit={
        _ = await Server.lots.enter(sale_id, form)
        on.close()
      }
    >
      <h2>"Enter a lot"</h2>
      <LotFields entry={edit @draft}/>
      <footer>
        <button type="button" on.click={on.close()}>"Cancel"</button>
        <button class="primary">"Enter it"</button>
      </footer>
    </form>
  </dialog.Dialog>
}

pub view ChangeLotDialog(sale_id: Text, lot: OwnLot, on.close) {
  var draft = Draft.of(lot.entry)

  <dialog.Dialog aria-label="Change a lot" on.close={on.close()}>
    <form
      edits={edit @draft}
      key={lot.id}
      data-never-store=""
      on.submit={
        await Server.lots.change(sale_id, lot.id, form)
        on.close()
      }
    >
      <h2>"Lot {lot.number}"</h2>
      <LotFields entry={edit @draft}/>
      <footer>
        <button type="button" on.click={on.close()}>"Cancel"</button>
        <button class="primary">"Save"</button>
      </footer>
    </form>
  </dialog.Dialog>
}

view LotFields(edit entry: Draft<Entry>) {
  <div class="pair">
    <Field
      label="Weight in kilos"
      inputmode="numeric"
      value={edit @entry.goods.kilos}
      required
      autofocus
    />
    <Field label="Reserve in ₹ a kilo" inputmode="numeric" value={edit @entry.reserve} required/>
    <label>
      "Pod size"
      <select value={edit @entry.goods.size}>
        for size in PodSize.all { <option value={size.name}>{size.label}</option> }
      </select>
    </label>
    <label>
      "Color"
      <select value={edit @entry.goods.color}>
        for color in Color.all { <option value={color.name}>{color.label}</option> }
      </select>
    </label>
  </div>
  <Field
    label="Remarks"
    hint="Optional. Every member can read these."
    value={edit @entry.goods.remarks}
  />
  if (@entry.goods.kilos.value(), @entry.reserve.value()) is (some(weight), some(reserve)) {
    <p class="alert">"If it sells, you'll get at least {figures.rupees(Int(weight) * reserve)}."</p>
  }
}
