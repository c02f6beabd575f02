// The forms in which a grower enters a lot, changes one and offers one again.
import editing { Draft }
import widgets/dialog
import widgets/toasts
import ../../share/goods { Color, PodSize }
import ../../share/measures { Price }
import ../../src/lots { Entry, OwnLot }
import ../../src/sales { Sale }
import ./figures
import ./layout { Field }
import ./pod { Pods }
import ./sale_layout

pub view EnterLotDialog(sale_id: Text, on.close) {
  var draft = Draft<Entry>.blank().preset((edit new) => {
    new.goods.size.set(:mm_7_5)
    new.goods.color.set(:green)
  })

  <dialog.Dialog aria-label="Enter a lot" on.close={on.close()}>
    <form
      edits={edit @draft}
      key={sale_id}
      data-never-store=""
      on.submit={
        _ = await Server.lots.enter(sale_id, form)
        on.close()
      }
    >
      <h2>"Enter a lot"</h2>
      <LotFields entry={edit @draft}/>
      <footer>
        <button type="button" on.click={on.close()}>"Cancel"</button>
        <button class="primary">"Enter it"</button>
      </footer>
    </form>
  </dialog.Dialog>
}

pub view ChangeLotDialog(sale_id: Text, lot: OwnLot, on.close) {
  var draft = Draft.of(lot.entry)

  <dialog.Dialog aria-label="Change a lot" on.close={on.close()}>
    <form
      edits={edit @draft}
      key={lot.id}
      data-never-store=""
      on.submit={
        await Server.lots.change(sale_id, lot.id, form)
        on.close()
      }
    >
      <h2>"Lot {lot.number}"</h2>
      <LotFields entry={edit @draft}/>
      <footer>
        <button type="button" on.click={on.close()}>"Cancel"</button>
        <button class="primary">"Save"</button>
      </footer>
    </form>
  </dialog.Dialog>
}

// `choices` are the sales that take lots.
pub view OfferAgainDialog(sale_id: Text, lot: OwnLot, choices: List<Sale>, on.close) {
  fn offer(new_sale_id: Text, reserve: Price) {
    sale = choices.first_where(it => it.id == new_sale_id) else panic("it was one of the choices")
    placing = await Server.lots.offer_again(sale_id, lot.id, new_sale_id, reserve)
    toasts.show(
      "It's now lot {placing.number} of {sale.notice.title}.",
      kind: :success,
      duration: 15s,
    )
  }

  <dialog.Dialog aria-label="Offer a lot again" on.close={on.close()}>
    // allow(unchecked-edit): it adds a lot, and the one that suggests its reserve can't change.
    <form
      data-never-store=""
      on.submit={
        await offer(form)
        on.close()
      }
    >
      <h2>"Offer lot {lot.number} again"</h2>
      if choices.is_empty() {
        <p>"No sale is taking lots. You can offer it again once the secretary calls one."</p>
        <footer><button type="button" on.click={on.close()}>"Close"</button></footer>
      } else {
        <p class="offered-goods">
          <strong>{figures.kilos(lot.entry.goods.kilos)}</strong>
          <Pods goods={lot.entry.goods}/>
        </p>
        <fieldset name="new_sale_id" class="sale-choices">
          <legend>"In which sale?"</legend>
          for sale in choices {
            <label>
              <input
                type="radio"
                name="new_sale_id"
                value={sale.id}
                checked={choices.size == 1}
                required
              />
              <span>{sale.notice.title} <small>{sale_layout.summary(sale)}</small></span>
            </label>
          }
        </fieldset>
        <Field
          label="Reserve in ₹ a kilo"
          hint="Only you can see it."
          name="reserve"
          inputmode="numeric"
          value="{lot.entry.reserve}"
          required
        />
        <footer>
          <button type="button" on.click={on.close()}>"Cancel"</button>
          <button class="primary">"Offer it"</button>
        </footer>
      }
    </form>
  </dialog.Dialog>
}

view LotFields(edit entry: Draft<Entry>) {
  <div class="pair">
    <Field
      label="Weight in kilos"
      inputmode="numeric"
      value={edit @entry.goods.kilos}
      required
      autofocus
    />
    <Field label="Reserve in ₹ a kilo" inputmode="numeric" value={edit @entry.reserve} required/>
    <label>
      "Pod size"
      <select value={edit @entry.goods.size}>
        for size in PodSize.all { <option value={size.name}>{size.label}</option> }
      </select>
    </label>
    <label>
      "Color"
      <select value={edit @entry.goods.color}>
        for color in Color.all { <option value={color.name}>{color.label}</option> }
      </select>
    </label>
  </div>
  <Field
    label="Remarks"
    hint="Optional. Every member can read these."
    value={edit @entry.goods.remarks}
  />
  if (@entry.goods.kilos.value(), @entry.reserve.value()) is (some(weight), some(reserve)) {
    <p class="alert">"If it sells, you'll get at least {figures.rupees(Int(weight) * reserve)}."</p>
  }
}
