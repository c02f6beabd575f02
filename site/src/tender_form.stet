// The ruled form on which a buyer writes her prices and ceilings. This holds her draft, lodges it,
// and lays out the parts, each of which has a file of its own.
import drafts
import editing { Draft }
import widgets/toasts
import ../../share/goods { Color, PodSize }
import ../../share/measures { Price }
import ../../src/catalog { ListedLot }
import ../../src/tenders { Sheet }
import ./figures
import ./layout { Field }
import ./leaving { AskBeforeLeavingSent, AskBeforeLosingChanges }
import ./ledger { Ledger }
import ./many_prices
import ./narrowing { Narrowing, NarrowingFields }
import ./outlook { Cost, Outlook }
import ./pod { Pods }
import ./sending
import ./standing { Standing }
import ./stationery { Letterhead }
import ./tender_fields { CeilingFields, PriceField }
import ./tender_status { Glance, StandingNotice, TenderButtons }
import ./wording

pub view TenderForm(sale_id: Text, lots: List<ListedLot>, sheet: Sheet, may_bid: Bool) {
  var draft = Draft.of(sheet.entries)
  var choice = Narrowing {}
  var report = ""  // on the last writing or clearing of the lots shown
  live is_changed = @draft.value() != sheet.entries
  live standing = Standing.of(sheet.lodged_at, @is_changed, sending.sender_of(sale_id), may_bid)
  live preview = outlook.preview(lots, @draft)
  live narrowed = narrowing.narrowed(lots, @choice, @draft, sheet.entries, @is_changed)
  live sizes = PodSize.all.filter(size => lots.any(lot => lot.goods.size == size))
  live colors = Color.all.filter(color => lots.any(lot => lot.goods.color == color))
  live columns = tender_fields.price_columns()

  // The ledger is drawn here, and reads these in place of the helpers that have them. With 400
  // lots, a key took up to half as long again when it read the helpers, or was a view of its own.
  live shown = @narrowed.shown
  live prices = @preview.prices
  live ceilings = @preview.ceilings
  live skipped = @preview.skipped

  fn leave_price(number: Int) { tender_fields.focus_price_after(number, @shown) }

  // What's wrong with a price is said beside its field only if that has been drawn.
  fn show_every_lot() {
    @choice = Narrowing {}
    _ = await Window.next_frame()
  }

  fn write_prices(price: Price) { @report = many_prices.write(edit @draft, @shown, price) }

  fn clear_prices() { @report = many_prices.clear(edit @draft, @shown) }

  task forget_report {
    restart on @choice

    @report = ""
  }

  <form
    class="tender"
    class.pins-button={@standing.pins_button}
    edits={edit @draft}
    key={sale_id}
    on.submit={
      if @narrowed.hides_obstacle { await show_every_lot() }
      replaces = sheet.lodged_at
      await Server.tenders.lodge(sale_id, form) catch refusal {
        if refusal.kind is :uncertain { sending.note_unanswered(sale_id, replaces) }
        if refusal.code == "changed_elsewhere" { await show_every_lot() }
        fail refusal
      }

      sending.note_answered(sale_id)
      toasts.show("Your form is lodged and sealed.", kind: :success)
    }
  >
    // A key that would send a form presses its first button, so that's one which does nothing.
    <button hidden on.click={event.prevent_default()}>"Do nothing"</button>
    <Glance standing={@standing} preview={@preview}/>
    <div class="paper">
      <Letterhead title="Sealed tender"/>

      // Of a draft that was brought back, this goes on saying that it's unsaved after it's sent.
      <div class="kept-draft" hidden={@standing.status is :sent(:this_page)}>
        <drafts.Autosave name="tender"/>
      </div>
      <CeilingFields entries={edit @draft} sizes={@sizes} shown={@shown} may_bid={may_bid}/>
      <div class="tools screen-only">
        <NarrowingFields sizes={@sizes} colors={@colors} choice={edit @choice}/>
        if may_bid {
          <Field
            label="One price, in ₹ a kilo"
            form="many-prices"
            name="price"
            inputmode="numeric"
            autocomplete="off"
            on.input={@report = ""}
          />
          <div class="row">
            <button form="many-prices">"Write on blank lots shown"</button>
            <button type="button" on.click={clear_prices()}>"Clear prices shown"</button>
          </div>
        }
      </div>
      <div class="shown-note" role="status">
        if not @report.is_empty() { <p class="screen-only">{@report}</p> }
        if @narrowed.note is some(note) { <p>{note}</p> }
      </div>
      <Ledger
        label="Your prices"
        ids={@shown.map(lot => lot.id)}
        columns={@columns}
        empty="No lot has that size and color."
      >
        view cell(row, field) {
          lot = @shown.get(row) else return
          position = lot.number - 1
          match field {
            "lot" => <span class="lot-number">"{lot.number}"</span>
            "pods" => <Pods goods={lot.goods}/>
            "weight" => <span class="weight">{figures.kilos(lot.goods.kilos)}</span>
            "price" => if position < @draft.lines.size {
              <PriceField
                lot={lot}
                may_bid={may_bid}
                line={edit @draft.lines[position]}
                on.next={leave_price(lot.number)}
              />
            }
            else => if @prices.get(lot.id) is some(price) {
              <Cost
                lot={lot}
                price={price}
                ceilings={@ceilings}
                is_skipped={@skipped.has(position)}
              />
            }
          }
        }
      </Ledger>
      <p class="small-print">"Leave a price blank to pass on a lot. {wording.tie_rule}"</p>
    </div>
    <aside class="card stack">
      <StandingNotice standing={@standing}/>
      <Outlook preview={@preview}/>
      <TenderButtons
        standing={@standing}
        sale_id={sale_id}
        sheet={sheet}
        on.discard={@report = ""}
      />
    </aside>
    <AskBeforeLosingChanges standing={@standing}/>
  </form>
  if @standing.status is :sent(_) {
    <AskBeforeLeavingSent/>
    <sending.AwaitingOutcome sale_id={sale_id} lodged_at={sheet.lodged_at}/>
  }

  // Forms can't nest, so this one's fields name it. They then never lodge the tender, or stop it.
  <form id="many-prices" hidden on.submit={write_prices(form)}></form>
}
