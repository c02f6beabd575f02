// The ruled form on which a buyer writes her prices and ceilings.
import drafts
import editing { Draft }
import widgets/toasts
import ../../share/goods { Color, PodSize }
import ../../share/measures { Price, WeightCeiling }
import ../../share/settlement { Ceilings, Form }
import ../../share/verdicts
import ../../src/catalog { ListedLot }
import ../../src/tenders { Entries, Line, Sheet, SizeLine }
import ./figures
import ./layout { Field }
import ./leaving { AskBeforeLeavingSent, AskBeforeLosingChanges }
import ./ledger { Ledger }
import ./many_prices { is_written }
import ./narrowing { Narrowing, NarrowingFields }
import ./pod { Pods }
import ./sending
import ./standing { Standing }
import ./stationery { Letterhead }
import ./tender_status { Glance, Outlook, StandingNotice, TenderButtons }
import ./wording

pub view TenderForm(sale_id: Text, lots: List<ListedLot>, sheet: Sheet, may_bid: Bool) {
  var draft = Draft.of(sheet.entries)
  var choice = Narrowing {}
  var report = ""                       // on the last writing or clearing of the lots shown
  var begun_from = sheet.entries.lines  // what stood when she last had no changes
  live is_changed = @draft.value() != sheet.entries
  live standing = Standing.of(sheet.lodged_at, @is_changed, sending.sender_of(sale_id), may_bid)
  live sizes = PodSize.all.filter(size => lots.any(lot => lot.goods.size == size))
  live colors = Color.all.filter(color => lots.any(lot => lot.goods.color == color))
  live shown = lots.filter(lot => @choice.shows(lot.goods))
  live hidden = lots.filter(lot => not @choice.shows(lot.goods)).map(lot => lot.number - 1)
  live hidden_prices = @hidden.count(at => is_written(@draft.lines[at]))
  live hides_obstacle = @hidden.any(at => {
    stops_lodging(@draft.lines[at], @begun_from[at], sheet.entries.lines[at])
  })

  live prices = prices_in(@draft)
  live ceilings = ceilings_in(@draft)
  live findings = @ceilings.map(limits => {
    weights = lots.map(lot => (lot.id, lot.goods.kilos, lot.goods.size))
    verdicts.explain_unopposed(Form { ceilings: limits, prices: @prices }, weights)
  }) else []

  live skipped =
    Set.of(@findings.filter(it => it.verdict is :skipped(_)).map(it => Int(it.position)))
  live columns = [
    ledger.lot_column(),
    ledger.column("pods", "Pod size and color"),
    ledger.column("weight", "Weight", numeric: true),
    ledger.column("price", "Your ₹ a kilo", numeric: true),
    ledger.column("cost", "Comes to", numeric: true),
  ]

  // After the last size come the prices.
  fn focus_size(turn: Int) {
    if @sizes.get(turn) is some(size) {
      Window.focus("ceiling-{size.name}")
    } else {
      focus_price_after(0)
    }
  }

  fn focus_price_after(number: Int) {
    next = @shown.first_where(lot => lot.number > number and not lot.is_mine) else return
    Window.focus("price-{next.number}")
  }

  // What's wrong with a price is said beside its field only if that has been drawn.
  fn show_every_lot() {
    @choice = Narrowing {}
    _ = await Window.next_frame()
  }

  fn write_prices(price: Price) { @report = many_prices.write(edit @draft, @shown, price) }

  task forget_report {
    restart on @choice

    @report = ""
  }

  task note_beginning {
    run while not @is_changed
    restart on sheet.entries

    @begun_from = sheet.entries.lines
  }

  <form
    class="tender"
    class.pins-button={@standing.pins_button}
    edits={edit @draft}
    key={sale_id}
    on.submit={
      if @hides_obstacle { await show_every_lot() }
      replaces = sheet.lodged_at
      await Server.tenders.lodge(sale_id, form) catch refusal {
        if refusal.kind is :uncertain { sending.note_unanswered(sale_id, replaces) }
        if refusal.code == "changed_elsewhere" { await show_every_lot() }
        fail refusal
      }

      sending.note_answered(sale_id)
      toasts.show("Your form is lodged and sealed.", kind: :success)
    }
  >
    // A key that would send a form presses its first button, so that's one which does nothing.
    <button hidden on.click={event.prevent_default()}>"Do nothing"</button>
    <Glance
      standing={@standing}
      lots={lots}
      has_ceilings={@ceilings is not none}
      findings={@findings}
    />
    <div class="paper">
      <Letterhead title="Sealed tender"/>

      // Of a draft that was brought back, this goes on saying that it's unsaved after it's sent.
      <div class="kept-draft" hidden={@standing.status is :sent(:this_page)}>
        <drafts.Autosave name="tender"/>
      </div>
      <CeilingFields entries={edit @draft} may_bid={may_bid} on.next={focus_size(0)}/>
      <fieldset class="size-ceilings">
        <legend>"A ceiling for each pod size, if you want one"</legend>
        for turn, size in @sizes key turn {
          <SizeField
            size={size}
            may_bid={may_bid}
            line={edit @draft.size_lines[Int(size)]}
            on.next={focus_size(turn + 1)}
          />
        }
      </fieldset>
      <div class="tools screen-only">
        <NarrowingFields sizes={@sizes} colors={@colors} choice={edit @choice}/>
        if may_bid {
          <Field
            label="One price, in ₹ a kilo"
            form="many-prices"
            name="price"
            inputmode="numeric"
            autocomplete="off"
            on.input={@report = ""}
          />
          <div class="row">
            <button form="many-prices">"Write on blank lots shown"</button>
            <button type="button" on.click={@report = many_prices.clear(edit @draft, @shown)}>
              "Clear prices shown"
            </button>
          </div>
        }
      </div>
      <div class="shown-note" role="status">
        if not @report.is_empty() { <p class="screen-only">{@report}</p> }
        if not @hidden.is_empty() {
          <p>
            "Showing {@shown.size} of {lots.size.with_noun("lot", "lots")}. {hidden_note(@hidden_prices)}"
          </p>
        }
      </div>
      <Ledger
        label="Your prices"
        ids={@shown.map(lot => lot.id)}
        columns={@columns}
        empty="No lot has that size and color."
      >
        view cell(row, field) {
          lot = @shown.get(row) else return
          position = lot.number - 1
          match field {
            "lot" => <span class="lot-number">"{lot.number}"</span>
            "pods" => <Pods goods={lot.goods}/>
            "weight" => <span class="weight">{figures.kilos(lot.goods.kilos)}</span>
            "price" => if position < @draft.lines.size {
              <PriceField
                lot={lot}
                may_bid={may_bid}
                line={edit @draft.lines[position]}
                on.next={focus_price_after(lot.number)}
              />
            }
            else => if @prices.get(lot.id) is some(price) {
              <Cost
                lot={lot}
                price={price}
                ceilings={@ceilings}
                is_skipped={@skipped.has(position)}
              />
            }
          }
        }
      </Ledger>
      <p class="small-print">"Leave a price blank to pass on a lot. {wording.tie_rule}"</p>
    </div>
    <aside class="card stack">
      <StandingNotice standing={@standing}/>
      <Outlook lots={lots} prices={@prices} ceilings={@ceilings} findings={@findings}/>
      <TenderButtons
        standing={@standing}
        sale_id={sale_id}
        sheet={sheet}
        on.discard={@report = ""}
      />
    </aside>
    <AskBeforeLosingChanges standing={@standing}/>
  </form>
  if @standing.status is :sent(_) {
    <AskBeforeLeavingSent/>
    <sending.AwaitingOutcome sale_id={sale_id} lodged_at={sheet.lodged_at}/>
  }

  // Forms can't nest, so this one's fields name it. They then never lodge the tender, or stop it.
  <form id="many-prices" hidden on.submit={write_prices(form)}></form>
}

// The price is invalid, or she has changed it both here and on another device.
fn stops_lodging(line: Draft<Line>, begun_from: Line, standing: Line) -> Bool {
  typed = line.value() else return true
  typed != standing and standing != begun_from
}

fn hidden_note(priced: Int) -> Text {
  match priced {
    0 => "No priced lots are hidden."
    1 => "1 priced lot is hidden, and still counts."
    else => "{priced} priced lots are hidden, and still count."
  }
}

fn prices_in(entries: Draft<Entries>) -> Map<Text, Price> {
  var prices = Map<Text, Price>()
  for line in entries.lines {
    if line.value() is some(Line { lot_id, price: some(price) }) { prices[lot_id] = price }
  }

  prices
}

// It's none while a size's ceiling is invalid too, since a preview that ignored one would mislead.
fn ceilings_in(entries: Draft<Entries>) -> Ceilings? {
  var sizes = Map<PodSize, WeightCeiling>()
  for line in try entries.size_lines.value() {
    if line.max_kilos is some(kilos) { sizes[line.size] = kilos }
  }

  Ceilings { kilos: try entries.max_kilos.value(), rupees: try entries.max_rupees.value(), sizes }
}

// In these and in the prices, Enter goes on to the next field, as in a ledger.
view CeilingFields(edit entries: Draft<Entries>, may_bid: Bool, on.next) {
  <div class="pair">
    <Field
      label="Weight ceiling, in kilos"
      hint={
        @entries.max_kilos.value().map(kilos => "At most {figures.kilos(kilos)}, over all lots.")
          else "The most that you'll take, in all."
      }
      inputmode="numeric"
      enterkeyhint="next"
      autocomplete="off"
      disabled={not may_bid}
      value={edit @entries.max_kilos}
      on.keydown.enter={
        event.prevent_default()
        Window.focus("spending-ceiling")
      }
    />
    <Field
      id="spending-ceiling"
      label="Spending ceiling, in ₹"
      hint={
        @entries.max_rupees.value()
            .map(rupees => "At most {figures.rupees(rupees)}, over all lots.")
          else "The most that you'll pay, in all."
      }
      inputmode="numeric"
      enterkeyhint="next"
      autocomplete="off"
      disabled={not may_bid}
      value={edit @entries.max_rupees}
      on.keydown.enter={
        event.prevent_default()
        on.next()
      }
    />
  </div>
}

view SizeField(size: PodSize, may_bid: Bool, edit line: Draft<SizeLine>, on.next) {
  <Field
    id="ceiling-{size.name}"
    label="Kilos of {size.label}"
    placeholder="No limit"
    inputmode="numeric"
    enterkeyhint="next"
    autocomplete="off"
    disabled={not may_bid}
    value={edit @line.max_kilos}
    on.keydown.enter={
      event.prevent_default()
      on.next()
    }
  />
}

// A browser takes a field that's under a bar to be in view, so this scrolls itself clear.
view PriceField(lot: ListedLot, may_bid: Bool, edit line: Draft<Line>, on.next) {
  <input
    id="price-{lot.number}"
    aria-label="Price for lot {lot.number}"
    inputmode="numeric"
    enterkeyhint="next"
    autocomplete="off"
    placeholder={if lot.is_mine { "Your lot" } else { "" }}
    disabled={lot.is_mine or not may_bid}
    value={edit @line.price}
    on.focus={Window.scroll_into_view("price-{lot.number}")}
    on.input={Window.scroll_into_view("price-{lot.number}")}
    on.keydown.enter={
      event.prevent_default()
      on.next()
    }
  />
}

view Cost(lot: ListedLot, price: Price, ceilings: Ceilings?, is_skipped: Bool) {
  live cost = Int(lot.goods.kilos) * price
  live is_over = ceilings is some(limits)
    and (lot.goods.kilos > limits.kilos
      or @cost > limits.rupees
      or (limits.sizes.get(lot.goods.size) is some(most) and lot.goods.kilos > most))

  <span class="cost">
    <span>{figures.rupees(@cost)}</span>
    if @is_over {
      <small class="danger">"Over your ceiling"</small>
    } else if is_skipped {
      <small class="muted">"If there's room"</small>
    }
  </span>
}
