// The forms in which the secretary calls a sale, and later amends what she announced.
import editing { Draft }
import router
import widgets/dialog
import ../../src/sales { Notice, Sale }
import ./layout { Field }

pub view CallSaleDialog(on.close) {
  var draft = Draft<Notice>.blank()

  <dialog.Dialog aria-label="Call a sale" on.close={on.close()}>
    <form
      edits={edit @draft}
      key={1}
      on.submit={
        id = await Server.sales.call(form)
        router.push("/sales/{id}/desk")
      }
    >
      <h2>"Call a sale"</h2>
      <NoticeFields notice={edit @draft}/>
      <footer>
        <button type="button" on.click={on.close()}>"Cancel"</button>
        <button class="primary">"Announce it"</button>
      </footer>
    </form>
  </dialog.Dialog>
}

pub view AmendNoticeDialog(sale: Sale, on.close) {
  var draft = Draft.of(sale.notice)

  <dialog.Dialog aria-label="Amend the notice" on.close={on.close()}>
    <form
      edits={edit @draft}
      key={sale.id}
      on.submit={
        await Server.sales.amend(sale.id, form)
        on.close()
      }
    >
      <h2>"Amend the notice"</h2>
      <NoticeFields notice={edit @draft}/>
      <footer>
        <button type="button" on.click={on.close()}>"Cancel"</button>
        <button class="primary">"Save"</button>
      </footer>
    </form>
  </dialog.Dialog>
}

view NoticeFields(edit notice: Draft<Notice>) {
  <Field label="Title" value={edit @notice.title} required autocomplete="off" autofocus/>
  <Field
    label="Bidding is due to close"
    hint="Members are told this time, but bidding stays open until you close it."
    type="datetime-local"
    value={edit @notice.closes_at}
    required
  />
}
