// Asks a buyer before she leaves her form. Only a form that she hasn't sent can be left behind.
import router
import widgets/dialog
import ./standing { Standing }
import ./wording

// Goes inside the form, since a yes resets it, to erase the draft that's kept on her device.
pub view AskBeforeLosingChanges(standing: Standing) {
  live question = "Your changes haven't been lodged. Leave without them?"
  live hold = router.hold_before_leaving(standing.status is :begun | :changed(_), @question)

  // Another tab may send them while she's being asked.
  if standing.status is not :sent(_) {
    <Question hold={@hold} label="Changes not lodged" text={@question} erases_draft/>
  }
}

// A yes keeps her draft, so that a later page can find out what became of it.
pub view AskBeforeLeavingSent() {
  live question = "{wording.form_was_sent} Leaving won't take it back. Leave anyway?"
  live hold = router.hold_before_leaving(true, @question)

  <Question hold={@hold} label="Form sent" text={@question}/>
}

view Question(hold: router.hold_before_leaving, label: Str, text: Str, erases_draft: Bool = false) {
  if hold.is_held {
    <dialog.AlertDialog aria-label={label} on.close={hold.cancel()}>
      <p>{text}</p>
      <footer>
        <button type="button" autofocus on.click={hold.cancel()}>"Stay"</button>
        <button
          type="button"
          class.danger={erases_draft}
          on.click={
            if erases_draft { form.reset() }
            hold.go_on()
          }
        >
          "Leave"
        </button>
      </footer>
    </dialog.AlertDialog>
  }
}
