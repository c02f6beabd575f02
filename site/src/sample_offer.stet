// Offers the secretary of a new association a sample to try things out on.
import widgets/toasts
import ../../src/sample
import ./layout { Field }

pub view SampleOffer() {
  live may_load = Server.sample.may_load()

  if @may_load == true { <SampleForm/> }
}

view SampleForm() {
  <form
    class="card sample-offer"
    on.submit={
      await Server.sample.load(form)
      toasts.show("The sample is loaded. Its members' addresses are under Members.", kind: :success)
    }
  >
    <h2>"Try it with a sample"</h2>
    <p class="muted">
      "This adds nine invented members and three sales: one taking lots, one open for bids and one settled. Sign in as meera@sample.example to bid, or thomas@sample.example to sell."
    </p>
    <p class="muted">
      "Loading it makes this server a trial for good, and can't be undone. Every screen and printed paper will say that nothing on it binds anyone, even in sales that you call later. For real sales you'd have to start afresh."
    </p>
    <Field
      label="A password for the sample members"
      name="password"
      type="password"
      required
      autocomplete="new-password"
    />
    <button>"Load the sample"</button>
  </form>
}
