// Where a clerk says how many copies really arrived, and sees who loses one before confirming.
import calls { Seen }
import widgets/dialog { Dialog }
import widgets/toasts
import ../../share/comics { Quantity }
import ../../src/account { Reader }
import ../../src/deliveries { Lowering }
import ./layout { Field }
import ./wording

pub view LowerCountDialog(delivery_id: Text, count: Quantity, on.close) {
  var typed: Quantity? = none
  var refusal: Text? = none

  fn check(copies: Quantity) {
    (@typed, @refusal) = (copies, none)
    confirm(await Server.deliveries.lowering(delivery_id, copies), copies)
  }

  action confirm(lowering: Lowering, copies: Quantity) {
    skip if running

    is_sure = await dialog.confirm(
      "Lower the count from {lowering.from} to {copies}?",
      detail: advice(lowering.losing),
      accept: "Lower it",
      is_destructive: not lowering.losing.is_empty(),
    )
    if not is_sure { return }

    // allow(unchecked-edit): This is the count that the question gave, and no refresh changes it.
    await Server.deliveries.lower(delivery_id, Seen.of(lowering.from), copies) catch e {
      @refusal = e.message
      return
    }

    toasts.show("The count is now {copies}.")
    await on.close()
  }

  // The question takes the form's place. The form comes back if the count isn't lowered.
  if confirm.running { return }

  <Dialog aria-label="Lowering the count" on.close={on.close()}>
    <form data-never-store="" on.submit={await check(form)}>
      <h2>"How many really arrived?"</h2>
      <p class="muted">
        "The slip says {wording.copies(count)}. The shelf's share shrinks first, and then copies come out of folders."
      </p>
      <Field
        label="Copies that arrived"
        name="copies"
        inputmode="numeric"
        value={@typed}
        required
        autofocus
        autocomplete="off"
      />
      if @refusal is some(reason) { <p class="alert danger" role="alert">{reason}</p> }
      <footer>
        <button type="button" on.click={on.close()}>"Cancel"</button>
        <button class="primary">"Continue"</button>
      </footer>
    </form>
  </Dialog>
}

fn advice(losing: [Reader]) -> Text {
  if losing.is_empty() {
    return "Only the shelf's share shrinks. No folder loses a copy."
  }

  "These folders lose their copy: {wording.folders(losing)}. If you've sorted the copies, take those back out."
}
