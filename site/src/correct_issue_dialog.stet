// Where a clerk says which issue really arrived, and sees both numbers before confirming.
import calls { Seen }
import widgets/dialog { Dialog }
import widgets/toasts
import ../../share/comics { IssueNumber }
import ../../src/deliveries { Numbering }
import ./layout { Field }

pub view CorrectIssueDialog(delivery_id: Text, comic: Text, on.close) {
  var typed: IssueNumber? = none
  var refusal: Text? = none

  fn check(issue: IssueNumber) {
    (@typed, @refusal) = (issue, none)
    confirm(await Server.deliveries.correcting(delivery_id, issue), issue)
  }

  action confirm(shown: Numbering, issue: IssueNumber) {
    skip if running

    is_sure = await dialog.confirm(
      "Correct #{shown.issue} to #{issue}?",
      detail: "Every copy stays where it is, and counts as #{issue} from now on. No mail is sent.",
      accept: "Correct it",
    )
    if not is_sure { return }

    // allow(unchecked-edit): This is the number that the question gave, and no refresh changes it.
    await Server.deliveries.correct(delivery_id, Seen.of(shown), issue) catch e {
      @refusal = e.message
      return
    }

    toasts.show("This delivery is now of #{issue}.")
    await on.close()
  }

  // The question takes the form's place. The form comes back if the number isn't corrected.
  if confirm.running { return }

  <Dialog aria-label="Correcting the number" on.close={on.close()}>
    <form data-never-store="" on.submit={await check(form)}>
      <h2>"Which issue really arrived?"</h2>
      <p class="muted">"The slip says {comic}."</p>
      <Field
        label="Right issue number"
        name="issue"
        inputmode="numeric"
        value={@typed}
        required
        autofocus
        autocomplete="off"
      />
      if @refusal is some(reason) { <p class="alert danger" role="alert">{reason}</p> }
      <footer>
        <button type="button" on.click={on.close()}>"Cancel"</button>
        <button class="primary">"Continue"</button>
      </footer>
    </form>
  </Dialog>
}
