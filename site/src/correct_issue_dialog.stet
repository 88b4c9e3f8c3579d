// Where a clerk says which issue really arrived, and sees both numbers before confirming.
import calls { Seen }
import widgets/dialog { Dialog }
import widgets/toasts
import ../../share/comics { IssueNumber }
import ../../src/deliveries { Correcting }
import ./layout { Field }
import ./wording

pub view CorrectIssueDialog(delivery_id: Text, comic: Text, on.close) {
  var typed: IssueNumber? = none
  var refusal: Text? = none

  fn check(issue: IssueNumber) {
    (@typed, @refusal) = (issue, none)
    confirm(await Server.deliveries.correcting(delivery_id, issue), issue)
  }

  action confirm(shown: Correcting, issue: IssueNumber) {
    skip if running

    is_sure = await dialog.confirm(
      "Correct #{shown.from.issue} to #{issue}?",
      detail: advice(shown, issue),
      accept: "Correct it",
    )
    if not is_sure { return }

    // allow(unchecked-edit): This is the number that the question gave, and no refresh changes it.
    await Server.deliveries.correct(delivery_id, Seen.of(shown.from), issue) catch e {
      @refusal = e.message
      return
    }

    toasts.show("This delivery is now of #{issue}.")
    await on.close()
  }

  // The question takes the form's place. The form comes back if the number isn't corrected.
  if confirm.running { return }

  <Dialog aria-label="Correcting the number" on.close={on.close()}>
    <form data-never-store="" on.submit={await check(form)}>
      <h2>"Which issue really arrived?"</h2>
      <p class="muted">"The slip says {comic}."</p>
      <Field
        label="Right issue number"
        name="issue"
        inputmode="numeric"
        value={@typed}
        required
        autofocus
        autocomplete="off"
      />
      if @refusal is some(reason) { <p class="alert danger" role="alert">{reason}</p> }
      <footer>
        <button type="button" on.click={on.close()}>"Cancel"</button>
        <button class="primary">"Continue"</button>
      </footer>
    </form>
  </Dialog>
}

fn advice(shown: Correcting, issue: Int) -> Text {
  var sentences: List<Text> = [
    "Every copy stays where it is, and counts as #{issue} from now on. No mail is sent.",
  ]

  if not shown.still_lacking.is_empty() {
    sentences.push(
      "{wording.folders(shown.still_lacking)} will still lack #{issue}. If this delivery's copies are still on the shelf, enter some from there."
    )
  }

  if not shown.late_starts.is_empty() { sentences.push(wording.late_starts(shown.late_starts)) }
  sentences.join(" ")
}
