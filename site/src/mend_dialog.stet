// Where a clerk lowers a delivery's count or corrects its number. They type the right one, are
// asked a question that says what would come of it, and confirm.
import calls { Seen }
import widgets/dialog { Dialog }
import widgets/toasts
import ../../share/comics { IssueNumber, Quantity }
import ../../src/deliveries { Correcting, Lowering, Slip }
import ./layout { Field }
import ./mend_questions
import ./wording

// What's wrong on the slip. Each case's name is also its field's.
pub table Mend | title: Str              | heading: Str                  | label: Str {
  copies       | "Lowering the count"    | "How many really arrived?"    | "Copies that arrived"
  issue        | "Correcting the number" | "Which issue really arrived?" | "Right issue number"
}

// What was typed, with what the server said would come of it.
type Change = lower(shown: Lowering, to: Quantity) | correct(shown: Correcting, to: IssueNumber)

pub view MendDialog(mend: Mend, delivery_id: Text, slip: Slip, on.close) {
  var typed: Int? = none
  var refusal: Text? = none

  fn check_count(copies: Quantity) {
    (@typed, @refusal) = (copies, none)
    confirm(:lower(await Server.deliveries.lowering(delivery_id, copies), copies))
  }

  fn check_issue(issue: IssueNumber) {
    (@typed, @refusal) = (issue, none)
    confirm(:correct(await Server.deliveries.correcting(delivery_id, issue), issue))
  }

  action confirm(change: Change) {
    skip if running

    if not await ask(change) { return }

    news = await save(delivery_id, change) catch e {
      @refusal = e.message
      return
    }

    toasts.show(news)
    await on.close()
  }

  // The question takes the form's place. The form comes back if nothing is saved.
  if confirm.running { return }

  <Dialog aria-label={mend.title} on.close={on.close()}>
    <form
      data-never-store=""
      on.submit={match mend {
        :copies => await check_count(form)
        :issue => await check_issue(form)
      }}
    >
      <h2>{mend.heading}</h2>
      <p class="muted">{reminder(mend, slip)}</p>
      <Field
        label={mend.label}
        name={mend.name}
        inputmode="numeric"
        value={@typed}
        required
        autofocus
        autocomplete="off"
      />
      if @refusal is some(reason) { <p class="alert danger" role="alert">{reason}</p> }
      <footer>
        <button type="button" on.click={on.close()}>"Cancel"</button>
        <button class="primary">"Continue"</button>
      </footer>
    </form>
  </Dialog>
}

fn reminder(mend: Mend, slip: Slip) -> Text {
  match mend {
    :copies => "The slip says {wording.copies(slip.arrival.copies)}. The shelf's share shrinks first, and then copies come out of folders."
    :issue => "The slip says {slip.series.comic_name(slip.arrival.issue)}."
  }
}

fn ask(change: Change) -> Bool {
  match change {
    :lower(shown, to) => await mend_questions.confirm_lowering(shown, to)
    :correct(shown, to) => await mend_questions.confirm_correction(shown, to)
  }
}

// Returns the news for the clerk.
fn save(delivery_id: Text, change: Change) -> Text {
  match change {
    :lower(shown, to) => {
      // allow(unchecked-edit): This is the count that the question gave, and no refresh changes it.
      await Server.deliveries.lower(delivery_id, Seen.of(shown.from), to)
      "The count is now {to}."
    }
    :correct(shown, to) => {
      // allow(unchecked-edit): This is the number that the question gave, and no refresh changes it.
      await Server.deliveries.correct(delivery_id, Seen.of(shown.from), to)
      "This delivery is now of #{to}."
    }
  }
}
