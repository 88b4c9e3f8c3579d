// What a clerk is asked before a delivery is lowered, corrected or undone.
import widgets/dialog
import ../../src/account { Reader }
import ../../src/deliveries { Correcting, Lowering, Undoing }
import ./wording

pub fn confirm_lowering(shown: Lowering, copies: Int) -> Bool {
  await dialog.confirm(
    "Lower the count from {shown.from} to {copies}?",
    detail: lowering_advice(shown.losing),
    accept: "Lower it",
    is_destructive: not shown.losing.is_empty(),
  )
}

fn lowering_advice(losing: [Reader]) -> Text {
  if losing.is_empty() {
    return "Only the shelf's share shrinks. No folder loses a copy."
  }

  "These folders lose their copy: {wording.folders(losing)}. If you've sorted the copies, take those back out."
}

pub fn confirm_correction(shown: Correcting, issue: Int) -> Bool {
  await dialog.confirm(
    "Correct #{shown.from.issue} to #{issue}?",
    detail: correction_advice(shown, issue),
    accept: "Correct it",
  )
}

fn correction_advice(shown: Correcting, issue: Int) -> Text {
  var sentences: List<Text> = [
    "Every copy stays where it is, and counts as #{issue} from now on. No mail is sent.",
  ]

  if not shown.still_lacking.is_empty() {
    sentences.push(
      "{wording.folders(shown.still_lacking)} will still lack #{issue}. If this delivery's copies are still on the shelf, enter some from there."
    )
  }

  if not shown.late_starts.is_empty() { sentences.push(wording.late_starts(shown.late_starts)) }
  sentences.join(" ")
}

// It's repeated if the undo was refused since the warning left someone out.
pub fn confirm_undo(shown: Undoing, is_repeat: Bool) -> Bool {
  reason = if is_repeat { "Nothing was undone, since an order has just changed. " } else { "" }
  await dialog.confirm(
    "Undo this delivery?",
    detail: "{reason}{undo_advice(shown)}",
    accept: "Undo it",
    is_destructive: true,
  )
}

fn undo_advice(shown: Undoing) -> Text {
  Undoing { slip, late_starts } = shown
  var advice = List<Text>()
  if not slip.no_longer_ordering.is_empty() {
    advice.push(
      "{wording.folders(slip.no_longer_ordering)} would lose their copy for good, since they no longer order this issue. If their copy did arrive, don't undo it."
    )
  }

  advice.push(
    if slip.folders.is_empty() {
      "None of its copies went into a folder."
    } else {
      "If you've sorted its copies, take them back out of these folders: {wording.folders(slip.folders)}."
    }
  )

  if not late_starts.is_empty() { advice.push(wording.late_starts(late_starts)) }
  if slip.arrival.copies > 1 {
    advice.push("If you only entered too many, lower the count instead.")
  }

  advice.join(" ")
}
