// Where a clerk undoes a delivery, or is told why they can't.
import icons { Icon }
import router
import widgets/toasts
import ../../src/deliveries { Arrival }
import ./mend_questions { confirm_undo }

// `arrival_now` is a function, since a handler keeps the parameters that it began with.
pub view UndoButton(delivery_id: Text, refusal: Text?, arrival_now: fn() -> Arrival) {
  // Afterward, the form is ready for the clerk to enter it properly.
  fn undo() {
    var shown = await Server.deliveries.undoing(delivery_id), is_repeat = false
    while await confirm_undo(shown, is_repeat) {
      // The number may have been corrected while the question was open.
      Arrival { series_id, issue, source, .. } = arrival_now()
      warned_of = shown.slip.no_longer_ordering.map(reader => reader.id)
      await Server.deliveries.undo(delivery_id, warned_of) catch e {
        if e.code != "not_warned" { fail e }
        shown = await Server.deliveries.undoing(delivery_id)
        is_repeat = true
        continue
      }

      toasts.show("{shown.slip.series.comic_name(issue)} has been undone.")
      return router.replace("/deliveries?series={series_id}&issue={issue}&source={source.name}")
    }
  }

  if refusal is some(reason) {
    <small class="muted end">{reason}</small>
  } else {
    <button class="ghost end" on.click={await undo()}>
      <Icon name={icons.undo_2}/>"Undo this delivery"
    </button>
  }
}
