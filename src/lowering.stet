// How a clerk mends a delivery that was entered with too many copies.
part of state

// The copies that would leave folders if the delivery had only this many, starting with the one
// whose reader was furthest back in line. If it can't be lowered to that, this fails with the
// reason.
pub fn State.copies_beyond(self, clerk: Staff, id: Str, copies: Quantity) -> List<PullKey> {
  delivery = @delivery(clerk, id)
  if copies >= delivery.copies {
    fail calls.invalid(
      "Enter fewer than {delivery.copies}. If more came, enter the rest as another delivery."
    )
  }

  if copies >= delivery.pulled { return [] }
  if @has_later_delivery(id, delivery) { fail too_low(delivery, "this issue has come in again") }

  served = @pulls.all_with_key(it => it.delivery, id).to_list()
  if served.any(((_, pull)) => pull.ticket is none) {
    fail too_low(delivery, "this delivery was entered before the app saved who was first in line")
  }

  last_first =
    served.sorted_by(((_, pull)) => pull.ticket else panic("each has a ticket")).reversed()
  lost = last_first[..delivery.pulled - copies]
  if lost.any(((_, pull)) => pull.picked_up_at is not none) {
    fail calls.invalid(
      "The count can't go down to {copies}, since that would take back a copy that's been picked up."
    )
  }

  lost.map(((key, _)) => key)
}

fn too_low(delivery: Delivery, reason: Str) -> calls.CallError {
  calls.invalid("The count can't go below the {delivery.pulled} in folders, since {reason}.")
}

pub fn State.lower_count(edit self, clerk: Staff, id: Str, copies: Quantity) {
  was = @delivery(clerk, id)
  for key in @copies_beyond(clerk, id, copies) { @pulls.remove(key) }
  @deliveries.put(id, Delivery {
    ..was,
    copies,
    pulled: min(was.pulled, copies),
    first_entered_as: was.first_entered_as else was.copies,
  })
}
