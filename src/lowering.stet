// How a clerk mends a delivery that was entered with too many copies.
part of state

// The copies that would leave folders if the delivery had only this many. If it can't be lowered to
// that, this fails with the reason.
pub fn State.copies_beyond(self, clerk: Staff, id: Str, copies: Quantity) -> List<PullKey> {
  delivery = @delivery(clerk, id)
  if copies >= delivery.copies {
    fail calls.invalid(
      "Enter fewer than {delivery.copies}. If more came, enter the rest as another delivery."
    )
  }

  if copies >= delivery.given_out() { return [] }
  if delivery.released_to_shelf > 0 {
    fail calls.invalid(
      "The count can't go below {delivery.given_out()}, with {delivery.pulled} in folders and {delivery.released_to_shelf} released to the shelf."
    )
  }

  if @has_later_release(id, delivery) {
    fail too_low(delivery, "a copy of this issue has been released")
  }

  if @has_later_delivery(id, delivery) { fail too_low(delivery, "this issue has come in again") }

  lost = @back_of_line(id, delivery.pulled - copies) else fail too_low(
    delivery,
    "this delivery was entered before the app saved who was first in line",
  )
  if lost.any(((_, pull)) => pull.picked_up_at is not none) {
    fail calls.invalid(
      "The count can't go down to {copies}, since that would take back a copy that's been picked up."
    )
  }

  keys = lost.map(((key, _)) => key)
  if @passed_over(id, keys) is not none {
    fail calls.invalid(
      "The count can't go down to {copies}, since a newer follower has this issue from a delivery that was corrected to it."
    )
  }

  keys
}

fn too_low(delivery: Delivery, reason: Str) -> calls.CallError {
  calls.invalid("The count can't go below the {delivery.pulled} in folders, since {reason}.")
}

// Whether these are copies from the delivery, each listed once, and none of its others went to a
// reader who was further back in line.
spec fn State.are_back_of_line(self, keys: [PullKey], id: Str) -> Bool {
  (every j in 0..keys.size {
    every i in 0..j { keys[i] != keys[j] }
  })
    and (every key in keys { @pulls.row(key)?.delivery_id == id })
    and every key in keys {
      every other: PullKey {
        if @pulls.row(other) is some(kept) and kept.delivery_id == id and not keys.has(other) {
          kept.ticket is some(ahead) and @pulls.row(key)?.ticket is some(behind) and ahead <= behind
        }
      }
    }
}

// The last `count` copies that a delivery gave out, or none if its line wasn't saved. Today's
// orders can't stand in for that line, since a reader may have dropped the series and followed it
// again.
fn State.back_of_line(self, id: Str, count: Int) -> List<(PullKey, Pull)>? {
  claim (result is none) == any key: PullKey {
    @pulls.row(key) is some(pull) and pull.delivery_id == id and pull.ticket is none
  }

  claim if result is some(lost) {
    lost.size == count
      and @are_back_of_line(lost.map(((key, _)) => key), id)
      and every (key, pull) in lost { @pulls.row(key) == pull }
  }

  served = @pulls.all_with_key(it => it.delivery, id).to_list()
  if served.any(((_, pull)) => pull.ticket is none) { return none }

  line = served.sorted_by(((_, pull)) => pull.ticket else 0)
  prove every j in 0..line.size {
    every i in 0..j { line[i].0 != line[j].0 }
  }

  prove every key: PullKey {
    if @pulls.row(key) is some(pull) and pull.delivery_id == id {
      pull.ticket is not none and line.has((key, pull))
    }
  }

  kept = line.size - count
  back = line[kept..]
  spec lost_keys = back.map(((key, _)) => key)
  prove every i in kept..line.size { lost_keys[i - kept] == line[i].0 }
  prove every key: PullKey {
    if @pulls.row(key) is some(pull) and pull.delivery_id == id and not lost_keys.has(key) {
      any i in 0..kept { line[i] == (key, pull) }
    }
  }

  back
}

// Whether nothing stands in the way of taking any of the delivery's copies out of folders.
spec fn State.is_untouched(self, id: Str, delivery: Delivery) -> Bool {
  not @has_come_in_again(id, delivery) and delivery.released_to_shelf == 0 and every key: PullKey {
    if @pulls.row(key) is some(pull) and pull.delivery_id == id {
      pull.picked_up_at is none and pull.ticket is not none and not @is_passed_over(key, id)
    }
  }
}

pub fn State.lower_count(edit self, clerk: Staff, id: Str, copies: Quantity) {
  // The rules say who may lose a copy. They wouldn't notice a refusal, or another count being
  // saved.
  claim if (old @deliveries).row(id) is some(entered)
      and copies < entered.copies
      and (entered.given_out() <= copies or old @is_untouched(id, entered)) {
    succeeds
  }

  claim if succeeds { @deliveries.row(id)?.copies == copies }
  claim @deliveries.differs_only_at(old @deliveries, id)

  // Nobody is given a copy, and those that stay are as they were.
  claim every key: PullKey {
    @pulls.row(key) is none or @pulls.row(key) == (old @pulls).row(key)
  }

  was = @delivery(clerk, id)
  lost = @copies_beyond(clerk, id, copies)
  for done, key in lost {
    invariant every other: PullKey {
      @pulls.row(other) == if lost[..done].has(other) { none } else { (old @pulls).row(other) }
    }

    invariant every other: Text {
      @in_folders(other) == old @in_folders(other) - if other == id { done } else { 0 }
    }

    @pulls.remove(key)
  }

  @deliveries.put(id, Delivery {
    ..was,
    copies,
    pulled: min(was.pulled, copies),
    first_entered_as: was.first_entered_as else was.copies,
  })
}
