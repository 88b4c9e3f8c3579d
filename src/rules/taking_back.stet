// Rules on what an undo or a lowering may take back, and on the records that those go by.
part of state

fn taking_back_rules(before: State, after: State, edit tx: Tx) {
  kept_pulls = tx.keeps_rule("a reader keeps what's set aside", pulls_are_kept(before, after))
  proved require kept_pulls

  kept_tickets = tx.keeps_rule(
    "a copy remembers its reader's order and place in line",
    tickets_are_kept(before, after),
  )
  proved require kept_tickets

  kept_front = tx.keeps_rule(
    "those furthest back in line lose their copies first",
    last_lose_first(before, after),
  )
  proved require kept_front

  kept_deliveries = tx.keeps_rule(
    "a delivery only changes by a lowering, a release or a correction",
    deliveries_are_kept(before, after),
  )
  proved require kept_deliveries

  kept_undo = tx.keeps_rule(
    "an issue's newest delivery is taken back first",
    newest_is_taken_back_first(before, after),
  )
  proved require kept_undo

  kept_seniority = tx.keeps_rule(
    "nobody loses an issue that a newer follower has been given since",
    nobody_is_passed_over(before, after),
  )
  proved require kept_seniority
}

// Unless it's released, a copy only leaves a folder if its delivery is undone, or has its count
// lowered until none is for the shelf. It never does once it's been picked up.
fn pulls_are_kept(before: State, after: State) -> Bool {
  all_uncorrected_pulls(before, after, (key, was, pull) => {
    if pull is not none or is_released(before, after, key) { return true }
    Pull { delivery_id, picked_up_at, .. } = was else return true
    if picked_up_at is not none { return false }
    delivery = after.deliveries.get(delivery_id) else return true
    before.deliveries.get(delivery_id) is some(earlier)
      and delivery.copies < earlier.copies
      and delivery.for_shelf() == 0
  })
}

fn is_released(before: State, after: State, key: PullKey) -> Bool {
  after.releases.has(key) and not before.releases.has(key)
}

fn tickets_are_kept(before: State, after: State) -> Bool {
  all_uncorrected_pulls(before, after, (key, old_pull, new_pull) => match (old_pull, new_pull) {
    (_, none) => true
    (none, some(pull)) => {
      order = before.orders.get((key.1, key.0))
      pull.ticket == order?.ticket and pull.ordered == order?.span
    }
    (some(was), some(pull)) => pull.ticket == was.ticket and pull.ordered == was.ordered
  })
}

// Whoever keeps a copy from a delivery is known not to have stood behind anyone who loses theirs.
fn last_lose_first(before: State, after: State) -> Bool {
  all_uncorrected_pulls(before, after, (key, was, pull) => {
    if pull is not none or is_released(before, after, key) { return true }
    lost = was else return true
    after.pulls.all_with_key(it => it.delivery, lost.delivery_id).values().all(kept => {
      kept.ticket is some(ahead) and lost.ticket is some(behind) and ahead <= behind
    })
  })
}

// In a lowering, the shelf's share shrinks first, and what was released to the shelf stays.
fn deliveries_are_kept(before: State, after: State) -> Bool {
  after.deliveries.all_changes(before.deliveries, (_, old_delivery, new_delivery) => {
    (some(was), some(delivery)) = (old_delivery, new_delivery) else return true
    if delivery.issue != was.issue {
      return delivery.first_issue() == was.first_issue()
        and delivery == Delivery { ..was, issue: delivery.issue, correction: delivery.correction }
    }

    if delivery.released_to_shelf > was.released_to_shelf {
      return delivery.given_out() == was.given_out()
        and delivery == Delivery {
          ..was,
          pulled: delivery.pulled,
          released_to_shelf: delivery.released_to_shelf,
        }
    }

    delivery.copies < was.copies
      and (was.released_to_shelf == 0 or was.given_out() <= delivery.copies)
      and delivery == Delivery {
        ..was,
        copies: delivery.copies,
        pulled: min(was.pulled, delivery.copies),
        first_entered_as: was.first_entered_as else was.copies,
      }
  })
}

// This covers both undoing a delivery and lowering it so as to take copies out of folders.
fn newest_is_taken_back_first(before: State, after: State) -> Bool {
  after.deliveries.all_changes(before.deliveries, (id, was, delivery) => {
    earlier = was else return true
    delivery?.given_out() == earlier.given_out() or not before.has_come_in_again(id, earlier)
  })
}

// This covers an undo and a lowering. After a correction, its readers never had the old number.
fn nobody_is_passed_over(before: State, after: State) -> Bool {
  all_uncorrected_pulls(before, after, (key, was, _) => {
    id = was?.delivery_id else return true
    after.was_given(key) or before.passed_over(id, [key]) is none
  })
}
