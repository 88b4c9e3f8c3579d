// Rules on who gets a copy, whether by a delivery, a release or a correction.
part of state

fn serving_rules(before: State, after: State, edit tx: Tx) {
  kept_lack =
    tx.keeps_rule("a copy only goes to a follower who lacks it", pulls_were_lacked(before, after))
  proved require kept_lack

  kept_turns =
    tx.keeps_rule("the longest-standing followers come first", nobody_is_skipped(before, after))
  proved require kept_turns

  kept_shelf = tx.keeps_rule("followers come before the shelf", shelf_comes_last(before, after))
  proved require kept_shelf
}

// A folder has room for one copy of each issue, so a second could only replace the first. That
// would change its delivery, which counts here as a new copy. So does a copy whose number is
// corrected, but it may go by the order that it was set aside for, and may have been crossed off if
// it's been picked up.
fn pulls_were_lacked(before: State, after: State) -> Bool {
  after.pulls.all_changes(before.pulls, (key, was, new_pull) => {
    pull = new_pull else return true
    if was?.delivery_id == pull.delivery_id or before.lacks(key.0, key.1, key.2) { return true }
    is_corrected(before, after, pull.delivery_id)
      and before.was_ordered(key, pull)
      and not before.was_given(key)
      and (pull.picked_up_at is not none or not before.finds.has(key))
  })
}

// Once a reader is given an issue, nobody with an earlier ticket still lacks it. A corrected copy
// goes by the ticket that it was set aside for.
fn nobody_is_skipped(before: State, after: State) -> Bool {
  after.pulls.all_changes(before.pulls, (key, was, new_pull) => {
    (none, some(pull)) = (was, new_pull) else return true
    (reader_id, series_id, issue) = key
    served = if is_corrected(before, after, pull.delivery_id) {
      after.ticket_for(key, pull)
    } else {
      after.orders.get((series_id, reader_id))?.ticket else return false
    }

    after.orders.all().under(series_id).to_list().all(((other, order)) => {
      order.ticket >= served or not after.lacks(other.1, series_id, issue)
    })
  })
}

// A delivery's shelf share starts out when it's entered, and grows by releases. A correction leaves
// it as it was.
fn shelf_comes_last(before: State, after: State) -> Bool {
  after.deliveries.all_changes(before.deliveries, (_, was, delivery) => {
    now = delivery else return true
    now.for_shelf() <= (was?.for_shelf() else 0) or after.nobody_lacks(now.series_id, now.issue)
  })
}

fn State.nobody_lacks(self, series_id: Str, issue: Int) -> Bool {
  @orders.all().under(series_id).keys().all(key => not @lacks(key.1, series_id, issue))
}
