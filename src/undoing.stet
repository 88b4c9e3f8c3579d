// How a clerk takes back a delivery that was entered by mistake.
part of state

// Returns why this delivery can't be undone, or none if it can.
pub fn State.undo_refusal(self, clerk: Staff, id: Str) -> Str? {
  copies = @pulls.all_with_key(it => it.delivery, id).to_list()
  if copies.any(((_, pull)) => pull.picked_up_at is not none) {
    return "This delivery can't be undone, since one of its copies has been picked up."
  }

  delivery = @delivery(clerk, id)
  if @has_later_release(id, delivery) {
    return "This delivery can't be undone, since a copy of its issue has been released."
  }

  if @has_later_delivery(id, delivery) {
    return "This issue has come in again since. To undo this delivery, undo the later one first."
  }

  if @passed_over(id, copies.map(((key, _)) => key)) is not none {
    return "This delivery can't be undone, since a newer follower has this issue from a delivery that was corrected to it."
  }

  none
}

// The readers who would lose their copies for good if this delivery were undone.
pub fn State.no_longer_ordering(self, _clerk: Staff, id: Str) -> List<Text> {
  claim every reader_id: Text {
    result.has(reader_id) == any key: PullKey {
      key.0 == reader_id
        and @pulls.row(key)?.delivery_id == id
        and not @has_on_order(key.0, key.1, key.2)
    }
  }

  @pulls
    .all_with_key(it => it.delivery, id)
    .keys()
    .filter(((reader_id, series_id, issue)) => {
      order = @orders.get((series_id, reader_id)) else return true
      not order.span.covers(issue)
    })
    .map(key => key.0)
}

// `warned_of` has the ids of the readers who, the clerk was told, would lose their copies for good.
pub fn State.undo_delivery(edit self, clerk: Staff, id: Str, warned_of: [Text]) {
  claim succeeds
    == ((old @deliveries).row(id) is some(delivery)
      and not old @has_come_in_again(id, delivery)
      and every key: PullKey {
        if (old @pulls).row(key) is some(pull) and pull.delivery_id == id {
          pull.picked_up_at is none
            and not old @is_passed_over(key, id)
            and (warned_of.has(key.0) or old @has_on_order(key.0, key.1, key.2))
        }
      })

  claim if succeeds { @deliveries.row(id) is none }

  // Anyone else who loses a copy still has that issue on order.
  claim every key: PullKey {
    if (old @pulls).row(key) is not none and @pulls.row(key) is none {
      warned_of.has(key.0) or @has_on_order(key.0, key.1, key.2)
    }
  }

  if @undo_refusal(clerk, id) is some(reason) { fail calls.invalid(reason) }

  unnamed = @no_longer_ordering(clerk, id).filter(reader_id => not warned_of.has(reader_id))
  if not unnamed.is_empty() {
    names = unnamed.filter_map(reader_id => @labels.get(reader_id)?.name).join(", ")
    fail calls.invalid("Nothing was undone, since {names} would lose their copy for good.")
      .with_code("not_warned")
  }

  @take_back(id)
  @deliveries.remove(id)
}

// Takes all of a delivery's copies out of the folders, and no others.
fn State.take_back(edit self, id: Str) {
  claim @pulls.rows_with(it => it.delivery, id).size() == 0
  claim every other: Text {
    @in_folders(other) == if other == id { 0 } else { old @in_folders(other) }
  }

  claim every key: PullKey {
    was = (old @pulls).row(key)
    @pulls.row(key) == if was?.delivery_id == id { none } else { was }
  }

  keys = @pulls.all_with_key(it => it.delivery, id).keys()
  for done, key in keys {
    invariant @pulls.rows_with(it => it.delivery, id).size() == keys.size - done
    invariant every other: Text { other == id or @in_folders(other) == old @in_folders(other) }
    invariant every other: PullKey {
      @pulls.row(other) == if keys[..done].has(other) { none } else { (old @pulls).row(other) }
    }

    @pulls.remove(key)
  }

  proof none_in_folders(self, id)
}
