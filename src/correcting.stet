// How a clerk mends a delivery that was entered under the wrong issue number.
part of state

// The delivery's copies that readers have, and those that they've passed on.
fn State.given_by(self, id: Str, delivery: Delivery) -> List<PullKey> {
  claim every key: PullKey { result.has(key) == @got_from(key, id) }
  claim every key in result { key.1 == delivery.series_id and key.2 == delivery.issue }

  keys = @pulls.all_with_key(it => it.delivery, id).keys()
    + @releases.all_with_key(it => it.delivery, id).keys()
  if keys.any(key => key.1 != delivery.series_id or key.2 != delivery.issue) {
    panic("a copy is of its delivery's issue")
  }

  keys
}

// Fails with the reason if the delivery can't be corrected to this issue. Its copies can't move, so
// they have to be where the shop's rules would let copies of that issue go.
pub fn State.check_correction(self, clerk: Staff, id: Str, issue: IssueNumber) {
  claim succeeds == @may_correct(id, issue)
  claim if succeeds and @deliveries.row(id) is some(saved) {
    every key: PullKey {
      if @got_from(key, id) { key.1 == saved.series_id and key.2 == saved.issue }
    }
  }

  delivery = @delivery(clerk, id)
  if issue == delivery.issue {
    fail calls.invalid("This delivery is already of #{issue}. Enter a different number.")
  }

  series_id = delivery.series_id
  for (reader_id, _, _) in @given_by(id, delivery) {
    if @was_given((reader_id, series_id, issue)) {
      fail @correction_refusal(
        issue,
        reader_id,
        "has already been given that issue by another delivery",
      )
    }
  }

  prove @is_new_to_all(id, issue)
  copies = @pulls.all_with_key(it => it.delivery, id).to_list()
  for ((reader_id, _, _), pull) in copies {
    // Once they've picked it up, what they found at home may be this very copy.
    if pull.picked_up_at is none and @finds.has((reader_id, series_id, issue)) {
      fail @correction_refusal(issue, reader_id, "has a copy, but has crossed that issue off")
    }

    if not @was_ordered((reader_id, series_id, issue), pull) {
      fail @correction_refusal(issue, reader_id, "has a copy, but no order for that issue")
    }
  }

  prove @is_ordered_by_all(id, issue)
  if @left_out(id, delivery, issue).first() is some(((_, next_id), order))
      and copies.any(((key, pull)) => order.ticket < @ticket_for(key, pull)) {
    prove @is_left_out(next_id, id, delivery, issue) and @order_of(next_id, series_id) == order
    prove any key: PullKey {
      @pulls.row(key) is some(pull)
        and pull.delivery_id == id
        and order.ticket < @ticket_for(key, pull)
    }

    prove not @skips_nobody(id, delivery, issue)
    fail @correction_refusal(issue, next_id, "would lack that issue while a newer follower has it")
  }

  prove @skips_nobody(id, delivery, issue)
}

// The orders of the followers who would still lack the new number, with the longest-standing first.
fn State.left_out(self, id: Str, delivery: Delivery, issue: Int) -> List<(OrderKey, Order)> {
  claim every (key, order) in result {
    @is_left_out(key.1, id, delivery, issue) and @order_of(key.1, delivery.series_id) == order
  }

  claim every reader_id: Text {
    if @is_left_out(reader_id, id, delivery, issue)
        and @order_of(reader_id, delivery.series_id) is some(order) {
      result.has(((delivery.series_id, reader_id), order)) and result[0].1.ticket <= order.ticket
    }
  }

  @line_for(delivery.series_id, issue).filter((((_, reader_id), _)) => {
    key: PullKey = (reader_id, delivery.series_id, delivery.issue)
    @pulls.get(key)?.delivery_id != id and @releases.get(key)?.delivery_id != id
  })
}

// The followers whom the delivery's copies on the shelf could serve, once it had this number.
pub fn State.still_lacking(self, clerk: Staff, id: Str, issue: IssueNumber) -> List<Text> {
  claim if @deliveries.row(id) is some(saved) {
    succeeds and every reader_id: Text {
      result.has(reader_id)
        == (saved.pulled < saved.copies and @is_left_out(reader_id, id, saved, issue))
    }
  }

  delivery = @delivery(clerk, id)
  if delivery.for_shelf() == 0 { return [] }
  @left_out(id, delivery, issue).map(((key, _)) => key.1)
}

fn State.correction_refusal(self, issue: Int, reader_id: Text, reason: Str) -> calls.CallError {
  calls.invalid("It can't be corrected to #{issue}, since {@place_name(reader_id)} {reason}.")
}

pub fn State.correct_issue(edit self, edit tx: Tx, clerk: Staff, id: Str, issue: IssueNumber) {
  claim succeeds == old @may_correct(id, issue)
  claim if succeeds and (old @deliveries).row(id) is some(was) {
    @deliveries.row(id)?.issue == issue and every key: PullKey {
      @pulls.row(key) == corrected_row(old @pulls, id, was.issue, issue, key)
        and @releases.row(key) == corrected_row(old @releases, id, was.issue, issue, key)
    }
  }

  claim @deliveries.differs_only_at(old @deliveries, id)

  // Nothing of the delivery is left under the old number.
  claim if succeeds and @deliveries.row(id) is some(corrected) {
    every key: PullKey {
      if @got_from(key, id) { key.1 == corrected.series_id and key.2 == issue }
    }
  }

  // Nobody is left lacking the new number while someone behind them has it from this delivery.
  claim if succeeds {
    every key: PullKey {
      every reader_id: Text {
        if @pulls.row(key) is some(pull)
            and pull.delivery_id == id
            and @is_owed(reader_id, key.1, key.2)
            and @order_of(reader_id, key.1) is some(order) {
          @ticket_for(key, pull) <= order.ticket
        }
      }
    }
  }

  // Whatever the numbers are, each delivery has as many copies in folders, with the same readers.
  claim every reader_id: Text {
    every other: Text {
      @was_served(reader_id, other) == old @was_served(reader_id, other)
    }
  }

  claim every other: Text { @in_folders(other) == old @in_folders(other) }

  @check_correction(clerk, id, issue)
  @renumber(id, issue, tx.new_id())
}

// A copy's key has its issue, and so has a release's, so each is saved again under the new number.
fn State.renumber(edit self, id: Str, issue: IssueNumber, correction_id: Text) {
  was = @deliveries.get(id) else panic("the delivery has been checked")
  renumber_rows(edit @pulls, it => it.delivery, id, was.issue, issue)
  renumber_rows(edit @releases, it => it.delivery, id, was.issue, issue)
  correction = Correction { id: correction_id, first_issue: was.first_issue() }
  @deliveries.put(id, Delivery { ..was, issue, correction })
}

fn renumber_rows<Row: CopyRow, By: store.Indexes<PullKey, Row>>(
  edit rows: CopyTable<Row, By>,
  by_delivery: pure fn(By) -> store.Index<Text>,
  id: Str,
  from: Int,
  to: Int,
) {
  require from != to
  claim every key: PullKey { rows.row(key) == corrected_row(old rows, id, from, to, key) }
  claim every other: Text { count_from(rows, other) == count_from(old rows, other) }

  keys = rows.all_with_key(by_delivery, id).keys()
  if keys.any(key => key.2 != from) { panic("a copy is of its delivery's issue") }
  for done, key in keys {
    invariant every other: PullKey {
      mistyped: PullKey = (other.0, other.1, from)
      rows.row(other)
        == if keys[..done].has(other) {
          none
        } else if other.2 == to and keys[..done].has(mistyped) {
          (old rows).row(mistyped)
        } else {
          (old rows).row(other)
        }
    }

    invariant every other: Text { count_from(rows, other) == count_from(old rows, other) }

    row = rows.get(key) else panic("it was just listed")
    rows.remove(key)
    rows.insert((key.0, key.1, to), row)
  }
}
