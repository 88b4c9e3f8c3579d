// What a correction should do, written from NOTES.md. The claims in correcting.stet compare the
// code with this.
part of state

// Whether the reader has this copy from the delivery, or had it and passed it on.
spec fn State.got_from(self, key: PullKey, id: Str) -> Bool {
  @pulls.row(key)?.delivery_id == id or @releases.row(key)?.delivery_id == id
}

// Whether the reader would lack the new number, once the delivery was corrected to it.
spec fn State.is_left_out(self, reader_id: Str, id: Str, delivery: Delivery, issue: Int) -> Bool {
  @is_owed(reader_id, delivery.series_id, issue)
    and not @got_from((reader_id, delivery.series_id, delivery.issue), id)
}

spec fn State.may_correct(self, id: Str, issue: Int) -> Bool {
  @deliveries.row(id) is some(delivery)
    and delivery.issue != issue
    and @is_new_to_all(id, issue)
    and @is_ordered_by_all(id, issue)
    and @skips_nobody(id, delivery, issue)
}

// Nobody who got one of the delivery's copies has been given this issue.
spec fn State.is_new_to_all(self, id: Str, issue: Int) -> Bool {
  every key: PullKey {
    if @got_from(key, id) {
      @copy_of(key.0, key.1, issue) is none and not @has_passed_on(key.0, key.1, issue)
    }
  }
}

// Everyone who has one has ordered this issue, now or then. If theirs is still waiting, they
// haven't crossed it off.
spec fn State.is_ordered_by_all(self, id: Str, issue: Int) -> Bool {
  every key: PullKey {
    if @pulls.row(key) is some(pull) and pull.delivery_id == id {
      (pull.picked_up_at is not none or not @has_crossed_off(key.0, key.1, issue))
        and (@has_on_order(key.0, key.1, issue)
          or (pull.ordered is some(span) and span.first <= issue <= (span.last else issue)))
    }
  }
}

// If a follower is left out, every copy is with someone who stood ahead of them.
spec fn State.skips_nobody(self, id: Str, delivery: Delivery, issue: Int) -> Bool {
  every reader_id: Text {
    if @is_left_out(reader_id, id, delivery, issue)
        and @order_of(reader_id, delivery.series_id) is some(order) {
      every key: PullKey {
        if @pulls.row(key) is some(pull) and pull.delivery_id == id {
          @ticket_for(key, pull) <= order.ticket
        }
      }
    }
  }
}

// What the table of copies or of releases has once the delivery is corrected. No other row is
// touched.
spec fn corrected_row<Row: CopyRow, By: store.Indexes<PullKey, Row>>(
  rows: CopyTable<Row, By>,
  id: Str,
  from: Int,
  to: Int,
  key: PullKey,
) -> Row? {
  if rows.row(key)?.delivery() == id { return none }
  mistyped = rows.row((key.0, key.1, from))
  if key.2 == to and mistyped?.delivery() == id { mistyped } else { rows.row(key) }
}
