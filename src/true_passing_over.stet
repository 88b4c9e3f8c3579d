// When taking a copy back would pass a follower over, written from NOTES.md. The claims in
// passing_over.stet, undoing.stet and lowering.stet compare the code with this.
part of state

// Whether this copy is of the delivery's issue, and reached its reader some other way, after the
// delivery got that number.
spec fn State.came_after(self, key: PullKey, id: Str) -> Bool {
  @deliveries.row(id) is some(delivery)
    and @pulls.row(key) is some(pull)
    and pull.delivery_id != id
    and @deliveries.row(pull.delivery_id) is some(other)
    and other.series_id == delivery.series_id
    and other.issue == delivery.issue
    and (other.numbered_since(pull.delivery_id) > delivery.numbered_since(id)
      or @was_released_to(key.0, pull.delivery_id, delivery.numbered_since(id)))
}

spec fn State.was_released_to(self, reader_id: Str, delivery_id: Str, since: Str) -> Bool {
  any key: PullKey {
    @releases.row(key) is some(release)
      and release.delivery_id == delivery_id
      and release.to == reader_id
      and release.id > since
  }
}

// Whether the reader would lack this issue without the delivery, while someone behind them in line
// keeps a copy that came after it.
spec fn State.is_passed_over(self, key: PullKey, id: Str) -> Bool {
  @has_on_order(key.0, key.1, key.2)
    and @finds.row(key) is none
    and @order_of(key.0, key.1) is some(order)
    and any other: PullKey {
      @came_after(other, id)
        and @pulls.row(other) is some(pull)
        and order.ticket < @ticket_for(other, pull)
    }
}
